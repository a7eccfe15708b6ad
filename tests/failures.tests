// How failures make a contact stale, and what then becomes of its place.
import kbuckets { Limits }
import ./helpers { peer, stored_ids, table_of, waiting_ids }

const limits = Limits { bucket_size: 2, waiting_size: 3, failure_limit: 2 }

test "at the failure limit, the next in line gets the place" {
  var table = table_of([0x80, 0x81, 0x90, 0x91], limits)
  expect table.failed(peer(0x80)) == :retry
  expect table.failed(peer(0x80)) == :replaced_by(peer(0x91))
  expect stored_ids(table) == [[0x81, 0x91], []] and waiting_ids(table) == [0x90]
  expect table.failed(peer(0x80)) == :unknown
  expect table.failed(peer(0x91)) == :retry
}

test "an answer clears earlier failures" {
  var table = table_of([0x80, 0x81, 0x90], limits)
  for _ in 0..5 {
    expect table.failed(peer(0x80)) == :retry
    table.answered(peer(0x80))
  }
}

test "being seen neither clears failures nor puts off a check" {
  var table = table_of([0x80, 0x81], limits)
  table.failed(peer(0x80))
  expect table.seen(peer(0x80)) == :known
  expect table.seen(peer(0x90)) == :waiting(peer(0x80))
  expect table.failed(peer(0x80)) == :replaced_by(peer(0x90))
}

test "losing our own connection doesn't empty the table" {
  var table = table_of([0x80, 0x81], limits)
  for _ in 0..10 {
    for contact in table.contacts() { table.failed(contact) }
  }

  expect table.buckets[0].stored.map(entry => entry.failures) == [2, 2]
  for contact in table.contacts() { expect table.answered(contact) == :known }
  expect table.seen(peer(0x90)) == :waiting(peer(0x80))
}

test "a stale contact gives way to the next newcomer that answers and finds no room" {
  var table = table_of([0x80, 0x81], limits)
  table.failed(peer(0x81))
  expect table.failed(peer(0x81)) == :stale
  expect table.seen(peer(0x40)) == :added
  expect table.answered(peer(0x90)) == :replaced(peer(0x81))
  expect stored_ids(table) == [[0x80, 0x90], [0x40]] and waiting_ids(table) == []
}

test "a waiting contact is dropped at its first failure" {
  var table = table_of([0x80, 0x81, 0x90, 0x91], limits)
  expect table.failed(peer(0x90)) == :dropped
  expect waiting_ids(table) == [0x91]
}

test "reports about a false address don't touch the real contact" {
  var table = table_of([0x80, 0x81, 0x90], limits)
  expect table.answered(peer(0x80, "false")) == :conflict(peer(0x80))
  for id in [u8(0x80), 0x80, 0x90, 0] { expect table.failed(peer(id, "false")) == :unknown }
  expect table.buckets[0].stored.map(entry => entry.failures) == [0, 0]
  expect table.contacts() == [peer(0x80), peer(0x81)] and waiting_ids(table) == [0x90]
}

test "a contact can move once its old address is stale" {
  var table = table_of([0x80], limits)
  table.failed(peer(0x80))
  expect table.answered(peer(0x80, "new")) == :conflict(peer(0x80))
  table.failed(peer(0x80))
  expect table.answered(peer(0x80, "new")) == :replaced(peer(0x80))
  expect table.contacts() == [peer(0x80, "new")]
}
