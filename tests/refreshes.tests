// Which bucket `next_refresh` chooses, and the target that it gives.
import kbuckets { Limits, Table }
import ./helpers {
  ann, bob, fail_at, peer, stored_ids, table_of, timed_limits, usual_limits, usual_table,
}

// Asks until there's none.
fn refreshes(edit table: Table<1, Text>, random_id: u8) -> List<u8> {
  var targets = List<u8>()
  while table.next_refresh([random_id]) is some(target) { targets.push(target[0]) }
  targets
}

test "while a nearer contact is good, a far bucket needs a refresh once it's short of good ones" {
  var table = usual_table(timed_limits)
  expect refreshes(edit table, 0xff) == [0x00]
  for now in [0, 10, 20] { fail_at(edit table, now, ann) }
  expect refreshes(edit table, 0x35) == [0xb5]
  table.set_time(999)
  expect refreshes(edit table, 0xff) == []
  table.set_time(1020)
  expect refreshes(edit table, 0xff) == [0x00, 0xff]
}

test "neither half of a split has had a refresh" {
  var table = usual_table(timed_limits)
  expect refreshes(edit table, 0xff) == [0x00]
  table.set_time(5)
  for id in [u8(0x40), 0x20] { table.answered(peer(id)) }
  expect stored_ids(table) == [[0x80, 0xc0], [0x40], [0x01, 0x20]]
  expect refreshes(edit table, 0xff) == [0x00, 0x7f]
}

test "the bucket that has gone longest comes before a nearer one" {
  var table = usual_table(timed_limits)
  table.remove(ann.id)
  expect table.next_refresh([0xff]) == [0x00]
  table.set_time(1000)
  expect table.next_refresh([0xff]) == [0xff]
  table.set_time(1001)
  expect refreshes(edit table, 0xff) == [0x00]
  table.set_time(2001)
  expect refreshes(edit table, 0xff) == [0xff, 0x00]
}

test "a table that hasn't been told a time refreshes each bucket that needs it just once" {
  var table = table_of([0x04, 0x08, 0x05])
  table.answered(peer(0x04))
  expect refreshes(edit table, 0xaa) == [0x00, 0x0a, 0x1a, 0x2a, 0x6a, 0xaa]
}

test "emptied buckets don't merge, and a far one needs no refresh until somebody is good" {
  var table = usual_table()
  for contact in [peer(0x02, "D"), peer(0x40, "E")] { table.answered(contact) }
  for contact in table.contacts() { table.remove(contact.id) }
  expect stored_ids(table) == [[], [], []]
  expect refreshes(edit table, 0xff) == [0x00]
  expect table.answered(peer(0x80, "A")) == :added
  expect refreshes(edit table, 0xff) == [0xff]
}

test "checks and refreshes go by distance from the own identifier, when that isn't 0" {
  var table = Table<1, Text>.new([0xa5], usual_limits)
  for contact in [peer(0x25, "A"), peer(0x00, "B"), peer(0xa4, "C"), peer(0xff, "D")] {
    expect table.seen(contact) == :added
  }

  expect table.next_checks(5).map(contact => contact.id[0]) == [0xa4, 0xff, 0x25, 0x00]
  table.answered(peer(0xa4, "C"))
  expect refreshes(edit table, 0xff) == [0xa5, 0x7f]
}

test "the largest limits never run out" {
  largest = Int.max_value()
  var table = usual_table(Limits {
    ..timed_limits,
    check_interval: largest,
    pause: largest,
    refresh_interval: largest,
  })

  table.set_time(5)
  table.answered(ann)
  expect table.failed(bob) == :retry
  expect table.next_refresh([0xff]) == [0x00]
  table.set_time(1_000_000_000_000)
  expect table.next_checks(5) == []
  expect table.next_refresh([0xff]) is none
  expect table.failed(bob) == :too_soon
  table.set_time(largest)
  expect table.next_refresh([0xff]) is none
}
