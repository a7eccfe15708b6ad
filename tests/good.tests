// Only a contact that's known to answer should be passed on to other peers.
import kbuckets { Table }
import ./helpers {
  Peer, ann, bob, cy, dee, entry_of, fail_at, ivy, peer, timed_limits, usual_table,
}

fn is_good(table: Table<1, Text>, contact: Peer) -> Bool {
  entry_of(table, contact).is_good(table.limits)
}

test "a contact that was stored by a mention isn't good until it answers at that address" {
  var table = usual_table(timed_limits)
  table.seen(ivy)
  table.seen(ann)
  expect table.answered(peer(0x02, "false")) == :conflict(ivy)
  expect table.nearest(ivy.id, 2) == [ivy, cy] and table.nearest_good(ivy.id, 2) == [cy, ann]
  table.answered(ivy)
  expect table.nearest(ivy.id, 2) == [ivy, cy] and table.nearest_good(ivy.id, 2) == [ivy, cy]
}

test "a good contact stays good until it's stale, and is good again once it answers" {
  var table = usual_table(timed_limits)
  for now in [0, 10, 20] {
    expect is_good(table, ann)
    fail_at(edit table, now, ann)
  }

  expect table.nearest(ann.id, 2) == [ann, bob] and table.nearest_good(ann.id, 2) == [bob, cy]
  table.answered(ann)
  expect is_good(table, ann)
}

test "a contact from the waiting list has to answer again" {
  var table = usual_table(timed_limits)
  table.answered(dee)
  if each(true, false) {
    table.remove(ann.id)
  } else {
    for now in [50, 60, 70] { fail_at(edit table, now, ann) }
  }

  expect not is_good(table, dee)
  table.answered(dee)
  expect is_good(table, dee)
}

test "a contact whose answer replaces a stale one is good" {
  var table = usual_table(timed_limits)
  for now in [0, 10, 20] { fail_at(edit table, now, ann) }
  table.seen(dee)
  newcomer = each(dee, peer(0x90), peer(0x80, "moved"))
  expect table.answered(newcomer) == :replaced(ann)
  expect is_good(table, newcomer)
}

test "a peer that has moved can lose its place to a mention, and isn't good when it gets it back" {
  var table = usual_table()
  moved = peer(0x80, "N")
  expect table.answered(moved) == :conflict(peer(0x80, "A"))
  table.seen(peer(0xf0, "D"))
  expect List.filled_by(3, _ => table.failed(peer(0x80, "A")))
    == [:retry, :retry, :replaced_by(peer(0xf0, "D"))]
  expect table.answered(moved) == :waiting(peer(0xc0, "B"))
  expect List.filled_by(3, _ => table.failed(peer(0xf0, "D")))
    == [:retry, :retry, :replaced_by(moved)]
  expect table.nearest_good([0x80], 5) == [peer(0xc0, "B"), peer(0x01, "C")]
}
