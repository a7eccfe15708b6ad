// With one per address, an answer can take an address from a holder with another identifier.
import ./helpers { make_stale, peer, stored_ids, usual_table, waiting_ids }

test "a waiting holder leaves a full list before the newcomer joins it" {
  var table = usual_table()
  for contact in [peer(0x90, "D"), peer(0xa0, "E"), peer(0xb0, "F")] { table.answered(contact) }
  expect table.answered(peer(0xb1, "F")) == :waiting(peer(0x80, "A"))
  expect waiting_ids(table) == [0x90, 0xa0, 0xb1]
}

test "a restart replaces the holder, and not its bucket's first stale contact" {
  var table = usual_table()
  make_stale(edit table, peer(0x80, "A"))
  make_stale(edit table, peer(0xc0, "B"))
  table.seen(peer(0xf0, "D"))

  // If the newcomer was waiting at another address, it stops.
  if each(false, true) { table.seen(peer(0x90, "E")) }
  expect table.answered(peer(0x90, "B")) == :replaced(peer(0xc0, "B"))
  expect stored_ids(table) == [[0x80, 0x90], [0x01]] and waiting_ids(table) == [0xf0]
}

test "a restart within our own bucket goes last, and splits nothing" {
  var table = usual_table()
  table.answered(peer(0x02, "D"))
  make_stale(edit table, peer(0x01, "C"))
  expect table.answered(peer(0x40, "C")) == :replaced(peer(0x01, "C"))
  expect stored_ids(table) == [[0x80, 0xc0], [0x02, 0x40]]
}

test "a newcomer that's stored replaces itself, and the next in line gets the holder's place" {
  var table = usual_table()
  make_stale(edit table, peer(0x80, "A"))
  make_stale(edit table, peer(0xc0, "B"))
  table.seen(peer(0xf0, "D"))
  expect table.answered(peer(0x80, "B")) == :replaced(peer(0x80, "A"))
  expect table.contacts() == [peer(0xf0, "D"), peer(0x80, "B"), peer(0x01, "C")]
}
