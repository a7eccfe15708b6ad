// What `remove` forgets, and who gets the place.
import ./helpers { peer, stored_ids, table_of, waiting_ids }

test "removing a contact frees its place" {
  var table = table_of([0x80, 0x81, 0x01])
  expect table.remove([0x80]) == peer(0x80)
  expect table.remove([0x80]) is none and table.remove([0]) is none
  expect stored_ids(table) == [[0x81], [0x01]]
  expect table.seen(peer(0x90)) == :added
}

test "if no waiting contact has answered, the newest gets a removed contact's place" {
  var table = table_of([0x80, 0x81, 0x90, 0x91])
  expect table.remove([0x80]) == peer(0x80)
  expect stored_ids(table) == [[0x81, 0x91], []] and waiting_ids(table) == [0x90]
}

test "a waiting contact can be removed too" {
  var table = table_of([0x80, 0x81, 0x90, 0x91])
  expect table.remove([0x90]) == peer(0x90)
  expect stored_ids(table) == [[0x80, 0x81], []] and waiting_ids(table) == [0x91]
}
