// Where a new contact is stored, and when a bucket splits for it.
import kbuckets { Contact, Limits, Table }
import ./helpers { peer, stored_ids, table_of }

test "a new table has one empty bucket, which covers everything" {
  table = table_of([])
  expect stored_ids(table) == [[]] and table.size() == 0 and table.contacts().is_empty()
  expect table.bucket_index([u8(each(0..256))]) == 0
}

test "a contact is stored once" {
  var table = table_of([])
  expect table.seen(peer(0x80)) == :added
  expect table.seen(peer(0x80)) == :known
  expect table.contacts() == [peer(0x80)] and table.size() == 1
  expect table.get([0x80]) == peer(0x80) and table.has([0x80])
  expect table.get([0x81]) is none and not table.has([0x81])
}

test "the table's own identifier is never stored" {
  var table = table_of([0x80, 0x01])
  expect table.seen(peer(0)) == :own_id
  expect stored_ids(table) == [[0x80, 0x01]]
}

test "a mention of a stored identifier at another address doesn't take its place" {
  var table = table_of([0x80])
  expect table.seen(peer(0x80, "elsewhere")) == :conflict(peer(0x80))
  expect table.contacts() == [peer(0x80)]
}

test "the bucket that covers the own identifier splits for a newcomer, and for nobody else" {
  var table = table_of([0x80, 0x40])
  table.seen(peer(0x40))
  table.seen(peer(0x40, "elsewhere"))
  expect stored_ids(table) == [[0x80, 0x40]]
  expect table.seen(peer(0x20)) == :added
  expect stored_ids(table) == [[0x80], [0x40, 0x20]]
}

test "it splits again until the newcomer has room" {
  expect stored_ids(table_of([0x04, 0x08, 0x05])) == [[], [], [], [], [0x08], [0x04, 0x05]]
}

test "a far bucket doesn't split" {
  var table = table_of([0x80, 0x81, 0x01])
  expect table.seen(peer(0xc0)) is :waiting(_)
  expect stored_ids(table) == [[0x80, 0x81], [0x01]]
}

test "it keeps all of the nearest identifiers and few of the far ones" {
  table = table_of(List.filled_by(256, id => u8(id)), Limits { bucket_size: 4 })
  expect table.buckets.map(bucket => bucket.stored.size) == [4, 4, 4, 4, 4, 4, 3]
  for id in 1..8 { expect table.has([u8(id)]) }
}

test "splitting can go down to the last bit of a wide identifier" {
  var table = Table<32, Int>.new([0; 32], Limits { bucket_size: 1 })
  for last_byte in [u8(1), 2] {
    var id = [u8(0); 32]
    id[31] = last_byte
    expect table.seen(Contact { id, address: 7 }) == :added
  }

  expect table.buckets.size == 256 and table.size() == 2
}
