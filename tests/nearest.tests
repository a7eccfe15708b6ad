// The order and the number of the contacts that `nearest` returns.
import kbuckets { Contact, Limits, Table }
import ./helpers { peer, table_of }

fn nearest_ids(table: Table<1, Text>, target: u8, count: Size) -> List<u8> {
  table.nearest([target], count).map(contact => contact.id[0])
}

test "the order is by exclusive or, and not by difference or by bucket" {
  table = table_of([0x80, 0xff, 0x7f, 0x40, 0x20, 0x01])
  expect nearest_ids(table, 0x80, 6) == [0x80, 0xff, 0x01, 0x20, 0x40, 0x7f]
  expect nearest_ids(table, 0xa0, 6) == [0x80, 0xff, 0x20, 0x01, 0x7f, 0x40]
  expect nearest_ids(table, 0, 3) == [0x01, 0x20, 0x40]
}

test "a lookup returns as many as it can, up to the count" {
  expect nearest_ids(table_of([]), 1, 20) == []
  expect nearest_ids(table_of([2, 3]), 1, 0) == []
  expect nearest_ids(table_of([2, 3]), 1, 1 << 56) == [3, 2]
}

test "`nearest` returns a stale contact, but not a waiting one" {
  var table = table_of([0x80, 0x81, 0x90, 0x01])
  for _ in 0..2 { table.failed(peer(0x01)) }
  expect table.failed(peer(0x01)) == :stale
  expect nearest_ids(table, 0x90, 9) == [0x80, 0x81, 0x01]
}

test "every target of a crowded table gets the order that a full sort gives" {
  table = table_of(List.filled_by(256, i => u8(i * 37 % 256)), Limits { bucket_size: each(1, 3) })
  ids = table.contacts().map(contact => contact.id[0])
  for target in 0..256 {
    sorted = ids.sorted_by(id => id ^ u8(target))
    for count in 0..=ids.size {
      expect nearest_ids(table, u8(target), count) == sorted[..count]
    }
  }
}

test "identifiers of several bytes get the order that a full sort gives" (
  own_id: u32,
  distances: [u32],
  target: u32,
  count: u8,
) {
  var table = Table<4, u32>.new(own_id.be_bytes(), Limits { bucket_size: 2 })
  for distance in distances {
    id = own_id ^ distance
    table.seen(Contact { id: id.be_bytes(), address: id })
  }

  sorted = table.contacts().sorted_by(contact => contact.address ^ own_id ^ target)
  expect table.nearest((own_id ^ target).be_bytes(), count) == sorted.first_items(count)
}
