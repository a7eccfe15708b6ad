// Tables with identifiers of one byte, whose bits are easy to read. The own identifier is 0, so a
// contact shares as many bits with it as it has leading zeros.
import kbuckets { Contact, Limits, Table }

pub fn peer(id: u8, address: Str = "home") -> Contact<1, Text> { Contact { id: [id], address } }

pub fn table_of(ids: [u8], limits: Limits = Limits { bucket_size: 2 }) -> Table<1, Text> {
  var table = Table<1, Text>.new([0], limits)
  for id in ids { table.seen(peer(id)) }
  table
}

pub fn stored_ids(table: Table<1, Text>) -> List<List<u8>> {
  table.buckets.map(bucket => bucket.stored.map(entry => entry.contact.id[0]))
}

// Those who wait at the farthest bucket, which covers 0x80 to 0xff.
pub fn waiting_ids(table: Table<1, Text>) -> List<u8> {
  table.buckets[0].waiting.map(candidate => candidate.contact.id[0])
}
