// Tables with identifiers of one byte, whose bits are easy to read. The own identifier is 0, so a
// contact shares as many bits with it as it has leading zeros.
import kbuckets { Contact, Entry, Limits, Setback, Table, Time }

pub fn peer(id: u8, address: Str = "home") -> Contact<1, Text> { Contact { id: [id], address } }

pub fn table_of(ids: [u8], limits: Limits = Limits { bucket_size: 2 }) -> Table<1, Text> {
  var table = Table<1, Text>.new([0], limits)
  for id in ids { table.seen(peer(id)) }
  table
}

pub fn stored_ids(table: Table<1, Text>) -> List<List<u8>> {
  table.buckets.map(bucket => bucket.stored.map(entry => entry.contact.id[0]))
}

// Those who wait at the farthest bucket, which covers 0x80 to 0xff.
pub fn waiting_ids(table: Table<1, Text>) -> List<u8> {
  table.buckets[0].waiting.map(candidate => candidate.contact.id[0])
}

pub fn waiting_contacts(table: Table<1, Text>) -> List<Contact<1, Text>> {
  table.buckets[0].waiting.map(candidate => candidate.contact)
}

pub const ann = peer(0x80, "ann")
pub const bob = peer(0xc0, "bob")
pub const cy = peer(0x01, "cy")
pub const dee = peer(0xf0, "dee")
pub const eve = peer(0x02, "eve")

pub const timed_limits = Limits {
  bucket_size: 2,
  waiting_size: 3,
  failure_limit: 3,
  check_interval: 100,
  pause: 10,
  refresh_interval: 1000,
}

// The time is 0. The far bucket stores Ann and Bob, the near one stores Cy, and all have answered.
pub fn timed_table(limits: Limits = timed_limits) -> Table<1, Text> {
  var table = Table<1, Text>.new([0], limits)
  table.set_time(0)
  for contact in [ann, bob, cy] { table.answered(contact) }
  table
}

pub fn entry_of(table: Table<1, Text>, contact: Contact<1, Text>) -> Entry<1, Text> {
  stored = table.buckets[table.bucket_index(contact.id)].stored
  stored.first_where(entry => entry.contact == contact) else panic("it isn't stored")
}

pub fn fail_at(
  edit table: Table<1, Text>,
  now: Time,
  contact: Contact<1, Text>,
) -> ignorable Setback<1, Text> {
  table.set_time(now)
  table.failed(contact)
}

pub const usual_limits = Limits { bucket_size: 2, waiting_size: 3, one_per_address: true }

// The far bucket stores 80 at A and c0 at B, the near one stores 01 at C, and all have answered.
pub fn usual_table(one_per_address: Bool = true) -> Table<1, Text> {
  var table = Table<1, Text>.new([0], Limits { ..usual_limits, one_per_address })
  for contact in [peer(0x80, "A"), peer(0xc0, "B"), peer(0x01, "C")] { table.answered(contact) }
  table
}

pub fn make_stale(edit table: Table<1, Text>, contact: Contact<1, Text>) {
  expect table.failed(contact) == :retry
  expect table.failed(contact) == :retry
  expect table.failed(contact) == :stale
}
