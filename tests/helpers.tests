// What the tests share. Most use identifiers of one byte, whose bits are easy to read. The own
// identifier is 0, so a contact shares as many bits with it as it has leading zeros.
import kbuckets { Contact, Entry, Id, Limits, Setback, Table, Time }
import random

pub type Peer = Contact<1, Text>

// A generated limit that's small enough for a short run to reach.
pub type Few = Int where 1 <= it <= 3

pub fn peer(id: u8, address: Str = "home") -> Peer { Contact { id: [id], address } }

// Each one's address is its initial. Cy and Ivy are near, and the rest belong to the far bucket,
// which covers 0x80 to 0xff.
pub const ann = peer(0x80, "A")
pub const bob = peer(0xc0, "B")
pub const cy = peer(0x01, "C")
pub const dee = peer(0xf0, "D")
pub const eve = peer(0xe0, "E")
pub const fay = peer(0xd0, "F")
pub const gus = peer(0xb0, "G")
pub const hal = peer(0xa0, "H")
pub const ivy = peer(0x02, "I")

pub const usual_limits = Limits { bucket_size: 2, waiting_size: 3, one_per_address: true }

pub const timed_limits = Limits {
  bucket_size: 2,
  waiting_size: 3,
  failure_limit: 3,
  check_interval: 100,
  pause: 10,
  refresh_interval: 1000,
}

// The far bucket stores Ann and then Bob, the near one stores Cy, and all have answered.
pub fn usual_table(limits: Limits = usual_limits) -> Table<1, Text> {
  var table = Table<1, Text>.new([0], limits)
  for contact in [ann, bob, cy] { table.answered(contact) }
  table
}

// A table to which these identifiers have only been mentioned, all at one address.
pub fn table_of(ids: [u8], limits: Limits = Limits { bucket_size: 2 }) -> Table<1, Text> {
  var table = Table<1, Text>.new([0], limits)
  for id in ids { table.seen(peer(id)) }
  table
}

pub fn stored_ids(table: Table<1, Text>) -> List<List<u8>> {
  table.buckets.map(bucket => bucket.stored.map(entry => entry.contact.id[0]))
}

// These three only read the far bucket.
pub fn far_contacts(table: Table<1, Text>) -> List<Peer> {
  table.buckets[0].stored.map(entry => entry.contact)
}

pub fn waiting_contacts(table: Table<1, Text>) -> List<Peer> {
  table.buckets[0].waiting.map(candidate => candidate.contact)
}

pub fn waiting_ids(table: Table<1, Text>) -> List<u8> {
  waiting_contacts(table).map(contact => contact.id[0])
}

pub fn entry_of(table: Table<1, Text>, contact: Peer) -> Entry<1, Text> {
  stored = table.buckets[table.bucket_index(contact.id)].stored
  stored.first_where(entry => entry.contact == contact) else panic("it isn't stored")
}

pub fn fail_at(edit table: Table<1, Text>, now: Time, contact: Peer) -> ignorable Setback<1, Text> {
  table.set_time(now)
  table.failed(contact)
}

pub fn make_stale(edit table: Table<1, Text>, contact: Peer) {
  for _ in 1..table.limits.failure_limit { expect table.failed(contact) == :retry }
  expect table.failed(contact) == :stale
}

pub fn random_id(edit rng: random.Rng) -> Id<20> {
  kbuckets.id_from_bytes<20>(rng.bytes(20)) else panic("20 bytes make an identifier")
}
