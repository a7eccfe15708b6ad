// A bounded table of contacts for a member of a peer-to-peer network, in the style of Kademlia.
// This file has its types and the calls that simply read it, and table/ has a file for each job.

pub module

// The identifiers come from strangers, so none may be able to crash the table. Each program that
// imports this checks the guards again for its own types, so they mustn't need a long claim.
must not panic

import ./bits
import ./bucket { is_among }

part table/addresses, table/arrivals, table/checks, table/departures, table/lookups
part table/refreshes, table/splitting
part proofs/contacts, proofs/nearest, proofs/restart

// An identifier of n bytes, with its most significant bit first. Kademlia and BitTorrent use 20
// bytes, and IPFS and Ethereum use 32.
pub type Id<n> = [u8; n]

// An identifier and the way to reach it. The Address can be any type of yours that has `==`.
// An identifier and the way to reach it. The Address can be any type of yours that has `==`.
pub data Contact<n, Address: Owned + Copy + Equal> { id: [u8; n], address: Address }

pub type Positive = Int where it >= 1

// A time, in whole seconds since a start that the user chooses.
pub type Time = Int where it >= 0

// A table's settings, which don't change once it's made.
pub data Limits {
  // The most contacts that a bucket stores. This is Kademlia's k.
  bucket_size: Positive = 20,
  // The most newcomers that wait for a place in a bucket.
  waiting_size: Positive = 5,
  // How many failures, with no answer between them, make a stored contact stale.
  failure_limit: Positive = 3,
  // The seconds until a contact is due for a check, once it has answered or gone stale.
  check_interval: Positive = 900,
  // The seconds after a contact's failure in which another doesn't count. It's also how long until
  // a contact is due again, once it has failed or been handed out for a check.
  pause: Positive = 10,
  // The seconds after a bucket's refresh until it can need another.
  refresh_interval: Positive = 3600,
  // Whether an address is held by at most one identifier, stored or waiting. A report may then read
  // every contact.
  one_per_address: Bool = false,
}

// What became of a contact that was seen, or that answered.
pub type Placement<n, Address: Owned + Copy + Equal> =
  // It's now stored, in a free place.
  | added
  // It answered, and is now stored in place of this contact, which was stale or held its address.
  | replaced(Contact<n, Address>)
  // It was stored already.
  | known
  // Its bucket is full, so it's on the waiting list. Check the stored contact that this names.
  | waiting(Contact<n, Address>)
  // It was ignored, since this contact has its identifier at another address or, with one per
  // address, holds its address. Check that contact, which is stored or waiting.
  | conflict(Contact<n, Address>)
  // It has the table's own identifier, so it was ignored.
  | own_id

// What became of a contact that failed to answer.
pub type Setback<n, Address: Owned + Copy + Equal> =
  // It keeps its place, as it's still under the failure limit. Check it again, after a pause if the
  // table has been told a time.
  | retry
  // Its last counted failure was less than a pause ago, with no answer since, so nothing changed.
  | too_soon
  // It's stale, and nobody is waiting. It stays until a newcomer's answer takes its place or its
  // address, or it fails again and is replaced or dropped.
  | stale
  // It's gone, and this waiting contact is now stored.
  | replaced_by(Contact<n, Address>)
  // It's now forgotten. It was only waiting, or it was hearsay that would have stayed as stale, and
  // the table stores a good contact.
  | dropped
  // The table doesn't hold that identifier at that address, so nothing changed.
  | unknown

// What a table's `buckets` show. A bucket stores entries, and has candidates waiting.
pub type Bucket<n, Address: Owned + Copy + Equal> = bucket.Bucket<n, Address>
pub type Entry<n, Address: Owned + Copy + Equal> = bucket.Entry<n, Address>
pub type Candidate<n, Address: Owned + Copy + Equal> = bucket.Candidate<n, Address>

// Bucket i has the contacts that share exactly i leading bits with own_id. The last bucket also has
// those that share more, so it's the one that covers own_id.
pub type Table<n, Address: Owned + Copy + Equal> {
  pub readonly own_id: Id<n>,
  pub readonly limits: Limits,
  pub readonly buckets: List<Bucket<n, Address>>,
  // The latest time that it has been told, and whether it has been told any.
  pub readonly now: Time = 0,
  pub readonly knows_time: Bool = false,
} where 1 <= buckets.size <= 8 * n
  claim every method { @own_id == old @own_id and @limits == old @limits }
  claim every method except [set_time] { @now == old @now and @knows_time == old @knows_time }
  claim every method except [next_refresh] { @has_kept_refreshes(old self) }
  // A new table has no shared address. Only the public calls look for an address's holder.
  claim every pub method { @has_kept_addresses_distinct(old self) }
  claim every each in @buckets { each.keeps_to(@limits) }
  claim @buckets[@buckets.size - 1].waiting.size == 0
  // An identifier can only be in the one bucket that covers it, and own_id is in none.
  claim every i, each in @buckets {
    every id: Id<n> {
      if each.holds(id) {
        id != @own_id and i == min(bits.shared(@own_id, id), @buckets.size - 1)
      }
    }
  }

pub fn Table.new(own_id: Id<n>, limits: Limits = Limits {}) -> Table<n, Address> {
  require n > 0

  claim result.own_id == own_id and result.limits == limits
  claim result.buckets.size == 1 and result.buckets[0].stored.size == 0
  claim result.now == 0 and not result.knows_time and result.buckets[0].refreshed_at is none
  claim result.has_distinct_addresses()

  Table { own_id, limits, buckets: [Bucket<n, Address>.new()] }
}

// Tells the table the time, in whole seconds on a clock that never goes back. A time that's earlier
// than its own leaves it where it is.
pub fn Table.set_time(edit self, now: Time) {
  claim @knows_time and @now == (if now < old @now { old @now } else { now })
  claim identical(@buckets, old @buckets)

  @now = max(@now, now)
  @knows_time = true
}

// The position in `buckets` of the one bucket that covers an identifier.
pub fn Table.bucket_index(self, id: Id<n>) -> Size {
  // The identifier matches own_id up to that bit, and differs in it unless the bucket is the last.
  claim result < @buckets.size
  claim every bit in 0..result { bits.bit_at(id, bit) == bits.bit_at(@own_id, bit) }
  claim result == @buckets.size - 1 or bits.bit_at(id, result) != bits.bit_at(@own_id, result)

  min(bits.shared(@own_id, id), @buckets.size - 1)
}

// Returns the stored contact with this identifier.
pub fn Table.get(self, id: Id<n>) -> Contact<n, Address>? {
  claim if result is some(contact) { contact.id == id and @stores_contact(contact) }
  claim (result is none) == every each in @buckets {
    every entry in each.stored { entry.contact.id != id }
  }

  home = @buckets[@bucket_index(id)]
  home.stored[try home.position(id)].contact
}

// Whether a contact with this identifier is stored.
pub fn Table.has(self, id: Id<n>) -> Bool {
  claim result == (@get(id) is not none)

  @buckets[@bucket_index(id)].position(id) is not none
}

// The number of stored contacts. It's an Int because, past 32 bytes, there are too many buckets
// for their sizes alone to show that the sum fits in a Size.
pub fn Table.size(self) -> Int {
  claim 0 <= result <= 8 * n * Size.max_items()
  claim result == @contacts().size

  @buckets.sum(each => each.stored.size)
}

// Returns every stored contact, bucket by bucket.
pub fn Table.contacts(self) -> List<Contact<n, Address>> {
  claim every contact: Contact<n, Address> { is_among(contact, result) == @stores_contact(contact) }
  claim result.size == @buckets.sum(each => each.stored.size)

  proof one_contact_for_each_entry(@buckets)
  @buckets.flat_map(each => each.stored.map(entry => entry.contact))
}

// The position of the nearest bucket to own_id that stores a good contact.
fn Table.nearest_good_bucket(self) -> Int? {
  @buckets.find_last_where(each => each.stored.any(entry => entry.is_good(@limits)))
}

// Whether bucket `index`, or a nearer one, stores a good contact.
pub spec fn Table.stores_good_from(self, index: Int) -> Bool {
  any i, each in @buckets {
    i >= index and each.stored.any(entry => entry.is_good(@limits))
  }
}

// Reads an identifier from a message. Returns none unless there are exactly n bytes.
pub fn id_from_bytes<n>(bytes: [u8]) -> Id<n>? {
  claim if result is some(id) { id[..] == bytes } else { bytes.size != n }

  if bytes.size != n { return none }
  var id = [u8(0); n]
  id.copy_from(bytes)
  id
}

// Counts the leading bits on which a and b agree.
pub fn shared_bits<n>(a: Id<n>, b: Id<n>) -> Size {
  claim result <= 8 * n
  claim every bit in 0..result { bits.bit_at(a, bit) == bits.bit_at(b, bit) }
  claim if result < 8 * n { bits.bit_at(a, result) != bits.bit_at(b, result) }

  bits.shared(a, b)
}

// Whether a's exclusive-or distance to the target is less than b's. Only equal identifiers tie.
pub fn is_closer<n>(a: Id<n>, b: Id<n>, target: Id<n>) -> Bool {
  claim result == (bits.distance(a, target) < bits.distance(b, target))
  claim if a != b {
    result != (bits.distance(b, target) < bits.distance(a, target))
  }

  proof bits.no_ties(a, b, target)
  bits.is_closer(a, b, target)
}

// The claims of every part use these terms. Spec functions say "the same" with `identical`, and
// only compare addresses by `==` where the table does, to match a report. So they hold for any
// Address.

// Whether this contact is stored, with all that the entry says of it.
pub spec fn Table.stores(self, entry: Entry<n, Address>) -> Bool {
  is_among(entry, @buckets[@bucket_index(entry.contact.id)].stored)
}

pub spec fn Table.stores_contact(self, contact: Contact<n, Address>) -> Bool {
  @buckets[@bucket_index(contact.id)].stored.any(entry => identical(entry.contact, contact))
}

// Whether a report of this contact is taken to be of a stored one.
pub spec fn Table.recognizes(self, contact: Contact<n, Address>) -> Bool {
  @buckets[@bucket_index(contact.id)].stored.any(entry => entry.contact == contact)
}

// Whether this contact is stored or waiting.
pub spec fn Table.holds_contact(self, contact: Contact<n, Address>) -> Bool {
  @buckets[@bucket_index(contact.id)].holds_contact(contact)
}

// Whether this contact is stored or waiting, and isn't hearsay.
pub spec fn Table.has_heard_from(self, contact: Contact<n, Address>) -> Bool {
  @buckets[@bucket_index(contact.id)].has_heard_from(contact)
}

// Whether nobody who's still held has become hearsay, and only the answerer has stopped being so.
pub spec fn Table.has_kept_answers(
  self,
  before: Table<n, Address>,
  answerer: Contact<n, Address>?,
) -> Bool {
  (every other: Contact<n, Address> {
    if before.has_heard_from(other) and @holds_contact(other) { @has_heard_from(other) }
  })
    and every other: Contact<n, Address> {
      if @has_heard_from(other) { before.has_heard_from(other) or identical(answerer, other) }
    }
}

// Whether this has an earlier table's buckets, except that one may have changed.
pub spec fn Table.has_only_changed(self, before: Table<n, Address>, index: Int) -> Bool {
  @buckets.size == before.buckets.size
    and every i, each in @buckets { i == index or identical(each, before.buckets[i]) }
}
