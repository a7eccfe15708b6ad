// A bounded table of contacts for a member of a peer-to-peer network, in the style of Kademlia.

pub module

// The identifiers come from strangers, so none may be able to crash the table. Each program that
// imports this checks the guards again for its own types, so they mustn't need a long claim.
must not panic

import ./bits
import ./bucket { is_among }

part proofs/contacts, proofs/nearest, proofs/restart

// An identifier of n bytes, with its most significant bit first. Kademlia and BitTorrent use 20
// bytes, and IPFS and Ethereum use 32.
pub type Id<n> = [u8; n]

// An identifier and the way to reach it. The Address can be any type of yours that has `==`.
pub data Contact<n, Address: Owned + Copy + Equal> { id: [u8; n], address: Address }

pub type Positive = Int where it >= 1

// A time, in whole seconds since a start that the user chooses.
pub type Time = Int where it >= 0

pub data Limits {
  // The most contacts that a bucket stores. This is Kademlia's k.
  bucket_size: Positive = 20,
  // The most newcomers that wait for a place in a bucket.
  waiting_size: Positive = 5,
  // How many failures, with no answer between them, make a contact stale. Only then can it be
  // replaced.
  failure_limit: Positive = 3,
  // The seconds until a contact is due for a check, once it has answered or gone stale.
  check_interval: Positive = 900,
  // The seconds after a contact's failure in which another doesn't count. It's also how long until
  // a contact is due again, once it has failed or been handed out for a check.
  pause: Positive = 10,
  // The seconds after a bucket's refresh until it can need another.
  refresh_interval: Positive = 3600,
  // Whether an address is held by at most one identifier, stored or waiting. A report may then read
  // every contact.
  one_per_address: Bool = false,
}

// What became of a contact that was seen, or that answered.
pub type Placement<n, Address: Owned + Copy + Equal> =
  // It's now stored, in a free place.
  | added
  // It answered, and is now stored in place of this contact, which was stale or held its address.
  | replaced(Contact<n, Address>)
  // It was stored already.
  | known
  // Its bucket is full, so it's on the waiting list. Check the stored contact that this names.
  | waiting(Contact<n, Address>)
  // It was ignored, since this contact has its identifier at another address or, with one per
  // address, holds its address. Check that contact, which is stored or waiting.
  | conflict(Contact<n, Address>)
  // It has the table's own identifier, so it was ignored.
  | own_id

// What became of a contact that failed to answer.
pub type Setback<n, Address: Owned + Copy + Equal> =
  // It keeps its place, as it's still under the failure limit. Check it again, after a pause if the
  // table has been told a time.
  | retry
  // Its last counted failure was less than a pause ago, with no answer since, so nothing changed.
  | too_soon
  // It's stale, but stays until a newcomer answers, or it fails again while somebody waits.
  | stale
  // It's gone, and this waiting contact is now stored.
  | replaced_by(Contact<n, Address>)
  // It's now forgotten. It was only waiting, or it was hearsay that would have stayed as stale, and
  // the table stores a good contact.
  | dropped
  // The table doesn't hold that identifier at that address, so nothing changed.
  | unknown

// What a table's `buckets` show. A bucket stores entries, and has candidates waiting.
pub type Bucket<n, Address: Owned + Copy + Equal> = bucket.Bucket<n, Address>
pub type Entry<n, Address: Owned + Copy + Equal> = bucket.Entry<n, Address>
pub type Candidate<n, Address: Owned + Copy + Equal> = bucket.Candidate<n, Address>

// Bucket i has the contacts that share exactly i leading bits with own_id. The last bucket also has
// those that share more, so it's the one that covers own_id.
pub type Table<n, Address: Owned + Copy + Equal> {
  pub readonly own_id: Id<n>,
  pub readonly limits: Limits,
  pub readonly buckets: List<Bucket<n, Address>>,
  // The latest time that it has been told, and whether it has been told any.
  pub readonly now: Time = 0,
  pub readonly knows_time: Bool = false,
} where 1 <= buckets.size <= 8 * n
  claim every method { @own_id == old @own_id and @limits == old @limits }
  claim every method except [set_time] { @now == old @now and @knows_time == old @knows_time }
  claim every method except [next_refresh] { @has_kept_refreshes(old self) }
  // A new table has no shared address. Only the public calls look for an address's holder.
  claim every pub method { @has_kept_addresses_distinct(old self) }
  claim every each in @buckets { each.keeps_to(@limits) }
  claim @buckets[@buckets.size - 1].waiting.size == 0
  // An identifier can only be in the one bucket that covers it, and own_id is in none.
  claim every i, each in @buckets {
    every id: Id<n> {
      if each.holds(id) {
        id != @own_id and i == min(bits.shared(@own_id, id), @buckets.size - 1)
      }
    }
  }

pub fn Table.new(own_id: Id<n>, limits: Limits = Limits {}) -> Table<n, Address> {
  require n > 0

  claim result.own_id == own_id and result.limits == limits
  claim result.buckets.size == 1 and result.buckets[0].stored.size == 0
  claim result.now == 0 and not result.knows_time and result.buckets[0].refreshed_at is none
  claim result.has_distinct_addresses()

  Table { own_id, limits, buckets: [Bucket<n, Address>.new()] }
}

// Tells the table the time, in whole seconds on a clock that never goes back. A time that's earlier
// than its own leaves it where it is.
pub fn Table.set_time(edit self, now: Time) {
  claim @knows_time and @now == (if now < old @now { old @now } else { now })
  claim identical(@buckets, old @buckets)

  @now = max(@now, now)
  @knows_time = true
}

// Reports a contact that sent a request, or that another peer mentioned. That doesn't show that it
// answers, so it never takes a stored contact's place. Nothing changes if it's stored already, or
// is waiting and has answered, or if with one per address another identifier holds its address.
pub fn Table.seen(edit self, contact: Contact<n, Address>) -> ignorable Placement<n, Address> {
  claim @has_kept_report_rules(old self, contact, has_answered: false, holder: none, result)

  // Nobody loses their place, not even a stale contact.
  claim every entry: Entry<n, Address> {
    if (old self).stores(entry) { @stores(entry) }
  }

  claim @has_spared_answered(old self)

  // A mention of a waiting contact that has answered changes nothing, whatever address it gives.
  claim every candidate in (old @buckets)[old @bucket_index(contact.id)].waiting {
    if candidate.has_answered and candidate.contact.id == contact.id {
      identical(@buckets, old @buckets)
    }
  }

  // Of the buckets that can't split, only the contact's own changes.
  claim every i in 0..old @buckets.size - 1 {
    i == @bucket_index(contact.id) or identical(@buckets[i], (old @buckets)[i])
  }

  claim if (old self).holder_in_the_way(contact) is some(holder) {
    identical(self, old self)
      and identical(
        result,
        :conflict((old self).id_conflict(contact, has_answered: false) else holder),
      )
  } else {
    @has_taken_in(old self, contact, has_answered: false, result)
  }

  claim if (old self).recognizes(contact) { result == :known and identical(self, old self) }
  claim terminates

  if @limits.one_per_address and @address_rival(contact) is some(holder) {
    return :conflict(@id_conflict(contact, has_answered: false) else holder)
  }

  @take_in(contact, has_answered: false)
}

// Reports a contact that answered a request. A stored one has its failures cleared, and becomes the
// last of its bucket to be checked. Any other is a newcomer, which can replace a stale contact.
// With one per address, a newcomer also takes its address from a holder that's stale, waiting or
// hearsay.
pub fn Table.answered(edit self, contact: Contact<n, Address>) -> ignorable Placement<n, Address> {
  spec renewed = bucket.new_entry(contact, has_answered: true, old @now, old @limits)
  spec rival = (old self).holder_in_the_way(contact)

  claim @has_kept_report_rules(old self, contact, has_answered: true, rival, result)
  claim if (old self).recognizes(contact) { result == :known and @stores(renewed) }

  claim if (old self).recognizes(contact) {
    @buckets.size == old @buckets.size and every i, each in @buckets {
      bucket.is_answer_recorded((old @buckets)[i], each, contact, @now, @limits)
    }
  }

  claim if rival is some(holder) {
    @has_settled_restart(old self, contact, holder, result)
      and @has_spared_bystanders(old self, contact, holder, result)
  } else if not (old self).recognizes(contact) {
    @has_taken_in(old self, contact, has_answered: true, result)
  }

  if @limits.one_per_address and @address_rival(contact) is some(holder) {
    return @take_over(contact, holder)
  }

  // This is why addresses stay distinct. Without it, an Address's own `==` makes that a long
  // search.
  prove if @limits.one_per_address and contact.id != @own_id {
    @is_sole_holder(contact.id, contact.address)
  }

  placement = @take_in(contact, has_answered: true)
  if placement is :known {
    @buckets[@bucket_index(contact.id)].record_answer(contact, @now, @limits)
  }

  placement
}

// Takes an answer at another identifier's address as a restart, unless that one may be alive.
fn Table.take_over(
  edit self,
  contact: Contact<n, Address>,
  holder: Contact<n, Address>,
) -> Placement<n, Address> {
  proved require identical(@holder_in_the_way(contact), holder)

  claim @has_kept_report_rules(old self, contact, has_answered: true, holder, result)
  claim @has_settled_restart(old self, contact, holder, result)
  claim @has_spared_bystanders(old self, contact, holder, result)
  claim @has_kept_addresses_distinct(old self)

  if @id_conflict(contact, has_answered: true) is some(other) { return :conflict(other) }

  // One address can answer for many identifiers, so only the holder's own failures show that it has
  // stopped answering.
  index = @bucket_index(holder.id)
  if @buckets[index].protects(holder.id, @limits) { return :conflict(holder) }

  proof only_the_holder_is_at_its_address(self, contact, holder)
  if index == @bucket_index(contact.id)
      and not @has(contact.id)
      and @buckets[index].position(holder.id) is some(at) {
    replaced = @buckets[index].give_place(at, contact, @now, @limits)
    proof giving_a_place_swaps_two_contacts(old self, self, contact, holder, at)
    return :replaced(replaced)
  }

  // The holder leaves first, so that nobody is pushed out for want of the room that it took up.
  @remove(holder.id)
  spec midway = self
  proof removal_clears_the_way(old self, midway, contact, holder)
  placement = @take_in(contact, has_answered: true)
  proof removal_then_answer_is_restart(old self, midway, self, contact, holder, placement)
  placement
}

// Finds the holder of a newcomer's address, in any bucket, if that has another identifier.
fn Table.address_rival(self, contact: Contact<n, Address>) -> Contact<n, Address>? {
  claim if result is some(holder) {
    @holds_contact(holder) and holder.address == contact.address and holder.id != contact.id
  }

  claim if contact.id == @own_id or @recognizes(contact) {
    result is none
  } else if result is none {
    every other: Contact<n, Address> {
      if @holds_contact(other) and other.address == contact.address { other.id == contact.id }
    }
  }

  // Most answers come from stored contacts, which hold their own addresses and so need no search.
  if contact.id == @own_id or @get(contact.id) == contact { return none }
  for each in @buckets {
    if each.address_rival(contact) is some(holder) { return holder }
  }

  none
}

// The contact that has this one's identifier at another address, if a report can't move it.
fn Table.id_conflict(
  self,
  contact: Contact<n, Address>,
  has_answered: Bool,
) -> Contact<n, Address>? {
  home = @buckets[@bucket_index(contact.id)]
  if home.match_id(contact, has_answered, @limits) is :conflict(other) { other } else { none }
}

// Offers a contact to its bucket, after any splits that it needs.
fn Table.take_in(
  edit self,
  contact: Contact<n, Address>,
  has_answered: Bool,
) -> Placement<n, Address> {
  claim @has_kept_report_rules(old self, contact, has_answered, holder: none, result)
  claim @has_taken_in(old self, contact, has_answered, result)
  claim has_answered or @has_spared_answered(old self)

  // Nobody else is forgotten, unless the newcomer joins their waiting list when it's full.
  claim every other: Contact<n, Address> {
    if (old self).holds_contact(other) and not @holds_contact(other) {
      other.id == contact.id
        or identical(result, :replaced(other))
        or (not (old self).has(contact.id)
          and (old self).bucket_index(other.id) == (old self).bucket_index(contact.id)
          and (old @buckets)[(old self).bucket_index(other.id)].waiting.size
            == @limits.waiting_size)
    }
  }

  claim if (old self).id_conflict(contact, has_answered) is some(other) {
    identical(result, :conflict(other))
  } else {
    result is not :conflict(_)
  }

  claim if has_answered and result is :added | :replaced(_) | :waiting(_) {
    @holds_contact(contact)
  }

  claim (result is :known) == (old self).recognizes(contact)
  claim if result is :known { identical(self, old self) }

  if contact.id == @own_id { return :own_id }
  @make_room(contact.id)

  // Only the final split divided the contacts. Without this, `has_split_as_needed` is a long
  // search.
  prove if @buckets.size != old @buckets.size {
    every entry in (old @buckets)[old @buckets.size - 1].stored {
      @stores(entry) and bits.shared(@own_id, entry.contact.id) >= @buckets.size - 2
    }
  }

  // Nobody is turned away from the bucket that covers own_id, since it now has room.
  prove if @bucket_index(contact.id) == @buckets.size - 1 {
    @buckets[@buckets.size - 1].stored.size < @limits.bucket_size
      or @buckets[@buckets.size - 1].stored.any(entry => entry.contact.id == contact.id)
  }

  @buckets[@bucket_index(contact.id)].offer(contact, has_answered, @now, @limits)
}

// Reports a contact that didn't answer a request. The address has to match too, so that a request
// to a false address doesn't count against the identifier's real holder. Once the table has been
// told a time, a stored contact's failures only count if they're a pause apart. One that has never
// answered is dropped, and not kept as stale, if the table stores a good contact.
pub fn Table.failed(edit self, contact: Contact<n, Address>) -> ignorable Setback<n, Address> {
  spec home = old @bucket_index(contact.id)
  spec before = (old @buckets)[home]

  // Nobody else is affected, and one call counts as one failure unless it's too soon.
  claim @buckets.size == old @buckets.size
  claim every entry: Entry<n, Address> {
    if (old self).stores(entry) and entry.contact != contact { @stores(entry) }
  }

  claim every entry: Entry<n, Address> {
    if (old self).stores(entry) and entry.contact == contact {
      if bucket.is_too_soon(entry, @now, @knows_time, @limits) {
        result == :too_soon and identical(@buckets, old @buckets)
      } else if entry.failures + 1 < @limits.failure_limit {
        result == :retry and @stores(Entry {
          ..entry,
          failures: entry.failures + 1,
          failed_at: @now,
          due: @now + @limits.pause,
        })
      }
    }
  }

  claim @knows_time or result != :too_soon

  // With nobody waiting, our own outage costs us no contact that has answered, and while nobody is
  // good it costs us none at all.
  claim every entry in before.stored {
    if before.waiting.size == 0 and not (entry.is_hearsay() and (old self).stores_good_from(0)) {
      @stores_contact(entry.contact)
    }
  }

  // Nobody becomes stored but the next in line, in place of one that's at the limit.
  claim every other: Contact<n, Address> {
    if @stores_contact(other) and not (old self).stores_contact(other) {
      identical(result, :replaced_by(other))
        and identical(bucket.next_in_line(before.waiting)?.contact, other)
        and before.stored.any(
          entry => entry.contact == contact and entry.failures + 1 >= @limits.failure_limit
        )
    }
  }

  claim @has_kept_answers(old self, answerer: none)
  claim @has_only_changed(old self, home)
  claim @has_settled_failure(old self, contact, result)

  index = @bucket_index(contact.id)
  if @buckets[index].waiting.find_where(other => other.contact == contact) is some(at) {
    @buckets[index].drop_waiting(at)
    return :dropped
  }

  at = @buckets[index].stored.find_where(entry => entry.contact == contact) else return :unknown
  entry = @buckets[index].stored[at]
  if @knows_time and entry.failures > 0 and @now - entry.failed_at < @limits.pause {
    return :too_soon
  }

  reaches_limit = entry.failures >= @limits.failure_limit - 1
  if reaches_limit and not @buckets[index].waiting.is_empty() {
    return :replaced_by(@buckets[index].promote_next(at, @now))
  }

  // If nobody is good we may be offline, and hearsay may be our only way into the network.
  if reaches_limit and entry.is_hearsay() and @nearest_good_bucket() is not none {
    @buckets[index].drop_stored(at)
    return :dropped
  }

  // Anyone else stays even at the limit, or losing our own connection would empty the table.
  @buckets[index].count_failure(at, @now, @limits)
  if reaches_limit { :stale } else { :retry }
}

// All that a failure does to the contact's bucket, and what the caller is told.
pub spec fn Table.has_settled_failure(
  self,
  earlier: Table<n, Address>,
  contact: Contact<n, Address>,
  setback: Setback<n, Address>,
) -> Bool {
  before = earlier.buckets[earlier.bucket_index(contact.id)]
  after = @buckets[@bucket_index(contact.id)]
  if before.stored.find_where(entry => entry.contact == contact) is some(at) {
    entry = before.stored[at]
    is_stale = entry.failures + 1 >= @limits.failure_limit
    if bucket.is_too_soon(entry, @now, @knows_time, @limits) {
      setback == :too_soon and identical(after, before)
    } else if is_stale and bucket.next_in_line(before.waiting) is some(successor) {
      identical(setback, :replaced_by(successor.contact))
        and bucket.is_promoted(before, after, at, successor, @now)
    } else if is_stale and entry.is_hearsay() and earlier.stores_good_from(0) {
      setback == :dropped
        and identical(after.stored, before.stored.without(at))
        and identical(after.waiting, before.waiting)
    } else {
      setback == (if is_stale { :stale } else { :retry })
        and bucket.is_failure_counted(before, after, at, @now, @limits)
    }
  } else if before.waiting.find_where(other => other.contact == contact) is some(at) {
    setback == :dropped
      and identical(after.stored, before.stored)
      and identical(after.waiting, before.waiting.without(at))
  } else {
    setback == :unknown and identical(after, before)
  }
}

// The position of the nearest bucket to own_id that stores a good contact.
fn Table.nearest_good_bucket(self) -> Int? {
  @buckets.find_last_where(each => each.stored.any(entry => entry.is_good(@limits)))
}

// Forgets a stored or waiting contact at once and returns it, as for a peer that has left or is
// banned. The place that it frees goes to the newest waiting contact that has answered, or else to
// the newest of all.
pub fn Table.remove(edit self, id: Id<n>) -> ignorable Contact<n, Address>? {
  spec home = old @bucket_index(id)
  spec before = (old @buckets)[home]

  claim @buckets.size == old @buckets.size, every each in @buckets { not each.holds(id) }
  claim every entry: Entry<n, Address> {
    if (old self).stores(entry) and entry.contact.id != id { @stores(entry) }
  }

  // Nobody becomes stored but the next in line, in place of a stored one.
  claim every other: Contact<n, Address> {
    if @stores_contact(other) and not (old self).stores_contact(other) {
      identical(bucket.next_in_line(before.waiting)?.contact, other) and (old self).has(id)
    }
  }

  claim every entry: Entry<n, Address> {
    if @stores(entry) and not (old self).stores(entry) {
      result is some(removed) and (old self).may_succeed(entry, removed)
    }
  }

  claim every other: Contact<n, Address> {
    @holds_contact(other) == ((old self).holds_contact(other) and other.id != id)
  }

  claim if result is some(removed) { removed.id == id and (old self).holds_contact(removed) }
  claim @has_kept_answers(old self, answerer: none)
  claim @has_only_changed(old self, home)
  claim bucket.is_removed(before, @buckets[home], id, @now, result)

  @buckets[@bucket_index(id)].remove(id, @now, @limits)
}

// Splits the bucket that covers own_id, for as long as a newcomer would find it full.
fn Table.make_room(edit self, id: Id<n>) {
  proved require id != @own_id

  spec last = old @buckets.size - 1
  spec may_split = (old self).overflows_own_bucket(id)

  // A split loses nobody, and leaves the farther buckets alone.
  claim every entry: Entry<n, Address> { @stores(entry) == (old self).stores(entry) }
  claim @has_same_contacts(old self)
  claim every i in 0..last { identical(@buckets[i], (old @buckets)[i]) }
  claim identical(self, old self) or (may_split and @buckets.size > old @buckets.size)
  claim @is_split_of(old self)

  // It goes far enough, and no further.
  claim not @overflows_own_bucket(id)
  claim @buckets.size == old @buckets.size or @bucket_index(id) >= @buckets.size - 2
  claim terminates

  while @buckets.size < 8 * n and @needs_split(id) {
    invariant every entry: Entry<n, Address> { @stores(entry) == (old self).stores(entry) }
    invariant @has_same_contacts(old self)
    invariant every i in 0..last { identical(@buckets[i], (old @buckets)[i]) }
    invariant identical(self, old self) or (may_split and @buckets.size > old @buckets.size)
    invariant @is_split_of(old self)
    invariant @buckets.size == old @buckets.size or @bucket_index(id) >= @buckets.size - 2
    decreases 8 * n - @buckets.size

    // If the last bucket is still full, the splits so far have moved all of its contacts along.
    prove identical(@buckets[@buckets.size - 1].stored, (old @buckets)[last].stored)
    prove if @buckets.size > last + 1 { @buckets[@buckets.size - 2].stored.size == 0 }
    @split_last()
  }

  // Running out of bits never leaves the newcomer without room, since it and a stored contact can't
  // both differ from own_id in just the last bit.
  proof {
    if @buckets[@buckets.size - 1].stored.first() is some(entry) {
      bits.last_bit_decides(@own_id, id, entry.contact.id)
    }
  }
}

// Whether the identifier is new to the bucket that covers own_id, and that bucket is full.
fn Table.needs_split(self, id: Id<n>) -> Bool {
  last = @buckets.size - 1
  @bucket_index(id) == last and @buckets[last].stored.size >= @limits.bucket_size and not @has(id)
}

fn Table.split_last(edit self) {
  require @buckets.size < 8 * n

  claim every entry: Entry<n, Address> { @stores(entry) == (old self).stores(entry) }
  claim @has_same_contacts(old self)
  claim @buckets.size == old @buckets.size + 1
  claim @is_split_of(old self)

  last = @buckets.size - 1
  nearer = @buckets[last].split_off(@own_id, last)
  @buckets.push(nearer)
}

// Returns the `count` stored contacts that are closest to the target by exclusive-or distance,
// nearest first, or all of them if there are fewer.
pub fn Table.nearest(self, target: Id<n>, count: Size) -> List<Contact<n, Address>> {
  claim result.size <= count and bucket.is_nearest_first(result, target)
  claim every contact in result { @stores_contact(contact) }

  // A stored contact is only left out if the result is full of closer ones.
  claim every each in @buckets {
    every entry in each.stored {
      is_among(entry.contact, result)
        or (result.size == count and bucket.are_all_closer(result, entry.contact.id, target))
    }
  }

  @look_up(target, count, only_good: false)
}

// Does the same as `nearest` among good contacts alone, which are the ones to give to other peers.
// A good contact isn't stale, and was stored by its answer or has answered since it was stored.
pub fn Table.nearest_good(self, target: Id<n>, count: Size) -> List<Contact<n, Address>> {
  claim result.size <= count and bucket.is_nearest_first(result, target)
  claim every contact in result {
    @buckets[@bucket_index(contact.id)].can_return(contact, only_good: true, @limits)
  }

  // A good contact is only left out if the result is full of closer ones.
  claim every each in @buckets {
    every entry in each.stored {
      is_among(entry.contact, result)
        or not entry.is_good(@limits)
        or (result.size == count and bucket.are_all_closer(result, entry.contact.id, target))
    }
  }

  @look_up(target, count, only_good: true)
}

fn Table.look_up(self, target: Id<n>, count: Size, only_good: Bool) -> List<Contact<n, Address>> {
  claim @has_found(result, target, count, only_good, 2 * @buckets.size)

  // Bucket i's contacts first differ from those of all later buckets in bit i, where the later ones
  // match own_id. So bucket i is wholly nearer than them if the target differs from own_id in that
  // bit, and wholly farther if not. That orders the buckets, and only those needed are sorted.
  var found = List<Contact<n, Address>>()
  last = @buckets.size - 1
  for i in 0..@buckets.size {
    invariant @has_found(found, target, count, only_good, i)

    if found.size >= count { return found }
    if i == last or bits.differ_at(@own_id, target, i) {
      @add_nearest(edit found, i, target, count, only_good)
    }
  }

  for i in reverse 0..last {
    invariant @has_found(found, target, count, only_good, 2 * last - i + 1)

    if found.size >= count { return found }
    if not bits.differ_at(@own_id, target, i) {
      @add_nearest(edit found, i, target, count, only_good)
    }
  }

  found
}

fn Table.add_nearest(
  self,
  edit found: List<Contact<n, Address>>,
  index: Size,
  target: Id<n>,
  count: Size,
  only_good: Bool,
) {
  require index < @buckets.size, found.size <= count
  proved require @has_found(found, target, count, only_good, @turn(index, target))

  claim @has_found(found, target, count, only_good, @turn(index, target) + 1)

  more = @buckets[index].nearest(target, count - found.size, only_good, @limits)
  proof joining_keeps_order(self, found, more, index, target, count, only_good)
  found.append(more)
}

// Hands out up to `count` stored contacts whose due time has come, earliest first, with ties going
// to the nearest to own_id. Each is due again a pause later, in case its check is never reported.
pub fn Table.next_checks(edit self, count: Size) -> List<Contact<n, Address>> {
  claim identical(result, (old self).most_overdue(count).map(entry => entry.contact))
  claim @has_handed_out(old self, result)

  checks = @most_overdue(count).map(entry => entry.contact)
  for done, contact in checks {
    invariant @has_handed_out(old self, checks[..done])

    @buckets[@bucket_index(contact.id)].postpone(contact.id, i128(@now) + @limits.pause)
  }

  checks
}

fn Table.most_overdue(self, count: Size) -> List<Entry<n, Address>> {
  claim result.size <= count, every entry in result { @stores(entry) and entry.due <= @now }
  claim every j in 0..result.size {
    every i in 0..j { is_checked_before(result[i], result[j], @own_id) }
  }

  // A contact that's due is only left out if the result is full of those who come before it.
  claim every each in @buckets {
    every entry in each.stored {
      is_among(entry, result)
        or entry.due > @now
        or (result.size == count and result.all(other => is_checked_before(other, entry, @own_id)))
    }
  }

  var due = @due_entries()
  due.sort_with((a, b) => is_checked_before(a, b, @own_id))

  prove every j in 0..due.size {
    every i in 0..j { is_checked_before(due[i], due[j], @own_id) }
  } by {
    bits.no_ties(due[i].contact.id, due[j].contact.id, @own_id)
  }

  due.truncate(count)
  due
}

fn Table.due_entries(self) -> List<Entry<n, Address>> {
  claim @are_due_entries(result, @buckets.size)

  var due = List<Entry<n, Address>>()
  for done, each in @buckets {
    invariant @are_due_entries(due, done)

    due.append(each.stored.filter(entry => entry.due <= @now))
  }

  due
}

fn is_checked_before<n, Address: Owned + Copy + Equal>(
  a: Entry<n, Address>,
  b: Entry<n, Address>,
  own_id: Id<n>,
) -> Bool {
  claim result
    == (a.due < b.due
      or (a.due == b.due
        and bits.distance(a.contact.id, own_id) < bits.distance(b.contact.id, own_id)))

  if a.due == b.due { bits.is_closer(a.contact.id, b.contact.id, own_id) } else { a.due < b.due }
}

// Returns an identifier to look up, for the bucket that has gone longest without a refresh of those
// that need one, or none if none does. That bucket has then had its refresh.
pub fn Table.next_refresh(edit self, random_id: Id<n>) -> Id<n>? {
  claim if result is some(target) {
    home = old @bucket_index(target)
    (old self).is_next_to_refresh(home) and @has_refreshed(old self, home)
  } else {
    identical(@buckets, old @buckets)
      and every i in 0..@buckets.size { not (old self).needs_refresh(i) }
  }

  claim if result is some(target) {
    if @bucket_index(target) == @bucket_index(@own_id) {
      target == @own_id
    } else {
      every bit in @bucket_index(target) + 1..8 * n {
        bits.bit_at(target, bit) == bits.bit_at(random_id, bit)
      }
    }
  }

  index = try @bucket_to_refresh()
  @buckets[index].record_refresh(@now)
  if index == @buckets.size - 1 { return @own_id }
  var target = copy random_id
  bits.branch_off(edit target, @own_id, index)
  target
}

fn Table.bucket_to_refresh(self) -> Size? {
  claim if result is some(index) { index < @buckets.size }
  claim if result is some(index) {
    @is_next_to_refresh(index)
  } else {
    every i in 0..@buckets.size { not @needs_refresh(i) }
  }

  // Made-up mentions can split off many buckets that are nearer than any real peer, so none past
  // this one is worth filling.
  nearest_good = @nearest_good_bucket() else -1

  // The nearest bucket is tried first, so that it wins a tie.
  var chosen: Size? = none, earliest = 0
  for i in reverse 0..@buckets.size {
    invariant if chosen is some(index) { i <= index < @buckets.size }
    invariant if chosen is some(index) {
      @needs_refresh(index) and @buckets[index].refreshed_at == earliest
    }

    invariant every other in i..@buckets.size {
      if @needs_refresh(other) {
        chosen is some(index)
          and @buckets[other].refreshed_at is some(then)
          and (earliest < then or (earliest == then and index >= other))
      }
    }

    each = @buckets[i]
    needs_refresh = not each.has_recent_refresh(@now, @limits)
      and (i == @buckets.size - 1 or (i <= nearest_good and each.is_short(@limits)))

    // This ties the code to the spec, once for all the invariants.
    prove needs_refresh == @needs_refresh(i)
    if not needs_refresh { continue }
    refreshed_at = each.refreshed_at else return i
    if chosen is none or refreshed_at < earliest {
      chosen = i
      earliest = refreshed_at
    }
  }

  chosen
}

// The position in `buckets` of the one bucket that covers an identifier.
pub fn Table.bucket_index(self, id: Id<n>) -> Size {
  // The identifier matches own_id up to that bit, and differs in it unless the bucket is the last.
  claim result < @buckets.size
  claim every bit in 0..result { bits.bit_at(id, bit) == bits.bit_at(@own_id, bit) }
  claim result == @buckets.size - 1 or bits.bit_at(id, result) != bits.bit_at(@own_id, result)

  min(bits.shared(@own_id, id), @buckets.size - 1)
}

// Returns the stored contact with this identifier.
pub fn Table.get(self, id: Id<n>) -> Contact<n, Address>? {
  claim if result is some(contact) { contact.id == id and @stores_contact(contact) }
  claim (result is none) == every each in @buckets {
    every entry in each.stored { entry.contact.id != id }
  }

  home = @buckets[@bucket_index(id)]
  home.stored[try home.position(id)].contact
}

pub fn Table.has(self, id: Id<n>) -> Bool {
  claim result == (@get(id) is not none)

  @buckets[@bucket_index(id)].position(id) is not none
}

// The number of stored contacts. It's an Int because, past 32 bytes, there are too many buckets
// for their sizes alone to show that the sum fits in a Size.
pub fn Table.size(self) -> Int {
  claim 0 <= result <= 8 * n * Size.max_items()
  claim result == @contacts().size

  @buckets.sum(each => each.stored.size)
}

// Returns every stored contact, bucket by bucket.
pub fn Table.contacts(self) -> List<Contact<n, Address>> {
  claim every contact: Contact<n, Address> { is_among(contact, result) == @stores_contact(contact) }
  claim result.size == @buckets.sum(each => each.stored.size)

  proof one_contact_for_each_entry(@buckets)
  @buckets.flat_map(each => each.stored.map(entry => entry.contact))
}

// Reads an identifier from a message. Returns none unless there are exactly n bytes.
pub fn id_from_bytes<n>(bytes: [u8]) -> Id<n>? {
  claim if result is some(id) { id[..] == bytes } else { bytes.size != n }

  if bytes.size != n { return none }
  var id = [u8(0); n]
  id.copy_from(bytes)
  id
}

// Counts the leading bits on which a and b agree.
pub fn shared_bits<n>(a: Id<n>, b: Id<n>) -> Size {
  claim result <= 8 * n
  claim every bit in 0..result { bits.bit_at(a, bit) == bits.bit_at(b, bit) }
  claim if result < 8 * n { bits.bit_at(a, result) != bits.bit_at(b, result) }

  bits.shared(a, b)
}

// Whether a's exclusive-or distance to the target is less than b's. Only equal identifiers tie.
pub fn is_closer<n>(a: Id<n>, b: Id<n>, target: Id<n>) -> Bool {
  claim result == (bits.distance(a, target) < bits.distance(b, target))
  claim if a != b {
    result != (bits.distance(b, target) < bits.distance(a, target))
  }

  proof bits.no_ties(a, b, target)
  bits.is_closer(a, b, target)
}

// The claims above are written in these terms, which are never compiled. They say "the same" with
// `identical`, and only compare addresses by `==` where the table does, to match a report. So they
// hold for any Address.

// Whether this contact is stored, with all that the entry says of it.
pub spec fn Table.stores(self, entry: Entry<n, Address>) -> Bool {
  is_among(entry, @buckets[@bucket_index(entry.contact.id)].stored)
}

pub spec fn Table.stores_contact(self, contact: Contact<n, Address>) -> Bool {
  @buckets[@bucket_index(contact.id)].stored.any(entry => identical(entry.contact, contact))
}

// Whether a report of this contact is taken to be of a stored one.
pub spec fn Table.recognizes(self, contact: Contact<n, Address>) -> Bool {
  @buckets[@bucket_index(contact.id)].stored.any(entry => entry.contact == contact)
}

// Whether this contact is stored or waiting.
pub spec fn Table.holds_contact(self, contact: Contact<n, Address>) -> Bool {
  @buckets[@bucket_index(contact.id)].holds_contact(contact)
}

// Whether this contact is stored or waiting, and isn't hearsay.
pub spec fn Table.has_heard_from(self, contact: Contact<n, Address>) -> Bool {
  @buckets[@bucket_index(contact.id)].has_heard_from(contact)
}

// Whether it holds just the contacts that an earlier table did, and the same ones are hearsay.
spec fn Table.has_same_contacts(self, before: Table<n, Address>) -> Bool {
  every other: Contact<n, Address> {
    @holds_contact(other) == before.holds_contact(other)
      and @has_heard_from(other) == before.has_heard_from(other)
  }
}

// Whether nobody who's still held has become hearsay, and only the answerer has stopped being so.
pub spec fn Table.has_kept_answers(
  self,
  before: Table<n, Address>,
  answerer: Contact<n, Address>?,
) -> Bool {
  (every other: Contact<n, Address> {
    if before.has_heard_from(other) and @holds_contact(other) { @has_heard_from(other) }
  })
    and every other: Contact<n, Address> {
      if @has_heard_from(other) { before.has_heard_from(other) or identical(answerer, other) }
    }
}

// Whether no two contacts, stored or waiting, have the same address.
pub spec fn Table.has_distinct_addresses(self) -> Bool {
  every a: Contact<n, Address> {
    every b: Contact<n, Address> {
      if @holds_contact(a) and @holds_contact(b) and a.address == b.address { a.id == b.id }
    }
  }
}

// Whether, with one per address, no address has come to be shared. That takes an `==` that's
// symmetric and transitive, which only a type's own `equals` can fail to be.
pub spec fn Table.has_kept_addresses_distinct(self, before: Table<n, Address>) -> Bool {
  @has_distinct_addresses()
    or not (@limits.one_per_address
      and has_consistent_equality<Address>()
      and before.has_distinct_addresses())
}

// Whether no other identifier holds this address, if addresses are distinct.
spec fn Table.is_sole_holder(self, id: Id<n>, address: Address) -> Bool {
  not (has_consistent_equality<Address>() and @has_distinct_addresses())
    or every other: Contact<n, Address> {
      if @holds_contact(other) and (other.address == address or address == other.address) {
        other.id == id
      }
    }
}

pub spec fn has_consistent_equality<Address: Owned + Copy + Equal>() -> Bool {
  every a: Address {
    every b: Address {
      if a == b {
        b == a and every c: Address {
          if b == c { a == c }
        }
      }
    }
  }
}

// The other identifier that holds a newcomer's address. Without one per address there's never one.
pub spec fn Table.holder_in_the_way(self, contact: Contact<n, Address>) -> Contact<n, Address>? {
  if @limits.one_per_address { @address_rival(contact) } else { none }
}

// Whether this is the entry that a waiting contact would have, in the place of a stored one.
pub spec fn Table.may_succeed(self, entry: Entry<n, Address>, stored: Contact<n, Address>) -> Bool {
  @stores_contact(stored)
    and @buckets[@bucket_index(stored.id)].waiting.any(
      other => identical(entry, other.promoted(@now))
    )
}

pub spec fn Table.overflows_own_bucket(self, id: Id<n>) -> Bool {
  @bucket_index(id) == @bucket_index(@own_id)
    and @buckets[@bucket_index(id)].stored.size == @limits.bucket_size
    and @get(id) is none
}

// The rules that every mention and every answer keeps. `holder` is the contact whose address an
// answer may take in a restart, and is none for any other report.
pub spec fn Table.has_kept_report_rules(
  self,
  before: Table<n, Address>,
  contact: Contact<n, Address>,
  has_answered: Bool,
  holder: Contact<n, Address>?,
  placement: Placement<n, Address>,
) -> Bool {
  // A newcomer that takes the holder's place needs no room, even in a bucket that could split.
  took_holders_place = placement is :replaced(other)
    and identical(holder, other)
    and @buckets.size == before.buckets.size

  @is_placed(contact, has_answered, placement)
    and @has_only_admitted(before, contact, has_answered, holder)
    and @has_only_displaced(before, contact, has_answered, holder, placement)
    and @has_kept_answers(before, answerer: if has_answered { contact } else { none })
    and (@has_split_as_needed(before, contact.id, placement) or took_holders_place)
}

// Whether nobody has entered the table but the contact, and no entry is new or changed but its own,
// or that of a waiting contact in the holder's place.
pub spec fn Table.has_only_admitted(
  self,
  before: Table<n, Address>,
  contact: Contact<n, Address>,
  has_answered: Bool,
  holder: Contact<n, Address>?,
) -> Bool {
  (every other: Contact<n, Address> {
    if @holds_contact(other) { before.holds_contact(other) or identical(other, contact) }
  })
    and every entry: Entry<n, Address> {
      if @stores(entry) {
        before.stores(entry)
          or identical(entry, bucket.new_entry(contact, has_answered, @now, @limits))
          or (holder is some(leaver) and before.may_succeed(entry, leaver))
      }
    }
}

// Whether every entry is still stored as it was, unless an answer has renewed it, replaced it when
// it was stale, or taken its address when it was stale or hearsay.
pub spec fn Table.has_only_displaced(
  self,
  before: Table<n, Address>,
  contact: Contact<n, Address>,
  has_answered: Bool,
  holder: Contact<n, Address>?,
  placement: Placement<n, Address>,
) -> Bool {
  every entry: Entry<n, Address> {
    if before.stores(entry) and not @stores(entry) {
      was_stale = entry.failures >= @limits.failure_limit
      has_answered
        and ((placement is :known and entry.contact == contact)
          or (identical(placement, :replaced(entry.contact)) and was_stale)
          or (identical(holder, entry.contact) and (was_stale or entry.is_hearsay())))
    }
  }
}

// Whether a contact is where a Placement says that it is.
pub spec fn Table.is_placed(
  self,
  contact: Contact<n, Address>,
  has_answered: Bool,
  placement: Placement<n, Address>,
) -> Bool {
  home = @buckets[@bucket_index(contact.id)]
  match placement {
    :added | :replaced(_) => @stores(bucket.new_entry(contact, has_answered, @now, @limits))
    :known => @recognizes(contact) or @stores_contact(contact)
    :waiting(check) => home.stored.size == @limits.bucket_size
      and home.is_queued(contact)
      and bucket.is_next_to_check(home.stored, check, @limits)
    :conflict(holder) => if holder.id == contact.id {
      holder != contact and home.defends(holder)
    } else {
      @limits.one_per_address and holder.address == contact.address and @holds_contact(holder)
    }
    :own_id => contact.id == @own_id
  }
}

// What bucket `index` would store if the table were split into `count` buckets. Only the last
// split divides the contacts, since there's no need to go on once it has.
pub spec fn Table.stored_once_split(self, count: Int, index: Int) -> [Entry<n, Address>] {
  require index >= 0

  last = @buckets.size - 1
  if index < last { return @buckets[index].stored }
  crowd = @buckets[last].stored
  if count == @buckets.size {
    crowd
  } else if index == count - 1 {
    crowd.filter(entry => bits.shared(@own_id, entry.contact.id) > count - 2)
  } else if index == count - 2 {
    crowd.filter(entry => bits.shared(@own_id, entry.contact.id) <= count - 2)
  } else {
    []
  }
}

// Whether this is an earlier table, with nothing done to it but any splits.
spec fn Table.is_split_of(self, before: Table<n, Address>) -> Bool {
  every i, each in @buckets {
    identical(each.stored, before.stored_once_split(@buckets.size, i))
      and identical(each.waiting, before.buckets[min(i, before.buckets.size - 1)].waiting)
  }
}

// Whether each waiting list has only changed as mentions may change it. A split's new bucket starts
// with the last one's list, which is empty.
pub spec fn Table.has_spared_answered(self, before: Table<n, Address>) -> Bool {
  @buckets.size >= before.buckets.size and every i, each in @buckets {
    bucket.spares_answered(
      before.buckets[min(i, before.buckets.size - 1)].waiting,
      each.waiting,
      @limits,
    )
  }
}

// No newcomer waits, or takes the place of another identifier, where a split could still make room.
// And each split was needed, since until the final one the newcomer was in a full last bucket.
pub spec fn Table.has_split_as_needed(
  self,
  before: Table<n, Address>,
  id: Id<n>,
  placement: Placement<n, Address>,
) -> Bool {
  found_no_room = match placement {
    :waiting(_) => true
    :replaced(stale) => stale.id != id
    :added | :known | :conflict(_) | :own_id => false
  }

  final_split = @buckets.size - 2
  (not found_no_room or @bucket_index(id) != @bucket_index(@own_id))
    and (@buckets.size == before.buckets.size
      or (@buckets.size > before.buckets.size
        and before.overflows_own_bucket(id)
        and bits.shared(@own_id, id) >= final_split
        and every entry in before.buckets[before.buckets.size - 1].stored {
          bits.shared(@own_id, entry.contact.id) >= final_split
        }))
}

// All that a report does to the table. After any split, only the contact's own bucket changes.
pub spec fn Table.has_taken_in(
  self,
  before: Table<n, Address>,
  contact: Contact<n, Address>,
  has_answered: Bool,
  placement: Placement<n, Address>,
) -> Bool {
  if contact.id == @own_id { return placement == :own_id and identical(self, before) }
  every i, each in @buckets {
    stored = before.stored_once_split(@buckets.size, i)
    waiting = before.buckets[min(i, before.buckets.size - 1)].waiting
    if i == @bucket_index(contact.id) {
      bucket.is_offer_settled(
        stored, waiting, each, contact, has_answered, @now, @limits, placement,
      )
    } else {
      identical(each.stored, stored) and identical(each.waiting, waiting)
    }
  }
}

// All that an answer does to the table, if another identifier holds its address.
pub spec fn Table.has_settled_restart(
  self,
  before: Table<n, Address>,
  contact: Contact<n, Address>,
  holder: Contact<n, Address>,
  placement: Placement<n, Address>,
) -> Bool {
  index = before.bucket_index(holder.id)
  home = before.buckets[index]
  may_be_alive = home.stored.any(entry => {
    entry.contact.id == holder.id
      and not entry.is_hearsay()
      and entry.failures < @limits.failure_limit
  })

  if before.id_conflict(contact, has_answered: true) is some(other) {
    return identical(placement, :conflict(other)) and identical(self, before)
  }

  if may_be_alive {
    return identical(placement, :conflict(holder)) and identical(self, before)
  }

  if not @holds_contact(contact) or @holds_contact(holder) { return false }
  if index == before.bucket_index(contact.id)
      and not before.has(contact.id)
      and home.stored.find_where(entry => entry.contact.id == holder.id) is some(at) {
    identical(placement, :replaced(holder))
      and @has_only_changed(before, index)
      and bucket.is_place_given(home, @buckets[index], at, contact, @now, @limits)
  } else {
    any midway: Table<n, Address> {
      midway.has_forgotten(before, holder)
        and @has_taken_in(midway, contact, has_answered: true, placement)
    }
  }
}

// Whether this is an earlier table, except that a contact has been removed.
pub spec fn Table.has_forgotten(
  self,
  before: Table<n, Address>,
  contact: Contact<n, Address>,
) -> Bool {
  index = before.bucket_index(contact.id)
  @own_id == before.own_id
    and @has_only_changed(before, index)
    and bucket.is_removed(before.buckets[index], @buckets[index], contact.id, before.now, contact)
}

// Whether all who were in the holder's bucket are still held, apart from the holder, anyone who was
// named as replaced, and the newcomer at its old address.
pub spec fn Table.has_spared_bystanders(
  self,
  before: Table<n, Address>,
  contact: Contact<n, Address>,
  holder: Contact<n, Address>,
  placement: Placement<n, Address>,
) -> Bool {
  every other: Contact<n, Address> {
    if before.holds_contact(other)
        and before.bucket_index(other.id) == before.bucket_index(holder.id) {
      @holds_contact(other)
        or identical(other, holder)
        or identical(placement, :replaced(other))
        or other.id == contact.id
    }
  }
}

// Whether this has an earlier table's buckets, except that one may have changed.
pub spec fn Table.has_only_changed(self, before: Table<n, Address>, index: Int) -> Bool {
  @buckets.size == before.buckets.size
    and every i, each in @buckets { i == index or identical(each, before.buckets[i]) }
}

// Whether these are all the entries that are due in the first `count` buckets, with none repeated.
spec fn Table.are_due_entries(self, entries: [Entry<n, Address>], count: Int) -> Bool {
  (every entry in entries {
    @stores(entry) and entry.due <= @now and @bucket_index(entry.contact.id) < count
  })
    and (every i, each in @buckets {
      every entry in each.stored { i >= count or entry.due > @now or is_among(entry, entries) }
    })
    and every i, a in entries {
      every j, b in entries { i == j or a.contact.id != b.contact.id }
    }
}

// Whether this is an earlier table, except that these contacts are due a pause from now.
pub spec fn Table.has_handed_out(
  self,
  before: Table<n, Address>,
  checks: [Contact<n, Address>],
) -> Bool {
  @buckets.size == before.buckets.size and every i, each in before.buckets {
    identical(@buckets[i].waiting, each.waiting)
      and @buckets[i].stored.size == each.stored.size
      and every at, entry in each.stored {
        if is_among(entry.contact, checks) {
          identical(@buckets[i].stored[at], Entry { ..entry, due: @now + @limits.pause })
        } else {
          identical(@buckets[i].stored[at], entry)
        }
      }
  }
}

// Whether bucket `index`, or a nearer one, stores a good contact.
pub spec fn Table.stores_good_from(self, index: Int) -> Bool {
  any i, each in @buckets {
    i >= index and each.stored.any(entry => entry.is_good(@limits))
  }
}

// Whether this bucket has had no refresh for a refresh interval or more, and either covers own_id,
// or is short of good contacts without being nearer than all of the table's.
pub spec fn Table.needs_refresh(self, index: Size) -> Bool {
  require index < @buckets.size

  each = @buckets[index]
  is_short = each.stored.count(entry => entry.is_good(@limits)) < @limits.bucket_size
  (if each.refreshed_at is some(then) { @now >= then + @limits.refresh_interval } else { true })
    and (index == @bucket_index(@own_id) or (is_short and @stores_good_from(index)))
}

// Whether this bucket needs a refresh, and has gone longer without than any other that does, or as
// long as a farther one.
pub spec fn Table.is_next_to_refresh(self, index: Size) -> Bool {
  require index < @buckets.size

  // Never is earlier than any time.
  ours = @buckets[index].refreshed_at else -1
  @needs_refresh(index) and every i, each in @buckets {
    theirs = each.refreshed_at else -1
    not @needs_refresh(i) or ours < theirs or (ours == theirs and index >= i)
  }
}

// Whether this is an earlier table, except that one bucket has now had a refresh.
pub spec fn Table.has_refreshed(self, before: Table<n, Address>, index: Int) -> Bool {
  @buckets.size == before.buckets.size and every i, each in before.buckets {
    identical(@buckets[i].stored, each.stored)
      and identical(@buckets[i].waiting, each.waiting)
      and @buckets[i].refreshed_at == if i == index { @now } else { each.refreshed_at }
  }
}

// Whether each bucket's last refresh is as it was, except that those from a split have had none.
pub spec fn Table.has_kept_refreshes(self, before: Table<n, Address>) -> Bool {
  every i, each in @buckets {
    if i < before.buckets.size - 1 or @buckets.size == before.buckets.size {
      each.refreshed_at == before.buckets[i].refreshed_at
    } else {
      each.refreshed_at is none
    }
  }
}
