// One bucket, and the rules for who gets a place in it. The table decides which bucket a contact
// belongs to.

import ./bits
import ./kbuckets { Contact, Id, Limits, Placement, Time }

pub data Entry<n, Address: Owned + Copy + Equal> {
  contact: Contact<n, Address>,
  // Failures since it last answered, counted up to the failure limit.
  failures: Int = 0,
  // When the last of those failures counted, or 0 if it has none.
  failed_at: Time = 0,
  // Whether it was stored by its answer, or has answered since it was stored.
  has_answered: Bool = false,
  // Whether its last answer came while it was on the waiting list. That doesn't make it good.
  answered_while_waiting: Bool = false,
  // When to check it. That's a time plus a limit, which may be too large for an Int.
  due: i128 = 0,
}

// The entry of a contact that has just been stored, or has just answered.
fn Entry.fresh(
  contact: Contact<n, Address>,
  has_answered: Bool,
  now: Time,
  limits: Limits,
) -> Entry<n, Address> {
  delay = if has_answered { limits.check_interval } else { 0 }
  Entry { contact, has_answered, due: i128(now) + delay }
}

pub fn Entry.is_stale(self, limits: Limits) -> Bool { @failures >= limits.failure_limit }

pub fn Entry.is_good(self, limits: Limits) -> Bool {
  claim result == (@has_answered and @failures < limits.failure_limit)

  @has_answered and not @is_stale(limits)
}

// Whether it hasn't answered since it entered the table, and so may be made up.
pub fn Entry.is_hearsay(self) -> Bool { not @has_answered and not @answered_while_waiting }

// A contact that's waiting for a place.
pub data Candidate<n, Address: Owned + Copy + Equal> {
  contact: Contact<n, Address>,
  // Whether it began to wait by an answer, or has given one since.
  has_answered: Bool,
}

pub type Bucket<n, Address: Owned + Copy + Equal> {
  // The contact that has gone longest since it answered, or was stored, is first.
  pub readonly stored: List<Entry<n, Address>>,
  // The oldest is first. A report makes one the newest, unless it has answered and is only seen.
  pub readonly waiting: List<Candidate<n, Address>>,
  // When it last had a refresh, or none if it hasn't had one since it was made or split.
  pub readonly refreshed_at: Time? = none,
}
  // No identifier is held twice.
  claim every i, a in @stored {
    every j, b in @stored { i == j or a.contact.id != b.contact.id }
  }
  claim every i, a in @waiting {
    every j, b in @waiting { i == j or a.contact.id != b.contact.id }
  }
  claim every entry in @stored {
    every other in @waiting { entry.contact.id != other.contact.id }
  }

pub fn Bucket.new() -> Bucket<n, Address> { Bucket { stored: [], waiting: [] } }

internal fn Bucket.position(self, id: Id<n>) -> Int? {
  claim if result is some(at) { 0 <= at < @stored.size }

  @stored.find_where(entry => entry.contact.id == id)
}

// Finds a contact that's stored or waiting here at this one's address, under another identifier.
internal fn Bucket.address_rival(self, contact: Contact<n, Address>) -> Contact<n, Address>? {
  @stored.first_where(entry => is_holder(entry.contact, contact))?.contact
    else @waiting.first_where(other => is_holder(other.contact, contact))?.contact
}

fn is_holder<n, Address: Owned + Copy + Equal>(
  held: Contact<n, Address>,
  reported: Contact<n, Address>,
) -> Bool {
  held.address == reported.address and held.id != reported.id
}

// Whether a contact is stored here, has answered and isn't stale, so that no newcomer may displace
// it.
internal fn Bucket.protects(self, id: Id<n>, limits: Limits) -> Bool {
  @stored.any(
    entry => entry.contact.id == id and not (entry.is_hearsay() or entry.is_stale(limits))
  )
}

// What a report means for the contact that already has its identifier, if there is one.
internal type IdMatch<n, Address: Owned + Copy + Equal> =
  // It's stored at the reported address.
  | known
  // It's at another address, and stays there.
  | conflict(Contact<n, Address>)
  // It's stored at this position with another address, and moves to the reported one.
  | moves(Int)
  // It waits at the reported address, and stays as it is.
  | keeps_its_turn
  // There's none, or it's a waiting one that the report supersedes.
  | newcomer

// Decides whether a report may change a contact. A stored one only moves by an answer, once it's
// stale. A waiting one that has answered is only changed by another answer.
internal fn Bucket.match_id(
  self,
  contact: Contact<n, Address>,
  has_answered: Bool,
  limits: Limits,
) -> IdMatch<n, Address> {
  claim if result is :moves(at) { 0 <= at < @stored.size }

  if @position(contact.id) is some(at) {
    entry = @stored[at]
    if entry.contact == contact { return :known }
    return if has_answered and entry.is_stale(limits) {
      :moves(at)
    } else {
      :conflict(entry.contact)
    }
  }

  if not has_answered
      and @waiting.first_where(other => other.has_answered and other.contact.id == contact.id)
        is some(candidate) {
    return if candidate.contact == contact { :keeps_its_turn } else { :conflict(candidate.contact) }
  }

  :newcomer
}

// Handles a mention or an answer, except that a known contact's answer is left to `record_answer`.
internal fn Bucket.offer(
  edit self,
  contact: Contact<n, Address>,
  has_answered: Bool,
  now: Time,
  limits: Limits,
) -> Placement<n, Address> {
  proved require @keeps_to(limits)

  claim @keeps_to(limits)
  claim is_offer_settled(
    old @stored,
    old @waiting,
    self,
    contact,
    has_answered,
    now,
    limits,
    result,
  )

  // `is_offer_settled` implies the rest, but the table's proofs need them spelled out. This one
  // lets it foresee a conflict.
  claim if (old self).match_id(contact, has_answered, limits) is :conflict(other) {
    identical(result, :conflict(other))
  } else {
    result is not :conflict(_)
  }

  // These turn positions in lists into facts about contacts, which is too long a search to make for
  // a whole table.
  claim (result is :known) == (old @stored).any(entry => entry.contact == contact)
  claim has_answered or spares_answered(old @waiting, @waiting, limits)
  claim every id: Id<n> {
    if @holds(id) { (old self).holds(id) or id == contact.id }
  }

  claim every other: Contact<n, Address> {
    if @has_heard_from(other) {
      (old self).has_heard_from(other) or (has_answered and identical(other, contact))
    } else {
      not ((old self).has_heard_from(other) and @holds_contact(other))
    }
  }

  claim every other: Contact<n, Address> {
    if (old self).holds_contact(other) and not @holds_contact(other) {
      other.id == contact.id
        or identical(result, :replaced(other))
        or (result is :waiting(_) and old @waiting.size == limits.waiting_size)
    }
  }

  match @match_id(contact, has_answered, limits) {
    :known => :known
    :conflict(other) => :conflict(other)
    :moves(at) => :replaced(@replace(at, Entry.fresh(contact, has_answered, now, limits)))
    :keeps_its_turn => @place(contact, has_answered, keeps_its_turn: true, now, limits)
    :newcomer => @place(contact, has_answered, keeps_its_turn: false, now, limits)
  }
}

// Gives a newcomer a free place, or a stale contact's if it has answered, or else has it wait.
fn Bucket.place(
  edit self,
  contact: Contact<n, Address>,
  has_answered: Bool,
  keeps_its_turn: Bool,
  now: Time,
  limits: Limits,
) -> Placement<n, Address> {
  proved require @keeps_to(limits), every entry in @stored { entry.contact.id != contact.id }

  if @stored.size < limits.bucket_size {
    @stored.push(Entry.fresh(contact, has_answered, now, limits))
    return :added
  }

  // Anyone can make up a mention, and a stale contact may be alive, as after our own outage.
  at = @position_to_check(limits)
  if has_answered and @stored[at].is_stale(limits) {
    return :replaced(@give_place(at, contact, now, limits))
  }

  if not keeps_its_turn { @keep_waiting(Candidate { contact, has_answered }, limits) }
  :waiting(@stored[at].contact)
}

// The position of the first stale contact, or of the first of all if none is stale.
fn Bucket.position_to_check(self, limits: Limits) -> Int {
  require @stored.size > 0

  claim 0 <= result < @stored.size

  @stored.find_where(entry => entry.is_stale(limits)) else 0
}

// Gives a stored contact's place to a newcomer that has answered, and returns the one that lost it.
internal fn Bucket.give_place(
  edit self,
  at: Int,
  newcomer: Contact<n, Address>,
  now: Time,
  limits: Limits,
) -> Contact<n, Address> {
  require 0 <= at < @stored.size
  proved require every entry in @stored { entry.contact.id != newcomer.id }

  claim if (old self).keeps_to(limits) { @keeps_to(limits) }
  claim identical(result, (old @stored)[at].contact)
  claim is_place_given(old self, self, at, newcomer, now, limits)
  claim @has_heard_from(newcomer) and not @holds_contact(result)
  claim every other: Contact<n, Address> {
    if other.id == newcomer.id {
      @holds_contact(other) == identical(other, newcomer)
    } else if not identical(other, result) {
      @holds_contact(other) == (old self).holds_contact(other)
        and @has_heard_from(other) == (old self).has_heard_from(other)
    }
  }

  @waiting.retain(other => other.contact.id != newcomer.id)
  @replace(at, Entry.fresh(newcomer, has_answered: true, now, limits))
}

fn Bucket.keep_waiting(edit self, take newcomer: Candidate<n, Address>, limits: Limits) {
  proved require every entry in @stored { entry.contact.id != newcomer.contact.id }

  @waiting.retain(other => other.contact.id != newcomer.contact.id)
  if @waiting.size >= limits.waiting_size {
    @waiting.remove(@waiting.find_where(other => not other.has_answered) else 0)
  }

  @waiting.push(newcomer)
}

// Takes the contact that gets a freed place off the waiting list, and returns its entry.
fn Bucket.pop_next_in_line(edit self, now: Time) -> Entry<n, Address> {
  require @waiting.size > 0

  at = @waiting.find_last_where(other => other.has_answered) else (@waiting.size - 1)
  Candidate { contact, has_answered } = @waiting.remove(at)
  Entry { contact, answered_while_waiting: has_answered, due: now }
}

// Removes a stored contact and returns it. Its successor goes last.
fn Bucket.replace(edit self, at: Int, take successor: Entry<n, Address>) -> Contact<n, Address> {
  require 0 <= at < @stored.size
  proved require every i, entry in @stored { i == at or entry.contact.id != successor.contact.id }
  proved require every other in @waiting { other.contact.id != successor.contact.id }

  removed = @stored.remove(at)
  @stored.push(successor)
  removed.contact
}

internal fn Bucket.record_answer(
  edit self,
  contact: Contact<n, Address>,
  now: Time,
  limits: Limits,
) {
  claim if (old self).keeps_to(limits) { @keeps_to(limits) }
  claim is_answer_recorded(old self, self, contact, now, limits)
  claim every id: Id<n> { @holds(id) == (old self).holds(id) }
  claim if (old @stored).any(entry => entry.contact == contact) {
    identical(@stored.last(), new_entry(contact, has_answered: true, now, limits))
  }

  claim every entry: Entry<n, Address> {
    entry.contact == contact
      or identical(entry.contact, contact)
      or is_among(entry, @stored) == is_among(entry, old @stored)
  }

  at = @stored.find_where(entry => entry.contact == contact) else return
  _ = @replace(at, Entry.fresh(contact, has_answered: true, now, limits))
}

// Counts a failure against a stored contact that keeps its place.
internal fn Bucket.count_failure(edit self, at: Int, now: Time, limits: Limits) {
  require 0 <= at < @stored.size
  proved require @keeps_to(limits)

  claim is_failure_counted(old self, self, at, now, limits) and @has_gained_nothing(old self)

  edit entry = @stored[at]
  if not entry.is_stale(limits) { entry.failures += 1 }
  entry.failed_at = now
  entry.due = i128(now) + if entry.is_stale(limits) { limits.check_interval } else { limits.pause }
}

// Whether the contact at this position has had a failure counted, and nothing else changed.
pub spec fn is_failure_counted<n, Address: Owned + Copy + Equal>(
  before: Bucket<n, Address>,
  after: Bucket<n, Address>,
  at: Int,
  now: Time,
  limits: Limits,
) -> Bool {
  require 0 <= at < before.stored.size

  failures = min(before.stored[at].failures + 1, limits.failure_limit)
  delay = if failures < limits.failure_limit { limits.pause } else { limits.check_interval }
  counted = Entry { ..before.stored[at], failures, failed_at: now, due: now + delay }
  identical(after.stored, before.stored.with_item_at(at, counted))
    and identical(after.waiting, before.waiting)
}

// Gives a stored contact's place to the next in line, and returns the one that got it.
internal fn Bucket.promote_next(edit self, at: Int, now: Time) -> Contact<n, Address> {
  require 0 <= at < @stored.size, @waiting.size > 0

  claim next_in_line(old @waiting) is some(successor)
    and identical(result, successor.contact)
    and is_promoted(old self, self, at, successor, now)
  claim @has_gained_nothing(old self)

  successor = @pop_next_in_line(now)
  _ = @replace(at, successor)
  successor.contact
}

internal fn Bucket.drop_stored(edit self, at: Int) {
  require 0 <= at < @stored.size

  claim @has_gained_nothing(old self)

  @stored.remove(at)
}

internal fn Bucket.drop_waiting(edit self, at: Int) {
  require 0 <= at < @waiting.size

  claim @has_gained_nothing(old self)

  @waiting.remove(at)
}

internal fn Bucket.remove(edit self, id: Id<n>, now: Time, limits: Limits) -> Contact<n, Address>? {
  claim if (old self).keeps_to(limits) { @keeps_to(limits) }
  claim every other: Id<n> { @holds(other) == (other != id and (old self).holds(other)) }
  claim every entry in old @stored { entry.contact.id == id or is_among(entry, @stored) }
  claim is_removed(old self, self, id, now, result)
  claim @has_gained_nothing(old self)

  if @waiting.find_where(other => other.contact.id == id) is some(at) {
    return @waiting.remove(at).contact
  }

  at = try @position(id)
  if @waiting.is_empty() { return @stored.remove(at).contact }
  successor = @pop_next_in_line(now)
  @replace(at, successor)
}

// Changes a stored contact's due time.
internal fn Bucket.postpone(edit self, id: Id<n>, due: i128) {
  claim identical(@waiting, old @waiting) and @stored.size == old @stored.size
  claim every at, entry in old @stored {
    identical(@stored[at], if entry.contact.id == id { Entry { ..entry, due } } else { entry })
  }

  if @position(id) is some(at) { @stored[at].due = due }
}

internal fn Bucket.has_recent_refresh(self, now: Time, limits: Limits) -> Bool {
  @refreshed_at is some(then) and now - then < limits.refresh_interval
}

// Whether it has fewer good contacts than it could store.
internal fn Bucket.is_short(self, limits: Limits) -> Bool {
  @stored.count(entry => entry.is_good(limits)) < limits.bucket_size
}

internal fn Bucket.record_refresh(edit self, now: Time) { @refreshed_at = now }

// Moves the contacts that share more than `depth` bits with own_id to a new bucket, in order.
// Nobody waits at a bucket that can split, so there's no waiting list to divide. Neither half
// counts as having had a refresh.
internal fn Bucket.split_off(edit self, own_id: Id<n>, depth: Int) -> Bucket<n, Address> {
  claim every entry: Entry<n, Address> {
    if bits.shared(own_id, entry.contact.id) > depth {
      is_among(entry, result.stored) == is_among(entry, old @stored)
        and not is_among(entry, @stored)
    } else {
      is_among(entry, @stored) == is_among(entry, old @stored)
        and not is_among(entry, result.stored)
    }
  }

  claim identical(
    result.stored,
    (old @stored).filter(entry => bits.shared(own_id, entry.contact.id) > depth),
  )
  claim identical(
    @stored,
    (old @stored).filter(entry => bits.shared(own_id, entry.contact.id) <= depth),
  )

  nearer = @stored.filter(entry => bits.shared(own_id, entry.contact.id) > depth)
  @stored.retain(entry => bits.shared(own_id, entry.contact.id) <= depth)
  @refreshed_at = none
  Bucket { stored: nearer, waiting: [] }
}

// Returns up to `count` of this bucket's contacts, or of its good ones, nearest first.
internal fn Bucket.nearest(
  self,
  target: Id<n>,
  count: Size,
  only_good: Bool,
  limits: Limits,
) -> List<Contact<n, Address>> {
  claim result.size <= count and is_nearest_first(result, target)
  claim every contact in result { @can_return(contact, only_good, limits) }
  claim every entry in @stored {
    is_among(entry.contact, result)
      or (only_good and not entry.is_good(limits))
      or (result.size == count and are_all_closer(result, entry.contact.id, target))
  }

  var contacts = if only_good {
    @stored.filter_map(entry => if entry.is_good(limits) { entry.contact } else { none })
  } else {
    @stored.map(entry => entry.contact)
  }

  contacts.sort_with((a, b) => bits.is_closer(a.id, b.id, target))

  prove every j in 0..contacts.size {
    every i in 0..j {
      bits.distance(contacts[i].id, target) != bits.distance(contacts[j].id, target)
    }
  } by {
    bits.no_ties(contacts[i].id, contacts[j].id, target)
  }

  contacts.truncate(count)
  contacts
}

// Unlike `has`, this doesn't depend on what an Address's `==` does.
pub spec fn is_among<T: Exact>(item: T, items: [T]) -> Bool {
  items.any(other => identical(other, item))
}

// Each contact is strictly closer to the target than the next, so none is repeated.
pub spec fn is_nearest_first<n, Address: Owned + Copy + Equal>(
  contacts: [Contact<n, Address>],
  target: Id<n>,
) -> Bool {
  every j in 0..contacts.size {
    every i in 0..j {
      bits.distance(contacts[i].id, target) < bits.distance(contacts[j].id, target)
    }
  }
}

pub spec fn are_all_closer<n, Address: Owned + Copy + Equal>(
  contacts: [Contact<n, Address>],
  than: Id<n>,
  target: Id<n>,
) -> Bool {
  every contact in contacts {
    bits.distance(contact.id, target) < bits.distance(than, target)
  }
}

// Whether a lookup may return this contact.
pub spec fn Bucket.can_return(
  self,
  contact: Contact<n, Address>,
  only_good: Bool,
  limits: Limits,
) -> Bool {
  @stored.any(
    entry => identical(entry.contact, contact) and (not only_good or entry.is_good(limits))
  )
}

// Whether a contact with this identifier is stored or waiting here.
pub spec fn Bucket.holds(self, id: Id<n>) -> Bool {
  @stored.any(entry => entry.contact.id == id) or @waiting.any(other => other.contact.id == id)
}

pub spec fn Bucket.holds_contact(self, contact: Contact<n, Address>) -> Bool {
  @stored.any(entry => identical(entry.contact, contact))
    or @waiting.any(other => identical(other.contact, contact))
}

pub spec fn Bucket.has_heard_from(self, contact: Contact<n, Address>) -> Bool {
  @waiting.any(other => identical(other.contact, contact) and other.has_answered)
    or any entry in @stored {
      identical(entry.contact, contact) and (entry.has_answered or entry.answered_while_waiting)
    }
}

// Whether each contact was in an earlier bucket too, and is hearsay just if it was there.
pub spec fn Bucket.has_gained_nothing(self, before: Bucket<n, Address>) -> Bool {
  every other: Contact<n, Address> {
    if @holds_contact(other) {
      before.holds_contact(other) and @has_heard_from(other) == before.has_heard_from(other)
    }
  }
}

// Whether a contact is the newest that waits, or has answered and waits anywhere in the list.
pub spec fn Bucket.is_queued(self, contact: Contact<n, Address>) -> Bool {
  identical(@waiting.last()?.contact, contact)
    or @waiting.any(other => other.has_answered and other.contact == contact)
}

// Whether a contact is one that a mention can't move to another address.
pub spec fn Bucket.defends(self, contact: Contact<n, Address>) -> Bool {
  @stored.any(entry => identical(entry.contact, contact))
    or is_among(Candidate { contact, has_answered: true }, @waiting)
}

// No list or count is over its limit. Nobody waits while there's a free place, and nobody who has
// answered waits while there's a stale contact.
pub spec fn Bucket.keeps_to(self, limits: Limits) -> Bool {
  @stored.size <= limits.bucket_size
    and @waiting.size <= limits.waiting_size
    and (every entry in @stored { 0 <= entry.failures <= limits.failure_limit })
    and (@waiting.size == 0 or @stored.size == limits.bucket_size)
    and every other in @waiting {
      every entry in @stored {
        not other.has_answered or entry.failures < limits.failure_limit
      }
    }
}

// The newest waiting contact that has answered, or the newest of all if none has.
pub spec fn next_in_line<n, Address: Owned + Copy + Equal>(
  waiting: [Candidate<n, Address>],
) -> Candidate<n, Address>? {
  if waiting.find_last_where(other => other.has_answered) is some(at) {
    waiting[at]
  } else {
    waiting.last()
  }
}

// Its entry once it gets a place. It's due at once, and is hearsay just if it was before.
pub spec fn Candidate.promoted(self, now: Time) -> Entry<n, Address> {
  Entry { contact: @contact, answered_while_waiting: @has_answered, due: now }
}

// Whether this is the first stale contact, or the first of all if none is stale.
pub spec fn is_next_to_check<n, Address: Owned + Copy + Equal>(
  stored: [Entry<n, Address>],
  check: Contact<n, Address>,
  limits: Limits,
) -> Bool {
  at = stored.find_where(entry => entry.failures >= limits.failure_limit) else 0
  at < stored.size and identical(stored[at].contact, check)
}

// A contact is stored with no failures. It's due a check interval after an answer, or else at once.
pub spec fn new_entry<n, Address: Owned + Copy + Equal>(
  contact: Contact<n, Address>,
  has_answered: Bool,
  now: Time,
  limits: Limits,
) -> Entry<n, Address> {
  if has_answered {
    Entry { contact, has_answered: true, due: now + limits.check_interval }
  } else {
    Entry { contact, due: now }
  }
}

// All that a report does to a bucket that had these two lists, and what the caller is told.
pub spec fn is_offer_settled<n, Address: Owned + Copy + Equal>(
  stored: [Entry<n, Address>],
  waiting: [Candidate<n, Address>],
  after: Bucket<n, Address>,
  contact: Contact<n, Address>,
  has_answered: Bool,
  now: Time,
  limits: Limits,
  placement: Placement<n, Address>,
) -> Bool {
  newcomer = new_entry(contact, has_answered, now, limits)
  if stored.find_where(entry => entry.contact.id == contact.id) is some(at) {
    holder = stored[at].contact
    identical(after.waiting, waiting)
      and if holder == contact {
        placement == :known and identical(after.stored, stored)
      } else if not has_answered or stored[at].failures < limits.failure_limit {
        identical(placement, :conflict(holder)) and identical(after.stored, stored)
      } else {
        identical(placement, :replaced(holder))
          and identical(after.stored, stored.without(at) + [newcomer])
      }
  } else if stored.size < limits.bucket_size {
    placement == :added
      and identical(after.stored, stored + [newcomer])
      and identical(after.waiting, waiting)
  } else if has_answered
      and stored.find_where(entry => entry.failures >= limits.failure_limit) is some(at) {
    identical(placement, :replaced(stored[at].contact))
      and identical(after.stored, stored.without(at) + [newcomer])
      and identical(after.waiting, waiting.filter(other => other.contact.id != contact.id))
  } else if not has_answered
      and waiting.find_where(other => other.has_answered and other.contact.id == contact.id)
        is some(at) {
    holder = waiting[at].contact
    identical(after.stored, stored)
      and identical(after.waiting, waiting)
      and if holder == contact {
        placement is :waiting(check) and is_next_to_check(stored, check, limits)
      } else {
        identical(placement, :conflict(holder))
      }
  } else {
    others = waiting.filter(other => other.contact.id != contact.id)
    leaver = others.find_where(other => not other.has_answered) else 0
    kept = if others.size < limits.waiting_size { others } else { others.without(leaver) }
    placement is :waiting(check)
      and is_next_to_check(stored, check, limits)
      and identical(after.stored, stored)
      and identical(after.waiting, kept + [Candidate { contact, has_answered }])
  }
}

// Whether a newcomer's answer has replaced the contact at this position, and it no longer waits.
pub spec fn is_place_given<n, Address: Owned + Copy + Equal>(
  before: Bucket<n, Address>,
  after: Bucket<n, Address>,
  at: Int,
  newcomer: Contact<n, Address>,
  now: Time,
  limits: Limits,
) -> Bool {
  require 0 <= at < before.stored.size

  identical(
    after.stored,
    before.stored.without(at) + [new_entry(newcomer, has_answered: true, now, limits)],
  ) and identical(after.waiting, before.waiting.filter(other => other.contact.id != newcomer.id))
}

// The most that any number of mentions can do to those on a waiting list who have answered. They
// can only push out the oldest of a list that has nobody else, and after that it does have.
pub spec fn spares_answered<n, Address: Owned + Copy + Equal>(
  before: [Candidate<n, Address>],
  after: [Candidate<n, Address>],
  limits: Limits,
) -> Bool {
  had_nobody_else = before.size == limits.waiting_size
    and every other in before { other.has_answered }
  identical(after, before)
    or (after.size > 0
      and not after[after.size - 1].has_answered
      and (every other in after { not other.has_answered or is_among(other, before) })
      and every i, other in before {
        not other.has_answered or is_among(other, after) or (i == 0 and had_nobody_else)
      })
}

// All that a stored contact's answer does to a bucket.
pub spec fn is_answer_recorded<n, Address: Owned + Copy + Equal>(
  before: Bucket<n, Address>,
  after: Bucket<n, Address>,
  contact: Contact<n, Address>,
  now: Time,
  limits: Limits,
) -> Bool {
  if before.stored.find_where(entry => entry.contact == contact) is some(at) {
    identical(
      after.stored,
      before.stored.without(at) + [new_entry(contact, has_answered: true, now, limits)],
    ) and identical(after.waiting, before.waiting)
  } else {
    identical(after, before)
  }
}

// Whether a waiting contact has replaced the stored one at this position, and nothing else changed.
pub spec fn is_promoted<n, Address: Owned + Copy + Equal>(
  before: Bucket<n, Address>,
  after: Bucket<n, Address>,
  at: Int,
  successor: Candidate<n, Address>,
  now: Time,
) -> Bool {
  require 0 <= at < before.stored.size

  identical(after.stored, before.stored.without(at) + [successor.promoted(now)])
    and before.waiting.find_where(other => other.contact.id == successor.contact.id) is some(place)
    and identical(after.waiting, before.waiting.without(place))
}

// Whether a stored contact's failure wouldn't count at this time.
pub spec fn is_too_soon<n, Address: Owned + Copy + Equal>(
  entry: Entry<n, Address>,
  now: Time,
  knows_time: Bool,
  limits: Limits,
) -> Bool {
  knows_time and entry.failures != 0 and now < entry.failed_at + limits.pause
}

// All that a removal does to a bucket, and what the caller gets back.
pub spec fn is_removed<n, Address: Owned + Copy + Equal>(
  before: Bucket<n, Address>,
  after: Bucket<n, Address>,
  id: Id<n>,
  now: Time,
  removed: Contact<n, Address>?,
) -> Bool {
  if before.stored.find_where(entry => entry.contact.id == id) is some(at) {
    identical(removed, before.stored[at].contact)
      and if next_in_line(before.waiting) is some(successor) {
        is_promoted(before, after, at, successor, now)
      } else {
        identical(after.stored, before.stored.without(at)) and after.waiting.size == 0
      }
  } else if before.waiting.find_where(other => other.contact.id == id) is some(at) {
    identical(removed, before.waiting[at].contact)
      and identical(after.stored, before.stored)
      and identical(after.waiting, before.waiting.without(at))
  } else {
    removed is none and identical(after, before)
  }
}
