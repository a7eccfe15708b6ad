// One bucket: its stored contacts, its waiting list and its last refresh. The table decides which
// bucket a contact belongs to, and whatever depends on other buckets.

import ./bits
import ./kbuckets { Contact, Id, Limits, Placement, Time }

part bucket/arrivals, bucket/departures, bucket/lookups

// A stored contact, and what the table knows of it.
pub data Entry<n, Address: Owned + Copy + Equal> {
  contact: Contact<n, Address>,
  // Failures since it last answered, counted up to the failure limit.
  failures: Int = 0,
  // When the last of those failures counted, or 0 if it has none.
  failed_at: Time = 0,
  // Whether it was stored by its answer, or has answered since it was stored. This starts again as
  // false when a waiting contact gets a place, so use `is_hearsay` to ask if it never answered.
  has_answered: Bool = false,
  // Whether its last answer came while it was on the waiting list. This is what becomes of a
  // Candidate's `has_answered`, and it doesn't make the contact good.
  answered_while_waiting: Bool = false,
  // When to check it. That's a time plus a limit, which may be too large for an Int.
  due: i128 = 0,
}

// The entry of a contact that has just been stored, or has just answered.
fn Entry.fresh(
  contact: Contact<n, Address>,
  is_answer: Bool,
  now: Time,
  limits: Limits,
) -> Entry<n, Address> {
  delay = if is_answer { limits.check_interval } else { 0 }
  Entry { contact, has_answered: is_answer, due: i128(now) + delay }
}

// A contact is stored with no failures. It's due a check interval after an answer, or else at once.
pub spec fn new_entry<n, Address: Owned + Copy + Equal>(
  contact: Contact<n, Address>,
  is_answer: Bool,
  now: Time,
  limits: Limits,
) -> Entry<n, Address> {
  if is_answer {
    Entry { contact, has_answered: true, due: now + limits.check_interval }
  } else {
    Entry { contact, due: now }
  }
}

// Whether it has reached the failure limit since it last answered.
pub fn Entry.is_stale(self, limits: Limits) -> Bool { @failures >= limits.failure_limit }

// Whether it's known to answer, and so is fit to pass on to other peers.
pub fn Entry.is_good(self, limits: Limits) -> Bool {
  claim result == (@has_answered and @failures < limits.failure_limit)

  @has_answered and not @is_stale(limits)
}

// Whether it hasn't answered since it entered the table, and so may be made up.
pub fn Entry.is_hearsay(self) -> Bool { not @has_answered and not @answered_while_waiting }

// A contact that's waiting for a place.
pub data Candidate<n, Address: Owned + Copy + Equal> {
  contact: Contact<n, Address>,
  // Whether it began to wait by an answer, or has given one since. If not, it's hearsay.
  has_answered: Bool,
}

pub type Bucket<n, Address: Owned + Copy + Equal> {
  // The contact that has gone longest since it answered, or was stored, is first.
  pub readonly stored: List<Entry<n, Address>>,
  // The oldest is first. A report makes one the newest, unless it has answered and is only seen.
  pub readonly waiting: List<Candidate<n, Address>>,
  // When it last had a refresh, or none if it hasn't had one since it was made or split.
  pub readonly refreshed_at: Time? = none,
}
  // No identifier is held twice.
  claim every i, a in @stored {
    every j, b in @stored { i == j or a.contact.id != b.contact.id }
  }
  claim every i, a in @waiting {
    every j, b in @waiting { i == j or a.contact.id != b.contact.id }
  }
  claim every entry in @stored {
    every other in @waiting { entry.contact.id != other.contact.id }
  }

pub fn Bucket.new() -> Bucket<n, Address> { Bucket { stored: [], waiting: [] } }

internal fn Bucket.position(self, id: Id<n>) -> Int? {
  claim if result is some(at) { 0 <= at < @stored.size }

  @stored.find_where(entry => entry.contact.id == id)
}

// Finds a contact that's stored or waiting here at this one's address, under another identifier.
internal fn Bucket.find_holder(self, contact: Contact<n, Address>) -> Contact<n, Address>? {
  // This shortens the proof of `Table.find_holder`, which an importer may have to repeat.
  claim if result is some(holder) {
    @holds_contact(holder) and holder.address == contact.address and holder.id != contact.id
  } else {
    every other: Contact<n, Address> {
      if @holds_contact(other) and other.address == contact.address { other.id == contact.id }
    }
  }

  @stored.first_where(entry => is_holder(entry.contact, contact))?.contact
    else @waiting.first_where(other => is_holder(other.contact, contact))?.contact
}

fn is_holder<n, Address: Owned + Copy + Equal>(
  held: Contact<n, Address>,
  reported: Contact<n, Address>,
) -> Bool {
  held.address == reported.address and held.id != reported.id
}

// Whether a contact is stored here and is neither hearsay nor stale, so that no restart may take
// its address.
internal fn Bucket.may_be_alive(self, id: Id<n>, limits: Limits) -> Bool {
  @stored.any(
    entry => entry.contact.id == id and not (entry.is_hearsay() or entry.is_stale(limits))
  )
}

// Removes a stored contact and returns it. Its successor goes last.
fn Bucket.replace(edit self, at: Int, take successor: Entry<n, Address>) -> Contact<n, Address> {
  require 0 <= at < @stored.size
  proved require every i, entry in @stored { i == at or entry.contact.id != successor.contact.id }
  proved require every other in @waiting { other.contact.id != successor.contact.id }

  removed = @stored.remove(at)
  @stored.push(successor)
  removed.contact
}

// Changes a stored contact's due time.
internal fn Bucket.postpone(edit self, id: Id<n>, due: i128) {
  claim identical(@waiting, old @waiting) and @stored.size == old @stored.size
  claim every at, entry in old @stored {
    identical(@stored[at], if entry.contact.id == id { Entry { ..entry, due } } else { entry })
  }

  if @position(id) is some(at) { @stored[at].due = due }
}

internal fn Bucket.has_recent_refresh(self, now: Time, limits: Limits) -> Bool {
  @refreshed_at is some(then) and now - then < limits.refresh_interval
}

// Whether it has fewer good contacts than it could store.
internal fn Bucket.is_short(self, limits: Limits) -> Bool {
  @stored.count(entry => entry.is_good(limits)) < limits.bucket_size
}

internal fn Bucket.record_refresh(edit self, now: Time) { @refreshed_at = now }

// Moves the contacts that share more than `depth` bits with own_id to a new bucket, in order.
// Nobody waits at a bucket that can split, so there's no waiting list to divide. Neither half
// counts as having had a refresh.
internal fn Bucket.split_off(edit self, own_id: Id<n>, depth: Int) -> Bucket<n, Address> {
  claim every entry: Entry<n, Address> {
    if bits.shared(own_id, entry.contact.id) > depth {
      is_among(entry, result.stored) == is_among(entry, old @stored)
        and not is_among(entry, @stored)
    } else {
      is_among(entry, @stored) == is_among(entry, old @stored)
        and not is_among(entry, result.stored)
    }
  }

  claim identical(
    result.stored,
    (old @stored).filter(entry => bits.shared(own_id, entry.contact.id) > depth),
  )
  claim identical(
    @stored,
    (old @stored).filter(entry => bits.shared(own_id, entry.contact.id) <= depth),
  )

  nearer = @stored.filter(entry => bits.shared(own_id, entry.contact.id) > depth)
  @stored.retain(entry => bits.shared(own_id, entry.contact.id) <= depth)
  @refreshed_at = none
  Bucket { stored: nearer, waiting: [] }
}

// No list or count is over its limit. Nobody waits while there's a free place, and nobody who has
// answered waits while there's a stale contact.
pub spec fn Bucket.keeps_to(self, limits: Limits) -> Bool {
  @stored.size <= limits.bucket_size
    and @waiting.size <= limits.waiting_size
    and (every entry in @stored { 0 <= entry.failures <= limits.failure_limit })
    and (@waiting.size == 0 or @stored.size == limits.bucket_size)
    and every other in @waiting {
      every entry in @stored {
        not other.has_answered or entry.failures < limits.failure_limit
      }
    }
}

// Whether a contact with this identifier is stored or waiting here.
pub spec fn Bucket.holds(self, id: Id<n>) -> Bool {
  @stored.any(entry => entry.contact.id == id) or @waiting.any(other => other.contact.id == id)
}

pub spec fn Bucket.holds_contact(self, contact: Contact<n, Address>) -> Bool {
  @stored.any(entry => identical(entry.contact, contact))
    or @waiting.any(other => identical(other.contact, contact))
}

pub spec fn Bucket.has_heard_from(self, contact: Contact<n, Address>) -> Bool {
  @waiting.any(other => identical(other.contact, contact) and other.has_answered)
    or any entry in @stored {
      identical(entry.contact, contact) and (entry.has_answered or entry.answered_while_waiting)
    }
}

// Unlike `has`, this doesn't depend on what an Address's `==` does.
pub spec fn is_among<T: Exact>(item: T, items: [T]) -> Bool {
  items.any(other => identical(other, item))
}
