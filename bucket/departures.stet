// What a failure or a removal does to a bucket.
part of bucket

// Counts a failure against a stored contact that keeps its place.
internal fn Bucket.count_failure(edit self, at: Int, now: Time, limits: Limits) {
  require 0 <= at < @stored.size
  proved require @keeps_to(limits)

  claim is_failure_counted(old self, self, at, now, limits) and @has_gained_nothing(old self)

  edit entry = @stored[at]
  if not entry.is_stale(limits) { entry.failures += 1 }
  entry.failed_at = now
  entry.due = i128(now) + if entry.is_stale(limits) { limits.check_interval } else { limits.pause }
}

// Whether the contact at this position has had a failure counted, and nothing else changed.
pub spec fn is_failure_counted<n, Address: Owned + Copy + Equal>(
  before: Bucket<n, Address>,
  after: Bucket<n, Address>,
  at: Int,
  now: Time,
  limits: Limits,
) -> Bool {
  require 0 <= at < before.stored.size

  failures = min(before.stored[at].failures + 1, limits.failure_limit)
  delay = if failures < limits.failure_limit { limits.pause } else { limits.check_interval }
  counted = Entry { ..before.stored[at], failures, failed_at: now, due: now + delay }
  identical(after.stored, before.stored.with_item_at(at, counted))
    and identical(after.waiting, before.waiting)
}

internal fn Bucket.drop_stored(edit self, at: Int) {
  require 0 <= at < @stored.size

  claim identical(@stored, (old @stored).without(at)) and @has_gained_nothing(old self)

  @stored.remove(at)
}

internal fn Bucket.drop_waiting(edit self, at: Int) {
  require 0 <= at < @waiting.size

  claim identical(@waiting, (old @waiting).without(at)) and @has_gained_nothing(old self)

  @waiting.remove(at)
}

// Gives a stored contact's place to the next in line, and returns the one that got it.
internal fn Bucket.promote_next(edit self, at: Int, now: Time) -> Contact<n, Address> {
  require 0 <= at < @stored.size, @waiting.size > 0

  claim next_in_line(old @waiting) is some(successor)
    and identical(result, successor.contact)
    and is_promoted(old self, self, at, successor, now)
  claim @has_gained_nothing(old self)

  successor = @pop_next_in_line(now)
  _ = @replace(at, successor)
  successor.contact
}

// Whether a waiting contact has replaced the stored one at this position, and nothing else changed.
pub spec fn is_promoted<n, Address: Owned + Copy + Equal>(
  before: Bucket<n, Address>,
  after: Bucket<n, Address>,
  at: Int,
  successor: Candidate<n, Address>,
  now: Time,
) -> Bool {
  require 0 <= at < before.stored.size

  identical(after.stored, before.stored.without(at) + [successor.promoted(now)])
    and before.waiting.find_where(other => other.contact.id == successor.contact.id) is some(place)
    and identical(after.waiting, before.waiting.without(place))
}

// Takes the contact that gets a freed place off the waiting list, and returns its entry.
fn Bucket.pop_next_in_line(edit self, now: Time) -> Entry<n, Address> {
  require @waiting.size > 0

  at = @waiting.find_last_where(other => other.has_answered) else (@waiting.size - 1)
  Candidate { contact, has_answered } = @waiting.remove(at)
  Entry { contact, answered_while_waiting: has_answered, due: now }
}

// The newest waiting contact that has answered, or the newest of all if none has.
pub spec fn next_in_line<n, Address: Owned + Copy + Equal>(
  waiting: [Candidate<n, Address>],
) -> Candidate<n, Address>? {
  if waiting.find_last_where(other => other.has_answered) is some(at) {
    waiting[at]
  } else {
    waiting.last()
  }
}

// Its entry once it gets a place. It's due at once, and is hearsay just if it was before.
pub spec fn Candidate.promoted(self, now: Time) -> Entry<n, Address> {
  Entry { contact: @contact, answered_while_waiting: @has_answered, due: now }
}

internal fn Bucket.remove(edit self, id: Id<n>, now: Time, limits: Limits) -> Contact<n, Address>? {
  claim if (old self).keeps_to(limits) { @keeps_to(limits) }
  claim every other: Id<n> { @holds(other) == (other != id and (old self).holds(other)) }
  claim every entry in old @stored { entry.contact.id == id or is_among(entry, @stored) }
  claim is_removed(old self, self, id, now, result)
  claim @has_gained_nothing(old self)

  if @waiting.find_where(other => other.contact.id == id) is some(at) {
    return @waiting.remove(at).contact
  }

  at = try @position(id)
  if @waiting.is_empty() { return @stored.remove(at).contact }
  successor = @pop_next_in_line(now)
  @replace(at, successor)
}

// All that a removal does to a bucket, and what the caller gets back.
pub spec fn is_removed<n, Address: Owned + Copy + Equal>(
  before: Bucket<n, Address>,
  after: Bucket<n, Address>,
  id: Id<n>,
  now: Time,
  removed: Contact<n, Address>?,
) -> Bool {
  if before.stored.find_where(entry => entry.contact.id == id) is some(at) {
    identical(removed, before.stored[at].contact)
      and if next_in_line(before.waiting) is some(successor) {
        is_promoted(before, after, at, successor, now)
      } else {
        identical(after.stored, before.stored.without(at)) and after.waiting.size == 0
      }
  } else if before.waiting.find_where(other => other.contact.id == id) is some(at) {
    identical(removed, before.waiting[at].contact)
      and identical(after.stored, before.stored)
      and identical(after.waiting, before.waiting.without(at))
  } else {
    removed is none and identical(after, before)
  }
}

// Whether each contact was in an earlier bucket too, and is hearsay just if it was there.
pub spec fn Bucket.has_gained_nothing(self, before: Bucket<n, Address>) -> Bool {
  every other: Contact<n, Address> {
    if @holds_contact(other) {
      before.holds_contact(other) and @has_heard_from(other) == before.has_heard_from(other)
    }
  }
}
