// What a mention or an answer does to a bucket.
part of bucket

// What a report means for its namesake, which is the contact that already has its identifier.
internal type IdMatch<n, Address: Owned + Copy + Equal> =
  // It's stored at the reported address.
  | known
  // It's at another address, and stays there.
  | conflict(Contact<n, Address>)
  // It's stored at this position with another address, and moves to the reported one.
  | moves(Int)
  // It waits at the reported address, and stays as it is.
  | keeps_its_turn
  // There's no namesake, or it's a waiting one that the report supersedes.
  | newcomer

// Decides whether a report may change its namesake. A stored one only moves by an answer, once it's
// stale. A waiting one that has answered is only changed by another answer.
internal fn Bucket.match_id(
  self,
  contact: Contact<n, Address>,
  is_answer: Bool,
  limits: Limits,
) -> IdMatch<n, Address> {
  claim if result is :moves(at) { 0 <= at < @stored.size }

  if @position(contact.id) is some(at) {
    entry = @stored[at]
    if entry.contact == contact { return :known }
    return if is_answer and entry.is_stale(limits) { :moves(at) } else { :conflict(entry.contact) }
  }

  if not is_answer
      and @waiting.first_where(other => other.has_answered and other.contact.id == contact.id)
        is some(candidate) {
    return if candidate.contact == contact { :keeps_its_turn } else { :conflict(candidate.contact) }
  }

  :newcomer
}

// Handles a mention or an answer, except that a known contact's answer is left to `record_answer`.
internal fn Bucket.offer(
  edit self,
  contact: Contact<n, Address>,
  is_answer: Bool,
  now: Time,
  limits: Limits,
) -> Placement<n, Address> {
  proved require @keeps_to(limits)

  claim @keeps_to(limits)
  claim is_offer_settled(old @stored, old @waiting, self, contact, is_answer, now, limits, result)

  // `is_offer_settled` implies the rest, but working that out for a whole table is too long a
  // search, above all in an importer's release. These two are for `Table.take_in`'s claims on its
  // result.
  claim (result is :known) == (old @stored).any(entry => entry.contact == contact)
  claim if (old self).match_id(contact, is_answer, limits) is :conflict(namesake) {
    identical(result, :conflict(namesake))
  } else {
    result is not :conflict(_)
  }

  // Nobody else comes in, for `Table.has_only_admitted`.
  claim every other in @waiting {
    identical(other.contact, contact) or is_among(other, old @waiting)
  }

  claim every entry in @stored {
    is_among(entry, old @stored) or identical(entry, new_entry(contact, is_answer, now, limits))
  }

  // Nobody else leaves but from a full waiting list, for `Table.has_spared_bystanders`.
  claim every other: Contact<n, Address> {
    if (old self).holds_contact(other) and not @holds_contact(other) {
      other.id == contact.id
        or identical(result, :replaced(other))
        or (result is :waiting(_) and old @waiting.size == limits.waiting_size)
    }
  }

  // Answers still count, for `Table.has_spared_answered` and `Table.has_kept_answers`.
  claim is_answer or spares_answered(old @waiting, @waiting, limits)
  claim every other: Contact<n, Address> {
    if @has_heard_from(other) {
      (old self).has_heard_from(other) or (is_answer and identical(other, contact))
    } else {
      not ((old self).has_heard_from(other) and @holds_contact(other))
    }
  }

  match @match_id(contact, is_answer, limits) {
    :known => :known
    :conflict(namesake) => :conflict(namesake)
    :moves(at) => :replaced(@replace(at, Entry.fresh(contact, is_answer, now, limits)))
    :keeps_its_turn => @place(contact, is_answer, keeps_its_turn: true, now, limits)
    :newcomer => @place(contact, is_answer, keeps_its_turn: false, now, limits)
  }
}

// All that `offer` does to a bucket that had these two lists, and what the caller is told.
pub spec fn is_offer_settled<n, Address: Owned + Copy + Equal>(
  stored: [Entry<n, Address>],
  waiting: [Candidate<n, Address>],
  after: Bucket<n, Address>,
  contact: Contact<n, Address>,
  is_answer: Bool,
  now: Time,
  limits: Limits,
  placement: Placement<n, Address>,
) -> Bool {
  newcomer = new_entry(contact, is_answer, now, limits)
  if stored.find_where(entry => entry.contact.id == contact.id) is some(at) {
    namesake = stored[at].contact
    identical(after.waiting, waiting)
      and if namesake == contact {
        placement == :known and identical(after.stored, stored)
      } else if not is_answer or stored[at].failures < limits.failure_limit {
        identical(placement, :conflict(namesake)) and identical(after.stored, stored)
      } else {
        identical(placement, :replaced(namesake))
          and identical(after.stored, stored.without(at) + [newcomer])
      }
  } else if stored.size < limits.bucket_size {
    placement == :added
      and identical(after.stored, stored + [newcomer])
      and identical(after.waiting, waiting)
  } else if is_answer
      and stored.find_where(entry => entry.failures >= limits.failure_limit) is some(at) {
    identical(placement, :replaced(stored[at].contact))
      and identical(after.stored, stored.without(at) + [newcomer])
      and identical(after.waiting, waiting.filter(other => other.contact.id != contact.id))
  } else if not is_answer
      and waiting.find_where(other => other.has_answered and other.contact.id == contact.id)
        is some(at) {
    namesake = waiting[at].contact
    identical(after.stored, stored)
      and identical(after.waiting, waiting)
      and if namesake == contact {
        placement is :waiting(check) and is_next_to_check(stored, check, limits)
      } else {
        identical(placement, :conflict(namesake))
      }
  } else {
    others = waiting.filter(other => other.contact.id != contact.id)
    leaver = others.find_where(other => not other.has_answered) else 0
    kept = if others.size < limits.waiting_size { others } else { others.without(leaver) }
    placement is :waiting(check)
      and is_next_to_check(stored, check, limits)
      and identical(after.stored, stored)
      and identical(after.waiting, kept + [Candidate { contact, has_answered: is_answer }])
  }
}

// Gives a newcomer a free place, or a stale contact's if it has answered, or else has it wait. One
// that keeps its turn is on the list already.
fn Bucket.place(
  edit self,
  contact: Contact<n, Address>,
  is_answer: Bool,
  keeps_its_turn: Bool,
  now: Time,
  limits: Limits,
) -> Placement<n, Address> {
  proved require @keeps_to(limits), every entry in @stored { entry.contact.id != contact.id }

  if @stored.size < limits.bucket_size {
    @stored.push(Entry.fresh(contact, is_answer, now, limits))
    return :added
  }

  // Anyone can make up a mention, and a stale contact may be alive, as after our own outage.
  at = @position_to_check(limits)
  if is_answer and @stored[at].is_stale(limits) {
    return :replaced(@give_place(at, contact, now, limits))
  }

  if not keeps_its_turn {
    @keep_waiting(Candidate { contact, has_answered: is_answer }, limits)
  }

  :waiting(@stored[at].contact)
}

// The position of the first stale contact, or of the first of all if none is stale.
fn Bucket.position_to_check(self, limits: Limits) -> Int {
  require @stored.size > 0

  claim 0 <= result < @stored.size

  @stored.find_where(entry => entry.is_stale(limits)) else 0
}

// Whether this is the first stale contact, or the first of all if none is stale.
pub spec fn is_next_to_check<n, Address: Owned + Copy + Equal>(
  stored: [Entry<n, Address>],
  check: Contact<n, Address>,
  limits: Limits,
) -> Bool {
  at = stored.find_where(entry => entry.failures >= limits.failure_limit) else 0
  at < stored.size and identical(stored[at].contact, check)
}

// Gives a stored contact's place to a newcomer that has answered, and returns the one that lost it.
internal fn Bucket.give_place(
  edit self,
  at: Int,
  newcomer: Contact<n, Address>,
  now: Time,
  limits: Limits,
) -> Contact<n, Address> {
  require 0 <= at < @stored.size
  proved require every entry in @stored { entry.contact.id != newcomer.id }

  claim if (old self).keeps_to(limits) { @keeps_to(limits) }
  claim identical(result, (old @stored)[at].contact)
  claim is_place_given(old self, self, at, newcomer, now, limits)
  claim @has_heard_from(newcomer) and not @holds_contact(result)
  claim every other: Contact<n, Address> {
    if other.id == newcomer.id {
      @holds_contact(other) == identical(other, newcomer)
    } else if not identical(other, result) {
      @holds_contact(other) == (old self).holds_contact(other)
        and @has_heard_from(other) == (old self).has_heard_from(other)
    }
  }

  @waiting.retain(other => other.contact.id != newcomer.id)
  @replace(at, Entry.fresh(newcomer, is_answer: true, now, limits))
}

// Whether a newcomer's answer has replaced the contact at this position, and it no longer waits.
pub spec fn is_place_given<n, Address: Owned + Copy + Equal>(
  before: Bucket<n, Address>,
  after: Bucket<n, Address>,
  at: Int,
  newcomer: Contact<n, Address>,
  now: Time,
  limits: Limits,
) -> Bool {
  require 0 <= at < before.stored.size

  identical(
    after.stored,
    before.stored.without(at) + [new_entry(newcomer, is_answer: true, now, limits)],
  ) and identical(after.waiting, before.waiting.filter(other => other.contact.id != newcomer.id))
}

// Puts a newcomer last on the waiting list, in place of any namesake. A full list first forgets its
// oldest that hasn't answered, or else its oldest.
fn Bucket.keep_waiting(edit self, take newcomer: Candidate<n, Address>, limits: Limits) {
  proved require every entry in @stored { entry.contact.id != newcomer.contact.id }

  @waiting.retain(other => other.contact.id != newcomer.contact.id)
  if @waiting.size >= limits.waiting_size {
    @waiting.remove(@waiting.find_where(other => not other.has_answered) else 0)
  }

  @waiting.push(newcomer)
}

// The most that any number of mentions can do to those on a waiting list who have answered. They
// can only push out the oldest of a list that has nobody else, and after that it does have.
pub spec fn spares_answered<n, Address: Owned + Copy + Equal>(
  before: [Candidate<n, Address>],
  after: [Candidate<n, Address>],
  limits: Limits,
) -> Bool {
  had_nobody_else = before.size == limits.waiting_size
    and every other in before { other.has_answered }
  identical(after, before)
    or (after.size > 0
      and not after[after.size - 1].has_answered
      and (every other in after { not other.has_answered or is_among(other, before) })
      and every i, other in before {
        not other.has_answered or is_among(other, after) or (i == 0 and had_nobody_else)
      })
}

// Clears a stored contact's failures, and moves it to the end of the bucket.
internal fn Bucket.record_answer(
  edit self,
  contact: Contact<n, Address>,
  now: Time,
  limits: Limits,
) {
  claim if (old self).keeps_to(limits) { @keeps_to(limits) }
  claim is_answer_recorded(old self, self, contact, now, limits)
  claim every id: Id<n> { @holds(id) == (old self).holds(id) }
  claim if (old @stored).any(entry => entry.contact == contact) {
    identical(@stored.last(), new_entry(contact, is_answer: true, now, limits))
  }

  claim every entry: Entry<n, Address> {
    entry.contact == contact
      or identical(entry.contact, contact)
      or is_among(entry, @stored) == is_among(entry, old @stored)
  }

  at = @stored.find_where(entry => entry.contact == contact) else return
  _ = @replace(at, Entry.fresh(contact, is_answer: true, now, limits))
}

// All that a stored contact's answer does to a bucket.
pub spec fn is_answer_recorded<n, Address: Owned + Copy + Equal>(
  before: Bucket<n, Address>,
  after: Bucket<n, Address>,
  contact: Contact<n, Address>,
  now: Time,
  limits: Limits,
) -> Bool {
  if before.stored.find_where(entry => entry.contact == contact) is some(at) {
    identical(
      after.stored,
      before.stored.without(at) + [new_entry(contact, is_answer: true, now, limits)],
    ) and identical(after.waiting, before.waiting)
  } else {
    identical(after, before)
  }
}

// Whether a contact is the newest that waits, or has answered and waits anywhere in the list.
pub spec fn Bucket.is_queued(self, contact: Contact<n, Address>) -> Bool {
  identical(@waiting.last()?.contact, contact)
    or @waiting.any(other => other.has_answered and other.contact == contact)
}

// Whether a contact is one that a mention can't move to another address.
pub spec fn Bucket.no_mention_moves(self, contact: Contact<n, Address>) -> Bool {
  @stored.any(entry => identical(entry.contact, contact))
    or is_among(Candidate { contact, has_answered: true }, @waiting)
}
