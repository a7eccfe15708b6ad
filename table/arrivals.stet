// Mentions and answers, which are how contacts get into the table.
part of kbuckets

// Reports a contact that sent a request, or that another peer mentioned. That doesn't show that it
// answers, so it never takes a stored contact's place. Nothing changes if it's stored already, or
// is waiting and has answered, or if with one per address another identifier holds its address.
pub fn Table.seen(edit self, contact: Contact<n, Address>) -> ignorable Placement<n, Address> {
  claim @has_kept_report_rules(old self, contact, is_answer: false, holder: none, result)

  // Nobody loses their place, not even a stale contact.
  claim every entry: Entry<n, Address> {
    if (old self).stores(entry) { @stores(entry) }
  }

  // That implies this, but it saves an importer's proof a long search.
  claim every other: Contact<n, Address> {
    if (old self).stores_contact(other) { @stores_contact(other) }
  }

  claim @has_spared_answered(old self)

  // A mention of a waiting contact that has answered changes nothing, whatever address it gives.
  claim every candidate in (old @buckets)[old @bucket_index(contact.id)].waiting {
    if candidate.has_answered and candidate.contact.id == contact.id {
      identical(@buckets, old @buckets)
    }
  }

  // Of the buckets that can't split, only the contact's own changes.
  claim every i in 0..old @buckets.size - 1 {
    i == @bucket_index(contact.id) or identical(@buckets[i], (old @buckets)[i])
  }

  // A mention is taken in, or is refused if its address has a holder.
  claim if (old self).holder_for(contact) is some(holder) {
    identical(self, old self)
      and identical(
        result,
        :conflict((old self).id_conflict(contact, is_answer: false) else holder),
      )
  } else {
    @has_taken_in(old self, contact, is_answer: false, result)
  }

  claim if (old self).recognizes(contact) { result == :known and identical(self, old self) }
  claim terminates

  if @limits.one_per_address and @find_holder(contact) is some(holder) {
    return :conflict(@id_conflict(contact, is_answer: false) else holder)
  }

  @take_in(contact, is_answer: false)
}

// Whether each waiting list has only changed as mentions may change it. A split's new bucket starts
// with the last one's list, which is empty.
pub spec fn Table.has_spared_answered(self, before: Table<n, Address>) -> Bool {
  @buckets.size >= before.buckets.size and every i, each in @buckets {
    bucket.spares_answered(
      before.buckets[min(i, before.buckets.size - 1)].waiting,
      each.waiting,
      @limits,
    )
  }
}

// Reports a contact that answered a request. A stored one has its failures cleared, and becomes the
// last of its bucket to be checked. Any other is a newcomer, which can replace a stale contact.
// With one per address, a newcomer also takes its address from a holder that's stale, waiting or
// hearsay.
pub fn Table.answered(edit self, contact: Contact<n, Address>) -> ignorable Placement<n, Address> {
  spec renewed = bucket.new_entry(contact, is_answer: true, old @now, old @limits)
  spec holder = (old self).holder_for(contact)

  claim @has_kept_report_rules(old self, contact, is_answer: true, holder, result)

  // A stored contact is renewed, and nothing else changes.
  claim if (old self).recognizes(contact) { result == :known and @stores(renewed) }
  claim if (old self).recognizes(contact) {
    @buckets.size == old @buckets.size and every i, each in @buckets {
      bucket.is_answer_recorded((old @buckets)[i], each, contact, @now, @limits)
    }
  }

  // Any other answer is taken in, or is a restart if its address has a holder.
  claim if holder is some(found) {
    @has_settled_restart(old self, contact, found, result)
      and @has_spared_bystanders(old self, contact, found, result)
  } else if not (old self).recognizes(contact) {
    @has_taken_in(old self, contact, is_answer: true, result)
  }

  if @limits.one_per_address and @find_holder(contact) is some(holder) {
    return @take_over(contact, holder)
  }

  // This is why addresses stay distinct. Without it, an Address's own `==` makes that a long
  // search.
  prove if @limits.one_per_address and contact.id != @own_id {
    @is_sole_holder(contact.id, contact.address)
  }

  placement = @take_in(contact, is_answer: true)
  if placement is :known {
    @buckets[@bucket_index(contact.id)].record_answer(contact, @now, @limits)
  }

  placement
}

// Offers a contact to its bucket, after any splits that it needs.
fn Table.take_in(
  edit self,
  contact: Contact<n, Address>,
  is_answer: Bool,
) -> Placement<n, Address> {
  claim @has_kept_report_rules(old self, contact, is_answer, holder: none, result)
  claim @has_taken_in(old self, contact, is_answer, result)
  claim is_answer or @has_spared_answered(old self)

  // Nobody else is forgotten, unless the newcomer joins their waiting list when it's full.
  claim every other: Contact<n, Address> {
    if (old self).holds_contact(other) and not @holds_contact(other) {
      other.id == contact.id
        or identical(result, :replaced(other))
        or (not (old self).has(contact.id)
          and (old self).bucket_index(other.id) == (old self).bucket_index(contact.id)
          and (old @buckets)[(old self).bucket_index(other.id)].waiting.size
            == @limits.waiting_size)
    }
  }

  // A restart relies on these two, to know that the newcomer gets in once the holder has left.
  claim if (old self).id_conflict(contact, is_answer) is some(other) {
    identical(result, :conflict(other))
  } else {
    result is not :conflict(_)
  }

  claim if is_answer and result is :added | :replaced(_) | :waiting(_) { @holds_contact(contact) }

  // Renewing a stored contact is left to `answered`.
  claim (result is :known) == (old self).recognizes(contact)
  claim if result is :known { identical(self, old self) }

  if contact.id == @own_id { return :own_id }
  @make_room(contact.id)

  // Only the final split divided the contacts. Without this, `has_split_as_needed` is a long
  // search.
  prove if @buckets.size != old @buckets.size {
    every entry in (old @buckets)[old @buckets.size - 1].stored {
      @stores(entry) and bits.shared(@own_id, entry.contact.id) >= @buckets.size - 2
    }
  }

  // Nobody is turned away from the bucket that covers own_id, since it now has room.
  prove if @bucket_index(contact.id) == @buckets.size - 1 {
    @buckets[@buckets.size - 1].stored.size < @limits.bucket_size
      or @buckets[@buckets.size - 1].stored.any(entry => entry.contact.id == contact.id)
  }

  placement = @buckets[@bucket_index(contact.id)].offer(contact, is_answer, @now, @limits)

  // The rules of a report are quicker to prove one at a time.
  prove @is_placed(contact, is_answer, placement)
  prove @has_only_admitted(old self, contact, is_answer, holder: none)
  prove @has_only_displaced(old self, contact, is_answer, holder: none, placement)
  prove @has_split_as_needed(old self, contact.id, placement)
  placement
}

// All that `take_in` does to the table. After any split, only the contact's own bucket changes.
pub spec fn Table.has_taken_in(
  self,
  before: Table<n, Address>,
  contact: Contact<n, Address>,
  is_answer: Bool,
  placement: Placement<n, Address>,
) -> Bool {
  if contact.id == @own_id { return placement == :own_id and identical(self, before) }
  every i, each in @buckets {
    stored = before.stored_once_split(@buckets.size, i)
    waiting = before.buckets[min(i, before.buckets.size - 1)].waiting
    if i == @bucket_index(contact.id) {
      bucket.is_offer_settled(stored, waiting, each, contact, is_answer, @now, @limits, placement)
    } else {
      identical(each.stored, stored) and identical(each.waiting, waiting)
    }
  }
}

// The contact that has this one's identifier at another address, if a report can't move it.
fn Table.id_conflict(self, contact: Contact<n, Address>, is_answer: Bool) -> Contact<n, Address>? {
  home = @buckets[@bucket_index(contact.id)]
  if home.match_id(contact, is_answer, @limits) is :conflict(other) { other } else { none }
}

// The rules that every mention and every answer keeps. `holder` is the contact whose address an
// answer may take in a restart, and is none for any other report.
pub spec fn Table.has_kept_report_rules(
  self,
  before: Table<n, Address>,
  contact: Contact<n, Address>,
  is_answer: Bool,
  holder: Contact<n, Address>?,
  placement: Placement<n, Address>,
) -> Bool {
  // A newcomer that takes the holder's place needs no room, even in a bucket that could split.
  took_holders_place = placement is :replaced(other)
    and identical(holder, other)
    and @buckets.size == before.buckets.size

  @is_placed(contact, is_answer, placement)
    and @has_only_admitted(before, contact, is_answer, holder)
    and @has_only_displaced(before, contact, is_answer, holder, placement)
    and @has_kept_answers(before, answerer: if is_answer { contact } else { none })
    and (@has_split_as_needed(before, contact.id, placement) or took_holders_place)
}

// Whether a contact is where a Placement says that it is.
pub spec fn Table.is_placed(
  self,
  contact: Contact<n, Address>,
  is_answer: Bool,
  placement: Placement<n, Address>,
) -> Bool {
  home = @buckets[@bucket_index(contact.id)]
  match placement {
    :added | :replaced(_) => @stores(bucket.new_entry(contact, is_answer, @now, @limits))
    :known => @recognizes(contact) or @stores_contact(contact)
    :waiting(check) => home.stored.size == @limits.bucket_size
      and home.is_queued(contact)
      and bucket.is_next_to_check(home.stored, check, @limits)
    :conflict(other) => if other.id == contact.id {
      other != contact and home.no_mention_moves(other)
    } else {
      @limits.one_per_address and other.address == contact.address and @holds_contact(other)
    }
    :own_id => contact.id == @own_id
  }
}

// Whether nobody has entered the table but the contact, and no entry is new or changed but its own,
// or that of a waiting contact in the holder's place.
pub spec fn Table.has_only_admitted(
  self,
  before: Table<n, Address>,
  contact: Contact<n, Address>,
  is_answer: Bool,
  holder: Contact<n, Address>?,
) -> Bool {
  (every other: Contact<n, Address> {
    if @holds_contact(other) { before.holds_contact(other) or identical(other, contact) }
  })
    and every entry: Entry<n, Address> {
      if @stores(entry) {
        before.stores(entry)
          or identical(entry, bucket.new_entry(contact, is_answer, @now, @limits))
          or (holder is some(leaver) and before.may_succeed(entry, leaver))
      }
    }
}

// Whether every entry is still stored as it was, unless an answer has renewed it, replaced it when
// it was stale, or taken its address when it was stale or hearsay.
pub spec fn Table.has_only_displaced(
  self,
  before: Table<n, Address>,
  contact: Contact<n, Address>,
  is_answer: Bool,
  holder: Contact<n, Address>?,
  placement: Placement<n, Address>,
) -> Bool {
  every entry: Entry<n, Address> {
    if before.stores(entry) and not @stores(entry) {
      was_stale = entry.failures >= @limits.failure_limit
      is_answer
        and ((placement is :known and entry.contact == contact)
          or (identical(placement, :replaced(entry.contact)) and was_stale)
          or (identical(holder, entry.contact) and (was_stale or entry.is_hearsay())))
    }
  }
}
