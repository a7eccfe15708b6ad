// One per address. A report's holder is the stored or waiting contact that has its address, under
// another identifier. An answer that takes the address from the holder is a restart.
part of kbuckets

// Searches every bucket for the holder of a newcomer's address.
fn Table.find_holder(self, contact: Contact<n, Address>) -> Contact<n, Address>? {
  claim if result is some(holder) {
    @holds_contact(holder) and holder.address == contact.address and holder.id != contact.id
  }

  claim if contact.id == @own_id or @recognizes(contact) {
    result is none
  } else if result is none {
    every other: Contact<n, Address> {
      if @holds_contact(other) and other.address == contact.address { other.id == contact.id }
    }
  }

  // Most answers come from stored contacts, which hold their own addresses and so need no search.
  if contact.id == @own_id or @get(contact.id) == contact { return none }
  for each in @buckets {
    if each.find_holder(contact) is some(holder) { return holder }
  }

  none
}

// The holder that a report has to deal with. Without one per address there's never one.
pub spec fn Table.holder_for(self, contact: Contact<n, Address>) -> Contact<n, Address>? {
  if @limits.one_per_address { @find_holder(contact) } else { none }
}

// Takes an answer at a holder's address as a restart, unless the holder may be alive.
fn Table.take_over(
  edit self,
  contact: Contact<n, Address>,
  holder: Contact<n, Address>,
) -> Placement<n, Address> {
  proved require identical(@holder_for(contact), holder)

  claim @has_kept_report_rules(old self, contact, is_answer: true, holder, result)
  claim @has_settled_restart(old self, contact, holder, result)
  claim @has_spared_bystanders(old self, contact, holder, result)
  claim @has_kept_addresses_distinct(old self)

  if @id_conflict(contact, is_answer: true) is some(other) { return :conflict(other) }

  // One address can answer for many identifiers, so only the holder's own failures show that it has
  // stopped answering.
  index = @bucket_index(holder.id)
  if @buckets[index].may_be_alive(holder.id, @limits) { return :conflict(holder) }

  proof only_the_holder_is_at_its_address(self, contact, holder)
  if index == @bucket_index(contact.id)
      and not @has(contact.id)
      and @buckets[index].position(holder.id) is some(at) {
    replaced = @buckets[index].give_place(at, contact, @now, @limits)
    proof giving_a_place_swaps_two_contacts(old self, self, contact, holder, at)
    return :replaced(replaced)
  }

  // The holder leaves first, so that nobody is pushed out for want of the room that it took up.
  @remove(holder.id)
  spec midway = self
  proof removal_clears_the_way(old self, midway, contact, holder)
  placement = @take_in(contact, is_answer: true)
  proof removal_then_answer_is_restart(old self, midway, self, contact, holder, placement)
  placement
}

// All that an answer does to the table, if another identifier holds its address.
pub spec fn Table.has_settled_restart(
  self,
  before: Table<n, Address>,
  contact: Contact<n, Address>,
  holder: Contact<n, Address>,
  placement: Placement<n, Address>,
) -> Bool {
  index = before.bucket_index(holder.id)
  home = before.buckets[index]
  may_be_alive = home.stored.any(entry => {
    entry.contact.id == holder.id
      and not entry.is_hearsay()
      and entry.failures < @limits.failure_limit
  })

  if before.id_conflict(contact, is_answer: true) is some(other) {
    return identical(placement, :conflict(other)) and identical(self, before)
  }

  if may_be_alive {
    return identical(placement, :conflict(holder)) and identical(self, before)
  }

  if not @holds_contact(contact) or @holds_contact(holder) { return false }
  if index == before.bucket_index(contact.id)
      and not before.has(contact.id)
      and home.stored.find_where(entry => entry.contact.id == holder.id) is some(at) {
    identical(placement, :replaced(holder))
      and @has_only_changed(before, index)
      and bucket.is_place_given(home, @buckets[index], at, contact, @now, @limits)
  } else {
    any midway: Table<n, Address> {
      midway.has_forgotten(before, holder)
        and @has_taken_in(midway, contact, is_answer: true, placement)
    }
  }
}

// Whether this is an earlier table, except that a contact has been removed.
pub spec fn Table.has_forgotten(
  self,
  before: Table<n, Address>,
  contact: Contact<n, Address>,
) -> Bool {
  index = before.bucket_index(contact.id)
  @own_id == before.own_id
    and @has_only_changed(before, index)
    and bucket.is_removed(before.buckets[index], @buckets[index], contact.id, before.now, contact)
}

// Whether all who were in the holder's bucket are still held, apart from the holder, anyone who was
// named as replaced, and the newcomer at its old address.
pub spec fn Table.has_spared_bystanders(
  self,
  before: Table<n, Address>,
  contact: Contact<n, Address>,
  holder: Contact<n, Address>,
  placement: Placement<n, Address>,
) -> Bool {
  every other: Contact<n, Address> {
    if before.holds_contact(other)
        and before.bucket_index(other.id) == before.bucket_index(holder.id) {
      @holds_contact(other)
        or identical(other, holder)
        or identical(placement, :replaced(other))
        or other.id == contact.id
    }
  }
}

// Whether no two contacts, stored or waiting, have the same address.
pub spec fn Table.has_distinct_addresses(self) -> Bool {
  every a: Contact<n, Address> {
    every b: Contact<n, Address> {
      if @holds_contact(a) and @holds_contact(b) and a.address == b.address { a.id == b.id }
    }
  }
}

// Whether, with one per address, no address has come to be shared. That takes an `==` that's
// symmetric and transitive, which only a type's own `equals` can fail to be.
pub spec fn Table.has_kept_addresses_distinct(self, before: Table<n, Address>) -> Bool {
  @has_distinct_addresses()
    or not (@limits.one_per_address
      and has_consistent_equality<Address>()
      and before.has_distinct_addresses())
}

// Whether no other identifier holds this address, if addresses are distinct.
spec fn Table.is_sole_holder(self, id: Id<n>, address: Address) -> Bool {
  not (has_consistent_equality<Address>() and @has_distinct_addresses())
    or every other: Contact<n, Address> {
      if @holds_contact(other) and (other.address == address or address == other.address) {
        other.id == id
      }
    }
}

pub spec fn has_consistent_equality<Address: Owned + Copy + Equal>() -> Bool {
  every a: Address {
    every b: Address {
      if a == b {
        b == a and every c: Address {
          if b == c { a == c }
        }
      }
    }
  }
}
