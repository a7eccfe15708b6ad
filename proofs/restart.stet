// The steps of `Table.take_over`'s proof. Each is a shorter search here than it is in the code,
// which matters because an importer may have to repeat it.
part of kbuckets

// Whether the holder is stored in the newcomer's bucket, and the newcomer's identifier isn't.
spec fn Table.can_take_place_of(
  self,
  contact: Contact<n, Address>,
  holder: Contact<n, Address>,
) -> Bool {
  @bucket_index(holder.id) == @bucket_index(contact.id) and @has(holder.id) and not @has(contact.id)
}

// This is why addresses stay distinct: once the holder has left, nobody shares the newcomer's.
proof fn only_the_holder_is_at_its_address<n, Address: Owned + Copy + Equal>(
  table: Table<n, Address>,
  contact: Contact<n, Address>,
  holder: Contact<n, Address>,
) {
  require table.holds_contact(holder), holder.address == contact.address

  claim table.is_sole_holder(holder.id, contact.address)
}

// What `give_place` does to one bucket, it does to the whole table.
proof fn giving_a_place_swaps_two_contacts<n, Address: Owned + Copy + Equal>(
  before: Table<n, Address>,
  after: Table<n, Address>,
  contact: Contact<n, Address>,
  holder: Contact<n, Address>,
  at: Int,
) {
  spec index = before.bucket_index(holder.id)

  require before.holds_contact(holder), before.buckets[index].position(holder.id) == at
  require before.can_take_place_of(contact, holder)
  require after.own_id == before.own_id, after.has_only_changed(before, index)
  require every other: Contact<n, Address> {
    after.buckets[index].holds_contact(other)
      == (identical(other, contact)
        or (before.buckets[index].holds_contact(other)
          and other.id != contact.id
          and other.id != holder.id))
  }

  claim identical(before.buckets[index].stored[at].contact, holder)
  claim every other: Contact<n, Address> {
    after.holds_contact(other)
      == (identical(other, contact)
        or (before.holds_contact(other) and other.id != contact.id and other.id != holder.id))
  }
}

// The holder's removal leaves the newcomer's identifier as it was, so its answer is still accepted.
// And if it has to wait at the holder's bucket, the list now has room, so it pushes nobody out.
proof fn removal_clears_the_way<n, Address: Owned + Copy + Equal>(
  before: Table<n, Address>,
  after: Table<n, Address>,
  contact: Contact<n, Address>,
  holder: Contact<n, Address>,
) {
  spec index = before.bucket_index(contact.id)

  require before.id_conflict(contact, is_answer: true) is none, not before.recognizes(contact)
  require not before.can_take_place_of(contact, holder)
  require holder.id != contact.id,
    after.limits == before.limits,
    after.has_forgotten(before, holder)

  claim after.has(contact.id) == before.has(contact.id)
  claim after.id_conflict(contact, is_answer: true) is none and not after.recognizes(contact)
  claim if index == before.bucket_index(holder.id) and not after.has(contact.id) {
    after.buckets[index].waiting.size < after.limits.waiting_size
  }
}

// `has_settled_restart` says that there's a table between the two steps, and this names it.
proof fn removal_then_answer_is_restart<n, Address: Owned + Copy + Equal>(
  before: Table<n, Address>,
  midway: Table<n, Address>,
  after: Table<n, Address>,
  contact: Contact<n, Address>,
  holder: Contact<n, Address>,
  placement: Placement<n, Address>,
) {
  require before.id_conflict(contact, is_answer: true) is none
  require not before.buckets[before.bucket_index(holder.id)].may_be_alive(holder.id, after.limits)
  require not before.can_take_place_of(contact, holder)
  require midway.has_forgotten(before, holder)
  require after.has_taken_in(midway, contact, is_answer: true, placement)
  require after.holds_contact(contact), not after.holds_contact(holder)

  claim after.has_settled_restart(before, contact, holder, placement)
}
