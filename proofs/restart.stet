// Why a removal and then an answer make a restart. This is a shorter search than it is in the code,
// which matters because an importer may have to repeat it.
part of kbuckets

proof fn removal_then_answer_is_restart<n, Address: Owned + Copy + Equal>(
  before: Table<n, Address>,
  midway: Table<n, Address>,
  after: Table<n, Address>,
  contact: Contact<n, Address>,
  holder: Contact<n, Address>,
  placement: Placement<n, Address>,
) {
  require before.id_conflict(contact, has_answered: true) is none
  require not before.buckets[before.bucket_index(holder.id)].protects(holder.id, after.limits)
  require before.bucket_index(holder.id) != before.bucket_index(contact.id)
    or before.has(contact.id)
    or not before.has(holder.id)
  require midway.has_forgotten(before, holder)
  require after.has_taken_in(midway, contact, has_answered: true, placement)
  require after.holds_contact(contact), not after.holds_contact(holder)

  claim after.has_settled_restart(before, contact, holder, placement)
}
