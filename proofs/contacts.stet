// Why the list of contacts has one for each stored entry.
part of kbuckets

proof fn one_contact_for_each_entry<n, Address: Owned + Copy + Equal>(
  buckets: [Bucket<n, Address>],
) {
  claim buckets.flat_map(each => each.stored.map(entry => entry.contact)).size
    == buckets.sum(each => each.stored.size)

  if buckets.size > 0 { one_contact_for_each_entry(buckets[..buckets.size - 1]) }
}
