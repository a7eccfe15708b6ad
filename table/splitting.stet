// Splitting the bucket that covers own_id, to make room for a newcomer.
part of kbuckets

// Splits the bucket that covers own_id, for as long as a newcomer would find it full.
fn Table.make_room(edit self, id: Id<n>) {
  proved require id != @own_id

  spec last = old @buckets.size - 1
  spec may_split = (old self).overflows_own_bucket(id)

  // A split loses nobody, and leaves the farther buckets alone.
  claim every entry: Entry<n, Address> { @stores(entry) == (old self).stores(entry) }
  claim @has_same_contacts(old self)
  claim every i in 0..last { identical(@buckets[i], (old @buckets)[i]) }
  claim identical(self, old self) or (may_split and @buckets.size > old @buckets.size)
  claim @is_split_of(old self)

  // It goes far enough, and no further.
  claim not @overflows_own_bucket(id)
  claim @buckets.size == old @buckets.size or @bucket_index(id) >= @buckets.size - 2
  claim terminates

  while @buckets.size < 8 * n and @needs_split(id) {
    invariant every entry: Entry<n, Address> { @stores(entry) == (old self).stores(entry) }
    invariant @has_same_contacts(old self)
    invariant every i in 0..last { identical(@buckets[i], (old @buckets)[i]) }
    invariant identical(self, old self) or (may_split and @buckets.size > old @buckets.size)
    invariant @is_split_of(old self)
    invariant @buckets.size == old @buckets.size or @bucket_index(id) >= @buckets.size - 2
    decreases 8 * n - @buckets.size

    // If the last bucket is still full, the splits so far have moved all of its contacts along.
    prove identical(@buckets[@buckets.size - 1].stored, (old @buckets)[last].stored)
    prove if @buckets.size > last + 1 { @buckets[@buckets.size - 2].stored.size == 0 }
    @split_last()
  }

  // Running out of bits never leaves the newcomer without room, since it and a stored contact can't
  // both differ from own_id in just the last bit.
  proof {
    if @buckets[@buckets.size - 1].stored.first() is some(entry) {
      bits.last_bit_decides(@own_id, id, entry.contact.id)
    }
  }
}

// Whether the identifier is new to the bucket that covers own_id, and that bucket is full.
fn Table.needs_split(self, id: Id<n>) -> Bool {
  last = @buckets.size - 1
  @bucket_index(id) == last and @buckets[last].stored.size >= @limits.bucket_size and not @has(id)
}

fn Table.split_last(edit self) {
  require @buckets.size < 8 * n

  claim every entry: Entry<n, Address> { @stores(entry) == (old self).stores(entry) }
  claim @has_same_contacts(old self)
  claim @buckets.size == old @buckets.size + 1
  claim @is_split_of(old self)

  last = @buckets.size - 1
  nearer = @buckets[last].split_off(@own_id, last)
  @buckets.push(nearer)
}

// Whether a newcomer with this identifier would find the bucket that covers own_id full.
pub spec fn Table.overflows_own_bucket(self, id: Id<n>) -> Bool {
  @bucket_index(id) == @bucket_index(@own_id)
    and @buckets[@bucket_index(id)].stored.size == @limits.bucket_size
    and @get(id) is none
}

// Whether it holds just the contacts that an earlier table did, and the same ones are hearsay.
spec fn Table.has_same_contacts(self, before: Table<n, Address>) -> Bool {
  every other: Contact<n, Address> {
    @holds_contact(other) == before.holds_contact(other)
      and @has_heard_from(other) == before.has_heard_from(other)
  }
}

// Whether this is an earlier table, with nothing done to it but any splits.
spec fn Table.is_split_of(self, before: Table<n, Address>) -> Bool {
  every i, each in @buckets {
    identical(each.stored, before.stored_once_split(@buckets.size, i))
      and identical(each.waiting, before.buckets[min(i, before.buckets.size - 1)].waiting)
  }
}

// What bucket `index` would store if the table were split into `count` buckets. Only the last
// split divides the contacts, since there's no need to go on once it has.
pub spec fn Table.stored_once_split(self, count: Int, index: Int) -> [Entry<n, Address>] {
  require index >= 0

  last = @buckets.size - 1
  if index < last { return @buckets[index].stored }
  crowd = @buckets[last].stored
  if count == @buckets.size {
    crowd
  } else if index == count - 1 {
    crowd.filter(entry => bits.shared(@own_id, entry.contact.id) > count - 2)
  } else if index == count - 2 {
    crowd.filter(entry => bits.shared(@own_id, entry.contact.id) <= count - 2)
  } else {
    []
  }
}

// No newcomer waits, or takes the place of another identifier, where a split could still make room.
// And each split was needed, since until the final one the newcomer was in a full last bucket.
pub spec fn Table.has_split_as_needed(
  self,
  before: Table<n, Address>,
  id: Id<n>,
  placement: Placement<n, Address>,
) -> Bool {
  found_no_room = match placement {
    :waiting(_) => true
    :replaced(stale) => stale.id != id
    :added | :known | :conflict(_) | :own_id => false
  }

  final_split = @buckets.size - 2
  (not found_no_room or @bucket_index(id) != @bucket_index(@own_id))
    and (@buckets.size == before.buckets.size
      or (@buckets.size > before.buckets.size
        and before.overflows_own_bucket(id)
        and bits.shared(@own_id, id) >= final_split
        and every entry in before.buckets[before.buckets.size - 1].stored {
          bits.shared(@own_id, entry.contact.id) >= final_split
        }))
}
