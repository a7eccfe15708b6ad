// Finding the stored contacts that are closest to a target.
part of kbuckets

// Returns the `count` stored contacts that are closest to the target by exclusive-or distance,
// nearest first, or all of them if there are fewer.
pub fn Table.nearest(self, target: Id<n>, count: Size) -> List<Contact<n, Address>> {
  claim result.size <= count and bucket.is_nearest_first(result, target)
  claim every contact in result { @stores_contact(contact) }

  // A stored contact is only left out if the result is full of closer ones.
  claim every each in @buckets {
    every entry in each.stored {
      is_among(entry.contact, result)
        or (result.size == count and bucket.are_all_closer(result, entry.contact.id, target))
    }
  }

  @look_up(target, count, only_good: false)
}

// Does the same as `nearest` among good contacts alone, which are the ones to give to other peers.
// A good contact isn't stale, and was stored by its answer or has answered since it was stored.
pub fn Table.nearest_good(self, target: Id<n>, count: Size) -> List<Contact<n, Address>> {
  claim result.size <= count and bucket.is_nearest_first(result, target)
  claim every contact in result {
    @buckets[@bucket_index(contact.id)].can_return(contact, only_good: true, @limits)
  }

  // A good contact is only left out if the result is full of closer ones.
  claim every each in @buckets {
    every entry in each.stored {
      is_among(entry.contact, result)
        or not entry.is_good(@limits)
        or (result.size == count and bucket.are_all_closer(result, entry.contact.id, target))
    }
  }

  @look_up(target, count, only_good: true)
}

fn Table.look_up(self, target: Id<n>, count: Size, only_good: Bool) -> List<Contact<n, Address>> {
  claim @has_found(result, target, count, only_good, 2 * @buckets.size)

  // Bucket i's contacts first differ from those of all later buckets in bit i, where the later ones
  // match own_id. So bucket i is wholly nearer than them if the target differs from own_id in that
  // bit, and wholly farther if not. That orders the buckets, and only those needed are sorted.
  var found = List<Contact<n, Address>>()
  last = @buckets.size - 1
  for i in 0..@buckets.size {
    invariant @has_found(found, target, count, only_good, i)

    if found.size >= count { return found }
    if i == last or bits.differ_at(@own_id, target, i) {
      @add_nearest(edit found, i, target, count, only_good)
    }
  }

  for i in reverse 0..last {
    invariant @has_found(found, target, count, only_good, 2 * last - i + 1)

    if found.size >= count { return found }
    if not bits.differ_at(@own_id, target, i) {
      @add_nearest(edit found, i, target, count, only_good)
    }
  }

  found
}

fn Table.add_nearest(
  self,
  edit found: List<Contact<n, Address>>,
  index: Size,
  target: Id<n>,
  count: Size,
  only_good: Bool,
) {
  require index < @buckets.size, found.size <= count
  proved require @has_found(found, target, count, only_good, @turn(index, target))

  claim @has_found(found, target, count, only_good, @turn(index, target) + 1)

  more = @buckets[index].nearest(target, count - found.size, only_good, @limits)
  proof joining_keeps_order(self, found, more, index, target, count, only_good)
  found.append(more)
}
