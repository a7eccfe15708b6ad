// Choosing a bucket to refresh, and a target in it to look up.
part of kbuckets

// Returns an identifier to look up, for the bucket that has gone longest without a refresh of those
// that need one, or none if none does. That bucket has then had its refresh.
pub fn Table.next_refresh(edit self, random_id: Id<n>) -> Id<n>? {
  claim if result is some(target) {
    home = old @bucket_index(target)
    (old self).is_next_to_refresh(home) and @has_refreshed(old self, home)
  } else {
    identical(@buckets, old @buckets)
      and every i in 0..@buckets.size { not (old self).needs_refresh(i) }
  }

  claim if result is some(target) {
    if @bucket_index(target) == @bucket_index(@own_id) {
      target == @own_id
    } else {
      every bit in @bucket_index(target) + 1..8 * n {
        bits.bit_at(target, bit) == bits.bit_at(random_id, bit)
      }
    }
  }

  index = try @bucket_to_refresh()
  @buckets[index].record_refresh(@now)
  if index == @buckets.size - 1 { return @own_id }
  var target = copy random_id
  bits.branch_off(edit target, @own_id, index)
  target
}

fn Table.bucket_to_refresh(self) -> Size? {
  claim if result is some(index) { index < @buckets.size }
  claim if result is some(index) {
    @is_next_to_refresh(index)
  } else {
    every i in 0..@buckets.size { not @needs_refresh(i) }
  }

  // Made-up mentions can split off many buckets that are nearer than any real peer, so none past
  // this one is worth filling.
  nearest_good = @nearest_good_bucket() else -1

  // The nearest bucket is tried first, so that it wins a tie.
  var chosen: Size? = none, earliest = 0
  for i in reverse 0..@buckets.size {
    invariant if chosen is some(index) { i <= index < @buckets.size }
    invariant if chosen is some(index) {
      @needs_refresh(index) and @buckets[index].refreshed_at == earliest
    }

    invariant every other in i..@buckets.size {
      if @needs_refresh(other) {
        chosen is some(index)
          and @buckets[other].refreshed_at is some(then)
          and (earliest < then or (earliest == then and index >= other))
      }
    }

    each = @buckets[i]
    needs_refresh = not each.has_recent_refresh(@now, @limits)
      and (i == @buckets.size - 1 or (i <= nearest_good and each.is_short(@limits)))

    // This ties the code to the spec, once for all the invariants.
    prove needs_refresh == @needs_refresh(i)
    if not needs_refresh { continue }
    refreshed_at = each.refreshed_at else return i
    if chosen is none or refreshed_at < earliest {
      chosen = i
      earliest = refreshed_at
    }
  }

  chosen
}

// Whether this bucket has had no refresh for a refresh interval or more, and either covers own_id,
// or is short of good contacts without being nearer than all of the table's.
pub spec fn Table.needs_refresh(self, index: Size) -> Bool {
  require index < @buckets.size

  each = @buckets[index]
  is_short = each.stored.count(entry => entry.is_good(@limits)) < @limits.bucket_size
  (if each.refreshed_at is some(then) { @now >= then + @limits.refresh_interval } else { true })
    and (index == @bucket_index(@own_id) or (is_short and @stores_good_from(index)))
}

// Whether this bucket needs a refresh, and has gone longer without than any other that does, or as
// long as a farther one.
pub spec fn Table.is_next_to_refresh(self, index: Size) -> Bool {
  require index < @buckets.size

  // Never is earlier than any time.
  ours = @buckets[index].refreshed_at else -1
  @needs_refresh(index) and every i, each in @buckets {
    theirs = each.refreshed_at else -1
    not @needs_refresh(i) or ours < theirs or (ours == theirs and index >= i)
  }
}

// Whether this is an earlier table, except that one bucket has now had a refresh.
pub spec fn Table.has_refreshed(self, before: Table<n, Address>, index: Int) -> Bool {
  @buckets.size == before.buckets.size and every i, each in before.buckets {
    identical(@buckets[i].stored, each.stored)
      and identical(@buckets[i].waiting, each.waiting)
      and @buckets[i].refreshed_at == if i == index { @now } else { each.refreshed_at }
  }
}

// Whether each bucket's last refresh is as it was, except that those from a split have had none.
pub spec fn Table.has_kept_refreshes(self, before: Table<n, Address>) -> Bool {
  every i, each in @buckets {
    if i < before.buckets.size - 1 or @buckets.size == before.buckets.size {
      each.refreshed_at == before.buckets[i].refreshed_at
    } else {
      each.refreshed_at is none
    }
  }
}
