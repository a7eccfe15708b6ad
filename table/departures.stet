// Failures and removals.
part of kbuckets

// Reports a contact that didn't answer a request. The address has to match too, so that a request
// to a false address doesn't count against the identifier's real holder. Once the table has been
// told a time, a stored contact's failures only count if they're a pause apart. At the failure
// limit its place goes to the next in line. If nobody waits it stays, unless it's hearsay and the
// table stores a good contact.
pub fn Table.failed(edit self, contact: Contact<n, Address>) -> ignorable Setback<n, Address> {
  spec home = old @bucket_index(contact.id)
  spec before = (old @buckets)[home]

  // Nobody else is affected, and one call counts as one failure unless it's too soon.
  claim @buckets.size == old @buckets.size
  claim every entry: Entry<n, Address> {
    if (old self).stores(entry) and entry.contact != contact { @stores(entry) }
  }

  claim every entry: Entry<n, Address> {
    if (old self).stores(entry) and entry.contact == contact {
      if @is_too_soon(entry) {
        result == :too_soon and identical(@buckets, old @buckets)
      } else if entry.failures + 1 < @limits.failure_limit {
        result == :retry and @stores(Entry {
          ..entry,
          failures: entry.failures + 1,
          failed_at: @now,
          due: @now + @limits.pause,
        })
      }
    }
  }

  claim @knows_time or result != :too_soon

  // With nobody waiting, our own outage costs us no contact that has answered, and while nobody is
  // good it costs us none at all.
  claim every entry in before.stored {
    if before.waiting.size == 0 and not (entry.is_hearsay() and (old self).stores_good_from(0)) {
      @stores_contact(entry.contact)
    }
  }

  // Nobody becomes stored but the next in line, in place of one that's at the limit.
  claim every other: Contact<n, Address> {
    if @stores_contact(other) and not (old self).stores_contact(other) {
      identical(result, :replaced_by(other))
        and identical(bucket.next_in_line(before.waiting)?.contact, other)
        and before.stored.any(
          entry => entry.contact == contact and entry.failures + 1 >= @limits.failure_limit
        )
    }
  }

  claim @has_kept_answers(old self, answerer: none)
  claim @has_only_changed(old self, home)
  claim (old self).is_failure_settled(contact, after: @buckets[home], result)

  index = @bucket_index(contact.id)
  if @buckets[index].waiting.find_where(other => other.contact == contact) is some(at) {
    @buckets[index].drop_waiting(at)
    return :dropped
  }

  at = @buckets[index].stored.find_where(entry => entry.contact == contact) else return :unknown
  entry = @buckets[index].stored[at]
  if @knows_time and entry.failures > 0 and @now - entry.failed_at < @limits.pause {
    return :too_soon
  }

  reaches_limit = entry.failures >= @limits.failure_limit - 1
  if reaches_limit and not @buckets[index].waiting.is_empty() {
    return :replaced_by(@buckets[index].promote_next(at, @now))
  }

  // If nobody is good we may be offline, and hearsay may be our only way into the network.
  if reaches_limit and entry.is_hearsay() and @nearest_good_bucket() is not none {
    @buckets[index].drop_stored(at)
    return :dropped
  }

  // Anyone else stays even at the limit, or losing our own connection would empty the table.
  @buckets[index].count_failure(at, @now, @limits)
  if reaches_limit { :stale } else { :retry }
}

// All that a failure in this table does to the contact's bucket, and what the caller is told.
pub spec fn Table.is_failure_settled(
  self,
  contact: Contact<n, Address>,
  after: Bucket<n, Address>,
  setback: Setback<n, Address>,
) -> Bool {
  before = @buckets[@bucket_index(contact.id)]
  if before.stored.find_where(entry => entry.contact == contact) is some(at) {
    entry = before.stored[at]
    is_stale = entry.failures + 1 >= @limits.failure_limit
    if @is_too_soon(entry) {
      setback == :too_soon and identical(after, before)
    } else if is_stale and bucket.next_in_line(before.waiting) is some(successor) {
      identical(setback, :replaced_by(successor.contact))
        and bucket.is_promoted(before, after, at, successor, @now)
    } else if is_stale and entry.is_hearsay() and @stores_good_from(0) {
      setback == :dropped
        and identical(after.stored, before.stored.without(at))
        and identical(after.waiting, before.waiting)
    } else {
      setback == (if is_stale { :stale } else { :retry })
        and bucket.is_failure_counted(before, after, at, @now, @limits)
    }
  } else if before.waiting.find_where(other => other.contact == contact) is some(at) {
    setback == :dropped
      and identical(after.stored, before.stored)
      and identical(after.waiting, before.waiting.without(at))
  } else {
    setback == :unknown and identical(after, before)
  }
}

// Whether a stored contact's failure wouldn't count now.
pub spec fn Table.is_too_soon(self, entry: Entry<n, Address>) -> Bool {
  @knows_time and entry.failures != 0 and @now < entry.failed_at + @limits.pause
}

// Forgets a stored or waiting contact at once and returns it, as for a peer that has left or is
// banned. The place that it frees goes to the newest waiting contact that has answered, or else to
// the newest of all.
pub fn Table.remove(edit self, id: Id<n>) -> ignorable Contact<n, Address>? {
  spec home = old @bucket_index(id)
  spec before = (old @buckets)[home]

  claim @buckets.size == old @buckets.size, every each in @buckets { not each.holds(id) }
  claim every entry: Entry<n, Address> {
    if (old self).stores(entry) and entry.contact.id != id { @stores(entry) }
  }

  // Nobody becomes stored but the next in line, in place of a stored one.
  claim every other: Contact<n, Address> {
    if @stores_contact(other) and not (old self).stores_contact(other) {
      identical(bucket.next_in_line(before.waiting)?.contact, other) and (old self).has(id)
    }
  }

  claim every entry: Entry<n, Address> {
    if @stores(entry) and not (old self).stores(entry) {
      result is some(removed) and (old self).may_succeed(entry, removed)
    }
  }

  claim every other: Contact<n, Address> {
    @holds_contact(other) == ((old self).holds_contact(other) and other.id != id)
  }

  claim if result is some(removed) { removed.id == id and (old self).holds_contact(removed) }
  claim @has_kept_answers(old self, answerer: none)
  claim @has_only_changed(old self, home)
  claim bucket.is_removed(before, @buckets[home], id, @now, result)

  @buckets[@bucket_index(id)].remove(id, @now, @limits)
}

// Whether this is the entry that a waiting contact would have, in the place of a stored one.
pub spec fn Table.may_succeed(self, entry: Entry<n, Address>, stored: Contact<n, Address>) -> Bool {
  @stores_contact(stored)
    and @buckets[@bucket_index(stored.id)].waiting.any(
      other => identical(entry, other.promoted(@now))
    )
}
