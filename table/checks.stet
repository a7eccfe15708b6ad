// Handing out the contacts that are due for a check.
part of kbuckets

// Hands out up to `count` stored contacts whose due time has come, earliest first, with ties going
// to the nearest to own_id. Each is due again a pause later, in case its check is never reported.
pub fn Table.next_checks(edit self, count: Size) -> List<Contact<n, Address>> {
  claim identical(result, (old self).most_overdue(count).map(entry => entry.contact))
  claim @has_handed_out(old self, result)

  checks = @most_overdue(count).map(entry => entry.contact)
  for done, contact in checks {
    invariant @has_handed_out(old self, checks[..done])

    @buckets[@bucket_index(contact.id)].postpone(contact.id, i128(@now) + @limits.pause)
  }

  checks
}

// Whether this is an earlier table, except that these contacts are due a pause from now.
pub spec fn Table.has_handed_out(
  self,
  before: Table<n, Address>,
  checks: [Contact<n, Address>],
) -> Bool {
  @buckets.size == before.buckets.size and every i, each in before.buckets {
    identical(@buckets[i].waiting, each.waiting)
      and @buckets[i].stored.size == each.stored.size
      and every at, entry in each.stored {
        if is_among(entry.contact, checks) {
          identical(@buckets[i].stored[at], Entry { ..entry, due: @now + @limits.pause })
        } else {
          identical(@buckets[i].stored[at], entry)
        }
      }
  }
}

fn Table.most_overdue(self, count: Size) -> List<Entry<n, Address>> {
  claim result.size <= count, every entry in result { @stores(entry) and entry.due <= @now }
  claim every j in 0..result.size {
    every i in 0..j { is_checked_before(result[i], result[j], @own_id) }
  }

  // A contact that's due is only left out if the result is full of those who come before it.
  claim every each in @buckets {
    every entry in each.stored {
      is_among(entry, result)
        or entry.due > @now
        or (result.size == count and result.all(other => is_checked_before(other, entry, @own_id)))
    }
  }

  var due = @due_entries()
  due.sort_with((a, b) => is_checked_before(a, b, @own_id))

  prove every j in 0..due.size {
    every i in 0..j { is_checked_before(due[i], due[j], @own_id) }
  } by {
    bits.no_ties(due[i].contact.id, due[j].contact.id, @own_id)
  }

  due.truncate(count)
  due
}

fn Table.due_entries(self) -> List<Entry<n, Address>> {
  claim @are_due_entries(result, @buckets.size)

  var due = List<Entry<n, Address>>()
  for done, each in @buckets {
    invariant @are_due_entries(due, done)

    due.append(each.stored.filter(entry => entry.due <= @now))
  }

  due
}

// Whether these are all the entries that are due in the first `count` buckets, with none repeated.
spec fn Table.are_due_entries(self, entries: [Entry<n, Address>], count: Int) -> Bool {
  (every entry in entries {
    @stores(entry) and entry.due <= @now and @bucket_index(entry.contact.id) < count
  })
    and (every i, each in @buckets {
      every entry in each.stored { i >= count or entry.due > @now or is_among(entry, entries) }
    })
    and every i, a in entries {
      every j, b in entries { i == j or a.contact.id != b.contact.id }
    }
}

fn is_checked_before<n, Address: Owned + Copy + Equal>(
  a: Entry<n, Address>,
  b: Entry<n, Address>,
  own_id: Id<n>,
) -> Bool {
  claim result
    == (a.due < b.due
      or (a.due == b.due
        and bits.distance(a.contact.id, own_id) < bits.distance(b.contact.id, own_id)))

  if a.due == b.due { bits.is_closer(a.contact.id, b.contact.id, own_id) } else { a.due < b.due }
}
