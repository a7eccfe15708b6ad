// One bucket's share of a lookup.
part of bucket

// Returns up to `count` of this bucket's contacts, or of its good ones, nearest first.
internal fn Bucket.nearest(
  self,
  target: Id<n>,
  count: Size,
  only_good: Bool,
  limits: Limits,
) -> List<Contact<n, Address>> {
  claim result.size <= count and is_nearest_first(result, target)
  claim every contact in result { @can_return(contact, only_good, limits) }
  claim every entry in @stored {
    is_among(entry.contact, result)
      or (only_good and not entry.is_good(limits))
      or (result.size == count and are_all_closer(result, entry.contact.id, target))
  }

  var contacts = if only_good {
    @stored.filter_map(entry => if entry.is_good(limits) { entry.contact } else { none })
  } else {
    @stored.map(entry => entry.contact)
  }

  contacts.sort_with((a, b) => bits.is_closer(a.id, b.id, target))

  prove every j in 0..contacts.size {
    every i in 0..j {
      bits.distance(contacts[i].id, target) != bits.distance(contacts[j].id, target)
    }
  } by {
    bits.no_ties(contacts[i].id, contacts[j].id, target)
  }

  contacts.truncate(count)
  contacts
}

// Whether a lookup may return this contact.
pub spec fn Bucket.can_return(
  self,
  contact: Contact<n, Address>,
  only_good: Bool,
  limits: Limits,
) -> Bool {
  @stored.any(
    entry => identical(entry.contact, contact) and (not only_good or entry.is_good(limits))
  )
}

// Each contact is strictly closer to the target than the next, so none is repeated.
pub spec fn is_nearest_first<n, Address: Owned + Copy + Equal>(
  contacts: [Contact<n, Address>],
  target: Id<n>,
) -> Bool {
  every j in 0..contacts.size {
    every i in 0..j {
      bits.distance(contacts[i].id, target) < bits.distance(contacts[j].id, target)
    }
  }
}

pub spec fn are_all_closer<n, Address: Owned + Copy + Equal>(
  contacts: [Contact<n, Address>],
  than: Id<n>,
  target: Id<n>,
) -> Bool {
  every contact in contacts {
    bits.distance(contact.id, target) < bits.distance(than, target)
  }
}
