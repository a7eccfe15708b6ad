// Why a lookup can sort one bucket at a time.
part of kbuckets

// A lookup goes down the buckets and back up. This is the step at which it takes bucket `index`.
spec fn Table.turn(self, index: Int, target: Id<n>) -> Int {
  last = @buckets.size - 1
  if 0 <= index < last and bits.bit_at(@own_id, index) == bits.bit_at(target, index) {
    2 * last - index
  } else {
    index
  }
}

// Whether `found` is the answer so far, once the buckets before this turn have been taken.
spec fn Table.has_found(
  self,
  found: [Contact<n, Address>],
  target: Id<n>,
  count: Int,
  only_good: Bool,
  turn: Int,
) -> Bool {
  found.size <= count
    and bucket.is_nearest_first(found, target)
    and (every contact in found {
      home = @bucket_index(contact.id)
      @buckets[home].can_return(contact, only_good, @limits) and @turn(home, target) < turn
    })
    and every i, each in @buckets {
      every entry in each.stored {
        is_among(entry.contact, found)
          or (only_good and not entry.is_good(@limits))
          or (bucket.are_all_closer(found, entry.contact.id, target)
            and (found.size == count or @turn(i, target) >= turn))
      }
    }
}

proof fn earlier_turn_is_closer<n, Address: Owned + Copy + Equal>(
  table: Table<n, Address>,
  a: Id<n>,
  b: Id<n>,
  target: Id<n>,
) {
  claim if table.turn(table.bucket_index(a), target) < table.turn(table.bucket_index(b), target) {
    bits.distance(a, target) < bits.distance(b, target)
  }

  if table.bucket_index(a) < table.bucket_index(b) {
    bits.one_bit_decides(table.own_id, a, b, target)
  }

  if table.bucket_index(b) < table.bucket_index(a) {
    bits.one_bit_decides(table.own_id, b, a, target)
  }
}

proof fn joining_keeps_order<n, Address: Owned + Copy + Equal>(
  table: Table<n, Address>,
  found: [Contact<n, Address>],
  more: [Contact<n, Address>],
  index: Int,
  target: Id<n>,
  count: Int,
  only_good: Bool,
) {
  require 0 <= index < table.buckets.size
  require table.has_found(found, target, count, only_good, table.turn(index, target))
  require more.size <= count - found.size, bucket.is_nearest_first(more, target)
  require every contact in more {
    table.buckets[index].can_return(contact, only_good, table.limits)
  }

  require every entry in table.buckets[index].stored {
    is_among(entry.contact, more)
      or (only_good and not entry.is_good(table.limits))
      or (more.size == count - found.size and bucket.are_all_closer(more, entry.contact.id, target))
  }

  claim table.has_found(found + more, target, count, only_good, table.turn(index, target) + 1)

  prove every contact in more {
    table.bucket_index(contact.id) == index and table.stores_contact(contact)
  }

  // What was found before is closer than what's added, and that is closer than any later bucket.
  prove every a in found {
    every b in more { bits.distance(a.id, target) < bits.distance(b.id, target) }
  }

  prove every i, each in table.buckets {
    every entry in each.stored {
      every a in more {
        if table.turn(i, target) > table.turn(index, target) {
          bits.distance(a.id, target) < bits.distance(entry.contact.id, target)
        }
      }
    }
  } by {
    earlier_turn_is_closer(table, a.id, entry.contact.id, target)
  }
}
