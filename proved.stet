// This file is only here for its proofs, and the package's users can't import it.
import ./kbuckets { Contact, Entry, Id, Limits, Table, Time }

type Peer<n> = Contact<n, Text>

pub type Report<n> =
  | seen(Peer<n>)
  | answered(Peer<n>)
  | failed(Peer<n>)
  | remove(Id<n>)
  | set_time(Time)
  | next_checks(Size)
  | next_refresh(Id<n>)

// Counts a contact's failures since it last answered.
spec fn silence<n>(contact: Peer<n>, reports: [Report<n>]) -> Int {
  claim result >= 0

  last = reports.last() else return 0
  before = silence(contact, reports[..reports.size - 1])
  if last == :answered(contact) {
    0
  } else if last == :failed(contact) {
    before + 1
  } else {
    before
  }
}

spec fn entry_of<n>(table: Table<n, Text>, contact: Peer<n>) -> Entry<n, Text>? {
  claim if result is some(entry) { table.stores(entry) and entry.contact == contact }
  claim if result is some(entry) { table.has_heard_from(contact) == not entry.is_hearsay() }
  claim every entry: Entry<n, Text> {
    if table.stores(entry) and entry.contact == contact { result == entry }
  }

  stored = table.buckets[table.bucket_index(contact.id)].stored
  stored[try stored.find_where(entry => entry.contact == contact)]
}

// Whether this report is a restart at the address of a contact that's hearsay.
spec fn disproves<n>(table: Table<n, Text>, report: Report<n>, contact: Peer<n>) -> Bool {
  table.limits.one_per_address
    and not table.has_heard_from(contact)
    and report is :answered(peer)
    and peer.address == contact.address
    and peer.id != contact.id
}

fn apply_report<n>(edit table: Table<n, Text>, report: Report<n>, contact: Peer<n>) {
  spec before = entry_of(old table, contact)

  // Telling the time, and asking for checks or refreshes, moves nobody and counts no failure.
  claim if report is :set_time(_) | :next_checks(_) | :next_refresh(_) {
    table.buckets.size == (old table).buckets.size and every i, each in (old table).buckets {
      table.buckets[i].waiting == each.waiting
        and table.buckets[i].stored.size == each.stored.size
        and every at, entry in table.buckets[i].stored {
          entry.contact == each.stored[at].contact and entry.failures == each.stored[at].failures
        }
    }
  }

  claim if table.limits.one_per_address and (old table).has_distinct_addresses() {
    table.has_distinct_addresses()
  }

  // A contact only stops being hearsay by its own answer, and never becomes hearsay again while
  // it's in the table.
  claim if table.has_heard_from(contact) {
    (old table).has_heard_from(contact) or report == :answered(contact)
  }

  claim if (old table).has_heard_from(contact) and table.holds_contact(contact) {
    table.has_heard_from(contact)
  }

  // The rest say what a call can do to any one contact, for the proofs about runs of calls.
  claim table.limits == (old table).limits
  claim if before is some(entry) and entry_of(table, contact) is none {
    report == :remove(contact.id)
      or entry.failures + Int(report == :failed(contact)) >= table.limits.failure_limit
      or disproves(old table, report, contact)
  }

  claim if before is some(entry) and entry_of(table, contact) is some(after) {
    after.failures
      <= if report == :answered(contact) {
        0
      } else {
        entry.failures + Int(report == :failed(contact))
      }
  }

  claim table.now >= (old table).now and (table.knows_time or not (old table).knows_time)
  claim if (old table).knows_time
      and entry_of(table, contact) is some(after)
      and after.failures != 0 {
    before is some(entry)
      and ((after.failures == entry.failures and after.failed_at == entry.failed_at)
        or (after.failures <= entry.failures + 1
          and after.failed_at == table.now
          and (entry.failures == 0 or table.now >= entry.failed_at + table.limits.pause)))
  }

  claim if entry_of(table, contact)?.has_answered == true {
    before?.has_answered == true or report == :answered(contact)
  }

  claim if table.holds_contact(contact) {
    (old table).holds_contact(contact) or report == :seen(contact) or report == :answered(contact)
  }

  match report {
    :seen(peer) => table.seen(peer)
    :answered(peer) => table.answered(peer)
    :failed(peer) => table.failed(peer)
    :remove(id) => table.remove(id)
    :set_time(now) => table.set_time(now)
    :next_checks(count) => _ = table.next_checks(count)
    :next_refresh(random_id) => _ = table.next_refresh(random_id)
  }
}

fn apply_reports<n>(edit table: Table<n, Text>, contact: Peer<n>, reports: [Report<n>]) {
  // Whatever is reported, of however many newcomers, a stored contact that answers again before it
  // reaches the failure limit keeps its place and its address. Only the user can remove it or, if
  // it's hearsay, a restart at its address.
  spec keeps_answering = entry_of(old table, contact)?.failures == 0
    and not reports.any(report => disproves(old table, report, contact))
    and not reports.has(:remove(contact.id))
    and every done in 0..=reports.size {
      silence(contact, reports[..done]) < old table.limits.failure_limit
    }

  claim if keeps_answering { table.get(contact.id) == contact }

  // A contact only gets in by being seen or by answering, at that address. So the table makes
  // nobody up, and one that was removed or replaced doesn't come back by itself.
  spec stays_away = not (old table).holds_contact(contact)
    and not reports.has(:seen(contact))
    and not reports.has(:answered(contact))

  claim if stays_away { not table.holds_contact(contact) }

  // Nobody can get a contact passed on to other peers without its answering, at that address.
  spec stays_silent =
    entry_of(old table, contact)?.has_answered != true and not reports.has(:answered(contact))

  claim if stays_silent {
    every target: Id<n> {
      every count: Size { not table.nearest_good(target, count).has(contact) }
    }
  }

  for done, report in reports {
    invariant if keeps_answering {
      entry_of(table, contact) is some(entry)
        and entry.failures <= silence(contact, reports[..done])
        and (table.has_heard_from(contact) or not (old table).has_heard_from(contact))
    }

    invariant if stays_away { not table.holds_contact(contact) }
    invariant if stays_silent { entry_of(table, contact)?.has_answered != true }

    apply_report(edit table, report, contact)
  }
}

fn apply_burst<n>(edit table: Table<n, Text>, contact: Peer<n>, reports: [Report<n>]) {
  spec start = (old table).now
  spec limits = (old table).limits
  spec starts_clean = (old table).knows_time
    and entry_of(old table, contact)?.failures == 0
    and not reports.any(report => disproves(old table, report, contact))
  spec safe_until = start + (limits.failure_limit - 1) * limits.pause

  // Whatever is reported, a contact with no failures takes that long to become stale. Until then
  // only the user can remove it or, if it's hearsay, a restart at its address.
  claim if starts_clean and table.now < safe_until {
    if entry_of(table, contact) is some(entry) {
      entry.failures < limits.failure_limit
    } else {
      reports.has(:remove(contact.id))
    }
  }

  for report in reports {
    invariant table.limits == limits and table.now >= start
    invariant if starts_clean { table.knows_time }
    invariant if starts_clean and entry_of(table, contact) is some(entry) and entry.failures != 0 {
      start + (entry.failures - 1) * limits.pause <= entry.failed_at <= table.now
    }

    invariant if starts_clean and table.now < safe_until and not reports.has(:remove(contact.id)) {
      entry_of(table, contact) is not none
        and (table.has_heard_from(contact) or not (old table).has_heard_from(contact))
    }

    apply_report(edit table, report, contact)
  }
}

fn table_after<n>(
  own_id: Id<n>,
  limits: Limits,
  reports: [Report<n>],
  contact: Peer<n>,
) -> Table<n, Text> {
  // With one per address, whatever is reported, nobody shares a stored or waiting contact's
  // address.
  claim if limits.one_per_address and result.holds_contact(contact) {
    every each in result.buckets {
      (every entry in each.stored {
        entry.contact == contact or entry.contact.address != contact.address
      })
        and every other in each.waiting {
          other.contact == contact or other.contact.address != contact.address
        }
    }
  }

  var table = Table<n, Text>.new(own_id, limits)
  for report in reports {
    invariant if limits.one_per_address { table.has_distinct_addresses() }

    apply_report(edit table, report, contact)
  }

  table
}

// Asking again at the same time doesn't check a contact twice.
fn check_twice<n>(
  edit table: Table<n, Text>,
  count: Size,
  more: Size,
) -> (List<Peer<n>>, List<Peer<n>>) {
  claim every contact in result.1 { not result.0.has(contact) }

  first = table.next_checks(count)
  (first, table.next_checks(more))
}

// Nor does it refresh the same bucket.
fn refresh_twice<n>(edit table: Table<n, Text>, a: Id<n>, b: Id<n>) -> (Id<n>?, Id<n>?) {
  claim if result.0 is some(first) and result.1 is some(second) {
    table.bucket_index(first) != table.bucket_index(second)
  }

  target = table.next_refresh(a)
  (target, table.next_refresh(b))
}

fn apply_mentions<n>(edit table: Table<n, Text>, mentions: [Peer<n>]) {
  // No run of mentions removes a stored contact or changes its address, even if it's stale.
  claim every entry: Entry<n, Text> {
    if (old table).stores(entry) { table.stores(entry) }
  }

  // Of any two that wait at a bucket and have answered, at least one stays, at its address.
  claim every i, before in (old table).buckets {
    every a in before.waiting {
      every b in before.waiting {
        if a.has_answered and b.has_answered and a != b {
          table.buckets[i].waiting.has(a) or table.buckets[i].waiting.has(b)
        }
      }
    }
  }

  // Any that has answered and still waits is at the address that it had before.
  claim every i, each in table.buckets {
    every candidate in each.waiting {
      if candidate.has_answered {
        i < (old table).buckets.size and (old table).buckets[i].waiting.has(candidate)
      }
    }
  }

  // The one that goes can only be the oldest of a full list, all of whom had answered.
  claim table.has_spared_answered(old table)

  for peer in mentions {
    invariant table.limits == (old table).limits and table.has_spared_answered(old table)

    table.seen(peer)
  }
}

// Generic code is only proved for the sizes that it's called with, and a call in a claim doesn't
// count. So these call everything that the package offers, with the usual two.
pub fn at_20_bytes(
  contact: Peer<20>,
  own_id: Id<20>,
  limits: Limits,
  reports: [Report<20>],
  message: [u8],
) {
  call_everything(contact, own_id, limits, reports, message)
}

pub fn at_32_bytes(
  contact: Peer<32>,
  own_id: Id<32>,
  limits: Limits,
  reports: [Report<32>],
  message: [u8],
) {
  call_everything(contact, own_id, limits, reports, message)
}

fn call_everything<n>(
  contact: Peer<n>,
  own_id: Id<n>,
  limits: Limits,
  reports: [Report<n>],
  message: [u8],
) {
  var table = table_after(own_id, limits, reports, contact)
  table.answered(contact)
  apply_reports(edit table, contact, reports)
  apply_burst(edit table, contact, reports)
  apply_mentions(edit table, [contact])

  id = kbuckets.id_from_bytes<n>(message) else return
  _ = table.nearest(id, table.size())
  _ = table.nearest_good(id, table.size())
  _ = check_twice(edit table, 1, 1)
  _ = refresh_twice(edit table, id, id)
  _ = table.contacts()
  _ = table.get(id)
  _ = table.has(id)
  _ = table.bucket_index(id)
  _ = kbuckets.shared_bits(own_id, id)
  _ = kbuckets.is_closer(own_id, contact.id, id)
}

// An importer with a claim of its own proves the package's again, for its own address type. So they
// mustn't assume anything of `==`. This one can be any relation at all: an address needn't equal
// itself, as with a NaN, and equal ones needn't be identical, as with a Set or an ignored field.
pub type OddAddress { name: Int, equal_to: List<Int>, latency: F64, ports: Set<Int> }

OddAddress is Equal {
  fn equals(self, other: OddAddress) -> Bool { @equal_to.has(other.name) }
}

pub fn with_odd_addresses(contact: Contact<20, OddAddress>, own_id: Id<20>, limits: Limits) {
  var table = Table<20, OddAddress>.new(own_id, limits)
  table.set_time(1)
  table.seen(contact)
  table.answered(contact)
  table.failed(contact)
  table.remove(contact.id)
  _ = table.nearest(contact.id, table.size())
  _ = table.nearest_good(contact.id, table.size())
  _ = table.next_checks(1)
  _ = table.next_refresh(contact.id)
  _ = table.contacts()
  _ = table.get(contact.id)
  _ = table.has(contact.id)
}
