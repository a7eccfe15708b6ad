// Strangers can choose their identifiers, and so fill every bucket.
import kbuckets { Contact, Id, Limits, Table }
import random

// An identifier that has exactly `depth` leading zeros.
fn id_at<n>(depth: Int, edit rng: random.Rng) -> Id<n> {
  var id = [u8(0); n]
  id[depth / 8..].copy_from(rng.bytes(n - depth / 8))
  id[depth / 8] = (id[depth / 8] | 0x80) >> (depth % 8)
  id
}

fn distance<n>(a: Id<n>, b: Id<n>) -> List<u8> { List.filled_by(n, at => a[at] ^ b[at]) }

type Report = mention | answer

fn report<n>(edit table: Table<n, Int>, kind: Report, contact: Contact<n, Int>) {
  match kind {
    :mention => table.seen(contact)
    :answer => table.answered(contact)
  }
}

// Reports `per_depth` contacts at each depth, farthest first. The ith of all is at `address_of(i)`.
fn fill<n>(
  edit table: Table<n, Int>,
  edit rng: random.Rng,
  kind: Report,
  per_depth: Int,
  address_of: fn(Int) -> Int,
) {
  for i in 0..8 * n * per_depth {
    id = id_at<n>(i / per_depth, edit rng)
    report(edit table, kind, Contact { id, address: address_of(i) })
  }
}

fn fill_search_and_remove<n>() {
  var rng = random.new(1), table = Table<n, Int>.new([0; n])
  fill(edit table, edit rng, :mention, per_depth: 100, i => i % 100)

  // The last four bits have only 15 identifiers between them, and the bit before them has 16.
  expect table.buckets.map(bucket => bucket.stored.size) == List.filled(8 * n - 5, 20) + [16, 15]
  expect table.buckets.map(bucket => bucket.waiting.size) == List.filled(8 * n - 5, 5) + [0, 0]
  contacts = table.contacts()
  expect contacts.size == 20 * (8 * n - 5) + 31 and table.size() == contacts.size

  for depth in [0, 63, 64, 128, 8 * n - 6, 8 * n - 1] {
    target = id_at<n>(depth, edit rng)
    sorted = contacts.sorted_by(contact => distance(contact.id, target))
    for count in [20, 21, 1000, contacts.size] {
      expect table.nearest(target, count) == sorted[..count]
    }
  }

  for contact in contacts { expect table.remove(contact.id) == contact }
  expect table.size() == 5 * (8 * n - 5) and table.buckets.size == 8 * n - 3
}

test "the largest table of 20-byte identifiers" { fill_search_and_remove<20>() }
test "the largest table of 32-byte identifiers" { fill_search_and_remove<32>() }

// Every bucket is full, and so is every waiting list, of contacts that have answered.
test "a flood of mentions costs the largest table one waiting contact a bucket" {
  var rng = random.new(2), table = Table<32, Int>.new([0; 32])
  fill(edit table, edit rng, :answer, per_depth: 100, _ => 0)

  // The flood has new identifiers, and all the real ones at false addresses.
  before = table
  for depth, bucket in before.buckets {
    for address in 1..=100 {
      table.seen(Contact { id: id_at<32>(depth, edit rng), address })
    }

    for entry in bucket.stored { table.seen(Contact { ..entry.contact, address: 1 }) }
    for other in bucket.waiting { table.seen(Contact { ..other.contact, address: 1 }) }
  }

  expect table.contacts() == before.contacts() and table.size() == 5051
  for depth in 0..250 {
    waiting = before.buckets[depth].waiting
    expect waiting.size == 5
    expect table.buckets[depth].waiting.filter(other => other.has_answered) == waiting[1..]
  }
}

test "the largest table hands out every check and every refresh, in order" {
  var rng = random.new(3), table = Table<32, Int>.new([0; 32])
  fill(edit table, edit rng, :mention, per_depth: 100, i => i % 100)

  expect table.next_refresh([0xff; 32]) == table.own_id
  expect table.next_refresh([0xff; 32]) is none

  contacts = table.contacts().sorted_by(contact => contact.id[..])
  expect contacts.size == 5051 and table.nearest_good(table.own_id, 20) == []
  expect table.next_checks(1000) == contacts[..1000]
  table.set_time(10)
  expect table.next_checks(1 << 56) == contacts[1000..] + contacts[..1000]

  good = contacts.filter(contact => contact.address % 3 == 0)
  for contact in good { table.answered(contact) }
  for depth in reverse 0..252 {
    var target = [u8(0); 32]
    target[depth / 8..].fill(0xff)
    target[depth / 8] >>= depth % 8
    expect table.next_refresh([0xff; 32]) == target
  }

  expect table.next_refresh([0xff; 32]) is none

  for depth in [0, 128, 255] {
    target = id_at<32>(depth, edit rng)
    sorted = good.sorted_by(contact => distance(contact.id, target))
    for count in [20, 5051] {
      expect table.nearest_good(target, count) == sorted.first_items(count)
    }
  }
}

test "the largest table keeps all its hearsay while nobody is good, and then forgets it" {
  var rng = random.new(7), table = Table<32, Int>.new([0; 32], Limits { failure_limit: 1 })
  fill(edit table, edit rng, :mention, per_depth: 100, i => i)

  // The first round gives each waiting contact a place.
  for contact in table.contacts() { table.failed(contact) }
  contacts = table.contacts()
  expect contacts.size == 5051
  for contact in contacts { expect table.failed(contact) == :stale }

  table.answered(contacts[0])
  for contact in contacts[1..] { expect table.failed(contact) == :dropped }
  expect table.contacts() == contacts[..1]
  expect List.filled_by(3, _ => table.next_refresh([0xff; 32])) == [[0; 32], [0xff; 32], none]
}

test "one address with made-up identifiers gets one place" {
  var rng = random.new(4), table = Table<32, Int>.new([0; 32], Limits { one_per_address: true })
  for address in 1..=100 {
    table.answered(Contact { id: id_at<32>(address % 5, edit rng), address })
  }

  real = table.contacts()
  kind = each(Report.all)
  starts_near = each(false, true)
  for step in 0..256 {
    depth = if starts_near { 255 - step } else { step }
    for _ in 0..20 {
      made_up = Contact { id: id_at<32>(depth, edit rng), address: 0 }
      report(edit table, kind, made_up)
    }
  }

  // The far buckets are full, and a mention that waits at one holds the address against the rest.
  waiting = Int(kind is :mention and not starts_near)
  expect table.size() == 101 - waiting and table.contacts()[..100] == real
  expect table.buckets.sum(bucket => bucket.waiting.size) == waiting
}

test "the largest table finds the holder of each address, and lets each peer restart" {
  limits = Limits { failure_limit: 1, one_per_address: true }
  var rng = random.new(5), table = Table<32, Int>.new([0; 32], limits)
  fill(edit table, edit rng, :answer, per_depth: 30, i => i)

  // These buckets have so many identifiers that a random one is new.
  before = table
  for depth, bucket in before.buckets[..200] {
    expect bucket.stored.size == 20 and bucket.waiting.size == 5
    for other in bucket.waiting {
      restarted = Contact { ..other.contact, id: id_at<32>(depth, edit rng) }
      expect table.seen(restarted) == :conflict(other.contact)
      expect table.failed(other.contact) == :dropped
    }

    for entry in bucket.stored {
      restarted = Contact { ..entry.contact, id: id_at<32>(depth, edit rng) }
      expect table.answered(restarted) == :conflict(entry.contact)
      expect table.failed(entry.contact) == :stale
      expect table.answered(restarted) == :replaced(entry.contact)
    }
  }

  expect table.contacts().map(it => it.address) == before.contacts().map(it => it.address)
}

test "real peers take their addresses back from the largest table of hearsay" {
  var rng = random.new(6), table = Table<32, Int>.new([0; 32], Limits { one_per_address: true })
  fill(edit table, edit rng, :mention, per_depth: 30, i => i)

  // These buckets have so many identifiers that a random one is new.
  before = table
  for depth, bucket in before.buckets[..200] {
    for entry in bucket.stored {
      real = Contact { ..entry.contact, id: id_at<32>(depth, edit rng) }
      expect table.answered(real) == :replaced(entry.contact)
    }

    expect table.buckets[depth].waiting == bucket.waiting
  }

  expect table.nearest_good(table.own_id, 5051).size == 4000
}
