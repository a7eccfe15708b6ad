// Strangers can choose their identifiers, and so fill every bucket.
import kbuckets { Contact, Id, Table }
import random

// An identifier that has exactly `depth` leading zeros.
fn id_at<n>(depth: Int, edit rng: random.Rng) -> Id<n> {
  var id = [u8(0); n]
  id[depth / 8..].copy_from(rng.bytes(n - depth / 8))
  id[depth / 8] = (id[depth / 8] | 0x80) >> (depth % 8)
  id
}

fn distance<n>(a: Id<n>, b: Id<n>) -> List<u8> { List.filled_by(n, at => a[at] ^ b[at]) }

fn fill_every_bucket<n>() {
  var rng = random.new(1), table = Table<n, Int>.new([0; n])
  for depth in 0..8 * n {
    for address in 0..100 {
      table.seen(Contact { id: id_at<n>(depth, edit rng), address })
    }
  }

  // The last four bits have only 15 identifiers between them, and the bit before them has 16.
  expect table.buckets.map(bucket => bucket.stored.size) == List.filled(8 * n - 5, 20) + [16, 15]
  expect table.buckets.map(bucket => bucket.waiting.size) == List.filled(8 * n - 5, 5) + [0, 0]
  contacts = table.contacts()
  expect contacts.size == 20 * (8 * n - 5) + 31 and table.size() == contacts.size

  for depth in [0, 63, 64, 128, 8 * n - 6, 8 * n - 1] {
    target = id_at<n>(depth, edit rng)
    sorted = contacts.sorted_by(contact => distance(contact.id, target))
    for count in [20, 21, 1000, contacts.size] {
      expect table.nearest(target, count) == sorted[..count]
    }
  }

  for contact in contacts { expect table.remove(contact.id) == contact }
  expect table.size() == 5 * (8 * n - 5) and table.buckets.size == 8 * n - 3
}

// Every bucket is full, and so is every waiting list, of contacts that have answered.
test "a flood of mentions costs the largest table one waiting contact a bucket" {
  var rng = random.new(2), table = Table<32, Int>.new([0; 32])
  for depth in 0..256 {
    for _ in 0..100 {
      table.answered(Contact { id: id_at<32>(depth, edit rng), address: 0 })
    }
  }

  // The flood has new identifiers, and all the real ones at false addresses.
  before = table
  for depth, bucket in before.buckets {
    for address in 1..=100 {
      table.seen(Contact { id: id_at<32>(depth, edit rng), address })
    }

    for entry in bucket.stored { table.seen(Contact { ..entry.contact, address: 1 }) }
    for other in bucket.waiting { table.seen(Contact { ..other.contact, address: 1 }) }
  }

  expect table.contacts() == before.contacts() and table.size() == 5051
  for depth in 0..250 {
    waiting = before.buckets[depth].waiting
    expect waiting.size == 5
    expect table.buckets[depth].waiting.filter(other => other.has_answered) == waiting[1..]
  }
}

test "the largest table hands out every check and every refresh, in order" {
  var rng = random.new(3), table = Table<32, Int>.new([0; 32])
  for depth in 0..256 {
    for address in 0..100 {
      table.seen(Contact { id: id_at<32>(depth, edit rng), address })
    }
  }

  expect table.next_refresh([0xff; 32]) == table.own_id
  for depth in reverse 0..252 {
    var target = [u8(0); 32]
    target[depth / 8..].fill(0xff)
    target[depth / 8] >>= depth % 8
    expect table.next_refresh([0xff; 32]) == target
  }

  expect table.next_refresh([0xff; 32]) is none

  contacts = table.contacts().sorted_by(contact => contact.id[..])
  expect contacts.size == 5051 and table.nearest_good(table.own_id, 20) == []
  expect table.next_checks(1000) == contacts[..1000]
  table.set_time(10)
  expect table.next_checks(1 << 56) == contacts[1000..] + contacts[..1000]

  good = contacts.filter(contact => contact.address % 3 == 0)
  for contact in good { table.answered(contact) }
  for depth in [0, 128, 255] {
    target = id_at<32>(depth, edit rng)
    sorted = good.sorted_by(contact => distance(contact.id, target))
    for count in [20, 5051] {
      expect table.nearest_good(target, count) == sorted.first_items(count)
    }
  }
}

test "the largest table of 20-byte identifiers" { fill_every_bucket<20>() }
test "the largest table of 32-byte identifiers" { fill_every_bucket<32>() }
