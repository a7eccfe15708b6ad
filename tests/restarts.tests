// With one per address, an answer can take an address from a holder with another identifier.
import kbuckets { Limits, Table }
import random
import ./helpers {
  Few, Peer, entry_of, fail_at, make_stale, peer, stored_ids, usual_limits, usual_table,
  waiting_ids,
}

test "a peer that restarts gets in once its old identifier has failed its checks" {
  var table = usual_table()
  former = peer(0x02, "D")
  table.answered(former)
  for now in [0, 10, 20] {
    expect table.answered(peer(0x40, "D")) == :conflict(former)
    fail_at(edit table, now, former)
  }

  expect table.answered(peer(0x40, "D")) == :replaced(former)
  expect stored_ids(table) == [[0x80, 0xc0], [0x01, 0x40]]
  expect entry_of(table, peer(0x40, "D")).is_good(table.limits)
}

test "only an answer replaces a stale holder" {
  var table = usual_table()
  make_stale(edit table, peer(0x80, "A"))
  expect table.seen(peer(0x90, "A")) == :conflict(peer(0x80, "A"))
  expect table.answered(peer(0x90, "A")) == :replaced(peer(0x80, "A"))
  expect stored_ids(table) == [[0xc0, 0x90], [0x01]]
}

test "only an answer takes a waiting holder's address" {
  var table = usual_table()
  expect table.seen(peer(0xf0, "D")) == :waiting(peer(0x80, "A"))
  if each(false, true) { table.answered(peer(0xf0, "D")) }
  expect table.seen(peer(0xe0, "D")) == :conflict(peer(0xf0, "D"))
  expect table.answered(peer(0xe0, "D")) == :waiting(peer(0x80, "A"))
  expect waiting_ids(table) == [0xe0]
  expect table.failed(peer(0xf0, "D")) == :unknown
}

test "a restart forgets a stale holder in another bucket, whose place goes to the next in line" {
  var table = usual_table()
  make_stale(edit table, peer(0x80, "A"))
  expect table.seen(peer(0xf0, "D")) == :waiting(peer(0x80, "A"))
  expect table.answered(peer(0x02, "A")) == :added
  expect stored_ids(table) == [[0xc0, 0xf0], [0x01, 0x02]] and waiting_ids(table) == []
  expect table.nearest([0x80], 5).map(contact => contact.id[0]) == [0xc0, 0xf0, 0x01, 0x02]
}

test "a stale contact that moves to a stale holder's address frees its own" {
  var table = usual_table()
  make_stale(edit table, peer(0x80, "A"))
  make_stale(edit table, peer(0x01, "C"))
  expect table.answered(peer(0x01, "A")) == :replaced(peer(0x01, "C"))
  expect table.contacts() == [peer(0xc0, "B"), peer(0x01, "A")]
  expect table.seen(peer(0x02, "C")) == :added
}

test "a waiting holder leaves a full list before the newcomer joins it" {
  var table = usual_table()
  for contact in [peer(0x90, "D"), peer(0xa0, "E"), peer(0xb0, "F")] { table.answered(contact) }
  expect table.answered(peer(0xb1, "F")) == :waiting(peer(0x80, "A"))
  expect waiting_ids(table) == [0x90, 0xa0, 0xb1]
}

test "a restart from a waiting holder's address can split our own bucket" {
  var table = usual_table()
  expect table.answered(peer(0x02, "D")) == :added
  expect table.answered(peer(0xf0, "E")) == :waiting(peer(0x80, "A"))
  expect table.answered(peer(0x40, "E")) == :added
  expect stored_ids(table) == [[0x80, 0xc0], [0x40], [0x01, 0x02]]
  expect table.buckets.all(bucket => bucket.waiting.is_empty())
}

test "a restart replaces the holder, and not its bucket's first stale contact" {
  var table = usual_table()
  make_stale(edit table, peer(0x80, "A"))
  make_stale(edit table, peer(0xc0, "B"))
  table.seen(peer(0xf0, "D"))

  // If the newcomer was waiting at another address, it stops.
  if each(false, true) { table.seen(peer(0x90, "E")) }
  expect table.answered(peer(0x90, "B")) == :replaced(peer(0xc0, "B"))
  expect stored_ids(table) == [[0x80, 0x90], [0x01]] and waiting_ids(table) == [0xf0]
}

test "a restart within our own bucket goes last, and splits nothing" {
  var table = usual_table()
  table.answered(peer(0x02, "D"))
  make_stale(edit table, peer(0x01, "C"))
  expect table.answered(peer(0x40, "C")) == :replaced(peer(0x01, "C"))
  expect stored_ids(table) == [[0x80, 0xc0], [0x02, 0x40]]
}

test "a newcomer that's stored replaces itself, and the next in line gets the holder's place" {
  var table = usual_table()
  make_stale(edit table, peer(0x80, "A"))
  make_stale(edit table, peer(0xc0, "B"))
  table.seen(peer(0xf0, "D"))
  expect table.answered(peer(0x80, "B")) == :replaced(peer(0x80, "A"))
  expect table.contacts() == [peer(0xf0, "D"), peer(0x80, "B"), peer(0x01, "C")]
}

test "an answer replaces hearsay at its address, and then holds it" {
  var table = Table<1, Text>.new([0], usual_limits)
  table.seen(peer(0x80, "A"))
  expect table.answered(peer(0x02, "A")) == :replaced(peer(0x80, "A"))
  expect table.answered(peer(0x03, "A")) == :conflict(peer(0x02, "A"))
}

test "hearsay from the waiting list gives up its address to an answer" {
  var table = usual_table()
  expect table.seen(peer(0xf0, "D")) == :waiting(peer(0x80, "A"))
  table.remove([0x80])
  expect table.has([0xf0])
  expect table.answered(peer(0x02, "D")) == :added
  expect stored_ids(table) == [[0xc0], [0x01, 0x02]]
}

test "a stored holder that only answered while it waited keeps its address until it's stale" {
  var table = usual_table()
  expect table.answered(peer(0xf0, "D")) == :waiting(peer(0x80, "A"))
  table.remove([0x80])
  expect not entry_of(table, peer(0xf0, "D")).is_good(table.limits)
  expect table.answered(peer(0x02, "D")) == :conflict(peer(0xf0, "D"))
  make_stale(edit table, peer(0xf0, "D"))
  expect table.has([0xf0])
  expect table.answered(peer(0x02, "D")) == :added
}

// So few identifiers and addresses that they often meet. Most belong to the far bucket.
const ids: List<u8> = [0x80, 0x90, 0xa0, 0xb0, 0xc0, 0xd0, 0xe0, 0x40, 0x50, 0x02, 0x01]
const peers = ids.flat_map(id => List.filled_by(8, address => peer(id, "{address}")))

fn held_in(table: Table<1, Text>, index: Int) -> List<Peer> {
  bucket = table.buckets[index]
  bucket.stored.map(entry => entry.contact) + bucket.waiting.map(other => other.contact)
}

fn holds(table: Table<1, Text>, contact: Peer) -> Bool {
  held_in(table, table.bucket_index(contact.id)).has(contact)
}

// A table after some random reports, and those in it who have answered since they entered.
fn random_table(limits: Limits, seed: u64) -> (Table<1, Text>, List<Peer>) {
  var rng = random.new(seed), table = Table<1, Text>.new([0], limits), answerers = List<Peer>()
  for _ in 0..rng.below(60) {
    contact = peers[rng.below(peers.size)]
    match rng.below(3) {
      0 => table.seen(contact)
      1 => table.failed(table.get(contact.id) else contact)
      else => {
        table.answered(contact)
        answerers.push(contact)
      }
    }

    answerers.retain(other => holds(table, other))
  }

  (table, answerers)
}

test "in the holder's bucket, a restart forgets only the holder and whoever it replaced" (
  bucket_size: Few,
  waiting_size: Few,
  failure_limit: Few,
  seed: u64,
) {
  limits = Limits { bucket_size, waiting_size, failure_limit, one_per_address: true }
  (before, _) = random_table(limits, seed)
  for index in 0..before.buckets.size {
    for holder in held_in(before, index) {
      for id in ids {
        var table = copy before
        placement = table.answered(peer(id, holder.address))
        bystanders = held_in(before, index).filter(other => other != holder and other.id != [id])
        expect bystanders.all(other => holds(table, other) or placement == :replaced(other))
      }
    }
  }
}

test "an answer is refused its address just if a stored holder has answered and isn't stale" (
  bucket_size: Few,
  waiting_size: Few,
  failure_limit: Few,
  seed: u64,
) {
  limits = Limits { bucket_size, waiting_size, failure_limit, one_per_address: true }
  (before, answerers) = random_table(limits, seed)
  alive = answerers.filter(it => before.has(it.id) and not entry_of(before, it).is_stale(limits))
  for contact in peers {
    var table = copy before
    placement = table.answered(contact)
    expect alive.all(other => table.get(other.id) == other)
    if placement is :conflict(other) and other.id == contact.id { continue }
    is_refused = alive.any(other => other.address == contact.address and other.id != contact.id)
    expect holds(table, contact) == not is_refused
  }
}
