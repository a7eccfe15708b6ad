// A contact that has never answered may be made up, so it mustn't cost any upkeep for long.
import kbuckets { Contact, Id, Limits, Table }
import random
import ./helpers { Few, fail_at, make_stale, peer, stored_ids, usual_limits, usual_table }

test "while somebody is good, hearsay is dropped at the failure limit, which frees its address" {
  var table = usual_table()
  expect table.seen(peer(0x02, "D")) == :added
  expect [0, 10, 19, 20].map(now => fail_at(edit table, now, peer(0x02, "D")))
    == [:retry, :retry, :too_soon, :dropped]
  expect table.failed(peer(0x02, "D")) == :unknown
  expect table.size() == 3
  expect table.seen(peer(0x03, "D")) == :added
}

test "first contacts survive starting offline, until somebody is good" {
  var table = Table<1, Text>.new([0], Limits { ..usual_limits, one_per_address: each(true, false) })
  table.seen(peer(0x80, "A"))
  make_stale(edit table, peer(0x80, "A"))
  table.answered(peer(0x01, "C"))
  expect table.contacts() == [peer(0x80, "A"), peer(0x01, "C")]
  expect table.failed(peer(0x80, "A")) == :dropped
  make_stale(edit table, peer(0x01, "C"))
  expect table.contacts() == [peer(0x01, "C")]
}

test "stale hearsay is only dropped by a failure that counts" {
  var table = Table<1, Text>.new([0], usual_limits)
  table.seen(peer(0x80, "A"))
  expect [0, 10, 20].map(now => fail_at(edit table, now, peer(0x80, "A")))
    == [:retry, :retry, :stale]
  table.set_time(25)
  table.answered(peer(0x01, "C"))
  expect fail_at(edit table, 29, peer(0x80, "A")) == :too_soon and table.has([0x80])
  expect fail_at(edit table, 30, peer(0x80, "A")) == :dropped and not table.has([0x80])
}

test "hearsay survives an outage that has left nobody good" {
  var table = usual_table()
  table.seen(peer(0x02, "D"))
  for contact in table.contacts() { make_stale(edit table, contact) }
  expect table.size() == 4
}

test "hearsay's place still goes to the next in line" {
  var table = usual_table()
  for contact in [peer(0xe0, "E"), peer(0xf0, "D")] { table.seen(contact) }
  table.remove([0x80])
  expect List.filled_by(3, _ => table.failed(peer(0xf0, "D")))
    == [:retry, :retry, :replaced_by(peer(0xe0, "E"))]
  expect List.filled_by(3, _ => table.failed(peer(0xe0, "E"))) == [:retry, :retry, :dropped]
  expect stored_ids(table) == [[0xc0], [0x01]]
}

test "buckets that are nearer than every good contact need no refresh, apart from our own" {
  var table = usual_table()
  for contact in [peer(0x02, "D"), peer(0x03, "E")] { table.seen(contact) }
  expect table.buckets.size == 8
  table.remove([0x01])
  table.answered(peer(0x20, "F"))
  expect List.filled_by(4, _ => table.next_refresh([0xff])) == [[0x00], [0x3f], [0x7f], none]
  table.answered(peer(0x08, "G"))
  expect List.filled_by(3, _ => table.next_refresh([0xff])) == [[0x0f], [0x1f], none]
}

fn random_id(edit rng: random.Rng) -> Id<20> {
  kbuckets.id_from_bytes<20>(rng.bytes(20)) else panic("20 bytes make an identifier")
}

// Makes the checks that are due each minute, and returns how many refreshes were asked for. Peers
// at negative addresses never answer, and all others always do.
fn keep_fresh(edit table: Table<20, Int>, hours: Int) -> ignorable Int {
  var refreshes = 0
  for _ in 0..60 * hours {
    table.set_time(table.now + 60)
    for contact in table.next_checks(1000) {
      if contact.address >= 0 { table.answered(contact) } else { table.failed(contact) }
    }

    while table.next_refresh([0xff; 20]) is not none { refreshes += 1 }
  }

  refreshes
}

test "21 made-up neighbors are forgotten, and the buckets that they leave empty aren't refreshed" {
  var rng = random.new(1), table = Table<20, Int>.new([0; 20], Limits { one_per_address: true })
  for address in 0..2000 { table.answered(Contact { id: random_id(edit rng), address }) }
  neighbors = table.nearest(table.own_id, 20)
  expect keep_fresh(edit table, hours: 24) == 48

  for number in 1..=21 {
    var id = [u8(0); 20]
    id[19] = u8(number)
    expect table.seen(Contact { id, address: -number }) == :added
  }

  keep_fresh(edit table, hours: 6 * 24)
  expect table.nearest(table.own_id, 20) == neighbors

  // Buckets never merge, so our real neighbors stay spread over four more, which are all short.
  expect table.buckets.size == 157 and table.bucket_index(neighbors[0].id) == 10
  expect keep_fresh(edit table, hours: 24) == 48 + 4 * 24
}

type Depth = Int where 0 <= it < 160

// A peer whose identifier has about `depth` leading zeros, and how we hear of it.
data Arrival { depth: Depth, last_byte: u8, how: Source }
type Source = answer | true_mention | false_mention

test "whatever was mentioned, upkeep ends up being spent on live peers alone" (
  bucket_size: Few,
  waiting_size: Few,
  failure_limit: Few,
  one_per_address: Bool,
  arrivals: [Arrival],
) {
  limits = Limits { bucket_size, waiting_size, failure_limit, one_per_address }
  var table = Table<20, Int>.new([0; 20], limits)
  table.answered(Contact { id: [0xff; 20], address: 0 })
  for i, arrival in arrivals {
    var id = [u8(0); 20]
    id[19] = arrival.last_byte
    id[arrival.depth / 8] |= 0x80 >> (arrival.depth % 8)
    match arrival.how {
      :answer => table.answered(Contact { id, address: i + 1 })
      :true_mention => table.seen(Contact { id, address: i + 1 })
      :false_mention => table.seen(Contact { id, address: -i - 1 })
    }
  }

  live = table.contacts().filter(contact => contact.address >= 0)
  keep_fresh(edit table, hours: 1)
  expect table.contacts().all(contact => contact.address >= 0)
  expect live.all(contact => table.has(contact.id))

  // Our own bucket is refreshed, and at most those from the farthest to our nearest neighbor's.
  neighbor = table.nearest(table.own_id, 1)[0]
  expect 1 <= keep_fresh(edit table, hours: 1) <= table.bucket_index(neighbor.id) + 2
}
