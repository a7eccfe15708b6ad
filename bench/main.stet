// Times the table with 32-byte identifiers and the default limits, in a network of a million peers.
import kbuckets { Contact, Id, Limits, Table }
import random

const network_size = 1_000_000

fn random_id(edit rng: random.Rng) -> Id<32> {
  kbuckets.id_from_bytes<32>(rng.bytes(32)) else panic("32 bytes make an identifier")
}

fn time<E>(name: Str, calls: Int, call: fn(Int) -> Int fails E) fails E {
  start = Clock.monotonic()
  var checksum = 0
  for i in 0..calls { checksum += call(i) }
  nanoseconds = (Clock.monotonic() - start).micros() * 1000 / calls
  Console.print("{name.pad_end(28)}{nanoseconds.with_commas().pad_start(8)} ns  ({checksum})")
}

fn time_lookups(table: Table<32, Int>, peers: [Contact<32, Int>]) {
  Console.print("{table.size()} contacts in {table.buckets.size} buckets")
  time("nearest 20", 100_000, i => table.nearest(peers[i].id, 20)[19].address)
  time("sorting them all instead", 100_000 / table.size(), i => {
    var all = table.contacts()
    all.sort_with((a, b) => kbuckets.is_closer(a.id, b.id, peers[i].id))
    all[19].address
  })
}

fn time_upkeep(take table: Table<32, Int>, peers: [Contact<32, Int>]) {
  for contact in table.contacts() { table.answered(contact) }
  time("nearest 20 good", 100_000, i => table.nearest_good(peers[i].id, 20)[19].address)
  time("asking for a refresh", 10_000, i => Int(table.next_refresh(peers[i].id) is none))
  time("5 checks, with none due", 10_000, _ => table.next_checks(5).size)
  time("5 checks, with all due", 1000, i => {
    table.set_time((i + 1) * table.limits.check_interval)
    table.next_checks(5).size
  })
}

// Peer i, with its identifier changed to have i % 256 leading zeros.
fn spread(peers: [Contact<32, Int>], i: Int) -> Contact<32, Int> {
  var id = copy peers[i].id
  depth = i % 256
  id[..depth / 8].fill(0)
  id[depth / 8] = (id[depth / 8] | 0x80) >> (depth % 8)
  Contact { id, address: i }
}

fn time_one_per_address(peers: [Contact<32, Int>]) {
  Console.print("With one per address")
  var table = Table<32, Int>.new([0; 32], Limits { one_per_address: true })
  time("seen", network_size, i => Int(table.seen(peers[i]) is :added))
  stored = table.contacts()
  time("answered", network_size, i => Int(table.answered(stored[i % stored.size]) is :known))
  time("seen, at every depth", 100_000, i => Int(table.seen(spread(peers, i)) is :added))
}

fn main() {
  var rng = random.new(1), table = Table<32, Int>.new([0; 32])
  peers = List.filled_by(network_size, address => Contact { id: random_id(edit rng), address })
  time("seen", network_size, i => Int(table.seen(peers[i]) is :added))

  stored = table.contacts()
  time("answered", network_size, i => Int(table.answered(stored[i % stored.size]) is :known))
  time("failed", network_size, i => Int(table.failed(stored[i % stored.size]) is :stale))
  time_lookups(table, peers)
  time_upkeep(table, peers)

  // Chosen identifiers can fill every bucket, which is the largest that a table gets.
  time("seen, at every depth", network_size, i => Int(table.seen(spread(peers, i)) is :added))
  time_lookups(table, peers)
  time_upkeep(table, peers)
  time_one_per_address(peers)
}
