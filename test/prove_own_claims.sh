#!/bin/sh
# A program can prove claims of its own from those of each of the table's calls. Its prover then
# proves those again, for its own types, and takes less for granted than it does here.
set -eu
. test/support/new_app.sh

cat > src/main.stet <<'END'
import p2p/kbuckets { Contact, Id, Table }

data Endpoint { ip: [u8; 4], port: u16 }
type Peer = Contact<20, Endpoint>
type Peers = Table<20, Endpoint>

fn report(edit table: Peers, peer: Peer) {
  claim table.buckets[0].stored.size <= table.limits.bucket_size
  claim not table.holds_contact(peer)
  claim if table.limits.one_per_address and (old table).has_distinct_addresses() {
    table.has_distinct_addresses()
  }

  table.seen(peer)
  table.answered(peer)
  table.failed(peer)
  table.remove(peer.id)
}

fn mention(edit table: Peers, peer: Peer, friend: Peer) {
  claim if (old table).stores_contact(friend) { table.stores_contact(friend) }
  claim table.has_spared_answered(old table)

  table.seen(peer)
}

fn keep_fresh(edit table: Peers, random_id: Id<20>) -> List<Peer> {
  claim result.size <= 5, every peer in result { (old table).stores_contact(peer) }
  claim table.buckets[0].waiting == (old table).buckets[0].waiting

  table.set_time(60)
  _ = table.next_refresh(random_id)
  table.next_checks(5)
}

fn reply(table: Peers, target: Id<20>) -> List<Peer> {
  claim every peer in result { table.stores_contact(peer) }

  table.nearest_good(target, 20)
}

fn closest(table: Peers, target: Id<20>) -> List<Peer> {
  claim every peer in result { table.stores_contact(peer) }
  claim if result.size == 2 { kbuckets.is_closer(result[0].id, result[1].id, target) }

  table.nearest(target, 2)
}

fn is_stored(table: Peers, peer: Peer) -> Bool {
  claim result == table.stores_contact(peer)

  table.has(peer.id) and table.get(peer.id) == peer and table.contacts().has(peer)
}

fn count(table: Peers) -> Int {
  claim result == table.contacts().size

  table.size()
}

fn main() {
  var table = Peers.new([0; 20])
  peer = Peer { id: [1; 20], address: Endpoint { ip: [192, 0, 2, 1], port: 6881 } }
  report(edit table, peer)
  mention(edit table, peer, peer)
  Console.print("{keep_fresh(edit table, peer.id).size} {reply(table, peer.id).size}")
  Console.print("{closest(table, peer.id).size} {is_stored(table, peer)} {count(table)}")
}
END
stet prove
