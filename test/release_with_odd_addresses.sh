#!/bin/sh
# A program with a claim of its own is released whatever its address holds, and however it's
# compared. Any such claim has the release prove some of the package's again, for that address type.
set -eu
. test/support/new_app.sh

# Takes the declaration of Address, and a value for its second field.
try_unrelated_claim() {
  cat > src/main.stet <<END
import p2p/kbuckets { Contact, Table }

$1

fn backoff(tries: Int) -> Int {
  claim 1 <= result <= 60

  tries.clamp(1, 60)
}

fn main() {
  var table = Table<20, Address>.new([0; 20])
  table.answered(Contact { id: [1; 20], address: Address { host: "ann", $2 } })
  Console.print("{table.nearest([1; 20], 20).size} {backoff(3)}")
}
END
  expect_release_to_print '1 3'
}

try_unrelated_claim 'data Address { host: Text, latency: F64 }' 'latency: 0.5'
try_unrelated_claim 'data Address { host: Text, ports: Set<Int> }' 'ports: Set.of([80, 6881])'
try_unrelated_claim 'type Address { host: Text, port: u16 }

Address is Equal {
  fn equals(self, other: Address) -> Bool { @host == other.host }
}' 'port: 6881'

cat > src/main.stet <<'END'
import p2p/kbuckets { Contact, Table }

type Endpoint { ip: [u8; 4], port: u16 }

Endpoint is Equal {
  fn equals(self, other: Endpoint) -> Bool { @ip == other.ip }
}

type Peer = Contact<20, Endpoint>
type Peers = Table<20, Endpoint>

fn mention(edit table: Peers, peer: Peer, friend: Peer) {
  claim if (old table).stores_contact(friend) { table.stores_contact(friend) }

  table.seen(peer)
}

fn main() {
  var table = Peers.new([0; 20])
  peer = Peer { id: [1; 20], address: Endpoint { ip: [192, 0, 2, 1], port: 6881 } }
  mention(edit table, peer, peer)
  Console.print("{table.size()}")
}
END
expect_release_to_print 1
