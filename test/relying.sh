#!/bin/sh
# A program can prove a claim of its own from the package's. Its prover then proves those again, for
# its own types, and takes less for granted than it does here.
set -eu

package=$PWD
app=$(mktemp -d)
trap 'rm -rf "$app"' EXIT
cd "$app"

stet new . tool empty
stet add "$package" p2p/kbuckets
cat > src/main.stet <<'END'
import p2p/kbuckets { Contact, Table }

fn meet(edit table: Table<20, Text>, peer: Contact<20, Text>) {
  claim table.buckets[0].stored.size <= table.limits.bucket_size

  table.seen(peer)
}

fn main() {
  var table = Table<20, Text>.new([0; 20])
  meet(edit table, Contact { id: [1; 20], address: "ann" })
}
END
stet prove
