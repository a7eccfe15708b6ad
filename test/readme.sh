#!/bin/sh
# Follows README.md as a new user would: adds the package to an empty program, releases each example
# and runs it.
set -eu
. test/support/new_app.sh

copy_example() {
  awk -v wanted="$1" '/^```/ { inside = /stet/ && ++count == wanted; next } inside' \
    "$package/README.md" > src/main.stet
}

copy_example 1
stet run > printed
printf 'dee\nbob\n' | diff - printed
expect_release_to_print dee bob

copy_example 2
expect_release_to_print bob

cat > src/main.tests <<'END'
test "a lookup starts from good contacts, or from any if none is good" {
  var table = Peers.new([0; 20])
  bob = Peer { id: [0xff; 20], address: "bob" }
  table.seen(bob)
  look_up(edit table, table.own_id)
  expect table.nearest_good(table.own_id, 20) == [bob]

  // Bob's answer clears his failure, which shows that he was asked.
  for byte in [u8(1), 2, 3] { table.seen(Peer { id: [byte; 20], address: "ann" }) }
  table.failed(bob)
  look_up(edit table, table.own_id)
  expect table.buckets[0].stored.any(entry => entry.contact == bob and entry.failures == 0)
}
END
stet test
