#!/bin/sh
# A program can make every call, with any width and address type, and still be released under
# `must not panic`. Its release checks the package's guards again for those types, and if one of them
# needs a long claim, it has to prove that too, though it has no claim of its own.
set -eu
. test/support/new_app.sh

cat > src/main.stet <<'END'
must not panic

import p2p/kbuckets { Contact, Limits, Table }

data Endpoint { ip: [u8; 4], port: u16 }
data Measured { endpoint: Endpoint, seconds: F64 }
type Route = direct(Endpoint) | relayed(Text, List<u8>)
type Named { host: Text, note: Text }

Named is Equal {
  fn equals(self, other: Named) -> Bool { @host == other.host }
}

fn call_everything<n, Address: Owned + Copy + Equal>(address: Address) -> Bool {
  require n > 0

  var table = Table<n, Address>.new([0; n], Limits { bucket_size: 1 })
  near = Contact<n, Address> { id: [0x01; n], address }
  far = Contact<n, Address> { id: [0xff; n], address }
  table.set_time(5)
  table.seen(near) == :added
    and table.answered(far) == :added
    and table.failed(far) == :retry
    and table.failed(far) == :too_soon
    and table.next_checks(5) == [near]
    and table.next_refresh(far.id) == table.own_id
    and table.nearest_good(near.id, 20) == [far]
    and table.nearest(far.id, 20) == [far, near]
    and table.contacts() == [far, near]
    and table.size() == 2
    and table.bucket_index(near.id) == 1
    and table.get(near.id) == near
    and table.remove(near.id) == near
    and not table.has(near.id)
    and kbuckets.id_from_bytes<n>(far.id) == far.id
    and kbuckets.shared_bits(table.own_id, near.id) == 7
    and kbuckets.is_closer(near.id, far.id, table.own_id)
    and can_restart(near, far)
}

fn can_restart<n, Address: Owned + Copy + Equal>(
  former: Contact<n, Address>,
  restarted: Contact<n, Address>,
) -> Bool {
  require n > 0

  var table = Table<n, Address>.new([0; n], Limits { failure_limit: 1, one_per_address: true })
  table.answered(former) == :added
    and table.answered(restarted) == :conflict(former)
    and table.failed(former) == :stale
    and table.seen(restarted) == :conflict(former)
    and table.answered(restarted) == :replaced(former)
    and table.contacts() == [restarted]
}

fn call_with_each_address<n>() -> Bool {
  require n > 0

  endpoint = Endpoint { ip: [192, 0, 2, 1], port: 6881 }
  call_everything<n, Text>("ann")
    and call_everything<n, Int>(7)
    and call_everything<n, Endpoint>(endpoint)
    and call_everything<n, Measured>(Measured { endpoint, seconds: 0.25 })
    and call_everything<n, Route>(:relayed("bob", [1]))
    and call_everything<n, Named>(Named { host: "cy", note: "" })
    // It's the address type's own `==` that says whether two are the same.
    and can_restart<n, Named>(
      Contact { id: [0x01; n], address: Named { host: "cy", note: "old" } },
      Contact { id: [0xff; n], address: Named { host: "cy", note: "new" } },
    )
}

fn main() -> u8 {
  all_right = call_with_each_address<1>()
    and call_with_each_address<20>()
    and call_with_each_address<32>()
    and call_with_each_address<33>()
    and call_with_each_address<64>()

  if all_right { 0 } else { 1 }
}
END
stet release
out/main
