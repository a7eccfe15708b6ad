# Reviews

## 2027-01-07, at 3ce18d9
No call gave an answer that README.md rules out, and none panicked. There's one small bug, which stops some importers' releases.

### Tried
- A million calls from a built importer, against a new model in another language, with no difference. They covered widths of 1, 2, 7, 20, 32, 33 and 4,095 bytes, one per address on and off (6,500 restarts), an address with its own `==`, identifiers one bit from ours, tied due times, times that go back, and the smallest and largest limits, counts and times.
- Each gap that's listed for the owner below.
- Large tables, with one per address off and on. 100,000 answers that fill every bucket take 0.05 s and 0.6 s. Storing and checking 40,000 contacts in one bucket takes 2 s and 5 s. The 32,756 splits that one newcomer can cause at 4,095 bytes take 4 s.
- The claims of test/relying.sh at 1 and 64 bytes, with a variant as the address, and with an address that has its own `==`. Only the last fails.
- Four slips planted one at a time in a copy: in a refresh's tie and a check's next due time (both at 20 bytes alone), `id_conflict` and `is_stale`. The prover refused each. The first two are in code whose steps it lists as "not proved, since this program doesn't build their code", so that line showed no real gap.

### Bugs
**1. An importer can't have a rule proved if its address's `==` ignores a field.** Add the package to an empty tool, and run `stet release` on this:

```stet
import p2p/kbuckets { Contact, Table }

type Endpoint { ip: [u8; 4], port: u16 }

Endpoint is Equal {
  fn equals(self, other: Endpoint) -> Bool { @ip == other.ip }
}

type Peer = Contact<20, Endpoint>
type Peers = Table<20, Endpoint>

fn mention(edit table: Peers, peer: Peer, friend: Peer) {
  claim if (old table).stores_contact(friend) { table.stores_contact(friend) }

  table.seen(peer)
}

fn main() {
  var table = Peers.new([0; 20])
  peer = Peer { id: [1; 20], address: Endpoint { ip: [192, 0, 2, 1], port: 6881 } }
  mention(edit table, peer, peer)
  Console.print("{table.size()}")
}
```

- **The right answer** is a release. README.md, as reviewed, says that a rule can be proved this way for your own types, and only excepts an address that can hold a float. The claim is from test/relying.sh, and such an `==` is how a user would make two ports of one machine count as one address.
- **What it did:** `release: FAILED: 2 claims aren't proved (deps/p2p.kbuckets/kbuckets.stet:452, deps/p2p.kbuckets/kbuckets.stet:459)`. `stet prove --thorough` fails too. It's released if the claim is left out, or if `equals` also compares the port.

### For the owner to decide
These all follow README.md or NOTES.md, but could hurt a user. They use identifiers of one byte, own identifier 00, a bucket size of 2 and a waiting size of 3, with one per address on. All but the first start once 80 at A, c0 at B and 01 at C have answered.

1. **A made-up mention keeps out a real peer that answers.** In an empty table, 80 at A is mentioned, and then 02 at A answers. That's a conflict, though 80 has never answered, and it stays one until 80 has failed three times. If that frees the address, another mention can take it before the peer answers again. So with the option on, anyone who knows a peer's address can keep it out, while some bucket has a free place. TICKET.md takes this answer as a restart, and SPEC.md only protects a contact that keeps answering. Should a holder that has never answered give way? That can be settled apart from NOTES.md's open question, about one that has answered (there, 02 at A is a conflict too).
2. **A short outage of our own swaps good contacts for made-up ones.** f0 and e0 are mentioned, and wait. All three stored contacts fail at 900, 910 and 920 s. Then f0 and e0 have replaced 80 and c0, which are forgotten. 01 stays, but isn't due until 1,820 s, and `nearest_good` is empty until somebody answers. Should a contact that has never answered get such a place?
3. **A peer that has moved can lose its place to a mention.** 80 answers at N (a conflict), f0 is mentioned, and 80 at A fails three times. f0 gets the place, and 80 only waits when it answers at N again.
4. **A restart can forget a bystander.** 90 at D, a0 at E and b0 at F answer, and wait. b1 at F answers. Both 90 and b0 are forgotten, which leaves two on a list that has room for three.
5. **One wrong time stops upkeep.** After `set_time(1_000_000_000)`, 80 at A fails. The clock is put right, to 5,000. 80's next failure is too soon, and it won't come due until the clock catches up. README.md warns of this, but only a new table recovers from it.

## 2027-01-08, at b878039
This looked at the programs around the table, since the last review covered its rules. No call gave a wrong answer or panicked. There's one bug, which shows that the last review's is wider than it seemed.

### Tried
- Releases of importers at 3, 16, 128, 1,024 and 4,095 bytes. Those at 0 and 4,096 are refused, as they may be.
- Fifteen more address types, with and without the claims of test/relying.sh, among them optionals, tuples, lists, a recursive variant and a `Contact`. Only a Set and a Map fail, and only with the claims. A released program also kept `net.Peer` and `addr.Endpoint` addresses from real UDP datagrams.
- A library that wraps the package, released for JavaScript, Wasm and Python. All three agree over 400,000 random steps, half of them near the largest time.
- The README's upkeep loop for a week in one node, and for a day in a network of 500 whose peers restart every two hours on average. There, at least 195 of 200 lookups found the nearest peer at each sample, and with one per address no table that was sampled had a shared address.
- Passing a table its own contacts, changing one after copying it, and two stale peers that swap addresses. Seven ways to change a table from outside are all refused. The benchmark bears out the README's times.

### Bugs
**1. With some address types, a claim that has nothing to do with the table stops an importer's release.** Add the package to an empty tool, and run `stet release` on this:

```stet
import p2p/kbuckets { Contact, Table }

data Address { host: Text, latency: F64 }

fn backoff(tries: Int) -> Int {
  claim 1 <= result <= 60

  tries.clamp(1, 60)
}

fn main() {
  var table = Table<20, Address>.new([0; 20])
  table.answered(Contact { id: [1; 20], address: Address { host: "ann", latency: 0.5 } })
  Console.print("{table.nearest([1; 20], 20).size} {backoff(3)}")
}
```

- **The right answer** is a release that prints `1 3`. `backoff` doesn't call the table. README.md only warns of a claim "on a function of yours that calls the table", and says "Without such a claim, you can use the table with either." Rule 7 of NOTES.md says that an importer can be released without proving the package's claims again.
- **What it did:** `release: FAILED: 7 claims aren't proved (deps/p2p.kbuckets/bucket.stet:173, deps/p2p.kbuckets/bucket.stet:275, deps/p2p.kbuckets/bucket.stet:355 and 4 more)`. `stet prove --thorough` fails too, and so does a release with `backoff` in a module of its own. It's released if the claim is left out, or if `latency` is an Int.
- **Other addresses** fail in the same way, at kbuckets.stet:452 and 459. One is an address whose `==` ignores its port. Another has `ports: Set<Int>` in place of `latency`, and README.md doesn't warn of that kind at all.

### For the owner to decide
These don't break README.md or NOTES.md, but could hurt a user.

1. **A few made-up mentions spoil the README's upkeep loop for good.** A stale contact stays while its bucket has room, as the nearest buckets usually do, and the loop never removes one. Take 20-byte identifiers, own identifier 0, the default limits and one per address. Let 2,000 random peers answer, and then run the loop each second for a week, reporting a lookup's failures too. Should a stale contact that has never answered be forgotten, or should the loop `remove` it?
   - Mention the identifiers 1, 2 and 3 once each, at dead addresses. None of the 168 refreshes of our own bucket reaches a live peer, since `look_up` asks the nearest three. Without the mentions, all do.
   - Mention 1 to 21. They're still all of `nearest(own_id, 20)` after the week, and 8 buckets have become 157. There are 3,624 refreshes a day, where there were 48.
   - Mention 20 for each bucket, at ports of one victim. On the seventh day it's still sent 274,000 checks, though it has never answered.
   - With no liar, in the network above, 43% to 49% of a node's `nearest` eight to itself are gone from the sixth hour on. For `nearest_good` it's 4% to 7%.
2. **If an address's `==` ignores the port, a false port counts against the real peer.** 80 answers at port 6881. A mention of 80 at port 9 of that machine is `:known`, and three failures at port 9 make the live contact stale. That's the plain way to count a machine as one address, and README.md doesn't warn of this.
3. **An importer under `must not panic` can't write a reply's count as a byte.** With Text addresses, `u8(table.nearest(target, 20).size)` is refused with "Can't prove … < 256", though the call claims to return at most 20. So are `nearest_good` and `next_checks`. A claim of the importer's own that `nearest` returns at most 20 is proved, but doesn't help. The same line is released against a small package with such a claim. I didn't find out whether this package or the toolchain is the cause.
