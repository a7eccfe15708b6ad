# kbuckets
This Stet package is a contact table for a member of a peer-to-peer network, in the style of Kademlia. A member can only remember a few of the others, so the table keeps many contacts near your own identifier and few far away. It finds the closest ones to any target by exclusive-or distance.

You report each peer that you hear of, that answers or that fails to. The table says what became of it, whom to check and what to look up. It uses no network and no clock, so sending the requests and telling it the time are up to you.

## A first program
Make a program, and add the package to it:

```sh
stet new myapp tool empty
cd myapp
stet add PATH/TO/THIS/FOLDER p2p/kbuckets
```

Put this in src/main.stet:

```stet
import p2p/kbuckets { Contact, Limits, Table }

fn main() {
  // Identifiers of one byte and addresses that are Text. A real network has 20 or 32 bytes.
  var table = Table<1, Text>.new([0x00], Limits { bucket_size: 2 })
  table.seen(Contact { id: [0x80], address: "ann" })
  table.seen(Contact { id: [0xc0], address: "bob" })
  table.seen(Contact { id: [0x01], address: "cy" })

  // The far bucket is full, so Dee waits, and the table names Ann.
  match table.seen(Contact { id: [0xf0], address: "dee" }) {
    :waiting(contact) | :conflict(contact) => check(edit table, contact)
    else => {}
  }

  for contact in table.nearest([0xff], 2) { Console.print(contact.address) }
}

fn check(edit table: Table<1, Text>, contact: Contact<1, Text>) {
  while not ping(contact) {
    if table.failed(contact) is not :retry { return }
  }

  table.answered(contact)
}

// Your own request goes here. It only succeeds if the reply comes from `contact.id`.
fn ping(contact: Contact<1, Text>) -> Bool { contact.address != "ann" }
```

Then run `stet run`. Ann fails her checks and Dee gets her place, so it prints:

```text
dee
bob
```

demo/main.stet is a longer example, in which peers come and go.

## Terms
A **contact** is an identifier and an address. A `Table<n, Address>` has identifiers of n bytes, from 1 to 4,095. An Address is any type that owns its data, can be copied and has `==`.

A contact belongs to a **bucket** by how many leading bits its identifier shares with yours. The last bucket covers your own identifier, and it alone splits, when a newcomer finds it full. A contact that has a place in its bucket is **stored**. One that found no room is **waiting**, on that bucket's short list.

You make three kinds of report:
- A **mention**, by `seen(contact)`, says that it sent a request or that a peer named it. Anyone can make one up, so it never replaces a stored contact.
- An **answer**, by `answered(contact)`, says that it replied to your request. That clears its failures.
- A **failure**, by `failed(contact)`, says that it didn't reply.

To **check** a contact is to send it a request and report how that went. The table judges contacts by these reports:
- A stored contact is **stale** once its failures in a row reach the failure limit.
- A stored contact is **good** if it isn't stale, and was stored by its answer or has answered since. One that comes from the waiting list has to answer again.
- A stored or waiting contact is **hearsay** if it hasn't answered since it entered the table.
- A bucket's **next in line** is its newest waiting contact that has answered, or the newest of all if none has.

## Limits
`Table.new(own_id, limits)` makes an empty table, and you can leave out any of the limits. Each number is at least 1, and none is too large.

| Limit | Default | Meaning |
|-|-|-|
| `bucket_size` | 20 | A bucket stores at most this many contacts. |
| `waiting_size` | 5 | At most this many wait at a bucket. A full list forgets its oldest hearsay to make room, or else its oldest contact. |
| `failure_limit` | 3 | This many failures in a row make a contact stale. |
| `pause` | 10 | For this many seconds after a contact's failure, another doesn't count. |
| `check_interval` | 900 | A contact that answers is [checked again](#keeping-it-fresh) after this many seconds. |
| `refresh_interval` | 3,600 | The table asks for [a lookup in a bucket](#keeping-it-fresh) at most once in this many seconds. |
| `one_per_address` | false | If this is true, [no two contacts share an address](#one-per-address). |

## Reports
| `seen` and `answered` return | Meaning |
|-|-|
| `:added` | It's now stored, in a free place or one that a split made. |
| `:replaced(old)` | It answered, and is stored in place of `old`. That's its own identifier, stale at another address, or else the first stale contact of its full bucket. |
| `:known` | It was stored already. |
| `:waiting(contact)` | Its bucket is full, so it waits. **Check `contact`,** which is the bucket's first stale contact, or else its first. |
| `:conflict(contact)` | It was ignored, since `contact` has its identifier at another address. **Check `contact`,** which is stored or, after a mention, may be a waiting one that has answered. |
| `:own_id` | It has your own identifier, so it was ignored. |

A contact goes last in its bucket when it's stored, and each time that it answers. A mention changes nothing if the contact is stored, or is waiting and has answered.

| `failed` returns | Meaning |
|-|-|
| `:retry` | It's still under the failure limit. **Check it again.** |
| `:too_soon` | Nothing changed, since its last counted failure was less than a pause ago, with no answer between. This never happens until you tell the table a time. |
| `:replaced_by(new)` | It's at the limit, and the next in line has taken its place. |
| `:stale` | It's at the limit, but nobody is waiting. It stays until a newcomer's answer needs its place, or it fails again and is replaced or dropped. |
| `:dropped` | It's forgotten. Either it was only waiting, even if it had answered, or it would have been `:stale` but is hearsay, and the table stores a good contact. While nobody is good hearsay stays, so your first contacts survive starting offline. |
| `:unknown` | The table doesn't hold that identifier at that address. |

`remove(id)` forgets a stored or waiting contact at once, and returns it. The next in line gets any place that this frees.

### What to watch for
**Only report an answer that comes from the contact's identifier.** If any reply from its address counts, then made-up identifiers at one live address pass every check, and can hold a whole bucket for good.

**Send a contact one check at a time.** The table goes on naming it until you report its answer. Unless you tell it the time, three checks that are lost together would make it stale.

**An address's `==` has to compare everything that's needed to reach the peer.** If it ignores the port, then a mention of a live peer at a false port is `:known`, and failures there count against the live peer. So anyone can have it replaced. But if `==` compares something that changes, such as a latency, each change looks like a move. An address also has to equal itself, so keep a NaN out of it.

**A peer that has moved only gets in by answering at its new address,** which the table doesn't remember for you. After a `:conflict`, check the old address. If that turns out stale or gone, check the new one. A peer that was only waiting moves as soon as it answers.

## Finding contacts
| Call | What it does |
|-|-|
| `nearest(target, count)` | It returns up to `count` stored contacts, closest first, including any that are stale or hearsay. |
| `nearest_good(target, count)` | It does the same among good contacts alone. Use it for replies to peers, and to start your own lookups. |
| `get(id)`, `has(id)`, `size()`, `contacts()` | These read the stored contacts. |
| `buckets`, `bucket_index(id)` | These show each bucket's `stored` and `waiting` lists, and which bucket covers an identifier. |
| `id_from_bytes<n>(bytes)` | It reads an identifier from a message, or returns none if it's the wrong size. |
| `shared_bits(a, b)`, `is_closer(a, b, target)` | These compare identifiers, as when you merge other peers' replies. |

In this folder, `stet doc kbuckets.stet -v` describes every call and field.

## Keeping it fresh
Reports only name a contact to check when a newcomer wants its place, which seldom happens in your nearest buckets. So a node should also run an upkeep loop, with three calls.

`set_time(now)` tells the table the time, in whole seconds from 0 up. Its time starts at 0, and never goes back.

`next_checks(count)` hands out up to `count` stored contacts that are **due**, earliest first, with ties going to the nearest to you. Whichever of these happened last decides when a contact is due:
- If it was stored by a mention or from the waiting list, it's due at once.
- If it answered, or a failure left it stale, it's due a check interval later.
- If it was handed out, or a failure left it under the limit, it's due a pause later.

`next_refresh(random_id)` hands out a target to look up, or none. That's a **refresh** of the target's bucket. A bucket needs one if it has had none for a refresh interval, and either covers your identifier or meets two conditions: it has fewer good contacts than the bucket size, and it or a nearer bucket stores a good contact.

The bucket that has gone longest without a refresh comes first, with ties going to the nearest to you. A new table's bucket and both halves of a split have never had one. The target is your own identifier if the bucket covers it, and is otherwise `random_id` with the leading bits that put it in that bucket.

This program prints `bob`, who is the only one to answer:

```stet
import p2p/kbuckets { Contact, Id, Table }
import tasks

type Peer = Contact<20, Text>
type Peers = Table<20, Text>

fn main() {
  start = Clock.monotonic()
  var table = Peers.new(random_id())

  // Add your first contacts before the loop, since a refresh is used up even with nobody to ask.
  table.seen(Peer { id: random_id(), address: "ann" })
  table.seen(Peer { id: random_id(), address: "bob" })

  for _ in 0..2 {  // A real node goes on until it's stopped.
    keep_fresh(edit table, start)
    if tasks.sleep(1s) is not :woke { break }
  }

  for peer in table.nearest_good(random_id(), 20) { Console.print(peer.address) }
}

fn keep_fresh(edit table: Peers, start: MonotonicTime) {
  tell_time(edit table, start)
  for peer in table.next_checks(8) {
    has_answered = ping(peer)
    tell_time(edit table, start)  // A report counts as of the last time that the table was told.
    if has_answered { table.answered(peer) } else { table.failed(peer) }
  }

  if table.next_refresh(random_id()) is some(target) { look_up(edit table, target) }
}

fn tell_time(edit table: Peers, start: MonotonicTime) {
  table.set_time((Clock.monotonic() - start).seconds())
}

fn random_id() -> Id<20> {
  kbuckets.id_from_bytes<20>(Random.bytes(20)) else panic("20 bytes make an identifier")
}

// Your own requests go here. A real lookup also reports each failure, and each peer that's mentioned.
fn ping(peer: Peer) -> Bool { peer.address != "ann" }

fn look_up(edit table: Peers, target: Id<20>) {
  // Start from good contacts, since the others may be made up. A new node has none yet.
  var peers = table.nearest_good(target, 3)
  if peers.is_empty() { peers = table.nearest(target, 3) }
  for peer in peers {
    if ping(peer) { table.answered(peer) }
  }
}
```

**Use a monotonic clock,** and not the time of day. If a clock jumps ahead and is then put right, time stands still for the table until the clock catches up. Checks and refreshes stop coming round, and each repeated failure is too soon.

**Make the pause longer than a request's time limit,** or a contact can be handed out again while its check is under way. A check that you never report isn't a failure.

## One per address
A peer that restarts often comes back with a new identifier, and one address can make up enough identifiers to fill your nearest buckets. With `Limits { one_per_address: true }`, at most one contact is stored or waiting at an address, and that's its **holder**.

If you report a mention or an answer at the address of a holder with another identifier, the first of these that fits applies:
1. If it would be `:own_id` or a `:conflict` without the option, it still is.
2. A mention is a `:conflict` that names the holder.
3. So is an answer, if the holder is stored and is neither stale nor hearsay.
4. Any other answer is a **restart**, and the holder is forgotten.

In a restart, if the holder is stored in the newcomer's bucket and the newcomer's identifier isn't stored, the result is `:replaced(holder)`, and nothing splits. Otherwise the holder leaves first, as by `remove`, and then the answer is handled as usual.

**A peer that has restarted may be kept out until its old identifier is stale or gone.** Check the holder that the conflict names, and count a reply from the new identifier as a failure of the old one. Then check the new one, since the table doesn't remember it for you. If you're sure of a restart, `remove` the holder and report the answer again at once.

**Two addresses are the same only if they're equal.** So two ports of one machine count as two addresses, as do two spellings of one address. Don't have `==` ignore the port to count each machine once, since [a false port then counts against a live peer](#what-to-watch-for).

## What's proved
The proofs cover any limits, for identifiers of 20 and 32 bytes with Text addresses. What each single call does is also proved at 20 bytes for an address whose `==` can be any relation. They take your reports and times as true.

Each report, removal, lookup and upkeep call is proved to return what this page says, and to change nothing else. These guarantees are proved too:
- Apart from hearsay that a restart replaces, and contacts that you remove, a stored contact keeps its place and its address as long as it answers before reaching the failure limit. Once the table knows the time, getting there from no failures takes at least (failure limit − 1) pauses.
- With nobody waiting, a failure never removes a stored contact that has answered, nor any stored contact while none is good.
- No run of mentions removes or moves a stored contact. Of a bucket's waiting contacts that have answered, it moves none and pushes out at most the oldest.
- A contact only gets in by a mention or an answer at its address. It only stops being hearsay, or is returned by `nearest_good`, after its own answer.
- No bucket or waiting list exceeds its size, and there are no more buckets than bits. Each identifier is held at most once, in its own bucket, and a split loses nobody.
- A lookup's contacts are in exact order of distance, and it leaves out none that's closer.
- With one per address, no two contacts ever share an address. In the holder's bucket, a restart forgets only the holder, any contact that its result names as replaced, and the newcomer's old address.
- Asking twice at the same time, with no report between, never hands out the same check or refreshes the same bucket.

No call panics, unless you pass a limit below 1, a negative count or time, or identifiers of no bytes. The compiler refuses those if it can tell, and otherwise they're checked at run time. Your own release proves the absence of other panics again, for your width and address type.

### Proving rules of your own
To have a rule proved for your own types, put it as a claim on a function that calls the table, as test/prove_own_claims.sh does. Once your program has any claim, even an unrelated one, its release proves some of the package's again, which takes up to about 20 seconds the first time. Your own claims have two limits:
- To say that something is unchanged, write `identical(a, b)`, since `a == b` is false if they hold a NaN. The table's spec functions `stores_contact` and `holds_contact` compare in that way, and `recognizes` goes by your `==`.
- One per address only keeps addresses distinct if your `==` is symmetric and transitive. If the prover can't see that it is, make `kbuckets.has_consistent_equality<Address>()` a condition of your claim.

## What's only tested
- The default limits are only tested, and so is the order of the list that `contacts` returns.
- So are other widths and address types. The tests use widths from 1 to 64 bytes, and addresses that are Text, integers, records and variants.
- So is the outcome of upkeep: after any mix of true and false mentions, only live peers are left stored.
- So is an importer's release. The scripts in test/ release this page's examples, and programs with and without claims of their own.

The tests also compare each call with a slow model that has no buckets, and fill, flood and restart the largest tables.

## Speed
With 32-byte identifiers on one core, a report takes about 0.1 µs and finding the nearest 20 about 0.5 µs, whether the table has 300 contacts or 5,000. Some calls can read every contact:
- Asking for checks or a refresh takes up to 5 µs for 5,000 contacts. If all are due, sorting them takes 0.4 ms, so ask for several checks at once.
- A failure that takes hearsay to the limit searches for a good contact.
- With one per address, a mention or an answer of a contact that isn't stored searches for a holder. For 5,000 contacts, that takes about 3 µs with integer addresses and 12 µs with short Texts.

## Working on the package
| Where | What's there |
|-|-|
| kbuckets.stet, table/ | These have the public types and the table, with a file for each job. |
| bucket.stet, bucket/ | These have what happens within one bucket. |
| bits.stet | It has the arithmetic on identifiers. |
| proved.stet, proofs/ | These have the claims about runs of calls, and the lemmas. |
| tests/, test/ | These have the tests by subject, and the scripts that import the package. |
| NOTES.md | It has the rules that any change must keep, and the finer points of behavior. |

Before you commit, run `stet prove --thorough` and `stet test --thorough --scripts`. To measure speed, run `stet build bench/main.stet -o tmp/bench`, and then `tmp/bench`.
