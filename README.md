# kbuckets
A bounded contact table for a member of a peer-to-peer network, in the style of Kademlia. It keeps many contacts near your own identifier and few far away, and finds the closest ones to any target by exclusive-or distance.

You report each contact that you see, that answers or that fails to. The table says what became of it, whom to check and what to look up. It uses no network and no clock, so telling it the time and sending the requests is up to you.

## Using it
Add it to your project with `stet add PATH/TO/THIS/FOLDER p2p/kbuckets`.

```stet
import p2p/kbuckets { Contact, Limits, Table }

fn main() {
  // Identifiers of one byte and addresses that are Text. A real network has 20 or 32 bytes.
  var table = Table<1, Text>.new([0x00], Limits { bucket_size: 2 })
  table.seen(Contact { id: [0x80], address: "ann" })
  table.seen(Contact { id: [0xc0], address: "bob" })
  table.seen(Contact { id: [0x01], address: "cy" })

  // The far bucket is full, so Dee waits, and the table names Ann.
  match table.seen(Contact { id: [0xf0], address: "dee" }) {
    :waiting(contact) | :conflict(contact) => check(edit table, contact)
    else => {}
  }

  for contact in table.nearest([0xff], 2) { Console.print(contact.address) }  // dee, then bob
}

fn check(edit table: Table<1, Text>, contact: Contact<1, Text>) {
  while not ping(contact) {
    if table.failed(contact) is not :retry { return }
  }

  table.answered(contact)
}

// Your own request goes here. It only succeeds if the reply comes from `contact.id`.
fn ping(contact: Contact<1, Text>) -> Bool { contact.address != "ann" }
```

demo/main.stet is a longer example, in which peers come and go.

A `Table<n, Address>` has identifiers of n bytes, from 1 to 4,095, which are plain `[u8; n]` arrays. An Address is any type of yours that owns its data, can be copied and has `==`. An address has to equal itself, or the table won't recognize it, so keep a NaN out of it.

**An address's `==` has to compare everything that's needed to reach the peer,** such as the port as well as the host. The table can't tell equal addresses apart. If `==` ignores the port, then a mention of a live peer at a false port is `:known`, and failures at that port count against the live peer. So anyone can make it stale, and have it replaced. On the other hand, if `==` compares something that changes, such as a latency, each change looks like a move to another address.

| Call | What it does |
|-|-|
| `Table.new(own_id, limits)` | Makes an empty table. The limits can be left out. |
| `seen(contact)` | Reports a contact that sent a request, or that a peer mentioned. Anyone can make up such a *mention*, so it never replaces a stored contact. Nothing changes if it's stored already, or is waiting and has answered. |
| `answered(contact)` | Reports an answer. A stored contact has its failures cleared, and any other is a newcomer, which can replace a stale contact. |
| `failed(contact)` | Reports a request that got no answer. This is how made-up contacts get forgotten. A contact is *hearsay* if it hasn't answered since it entered the table, whether stored or waiting. |
| `remove(id)` | Forgets a stored or waiting contact at once, and returns it. A place that this frees goes to a waiting contact, as it does after a failure. |
| `nearest(target, count)` | Returns up to `count` stored contacts, closest first. |
| `nearest_good(target, count)` | Does the same among *good* contacts alone. Use it for replies to peers, and to start your own lookups. A stored contact is good if it isn't stale, and was stored by its answer or has answered since it was stored. One from the waiting list has to answer again. |
| `set_time(now)` | Tells the table the time, in whole seconds from 0 up. An earlier time than its own leaves it where it is. `now` shows its time, which starts at 0, and `knows_time` whether it has been told one. |
| `next_checks(count)` | Hands out up to `count` stored contacts whose due time has come, earliest first, with ties going to the nearest to your identifier. |
| `next_refresh(random_id)` | Hands out one target to look up, or none if no bucket needs a refresh. |
| `get(id)`, `has(id)`, `size()`, `contacts()` | Read the stored contacts. |
| `buckets`, `bucket_index(id)` | Show each bucket's `stored` and `waiting` lists and its `refreshed_at`, and which bucket covers an identifier. A stored entry has its `contact`, `failures`, `due` time, `is_good(table.limits)` and `is_hearsay()`. A waiting list is oldest first, and each of its items has a `contact` and `has_answered`, which is true if it began to wait by an answer or has given one since. |
| `id_from_bytes<n>(bytes)` | Reads an identifier from a message, or returns none if it's the wrong size. |
| `shared_bits(a, b)`, `is_closer(a, b, target)` | Compare identifiers, as when you merge other peers' replies. |

| Limit | Default | Meaning |
|-|-|-|
| `bucket_size` | 20 | The most contacts that a bucket stores |
| `waiting_size` | 5 | The most newcomers that wait at a bucket. The oldest that hasn't answered makes room, or the oldest of all if every one has. |
| `failure_limit` | 3 | How many failures in a row make a contact *stale*, so that it can be replaced |
| `check_interval` | 900 | The seconds until a contact is due for a check, once it has answered or gone stale |
| `pause` | 10 | The seconds after a failure in which another doesn't count, and until a check is tried again |
| `refresh_interval` | 3,600 | The seconds after a bucket's refresh until it can need another |
| `one_per_address` | false | Whether an address is held by at most one identifier. See [One per address](#one-per-address). |

Each number is at least 1, and no limit or time is too large. A table has at most one bucket for each bit of an identifier.

| `seen` and `answered` return | Meaning |
|-|-|
| `:added` | It's now stored. |
| `:replaced(old)` | It answered, and is now stored in place of a stale contact or, in a [restart](#one-per-address), of its address's holder. |
| `:known` | It was stored already. |
| `:waiting(contact)` | Its bucket is full, so it waits. **Check `contact`,** which is the bucket's first stale contact, or else its first: the one that has gone longest since it answered or was stored. |
| `:conflict(contact)` | It was ignored, since `contact` has its identifier at another address. **Check `contact`.** That's a stored contact or, after a mention, may be a waiting one that has answered. With one per address, it may instead be the stored or waiting contact that holds its address. |
| `:own_id` | It has your own identifier, so it was ignored. |

| `failed` returns | Meaning |
|-|-|
| `:retry` | It's still under the failure limit. **Check it again.** `next_checks` hands it out after a pause. |
| `:too_soon` | Nothing changed, even if it's stale. Less than a pause has passed since its last counted failure, with no answer between. A table that has never been told a time doesn't return this. |
| `:replaced_by(new)` | It's gone, and the *next in line* is now stored. That's the newest waiting contact that has answered, or the newest of all if none has. |
| `:stale` | Nobody is waiting, so it stays until a newcomer that answers needs its place, or it fails again and is replaced or dropped. Lookups still return it, unless you `remove` it. |
| `:dropped` | It's now forgotten. Either it was only waiting, even if it had answered, or it would have been `:stale`, but it's hearsay and the table stores a good contact. While nobody is good hearsay stays, so your first contacts survive starting offline. |
| `:unknown` | The table doesn't hold that identifier at that address. |

**A peer that has moved gets in by answering at its new address.** While its old address is stored, a mention of the new one is a `:conflict`, even if the old one is stale. So check the old address, and if that turns out stale or gone, send the new one a request and report its answer. That replaces a stale entry at once. If a waiting contact has taken the place by then, the peer is a newcomer like any other. The table doesn't remember the new address for you. A peer that was only waiting moves as soon as it answers at the new address.

**Send a contact one check at a time.** The table goes on naming it until you report its answer, and unless you tell it the time each `failed` counts, so three checks that are lost together would make it stale.

**Only report an answer that comes from the contact's identifier.** If any reply from its address counts, then made-up identifiers at one live address pass every check, and can hold a whole bucket for good.

## One per address
A peer that restarts often comes back with a new identifier, and one address can make up enough identifiers to fill your nearest buckets. With `Limits { one_per_address: true }`, no two contacts, stored or waiting, have the same address. An address's *holder* is the contact that's stored or waiting at it, in any bucket. It's free again as soon as its holder has left the table or moved.

If you report a contact whose address has a holder with another identifier, the first row that fits applies:

| The report | What happens |
|-|-|
| Would be `:own_id` or a `:conflict` without the option | It has that same result, and nothing changes. |
| Is a mention | It's a `:conflict` that names the holder, and nothing changes. |
| Is an answer, and the holder is stored, has answered (even if only while it waited) and isn't stale | The same, since a contact that keeps answering is never displaced. |
| Is an answer, and the holder is stale, hearsay or only waiting | It's a *restart*, and the holder is forgotten. |

In a restart, if the holder is stored in the newcomer's bucket and the newcomer's identifier isn't stored, the result is `:replaced(holder)`. The newcomer goes last, stops waiting if it was, and splits nothing. Otherwise the holder leaves first, as by `remove`, and then the answer is handled as usual.

**A peer that has restarted gets in once its old identifier is stale or gone,** or at once if that's hearsay or only waiting. Check the holder that the conflict names. A reply from the new identifier counts as a failure of the old one. When that's stale or gone, send the new one a request and report its answer, since the table doesn't remember it for you. If you're sure of a restart, `remove` the holder and report the answer again at once.

**Two addresses are the same only if they're equal,** by your Address type's `==`. So two ports of one machine count as two addresses, as do two spellings of one address. Don't have `==` ignore the port to count each machine once, since [a false port then counts against a live peer](#using-it).

With the option on, a report takes time in proportion to the number of contacts, unless it's of one that's already stored. See [Speed](#speed).

## Keeping it fresh
Reports only name a contact to check when a newcomer wants its place, which seldom happens in your nearest buckets. So a node should also run an upkeep loop:

```stet
import p2p/kbuckets { Contact, Id, Table }
import tasks

type Peer = Contact<20, Text>
type Peers = Table<20, Text>

fn main() {
  start = Clock.monotonic()
  var table = Peers.new(random_id())

  // Add your first contacts before the loop, since a refresh is used up even with nobody to ask.
  table.seen(Peer { id: random_id(), address: "ann" })
  table.seen(Peer { id: random_id(), address: "bob" })

  for _ in 0..2 {  // A real node goes on until it's stopped.
    keep_fresh(edit table, start)
    if tasks.sleep(1s) is not :woke { break }
  }

  for peer in table.nearest_good(random_id(), 20) { Console.print(peer.address) }  // only bob
}

fn keep_fresh(edit table: Peers, start: MonotonicTime) {
  tell_time(edit table, start)
  for peer in table.next_checks(8) {
    has_answered = ping(peer)
    tell_time(edit table, start)  // A report counts as of the last time that the table was told.
    if has_answered { table.answered(peer) } else { table.failed(peer) }
  }

  if table.next_refresh(random_id()) is some(target) { look_up(edit table, target) }
}

fn tell_time(edit table: Peers, start: MonotonicTime) {
  table.set_time((Clock.monotonic() - start).seconds())
}

fn random_id() -> Id<20> {
  kbuckets.id_from_bytes<20>(Random.bytes(20)) else panic("20 bytes make an identifier")
}

// Your own requests go here. A real lookup also reports each failure, and each peer that's mentioned.
fn ping(peer: Peer) -> Bool { peer.address != "ann" }

fn look_up(edit table: Peers, target: Id<20>) {
  // Start from good contacts, since the others may be made up. A new node has none yet.
  var peers = table.nearest_good(target, 3)
  if peers.is_empty() { peers = table.nearest(target, 3) }
  for peer in peers {
    if ping(peer) { table.answered(peer) }
  }
}
```

**Use a monotonic clock,** such as the seconds since your node started, and not the time of day. The table's time never goes back. So if a clock jumps ahead and is then put right, time stands still for the table until the clock catches up: checks and refreshes stop coming round, and each repeated failure is too soon.

**Make the pause longer than a request's time limit,** or a contact can be handed out again while its check is under way. A check that you never report isn't a failure.

Whichever of these happened last sets a stored contact's *due time*. It's an i128, so it's exact even past the largest Int. Being named by a `:waiting` or a `:conflict` doesn't change it.

| The contact | It's due |
|-|-|
| Is stored by a mention, or from the waiting list | At once |
| Answers, or is stored by its answer | A check interval later |
| Has a failure that counts | A pause later, or a check interval later if it's now stale |
| Is handed out by `next_checks` | A pause later |

A bucket *needs a refresh* if it hasn't had one for a refresh interval or more, and either covers your identifier or has fewer good contacts than the bucket size. But one that doesn't cover your identifier needs none unless it, or a nearer bucket, stores a good contact. A new table's bucket and both halves of a split have never had one, which counts as longest of all. `next_refresh` chooses the one that has gone longest without, with ties going to the nearest to your identifier, and it has then had its refresh. If it covers your identifier, that's the target. Otherwise the target has the leading bits that put it in that bucket, and the rest of `random_id`.

## What's proved
These rules are proved for any limits, for identifiers of 20 and 32 bytes with Text addresses. What each single call does is also proved at 20 bytes for an address that holds a float and a Set, and whose `==` can be any relation. The proofs take your reports and times as true, so it's up to you to report each answer, to keep the time current and to send one check at a time.

**Keeping a place**
- A stored contact that answers again before it reaches the failure limit keeps its place and its address, unless you remove it.
- Once the table has been told a time, a stored contact with no failures takes at least (failure limit − 1) pauses to become stale or be replaced. Until it's told one, every failure counts.
- Those two have one exception: with one per address, hearsay gives way to an answer at its address. No newcomer displaces a stored contact that has answered and isn't stale.
- With nobody waiting, a failure never removes a stored contact that has answered, nor any stored contact while none is good.
- A contact only stops being hearsay by its own answer, and never becomes hearsay again while it's stored or waiting.
- No run of mentions removes a stored contact or changes its address, even if it's stale.
- Of the contacts that wait at a bucket and have answered, a run of mentions pushes out at most the oldest, and only if they filled the whole list. No mention changes the address of one that still waits.

**Buckets**
- No bucket or waiting list exceeds its size, and there are no more buckets than bits.
- An identifier is held at most once, in the bucket for the number of leading bits that it shares with yours, or the last bucket if it shares more. Your own is never held.
- Only the bucket that covers your identifier splits, and only for a newcomer that finds it full. It splits just until the newcomer has room or belongs to a farther bucket. Nobody is lost, and contacts keep their order.
- Nobody waits at a bucket that has a free place, and nobody who has answered waits at one that has a stale contact.

**Reports**
- A contact only gets in by being seen or by answering, at that address. One that was removed or replaced doesn't come back until it's reported again.
- Apart from a restart, a newcomer that isn't ignored takes a free place if there is one. If not, and it answered, it replaces its bucket's first stale contact. Failing that, it goes last on the waiting list. A mention of one that already waits and has answered changes nothing.
- A full waiting list makes room by forgetting its oldest that hasn't answered, or else its oldest.
- A contact goes last in its bucket when it's stored, and each time that it answers after that.
- Each failure of a stored contact counts once, unless it's too soon. If it counts at or past the limit the next in line takes its place, and if nobody is waiting it stays, unless it's hearsay and the table stores a good contact. Then it's dropped. The next in line also gets a place that `remove` frees.
- `seen`, `answered`, `failed` and `remove` return what the tables above say, including whom to check, and change nothing else. Apart from a split or a restart, each touches only one bucket.

**One per address**
- With the option on, no two contacts, stored or waiting, ever have the same address.
- A report at an address that another identifier holds does just what [that section's table](#one-per-address) says. So a holder only keeps out a peer that answers there if it's stored, has answered and isn't stale.
- In the holder's bucket, a restart forgets only the holder, any contact that its result names as replaced, and the newcomer's own old address.
- The option affects no other report. With it off, sharing an address makes no difference.

**Lookups**
- `nearest` returns only stored contacts, in strictly increasing distance, and leaves one out only if it returns `count` closer ones. Distance is the exclusive or of two identifiers, read as one number.
- `nearest_good` does the same among good contacts. It never returns one that hasn't answered at that address.
- `get` and `has` find exactly the stored contacts, `contacts` returns each of them once, and `size` counts them.
- `shared_bits`, `is_closer` and `bucket_index` are right to the last bit, and `id_from_bytes` accepts exactly the right size and keeps every byte.

**Upkeep**
- Telling the time, and asking for checks or refreshes, never changes who is stored or waiting, their order or their failures. Only `set_time` changes the time, and never to an earlier one.
- Due times are set as [their table](#keeping-it-fresh) says. `next_checks` hands out only contacts that are due, earliest first and then nearest to you. It leaves one out only if it hands out `count` that come before it.
- `next_refresh` chooses the bucket and the target as described above, and returns none only if no bucket needs a refresh. Only it and a split change when a bucket last had one.
- Asking twice at the same time, with no report between, never hands out the same contact twice, or refreshes the same bucket twice.

**No call panics,** apart from the caller's mistakes in the next section. Your own release proves this again for your width and address type.

To have another rule proved for your own types, put it as a claim on a function of yours that calls the table, as test/prove_own_claims.sh does. Once your program has any claim, even an unrelated one, its release proves some of the package's again for your types, which takes about 20 seconds the first time. Those claims assume nothing about your address, so it can hold a float or a Set, or have its own `==`. Your own claims have two limits:
- To say that a contact or a bucket is unchanged, write `identical(a, b)`, since `a == b` is false if they hold a NaN. `stores_contact` and `holds_contact` compare in that way, and `recognizes` goes by your `==`.
- One per address only keeps addresses distinct if your `==` is symmetric and transitive. If the prover can't see that it is, as with a Map or a recursive type that holds a float, make `kbuckets.has_consistent_equality<Address>()` a condition of your claim.

## What's checked at run time
A limit below 1, a negative count or time, or a table with identifiers of no bytes is the caller's mistake. It's refused where it's passed, by the compiler if it can tell, and otherwise by a panic.

## What's only tested
- The default limits, and the order of the list that `contacts` returns.
- What the calls do with other widths and address types. The private bit arithmetic in bits.stet is proved for every width, but the calls that you make aren't. The tests use the table with widths from 1 to 64 bytes, and with addresses that are Text, integers, records and variants.
- That a program which imports the package can be released. The scripts in test/ release the two examples above, and a program that makes every call under `must not panic`. They also release programs with claims of their own, whose addresses hold a float, a Set or a port that `==` ignores.

The tests compare each call with a slow model that has no buckets, and each lookup with a full sort. They do that at 2, 3, 20, 32 and 64 bytes with small limits, and at 20 and 32 bytes with crowded buckets of the default size, where time doesn't pass. They also fill every bucket of a table of each of those two widths. At 32 bytes they flood it with mentions, ask for all its checks and refreshes, and have it forget all its hearsay. With one per address, they compare long runs in which identifiers compete for a few addresses, flood a table from one address, and restart 4,000 peers of a full one. They also run upkeep after any mix of true and false mentions, and check that only live peers are left stored.

## Speed
bench/main.stet reports a million peers with 32-byte identifiers. On one core, a report takes about 0.1 µs, and finding the nearest 20 takes about 0.5 µs, whether the table has 300 contacts or 5,000. A lookup only sorts the buckets that it needs. Asking for checks or a refresh can read every contact, which takes up to 0.5 µs for 300 and 5 µs for 5,000. `next_checks` also sorts those that are due, which takes 0.4 ms if all 5,000 are, so ask for several at once. A failure that leaves hearsay stale looks for a good contact, so it can read every contact too.

With one per address, a report of a contact that isn't stored compares its address with that of every contact, stored or waiting, until it finds the holder. With integer addresses that takes about 0.3 µs for 300 contacts and 3 µs for 5,000, and with short Texts about 0.7 µs and 12 µs. Reports of stored contacts and all other calls cost what they do without it. With the option off, there's no such search.
