# Notes
README.md defines the terms that are used here.

## Rules that must always hold
1. Unless the user removes it, a stored contact only loses its place or its address in these ways, and so never by a mention:
   - It's stale, and a newcomer's answer replaces it or takes its address.
   - It fails at or past the failure limit, and a waiting contact gets its place.
   - It's hearsay, and fails at or past the failure limit while the table stores a good contact.
   - It's hearsay, and with one per address another identifier answers at its address.
2. No run of mentions, however long, pushes out more than one of a bucket's waiting contacts that have answered, or changes the address of any that stays.
3. No bucket, and no waiting list, ever exceeds its size. Nobody waits at a bucket that has a free place, and nobody who has answered waits at one that has a stale contact.
4. Each identifier belongs to exactly one bucket, chosen by how many leading bits it shares with ours, and is never held twice.
5. Only the bucket that covers our own identifier splits, and a split loses nobody.
6. A newcomer to a full bucket is kept waiting, and the table names a contact of that bucket to check. The exceptions are a conflict, a split that makes room, and an answer that replaces a stale contact or, in a restart, its address's holder.
7. `nearest` returns the closest stored contacts, in exact order of exclusive-or distance. `nearest_good` does the same among good contacts alone.
8. With one per address, no two contacts, stored or waiting, ever have the same address.
9. In the holder's bucket, a restart forgets only the holder, any contact that its result names as replaced, and the newcomer's own old address.
10. Once the table has been told a time, a contact with no failures takes at least (failure limit − 1) pauses to become stale, whatever is reported.
11. Telling the time, and asking for checks or refreshes, never changes who is stored or waiting, their order or their failures.
12. The table reads no clock, its time never goes back, and no time or limit is too large.
13. A program that imports the package can be released, whatever its address type. If it has no claim of its own, it doesn't prove the package's claims again. If it has one, it may, so none of them can take it for granted that an address equals itself, or that equal addresses are identical.

## Other rules
- A stored identifier's new address isn't remembered. So if somebody waits when the old address reaches the failure limit, they get the place, and not the peer that moved.
- An answer from a waiting identifier makes it the newest, at that address. So does a mention of one that hasn't answered. If either is refused because that address has a holder, it goes on waiting as it was.
- A waiting contact that has answered is forgotten if it's pushed out of a full list, so a later mention of its identifier waits at whatever address it gives.
- A waiting contact that gets a place starts with no failures, and goes last in its bucket, so a report names it last, though it's due at once.
- Hearsay that went stale while nobody was good is only dropped by its next failure that counts, and not as soon as somebody is good.
- A bucket splits just until the newcomer has room or belongs to a farther bucket, and its contacts keep their order. Buckets never merge, even when they're empty.
- Whatever happens before the table is told a time happens at 0. Checks and refreshes are handed out as at 0, and a failure from then makes another too soon until the time is a pause.
- Being named by a `:waiting` or a `:conflict` doesn't change when a contact is due.
- A due time is exact, even past the largest time that the table can be told. Such a contact never comes due.
- A stale contact's failure can be too soon, like any other. If it isn't, it counts, though its failures stay at the limit. So it starts a new pause, and sets its due time.
