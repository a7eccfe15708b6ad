# Notes

## Open questions about the spec
**May a program with a claim of its own go on proving the package's claims again?** Stet has it prove the claims on the types that it uses, such as `Table`, even if its own is unrelated. That passes, but takes about 20 seconds the first time. The only way found to avoid it is to remove those claims, which importers' own proofs rely on. So they stay, and rule 7 allows it.

## Rules that must always hold
1. A stored contact that has answered and isn't stale is never displaced by a newcomer. Nor is stored hearsay that isn't stale, except by an answer at its address with one per address.
2. No bucket, and no waiting list, ever exceeds its size.
3. Each identifier belongs to exactly one bucket, chosen by how many leading bits it shares with ours, and is never held twice.
4. Only the bucket that covers our own identifier splits, and a split loses nobody.
5. A newcomer to a full bucket is kept waiting, and the table names a contact of that bucket to check, unless a split makes room, or it has answered and replaces a stale contact or, in a restart, its address's holder. One whose identifier is already stored doesn't wait, and nor does a mention at another address of a waiting contact that has answered, or one that's refused because its address has a holder.
6. A nearest lookup returns the closest stored contacts, in exact order of exclusive-or distance. The second lookup does the same among good contacts alone.
7. A program that imports the package can be released, whatever its address type. If it has no claim of its own, it doesn't prove the package's claims again. If it has one, it does, so none of them may take it for granted that an address equals itself, or that equal addresses are identical.
8. No run of mentions (reports by `seen`), however long, removes a stored contact or changes its address.
9. No run of mentions, however long, pushes out more than one of a bucket's waiting contacts that have answered, or changes the address of any that stays.
10. Once the table has been told a time, a contact with no failures takes at least (failure limit − 1) pauses to become stale, whatever is reported.
11. Telling the time, and asking for checks or refreshes, never changes who is stored or waiting, their order or their failures.
12. In a table that's never told a time, no failure is too soon.
13. The table reads no clock, its time never goes back, and no time or limit is too large.
14. With one per address, no two contacts in the table, stored or waiting, ever have the same address.
15. Without it, which is the default, no call is affected by whether contacts share an address.
16. With nobody waiting, failures never remove a stored contact that has answered, even if it only answered while it waited.
17. In the holder's bucket, a restart forgets only the holder and any contact that its result names as replaced.

## Other rules
- An answer only replaces a stale contact when there's no other room: a free place or a split comes first. The exceptions are a restart, and an answer from its own identifier at a new address, which replaces it at once.
- A stored identifier's new address isn't remembered. So if somebody waits when the old address reaches the failure limit, they get the place, and not the peer that moved.
- If a bucket has several stale contacts, the one that has gone longest since it answered, or was stored, is the one that's named for a check, or replaced by an answer.
- An answer from a waiting identifier makes it the newest, at that address. So does a mention of one that hasn't answered. If either is refused because that address has a holder, it goes on waiting as it was.
- Rule 1 is about stored contacts. A waiting one that has answered can still be pushed out of a full list, and is then forgotten, so a later mention of its identifier waits at whatever address it gives.
- A waiting contact that gets a place starts with no failures, and goes last in its bucket, so a report names it last, though it's due at once.
- Hearsay that went stale while nobody was good is only dropped by its next failure that counts, and not as soon as somebody is good.
- Buckets never merge, even when they're empty.
- Whatever happens before the table is told a time happens at 0. Checks and refreshes are handed out as at 0, and a failure from then makes another too soon until the time is a pause.
- A due time is exact, even past the largest time that the table can be told. Such a contact never comes due.
- A stale contact's failure that isn't too soon counts, though its failures stay at the limit. So it starts a new pause, and sets its due time.
