# Notes

## Open questions about the spec
- **Does "seen" count as answering?** We say no. Anyone can mention a contact or forge a message from it, so seeing a stored contact changes nothing. Only an answer clears its failures and puts off its next check.
- **When has a contact stopped answering?** The spec gives no number. We say after three failures with no answer between them, and the user can choose another number.
- **Is a waiting contact protected from newcomers too?** We say no, only a stored one is. The spec has each newcomer kept on a short list, so the one that was reported longest ago makes room.
- **Is a stored identifier at a new address the same contact?** We say it's a newcomer, since otherwise anyone could displace a contact by claiming its identifier.

## Rules that must always hold
1. A contact that keeps answering is never displaced by a newcomer.
2. No bucket, and no waiting list, ever exceeds its size.
3. Each identifier belongs to exactly one bucket, chosen by how many leading bits it shares with ours, and is never held twice.
4. Only the bucket that covers our own identifier splits, and a split loses nobody.
5. A newcomer to a full bucket is kept waiting, and the table names a contact of that bucket to check.
6. A nearest lookup returns the closest stored contacts, in exact order of exclusive-or distance.

## Other rules
- A stale contact is only replaced when there's no other room: a free place or a split comes first. The exception is its own identifier at a new address, which replaces it at once.
- If a bucket has several stale contacts, the one that has gone longest since it answered, or was stored, is replaced first.
- A waiting contact that's reported again becomes the newest, at the address that was last reported. Answering gives it no priority over being seen.
- A waiting contact that gets a place starts with no failures, and is the last of its bucket to be checked.
- Removing a stored contact gives its place to the newest waiting one.
- Buckets never merge, even when they're empty.
