// Who waits at a full bucket, and whom the table names for a check meanwhile.
import kbuckets { Candidate, Limits }
import ./helpers { peer, stored_ids, table_of, usual_table, waiting_contacts, waiting_ids }

const limits = Limits { bucket_size: 2, waiting_size: 3 }

test "a newcomer to a full bucket waits, and with nobody stale the oldest contact is named" {
  var table = table_of([0x80, 0x81], limits)
  expect table.seen(peer(0x90)) == :waiting(peer(0x80))
  expect stored_ids(table) == [[0x80, 0x81], []] and waiting_ids(table) == [0x90]
  expect not table.has([0x90]) and table.size() == 2
}

test "a contact that answers its check stays, and the next one is named" {
  var table = table_of([0x80, 0x81, 0x90], limits)
  expect table.answered(peer(0x80)) == :known
  expect stored_ids(table) == [[0x81, 0x80], []] and waiting_ids(table) == [0x90]
  expect table.seen(peer(0x91)) == :waiting(peer(0x81))
}

test "with nobody stale, a newcomer that answers is placed like one that's mentioned" {
  var table = table_of([0x80], limits)
  expect table.answered(peer(0x81)) == :added
  expect table.answered(peer(0x90)) == :waiting(peer(0x80))
  expect table.answered(peer(0)) == :own_id
}

test "a waiting list that's full of hearsay forgets whoever was mentioned longest ago" {
  expect waiting_ids(table_of([0x80, 0x81, 0x90, 0x91, 0x92, 0x93], limits)) == [0x91, 0x92, 0x93]
}

test "waiting hearsay that's mentioned again moves to the end, and pushes nobody out" {
  expect waiting_ids(table_of([0x80, 0x81, 0x90, 0x91, 0x92, 0x91], limits)) == [0x90, 0x92, 0x91]
}

test "waiting hearsay has the address that was last mentioned" {
  var table = table_of([0x80, 0x81, 0x90], limits)
  expect table.seen(peer(0x90, "elsewhere")) == :waiting(peer(0x80))
  expect waiting_contacts(table) == [peer(0x90, "elsewhere")]
}

test "a waiting list shows who began to wait by an answer, or has given one since" {
  var table = table_of([0x80, 0x81, 0x90, 0x91], limits)
  table.answered(peer(0x92))
  table.seen(peer(0x92))
  table.answered(peer(0x90))
  expect table.buckets[0].waiting == [
    Candidate { contact: peer(0x91), has_answered: false },
    Candidate { contact: peer(0x92), has_answered: true },
    Candidate { contact: peer(0x90), has_answered: true },
  ]
}

test "a contact that's pushed out keeps neither its identifier nor its address, though it answered" {
  var table = usual_table()
  for contact in [peer(0x90, "D"), peer(0xa0, "E"), peer(0xb0, "F"), peer(0xd0, "G")] {
    table.answered(contact)
  }

  expect waiting_ids(table) == [0xa0, 0xb0, 0xd0]
  expect table.seen(peer(0x90, "H")) == :waiting(peer(0x80, "A"))
  expect waiting_contacts(table) == [peer(0xb0, "F"), peer(0xd0, "G"), peer(0x90, "H")]
  expect table.seen(peer(0x02, "E")) == :added
}

test "a split nearer to the own identifier leaves a waiting list alone" {
  table = table_of([0x80, 0x81, 0x90, 0x40, 0x41, 0x20], limits)
  expect table.buckets.map(bucket => bucket.waiting.map(candidate => candidate.contact))
    == [[peer(0x90)], [], []]
}
