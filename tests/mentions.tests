// Anyone can mention a contact, so a mention must count for less than an answer.
import kbuckets { Candidate, Contact, Limits, Table }
import random
import ./helpers { peer }

type Peer = Contact<1, Text>

const ann = peer(0x80, "ann")
const bob = peer(0xc0, "bob")
const cy = peer(0x01, "cy")
const dee = peer(0xf0, "dee")
const eve = peer(0xe0, "eve")
const fay = peer(0xd0, "fay")
const gus = peer(0xb0, "gus")
const hal = peer(0xa0, "hal")

// The far bucket is full, with Ann and then Bob.
fn full_table() -> Table<1, Text> {
  var table = Table<1, Text>.new([0], Limits { bucket_size: 2, waiting_size: 3, failure_limit: 2 })
  for contact in [ann, bob, cy] { table.answered(contact) }
  table
}

fn make_stale(edit table: Table<1, Text>, contact: Peer) {
  expect table.failed(contact) == :retry
  expect table.failed(contact) == :stale
}

fn stored(table: Table<1, Text>) -> List<Peer> {
  table.buckets[0].stored.map(entry => entry.contact)
}

fn waiting(table: Table<1, Text>) -> List<Peer> {
  table.buckets[0].waiting.map(candidate => candidate.contact)
}

test "a mention waits while a stale contact gets another check" {
  var table = full_table()
  make_stale(edit table, ann)
  make_stale(edit table, bob)
  expect table.seen(dee) == :waiting(ann)
  expect table.answered(ann) == :known
  expect table.seen(eve) == :waiting(bob)
  expect table.failed(bob) == :replaced_by(eve)
  expect stored(table) == [ann, eve] and waiting(table) == [dee]
}

test "a stale contact is named first, and a waiting one that answers replaces it" {
  var table = full_table()
  make_stale(edit table, bob)
  expect table.seen(dee) == :waiting(bob)
  expect table.seen(eve) == :waiting(bob)
  expect table.answered(dee) == :replaced(bob)
  expect stored(table) == [ann, dee] and waiting(table) == [eve]
}

test "only an answer moves a stale contact to another address" {
  var table = full_table()
  make_stale(edit table, ann)
  before = table
  expect table.seen(peer(0x80, "x")) == :conflict(ann)
  expect table.buckets == before.buckets
  expect table.answered(peer(0x80, "x")) == :replaced(ann)
  expect stored(table) == [bob, peer(0x80, "x")]
}

test "a waiting contact that answers from another address leaves the list too" {
  var table = full_table()
  make_stale(edit table, bob)
  table.seen(dee)
  expect table.answered(peer(0xf0, "x")) == :replaced(bob)
  expect stored(table) == [ann, peer(0xf0, "x")] and waiting(table) == []
}

test "a mention still takes a place that's free, or that a split makes" {
  var table = full_table()
  make_stale(edit table, cy)
  expect table.seen(peer(0x40)) == :added
  expect table.seen(peer(0x20)) == :added
  expect table.has(cy.id) and table.size() == 5
}

fn stranger(edit rng: random.Rng, address: Str) -> Contact<20, Text> {
  var id = [u8(0); 20]
  id.copy_from(rng.bytes(20))
  Contact { id, address }
}

test "after our own outage, a thousand made-up mentions replace nobody" {
  var rng = random.new(1), table = Table<20, Text>.new([0; 20])
  for _ in 0..5000 { table.answered(stranger(edit rng, "real")) }

  // Each waiting contact gets a place in the outage, and goes stale in its turn.
  for _ in 0..10 {
    for contact in table.contacts() { table.failed(contact) }
  }

  contacts = table.contacts()
  expect contacts.size > 150
  for contact in contacts { expect table.failed(contact) == :stale }
  for _ in 0..1000 { table.seen(stranger(edit rng, "made up")) }
  expect contacts.count(contact => table.get(contact.id) != contact) == 0
}

test "a mention neither moves nor overtakes a waiting contact that has answered" {
  var table = full_table()
  expect table.answered(dee) == :waiting(ann)
  expect table.seen(peer(0xf0, "x")) == :conflict(dee)
  expect table.seen(eve) == :waiting(ann)
  expect table.seen(dee) == :waiting(ann)
  expect waiting(table) == [dee, eve]
  expect table.failed(ann) == :retry
  expect table.failed(ann) == :replaced_by(dee)
}

test "mentions push each other out, and only get a place after those who answered" {
  var table = full_table()
  table.answered(dee)
  for contact in [eve, fay, gus, hal] { table.seen(contact) }
  expect waiting(table) == [dee, gus, hal]
  table.remove(ann.id)
  expect stored(table) == [bob, dee]
  table.remove(bob.id)
  expect stored(table) == [dee, hal] and waiting(table) == [gus]
}

test "if all who wait have answered, mentions push out just the oldest" {
  var table = full_table()
  for contact in [dee, eve, fay] { table.answered(contact) }
  table.seen(gus)
  expect waiting(table) == [eve, fay, gus]
  table.seen(hal)
  expect waiting(table) == [eve, fay, hal]
  table.remove(ann.id)
  expect stored(table) == [bob, fay]
}

test "a mention moves a waiting contact until it has answered, and then only an answer does" {
  var table = full_table()
  dee_at_x = peer(0xf0, "x")
  eve_at_y = peer(0xe0, "y")
  for contact in [dee, eve] { table.seen(contact) }
  expect table.seen(dee_at_x) == :waiting(ann)
  expect waiting(table) == [eve, dee_at_x]

  for contact in [eve, eve_at_y] { table.answered(contact) }
  expect table.buckets[0].waiting == [
    Candidate { contact: dee_at_x, has_answered: false },
    Candidate { contact: eve_at_y, has_answered: true },
  ]

  expect table.seen(eve) == :conflict(eve_at_y)
  expect table.failed(eve) == :unknown
  expect table.failed(eve_at_y) == :dropped
}
