// Anyone can mention a contact, so a mention must count for less than an answer.
import kbuckets { Candidate, Contact, Limits, Table }
import random
import ./helpers {
  ann, bob, cy, dee, eve, far_contacts, fay, gus, hal, make_stale, peer, random_id, usual_table,
  waiting_contacts,
}

const limits = Limits { bucket_size: 2, waiting_size: 3, failure_limit: 2 }

test "a mention waits while a stale contact gets another check" {
  var table = usual_table(limits)
  make_stale(edit table, ann)
  make_stale(edit table, bob)
  expect table.seen(dee) == :waiting(ann)
  expect table.answered(ann) == :known
  expect table.seen(eve) == :waiting(bob)
  expect table.failed(bob) == :replaced_by(eve)
  expect far_contacts(table) == [ann, eve] and waiting_contacts(table) == [dee]
}

test "a stale contact is named first, and a waiting one that answers replaces it" {
  var table = usual_table(limits)
  make_stale(edit table, bob)
  expect table.seen(dee) == :waiting(bob)
  expect table.seen(eve) == :waiting(bob)
  expect table.answered(dee) == :replaced(bob)
  expect far_contacts(table) == [ann, dee] and waiting_contacts(table) == [eve]
}

test "only an answer moves a stale contact to another address" {
  var table = usual_table(limits)
  make_stale(edit table, ann)
  before = table
  expect table.seen(peer(0x80, "x")) == :conflict(ann)
  expect table.buckets == before.buckets
  expect table.answered(peer(0x80, "x")) == :replaced(ann)
  expect far_contacts(table) == [bob, peer(0x80, "x")]
}

test "a waiting contact that answers from another address leaves the list too" {
  var table = usual_table(limits)
  make_stale(edit table, bob)
  table.seen(dee)
  expect table.answered(peer(0xf0, "x")) == :replaced(bob)
  expect far_contacts(table) == [ann, peer(0xf0, "x")] and waiting_contacts(table) == []
}

test "a mention still takes a place that's free, or that a split makes" {
  var table = usual_table(limits)
  make_stale(edit table, cy)
  expect table.seen(peer(0x40)) == :added
  expect table.seen(peer(0x20)) == :added
  expect table.has(cy.id) and table.size() == 5
}

test "after our own outage, a thousand made-up mentions replace nobody" {
  var rng = random.new(1), table = Table<20, Text>.new([0; 20])
  for _ in 0..5000 {
    table.answered(Contact { id: random_id(edit rng), address: "real" })
  }

  // Each waiting contact gets a place in the outage, and goes stale in its turn.
  for _ in 0..10 {
    for contact in table.contacts() { table.failed(contact) }
  }

  contacts = table.contacts()
  expect contacts.size > 150
  for contact in contacts { expect table.failed(contact) == :stale }
  for _ in 0..1000 {
    table.seen(Contact { id: random_id(edit rng), address: "made up" })
  }

  expect contacts.count(contact => table.get(contact.id) != contact) == 0
}

test "a mention neither moves nor overtakes a waiting contact that has answered" {
  var table = usual_table(limits)
  expect table.answered(dee) == :waiting(ann)
  expect table.seen(peer(0xf0, "x")) == :conflict(dee)
  expect table.seen(eve) == :waiting(ann)
  expect table.seen(dee) == :waiting(ann)
  expect waiting_contacts(table) == [dee, eve]
  expect table.failed(ann) == :retry
  expect table.failed(ann) == :replaced_by(dee)
}

test "mentions push each other out, and only get a place after those who answered" {
  var table = usual_table(limits)
  table.answered(dee)
  for contact in [eve, fay, gus, hal] { table.seen(contact) }
  expect waiting_contacts(table) == [dee, gus, hal]
  table.remove(ann.id)
  expect far_contacts(table) == [bob, dee]
  table.remove(bob.id)
  expect far_contacts(table) == [dee, hal] and waiting_contacts(table) == [gus]
}

test "if all who wait have answered, mentions push out just the oldest" {
  var table = usual_table(limits)
  for contact in [dee, eve, fay] { table.answered(contact) }
  table.seen(gus)
  expect waiting_contacts(table) == [eve, fay, gus]
  table.seen(hal)
  expect waiting_contacts(table) == [eve, fay, hal]
  table.remove(ann.id)
  expect far_contacts(table) == [bob, fay]
}

test "a mention moves a waiting contact until it has answered, and then only an answer does" {
  var table = usual_table(limits)
  dee_at_x = peer(0xf0, "x")
  eve_at_y = peer(0xe0, "y")
  for contact in [dee, eve] { table.seen(contact) }
  expect table.seen(dee_at_x) == :waiting(ann)
  expect waiting_contacts(table) == [eve, dee_at_x]

  for contact in [eve, eve_at_y] { table.answered(contact) }
  expect table.buckets[0].waiting == [
    Candidate { contact: dee_at_x, has_answered: false },
    Candidate { contact: eve_at_y, has_answered: true },
  ]

  expect table.seen(eve) == :conflict(eve_at_y)
  expect table.failed(eve) == :unknown
  expect table.failed(eve_at_y) == :dropped
}
