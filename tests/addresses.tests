// With one per address, an address is held by at most one identifier. The answers that take an
// address from its holder are in restarts.tests.
import kbuckets { Contact, Limits, Table }
import ./helpers {
  make_stale, peer, stored_ids, usual_limits, usual_table, waiting_contacts, waiting_ids,
}

test "a mention at a held address is a conflict, whichever bucket has the holder" {
  var table = usual_table()
  expect table.seen(peer(0x02, "A")) == :conflict(peer(0x80, "A"))
  expect table.seen(peer(0xf0, "C")) == :conflict(peer(0x01, "C"))
  expect table.size() == 3 and waiting_ids(table) == []
  expect table.buckets == usual_table().buckets
}

test "without the option, identifiers share an address" {
  var table = usual_table(Limits { ..usual_limits, one_per_address: false })
  expect table.seen(peer(0x02, "A")) == :added
  expect table.seen(peer(0xf0, "C")) == :waiting(peer(0x80, "A"))
}

test "a mention at a held address splits no bucket, until the holder is removed" {
  var table = usual_table()
  expect table.answered(peer(0x02, "D")) == :added
  expect table.seen(peer(0x40, "A")) == :conflict(peer(0x80, "A"))
  expect table.buckets.size == 2
  table.remove([0x80])
  expect table.seen(peer(0x40, "A")) == :added
  expect table.buckets.size == 3
}

test "a report that's ignored without the option gives the same result with it" {
  var table = usual_table()
  make_stale(edit table, peer(0x80, "A"))
  before = table
  expect table.answered(peer(0x00, "A")) == :own_id
  expect table.seen(peer(0x00, "A")) == :own_id
  expect table.answered(peer(0xc0, "A")) == :conflict(peer(0xc0, "B"))
  expect table.seen(peer(0xc0, "A")) == :conflict(peer(0xc0, "B"))
  expect table.seen(peer(0x80, "B")) == :conflict(peer(0x80, "A"))
  expect table.get([0x80]) == peer(0x80, "A") and table.buckets == before.buckets
}

test "a mention doesn't move a waiting contact to a held address" {
  var table = usual_table()
  table.seen(peer(0xe0, "E"))
  table.answered(peer(0xf0, "D"))
  before = table
  expect table.seen(peer(0xf0, "C")) == :conflict(peer(0xf0, "D"))
  expect table.seen(peer(0xe0, "C")) == :conflict(peer(0x01, "C"))
  expect table.buckets == before.buckets
}

test "a waiting contact whose answer is refused at a held address keeps its turn" {
  var table = usual_table()
  for contact in [peer(0xf0, "D"), peer(0xe0, "E")] {
    expect table.answered(contact) == :waiting(peer(0x80, "A"))
  }

  expect table.answered(peer(0xf0, "A")) == :conflict(peer(0x80, "A"))
  expect waiting_contacts(table) == [peer(0xf0, "D"), peer(0xe0, "E")]
  table.remove([0x80])
  expect stored_ids(table) == [[0xc0, 0xe0], [0x01]]
}

test "an address is free once its holder is pushed off the waiting list" {
  var table = usual_table()
  for contact in [peer(0x90, "D"), peer(0xa0, "E"), peer(0xb0, "F"), peer(0xd0, "G")] {
    table.seen(contact)
  }

  expect table.seen(peer(0x02, "E")) == :conflict(peer(0xa0, "E"))
  expect table.seen(peer(0x02, "D")) == :added
}

test "an address is free once its holder has moved, been dropped or been replaced" {
  var table = usual_table()
  make_stale(edit table, peer(0x80, "A"))
  table.seen(peer(0xf0, "D"))
  table.seen(peer(0xf0, "E"))
  expect table.seen(peer(0x02, "D")) == :added
  expect table.failed(peer(0xf0, "E")) == :dropped
  expect table.seen(peer(0xe0, "E")) == :waiting(peer(0x80, "A"))
  expect table.failed(peer(0x80, "A")) == :replaced_by(peer(0xe0, "E"))
  expect table.seen(peer(0x40, "A")) == :added
}

test "no answer at its address displaces a contact that keeps answering" {
  var table = usual_table()
  for _ in 0..each(0, 2) { expect table.failed(peer(0x80, "A")) == :retry }
  before = table
  expect table.answered(peer(each(0x02, 0x90), "A")) == :conflict(peer(0x80, "A"))
  expect table.buckets == before.buckets
}

test "a stale contact can't move to the address of one that keeps answering" {
  var table = usual_table()
  make_stale(edit table, peer(0x01, "C"))
  before = table
  expect table.answered(peer(0x01, "A")) == :conflict(peer(0x80, "A"))
  expect table.buckets == before.buckets
}

type Machine { host: Text, port: u16 }

Machine is Equal {
  fn equals(self, other: Machine) -> Bool { @host == other.host }
}

// README.md warns of this.
test "if equality ignores the port, failures at a false one count against the live peer" {
  var table = Table<1, Machine>.new([0])
  table.answered(Contact { id: [0x80], address: Machine { host: "A", port: 6881 } })
  made_up = Contact<1, Machine> { id: [0x80], address: Machine { host: "A", port: 9 } }
  expect table.seen(made_up) == :known
  expect List.filled_by(3, _ => table.failed(made_up)) == [:retry, :retry, :stale]
  expect table.get([0x80])?.address.port == 6881
}
