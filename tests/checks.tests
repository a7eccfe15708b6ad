// When contacts are due, and how `next_checks` hands them out.
import kbuckets { Contact, Limits, Table }
import ./helpers {
  ann, bob, cy, dee, entry_of, fail_at, ivy, peer, stored_ids, table_of, timed_limits, usual_table,
}

test "a contact that's stored by a mention is due at once, and later mentions change nothing" {
  var table = usual_table(timed_limits)
  table.set_time(5)
  table.answered(cy)
  table.set_time(20)
  expect table.seen(ivy) == :added
  table.set_time(30)
  for contact in [ann, ivy] { table.seen(contact) }
  expect [ivy, ann, bob, cy].map(contact => entry_of(table, contact).due) == [20, 100, 100, 105]
  table.set_time(105)
  expect table.next_checks(5) == [ivy, ann, bob, cy]
}

test "a contact that fails under the limit is due a pause later, and its successor at once" {
  var table = usual_table(timed_limits)
  table.set_time(50)
  expect table.answered(dee) == :waiting(ann)
  expect List.filled_by(3, _ => table.failed(ann)) == [:retry, :too_soon, :too_soon]
  entry = entry_of(table, ann)
  expect entry.failures == 1 and entry.is_good(table.limits) and entry.due == 60
  expect fail_at(edit table, 59, ann) == :too_soon
  table.set_time(60)
  expect table.next_checks(5) == [ann]
  expect table.failed(ann) == :retry
  expect fail_at(edit table, 70, ann) == :replaced_by(dee)
  expect entry_of(table, dee).due == 70 and not entry_of(table, dee).is_good(table.limits)
  expect table.next_checks(5) == [dee]
}

test "a stale contact is due a check interval after each failure that counts" {
  var table = usual_table(timed_limits)
  for now in [0, 10, 20] { fail_at(edit table, now, ann) }
  expect entry_of(table, ann).due == 120
  table.set_time(25)
  expect table.seen(dee) == :waiting(ann)
  expect table.failed(ann) == :too_soon and entry_of(table, ann).due == 120
  table.remove(dee.id)
  expect fail_at(edit table, 30, ann) == :stale and entry_of(table, ann).due == 130
}

test "after a restart, the contact that gets the holder's place is due at once" {
  var table = usual_table()
  for now in [0, 10, 20] { fail_at(edit table, now, peer(0x80, "A")) }
  table.seen(peer(0xf0, "D"))
  table.set_time(50)
  expect table.answered(peer(0x02, "A")) == :added
  expect table.next_checks(5) == [peer(0xf0, "D")]
  table.set_time(950)
  expect table.next_checks(5).map(contact => contact.id[0]) == [0xf0, 0x01, 0xc0, 0x02]
}

test "a due time counts from the table's time, and not from an earlier one that it was told" {
  var table = usual_table(timed_limits)
  for now in [52, 40] { table.set_time(now) }
  table.answered(bob)
  expect entry_of(table, bob).due == 152
}

test "a split changes no contact's due time, and leaves it good" {
  var table = usual_table(timed_limits)
  table.set_time(5)
  for id in [u8(0x40), 0x20] { table.answered(peer(id)) }
  expect table.buckets.size == 3
  expect entry_of(table, cy).due == 100 and entry_of(table, cy).is_good(table.limits)
}

test "checks go by due time and then by nearness, and come round again until they're reported" {
  var table = usual_table(timed_limits)
  table.set_time(99)
  expect table.next_checks(5) == []
  table.set_time(100)
  expect table.next_checks(0) == []
  expect table.next_checks(2) == [cy, ann]
  expect table.next_checks(5) == [bob]
  expect table.next_checks(5) == []
  table.set_time(103)
  table.answered(ann)
  table.set_time(109)
  expect table.next_checks(5) == []
  table.set_time(110)
  expect table.next_checks(5) == [cy, bob]
  table.set_time(203)
  expect table.next_checks(5) == [cy, bob, ann]
  expect [ann, bob, cy].all(contact => entry_of(table, contact).failures == 0)
  expect stored_ids(table) == [[0xc0, 0x80], [0x01]]
}

test "a table that hasn't been told a time hands out checks as at 0" {
  var table = table_of([0x80, 0x01])
  expect table.next_checks(5) == [peer(0x01), peer(0x80)]
  expect table.next_checks(5) == [] and not table.knows_time
}

test "a due time past the largest time never comes" {
  largest = Int.max_value()
  var table = usual_table(Limits { ..timed_limits, check_interval: largest, pause: largest })
  table.set_time(5)
  table.answered(ann)
  table.failed(bob)
  expect fail_at(edit table, largest, bob) == :too_soon
  expect table.next_checks(1 << 56) == [cy]
  expect table.next_checks(5) == [] and entry_of(table, cy).due == 2 * i128(largest)
}

test "a check is put off even if the contact's address doesn't equal itself" {
  var table = Table<1, F64>.new([0])
  table.seen(Contact { id: [0x80], address: 0.0 / 0.0 })
  expect List.filled_by(2, _ => table.next_checks(5).size) == [1, 0]
}
