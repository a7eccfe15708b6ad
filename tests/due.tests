import ./helpers { ann, bob, cy, dee, entry_of, eve, fail_at, peer, timed_table }

test "a contact that's stored by a mention is due at once, and later mentions change nothing" {
  var table = timed_table()
  table.set_time(5)
  table.answered(cy)
  table.set_time(20)
  expect table.seen(eve) == :added
  table.set_time(30)
  for contact in [ann, eve] { table.seen(contact) }
  expect [eve, ann, bob, cy].map(contact => entry_of(table, contact).due) == [20, 100, 100, 105]
}

test "a contact that fails is due a pause later, and its successor at once" {
  var table = timed_table()
  table.set_time(50)
  expect table.answered(dee) == :waiting(ann)
  expect List.filled_by(3, _ => table.failed(ann)) == [:retry, :too_soon, :too_soon]
  entry = entry_of(table, ann)
  expect entry.failures == 1 and entry.is_good(table.limits) and entry.due == 60
  expect fail_at(edit table, 59, ann) == :too_soon
  table.set_time(60)
  expect table.failed(ann) == :retry
  expect fail_at(edit table, 70, ann) == :replaced_by(dee)
  expect entry_of(table, dee).due == 70 and not entry_of(table, dee).is_good(table.limits)
}

test "a stale contact is due a check interval after each failure that counts" {
  var table = timed_table()
  for now in [0, 10, 20] { fail_at(edit table, now, ann) }
  expect entry_of(table, ann).due == 120
  table.set_time(25)
  expect table.seen(dee) == :waiting(ann)
  expect table.failed(ann) == :too_soon and entry_of(table, ann).due == 120
  table.remove(dee.id)
  expect fail_at(edit table, 30, ann) == :stale and entry_of(table, ann).due == 130
}

test "a due time counts from the table's time, and not from an earlier one that it was told" {
  var table = timed_table()
  for now in [52, 40] { table.set_time(now) }
  table.answered(bob)
  expect entry_of(table, bob).due == 152
}

test "a split changes no contact's due time, and leaves it good" {
  var table = timed_table()
  table.set_time(5)
  for id in [u8(0x40), 0x20] { table.answered(peer(id)) }
  expect table.buckets.size == 3
  expect entry_of(table, cy).due == 100 and entry_of(table, cy).is_good(table.limits)
}
