// Checks that are lost together must count as one failure.
import kbuckets { Limits }
import ./helpers { ann, bob, cy, dee, entry_of, fail_at, peer, table_of, timed_limits, usual_table }

test "the time starts at 0, and never goes back" {
  var table = table_of([])
  expect table.now == 0 and not table.knows_time
  table.set_time(50)
  table.set_time(40)
  expect table.now == 50 and table.knows_time
}

test "a failure within a pause of the last that counted changes nothing" {
  var table = usual_table(timed_limits)
  table.set_time(50)
  expect table.answered(dee) == :waiting(ann)
  expect table.failed(ann) == :retry
  before = table
  for now in [50, 50, 59] { expect fail_at(edit table, now, ann) == :too_soon }
  expect table.buckets == before.buckets and entry_of(table, ann).failures == 1
  expect fail_at(edit table, 60, ann) == :retry
  expect fail_at(edit table, 70, ann) == :replaced_by(dee)
}

test "a stale contact isn't replaced by a failure that's too soon" {
  var table = usual_table(timed_limits)
  expect [0, 10, 20].map(now => fail_at(edit table, now, ann)) == [:retry, :retry, :stale]
  table.set_time(25)
  expect table.seen(dee) == :waiting(ann)
  expect table.failed(ann) == :too_soon and table.has(ann.id)
  expect fail_at(edit table, 30, ann) == :replaced_by(dee)
}

test "a stale contact's failure starts a new pause" {
  var table = usual_table(Limits { ..timed_limits, failure_limit: 1 })
  expect [0, 10, 19].map(now => fail_at(edit table, now, ann)) == [:stale, :stale, :too_soon]
}

test "an answer ends the pause, and neither a mention nor an earlier time does" {
  var table = usual_table(timed_limits)
  fail_at(edit table, 50, ann)
  table.set_time(51)
  table.answered(ann)
  expect fail_at(edit table, 52, ann) == :retry and entry_of(table, ann).failures == 1
  expect fail_at(edit table, 40, ann) == :too_soon
  table.seen(ann)
  expect table.failed(ann) == :too_soon
}

test "the pause is for one stored contact, at its own address" {
  var table = usual_table(timed_limits)
  table.set_time(0)
  table.seen(dee)
  expect table.failed(ann) == :retry
  expect table.failed(bob) == :retry
  expect table.failed(peer(0x80, "false")) == :unknown
  expect table.failed(dee) == :dropped
}

test "until the table is told a time, every failure counts, as at 0" {
  var table = table_of([], timed_limits)
  for contact in [ann, bob, cy] { table.answered(contact) }
  expect List.filled_by(3, _ => table.failed(ann)) == [:retry, :retry, :stale]
  expect [0, 9, 10].map(now => fail_at(edit table, now, ann)) == [:too_soon, :too_soon, :stale]
}
