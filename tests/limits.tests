// The default limits, and ones far above them.
import kbuckets { Contact, Limits, Positive, Table, Time }

// These are the numbers in README.md.
const defaults = Limits {
  bucket_size: 20,
  waiting_size: 5,
  failure_limit: 3,
  check_interval: 900,
  pause: 10,
  refresh_interval: 3600,
  one_per_address: false,
}

expect Limits {} == defaults
expect Table<20, Text>.new([0; 20]).limits == defaults

expect Positive.of(1) == 1 and Positive.of(0) is none and Positive.of(-1) is none
expect Time.of(0) == 0 and Time.of(-1) is none

// These all belong to the farthest bucket from an own identifier of 0.
fn far_peer(number: u8) -> Contact<20, Text> {
  var id = [u8(0xff); 20]
  id[19] = number
  Contact { id, address: "peer{number}" }
}

fn far_peers(from: u8, to: u8) -> List<Contact<20, Text>> {
  List.filled_by(to - from, i => far_peer(from + u8(i)))
}

test "by default a bucket stores 20, keeps 5 waiting, and replaces at the third failure" {
  var table = Table<20, Text>.new([0; 20])
  for peer in far_peers(0, 20) { expect table.seen(peer) == :added }
  for peer in far_peers(20, 30) { expect table.seen(peer) == :waiting(far_peer(0)) }
  expect table.contacts() == far_peers(0, 20) and table.size() == 20
  expect table.buckets[0].waiting.map(candidate => candidate.contact) == far_peers(25, 30)

  expect table.failed(far_peer(0)) == :retry
  expect table.failed(far_peer(0)) == :retry
  expect table.failed(far_peer(0)) == :replaced_by(far_peer(29))
}

test "limits far above the defaults are met exactly" {
  limits = Limits { bucket_size: 130, waiting_size: 70, failure_limit: 300 }
  var table = Table<20, Text>.new([0; 20], limits)
  for peer in far_peers(0, 255) { table.seen(peer) }
  expect table.contacts() == far_peers(0, 130) and table.size() == 130
  expect table.buckets[0].waiting.map(candidate => candidate.contact) == far_peers(185, 255)

  for _ in 1..300 { expect table.failed(far_peer(129)) == :retry }
  expect table.failed(far_peer(129)) == :replaced_by(far_peer(254))
}
