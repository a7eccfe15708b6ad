// Compares the table with a slow model, which has two flat lists and writes a distance out as
// binary digits. It uses the package's types, but none of its functions.
import kbuckets { Candidate, Contact, Id, Limits, Placement, Setback, Table, Time }
import random
import ./helpers { Few }

type Peer<n> = Contact<n, Text>

// `shared` is how many leading bits the peer shares with the own identifier. `failures` has the
// time of each that counted since it was stored or answered. `has_answered` starts again when a
// waiting peer is stored, and `is_hearsay` doesn't.
data Record<n> {
  peer: Peer<n>,
  shared: Int,
  failures: List<Int> = [],
  has_answered: Bool = false,
  is_hearsay: Bool = true,
  due: i128 = 0,
}

type Model<n> {
  own: Id<n>,
  limits: Limits,
  latest_time: Int? = none,
  splits: Int = 0,
  // When each bucket that has had a refresh last had one.
  refreshes: Map<Int, Int> = Map(),
  stored: List<Record<n>> = [],
  waiting: List<Record<n>> = [],
}

fn xor<n>(a: Id<n>, b: Id<n>) -> Id<n> {
  var mixed = copy a
  for at in 0..n { mixed[at] ^= b[at] }
  mixed
}

fn Model.now(self) -> Int { @latest_time else 0 }

fn Model.after(self, seconds: Int) -> i128 { i128(@now()) + seconds }

fn Model.record(self, peer: Peer<n>) -> Record<n> {
  digits = xor(@own, peer.id).map(byte => Int(byte).to_radix(2, 8)).join("")
  Record { peer, shared: digits.find_or_end('1') }
}

fn Model.bucket_of(self, peer: Peer<n>) -> Int { min(@record(peer).shared, @splits) }

fn Model.stored_in(self, bucket: Int) -> List<Record<n>> {
  @stored.filter(record => min(record.shared, @splits) == bucket)
}

fn Model.waiting_in(self, bucket: Int) -> List<Record<n>> {
  @waiting.filter(record => min(record.shared, @splits) == bucket)
}

fn Model.nearest_first(self, target: Id<n>) -> List<Record<n>> {
  pairs = @stored.map(record => (xor(record.peer.id, target), record))
  pairs.sorted_by(pair => pair.0[..]).map(pair => pair.1)
}

// A bucket's waiting peers, from the first to be pushed out to the first to get a place.
fn Model.ranked_in(self, bucket: Int) -> List<Peer<n>> {
  @waiting_in(bucket).sorted_by(record => record.has_answered).map(record => record.peer)
}

fn Model.is_waiting(self, peer: Peer<n>) -> Bool { @waiting.any(record => record.peer == peer) }

fn Model.forget(edit self, peer: Peer<n>) {
  @stored.retain(record => record.peer.id != peer.id)
  @waiting.retain(record => record.peer.id != peer.id)
}

fn Model.store(edit self, peer: Peer<n>, has_answered: Bool) {
  is_hearsay = not has_answered and @waiting.all(record => record.peer != peer or record.is_hearsay)
  @forget(peer)
  due = @after(if has_answered { @limits.check_interval } else { 0 })
  @stored.push(Record { ..@record(peer), has_answered, is_hearsay, due })
}

fn Model.is_good(self, record: Record<n>) -> Bool {
  record.has_answered and record.failures.size < @limits.failure_limit
}

fn Model.everyone(self) -> List<Peer<n>> { (@stored + @waiting).map(record => record.peer) }

fn Model.report(edit self, peer: Peer<n>, has_answered: Bool) -> Placement<n, Text> {
  holders = @everyone().filter(other => other.address == peer.address and other.id != peer.id)
  if not @limits.one_per_address or holders.is_empty() { return @place(peer, has_answered) }

  // A copy shows what the report would do without the option.
  var trial = copy self
  placement = trial.place(peer, has_answered)
  if placement is :own_id | :conflict(_) { return placement }
  holder = holders[0]
  may_be_alive = @stored.any(record => {
    record.peer == holder and not record.is_hearsay and record.failures.size < @limits.failure_limit
  })

  if not has_answered or may_be_alive { return :conflict(holder) }
  neighbors = @stored_in(@bucket_of(peer)).map(record => record.peer.id)
  if neighbors.has(holder.id) and not neighbors.has(peer.id) {
    @forget(holder)
    @store(peer, has_answered)
    return :replaced(holder)
  }

  _ = @remove(holder)
  @place(peer, has_answered)
}

fn Model.place(edit self, peer: Peer<n>, has_answered: Bool) -> Placement<n, Text> {
  if peer.id == @own { return :own_id }
  if copy @stored.first_where(record => record.peer.id == peer.id) is some(namesake) {
    if namesake.peer == peer {
      if has_answered { @store(peer, has_answered) }
      return :known
    }

    if namesake.failures.size < @limits.failure_limit or not has_answered {
      return :conflict(namesake.peer)
    }

    @store(peer, has_answered)
    return :replaced(namesake.peer)
  }

  while @bucket_of(peer) == @splits and @stored_in(@splits).size == @limits.bucket_size {
    @refreshes.swap_remove(@splits)
    @splits += 1
  }

  neighbors = @stored_in(@bucket_of(peer))
  if neighbors.size < @limits.bucket_size {
    @store(peer, has_answered)
    return :added
  }

  stale = neighbors.filter(record => record.failures.size >= @limits.failure_limit)
  if has_answered and stale.size > 0 {
    @forget(stale[0].peer)
    @store(peer, has_answered)
    return :replaced(stale[0].peer)
  }

  to_check = (stale + neighbors)[0].peer
  if @waiting.first_where(record => record.peer.id == peer.id) is some(namesake)
      and namesake.has_answered
      and not has_answered {
    return if namesake.peer == peer { :waiting(to_check) } else { :conflict(namesake.peer) }
  }

  @forget(peer)
  queue = @ranked_in(@bucket_of(peer))
  if queue.size == @limits.waiting_size { @forget(queue[0]) }
  @waiting.push(Record { ..@record(peer), has_answered, is_hearsay: not has_answered })
  :waiting(to_check)
}

fn Model.failed(edit self, peer: Peer<n>) -> Setback<n, Text> {
  if @is_waiting(peer) {
    @forget(peer)
    return :dropped
  }

  at = @stored.find_where(record => record.peer == peer) else return :unknown
  if @latest_time is some(now) and @stored[at].failures.any(time => now - time < @limits.pause) {
    return :too_soon
  }

  @stored[at].failures.push(@now())
  is_stale = @stored[at].failures.size >= @limits.failure_limit
  @stored[at].due = @after(if is_stale { @limits.check_interval } else { @limits.pause })
  if not is_stale { return :retry }
  queue = @ranked_in(@bucket_of(peer))
  if queue.is_empty() and @stored[at].is_hearsay and @stored.any(record => @is_good(record)) {
    @forget(peer)
    return :dropped
  }

  successor = queue.last() else return :stale
  @forget(peer)
  @store(successor, has_answered: false)
  :replaced_by(successor)
}

fn Model.remove(edit self, peer: Peer<n>) -> Peer<n>? {
  everyone = @everyone()
  removed = try everyone.first_where(other => other.id == peer.id)
  was_stored = not @is_waiting(removed)
  @forget(peer)
  queue = @ranked_in(@bucket_of(peer))
  if was_stored and queue.last() is some(successor) { @store(successor, has_answered: false) }
  removed
}

fn Model.next_checks(edit self, count: Int) -> List<Peer<n>> {
  later = @after(@limits.pause)
  var checks = List<Peer<n>>()
  while checks.size < count {
    queue = @nearest_first(@own).sorted_by(record => record.due)
    if queue.is_empty() or queue[0].due > @now() { break }
    checks.push(queue[0].peer)
    for edit record in @stored {
      if record.peer == queue[0].peer { record.due = later }
    }
  }

  checks
}

fn Model.next_refresh(edit self, random_id: Id<n>) -> Id<n>? {
  needy = List.filled_by(@splits + 1, bucket => bucket).filter(bucket => {
    is_recent = @refreshes.get(bucket) is some(time) and @now() - time < @limits.refresh_interval
    good = @stored_in(bucket).filter(record => @is_good(record))
    is_in_reach = @stored.any(record => @is_good(record) and record.shared >= bucket)
    not is_recent and (bucket == @splits or (is_in_reach and good.size < @limits.bucket_size))
  })

  chosen = try needy.min_by(bucket => (@refreshes.get(bucket) else -1, -bucket))
  @refreshes[chosen] = @now()
  if chosen == @splits { return @own }

  // The target's distance starts with `chosen` zeros, and then a one.
  var distance = xor(@own, random_id)
  for bit in 0..chosen { distance[bit / 8] &= ~(u8(0x80) >> (bit % 8)) }
  distance[chosen / 8] |= 0x80 >> (chosen % 8)
  xor(@own, distance)
}

// `set_time` gives any time at all, and `tick` one that's a second after the table's.
type Call = seen | answered | failed | remove | set_time(Time) | tick | checks(Size) | refresh(u8)

fn set_times<n>(edit table: Table<n, Text>, edit model: Model<n>, now: Time) {
  table.set_time(now)
  if now >= model.now() { model.latest_time = now }
}

// Makes one call of both, and then compares all that can be read from them.
fn compare_call<n>(edit table: Table<n, Text>, edit model: Model<n>, call: Call, peer: Peer<n>) {
  match call {
    :seen => expect table.seen(peer) == model.report(peer, has_answered: false)
    :answered => expect table.answered(peer) == model.report(peer, has_answered: true)
    :failed => expect table.failed(peer) == model.failed(peer)
    :remove => expect table.remove(peer.id) == model.remove(peer)
    :checks(count) => expect table.next_checks(count) == model.next_checks(count)
    :refresh(byte) => {
      random_id = xor(peer.id, [byte; n])
      expect table.next_refresh(random_id) == model.next_refresh(random_id)
    }
    :set_time(now) => set_times(edit table, edit model, now)
    :tick => if model.now().checked_add(1) is some(now) { set_times(edit table, edit model, now) }
  }

  expect table.now == model.now()
  expect table.buckets.size == model.splits + 1
  for i, bucket in table.buckets {
    expect bucket.stored.map(entry => (entry.contact, entry.failures)) == model.stored_in(i)
      .map(record => (record.peer, min(record.failures.size, model.limits.failure_limit)))
    expect bucket.stored.map(entry => (entry.is_good(table.limits), entry.due))
      == model.stored_in(i).map(record => (model.is_good(record), record.due))
    expect bucket.refreshed_at == model.refreshes.get(i)
    expect bucket.waiting == model.waiting_in(i)
      .map(record => Candidate { contact: record.peer, has_answered: record.has_answered })
  }

  peers = model.stored.sorted_by(record => min(record.shared, model.splits)).map(it => it.peer)
  expect table.size() == peers.size and table.contacts() == peers
  expect table.bucket_index(peer.id) == model.bucket_of(peer)
  expect table.get(peer.id) == peers.first_where(other => other.id == peer.id)
  expect table.has(peer.id) == peers.any(other => other.id == peer.id)

  by_distance = model.nearest_first(peer.id)
  good = by_distance.filter(record => model.is_good(record))
  for count in [5, 20, peers.size + 1] {
    expect table.nearest(peer.id, count) == by_distance.first_items(count).map(it => it.peer)
    expect table.nearest_good(peer.id, count) == good.first_items(count).map(it => it.peer)
  }
}

// The peer whose distance from `own` is `pattern << shift`.
fn peer_at<n>(own: Id<n>, pattern: Int, shift: Int, has_moved: Bool) -> Peer<n> {
  var id = copy own
  for bit in shift..min(shift + 8, 8 * n) {
    id[n - 1 - bit / 8] ^= u8((pattern >> (bit - shift)) & 1) << (bit % 8)
  }

  Peer<n> { id, address: if has_moved { "away" } else { "home" } }
}

type Shift = Int where 0 <= it <= 13
type Pattern = Int where 0 <= it <= 7

// The peer's distance is a few bits at any depth, so steps often name the same peer or bucket.
data Step { call: Call, pattern: Pattern, shift: Shift, has_moved: Bool }

fn compare<n>(own: Id<n>, limits: Limits, steps: [Step]) {
  var table = Table<n, Text>.new(own, limits), model = Model<n> { own, limits }
  for step in steps {
    // The shifts are spread out to reach both ends of the identifier.
    peer = peer_at(own, step.pattern, step.shift * (8 * n - 3) / 13, step.has_moved)
    compare_call(edit table, edit model, step.call, peer)
  }
}

test "the table agrees with the model" (
  own: u16,
  bucket_size: Few,
  waiting_size: Few,
  failure_limit: Few,
  steps: [Step],
) {
  compare(own.be_bytes(), Limits { bucket_size, waiting_size, failure_limit }, steps)
}

test "it agrees for identifiers of 20 and 32 bytes" (
  own_20: Id<20>,
  own_32: Id<32>,
  bucket_size: Few,
  waiting_size: Few,
  failure_limit: Few,
  steps: [Step],
) {
  compare(own_20, Limits { bucket_size, waiting_size, failure_limit }, steps)
  compare(own_32, Limits { bucket_size, waiting_size, failure_limit }, steps)
}

test "it agrees at widths that aren't proved" (
  own_3: Id<3>,
  own_64: Id<64>,
  bucket_size: Few,
  waiting_size: Few,
  failure_limit: Few,
  steps: [Step],
) {
  compare(own_3, Limits { bucket_size, waiting_size, failure_limit }, steps)
  compare(own_64, Limits { bucket_size, waiting_size, failure_limit }, steps)
}

test "it agrees with any limits on time, from any time" (
  own_20: Id<20>,
  own_64: Id<64>,
  any_limits: Limits,
  bucket_size: Few,
  failure_limit: Few,
  start: Time,
  steps: [Step],
) {
  limits = Limits { ..any_limits, bucket_size, failure_limit }
  var run: List<Step> = [Step { call: :set_time(start), pattern: 0, shift: 0, has_moved: false }]
  run.extend(steps)
  compare(own_20, limits, run)
  compare(own_64, limits, run)
}

const calls: List<Call> = [:seen, :seen, :seen, :answered, :failed, :failed, :failed, :remove]

// Generated runs are short, and seldom fill a waiting list or make a contact stale.
fn compare_long_run(limits: Limits, choices: [Call]) {
  var rng = random.new(7)
  steps = List.filled_by(1500, _ => Step {
    call: choices[rng.below(choices.size)],
    pattern: rng.below(8),
    shift: rng.below(14),
    has_moved: rng.chance(0.1),
  })

  compare<2>([0xa5, 0x3c], limits, steps)
}

test "it still agrees after a long run" {
  limits = Limits {
    bucket_size: each(1, 2, 3),
    waiting_size: each(1, 2),
    failure_limit: each(1, 3),
  }

  compare_long_run(limits, calls)
}

const upkeep: List<Call> = [
  :tick,
  :tick,
  :set_time(100),
  :answered,
  :checks(1),
  :checks(4),
  :refresh(0xd3),
]

test "it agrees after a long run in which time passes" {
  limits = Limits {
    bucket_size: each(1, 3),
    waiting_size: 2,
    failure_limit: each(1, 3),
    check_interval: 20,
    pause: each(3, 25),
    refresh_interval: each(5, 40),
  }

  compare_long_run(limits, calls + upkeep)
}

// 24 identifiers, in three ranges of distance, compete for a few addresses.
fn compare_shared_addresses<n>(limits: Limits, addresses: Int, choices: [Call]) {
  var rng = random.new(3), own = [u8(0); n]
  own.copy_from(rng.bytes(n))
  var table = Table<n, Text>.new(own, limits), model = Model<n> { own, limits }, takeovers = 0
  for _ in 0..1000 {
    call = choices[rng.below(choices.size)]
    before = model.everyone()
    id = peer_at(own, rng.below(8), [8 * n - 3, 8 * n - 6, 0][rng.below(3)], has_moved: false).id
    var peer = Peer<n> { id, address: "{rng.below(addresses)}" }
    if call is :failed and rng.choice(before) is some(held) { peer = held }
    compare_call(edit table, edit model, call, peer)

    after = model.everyone()
    if limits.one_per_address {
      expect Set.of(after.map(it => it.address)).size == after.size
    }

    was_held = before.any(other => other.address == peer.address and other != peer)
    if was_held and after.has(peer) { takeovers += 1 }
  }

  // The run is only of use if it gets this far.
  expect takeovers >= 5
}

test "it agrees when identifiers compete for addresses" {
  limits = Limits {
    bucket_size: each(1, 2),
    waiting_size: 2,
    failure_limit: each(1, 2),
    pause: 2,
    one_per_address: each(false, true),
  }

  compare_shared_addresses<2>(limits, each(6, 20), calls + upkeep)
}

test "it agrees with one per address, for identifiers of 20 and 32 bytes" {
  limits = Limits { bucket_size: 2, waiting_size: 1, failure_limit: 2, one_per_address: true }
  compare_shared_addresses<20>(limits, 16, calls)
  compare_shared_addresses<32>(limits, 16, calls)
}

// Crowds three buckets (the farthest, one in the middle and a near one) with 32 peers each, who
// join and then fail by turns.
fn compare_crowds<n>(seed: u64) {
  var rng = random.new(seed), own = [u8(0); n]
  own.copy_from(rng.bytes(n))
  var table = Table<n, Text>.new(own), model = Model<n> { own, limits: table.limits }
  var longest_wait = 0, most_stale = 0
  for step in 0..1600 {
    shift = [8 * n - 6, 4 * n - 3, 0][rng.below(3)]
    peer = peer_at(own, 32 + rng.below(32), shift, has_moved: rng.chance(0.05))
    call: Call = match step % 800 {
      0..=199 => :seen
      200..=349 | 650..=799 => calls[rng.below(calls.size)]
      else => :failed
    }

    compare_call(edit table, edit model, call, peer)
    bucket = table.buckets[table.bucket_index(peer.id)]
    longest_wait = max(longest_wait, bucket.waiting.size)
    most_stale = max(most_stale, bucket.stored.count(entry => entry.is_stale(table.limits)))
  }

  // The run is only of use if it gets this far.
  expect longest_wait == 5 and most_stale >= 3 and table.buckets.size > 8 * n - 6
}

test "it agrees when buckets of the default size are crowded, with 20 bytes" {
  compare_crowds<20>(1)
}

test "it agrees when buckets of the default size are crowded, with 32 bytes" {
  compare_crowds<32>(2)
}
