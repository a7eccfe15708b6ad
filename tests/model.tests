// Compares the table with a slow model, which has two flat lists and does its arithmetic on whole
// numbers. It uses the package's types, but none of its functions.
import kbuckets { Contact, Limits, Placement, Setback, Table }
import random

type Peer = Contact<2, Bool>
data Record { peer: Peer, failures: Int = 0 }

type Model {
  own: Int,
  limits: Limits,
  splits: Int = 0,
  stored: List<Record> = [],
  waiting: List<Peer> = [],
}

fn number(peer: Peer) -> Int { 256 * Int(peer.id[0]) + peer.id[1] }

fn Model.bucket_of(self, peer: Peer) -> Int {
  var shared = 0
  while shared < @splits and number(peer) >> (15 - shared) == @own >> (15 - shared) { shared += 1 }
  shared
}

fn Model.stored_in(self, bucket: Int) -> List<Record> {
  @stored.filter(record => @bucket_of(record.peer) == bucket)
}

fn Model.waiting_in(self, bucket: Int) -> List<Peer> {
  @waiting.filter(peer => @bucket_of(peer) == bucket)
}

fn Model.forget(edit self, peer: Peer) {
  @stored.retain(record => record.peer.id != peer.id)
  @waiting.retain(other => other.id != peer.id)
}

fn Model.store(edit self, peer: Peer) {
  @forget(peer)
  @stored.push(Record { peer })
}

fn Model.report(edit self, peer: Peer, has_answered: Bool) -> Placement<2, Bool> {
  if number(peer) == @own { return :own_id }
  if copy @stored.first_where(record => record.peer.id == peer.id) is some(holder) {
    if holder.peer == peer {
      if has_answered { @store(peer) }
      return :known
    }

    if holder.failures < @limits.failure_limit { return :conflict(holder.peer) }
    @store(peer)
    return :replaced(holder.peer)
  }

  while @bucket_of(peer) == @splits and @stored_in(@splits).size == @limits.bucket_size {
    @splits += 1
  }

  rivals = @stored_in(@bucket_of(peer))
  if rivals.size < @limits.bucket_size {
    @store(peer)
    return :added
  }

  if rivals.first_where(record => record.failures >= @limits.failure_limit) is some(stale) {
    @forget(stale.peer)
    @store(peer)
    return :replaced(stale.peer)
  }

  @forget(peer)
  @waiting.push(peer)
  queue = @waiting_in(@bucket_of(peer))
  if queue.size > @limits.waiting_size { @forget(queue[0]) }
  :waiting(rivals[0].peer)
}

fn Model.failed(edit self, peer: Peer) -> Setback<2, Bool> {
  if @waiting.has(peer) {
    @forget(peer)
    return :dropped
  }

  at = @stored.find_where(record => record.peer == peer) else return :unknown
  @stored[at].failures += 1
  if @stored[at].failures < @limits.failure_limit { return :retry }
  queue = @waiting_in(@bucket_of(peer))
  successor = queue.last() else return :stale
  @forget(peer)
  @store(successor)
  :replaced_by(successor)
}

fn Model.remove(edit self, peer: Peer) -> Peer? {
  everyone = @stored.map(record => record.peer) + @waiting
  removed = try everyone.first_where(other => other.id == peer.id)
  was_stored = not @waiting.has(removed)
  @forget(peer)
  queue = @waiting_in(@bucket_of(peer))
  if was_stored and queue.last() is some(successor) { @store(successor) }
  removed
}

type Call = seen | answered | failed | remove
type Few = Int where 1 <= it <= 3
type Shift = Int where 0 <= it <= 13
type Pattern = Int where 0 <= it <= 7

// The peer's distance is a few bits at any depth, so steps often name the same peer or bucket.
data Step { call: Call, pattern: Pattern, shift: Shift, has_moved: Bool }

fn compare(own: u16, limits: Limits, steps: [Step]) {
  var table = Table<2, Bool>.new(own.be_bytes(), limits), model = Model { own, limits }
  for step in steps {
    id = own ^ u16(step.pattern << step.shift)
    peer = Peer { id: id.be_bytes(), address: step.has_moved }
    match step.call {
      :seen => expect table.seen(peer) == model.report(peer, has_answered: false)
      :answered => expect table.answered(peer) == model.report(peer, has_answered: true)
      :failed => expect table.failed(peer) == model.failed(peer)
      :remove => expect table.remove(peer.id) == model.remove(peer)
    }

    expect table.buckets.size == model.splits + 1
    for i, bucket in table.buckets {
      expect bucket.stored.map(entry => (entry.contact, entry.failures)) == model.stored_in(i)
        .map(record => (record.peer, min(record.failures, limits.failure_limit)))
      expect bucket.waiting == model.waiting_in(i)
    }

    peers = model.stored.map(record => record.peer)
    expect table.size() == peers.size
    expect table.contacts() == peers.sorted_by(other => model.bucket_of(other))
    expect table.bucket_index(peer.id) == model.bucket_of(peer)
    expect table.get(peer.id) == peers.first_where(other => other.id == peer.id)
    expect table.nearest(peer.id, 5) == peers.sorted_by(other => number(other) ^ id).first_items(5)
  }
}

test "the table agrees with the model" (
  own: u16,
  bucket_size: Few,
  waiting_size: Few,
  failure_limit: Few,
  steps: [Step],
) {
  compare(own, Limits { bucket_size, waiting_size, failure_limit }, steps)
}

// Generated runs are short, and seldom fill a waiting list or make a contact stale.
test "it still agrees after a long run" {
  limits = Limits {
    bucket_size: each(1, 2, 3),
    waiting_size: each(1, 2),
    failure_limit: each(1, 3),
  }

  var rng = random.new(7)
  calls: List<Call> = [:seen, :seen, :seen, :answered, :failed, :failed, :failed, :remove]
  steps = List.filled_by(1500, _ => Step {
    call: calls[rng.below(calls.size)],
    pattern: rng.below(8),
    shift: rng.below(14),
    has_moved: rng.chance(0.1),
  })

  compare(0xa53c, limits, steps)
}
