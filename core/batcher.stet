// Gathers writes, and decides when the next shared flush starts and what goes in it.

must only panic explicitly

import ./group { Position }

pub type Limit = Int where it >= 1

// One flush runs at a time, and writes gather behind it. Once the disk is free, the next starts if
// it's full or its oldest write has waited for max_delay.
pub data FlushPolicy {
  max_delay: Duration = 0s,
  max_bytes: Limit = 4 << 20,  // A single write that's larger gets a flush of its own.
  max_writes: Limit = Int.max_value(),
}

// Tells one flush of a log from another, even if an earlier gate started it. It doesn't name the
// log, so gates for different logs can't tell each other's flushes apart.
pub data FlushId { term: Int, last: Position }

// Writes to add to the local log and sync. They have the positions from first to id.last.
pub data Flush { id: FlushId, first: Position, writes: List<List<u8>> }

// The flush that was reported isn't the one that's running, as when it has already ended, or was
// started in another term.
pub data NotRunning { id: FlushId }

pub NotRunning is Shown {
  fn text(self) -> Text {
    "no flush through write {@id.last} of term {@id.term} is running"
  }
}

type Queued { bytes: List<u8>, due: MonotonicTime }

pub type Batcher {
  pub readonly policy: FlushPolicy,
  pub readonly term: Int,
  queue: Deque<Queued> = Deque(),
  pub readonly queued_bytes: Int = 0,
  pub readonly started_through: Position,
  pub readonly running: FlushId? = none,
}
  claim @queued_bytes == @queue.items().sum(queued => queued.bytes.size)
  claim if @running is some(id) { id.last == @started_through }

// The first write that's added has the position that follows `after`.
pub fn Batcher.new(policy: FlushPolicy, term: Int, after: Position) -> Batcher {
  Batcher { policy, term, started_through: after }
}

pub fn Batcher.add(edit self, take bytes: List<u8>, now: MonotonicTime) {
  claim @unflushed() == (old self).unflushed() + [old bytes]
  claim @due_times() == (old self).due_times() + [now + @policy.max_delay]

  @queued_bytes = @queued_bytes.checked_add(bytes.size) else panic("the writes fit in memory")
  @queue.push_back(Queued { bytes, due: now + @policy.max_delay })
}

// Drops the newest write.
pub fn Batcher.take_back(edit self) {
  proved require @unflushed().size > 0

  claim @unflushed() == (old self).unflushed()[..(old self).unflushed().size - 1]
  claim @due_times() == (old self).due_times()[..@unflushed().size]

  newest = @queue.pop_back() else panic("the queue has a last write")
  @queued_bytes -= newest.bytes.size
}

// When the next flush should start. It's none if one is running, or there's nothing to flush.
pub fn Batcher.due(self) -> MonotonicTime? {
  claim every now: MonotonicTime { @is_due(now) == (result is some(time) and time <= now) }

  if @running is not none { return none }
  oldest = try @queue.first()
  is_full = @queued_bytes >= @policy.max_bytes or @queue.size >= @policy.max_writes
  if is_full { MonotonicTime.distant_past() } else { oldest.due }
}

pub fn Batcher.start(edit self, now: MonotonicTime) -> Flush? {
  // Each write goes into one flush, in order, and only one flush runs at a time.
  claim if result is some(flush) {
    flush.writes + @unflushed() == (old self).unflushed()
      and flush.writes.size > 0
      and flush.first == old @started_through + 1
      and flush.id.last == @started_through
      and @started_through == old @started_through + flush.writes.size
      and old @running is none
      and @running == flush.id
  } else {
    identical(self, old self)
  }

  claim (result is not none) == (old self).is_due(now)
  claim if result is some(flush) {
    @policy.is_filled_by(flush.writes, @unflushed())
      and @due_times() == (old self).due_times()[flush.writes.size..]
  }

  due = try @due()
  if now < due { return none }

  var writes = List<List<u8>>(), room: Int = @policy.max_bytes
  while writes.size < @policy.max_writes and @queue.first() is some(next) {
    decreases @queue.size
    invariant writes + @queue.items().map(queued => queued.bytes) == (old self).unflushed()
    invariant room == @policy.max_bytes - total_bytes(writes)

    // The flush stays within its limits, unless its only write is too large.
    invariant writes.size <= @policy.max_writes and (writes.size <= 1 or room >= 0)

    if next.bytes.size > room and not writes.is_empty() { break }
    queued = @queue.pop_front() else panic("the queue has a first write")
    room -= queued.bytes.size
    @queued_bytes -= queued.bytes.size
    writes.push(take queued.bytes)
  }

  last = @started_through.checked_add(writes.size) else panic("every write has a position")
  flush = Flush { id: FlushId { term: @term, last }, first: @started_through + 1, writes }
  @started_through = last
  @running = flush.id
  flush
}

// Frees the disk for the next flush.
pub fn Batcher.end(edit self, id: FlushId) fails NotRunning {
  claim fails == (old @running != id)
  claim identical(self, Batcher { ..old self, running: if fails { old @running } else { none } })

  // A repeated report would otherwise be taken for the end of the flush that came next.
  if @running != id { fail NotRunning { id } }
  @running = none
}

// The writes that no flush has taken yet.
pub spec fn Batcher.unflushed(self) -> [List<u8>] { @queue.items().map(queued => queued.bytes) }

// When each of those writes will have waited for max_delay.
pub spec fn Batcher.due_times(self) -> [MonotonicTime] { @queue.items().map(queued => queued.due) }

// The disk is free, and either there's a full flush or the oldest write has waited long enough.
pub spec fn Batcher.is_due(self, now: MonotonicTime) -> Bool {
  @running is none
    and @unflushed().size > 0
    and (total_bytes(@unflushed()) >= @policy.max_bytes
      or @unflushed().size >= @policy.max_writes
      or @due_times()[0] <= now)
}

// A flush of these writes is within the limits, and has no room for the first of those left.
pub spec fn FlushPolicy.is_filled_by(self, writes: [List<u8>], left: [List<u8>]) -> Bool {
  1 <= writes.size <= @max_writes
    and (writes.size == 1 or total_bytes(writes) <= @max_bytes)
    and (left.size == 0
      or writes.size == @max_writes
      or total_bytes(writes) + left[0].size > @max_bytes)
}

pub spec fn total_bytes(writes: [List<u8>]) -> Int { writes.sum(write => write.size) }
