fn at(time: Duration) -> MonotonicTime { MonotonicTime.distant_past() + 1h + time }

fn batcher_with(policy: FlushPolicy, writes: [Str]) -> Batcher {
  var batcher = Batcher.new(policy, 0, 0)
  for write in writes { batcher.add(copy write.bytes, at(0s)) }
  batcher
}

// Runs flushes until none is due, and lists the writes of each.
fn Batcher.drain(edit self, now: MonotonicTime) -> List<Text> {
  var flushes = List<Text>()
  while @start(now) is some(flush) {
    flushes.push(flush.writes.map(write => write.utf8_lossy()).join("+"))
    @end(flush.id)
  }

  flushes
}

test "writes that arrive during a flush share the next one" {
  var batcher = batcher_with(FlushPolicy {}, ["a"])
  first = batcher.start(at(0s)) else panic("an idle disk starts at once")
  batcher.add(['b'], at(1ms))
  batcher.add(['c'], at(2ms))
  expect batcher.due() is none and batcher.start(at(1h)) is none

  batcher.end(first.id)
  expect batcher.start(at(3ms))
    == Flush { id: FlushId { term: 0, last: 3 }, first: 2, writes: [['b'], ['c']] }
}

test "later writes don't put off the oldest one's flush" {
  var batcher = batcher_with(FlushPolicy { max_delay: 5ms }, ["a"])
  batcher.add(['b'], at(4ms))
  expect batcher.due() == at(5ms)
  expect batcher.drain(at(4999us)).is_empty()
  expect batcher.drain(at(5ms)) == ["a+b"]
  expect batcher.due() is none
}

test "a full flush doesn't wait, and what's left over does" {
  var by_size = batcher_with(FlushPolicy { max_delay: 1s, max_bytes: 4 }, ["ab", "cd", "efg", "hi"])
  expect by_size.drain(at(0s)) == ["ab+cd", "efg"] and by_size.queued_bytes == 2

  var by_count = batcher_with(FlushPolicy { max_delay: 1s, max_writes: 2 }, ["a", "b", "c"])
  expect by_count.drain(at(0s)) == ["a+b"]
  expect by_count.drain(at(1s)) == ["c"]
}

test "a write that's larger than a flush goes by itself, and an empty one isn't lost" {
  var batcher = batcher_with(FlushPolicy { max_bytes: 2 }, ["a", "large", "", "b"])
  expect batcher.drain(at(0s)) == ["a", "large", "+b"]
}

test "a repeated report, or one from another term, doesn't end the running flush" {
  var batcher = batcher_with(FlushPolicy { max_writes: 1 }, ["a", "b"])
  first = batcher.start(at(0s)) else panic("it's due")
  batcher.end(first.id)
  second = batcher.start(at(0s)) else panic("it's due")
  expect batcher.end(first.id) fails NotRunning { .. }
  expect batcher.end(FlushId { term: 1, last: 2 }) fails NotRunning { .. }
  expect batcher.end(second.id) succeeds
}

test "a write that's taken back no longer fills a flush, and isn't in one" {
  var batcher = batcher_with(FlushPolicy { max_delay: 1s, max_bytes: 4 }, ["ab", "cd"])
  batcher.take_back()
  expect batcher.queued_bytes == 2 and batcher.due() == at(1s)
  batcher.add(['e'], at(1ms))
  expect batcher.drain(at(1s)) == ["ab+e"]
}

test "every write is flushed once, in order" (writes: List<List<u8>>, policy: FlushPolicy) {
  var batcher = Batcher.new(policy, 0, 10), flushed = List<List<u8>>()
  for write in writes { batcher.add(write, at(0s)) }
  while batcher.start(MonotonicTime.distant_future()) is some(flush) {
    expect flush.first == 11 + flushed.size
    expect 1 <= flush.writes.size <= policy.max_writes
    expect flush.writes.size == 1 or flush.writes.sum(write => write.size) <= policy.max_bytes
    flushed.extend(flush.writes)
    expect flush.id.last == 10 + flushed.size
    batcher.end(flush.id)
  }

  expect flushed == writes and batcher.queued_bytes == 0
}
