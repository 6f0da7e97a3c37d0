// When a flush starts, and what it takes. core/batcher.tests has the policy's finer points.

import durable { FlushId, FlushPolicy, NotRunning, local_flush }
import ./helpers { TestGate, at, flush_all, group_of, resumed, sent, three_nodes, write }

test "writes share a flush, and their replies wait for it to end" {
  var gate = three_nodes()
  write(edit gate, "ann", local_flush)
  write(edit gate, "bo", local_flush)
  expect sent(edit gate) == "" and gate.queued_bytes() == 5

  flush = gate.start_flush(at(0s)) else panic("it's due")
  expect flush.writes.map(bytes => bytes.utf8_lossy()) == ["ann", "bo"]
  write(edit gate, "cy", local_flush)
  expect sent(edit gate) == "" and gate.held_replies() == 3

  gate.flush_succeeded(flush.id)
  expect sent(edit gate) == "ann:ok bo:ok"
  expect sent(edit gate) == "" and gate.safe_through() == 2
}

test "unless it's given a policy, a gate flushes at once, and 4 MiB at a time" {
  var gate = TestGate.new("a", group_of("east: a"))
  for size in [4_194_303, 1, 1] {
    _ = gate.append(List.filled(size, u8(0)), local_flush, none, at(0s))
  }

  flush_all(edit gate)
  expect gate.queued_bytes() == 1 and gate.start_flush(at(0s))?.first == 3
}

test "a resumed gate flushes by the policy that it was given" {
  last = each(0, 40)
  policy = FlushPolicy { max_delay: 5ms, max_bytes: 6, max_writes: 2 }
  var gate = resumed(last, local_flush, members: "east: a", policy: policy)
  expect gate.start_flush(at(4ms)) is none and gate.next_wake() == at(5ms)

  for caller in ["b", "c", "longer", "d"] { write(edit gate, caller, local_flush) }
  var flushes = List<Text>()
  while gate.start_flush(at(4ms)) is some(flush) {
    flushes.push(flush.writes.map(bytes => bytes.utf8_lossy()).join("+"))
    gate.flush_succeeded(flush.id)
  }

  expect flushes == ["m+b", "c", "longer"]
  expect gate.start_flush(at(5ms))?.first == last + 5
}

test "the next wake is for a flush or a deadline, whichever is first" {
  var gate = TestGate.new("a", group_of("east: a"), FlushPolicy { max_delay: 2ms })
  expect gate.next_wake() == MonotonicTime.distant_future()
  write(edit gate, "ann", local_flush, 1s)
  write(edit gate, "bo", local_flush, 1ms)
  expect gate.next_wake() == at(1ms)
  expect sent(edit gate, 1ms) == "bo:timed_out" and gate.next_wake() == at(2ms)
  expect gate.start_flush(at(2ms)) is not none and gate.next_wake() == at(1s)
}

test "the failure of a flush that isn't running doesn't stop the gate" {
  var gate = three_nodes()
  expect gate.flush_failed(FlushId { term: 0, last: 1 }) fails NotRunning { .. }
  expect gate.stop_reason is none
}
