type TestGate = Gate<Text, Text>

fn at(time: Duration) -> MonotonicTime { MonotonicTime.distant_past() + 1h + time }

// A replica's zone is the first letter of its name.
fn group_of(names: Str) -> Group {
  Group.new(names.words().map(name => Replica { name, zone: name[..1] }))
}

fn three_nodes() -> TestGate { Gate.new("east1", group_of("east1 east2 west1")) }

fn reply_to(caller: Str, timeout: Duration) -> Reply<Text, Text> {
  Reply { caller, answer: "ok", deadline: at(timeout) }
}

fn write(edit gate: TestGate, caller: Str, requirement: Requirement, timeout: Duration = 1h) {
  _ = gate.append(copy caller.bytes, requirement, reply_to(caller, timeout), at(0s))
}

fn flush_all(edit gate: TestGate) {
  started = gate.start_flush(at(0s)) else panic("no flush is due")
  gate.flush_succeeded(started.id)
}

// What's released at this time, such as "ann:ok bo:timed_out".
fn sent(edit gate: TestGate, time: Duration = 0s) -> Text {
  gate.release(at(time))
    .map(release => match release.outcome {
      :safe(answer) => "{release.caller}:{answer}"
      :unknown(reason) => "{release.caller}:{reason.name}"
    })
    .join(" ")
}

test "writes share a flush, and their replies wait for it to end" {
  var gate = three_nodes()
  write(edit gate, "ann", local_flush)
  write(edit gate, "bo", local_flush)
  expect sent(edit gate) == "" and gate.queued_bytes() == 5

  flush = gate.start_flush(at(0s)) else panic("it's due")
  expect flush.writes.map(bytes => bytes.utf8_lossy()) == ["ann", "bo"]
  write(edit gate, "cy", local_flush)
  expect sent(edit gate) == "" and gate.held_replies() == 3

  gate.flush_succeeded(flush.id)
  expect sent(edit gate) == "ann:ok bo:ok"
  expect sent(edit gate) == "" and gate.safe_through() == 2
}

test "each reply waits for its own requirement" {
  var gate = three_nodes()
  write(edit gate, "ann", two_zones)
  write(edit gate, "bo", majority)
  write(edit gate, "cy", local_flush)
  flush_all(edit gate)
  expect sent(edit gate) == "cy:ok"
  gate.report(gate.connect("east2"), 3)
  expect sent(edit gate) == "bo:ok"
  gate.report(gate.connect("west1"), 3)
  expect sent(edit gate) == "ann:ok"
}

test "a replica that lost its disk doesn't count, even by a report that comes late" {
  var gate = three_nodes()
  write(edit gate, "ann", majority)
  before = gate.connect("west1")
  gate.report(before, 1)
  gate.disconnect(before)
  after = gate.connect("west1")
  gate.report(before, 1)
  flush_all(edit gate)
  expect sent(edit gate) == ""
  gate.report(after, 1)
  expect sent(edit gate) == "ann:ok"
}

test "a replica can't vouch for writes that haven't been made" {
  var gate = three_nodes()
  write(edit gate, "ann", majority)
  expect gate.report(gate.connect("west1"), 2) fails NotAppended { position: 2, last: 1 }
  write(edit gate, "bo", majority)
  flush_all(edit gate)
  expect sent(edit gate) == ""
}

test "a timeout is an unknown outcome, and no second answer follows it" {
  var gate = three_nodes()
  write(edit gate, "ann", local_flush, 2s)
  write(edit gate, "bo", local_flush, 1s)
  expect sent(edit gate, 999ms) == ""
  expect sent(edit gate, 1s) == "bo:timed_out"

  // Its write is still flushed.
  flush_all(edit gate)
  expect sent(edit gate, 1s) == "ann:ok" and gate.safe_through() == 2
  expect sent(edit gate, 1h) == ""
}

test "a reply that's both safe and late is a success" {
  var gate = three_nodes()
  write(edit gate, "ann", local_flush, 1s)
  flush_all(edit gate)
  expect sent(edit gate, 5s) == "ann:ok"
}

test "the next wake is for a flush or a deadline, whichever is first" {
  var gate = TestGate.new("a", group_of("a"), FlushPolicy { max_delay: 2ms })
  expect gate.next_wake() == MonotonicTime.distant_future()
  write(edit gate, "ann", local_flush, 1s)
  write(edit gate, "bo", local_flush, 1ms)
  expect gate.next_wake() == at(1ms)
  expect sent(edit gate, 1ms) == "bo:timed_out" and gate.next_wake() == at(2ms)
  expect gate.start_flush(at(2ms)) is not none and gate.next_wake() == at(1s)
}

test "a requirement that's empty or can't be met is refused, and leaves no write" {
  var gate = three_nodes()
  expect write(edit gate, "ann", Requirement { zones: 0 }) fails :asks_for_no_copy
  expect write(edit gate, "ann", Requirement { zones: 3 }) fails :group_too_small
  expect write(edit gate, "ann", Requirement { copies: 4 }) fails :group_too_small
  expect gate.last() == 0 and gate.start_flush(at(0s)) is none and sent(edit gate, 2h) == ""
}

test "a read leaves with the last write that it saw, and doesn't wait for later ones" {
  var gate = three_nodes()
  write(edit gate, "ann", majority)
  write(edit gate, "bo", majority)
  gate.hold_read(2, reply_to("saw2", 1h))
  gate.hold_read(1, reply_to("saw1", 1h))
  gate.hold_read(0, reply_to("saw0", 1h))
  flush_all(edit gate)
  expect sent(edit gate) == "saw0:ok"

  west = gate.connect("west1")
  gate.report(west, 1)
  expect sent(edit gate) == "ann:ok saw1:ok"
  gate.report(west, 2)
  expect sent(edit gate) == "bo:ok saw2:ok"
}

test "a read waits for an earlier write that asked for more than the last one did" {
  var gate = three_nodes()
  write(edit gate, "ann", two_zones)
  write(edit gate, "bo", local_flush)
  gate.hold_read(2, reply_to("reader", 1h))
  flush_all(edit gate)
  expect sent(edit gate) == "bo:ok"
  gate.report(gate.connect("west1"), 1)
  expect sent(edit gate) == "ann:ok reader:ok"
}

test "a write holds up reads even if it has timed out, or never had a reply" {
  var gate = three_nodes()
  reply = each(none, some(reply_to("ann", 1s)))
  gate.hold_read(gate.append(['x'], majority, reply, at(0s)), reply_to("reader", 1h))
  flush_all(edit gate)
  expect sent(edit gate, 1s) == if reply is none { "" } else { "ann:timed_out" }
  expect sent(edit gate, 2s) == ""
  gate.report(gate.connect("west1"), 1)
  expect sent(edit gate, 3s) == "reader:ok"
}

test "a read that times out leaves without its data" {
  var gate = three_nodes()
  write(edit gate, "ann", majority)
  ticket = gate.hold_read(1, Reply { caller: "reader", answer: "unsafe data", deadline: at(1s) })
  expect gate.release(at(1s))
    == [Release { caller: "reader", ticket, outcome: :unknown(:timed_out) }]

  flush_all(edit gate)
  gate.report(gate.connect("west1"), 1)
  expect sent(edit gate, 2s) == "ann:ok"
}

test "a read can't have seen a write that hasn't been made" {
  var gate = three_nodes()
  expect gate.hold_read(1, reply_to("reader", 1s)) fails NotAppended { position: 1, last: 0 }
  expect gate.held_replies() == 0
}

test "after a failed flush, nothing is ever reported as safe" {
  var gate = three_nodes()
  write(edit gate, "ann", local_flush)
  flush = gate.start_flush(at(0s)) else panic("it's due")
  write(edit gate, "bo", local_flush)
  gate.hold_read(1, Reply { caller: "reader", answer: "ok" })

  gate.flush_failed(flush.id)
  expect gate.flush_succeeded(flush.id) fails NotRunning { .. }
  expect gate.start_flush(at(0s)) is none
  expect sent(edit gate) == "ann:flush_failed bo:flush_failed reader:flush_failed"
  expect write(edit gate, "cy", local_flush) fails :stopped
  expect gate.next_wake() == MonotonicTime.distant_future()
}

test "a failure of some other flush doesn't stop the gate" {
  var gate = three_nodes()
  expect gate.flush_failed(FlushId { term: 0, last: 1 }) fails NotRunning { .. }
  expect gate.stop_reason is none
}

test "a gate that has stopped believes no copies, and holds no reads" {
  var gate = three_nodes()
  write(edit gate, "ann", majority)
  flush_all(edit gate)
  gate.report(gate.connect("west1"), 1)
  gate.stop()
  expect sent(edit gate) == "ann:stopped" and gate.safe_through() == 0

  gate.hold_read(1, reply_to("reader", 1h))
  expect sent(edit gate) == "reader:stopped"
}
