import sim

type TestGate = Gate<Text, Text>

fn at(time: Duration) -> MonotonicTime { MonotonicTime.distant_past() + 1h + time }

// A replica's zone is the first letter of its name.
fn group_of(names: Str) -> Group {
  Group.new(names.words().map(name => Replica { name, zone: name[..1] }))
}

fn three_nodes() -> TestGate { Gate.new("east1", group_of("east1 east2 west1")) }

fn reply_to(caller: Str, timeout: Duration) -> Reply<Text, Text> {
  Reply { caller, answer: "ok", deadline: at(timeout) }
}

fn write(edit gate: TestGate, caller: Str, requirement: Requirement, timeout: Duration = 1h) {
  _ = gate.append(copy caller.bytes, requirement, reply_to(caller, timeout), at(0s))
}

fn flush_all(edit gate: TestGate) {
  started = gate.start_flush(at(0s)) else panic("no flush is due")
  gate.flush_succeeded(started.id)
}

// What's released at this time, such as "ann:ok bo:timed_out".
fn sent(edit gate: TestGate, time: Duration = 0s) -> Text {
  gate.release(at(time))
    .map(release => match release.outcome {
      :safe(answer) => "{release.caller}:{answer}"
      :unknown(reason) => "{release.caller}:{reason.name}"
    })
    .join(" ")
}

fn report_all(edit gate: TestGate, replicas: Str, through: Position) {
  for replica in replicas.words() { gate.report(gate.connect(replica), through) }
}

test "a replica that leaves and comes back starts from nothing" {
  var gate = three_nodes()
  gate.begin_change(group_of("east1 east2"))
  write(edit gate, "ann", majority)
  west = gate.connect("west1")
  gate.report(west, 1)
  flush_all(edit gate)
  report_all(edit gate, "east2", 1)
  gate.finish_change()

  gate.begin_change(group_of("east1 east2 west1"))
  gate.report(west, 1)
  report_all(edit gate, "east2", 1)
  expect not gate.cluster.progress.has("west1")
}

fn read_of(edit gate: TestGate, caller: Str, saw: Seen, timeout: Duration = 1h) {
  gate.hold_read_of(saw, reply_to(caller, timeout))
}

fn singles(writes: [Position]) -> Seen { Seen { writes } }

test "nothing is kept of a read that has timed out, or was given to a stopped gate" {
  var gate = three_nodes()
  write(edit gate, "1", two_zones)
  read_of(edit gate, "P", each(singles([1]), Seen { through: 1 }), 1s)
  expect sent(edit gate, 1s) == "P:timed_out" and gate.dependencies.waits.is_empty()

  gate.stop()
  read_of(edit gate, "Q", each(singles([1]), Seen {}), 2h)
  expect sent(edit gate, 1s) == "1:stopped Q:stopped" and gate.dependencies.waits.is_empty()
}

fn write_on(
  edit gate: TestGate,
  saw: Seen,
  caller: Str,
  requirement: Requirement,
  timeout: Duration = 1h,
) {
  _ = gate.append([], requirement, reply_to(caller, timeout), at(0s), saw)
}

test "whatever sees a write waits for what it saw, even through a write that has no reply" {
  var gate = three_nodes()
  write(edit gate, "1", two_zones)
  _ = gate.append([], majority, none, at(0s), singles([1]))
  write_on(edit gate, singles([2]), "3", majority)
  write_on(edit gate, Seen {}, "4", majority)
  flush_all(edit gate)
  east = gate.connect("east2")
  gate.report(east, 4)
  read_of(edit gate, "P", singles([3]))
  read_of(edit gate, "Q", singles([4]))
  expect sent(edit gate) == "4:ok Q:ok"

  // Writes 2 and 3 were safe, and stay so.
  gate.disconnect(east)
  report_all(edit gate, "west1", 1)
  expect sent(edit gate) == "1:ok 3:ok P:ok" and gate.dependencies.waits.is_empty()
}

test "what was seen doesn't pile up, though the replicas are always a little behind" {
  var gate = three_nodes()
  west = gate.connect("west1")
  for position in 1..=2000 {
    write_on(edit gate, Seen { through: position / 2, writes: [position - 1] }, "w", two_zones)
    read_of(edit gate, "r", singles([position]))
    flush_all(edit gate)
    gate.report(west, max(position - 5, 0))
    _ = sent(edit gate)
    expect gate.dependencies.waits.size <= 10
  }
}

fn entry(edit gate: TestGate, requirement: Requirement = majority) {
  _ = gate.append([], requirement, none, at(0s))
}

// Answers this many hundreds of writes, with no help from the west.
fn answer_hundreds(edit gate: TestGate, hundreds: Int) {
  for _ in 0..hundreds {
    for _ in 0..100 { write(edit gate, "P", majority) }
    flush_all(edit gate)
    report_all(edit gate, "east2", gate.last())
    expect gate.release(at(0s)).count(release => release.outcome is :safe(_)) == 100
  }
}

test "writes that are answered take no more memory for being behind one that's stuck" {
  var gate = three_nodes(), healthy = three_nodes()
  entry(edit gate, two_zones)
  answer_hundreds(edit gate, 1)
  answer_hundreds(edit healthy, 1)
  expect sim.bytes_allocated(() => answer_hundreds(edit gate, 29))
    == sim.bytes_allocated(() => answer_hundreds(edit healthy, 29))

  read_of(edit gate, "Q", singles([1500]))
  read_of(edit gate, "R", Seen { through: 1500 })
  expect sent(edit gate) == "Q:ok" and gate.safe_through() == 0
  report_all(edit gate, "west1", 1)
  expect sent(edit gate) == "R:ok" and gate.safe_through() == 3001
}
