import sim

type TestGate = Gate<Text, Text>

fn at(time: Duration) -> MonotonicTime { MonotonicTime.distant_past() + 1h + time }

// A replica's zone is the first letter of its name.
fn group_of(names: Str) -> Group {
  Group.new(names.words().map(name => Replica { name, zone: name[..1] }))
}

fn three_nodes() -> TestGate { Gate.new("east1", group_of("east1 east2 west1")) }

fn reply_to(caller: Str, timeout: Duration) -> Reply<Text, Text> {
  Reply { caller, answer: "ok", deadline: at(timeout) }
}

fn write(edit gate: TestGate, caller: Str, requirement: Requirement, timeout: Duration = 1h) {
  _ = gate.append(copy caller.bytes, requirement, reply_to(caller, timeout), at(0s))
}

fn flush_all(edit gate: TestGate) {
  started = gate.start_flush(at(0s)) else panic("no flush is due")
  gate.flush_succeeded(started.id)
}

// What's released at this time, such as "ann:ok bo:timed_out".
fn sent(edit gate: TestGate, time: Duration = 0s) -> Text {
  gate.release(at(time))
    .map(release => match release.outcome {
      :safe(answer) => "{release.caller}:{answer}"
      :unknown(reason) => "{release.caller}:{reason.name}"
    })
    .join(" ")
}

fn report_all(edit gate: TestGate, replicas: Str, through: Position) {
  for replica in replicas.words() { gate.report(gate.connect(replica), through) }
}

test "a replica that leaves and comes back starts from nothing" {
  var gate = three_nodes()
  gate.begin_change(group_of("east1 east2"))
  write(edit gate, "ann", majority)
  west = gate.connect("west1")
  gate.report(west, 1)
  flush_all(edit gate)
  report_all(edit gate, "east2", 1)
  gate.finish_change()

  gate.begin_change(group_of("east1 east2 west1"))
  gate.report(west, 1)
  report_all(edit gate, "east2", 1)
  expect not gate.cluster.progress.has("west1")
}

fn resumed(last: Position, requirement: Requirement) -> TestGate {
  takeover = Takeover { term: 1, last, marker: ['m'], requirement }
  Gate.resume("east1", group_of("east1 east2 west1"), takeover, at(0s))
}

// Resumes a log of 2 writes, whose marker is write 3, with the group a, b and c in one zone.
fn resumed_after_two(incoming: Str?) -> TestGate {
  takeover = Takeover {
    term: 1,
    last: 2,
    marker: ['m'],
    requirement: majority,
    incoming: incoming.map(names => one_zone(names)),
  }

  Gate.resume("a", one_zone("a b c"), takeover, at(0s))
}

fn one_zone(names: Str) -> Group {
  Group.new(names.words().map(name => Replica { name, zone: "east" }))
}

fn read_of(edit gate: TestGate, caller: Str, saw: Seen, timeout: Duration = 1h) {
  gate.hold_read_of(saw, reply_to(caller, timeout))
}

fn singles(writes: [Position]) -> Seen { Seen { writes } }

test "nothing is kept of a read that has timed out, or was given to a stopped gate" {
  var gate = three_nodes()
  write(edit gate, "1", two_zones)
  read_of(edit gate, "P", each(singles([1]), Seen { through: 1 }), 1s)
  expect sent(edit gate, 1s) == "P:timed_out" and gate.dependencies.waits.is_empty()

  gate.stop()
  read_of(edit gate, "Q", each(singles([1]), Seen {}), 2h)
  expect sent(edit gate, 1s) == "1:stopped Q:stopped" and gate.dependencies.waits.is_empty()
}

fn write_on(
  edit gate: TestGate,
  saw: Seen,
  caller: Str,
  requirement: Requirement,
  timeout: Duration = 1h,
) {
  _ = gate.append([], requirement, reply_to(caller, timeout), at(0s), saw)
}

test "whatever sees a write waits for what it saw, even through a write that has no reply" {
  var gate = three_nodes()
  write(edit gate, "1", two_zones)
  _ = gate.append([], majority, none, at(0s), singles([1]))
  write_on(edit gate, singles([2]), "3", majority)
  write_on(edit gate, Seen {}, "4", majority)
  flush_all(edit gate)
  east = gate.connect("east2")
  gate.report(east, 4)
  read_of(edit gate, "P", singles([3]))
  read_of(edit gate, "Q", singles([4]))
  expect sent(edit gate) == "4:ok Q:ok"

  // Writes 2 and 3 were safe, and stay so.
  gate.disconnect(east)
  report_all(edit gate, "west1", 1)
  expect sent(edit gate) == "1:ok 3:ok P:ok" and gate.dependencies.waits.is_empty()
}

test "what was seen doesn't pile up, though the replicas are always a little behind" {
  var gate = three_nodes()
  west = gate.connect("west1")
  for position in 1..=2000 {
    write_on(edit gate, Seen { through: position / 2, writes: [position - 1] }, "w", two_zones)
    read_of(edit gate, "r", singles([position]))
    flush_all(edit gate)
    gate.report(west, max(position - 5, 0))
    _ = sent(edit gate)
    expect gate.dependencies.waits.size <= 10
  }
}

// Takes back a write, and gives its position and caller, such as "2:ann" or "3:nobody".
fn taken(edit gate: TestGate) -> Text {
  back = gate.take_back()
  "{back.position}:{back.caller else "nobody"}"
}

test "a write that's taken back is in no flush or release, and the next gets its position" {
  var gate = three_nodes()
  for caller in ["PPP", "QQQQ", "RRRRR"] { write(edit gate, caller, majority) }
  expect taken(edit gate) == "3:RRRRR"
  expect gate.last() == 2 and gate.queued_bytes() == 7 and gate.held_replies() == 2
  expect gate.append(concat(["SSSSSS"]), majority, reply_to("SSSSSS", 1h), at(0s)) == 3

  flush = gate.start_flush(at(0s)) else panic("it's due")
  expect flush.first == 1 and flush.id.last == 3
  expect flush.writes.map(bytes => bytes.utf8_lossy()) == ["PPP", "QQQQ", "SSSSSS"]
  gate.flush_succeeded(flush.id)
  report_all(edit gate, "east2", 3)
  expect sent(edit gate) == "PPP:ok QQQQ:ok SSSSSS:ok"
}

test "writes are taken back newest first, as far as the running flush" {
  var gate = three_nodes()
  expect gate.take_back() fails :no_write
  write(edit gate, "P", majority)
  flush = gate.start_flush(at(0s)) else panic("it's due")
  write(edit gate, "Q", majority)
  _ = gate.append([], majority, none, at(0s))
  expect taken(edit gate) == "3:nobody"
  expect taken(edit gate) == "2:Q"
  expect gate.take_back() fails :taken_by_a_flush

  gate.flush_succeeded(flush.id)
  expect gate.start_flush(at(0s)) is none and gate.take_back() fails :taken_by_a_flush
  report_all(edit gate, "east2", 1)
  expect sent(edit gate) == "P:ok"
}

test "a freed position keeps nothing of its requirement, its deadline or what it saw" {
  var gate = three_nodes()
  _ = gate.append([], two_zones, Reply { caller: "P", answer: "ok" }, at(0s))
  flush_all(edit gate)
  write_on(edit gate, singles([1]), "Q", two_zones, 10ms)
  expect taken(edit gate) == "2:Q" and gate.next_wake() == MonotonicTime.distant_future()

  expect gate.append([], local_flush, Reply { caller: "R", answer: "ok" }, at(0s)) == 2
  expect sent(edit gate, 10ms) == ""
  flush_all(edit gate)
  expect sent(edit gate, 10ms) == "R:ok" and gate.safe_through() == 0
}

test "a write whose caller has timed out is taken back without a caller" {
  var gate = three_nodes()
  write(edit gate, "P", majority, 10ms)
  expect sent(edit gate, 10ms) == "P:timed_out"
  expect taken(edit gate) == "1:nobody"
  expect gate.last() == 0 and gate.start_flush(at(10ms)) is none
}

test "a stopped gate takes back what's queued" {
  var gate = three_nodes()
  write(edit gate, "P", majority)
  expect gate.start_flush(at(0s)) is not none
  write(edit gate, "Q", majority)
  gate.stop()
  expect taken(edit gate) == "2:Q"
  expect gate.take_back() fails :taken_by_a_flush
  expect sent(edit gate) == "P:stopped"
}

test "a flush that's no longer full is due when its oldest write is" {
  policy = FlushPolicy { max_delay: 5ms, max_writes: 2 }
  var gate = TestGate.new("east1", group_of("east1 east2 west1"), policy)
  write(edit gate, "P", majority)
  _ = gate.append(['Q'], majority, reply_to("Q", 1h), at(1ms))
  expect taken(edit gate) == "2:Q"
  expect gate.start_flush(at(1ms)) is none and gate.next_wake() == at(5ms)
  flush = gate.start_flush(at(5ms)) else panic("it's due")
  expect flush.writes == [['P']]
}

test "a write that's taken back no longer keeps a change from beginning" {
  var gate = three_nodes()
  write(edit gate, "P", majority)
  write(edit gate, "Q", two_zones)
  expect gate.begin_change(group_of("east1 east2")) fails :strands_a_write
  expect taken(edit gate) == "2:Q"
  expect gate.begin_change(group_of("east1 east2")) succeeds
}

test "a write that a replica has reported isn't taken back, even once that replica is lost" {
  var gate = three_nodes()
  write(edit gate, "P", majority)
  write(edit gate, "Q", majority)
  east = gate.connect("east2")
  gate.report(east, 1)
  if each(false, true) { gate.disconnect(east) }
  if each(false, true) { gate.stop() }
  expect taken(edit gate) == "2:Q"
  expect gate.take_back() fails :reported_by_a_replica
}

test "a takeover's marker isn't taken back" {
  last = each(0, 40)
  var gate = resumed(last, two_zones)
  write(edit gate, "P", local_flush)
  expect taken(edit gate) == "{last + 2}:P"
  expect gate.take_back() fails :is_the_marker
}

test "a resumed change has its record already, so the write after the marker can be taken back" {
  var gate = resumed_after_two("x y z")
  write(edit gate, "P", majority)
  expect taken(edit gate) == "4:P"
  expect gate.take_back() fails :is_the_marker
  expect not gate.can_finish_change() and gate.cancel_change() fails :not_caught_up
}

test "a write isn't taken back while a read that saw it could still get its answer" {
  var gate = three_nodes()
  for caller in ["P", "Q", "R"] { write(edit gate, caller, majority) }
  gate.hold_read(1, reply_to("saw1", 1h))
  read_of(edit gate, "saw2", each(singles([2, 1]), Seen { through: 2 }), 10ms)
  expect taken(edit gate) == "3:R"
  expect gate.take_back() fails :seen_by_a_read

  expect sent(edit gate, 10ms) == "saw2:timed_out"
  expect taken(edit gate) == "2:Q"
  expect gate.take_back() fails :seen_by_a_read

  gate.stop()
  expect taken(edit gate) == "1:P"
  expect sent(edit gate, 10ms) == "saw1:stopped"
}

test "what may be a change's record isn't taken back while the change could still finish" {
  var gate = three_nodes()
  gate.begin_change(group_of("east1 east2 north1"))
  write(edit gate, "entry", majority)
  write(edit gate, "P", majority)
  expect taken(edit gate) == "2:P"
  expect gate.take_back() fails :may_record_a_change
  expect not gate.can_finish_change()

  if each(false, true) { gate.stop() } else { gate.cancel_change() }
  expect taken(edit gate) == "1:entry"
}

test "a change waits for its record, and not for an earlier write that was taken back" {
  var gate = three_nodes()
  write(edit gate, "P", majority)
  write(edit gate, "Q", two_zones)
  gate.begin_change(group_of("east1 east2 north1"))
  expect taken(edit gate) == "2:Q"

  write(edit gate, "entry", local_flush)
  expect gate.take_back() fails :may_record_a_change
  write(edit gate, "R", local_flush)
  flush_all(edit gate)
  report_all(edit gate, "east2", 1)
  expect not gate.can_finish_change()
  report_all(edit gate, "east2", 2)
  expect gate.can_finish_change()
}

fn entry(edit gate: TestGate, requirement: Requirement = majority) {
  _ = gate.append([], requirement, none, at(0s))
}

// A gate that has begun to drop the west, and has flushed the entry that says so.
fn dropping_the_west() -> TestGate {
  var gate = three_nodes()
  gate.begin_change(group_of("east1 east2"))
  entry(edit gate)
  flush_all(edit gate)
  gate
}

test "only a stopped gate takes back what may record the end of a change" {
  var gate = dropping_the_west()
  match each(0..3) {
    0 => gate.cancel_change()
    1 => gate.cancel_change_risking_data_loss()
    else => {
      report_all(edit gate, "east2", 1)
      gate.finish_change()
    }
  }

  entry(edit gate)
  write(edit gate, "P", majority)
  expect taken(edit gate) == "3:P"
  expect gate.take_back() fails :may_record_a_change
  gate.stop()
  expect taken(edit gate) == "2:nobody"
}

test "what may record the end of a change stays, whatever changes follow" {
  var gate = dropping_the_west()
  gate.cancel_change()
  entry(edit gate)
  gate.begin_change(group_of("east1 east2"))
  entry(edit gate)
  gate.cancel_change()
  expect taken(edit gate) == "3:nobody"
  expect gate.take_back() fails :may_record_a_change

  write(edit gate, "P", majority)
  expect gate.last() == 3 and gate.take_back() fails :may_record_a_change
}

// Answers this many hundreds of writes, with no help from the west.
fn answer_hundreds(edit gate: TestGate, hundreds: Int) {
  for _ in 0..hundreds {
    for _ in 0..100 { write(edit gate, "P", majority) }
    flush_all(edit gate)
    report_all(edit gate, "east2", gate.last())
    expect gate.release(at(0s)).count(release => release.outcome is :safe(_)) == 100
  }
}

test "writes that are answered take no more memory for being behind one that's stuck" {
  var gate = three_nodes(), healthy = three_nodes()
  entry(edit gate, two_zones)
  answer_hundreds(edit gate, 1)
  answer_hundreds(edit healthy, 1)
  expect sim.bytes_allocated(() => answer_hundreds(edit gate, 29))
    == sim.bytes_allocated(() => answer_hundreds(edit healthy, 29))

  read_of(edit gate, "Q", singles([1500]))
  read_of(edit gate, "R", Seen { through: 1500 })
  expect sent(edit gate) == "Q:ok" and gate.safe_through() == 0
  report_all(edit gate, "west1", 1)
  expect sent(edit gate) == "R:ok" and gate.safe_through() == 3001
}
