// What the tests of a gate share. This node is always a. Unless a test says otherwise, the group is
// a and b in the east and c in the west.

import durable { FlushPolicy, Gate, Group, Position, Replica, Reply, Requirement, Seen, Takeover }

pub type TestGate = Gate<Text, Text>

pub const usual_members = "east: a b, west: c"
pub const majority_in_two_zones = Requirement { majority: true, zones: 2 }

// The caller of a write that has no reply, such as the entry that records a change.
pub const nobody: Text? = none

pub fn at(time: Duration) -> MonotonicTime { MonotonicTime.distant_past() + 1h + time }

// Reads a list of zones, each with its replicas, such as "east: a b, west: c".
pub fn group_of(zones: Str) -> Group {
  var members = List<Replica>()
  for listing in zones.split(',') {
    (zone, names) = listing.trim().cut(':')
    for name in (names else panic("a zone ends with a colon")).words() {
      members.push(Replica { name, zone })
    }
  }

  Group.new(members)
}

pub fn three_nodes(policy: FlushPolicy = FlushPolicy {}) -> TestGate {
  Gate.new("a", group_of(usual_members), policy)
}

// A gate for a log that ends at `last`. Its marker is the next write, and is "m".
pub fn resumed(
  last: Position,
  requirement: Requirement,
  safe_through: Position = 0,
  members: Str = usual_members,
  incoming: Str? = none,
  term: Int = 1,
  policy: FlushPolicy = FlushPolicy {},
) -> TestGate {
  takeover = Takeover {
    term,
    last,
    marker: ['m'],
    requirement,
    incoming: incoming.map(zones => group_of(zones)),
    safe_through,
  }

  Gate.resume("a", group_of(members), takeover, at(0s), policy)
}

pub fn reply_to(caller: Str, timeout: Duration = 1h) -> Reply<Text, Text> {
  Reply { caller, answer: "ok", deadline: at(timeout) }
}

// Appends a write whose bytes are its caller's name.
pub fn write(
  edit gate: TestGate,
  caller: Str?,
  requirement: Requirement,
  timeout: Duration = 1h,
  saw: Seen = Seen {},
) -> ignorable Position {
  reply = caller.map(name => reply_to(name, timeout))
  gate.append(concat([caller else ""]), requirement, reply, at(0s), saw)
}

pub fn read_of(edit gate: TestGate, caller: Str, saw: Seen, timeout: Duration = 1h) {
  gate.hold_read_of(saw, reply_to(caller, timeout))
}

pub fn singles(writes: [Position]) -> Seen { Seen { writes } }

// Runs the flush that's due, which takes all that's queued unless the policy has it take less.
pub fn flush_all(edit gate: TestGate) {
  started = gate.start_flush(at(0s)) else panic("no flush is due")
  gate.flush_succeeded(started.id)
}

// Connects each of these replicas afresh, and has it report.
pub fn report_all(edit gate: TestGate, replicas: Str, through: Position) {
  for replica in replicas.words() { gate.report(gate.connect(replica), through) }
}

// What's released at this time, such as "ann:ok bo:timed_out".
pub fn sent(edit gate: TestGate, time: Duration = 0s) -> Text {
  gate.release(at(time))
    .map(release => match release.outcome {
      :safe(answer) => "{release.caller}:{answer}"
      :unknown(reason) => "{release.caller}:{reason.name}"
    })
    .join(" ")
}

// Takes back a write, and gives its position and caller, such as "2:ann" or "3:nobody".
pub fn taken(edit gate: TestGate) -> Text {
  back = gate.take_back()
  "{back.position}:{back.caller else "nobody"}"
}
