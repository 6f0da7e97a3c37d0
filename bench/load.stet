// Times a gate in steady use, and through an outage in which every write is held.
// Usage: load WRITES [MEMBERS]

import durable { Gate, Group, Replica, Reply, Session }
import ./harness { Bench, requirements }

const writes_per_flush = 64

// A group of any size, in three zones, whose replicas are all connected.
fn connected(size: Size) -> (Bench, List<Session>) {
  members = List.filled_by(size, i => Replica { name: "node{i}", zone: "zone{i % 3}" })
  var gate = Gate<Int, Int>.new("node0", Group.new(members)), sessions = List<Session>()
  for member in members[1..] { sessions.push(gate.connect(member.name)) }
  (Bench(gate), sessions)
}

// A microsecond after the last request, appends a write and holds a read of it.
fn request(edit bench: Bench, number: Int, timeout: Duration) {
  bench.now += 1us
  reply = Reply { caller: number, answer: number, deadline: bench.now + timeout }
  position = bench.gate.append(List.filled(32, u8(0)), requirements[number % 3], reply, bench.now)
  bench.gate.hold_read(position, reply)
}

fn replicate(edit bench: Bench, sessions: [Session]) {
  for session in sessions { bench.gate.report(session, bench.gate.last()) }
  bench.flush()
  bench.release()
}

fn print(edit bench: Bench, title: Str, writes: Int) {
  nanos = bench.lap().micros() * 1000 / writes
  held = bench.gate.held_replies()
  Console.print("{title}: {bench.safe} safe, {bench.unknown} unknown, {held} held")
  Log.line("{title}: {nanos} ns for each write and its read")
}

fn steady_use(writes: Int, members: Size) {
  var (bench, sessions) = connected(members)
  for number in 1..=writes {
    request(edit bench, number, 1s)
    if number % writes_per_flush == 0 or number == writes { replicate(edit bench, sessions) }
  }

  print(edit bench, "steady", writes)
}

// The replicas are silent until the end, by when the first half of the callers have timed out. It
// calls `release` after every write, which would be slow if that looked at all that's held.
fn silent_replicas(writes: Int, members: Size) {
  var (bench, sessions) = connected(members)
  for number in 1..=writes {
    request(edit bench, number, 1us * (writes / 2))
    bench.flush()
    bench.release()
  }

  replicate(edit bench, sessions)
  print(edit bench, "outage", writes)
}

fn main() -> u8 {
  args = Env.args()
  writes = args.first()?.to_int() else 0
  members = if args.get(1) is some(arg) { arg.to_int() else 0 } else { 3 }
  if writes < 2 or Size.of(members) is none or members < 2 {
    Log.line("usage: load WRITES [MEMBERS], each at least 2")
    return 2
  }

  steady_use(writes, members)
  silent_replicas(writes, members)
  0
}
