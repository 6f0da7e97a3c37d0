// Times a gate in steady use, and through an outage in which every write is held.
// Usage: bench WRITES [MEMBERS]

import durable { Gate, Group, Replica, Reply, Requirement, Session }

const writes_per_flush = 64
const requirements: List<Requirement> = [durable.local_flush, durable.majority, durable.two_zones]

type Bench { gate: Gate<Int, Int>, sessions: List<Session>, safe: Int = 0, unknown: Int = 0 }

fn Bench.new(size: Size) -> Bench {
  members = List.filled_by(size, i => Replica { name: "node{i}", zone: "zone{i % 3}" })
  var gate = Gate<Int, Int>.new("node0", Group.new(members)), sessions = List<Session>()
  for member in members[1..] { sessions.push(gate.connect(member.name)) }
  Bench { gate, sessions }
}

// Appends a write, and holds a read of it.
fn Bench.request(edit self, number: Int, now: MonotonicTime, timeout: Duration) {
  reply = Reply { caller: number, answer: number, deadline: now + timeout }
  position = @gate.append(List.filled(32, u8(0)), requirements[number % 3], reply, now)
  @gate.hold_read(position, reply)
}

fn Bench.replicate(edit self) {
  for session in @sessions { @gate.report(session, @gate.last()) }
}

fn Bench.act(edit self, now: MonotonicTime) {
  while @gate.start_flush(now) is some(flush) { @gate.flush_succeeded(flush.id) }
  for release in @gate.release(now) {
    if release.outcome is :safe(_) { @safe += 1 } else { @unknown += 1 }
  }
}

fn Bench.print(self, title: Str, writes: Int, start: MonotonicTime) {
  nanos = (Clock.monotonic() - start).micros() * 1000 / writes
  Console.print("{title}: {@safe} safe, {@unknown} unknown, {@gate.held_replies()} held")
  Log.line("{title}: {nanos} ns for each write and its read")
}

fn steady(writes: Int, members: Size) {
  var bench = Bench(members)
  start = Clock.monotonic()
  for number in 1..=writes {
    now = start + 1us * number
    bench.request(number, now, 1s)
    if number % writes_per_flush == 0 or number == writes {
      bench.replicate()
      bench.act(now)
    }
  }

  bench.print("steady", writes, start)
}

// The replicas are silent until the end, by when the first half of the callers have timed out. It
// calls `release` after every write, which would be slow if that looked at all that's held.
fn outage(writes: Int, members: Size) {
  var bench = Bench(members)
  start = Clock.monotonic()
  for number in 1..=writes {
    now = start + 1us * number
    bench.request(number, now, 1us * (writes / 2))
    bench.act(now)
  }

  bench.replicate()
  bench.act(start + 1us * writes)
  bench.print("outage", writes, start)
}

fn main() -> u8 {
  args = Env.args()
  writes = args.first()?.to_int() else 0
  members = if args.get(1) is some(arg) { arg.to_int() else 0 } else { 3 }
  if writes < 2 or Size.of(members) is none or members < 2 {
    Log.line("usage: bench WRITES [MEMBERS], each at least 2")
    return 2
  }

  steady(writes, members)
  outage(writes, members)
  0
}
