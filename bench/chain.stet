// Times a gate whose writes each saw the one before, in an outage and then in steady use.
// Usage: chain WRITES

import durable { Gate, Group, Position, Replica, Reply, Requirement, Seen, Session }

const reads_in_outage = 10_000
const writes_per_flush = 64

type Bench { gate: Gate<Int, Int>, b: Session, c: Session, now: MonotonicTime, safe: Int = 0 }

fn Bench.new() -> Bench {
  members =
    [("a", "east"), ("b", "east"), ("c", "west")].map(((name, zone)) => Replica { name, zone })
  var gate = Gate<Int, Int>.new("a", Group.new(members))
  b = gate.connect("b")
  c = gate.connect("c")
  Bench { gate, b, c, now: Clock.monotonic() }
}

fn Bench.latest_write(self) -> Seen { Seen { writes: [@gate.last()] } }

fn Bench.increment(edit self, requirement: Requirement) {
  _ = @gate.append([], requirement, Reply { caller: 0, answer: 0 }, @now, @latest_write())
}

fn Bench.get(edit self) {
  @gate.hold_read_of(@latest_write(), Reply { caller: 0, answer: 0 })
}

fn Bench.replicate(edit self) {
  while @gate.start_flush(@now) is some(flush) { @gate.flush_succeeded(flush.id) }
  @gate.report(@b, @gate.last())
}

fn Bench.release(edit self) {
  @safe += @gate.release(@now).count(release => release.outcome is :safe(_))
}

// Prints the totals, and how long it has been since they were last printed.
fn Bench.print(edit self, title: Str) {
  Console.print("{title}: {@safe} safe, {@gate.held_replies()} held")
  earlier = replace(edit @now, Clock.monotonic())
  Log.line("{title}: {(@now - earlier).ms()} ms")
}

// The whole chain rests on a write that's waiting for the west.
fn outage(writes: Position) {
  var bench = Bench()
  bench.increment(durable.two_zones)
  for _ in 2..=writes { bench.increment(durable.majority) }
  bench.replicate()
  bench.release()
  bench.print("chain")

  for _ in 0..reads_in_outage {
    bench.get()
    bench.release()
  }

  bench.print("reads")
  bench.gate.report(bench.c, 1)
  bench.release()
  bench.print("recovery")
}

fn steady(writes: Position) {
  var bench = Bench()
  for number in 1..=writes {
    bench.increment(durable.majority)
    bench.get()
    if number % writes_per_flush == 0 or number == writes {
      bench.replicate()
      bench.release()
    }
  }

  bench.print("steady")
}

fn main() -> u8 {
  writes = Env.args().first()?.to_int() else 0
  if writes < 1 {
    Log.line("usage: chain WRITES")
    return 2
  }

  outage(writes)
  steady(writes)
  0
}
