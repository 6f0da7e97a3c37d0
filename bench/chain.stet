// Times a gate whose writes each saw the one before, in an outage and then in steady use.
// Usage: chain WRITES

import durable { Position, Reply, Requirement, Seen, Session }
import ./harness { Bench }

const reads_in_outage = 10_000
const writes_per_flush = 64

fn latest_write(bench: Bench) -> Seen { Seen { writes: [bench.gate.last()] } }

fn increment(edit bench: Bench, requirement: Requirement) {
  saw = latest_write(bench)
  _ = bench.gate.append([], requirement, Reply { caller: 0, answer: 0 }, bench.now, saw)
}

fn get(edit bench: Bench) {
  bench.gate.hold_read_of(latest_write(bench), Reply { caller: 0, answer: 0 })
}

fn replicate(edit bench: Bench, replica: Session) {
  bench.flush()
  bench.gate.report(replica, bench.gate.last())
  bench.release()
}

fn print(edit bench: Bench, title: Str) {
  Console.print("{title}: {bench.safe} safe, {bench.gate.held_replies()} held")
  bench.log_lap(title)
}

// The whole chain rests on a write that's waiting for the west.
fn stuck_chain(writes: Position) {
  var bench = Bench()
  b = bench.gate.connect("b")
  c = bench.gate.connect("c")
  increment(edit bench, durable.two_zones)
  for _ in 2..=writes { increment(edit bench, durable.majority) }
  replicate(edit bench, b)
  print(edit bench, "chain")

  for _ in 0..reads_in_outage {
    get(edit bench)
    bench.release()
  }

  print(edit bench, "reads")
  bench.gate.report(c, 1)
  bench.release()
  print(edit bench, "recovery")
}

fn steady_chain(writes: Position) {
  var bench = Bench()
  b = bench.gate.connect("b")
  for number in 1..=writes {
    increment(edit bench, durable.majority)
    get(edit bench)
    if number % writes_per_flush == 0 or number == writes { replicate(edit bench, b) }
  }

  print(edit bench, "steady")
}

fn main() -> u8 {
  writes = Env.args().first()?.to_int() else 0
  if writes < 1 {
    Log.line("usage: chain WRITES")
    return 2
  }

  stuck_chain(writes)
  steady_chain(writes)
  0
}
