// Times taking back the writes that have piled up behind a stalled flush.
// Usage: shed WRITES

import durable { Gate, Group, Position, Replica, Reply, Requirement }

const requirements: List<Requirement> = [durable.local_flush, durable.majority, durable.two_zones]

type Bench { gate: Gate<Position, ()>, now: MonotonicTime, taken_back: Int = 0 }

// The first write is in a flush that never ends.
fn Bench.new() -> Bench {
  members =
    [("a", "east"), ("b", "east"), ("c", "west")].map(((name, zone)) => Replica { name, zone })
  var bench = Bench { gate: Gate.new("a", Group.new(members)), now: Clock.monotonic() }
  for name in ["b", "c"] { _ = bench.gate.connect(name) }
  bench.append(durable.majority)
  _ = bench.gate.start_flush(bench.now) else panic("an idle disk starts at once")
  bench
}

// A write's caller is its position.
fn Bench.append(edit self, requirement: Requirement) {
  _ = @gate.append(['w'], requirement, Reply { caller: @gate.last() + 1, answer: () }, @now)
}

fn Bench.take_back(edit self, position: Position) {
  taken = @gate.take_back()
  if taken.position != position or taken.caller != position { panic("it's the newest write") }
  @taken_back += 1
}

// Prints the totals, and how long it has been since they were last printed.
fn Bench.print(edit self, title: Str) {
  Console.print(
    "{title}: {@taken_back} taken back, {@gate.queued_bytes()} bytes, {@gate.held_replies()} held"
  )
  earlier = replace(edit @now, Clock.monotonic())
  Log.line("{title}: {(@now - earlier).ms()} ms")
}

fn stall(writes: Position) {
  var bench = Bench()
  for position in 2..=writes { bench.append(requirements[(position - 2) % 3]) }
  bench.print("backlog")

  // No other write asks for this, so a search for one that does would cross the whole backlog.
  for _ in 0..writes {
    bench.append(Requirement { copies: 3 })
    bench.take_back(writes + 1)
  }

  bench.print("churn")

  bench.taken_back = 0
  for position in reverse 2..=writes { bench.take_back(position) }
  bench.print("shed")
  _ = bench.gate.take_back() catch reason { Console.print("then: {reason}") }
}

fn main() -> u8 {
  writes = Env.args().first()?.to_int() else 0
  if writes < 1 {
    Log.line("usage: shed WRITES")
    return 2
  }

  stall(writes)
  0
}
