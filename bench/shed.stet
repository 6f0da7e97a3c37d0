// Times taking back the writes that have piled up behind a stalled flush.
// Usage: shed WRITES

import durable { Position, Reply, Requirement }
import ./harness { Bench, requirements }

// A write's caller is its position.
fn append(edit bench: Bench, requirement: Requirement) {
  reply = Reply<Int, Int> { caller: bench.gate.last() + 1, answer: 0 }
  _ = bench.gate.append(['w'], requirement, reply, bench.now)
}

fn take_back(edit bench: Bench, position: Position) {
  taken = bench.gate.take_back()
  if taken.position != position or taken.caller != position { panic("it's the newest write") }
}

fn print(edit bench: Bench, title: Str, taken_back: Int) {
  held = bench.gate.held_replies()
  Console.print("{title}: {taken_back} taken back, {bench.gate.queued_bytes()} bytes, {held} held")
  bench.log_lap(title)
}

fn stalled_flush(writes: Position) {
  var bench = Bench(), taken_back = 0
  for name in ["b", "c"] { _ = bench.gate.connect(name) }

  // The first write is in a flush that never ends.
  append(edit bench, durable.majority)
  _ = bench.gate.start_flush(bench.now) else panic("an idle disk starts at once")
  for position in 2..=writes { append(edit bench, requirements[(position - 2) % 3]) }
  print(edit bench, "backlog", taken_back)

  // No other write asks for this, so a search for one that does would cross the whole backlog.
  for _ in 0..writes {
    append(edit bench, Requirement { copies: 3 })
    take_back(edit bench, writes + 1)
    taken_back += 1
  }

  print(edit bench, "churn", taken_back)

  taken_back = 0
  for position in reverse 2..=writes {
    take_back(edit bench, position)
    taken_back += 1
  }

  print(edit bench, "shed", taken_back)
  _ = bench.gate.take_back() catch reason { Console.print("then: {reason}") }
}

fn main() -> u8 {
  writes = Env.args().first()?.to_int() else 0
  if writes < 1 {
    Log.line("usage: shed WRITES")
    return 2
  }

  stalled_flush(writes)
  0
}
