// Times a gate that goes on answering majority writes, while others are stuck because c is down.
// Usage: outage entry|marker|entries WRITES

import durable { Gate, Position, Reply, Seen, Takeover }
import ./harness { Bench, usual_group }

const writes_per_flush = 100
const writes_per_stuck_entry = 1000

type Stuck = entry | marker | entries

// Write 1 is waiting for two zones.
fn with_first_write(stuck: Stuck) -> Bench {
  if stuck == :marker {
    takeover = Takeover { term: 1, last: 0, marker: [], requirement: durable.two_zones }
    return Bench(Gate.resume("a", usual_group(), takeover, Clock.monotonic()))
  }

  var bench = Bench()
  _ = append_stuck_entry(edit bench)
  bench
}

fn reply() -> Reply<Int, Int> { Reply { caller: 0, answer: 0 } }

fn append_stuck_entry(edit bench: Bench) -> Position {
  bench.gate.append([], durable.two_zones, none, bench.now)
}

fn print(bench: Bench, title: Str) {
  held = bench.gate.held_replies()
  Console.print("{title}: {bench.safe} safe, {held} held, safe through {bench.gate.safe_through()}")
}

fn answer_behind(stuck: Stuck, writes: Position) {
  var bench = with_first_write(stuck), last_stuck: Position = 1
  b = bench.gate.connect("b")
  for number in 1..=writes {
    _ = bench.gate.append([], durable.majority, reply(), bench.now)
    if stuck == :entries and number % writes_per_stuck_entry == 0 {
      last_stuck = append_stuck_entry(edit bench)
    }

    if number % writes_per_flush == 0 or number == writes {
      bench.flush()
      bench.gate.report(b, bench.gate.last())
      bench.release()
    }
  }

  print(bench, "behind the {stuck.name}")

  bench.gate.hold_read_of(Seen { writes: [writes / 2] }, reply())
  bench.gate.hold_read(writes / 2, reply())
  bench.release()
  print(bench, "  two reads")

  bench.gate.report(bench.gate.connect("c"), last_stuck)
  bench.release()
  print(bench, "  recovery")
  bench.log_lap(stuck.name)
}

fn main() -> u8 {
  args = Env.args()
  writes = args.get(1)?.to_int() else 0
  if writes >= 2 and Stuck.from_name(args[0]) is some(stuck) {
    answer_behind(stuck, writes)
    return 0
  }

  Log.line("usage: outage entry|marker|entries WRITES, with at least 2 writes")
  2
}
