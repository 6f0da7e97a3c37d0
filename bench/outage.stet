// Times a gate that goes on answering majority writes, while others are stuck because c is down.
// Usage: outage entry|marker|entries WRITES

import durable { Gate, Group, Position, Replica, Reply, Seen, Takeover }

const writes_per_flush = 100
const writes_per_stuck_entry = 1000

type Stuck = entry | marker | entries
type Bench { gate: Gate<Int, Int>, now: MonotonicTime, safe: Int = 0 }

// Write 1 is waiting for two zones.
fn Bench.new(stuck: Stuck) -> Bench {
  members =
    [("a", "east"), ("b", "east"), ("c", "west")].map(((name, zone)) => Replica { name, zone })
  now = Clock.monotonic()
  if stuck == :marker {
    takeover = Takeover { term: 1, last: 0, marker: [], requirement: durable.two_zones }
    return Bench { gate: Gate.resume("a", Group.new(members), takeover, now), now }
  }

  var bench = Bench { gate: Gate.new("a", Group.new(members)), now }
  bench.append_stuck_entry()
  bench
}

fn reply() -> Reply<Int, Int> { Reply { caller: 0, answer: 0 } }

fn Bench.append_stuck_entry(edit self) { _ = @gate.append([], durable.two_zones, none, @now) }

fn Bench.release(edit self) {
  @safe += @gate.release(@now).count(release => release.outcome is :safe(_))
}

fn Bench.print(self, title: Str) {
  Console.print(
    "{title}: {@safe} safe, {@gate.held_replies()} held, safe through {@gate.safe_through()}"
  )
}

fn outage(stuck: Stuck, writes: Position) {
  var bench = Bench(stuck), last_stuck: Position = 1
  b = bench.gate.connect("b")
  for number in 1..=writes {
    _ = bench.gate.append([], durable.majority, reply(), bench.now)
    if stuck == :entries and number % writes_per_stuck_entry == 0 {
      bench.append_stuck_entry()
      last_stuck = bench.gate.last()
    }

    if number % writes_per_flush == 0 or number == writes {
      while bench.gate.start_flush(bench.now) is some(flush) {
        bench.gate.flush_succeeded(flush.id)
      }

      bench.gate.report(b, bench.gate.last())
      bench.release()
    }
  }

  bench.print("behind the {stuck.name}")

  bench.gate.hold_read_of(Seen { writes: [writes / 2] }, reply())
  bench.gate.hold_read(writes / 2, reply())
  bench.release()
  bench.print("  two reads")

  bench.gate.report(bench.gate.connect("c"), last_stuck)
  bench.release()
  bench.print("  recovery")
  Log.line("{stuck.name}: {(Clock.monotonic() - bench.now).ms()} ms")
}

fn main() -> u8 {
  args = Env.args()
  writes = args.get(1)?.to_int() else 0
  if writes >= 2 and Stuck.from_name(args[0]) is some(stuck) {
    outage(stuck, writes)
    return 0
  }

  Log.line("usage: outage entry|marker|entries WRITES, with at least 2 writes")
  2
}
