// What the benchmarks share. Each prints its totals, which its script in test/ compares, and logs
// its times, which vary.

import durable { Gate, Group, Replica, Requirement }

pub const requirements: List<Requirement> = [
  durable.local_flush,
  durable.majority,
  durable.two_zones,
]

// This node is a.
pub fn usual_group() -> Group {
  Group.new([
    Replica { name: "a", zone: "east" },
    Replica { name: "b", zone: "east" },
    Replica { name: "c", zone: "west" },
  ])
}

pub type Bench {
  pub gate: Gate<Int, Int>,
  pub now: MonotonicTime,  // What the gate is told. It moves only if a benchmark moves it.
  pub readonly safe: Int = 0,
  pub readonly unknown: Int = 0,
  lap_start: MonotonicTime,
}

pub fn Bench.new(take gate: Gate<Int, Int> = Gate.new("a", usual_group())) -> Bench {
  now = Clock.monotonic()
  Bench { gate, now, lap_start: now }
}

// Runs every flush that's due, on a disk that takes no time.
pub fn Bench.flush(edit self) {
  while @gate.start_flush(@now) is some(flush) { @gate.flush_succeeded(flush.id) }
}

// Counts the replies that can leave.
pub fn Bench.release(edit self) {
  for release in @gate.release(@now) {
    if release.outcome is :safe(_) { @safe += 1 } else { @unknown += 1 }
  }
}

// The real time since the last lap, or since the start.
pub fn Bench.lap(edit self) -> Duration {
  earlier = replace(edit @lap_start, Clock.monotonic())
  @lap_start - earlier
}

pub fn Bench.log_lap(edit self, title: Str) { Log.line("{title}: {@lap().ms()} ms") }
