// Remembers what each write is waiting for, until it's safe. It knows nothing of replies, so a
// write whose caller has timed out goes on holding up the reads that saw it.

must only panic explicitly

import ./cluster { Cluster }
import ./group { Group, Position, Progress, Requirement }

// The writes that share a requirement. They become safe in order, whatever other lanes wait for.
type Lane {
  latest: Position,
  met_through: Position = 0,
  // The latest write that's safe, or came before a membership change. The new group has to have it.
  owed: Position = 0,
}

pub type Ledger {
  // The writes up to here were in the log already. They're safe once the next one is.
  recovered: Position,
  pub readonly last: Position,
  // What each write after window_after is waiting for, or none once it's safe.
  window_after: Position,
  window: Deque<Requirement?> = Deque(),
  lanes: Map<Requirement, Lane> = Map(),
} where last == window_after + window.size

pub fn Ledger.new(recovered: Position) -> Ledger {
  Ledger { recovered, last: recovered, window_after: recovered }
}

// Every write up to here is safe.
pub fn Ledger.safe_through(self) -> Position {
  if @window_after > @recovered { @window_after } else { 0 }
}

pub fn Ledger.add(edit self, requirement: Requirement) -> Position {
  require @last < Int.max_value()

  @window.push_back(requirement)
  @last += 1
  @lanes.get_or_insert(requirement, Lane { latest: @last }).latest = @last
  @last
}

// Marks the writes whose requirements are now met as safe, and returns their positions.
pub fn Ledger.advance(edit self, cluster: Cluster) -> List<Position> {
  var newly_safe = List<Position>()
  for requirement, edit lane in @lanes {
    from = max(lane.met_through, @window_after)
    through = furthest_met(cluster, requirement, from, lane.latest)
    for at in from - @window_after..through - @window_after {
      if @window[at] == requirement {
        position = @window_after + at + 1
        @window[at] = none
        newly_safe.push(position)
        lane.owed = max(lane.owed, position)
      }
    }

    if through > from { lane.met_through = through }
  }

  while @window.size > 0 and @window[0] is none {
    @window.pop_front()
    @window_after += 1
  }

  newly_safe
}

// Whether the group is large enough for every write that's still waiting.
pub fn Ledger.fits(self, group: Group) -> Bool {
  @lanes.all((requirement, lane) => lane.met_through == lane.latest or group.can_meet(requirement))
}

pub fn Ledger.begin_handover(edit self) {
  for _, edit lane in @lanes { lane.owed = lane.latest }
}

// Whether the incoming group has the copies that were asked for, as far as its size allows, of the
// writes that came before the change and of those that have become safe since.
pub fn Ledger.is_handed_over(self, incoming: Group, progress: Progress) -> Bool {
  @lanes.all(
    (requirement, lane) => incoming.meets(incoming.nearest(requirement), lane.owed, progress)
  )
}

// The last position after `from`, and up to `to`, that meets the requirement, or else `from`.
fn furthest_met(
  cluster: Cluster,
  requirement: Requirement,
  from: Position,
  to: Position,
) -> Position {
  var low = from, high = to
  while low < high {
    middle = high - (high - low) / 2
    if cluster.meets(requirement, middle) { low = middle } else { high = middle - 1 }
  }

  low
}
