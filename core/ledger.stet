// Remembers what each write is waiting for, until it's safe. It knows nothing of replies, so a
// write whose caller has timed out goes on holding up the reads that saw it.
//
// A resumed log has a marker, which is the write just after the recovered ones. Those wait for no
// copies of their own. Each is safe once the marker is, unless it was known to be safe already. If
// they all were, the marker is spare, and may be cut down to fit a smaller group.

must only panic explicitly

import ./cluster { Cluster, met_needs_a_copy }
import ./group { Group, Position, Progress, Requirement }

// The writes that share a requirement. They become safe in order, whatever other lanes wait for.
type Lane {
  waiting: Deque<Position> = Deque(),
  promised: Position = 0,  // The latest write that's safe or recovered.
  // The latest write that's safe, or came before a membership change. The new group has to have it.
  owed: Position = 0,
}
  claim every i, later in @waiting.items() {
    every j in 0..i { @waiting.items()[j] < later }
  }

fn Lane.latest(self) -> Position { max(@promised, @waiting.last() else 0) }

fn Lane.remove_first(edit self) {
  proved require @waiting.size > 0

  claim @promised == old @promised and @owed == old @owed
  claim every position: Position {
    @has(position) == ((old self).has(position) and position != (old @waiting).items()[0])
  }

  @waiting.pop_front()
}

fn Lane.add_first(edit self, first: Position) {
  proved require every position in @waiting.items() { first < position }

  claim @promised == old @promised and @owed == old @owed
  claim every position: Position {
    @has(position) == ((old self).has(position) or position == first)
  }

  @waiting.push_front(first)
}

// A write that's safe is in no lane, so it takes no memory even if an earlier one is stuck.
pub type Ledger {
  pub readonly recovered: Position = 0,   // The writes up to here were in the log already.
  pub readonly known_safe: Position = 0,  // Those up to here are safe from the start.
  pub readonly marker: Position? = none,
  pub readonly last: Position = 0,
  waiting_after: Position = 0,  // No write up to here is in a lane.
  lanes: Map<Requirement, Lane> = Map(),
  // Which lane each waiting write is in, so that no call has to search them all.
  lane_of: Map<Int, Requirement> = Map(),
}
  claim @known_safe <= @recovered <= @waiting_after <= @last
  claim if @marker is some(marker) { marker == @recovered + 1 } else { @recovered == 0 }

  claim every position: Position { @waiting_for(position) != Requirement {} }

  // Each lane has exactly the writes that are waiting for its requirement.
  claim every position: Position {
    if @waiting_for(position) is some(requirement) {
      @waiting_after < position <= @last
        and @lanes.get(requirement) is some(lane)
        and lane.has(position)
    }
  }

  claim every requirement, lane in @lanes {
    every position in lane.waiting.items() { @waiting_for(position) == requirement }
  }

  claim every _, lane in @lanes {
    lane.promised <= lane.owed <= @last and @waiting_for(lane.promised) is none
  }

  claim every requirement, lane in @lanes {
    lane.owed == lane.promised or @waiting_for(lane.owed) == requirement
  }

pub fn Ledger.new() -> Ledger { Ledger {} }

// A ledger for the recovered writes, whose marker has to be added next. A new group has to have
// those writes with the copies of `owed`, even if the marker waits for less.
pub fn Ledger.resume(recovered: Position, known_safe: Position, owed: Requirement) -> Ledger {
  proved require known_safe <= recovered < Int.max_value()

  var lanes = Map<Requirement, Lane>()
  lanes[owed] = Lane { promised: recovered, owed: recovered }
  marker = recovered + 1
  Ledger { recovered, known_safe, marker, last: recovered, waiting_after: recovered, lanes }
}

// Every write up to here is safe.
pub fn Ledger.safe_through(self) -> Position {
  claim result <= @last
  claim every position in 1..=result { @is_safe(position) }

  if @marker is some(marker) and @waiting_after < marker { @known_safe } else { @waiting_after }
}

pub fn Ledger.has_found_safe(self, position: Position) -> Bool {
  claim result == @is_safe(position)

  if position <= @known_safe { return true }

  // A recovered write goes by the marker.
  deciding = if @marker is some(marker) { max(position, marker) } else { position }
  deciding <= @waiting_after or (deciding <= @last and not @lane_of.has(deciding))
}

pub fn Ledger.is_marker_waiting(self) -> Bool { @marker is some(marker) and @lane_of.has(marker) }

// The marker, if no recovered write goes by it.
fn Ledger.spare_marker(self) -> Position? {
  if @known_safe == @recovered { @marker } else { none }
}

pub fn Ledger.add(edit self, requirement: Requirement) -> Position {
  require @last < Int.max_value()
  proved require requirement != Requirement {}

  claim result == @last and @last == old @last + 1 and @waiting_for(result) == requirement
  claim every position: Position {
    position == result or @waiting_for(position) == (old self).waiting_for(position)
  }

  @last += 1
  @lanes.get_or_insert(requirement, Lane {}).waiting.push_back(@last)
  @lane_of[@last] = requirement
  @last
}

// Forgets the latest write.
pub fn Ledger.take_back(edit self) {
  proved require @last > 0 and @marker != @last and @has_met_nothing_after(@last - 1)

  claim @last == old @last - 1
  claim every position: Position {
    position > @last or @waiting_for(position) == (old self).waiting_for(position)
  }

  claim @keeps_debts_of(old self)

  requirement = @lane_of.swap_remove(@last) else panic("the latest write is waiting")
  edit lane = @lanes[requirement]
  lane.waiting.pop_back()
  lane.owed = min(lane.owed, lane.latest())
  @last -= 1
}

// Marks the writes whose requirements are now met as safe, and returns their positions.
pub fn Ledger.advance(edit self, cluster: Cluster) -> List<Position> {
  claim @last == old @last and @recovered == old @recovered and @known_safe == old @known_safe
  claim @safe_through() == @last or not @is_safe(@safe_through() + 1)

  // A write stops waiting exactly if its requirement is met.
  claim every position: Position {
    @waiting_for(position) == (old self).waiting_in(cluster, position)
  }

  claim every position: Position {
    result.has(position)
      == ((old self).waiting_for(position) is not none and @waiting_for(position) is none)
  }

  claim @keeps_debts_of(old self) and @goes_no_further_than(cluster, old self)

  newly_safe = @mark_safe(cluster)
  @pass_safe_prefix()
  newly_safe
}

fn Ledger.mark_safe(edit self, cluster: Cluster) -> List<Position> {
  claim @waiting_after == old @waiting_after and @last == old @last and @recovered == old @recovered
  claim every position: Position {
    @waiting_for(position) == (old self).waiting_in(cluster, position)
  }

  claim every position: Position {
    result.has(position)
      == ((old self).waiting_for(position) is not none and @waiting_for(position) is none)
  }

  claim @keeps_debts_of(old self) and @goes_no_further_than(cluster, old self)

  var newly_safe = List<Position>()
  for index in 0..@lanes.size {
    // Only the writes of the lanes before this one have been looked at.
    invariant every position: Position {
      @waiting_for(position)
        == if (old self).waiting_for(position) is some(requirement)
            and (old @lanes).position(requirement) is some(i)
            and i < index {
              (old self).waiting_in(cluster, position)
            } else {
              (old self).waiting_for(position)
            }
    }

    @mark_lane(@lanes.key_at(index), cluster, edit newly_safe)
  }

  newly_safe
}

// It stops at the first write that isn't met, so it never goes over those that are stuck.
fn Ledger.mark_lane(
  edit self,
  requirement: Requirement,
  cluster: Cluster,
  edit newly_safe: List<Position>,
) {
  require @lanes.has(requirement)

  claim @waiting_after == old @waiting_after and @last == old @last and @recovered == old @recovered
  claim @lanes.size == old @lanes.size
  claim every i in 0..@lanes.size { @lanes.key_at(i) == (old @lanes).key_at(i) }
  claim every position: Position {
    @waiting_for(position)
      == if (old self).waiting_for(position) == requirement {
        (old self).waiting_in(cluster, position)
      } else {
        (old self).waiting_for(position)
      }
  }

  claim every position: Position {
    newly_safe.has(position)
      == ((old newly_safe).has(position)
        or ((old self).waiting_for(position) is not none and @waiting_for(position) is none))
  }

  claim @keeps_debts_of(old self) and @goes_no_further_than(cluster, old self)

  edit lane = @lanes[requirement]
  first = lane.waiting.first() else return
  through = furthest_met(cluster, requirement, first - 1, lane.latest())
  proof met_needs_a_copy(cluster, requirement, through)
  spec before = (old @lanes)[requirement]
  while lane.waiting.first() is some(position) and position <= through {
    // Some of the writes that are met have left the lane, and those are now promised.
    invariant before.promised <= lane.promised and lane.owed == max(before.owed, lane.promised)
    invariant lane.promised == before.promised
      or (before.has(lane.promised) and not lane.has(lane.promised))
    invariant every other in lane.waiting.items() { before.has(other) }
    invariant every other: Position {
      if before.has(other) and not lane.has(other) {
        other <= min(through, lane.promised) and not @lane_of.has(other)
      } else {
        @lane_of.get(other) == (old @lane_of).get(other)
      }
    }

    invariant every other: Position {
      newly_safe.has(other)
        == ((old newly_safe).has(other) or (before.has(other) and not lane.has(other)))
    }

    lane.remove_first()
    lane.promised = max(lane.promised, position)
    lane.owed = max(lane.owed, position)
    @lane_of.swap_remove(position)
    newly_safe.push(position)
  }

  // What the loop did to the lane, in the terms that the ledger's claims use.
  prove every position: Position {
    lane.has(position) == (before.has(position) and position > through)
  }

  prove every position: Position {
    before.has(position) == ((old self).waiting_for(position) == requirement)
  }

  prove every position: Position {
    if before.has(position) { first <= position <= before.latest() }
  }
}

fn Ledger.pass_safe_prefix(edit self) {
  claim identical(self, Ledger { ..old self, waiting_after: @waiting_after })
  claim @waiting_after == @last or @waiting_for(@waiting_after + 1) is not none

  var after = @last
  for _, lane in @lanes {
    invariant every requirement, done in @lanes {
      _rest.has(requirement) or every position in done.waiting.items() { after < position }
    }

    if lane.waiting.first() is some(first) { after = min(after, first - 1) }
  }

  @waiting_after = after
}

// Whether the group is large enough for every write that's still waiting, but for a spare marker.
pub fn Ledger.fits(self, group: Group) -> Bool {
  claim result == every position: Position {
    if @waiting_for(position) is some(asked) { group.can_meet(asked) or @is_spare_marker(position) }
  }

  // The marker comes before every other write that's waiting, so it's last in a lane only if alone.
  spare = @spare_marker()
  @lanes.all((requirement, lane) => {
    latest = lane.waiting.last() else return true
    latest == spare or group.can_meet(requirement)
  })
}

// Has a spare marker that's still waiting give up what the group is too small for.
pub fn Ledger.cut_down_spare_marker(edit self, group: Group) {
  claim every position: Position {
    @waiting_for(position)
      == if @is_spare_marker(position) and (old self).waiting_for(position) is some(asked) {
        some(group.nearest(asked))
      } else {
        (old self).waiting_for(position)
      }
  }

  claim @keeps_debts_of(old self)

  marker = @spare_marker() else return
  asked = @lane_of.get(marker) else return
  if group.can_meet(asked) { return }

  edit lane = @lanes[asked]
  lane.remove_first()
  if lane.owed == marker { lane.owed = lane.promised }

  requirement = group.nearest(asked)
  @lanes.get_or_insert(requirement, Lane {}).add_first(marker)
  @lane_of[marker] = requirement
}

// Makes every write so far one that the new group has to have.
pub fn Ledger.begin_handover(edit self) {
  claim @keeps_debts_of(old self)
  claim every position: Position {
    if @waiting_for(position) is some(requirement) { @owes(requirement, position) }
  }

  for _, edit lane in @lanes { lane.owed = lane.latest() }
}

// Whether the incoming group has the copies that were asked for, as far as its size allows, of the
// writes that came before the change and of those that have become safe since.
pub fn Ledger.is_handed_over(self, incoming: Group, progress: Progress) -> Bool {
  claim every requirement: Requirement {
    every position: Position {
      if result and @owes(requirement, position) {
        incoming.is_met(incoming.nearest(requirement), position, progress)
      }
    }
  }

  claim if incoming.is_caught_up(@last, progress) { result }

  @lanes.all(
    (requirement, lane) => incoming.meets(incoming.nearest(requirement), lane.owed, progress)
  )
}

// The last position after `from`, and up to `to`, that meets the requirement, or else `from`.
fn furthest_met(
  cluster: Cluster,
  requirement: Requirement,
  from: Position,
  to: Position,
) -> Position {
  claim from <= result <= max(from, to)
  claim every position in from + 1..=to {
    cluster.is_met(requirement, position) == (position <= result)
  }

  var low = from, high = to
  while low < high {
    invariant from <= low <= max(from, high) and high <= to

    // A log has no gaps, so all up to `low` are met, and none after `high` is.
    invariant every position in from + 1..=low { cluster.is_met(requirement, position) }
    invariant every position in high + 1..=to { not cluster.is_met(requirement, position) }

    middle = high - (high - low) / 2
    if cluster.meets(requirement, middle) { low = middle } else { high = middle - 1 }
  }

  low
}

spec fn Lane.has(self, position: Position) -> Bool { @waiting.items().has(position) }

// What a write is still waiting for, if anything. A recovered write has no requirement of its own.
pub spec fn Ledger.waiting_for(self, position: Int) -> Requirement? { @lane_of.get(position) }

// The same, once the cluster's copies have been taken into account.
pub spec fn Ledger.waiting_in(self, cluster: Cluster, position: Int) -> Requirement? {
  if @waiting_for(position) is some(requirement) and cluster.is_met(requirement, position) {
    none
  } else {
    @waiting_for(position)
  }
}

// No write is waiting for more copies or zones than the group has.
pub spec fn Ledger.is_within(self, group: Group) -> Bool {
  every position: Position {
    if @waiting_for(position) is some(requirement) { group.can_meet(requirement) }
  }
}

// A recovered write that isn't known to be safe is as safe as the marker.
pub spec fn Ledger.is_safe(self, position: Int) -> Bool {
  deciding = max(position, @marker else 0)
  position <= @known_safe or (deciding <= @last and @waiting_for(deciding) is none)
}

// It's the marker of a log that's all known to be safe.
pub spec fn Ledger.is_spare_marker(self, position: Int) -> Bool {
  @marker is some(marker) and position == marker and @known_safe == @recovered
}

// Every later write is waiting.
pub spec fn Ledger.has_met_nothing_after(self, bound: Position) -> Bool {
  every position: Position {
    if bound < position <= @last { @waiting_for(position) is not none }
  }
}

// Nothing has been newly met beyond the cluster's copies.
pub spec fn Ledger.goes_no_further_than(self, cluster: Cluster, before: Ledger) -> Bool {
  every bound: Position {
    if cluster.furthest_copy() <= bound and before.has_met_nothing_after(bound) {
      @has_met_nothing_after(bound)
    }
  }
}

// Whether a new group has to have a write, with the copies of this requirement.
pub spec fn Ledger.owes(self, requirement: Requirement, position: Int) -> Bool {
  @lanes.get(requirement) is some(lane) and position <= lane.owed
}

// Whether that debt is for a write that's safe or recovered, and so can never be taken back.
pub spec fn Ledger.has_promised(self, requirement: Requirement, position: Int) -> Bool {
  @lanes.get(requirement) is some(lane) and position <= lane.promised
}

// What was promised is still promised and owed, and so is each write that has become safe since.
// Any other debt stays too, unless it was only for the sake of a write that has left its lane,
// which is one that was taken back or a marker that was cut down.
pub spec fn Ledger.keeps_debts_of(self, before: Ledger) -> Bool {
  every requirement: Requirement {
    every position: Position {
      is_promise = before.has_promised(requirement, position)
        or (before.waiting_for(position) == requirement and @is_safe(position))
      lane_shrank =
        @has_taken_back(requirement, before) or @has_cut_down_marker(requirement, before)
      stays = before.owes(requirement, position)
        and (not lane_shrank or @waiting_for(position) == requirement)
      (not is_promise or @has_promised(requirement, position))
        and if is_promise or stays { @owes(requirement, position) }
    }
  }
}

// A write that was waiting for this requirement has been taken back.
pub spec fn Ledger.has_taken_back(self, requirement: Requirement, before: Ledger) -> Bool {
  @last < before.last and before.waiting_for(before.last) == requirement
}

// The marker was waiting for this requirement, and is now waiting for another.
pub spec fn Ledger.has_cut_down_marker(self, requirement: Requirement, before: Ledger) -> Bool {
  @marker is some(marker)
    and before.waiting_for(marker) == requirement
    and @waiting_for(marker) is some(less)
    and less != requirement
}
