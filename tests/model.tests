// Runs a gate beside a slow model that keeps everything in plain lists and rechecks all of it at
// each step. The model calls none of the package's code.

import durable {
  BadTakeBack, FlushId, FlushPolicy, Gate, Group, NotAppended, NotRunning, Outcome, Position,
  Reason, Refusal, Replica, Reply, Requirement, Seen, Session, Takeover,
}
import random

// Node 0 is the local one.
type Node = Int where 0 <= it < 5
type Few = Int where 0 <= it <= 3
type Small = Int where 1 <= it <= 6

// A flush policy, whose delay is in seconds. A limit that's none is left at its default.
data Policy { delay: Few, bytes: Small?, writes: Small? }

// What an answer saw. Each number counts back from the end of the log, and -1 is beyond it.
type Back = Int where -1 <= it <= 8
data Saw { through: Back?, writes: List<Back> }

const zone_of: List<Text> = ["east", "east", "west", "west", "north"]
const longest_wait = 9  // In seconds. No timeout or delay is longer.

// A requirement whose counts are small.
data Asks { local: Bool = false, majority: Bool = false, copies: Few = 0, zones: Few = 0 }

fn Asks.requirement(self) -> Requirement {
  Requirement { local: @local, majority: @majority, copies: @copies, zones: @zones }
}

// `back` counts back from the end of the log, and `ahead` goes beyond it.
type Step =
  | append(asks: Asks, size: Few, timeout: Few?, saw: Saw?)  // With no timeout, it has no reply.
  | take_back
  | hold_read(back: Few, timeout: Few)
  | hold_read_of(saw: Saw, timeout: Few)
  | start_flush
  | end_flush
  | fail_flush
  | end_old_flush(succeeded: Bool)
  | connect(Node)
  | disconnect(Node)
  | report(node: Node, back: Few)
  | report_beyond_the_log(node: Node, ahead: Few)
  | report_on_old_session(age: Few, ahead: Few)  // An age of 0 is the session that ended last.
  | begin_change(chosen: [Bool; 5])
  | finish_change
  | cancel_change
  | cancel_change_risking_data_loss
  | wait
  | release
  | stop
  | restart(extra: Asks, lost: Few, policy: Policy, behind: Few?)

// `rests_on` is every write that it saw, directly or through others.
data Write { requirement: Requirement, rests_on: List<Int> = [], is_safe: Bool = false }

// A waiter needs its own write, if it has one, and all that it saw.
data Waiter { caller: Int, write: Int?, needs: List<Int>, deadline: Int }

data Queued {
  bytes: List<u8>,
  arrived: Int,
  is_marker: Bool = false,
  was_reported: Bool = false,
  follows_a_change: Bool = false,
}

type Model {
  policy: Policy,
  // The whole log. Unlike a gate, the model remembers what each write from before a restart asked
  // for, and whether it has ever had that.
  writes: List<Write> = [],
  recovered: Int = 0,
  known_safe: Int = 0,
  recovered_asked: Requirement = Requirement {},
  waiters: List<Waiter> = [],
  queue: List<Queued> = [],
  flush: FlushId? = none,
  on_disk: List<Int> = [0, 0, 0, 0, 0],
  groups: List<List<Node>> = [[0, 1, 2]],  // There are two during a change.
  change_began_after: Int = 0,
  is_change_resumed: Bool = false,
  has_change_just_ended: Bool = false,  // No write has been appended since.
  stop_reason: Reason? = none,
}

fn Model.last(self) -> Int { @writes.size }

fn zone_count(nodes: [Node]) -> Int { Set.of(nodes.map(node => zone_of[node])).size }

fn is_large_enough(group: [Node], requirement: Requirement) -> Bool {
  group.size >= requirement.copies and zone_count(group) >= requirement.zones
}

fn cut_down(requirement: Requirement, group: [Node]) -> Requirement {
  Requirement {
    ..requirement,
    copies: min(requirement.copies, group.size),
    zones: min(requirement.zones, zone_count(group)),
  }
}

fn most_of(requirements: [Requirement]) -> Requirement {
  Requirement {
    local: requirements.any(requirement => requirement.local),
    majority: requirements.any(requirement => requirement.majority),
    copies: requirements.map(requirement => requirement.copies).max() else 0,
    zones: requirements.map(requirement => requirement.zones).max() else 0,
  }
}

fn Model.is_met_in(self, group: [Node], requirement: Requirement, position: Int) -> Bool {
  holders = group.filter(node => @on_disk[node] >= position)
  is_large_enough(holders, requirement)
    and (not requirement.majority or 2 * holders.size > group.size)
}

// A recovered write waits for the marker after it, unless it's known to be safe.
fn Model.is_safe(self, position: Int) -> Bool {
  position <= @known_safe or @writes[max(position - 1, @recovered)].is_safe
}

fn Model.is_safe_through(self, position: Int) -> Bool {
  for each_write in 1..=position {
    if not @is_safe(each_write) { return false }
  }

  true
}

// The writes that were seen, and all that those rest on.
fn Model.basis(self, seen: Seen) -> List<Int> {
  Set.of(writes_in(seen).flat_map(write => @writes[write - 1].rests_on + [write])).keys()
}

fn Model.refusal(self, requirement: Requirement, seen: Seen) -> Refusal? {
  if @stop_reason is not none { return :stopped }
  if requirement == Requirement {} { return :asks_for_no_copy }
  if @groups.any(group => not is_large_enough(group, requirement)) { return :group_too_small }
  if writes_in(seen).any(write => write > @last()) { return :saw_beyond_the_log }
  none
}

fn Model.why_not_take_back(self) -> BadTakeBack? {
  if @writes.is_empty() { return :no_write }
  newest = @queue.last() else return :taken_by_a_flush
  if newest.is_marker { return :is_the_marker }
  if newest.was_reported { return :reported_by_a_replica }
  if @stop_reason is not none { return none }
  if newest.follows_a_change { return :may_record_a_change }
  if @groups.size == 2 and not @is_change_resumed and @writes[@change_began_after..].size == 1 {
    return :may_record_a_change
  }

  is_seen = @waiters.any(waiter => waiter.write != @last() and waiter.needs.has(@last()))
  if is_seen { :seen_by_a_read } else { none }
}

fn Model.report(edit self, node: Node, through: Int) {
  @on_disk[node] = max(@on_disk[node], through)
  first_queued = @last() - @queue.size + 1
  for position in first_queued..=through { @queue[position - first_queued].was_reported = true }
}

fn bytes_in(writes: [Queued]) -> Int { writes.sum(write => write.bytes.size) }

fn Model.is_flush_due(self, now: Int) -> Bool {
  @flush is none
    and @stop_reason is none
    and (@queue.any(write => now - write.arrived >= @policy.delay)
      or (@policy.bytes is some(limit) and bytes_in(@queue) >= limit)
      or (@policy.writes is some(limit) and @queue.size >= limit))
}

fn Model.fits_in_a_flush(self, writes: [Queued]) -> Bool {
  if @policy.writes is some(limit) and writes.size > limit { return false }
  if @policy.bytes is some(limit) and bytes_in(writes) > limit { return writes.size == 1 }
  true
}

// Takes as many writes from the queue as fit in a flush.
fn Model.take_flush(edit self) -> List<List<u8>> {
  var count = @queue.size
  while not @fits_in_a_flush(@queue[..count]) { count -= 1 }
  writes = @queue[..count].map(write => write.bytes)
  @queue.remove_range(0, count)
  writes
}

// The first second, from now on, at which there's a flush to start or a caller to give up on.
fn Model.next_wake(self, now: Int) -> Int? {
  if @stop_reason is not none { return none }
  for second in now..=now + longest_wait {
    if @is_flush_due(second) or @waiters.any(waiter => waiter.deadline <= second) { return second }
  }

  none
}

// Each caller that's answered now, and how. An answer is always minus its caller's number.
fn Model.release(edit self, now: Int) -> List<(Int, Outcome<Int>)> {
  if @stop_reason is some(reason) {
    return replace(edit @waiters, []).map(waiter => (waiter.caller, Outcome<Int>.unknown(reason)))
  }

  for at in 0..@writes.size {
    requirement = @writes[at].requirement
    position = at + 1
    is_flushed = @on_disk[0] >= position
    is_copied = @groups.all(group => @is_met_in(group, requirement, position))
    if is_copied and (is_flushed or not requirement.local) { @writes[at].is_safe = true }
  }

  var answered = List<(Int, Outcome<Int>)>(), left = List<Waiter>()
  for waiter in @waiters {
    if waiter.needs.all(position => @is_safe(position)) {
      answered.push((waiter.caller, :safe(-waiter.caller)))
    } else if now >= waiter.deadline {
      answered.push((waiter.caller, :unknown(:timed_out)))
    } else {
      left.push(waiter)
    }
  }

  @waiters = left
  answered
}

fn Model.can_finish_change(self) -> Bool {
  [_, incoming] = @groups else return false
  if @stop_reason is not none { return false }
  began = @change_began_after
  entry = min(began + 1, @last())
  if not @groups.all(group => @is_met_in(group, Requirement { majority: true }, entry)) {
    return false
  }

  if not @is_met_in(incoming, cut_down(@recovered_asked, incoming), @recovered) { return false }
  for at, write in @writes {
    position = at + 1
    owed = cut_down(write.requirement, incoming)
    if (write.is_safe or position <= began) and not @is_met_in(incoming, owed, position) {
      return false
    }
  }

  true
}

type Pair {
  gate: Gate<Int, Int>,
  model: Model,
  sessions: Map<Node, Session> = Map(),
  old_sessions: List<Session> = [],
  old_flush: FlushId? = none,
  term: Int = 0,
  now: Int = 0,
  callers: Int = 0,
  appends: Int = 0,
}

fn at_second(second: Int) -> MonotonicTime { MonotonicTime.distant_past() + 1s * second }

fn group_of(nodes: [Node]) -> Group {
  Group.new(nodes.map(node => Replica { name: "{node}", zone: zone_of[node] }))
}

fn Policy.for_gate(self) -> FlushPolicy {
  var policy = FlushPolicy { max_delay: 1s * @delay }
  if @bytes is some(limit) { policy.max_bytes = limit }
  if @writes is some(limit) { policy.max_writes = limit }
  policy
}

fn Pair.new(recovered: Few, policy: Policy) -> Pair {
  var pair = Pair {
    gate: Gate.new("0", group_of([0, 1, 2]), policy.for_gate()),
    model: Model { policy },
  }

  for _ in 0..recovered { pair.append(durable.majority, size: 0, timeout: none) }
  if recovered > 0 {
    pair.restart(Requirement {}, lost: 0, policy: policy, behind: none)
  }

  pair
}

// Crashes, and resumes the log as README.md says to. The takeover asks for `extra` too, as a caller
// would who doesn't know just what the log's writes asked for. Up to `lost` writes that aren't safe
// are cut from the log's end, and the saved `safe_through()`, if there is one, is `behind` by so
// many.
fn Pair.restart(edit self, extra: Requirement, lost: Few, policy: Policy, behind: Few?) {
  var writes = copy @model.writes
  for _ in 0..lost {
    if writes.last()?.is_safe == false { _ = writes.pop() }
  }

  requirement = most_of(writes.map(write => write.requirement) + [extra])
  if requirement == Requirement {} { return }

  for node in @sessions.keys() { @end_session(node) }
  @old_flush = @model.flush else @old_flush
  @term += 1
  known_safe = behind.map(count => max(@gate.safe_through() - count, 0)) else 0
  takeover = Takeover {
    term: @term,
    last: writes.size,
    marker: ['m'],
    requirement,
    incoming: @model.groups.get(1).map(group => group_of(group)),
    safe_through: known_safe,
  }

  @gate = Gate.resume("0", group_of(@model.groups[0]), takeover, at_second(@now), policy.for_gate())
  expect @gate.safe_through() == known_safe

  var marker = requirement
  for group in @model.groups { marker = cut_down(marker, group) }
  @model = Model {
    policy,
    recovered: writes.size,
    known_safe,
    recovered_asked: requirement,
    writes: writes + [Write { requirement: marker }],
    queue: [Queued { bytes: ['m'], arrived: @now, is_marker: true }],
    groups: @model.groups,
    change_began_after: writes.size + 1,
    is_change_resumed: true,
  }
}

fn Pair.position(self, back: Back) -> Position { max(@model.last() - back, 0) }

fn Pair.seen(self, saw: Saw) -> Seen {
  Seen {
    through: saw.through.map(back => @position(back)) else 0,
    writes: saw.writes.map(back => @position(back)),
  }
}

fn writes_in(seen: Seen) -> List<Int> {
  List.filled_by(seen.through, at => at + 1)
    + seen.writes.filter(write => write != 0).map(write => Int(write))
}

fn Pair.hold_read_of(edit self, seen: Seen, timeout: Few) {
  if writes_in(seen).any(write => write > @model.last()) {
    expect @gate.hold_read_of(seen, Reply { caller: 0, answer: 0 }) fails NotAppended { .. }
    return
  }

  @gate.hold_read_of(seen, @new_reply(@model.basis(seen), timeout))
}

fn Pair.new_reply(
  edit self,
  needs: List<Int>,
  timeout: Few,
  write: Int? = none,
) -> Reply<Int, Int> {
  @callers += 1
  deadline = @now + timeout * timeout
  @model.waiters.push(Waiter { caller: @callers, write, needs, deadline })
  Reply { caller: @callers, answer: -@callers, deadline: at_second(deadline) }
}

fn Pair.append(edit self, requirement: Requirement, size: Few, timeout: Few?, saw: Saw? = none) {
  seen = saw.map(given => @seen(given)) else Seen {}
  refusal = @model.refusal(requirement, seen)
  expect @gate.refusal(requirement, seen) == refusal
  if refusal is not none {
    expect @gate.append([], requirement, none, at_second(@now), seen) fails _
    return
  }

  rests_on = @model.basis(seen)
  @model.writes.push(Write { requirement, rests_on })
  @appends += 1
  bytes = List.filled(size, u8.wrap(@appends))
  follows_a_change = replace(edit @model.has_change_just_ended, false)
  @model.queue.push(Queued { bytes, arrived: @now, follows_a_change })
  reply = if timeout is some(time) {
    some(@new_reply(rests_on + [@model.last()], time, @model.last()))
  } else {
    none
  }

  expect @gate.append(bytes, requirement, reply, at_second(@now), seen) == @model.last()
}

fn Pair.take_back(edit self) {
  if @model.why_not_take_back() is some(reason) {
    expect @gate.take_back() fails given and given == reason
    return
  }

  position = @model.last()
  taken = @gate.take_back()
  expect taken.position == position
  expect taken.caller == @model.waiters.first_where(waiter => waiter.write == position)?.caller
  @model.waiters.retain(waiter => waiter.write != position)
  @model.change_began_after = min(@model.change_began_after, position - 1)
  _ = @model.queue.pop()

  // Its caller is told that it wasn't saved, so it mustn't be on any disk.
  expect @model.writes.pop()?.is_safe == false
  expect @model.on_disk.all(through => through < position)
}

fn Pair.start_flush(edit self) {
  started = @gate.start_flush(at_second(@now))
  expect (started is not none) == @model.is_flush_due(@now)
  flush = started else return

  expect flush.first == @model.last() - @model.queue.size + 1
  expect flush.writes == @model.take_flush()
  expect flush.id.last == @model.last() - @model.queue.size
  @model.flush = flush.id
}

fn Pair.end_session(edit self, node: Node) {
  session = @sessions.swap_remove(node) else return
  @old_sessions.push(session)
  @model.on_disk[node] = 0
}

fn Pair.connect(edit self, node: Node) {
  if node == 0 or not @model.groups.any(group => group.has(node)) {
    expect @gate.connect("{node}") fails _
    return
  }

  @end_session(node)
  @sessions[node] = @gate.connect("{node}")
}

fn Pair.begin_change(edit self, incoming: List<Node>) {
  if incoming.is_empty() { return }

  // A marker is in the way only for the sake of recovered writes that are waiting for it.
  is_marker_spare = @term > 0 and @model.is_safe_through(@model.recovered)
  strands = @model.writes[@model.recovered + Int(is_marker_spare)..].any(
    write => not write.is_safe and not is_large_enough(incoming, write.requirement)
  )
  if strands or @model.groups.size == 2 or @model.stop_reason is not none {
    expect @gate.begin_change(group_of(incoming)) fails _
    return
  }

  expect @gate.begin_change(group_of(incoming)) succeeds
  if is_marker_spare {
    edit marker = @model.writes[@model.recovered]
    if not marker.is_safe { marker.requirement = cut_down(marker.requirement, incoming) }
  }

  @model.groups.push(incoming)
  @model.change_began_after = @model.last()
  @model.is_change_resumed = false
}

fn Pair.cancel_change(edit self) {
  if @model.groups.size == 1 {
    expect @gate.cancel_change() fails :not_changing
  } else if @model.stop_reason is not none {
    expect @gate.cancel_change() fails :stopped
  } else if @model.is_change_resumed and not @model.writes[@model.recovered].is_safe {
    expect @gate.cancel_change() fails :not_caught_up
  } else {
    @gate.cancel_change()
    @drop_group(1)
  }
}

fn Pair.drop_group(edit self, at: Int) {
  @model.groups.remove(at)
  @model.has_change_just_ended = true
  for node in @sessions.keys() {
    if not @model.groups[0].has(node) { @end_session(node) }
  }
}

fn Pair.release(edit self) {
  answered = @gate.release(at_second(@now)).map(release => (release.caller, release.outcome))
  expect answered.sorted_by(answer => answer.0) == @model.release(@now)

  through = @gate.safe_through()
  expect @model.is_safe_through(through)
  expect through == @model.last() or not @model.is_safe(through + 1)

  // Whatever a marker waited for, nothing is shown that has never had what it asked for itself.
  expect @model.writes[..through].all(write => write.is_safe)
}

fn Pair.run(edit self, step: Step) {
  match step {
    :append(asks, size, timeout, saw) => @append(asks.requirement(), size, timeout, saw)
    :take_back => @take_back()
    :hold_read(back, timeout) => {
      reply = @new_reply(@model.basis(Seen { through: @position(back) }), timeout)
      @gate.hold_read(@position(back), reply)
    }
    :hold_read_of(saw, timeout) => @hold_read_of(@seen(saw), timeout)
    :start_flush => @start_flush()
    :end_flush => if @model.flush.take() is some(id) {
      @gate.flush_succeeded(id)
      @model.on_disk[0] = id.last
      @old_flush = id
    }
    :fail_flush => if @model.flush.take() is some(id) {
      @gate.flush_failed(id)
      @model.stop_reason = @model.stop_reason else :flush_failed
      @old_flush = id
    }
    :end_old_flush(succeeded) => if @old_flush is some(id) {
      if succeeded {
        expect @gate.flush_succeeded(id) fails NotRunning { .. }
      } else {
        expect @gate.flush_failed(id) fails NotRunning { .. }
      }
    }
    :connect(node) => @connect(node)
    :disconnect(node) => if @sessions.get(node) is some(session) {
      @gate.disconnect(session)
      @end_session(node)
    }
    :report(node, back) => {
      if not @sessions.has(node) { @connect(node) }
      if @sessions.get(node) is some(session) {
        @gate.report(session, @position(back))
        @model.report(node, @position(back))
      }
    }
    :report_beyond_the_log(node, ahead) => if @sessions.get(node) is some(session) {
      expect @gate.report(session, @model.last() + 1 + ahead) fails NotAppended { .. }
      @end_session(node)
    }
    :report_on_old_session(age, ahead) => if @old_sessions.get(@old_sessions.size - 1 - age)
        is some(session) {
      @gate.report(session, @position(0))
      @gate.report(session, @position(0) + ahead)
    }
    :begin_change(chosen) =>
      @begin_change(List.filled_by(5, node => Node(node)).filter(node => chosen[node]))
    :finish_change => if @model.can_finish_change() {
      @gate.finish_change()
      @drop_group(0)
    } else {
      expect @gate.finish_change() fails _
    }
    :cancel_change => @cancel_change()
    :cancel_change_risking_data_loss => if @model.groups.size == 2 and @model.stop_reason is none {
      @gate.cancel_change_risking_data_loss()
      @drop_group(1)
    } else {
      expect @gate.cancel_change_risking_data_loss() fails _
    }
    :wait => @now += 1
    :release => @release()
    :stop => {
      @gate.stop()
      @model.stop_reason = @model.stop_reason else :stopped
    }
    :restart(extra, lost, policy, behind) => @restart(extra.requirement(), lost, policy, behind)
  }

  expect @gate.last() == @model.last()
  expect @gate.stop_reason == @model.stop_reason
  expect @gate.is_changing() == (@model.groups.size == 2)
  expect @gate.can_finish_change() == @model.can_finish_change()
  expect @sessions.all((_, session) => @gate.is_current(session))
  expect not @old_sessions.any(session => @gate.is_current(session))
  expect @gate.held_replies() == @model.waiters.size
  expect @gate.queued_bytes() == bytes_in(@model.queue)
  expect max(@gate.next_wake(), at_second(@now))
    == (@model.next_wake(@now).map(at_second) else MonotonicTime.distant_future())
}

test "a gate agrees with the model" (recovered: Few, policy: Policy, steps: List<Step>) {
  var pair = Pair(recovered, policy)
  for step in steps { pair.run(step) }
  pair.release()
}

fn likely_members(edit rng: random.Rng) -> [Bool; 5] {
  var chosen = [false; 5]
  for node in 0..5 { chosen[node] = rng.below(3) > 0 }
  chosen
}

fn likely_saw(edit rng: random.Rng) -> Saw {
  var saw = Saw { through: Back.of(rng.below(30)), writes: [] }
  for _ in 0..rng.below(4) {
    saw.writes.push(if rng.below(40) == 0 { -1 } else { Back(rng.below(9)) })
  }

  saw
}

// Generated steps seldom get a write to a majority, so these are weighted toward progress.
fn likely_step(edit rng: random.Rng) -> Step {
  node = Node(rng.below(5))
  few = Few(rng.below(4))
  size = Few(rng.below(4))
  timeout = Few(rng.below(4))
  saw = if rng.below(2) == 0 { some(likely_saw(edit rng)) } else { none }
  match rng.below(35) {
    0..=1 => :append(Asks { local: true }, size, timeout, saw)
    2..=3 => {
      asks = Asks { local: few == 0, majority: true }
      :append(asks, size, timeout: if few == 1 { none } else { timeout }, saw: saw)
    }
    4 => {
      asks = Asks { majority: node == 0, copies: few, zones: Few(rng.below(4)) }
      :append(asks, size, timeout, saw)
    }
    5..=7 => :hold_read(back: few, timeout: timeout)
    8..=9 => :start_flush
    10..=11 => :end_flush
    12 => if few == 0 { :connect(node) } else { :disconnect(node) }
    13..=20 => :report(node, back: few / 2)
    21 => :report_on_old_session(age: few, ahead: size)
    22 => :begin_change(likely_members(edit rng))
    23 => match few {
      0 => if size == 0 { :cancel_change_risking_data_loss } else { :cancel_change }
      else => :finish_change
    }
    24 => :wait
    25 => :end_old_flush(succeeded: few < 2)
    26 => :report_beyond_the_log(node, ahead: few)
    27..=29 => :hold_read_of(likely_saw(edit rng), timeout)
    else => :release
  }
}

test "a gate agrees with the model over a long, busy run" (
  recovered: Few,
  policy: Policy,
  seed: u32,
) {
  var pair = Pair(recovered, policy), rng = random.new(seed)
  for _ in 0..300 { pair.run(likely_step(edit rng)) }

  // Events go on arriving after a gate has stopped.
  if rng.below(2) == 0 { pair.run(:fail_flush) } else { pair.run(:stop) }
  for _ in 0..30 { pair.run(likely_step(edit rng)) }
}

test "a gate agrees with the model through restarts" (policies: [Policy; 8], seed: u32) {
  var pair = Pair(0, policies[0]), rng = random.new(seed)
  for policy in policies {
    for _ in 0..rng.below(80) { pair.run(likely_step(edit rng)) }

    match rng.below(3) {
      0 => pair.run(:stop)
      1 => pair.run(:fail_flush)
      else => {}
    }

    for _ in 0..rng.below(5) { pair.run(likely_step(edit rng)) }
    behind = Few.of(rng.below(6))
    lost = Few(rng.below(4))
    pair.restart(Requirement {}, lost, policy, behind)
  }
}

// The disk is slow and the replicas lag, so that there's usually something to take back.
fn stalled_step(edit rng: random.Rng) -> Step {
  if rng.below(8) == 0 { return :take_back }
  step = likely_step(edit rng)
  match step {
    :end_flush if rng.below(2) == 0 => :wait
    :report(node, _) if rng.below(6) > 0 => :report(node, back: 3)
    else => step
  }
}

test "a gate agrees with the model while it sheds writes" (policies: [Policy; 3], seed: u32) {
  var pair = Pair(0, policies[0]), rng = random.new(seed)
  for policy in policies {
    for _ in 0..150 { pair.run(stalled_step(edit rng)) }

    pair.run(if rng.below(2) == 0 { :fail_flush } else { :stop })
    for _ in 0..rng.below(6) { pair.run(:take_back) }
    pair.run(:release)
    lost = Few(rng.below(4))
    pair.restart(Requirement {}, lost, policy, behind: Few.of(rng.below(6)))
  }
}

// The west is seldom heard from, and the operator keeps trying other groups.
fn outage_step(edit rng: random.Rng) -> Step {
  step = likely_step(edit rng)
  match rng.below(12) {
    0 => {
      var chosen = [false; 5]
      for node, odds in [2, 2, 5, 5, 5] { chosen[node] = rng.below(odds) == 0 }
      :begin_change(chosen)
    }
    1 => :cancel_change
    2 => :take_back
    3 => step
    else => if step is :report(2 | 3, _) { :wait } else { step }
  }
}

test "a gate agrees with the model as its group shrinks and grows under a marker" (
  policy: Policy,
  seed: u32,
) {
  var rng = random.new(seed)
  for behind in [0, 0, 0, 1] {
    var pair = Pair(0, policy)
    for _ in 0..rng.below(3) { pair.append(durable.two_zones, size: 0, timeout: none) }
    for step in [Step.report(node: 1, back: 0), :report(node: 2, back: 0), :release] {
      pair.run(step)
    }

    extra = Requirement { majority: rng.below(2) == 0, copies: rng.below(4), zones: 2 }
    pair.restart(extra, lost: 0, policy: policy, behind: Few(behind))
    for _ in 0..80 { pair.run(outage_step(edit rng)) }
  }
}
