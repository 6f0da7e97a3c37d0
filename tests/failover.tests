// A leader that records its membership changes in the log, as README.md says to. It may be lost at
// any moment, and each replica then knows only the groups that its own log names. Whoever could be
// elected has to have every write that was said to be on a majority, and so does a majority of a
// group that's left by itself.

import durable { Gate, Group, Position, Replica, Reply, Requirement, Takeover }
import random

type Node = Int where 0 <= it < 6

// The groups that are in force. There are two during a change.
type Membership = List<List<Node>>

// As in Raft, two logs that have the same term at a position agree up to there.
data Entry { term: Int, membership: Membership, needs_majority: Bool = true }

// The entry at each position, from 0.
type Entries = List<Entry>

type Service {
  gate: Gate<Position, ()>,
  leader: Node = 0,
  term: Int = 0,
  marker: Position = 0,
  log: Entries,
  disks: List<Entries>,
  // The latest write of each term that was said to be on a majority.
  promises: Map<Int, Position> = Map(),
  finished_changes: List<Membership> = [],
  // Each `safe_through()` that a gate has given, with the term of the entry there.
  saved: Set<(Position, Int)> = Set(),
}

fn now() -> MonotonicTime { MonotonicTime.distant_past() }

fn all_nodes() -> List<Node> { List.filled_by(6, node => Node(node)) }

fn some_nodes(edit rng: random.Rng) -> List<Node> { all_nodes().filter(_ => rng.below(2) == 0) }

fn group_of(nodes: [Node]) -> Group {
  Group.new(nodes.map(node => Replica { name: "{node}", zone: "east" }))
}

fn Service.new() -> Service {
  log: Entries = [Entry { term: 0, membership: [[0, 1, 2]] }]
  Service { gate: Gate.new("0", group_of([0, 1, 2])), log, disks: List.filled(6, log) }
}

fn Service.membership(self) -> Membership { @log[@gate.last()].membership }

fn Service.append(edit self, requirement: Requirement, take membership: Membership) {
  reply = Reply<Position, ()> { caller: @gate.last() + 1, answer: () }
  _ = @gate.append([], requirement, if requirement.majority { reply } else { none }, now())
  @log.push(Entry { term: @term, membership, needs_majority: requirement.majority })
}

fn Service.begin_change(edit self, incoming: List<Node>) {
  if incoming.is_empty() or @gate.is_changing() { return }
  @gate.begin_change(group_of(incoming))
  @append(durable.majority, @membership() + [incoming])
}

fn Service.finish_change(edit self) {
  if not @gate.can_finish_change() { return }
  @gate.finish_change()
  @finished_changes.push(@membership())
  @append(durable.majority, [@membership()[1]])
}

fn Service.cancel_change(edit self) {
  if not @gate.is_changing() { return }
  @gate.cancel_change() catch :not_caught_up {
    expect @gate.safe_through() < @marker
    return
  }

  @append(durable.majority, [@membership()[0]])
}

// An operator who takes the risk only where README.md says that it's safe.
fn Service.force_cancel(edit self) {
  if not @gate.is_changing() or @finished_changes.has(@membership()) { return }
  @gate.cancel_change_risking_data_loss()
  @append(durable.majority, [@membership()[0]])
}

// Takes back all that it can, as README.md's loop may. The log has to go on naming the groups that
// the gate is counting, or a restart would get the wrong ones.
fn Service.shed(edit self) {
  in_force = @membership()
  loop {
    _ = @gate.take_back() catch _ { return }
    _ = @log.pop()
    expect @membership() == in_force
  }
}

fn Service.has(self, node: Node, position: Position, term: Int) -> Bool {
  @disks[node].get(position)?.term == term
}

// Gets the leader's log onto a disk, up to a position, in place of any entries that differ.
fn Service.save(edit self, node: Node, through: Position) {
  var agreed = through
  while not @has(node, agreed, @log[agreed].term) { agreed -= 1 }
  if agreed == through { return }
  @disks[node].truncate(agreed + 1)
  @disks[node].extend(@log[agreed + 1..=through])
}

fn Service.sync(edit self, node: Node, behind: Int) {
  if node == @leader {
    flush = @gate.start_flush(now()) else return
    @save(node, flush.id.last)
    @gate.flush_succeeded(flush.id)
  } else if @membership().any(group => group.has(node)) {
    var through = max(@gate.last() - behind, 0)
    @save(node, through)
    while @log.get(through + 1) is some(next) and @has(node, through + 1, next.term) {
      through += 1
    }

    @gate.report(@gate.connect("{node}"), through)
  }
}

fn Service.release(edit self) {
  for release in @gate.release(now()) {
    if release.outcome is :safe(_) { @promise(release.caller) }
  }

  @saved.add((@gate.safe_through(), @log[@gate.safe_through()].term))
}

fn Service.promise(edit self, position: Position) {
  edit latest = @promises.get_or_insert(@log[position].term, 0)
  latest = max(latest, position)
}

// As README.md says, a saved position counts only if the leader's log has the same entry there.
fn Service.known_safe(self) -> Position {
  @saved.filter(((position, term)) => @has(@leader, position, term)).map(saved => saved.0).max()
    else 0
}

fn Service.last_entry(self, node: Node) -> read Entry { @disks[node][@disks[node].size - 1] }

fn Service.recency(self, node: Node) -> (Int, Int) { (@last_entry(node).term, @disks[node].size) }

// As in Raft, nobody votes for a node whose log is behind their own.
fn Service.could_elect(self, node: Node) -> Bool {
  @last_entry(node).membership
    .all(group => 2 * group.count(voter => @recency(voter) <= @recency(node)) > group.size)
}

// The leader is lost, with all that isn't on a disk. The next one may be the same node.
fn Service.restart(edit self, edit rng: random.Rng) {
  @leader = rng.choice(all_nodes().filter(node => @could_elect(node))) else panic("one is ahead")
  @term += 1
  @log = @disks[@leader]
  @marker = @log.size

  membership = @last_entry(@leader).membership
  takeover = Takeover {
    term: @term,
    last: @marker - 1,
    marker: [],
    requirement: durable.majority,
    incoming: membership.get(1).map(group => group_of(group)),
    safe_through: @known_safe(),
  }

  @gate = Gate.resume("{@leader}", group_of(membership[0]), takeover, now())
  @log.push(Entry { term: @term, membership })

  // Readers are shown these at once, which is as much of a promise as a write's own reply.
  for position in 1..=@gate.safe_through() {
    if @log[position].needs_majority { @promise(position) }
  }
}

fn Service.has_promises(self, node: Node) -> Bool {
  @promises.all((term, position) => @has(node, position, term))
}

fn Service.expect_promises_kept(self) {
  for node in all_nodes() {
    if @could_elect(node) { expect @has_promises(node) }
  }

  if @membership() is [group] {
    expect 2 * group.count(node => @has_promises(node)) > group.size
  }
}

// Once the replicas catch up, a change ends, and then its last entry is safe too.
fn Service.expect_to_settle(edit self) {
  for _ in 0..2 {
    for node in all_nodes() { @sync(node, 0) }
    @finish_change()
    @release()
  }

  expect not @gate.is_changing() and @gate.safe_through() == @gate.last()
}

test "no promise is lost with the leader, at any point in any change" (seed: u32) {
  var service = Service(), rng = random.new(seed)
  for _ in 0..200 {
    match rng.below(16) {
      0 => service.begin_change(some_nodes(edit rng))
      1 => if rng.below(3) == 0 { service.cancel_change() }
      2 => service.append(durable.local_flush, service.membership())
      3..=4 => service.append(durable.majority, service.membership())
      else => service.sync(Node(rng.below(6)), rng.below(3))
    }

    // Like the demo, this finishes a change as soon as the gate allows.
    service.finish_change()
    service.release()
    service.expect_promises_kept()
  }

  service.expect_to_settle()
}

test "no promise is lost by restarts around the end of a change" (seed: u32) {
  var service = Service(), rng = random.new(seed)
  for _ in 0..400 {
    was_changing = service.gate.is_changing()
    match rng.below(25) {
      0..=1 => service.begin_change(some_nodes(edit rng))
      2..=4 => service.finish_change()
      5 => service.cancel_change()
      6 => service.append(durable.local_flush, service.membership())
      7..=9 => service.append(durable.majority, service.membership())
      10 => if rng.below(2) == 0 { service.restart(edit rng) }
      11 => if rng.below(2) == 0 { service.force_cancel() }
      else => service.sync(Node(rng.below(6)), rng.below(3))
    }

    service.release()
    service.expect_promises_kept()

    // The entry that ends a change may have reached some of the disks, or none.
    if was_changing and not service.gate.is_changing() and rng.below(2) == 0 {
      for _ in 0..rng.below(4) { service.sync(Node(rng.below(6)), rng.below(2)) }
      service.release()
      service.restart(edit rng)
      if rng.below(2) == 0 { service.cancel_change() }
      service.expect_promises_kept()
    }
  }

  service.expect_to_settle()
}

test "shedding never makes the log's record of the groups wrong" (seed: u32) {
  var service = Service(), rng = random.new(seed)
  for _ in 0..200 {
    match rng.below(20) {
      0..=2 => service.begin_change(some_nodes(edit rng))
      3..=4 => service.finish_change()
      5 => if rng.below(2) == 0 { service.cancel_change() } else { service.force_cancel() }
      6..=7 => service.append(durable.majority, service.membership())
      8..=10 => service.shed()
      11 => if rng.below(2) == 0 { service.restart(edit rng) }
      else => service.sync(Node(rng.below(6)), rng.below(3))
    }

    service.release()
    service.expect_promises_kept()
  }

  service.expect_to_settle()
}
