// A leader that records its membership changes in the log, as README.md says to. It may be lost at
// any moment, and each replica then knows only the groups that its own log names. Whoever could be
// elected has to have every write that was said to be on a majority.

import durable { Gate, Group, Position, Replica, Reply, Requirement }
import random

// Node 0 is the leader.
type Node = Int where 0 <= it < 6

// The groups that are in force. There are two during a change.
type Membership = List<List<Node>>

type Service {
  gate: Gate<Position, ()>,
  // The membership at each position, from 0.
  log: List<Membership>,
  on_disk: [Position; 6] = [0; 6],
  promised: Position = 0,
}

fn now() -> MonotonicTime { MonotonicTime.distant_past() }

fn all_nodes() -> List<Node> { List.filled_by(6, node => Node(node)) }

fn group_of(nodes: [Node]) -> Group {
  Group.new(nodes.map(node => Replica { name: "{node}", zone: "east" }))
}

fn Service.new() -> Service {
  Service { gate: Gate.new("0", group_of([0, 1, 2])), log: [[[0, 1, 2]]] }
}

fn Service.membership(self) -> Membership { @log[@gate.last()] }

fn Service.append(edit self, requirement: Requirement, take membership: Membership) {
  reply = Reply<Position, ()> { caller: @gate.last() + 1, answer: () }
  _ = @gate.append([], requirement, if requirement.majority { reply } else { none }, now())
  @log.push(membership)
}

fn Service.begin_change(edit self, incoming: List<Node>) {
  if incoming.is_empty() or @gate.is_changing() { return }
  @gate.begin_change(group_of(incoming))
  @append(durable.majority, @membership() + [incoming])
}

fn Service.cancel_change(edit self) {
  if not @gate.is_changing() { return }
  @gate.cancel_change()
  @append(durable.majority, [@membership()[0]])
}

fn Service.sync(edit self, node: Node, behind: Int) {
  if node == 0 {
    flush = @gate.start_flush(now()) else return
    @on_disk[0] = flush.id.last
    @gate.flush_succeeded(flush.id)
  } else if @membership().any(group => group.has(node)) {
    @on_disk[node] = max(@on_disk[node], @gate.last() - behind)
    @gate.report(@gate.connect("{node}"), @on_disk[node])
  }
}

// Like the demo, this finishes a change as soon as the gate allows.
fn Service.act(edit self) {
  if @gate.can_finish_change() {
    @gate.finish_change()
    @append(durable.majority, [@membership()[1]])
  }

  for release in @gate.release(now()) {
    if release.outcome is :safe(_) { @promised = max(@promised, release.caller) }
  }
}

// As in Raft, nobody votes for a node whose log is shorter than their own.
fn Service.could_elect(self, node: Node) -> Bool {
  @log[@on_disk[node]].all(
    group => 2 * group.count(voter => @on_disk[voter] <= @on_disk[node]) > group.size
  )
}

test "no promise is lost with the leader, at any point in any change" (seed: u32) {
  var service = Service(), rng = random.new(seed)
  for _ in 0..200 {
    match rng.below(16) {
      0 => service.begin_change(all_nodes().filter(_ => rng.below(2) == 0))
      1 => if rng.below(3) == 0 { service.cancel_change() }
      2 => service.append(durable.local_flush, service.membership())
      3..=4 => service.append(durable.majority, service.membership())
      else => service.sync(Node(rng.below(6)), rng.below(3))
    }

    service.act()
    for node in all_nodes() {
      if service.could_elect(node) { expect service.on_disk[node] >= service.promised }
    }
  }

  // Once the replicas catch up, the change ends, and then its last entry is safe too.
  for _ in 0..2 {
    for node in all_nodes() { service.sync(node, 0) }
    service.act()
  }

  expect not service.gate.is_changing() and service.gate.safe_through() == service.gate.last()
}
