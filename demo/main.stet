// The leader of a small key-value store. A real one would get its events from sockets, a disk and a
// timer. Here they come from a script, so that every run prints the same story.

import durable { FlushId, Gate, Group, Position, Replica, Reply, Requirement, Seen, Session }

const timeout = 100ms

type Event =
  | put(Text, Text, Text, Requirement)  // The caller, a key, its value and the copies to wait for.
  | get(Text, Text)
  | increment(Text, Text, Requirement)
  | disk_synced
  | disk_stalled
  | connected(Text)
  | replica_synced(Text, Position)
  | disconnected(Text)
  | move_to(List<Replica>)
  | timer

// A value remembers which write stored it, since that's what a read of it has to wait for.
data Stored { value: Text, position: Position }

// What a key held before a write.
data Undo { key: Text, before: Stored? }

type Leader {
  gate: Gate<Text, Text>,
  values: Map<Text, Stored> = Map(),
  undos: Deque<Undo> = Deque(),          // One for each write that no flush has taken.
  sessions: Map<Text, Session> = Map(),  // A real server keeps each with its connection.
  flush: FlushId? = none,
}

// A key's value, and what that rests on. This store doesn't remember which write left a key empty,
// so a missing one rests on them all.
fn Leader.look_up(self, key: Str) -> (Text?, Seen) {
  found = @values.get(key) else return (none, Seen { through: @gate.last() })
  (found.value, Seen { writes: [found.position] })
}

fn Leader.put(
  edit self,
  caller: Str,
  key: Str,
  value: Str,
  requirement: Requirement,
  now: MonotonicTime,
  saw: Seen = Seen {},
) {
  reply = Reply<Text, Text> { caller, answer: "saved {key}={value}", deadline: now + timeout }
  position = @gate.append(concat([key, "=", value]), requirement, reply, now, saw) catch refusal {
    Console.print("  -> {caller}: refused, as {refusal}")
    return
  }

  // The value can be stored at once, since the gate holds every read of it.
  @undos.push_back(Undo { key, before: @values.get(key) })
  @values[key] = Stored { value, position }
}

fn Leader.get(edit self, caller: Str, key: Str, now: MonotonicTime) {
  (value, saw) = @look_up(key)
  @gate.hold_read_of(saw, Reply { caller, answer: value else "not found", deadline: now + timeout })
}

// The new value reveals the old one, so the write has to say that it saw that. A key that has no
// number counts from 0.
fn Leader.increment(
  edit self,
  caller: Str,
  key: Str,
  requirement: Requirement,
  now: MonotonicTime,
) {
  (value, saw) = @look_up(key)
  count = (value?.to_int() else 0) + 1
  @put(caller, key, "{count}", requirement, now, saw)
}

// Takes back queued writes, newest first, until it's too late for one.
fn Leader.shed(edit self) {
  while not @undos.is_empty() {
    taken = @gate.take_back() catch _ { return }
    Undo { key, before } = @undos.pop_back() else panic("it isn't empty")
    if before is some(stored) { @values[key] = stored } else { @values.swap_remove(key) }
    if taken.caller is some(caller) { Console.print("  -> {caller}: not saved, try again") }
  }
}

fn Leader.handle(edit self, event: Event, now: MonotonicTime) {
  match event {
    :put(caller, key, value, requirement) => @put(caller, key, value, requirement, now)
    :get(caller, key) => @get(caller, key, now)
    :increment(caller, key, requirement) => @increment(caller, key, requirement, now)
    :disk_synced => if @flush.take() is some(id) { @gate.flush_succeeded(id) }
    :disk_stalled => @shed()
    :connected(name) => @sessions[name] = @gate.connect(name)
    :replica_synced(name, through) => @gate.report(@sessions[name], through)
    :disconnected(name) => @gate.disconnect(@sessions[name])
    :move_to(members) => @gate.begin_change(Group.new(members))
    :timer => {}
  }
}

// This has to run after each event, or each batch of them, and again at `gate.next_wake()`.
fn Leader.act(edit self, now: MonotonicTime) {
  if @gate.start_flush(now) is some(flush) {
    // A real leader would send these to its replicas, and write and sync them in another task.
    Console.print("  flushing writes {flush.first} to {flush.id.last}")
    @flush = flush.id
    for _ in flush.writes { @undos.pop_front() }
  }

  if @gate.can_finish_change() {
    @gate.finish_change()
    Console.print("  the membership change has finished")
  }

  for release in @gate.release(now) {
    match release.outcome {
      :safe(answer) => Console.print("  -> {release.caller}: {answer}")
      :unknown(reason) => Console.print("  -> {release.caller}: outcome unknown ({reason.name})")
    }
  }
}

fn replica(name: Str, zone: Str) -> Replica { Replica { name, zone } }

fn story() -> List<(Text, Event)> {
  [
    ("b connects", :connected("b")),
    ("c connects", :connected("c")),
    ("ann puts tea, for a local flush", :put("ann", "tea", "green", durable.local_flush)),
    ("bo puts jam, for a majority", :put("bo", "jam", "plum", durable.majority)),
    ("cy puts bun, for two zones", :put("cy", "bun", "rye", durable.two_zones)),
    ("di gets jam", :get("di", "jam")),
    ("the disk syncs", :disk_synced),
    ("the disk syncs", :disk_synced),
    ("b has 3 writes", :replica_synced("b", 3)),
    ("c, the only replica in the west, fails", :disconnected("c")),
    ("time passes", :timer),
    ("flo puts cups, for two zones, which is stuck", :put("flo", "cups", "7", durable.two_zones)),
    ("gus increments cups, for a majority", :increment("gus", "cups", durable.majority)),
    ("hal puts jam, for a majority", :put("hal", "jam", "fig", durable.majority)),
    ("ivy gets jam", :get("ivy", "jam")),
    ("the disk syncs", :disk_synced),
    ("the disk syncs", :disk_synced),
    ("b has 6 writes, so ivy gets past flo's, but gus saw it and waits", :replica_synced("b", 6)),
    (
      "d is to replace c",
      :move_to([replica("a", "east"), replica("b", "east"), replica("d", "west")]),
    ),
    ("ed gets bun", :get("ed", "bun")),
    ("d connects", :connected("d")),
    ("d has 4 writes", :replica_synced("d", 4)),
    ("jo puts tea, for a local flush", :put("jo", "tea", "mint", durable.local_flush)),
    ("kim increments cups", :increment("kim", "cups", durable.local_flush)),
    ("lee increments cups", :increment("lee", "cups", durable.local_flush)),
    ("the disk stalls, so the leader sheds what's queued", :disk_stalled),
    ("the disk syncs at last", :disk_synced),
    ("kim tries again, and is counted once", :increment("kim", "cups", durable.local_flush)),
    ("the disk syncs", :disk_synced),
  ]
}

fn main() {
  members = Group.new([replica("a", "east"), replica("b", "east"), replica("c", "west")])
  var leader = Leader { gate: Gate.new("a", members) }, now = Clock.monotonic()
  for (caption, event) in story() {
    Console.print(caption)
    now = if event is :timer { leader.gate.next_wake() } else { now + 1ms }
    leader.handle(event, now)
    leader.act(now)
  }
}
