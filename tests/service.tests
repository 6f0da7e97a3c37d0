// A service whose callers, disk and replicas are tasks that run at the same time. It's judged by
// what's really on the disks when each reply leaves, and not by what the gate was told.

import durable { Flush, Gate, Position, Reply, Requirement, Seen, Session }
import sim
import tasks
import ./helpers { group_of, usual_members }

const names: List<Text> = ["a", "b", "c"]
const requirements: List<Requirement> = [durable.local_flush, durable.majority, durable.two_zones]

type Service {
  gate: Gate<Text, ()>,
  asked_for: List<Requirement> = [],
  // How far each disk has ever got. A write that was safe stays so, though a copy is later wiped.
  synced: List<Position> = [0, 0, 0],
  // The writes that made each counter what it is, and those that each caller's answer reveals.
  counters: List<List<Position>> = [[], []],
  reveals: Map<Text, List<Position>> = Map(),
  flushed_through: Position = 0,
  answered: List<Text> = [],
  unknown: Int = 0,
  broken_promises: List<Text> = [],
}

shared port Leader = Service {
  put,
  get,
  increment,
  get_counter,
  shed,
  start_flush,
  end_flush,
  connect,
  sync,
  report,
  to_send,
  release,
  totals,
}

fn Service.new() -> Service { Service { gate: Gate.new("a", group_of(usual_members)) } }

fn Service.put(
  edit self,
  caller: Str,
  requirement: Requirement,
  now: MonotonicTime,
  timeout: Duration,
) {
  reply = Reply<Text, ()> { caller, answer: (), deadline: now + timeout }
  _ = @gate.append([], requirement, reply, now) catch _ { panic("the group can meet it") }
  @asked_for.push(requirement)
  @reveals[caller] = [@gate.last()]
}

fn Service.get(edit self, caller: Str, deadline: MonotonicTime) {
  reply = Reply<Text, ()> { caller, answer: (), deadline }
  _ = @gate.hold_read(@gate.last(), reply) catch _ { panic("the last write exists") }
  @reveals[caller] = List.filled_by(@gate.last(), at => Position(at + 1))
}

// The gate is told only of a counter's latest write, and has to find the others by itself.
fn Service.latest_of(self, counter: Int) -> Seen {
  Seen { writes: [@counters[counter].last() else 0] }
}

fn Service.increment(
  edit self,
  caller: Str,
  counter: Int,
  requirement: Requirement,
  deadline: MonotonicTime,
) {
  reply = Reply<Text, ()> { caller, answer: (), deadline }
  position = @gate.append(
    [],
    requirement,
    reply,
    MonotonicTime.distant_past(),
    @latest_of(counter),
  ) catch _ {
    panic("the group can meet it")
  }

  @asked_for.push(requirement)
  @counters[counter].push(position)
  @reveals[caller] = @counters[counter]
}

fn Service.get_counter(edit self, caller: Str, counter: Int, deadline: MonotonicTime) {
  reply = Reply<Text, ()> { caller, answer: (), deadline }
  _ = @gate.hold_read_of(@latest_of(counter), reply) catch _ { panic("the write exists") }
  @reveals[caller] = @counters[counter]
}

// Takes back all that it can, undoes it, and tells those callers that it wasn't saved.
fn Service.shed(edit self) {
  loop {
    taken = @gate.take_back() catch _ { return }
    _ = @asked_for.pop()
    for edit counter in @counters { counter.retain(write => write != taken.position) }
    if taken.caller is some(caller) { @answered.push(caller) }

    // It's on no disk, and nobody who's still to be answered has seen it.
    if @synced.any(through => through >= taken.position)
        or @reveals.any(
          (caller, writes) => writes.has(taken.position) and not @answered.has(caller)
        ) {
      @broken_promises.push("write {taken.position}")
    }
  }
}

fn Service.start_flush(edit self, now: MonotonicTime) -> Flush? {
  flush = try @gate.start_flush(now)
  @flushed_through = flush.id.last
  flush
}

fn Service.end_flush(edit self, flush: Flush) {
  @synced[0] = flush.id.last
  @gate.flush_succeeded(flush.id) catch _ { panic("it's running") }
}

fn Service.connect(edit self, node: Int) -> Session {
  @gate.connect(names[node]) catch _ { panic("it's a member") }
}

fn Service.sync(edit self, node: Int, through: Position) { @synced[node] = through }

fn Service.report(edit self, session: Session, through: Position) {
  @gate.report(session, through) catch _ { panic("the write exists") }
}

// A service that sheds writes mustn't send them ahead of their flush.
fn Service.to_send(self, sends_early: Bool) -> Position {
  if sends_early { @gate.last() } else { @flushed_through }
}

fn Service.is_on_disks(self, position: Int) -> Bool {
  (a, b, c) = (@synced[0] >= position, @synced[1] >= position, @synced[2] >= position)
  requirement = @asked_for[position - 1]
  if requirement.local {
    a
  } else if requirement.majority {
    Int(a) + Int(b) + Int(c) >= 2
  } else {
    (a or b) and c
  }
}

fn Service.release(edit self, now: MonotonicTime) {
  for release in @gate.release(now) {
    @answered.push(release.caller)
    if release.outcome is not :safe(_) {
      @unknown += 1
      continue
    }

    for write in @reveals[release.caller] {
      if not @is_on_disks(write) { @broken_promises.push(release.caller) }
    }
  }
}

fn Service.totals(self) -> (List<Text>, Int, List<Text>) { (@answered, @unknown, @broken_promises) }

fn pause() { _ = tasks.sleep(1ms * sim.one_of([0, 1, 2, 5])) }

fn call(client: Int, timeout: Duration) {
  for round in 0..3 {
    pause()
    Leader.put(
      "put {client} {round}",
      requirements[(client + round) % 3],
      Clock.monotonic(),
      timeout,
    )
    pause()
    Leader.get("get {client} {round}", Clock.monotonic() + timeout)
    Leader.increment(
      "increment {client} {round}",
      round % 2,
      requirements[client],
      Clock.monotonic() + timeout,
    )
    pause()
    Leader.get_counter("counter {client} {round}", client % 2, Clock.monotonic() + timeout)
  }
}

fn run_disk() {
  loop {
    if tasks.sleep(1ms) is not :woke { return }
    flush = Leader.start_flush(Clock.monotonic()) else continue
    pause()
    Leader.end_flush(flush)
  }
}

fn run_replica(node: Int, sends_early: Bool = true) {
  var session = Leader.connect(node)
  while tasks.sleep(1ms) is :woke {
    through = Leader.to_send(sends_early)
    pause()
    Leader.sync(node, through)
    pause()
    Leader.report(session, through)
    if sim.one_of([false, false, false, true]) { session = Leader.connect(node) }
  }
}

fn answer_all() {
  while Leader.totals().0.size < 36 and tasks.sleep(1ms) is :woke {
    Leader.release(Clock.monotonic())
  }
}

test "callers at the same time are each answered once, and never too soon" with Leader = Service() {
  timeout = each(4ms, 1h)
  simulate(only: [], () => {
    _ = tasks.cancel_when(
      () => tasks.all(() => tasks.map_index(3, client => call(client, timeout)), answer_all),
      () => tasks.all(run_disk, () => run_replica(1), () => run_replica(2)),
    )
  })

  (answered, unknown, broken_promises) = Leader.totals()
  expect answered.size == 36 and Set.of(answered).size == 36
  expect broken_promises.is_empty()
  expect timeout == 4ms or unknown == 0
}

fn run_shedder() {
  while tasks.sleep(1ms) is :woke { Leader.shed() }
}

test "callers at the same time are each answered once, while writes are shed"
    with Leader = Service() {
  timeout = each(4ms, 1h)
  simulate(only: [], () => {
    _ = tasks.cancel_when(
      () => tasks.all(() => tasks.map_index(3, client => call(client, timeout)), answer_all),
      () => tasks.all(
        run_disk,
        run_shedder,
        () => tasks.map_index(2, at => run_replica(at + 1, sends_early: false)),
      ),
    )
  })

  (answered, unknown, broken_promises) = Leader.totals()
  expect answered.size == 36 and Set.of(answered).size == 36
  expect broken_promises.is_empty()
  expect timeout == 4ms or unknown == 0
}
