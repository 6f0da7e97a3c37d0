// Gives the same traffic to a healthy gate, and to one whose first writes are stuck because c is
// down. None of that traffic needs c, so the outage shouldn't cost it a byte.

import durable { Gate, Position, Reply, Requirement, Seen, Session, Takeover }
import sim
import ./helpers { group_of, usual_members }

table Stuck | requirement: Requirement {
  two_zones | Requirement { zones: 2 }
  all_three | Requirement { majority: true, copies: 3 }
}

table Need   | requirement: Requirement {
  local      | Requirement { local: true }
  majority   | Requirement { majority: true }
  two_copies | Requirement { copies: 2 }
}

data Request { need: Need, has_reply: Bool, saw_previous: Bool, is_read_back: Bool, is_late: Bool }
type Requests = List<Request> where 1 <= it.size <= 6
type StuckWrites = List<Stuck> where it.size <= 3

type Service { gate: Gate<Int, Int>, b: Session, previous: Position = 0 }

fn now() -> MonotonicTime { MonotonicTime.distant_past() }

fn Service.new(marker: Stuck?, first_writes: [Stuck], is_c_up: Bool) -> Service {
  members = group_of(usual_members)
  var gate = if marker is some(stuck) {
    takeover = Takeover { term: 1, last: 5, marker: [], requirement: stuck.requirement }
    Gate<Int, Int>.resume("a", members, takeover, now())
  } else {
    Gate<Int, Int>.new("a", members)
  }

  for stuck in first_writes { _ = gate.append([], stuck.requirement, none, now()) }
  if is_c_up { gate.report(gate.connect("c"), gate.last()) }
  b = gate.connect("b")
  Service { gate, b }
}

fn Service.request(edit self, request: Request) {
  deadline = if request.is_late { now() } else { now() + 1s }
  reply = Reply<Int, Int> { caller: 0, answer: 0, deadline }
  saw = Seen { writes: [if request.saw_previous { @previous } else { 0 }] }
  @previous = @gate.append(
    [],
    request.need.requirement,
    if request.has_reply { reply } else { none },
    now(),
    saw,
  )
  if request.is_read_back { @gate.hold_read_of(Seen { writes: [@previous] }, reply) }
}

fn Service.serve(edit self, requests: [Request], rounds: Int) {
  for _ in 0..rounds {
    for request in requests { @request(request) }
    _ = @gate.release(now())

    while @gate.start_flush(now()) is some(flush) { @gate.flush_succeeded(flush.id) }
    @gate.report(@b, @gate.last())
    _ = @gate.release(now())
  }
}

test "writes that are done with don't pile up, whatever is stuck before them" (
  marker: Stuck?,
  first_writes: StuckWrites,
  requests: Requests,
) {
  var allocated = List<Int>()
  for is_c_up in [false, true] {
    var service = Service(marker, first_writes, is_c_up)
    service.serve(requests, 3)  // This lets its buffers grow.
    allocated.push(sim.bytes_allocated(() => service.serve(requests, 50)))
    expect service.gate.held_replies() == 0
  }

  expect allocated[0] == allocated[1]
}
