// What a gate keeps, and when it forgets. Most of these read its private fields, which only tests
// beside it can. The tests of its behavior are in tests/, by subject.

import sim
import ./tests/helpers {
  TestGate, at, flush_all, group_of, nobody, read_of, report_all, sent, singles, three_nodes, write,
}

test "a replica that leaves and comes back starts from nothing" {
  var gate = three_nodes()
  gate.begin_change(group_of("east: a b"))
  write(edit gate, "ann", majority)
  c = gate.connect("c")
  gate.report(c, 1)
  flush_all(edit gate)
  report_all(edit gate, "b", 1)
  gate.finish_change()

  gate.begin_change(group_of("east: a b, west: c"))
  gate.report(c, 1)
  report_all(edit gate, "b", 1)
  expect not gate.cluster.progress.has("c")
}

test "nothing is kept of a read that has timed out, or was given to a stopped gate" {
  var gate = three_nodes()
  write(edit gate, "1", two_zones)
  read_of(edit gate, "P", each(singles([1]), Seen { through: 1 }), 1s)
  expect sent(edit gate, 1s) == "P:timed_out" and gate.dependencies.waits.is_empty()

  gate.stop()
  read_of(edit gate, "Q", each(singles([1]), Seen {}), 2h)
  expect sent(edit gate, 1s) == "1:stopped Q:stopped" and gate.dependencies.waits.is_empty()
}

test "whatever sees a write waits for what it saw, even through a write that has no reply" {
  var gate = three_nodes()
  write(edit gate, "1", two_zones)
  write(edit gate, nobody, majority, saw: singles([1]))
  write(edit gate, "3", majority, saw: singles([2]))
  write(edit gate, "4", majority)
  flush_all(edit gate)
  b = gate.connect("b")
  gate.report(b, 4)
  read_of(edit gate, "P", singles([3]))
  read_of(edit gate, "Q", singles([4]))
  expect sent(edit gate) == "4:ok Q:ok"

  // Writes 2 and 3 were safe, and stay so.
  gate.disconnect(b)
  report_all(edit gate, "c", 1)
  expect sent(edit gate) == "1:ok 3:ok P:ok" and gate.dependencies.waits.is_empty()
}

test "what was seen doesn't pile up, though the replicas are always a little behind" {
  var gate = three_nodes()
  c = gate.connect("c")
  for position in 1..=2000 {
    write(edit gate, "w", two_zones, saw: Seen { through: position / 2, writes: [position - 1] })
    read_of(edit gate, "r", singles([position]))
    flush_all(edit gate)
    gate.report(c, max(position - 5, 0))
    _ = sent(edit gate)
    expect gate.dependencies.waits.size <= 10
  }
}

// Answers this many hundreds of writes, with no help from the west.
fn answer_hundreds(edit gate: TestGate, hundreds: Int) {
  for _ in 0..hundreds {
    for _ in 0..100 { write(edit gate, "P", majority) }
    flush_all(edit gate)
    report_all(edit gate, "b", gate.last())
    expect gate.release(at(0s)).count(release => release.outcome is :safe(_)) == 100
  }
}

test "writes that are answered take no more memory for being behind one that's stuck" {
  var gate = three_nodes(), healthy = three_nodes()
  write(edit gate, nobody, two_zones)
  answer_hundreds(edit gate, 1)
  answer_hundreds(edit healthy, 1)
  expect sim.bytes_allocated(() => answer_hundreds(edit gate, 29))
    == sim.bytes_allocated(() => answer_hundreds(edit healthy, 29))

  read_of(edit gate, "Q", singles([1500]))
  read_of(edit gate, "R", Seen { through: 1500 })
  expect sent(edit gate) == "Q:ok" and gate.safe_through() == 0
  report_all(edit gate, "c", 1)
  expect sent(edit gate) == "R:ok" and gate.safe_through() == 3001
}
