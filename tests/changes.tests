// Moving from one group to another, on a gate that hasn't restarted.

import durable { Requirement, majority, two_zones }
import ./helpers { TestGate, flush_all, group_of, report_all, sent, singles, three_nodes, write }

test "a group can shrink, but not under a write that needs it" {
  var gate = three_nodes()
  write(edit gate, "ann", two_zones)
  expect gate.begin_change(group_of("east: a")) fails :strands_a_write
  flush_all(edit gate)
  report_all(edit gate, "c", 1)
  expect sent(edit gate) == "ann:ok"

  gate.begin_change(group_of("east: a"))
  expect gate.begin_change(group_of("east: b")) fails :already_changing
  expect write(edit gate, "bo", two_zones) fails :group_too_small
  expect gate.finish_change() succeeds
}

test "a zone's case matters only in its ASCII letters, and only within one group" {
  var accented = TestGate.new("a", group_of("é: a, É: b"))
  expect write(edit accented, "P", two_zones) succeeds

  var gate = three_nodes()
  expect gate.begin_change(group_of("East: a b, West: c")) succeeds
}

test "during a change, a majority of only one group isn't enough" {
  var gate = three_nodes()
  write(edit gate, "before", majority)
  gate.begin_change(group_of("north: x y z"))
  write(edit gate, "during", majority)
  flush_all(edit gate)

  (first, second) = each(("b c", "x y"), ("x y z", "c"))
  report_all(edit gate, first, 2)
  expect sent(edit gate) == ""
  report_all(edit gate, second, 2)
  expect sent(edit gate) == "before:ok during:ok"
}

test "a replica that's in both groups counts in both" {
  var gate = three_nodes()
  gate.begin_change(group_of("east: a, west: c d"))
  write(edit gate, "ann", majority)
  flush_all(edit gate)
  report_all(edit gate, "c", 1)
  expect sent(edit gate) == "ann:ok"
}

test "the old group isn't let go until the new one has what callers were promised" {
  var gate = three_nodes()
  write(edit gate, "ann", two_zones)
  flush_all(edit gate)
  report_all(edit gate, "c", 1)
  expect sent(edit gate) == "ann:ok"

  gate.begin_change(group_of("east: a b, north: x"))
  expect gate.finish_change() fails :not_caught_up
  report_all(edit gate, "b", 1)  // That's a majority, but all in one zone.
  expect gate.finish_change() fails :not_caught_up
  report_all(edit gate, "x", 1)
  gate.finish_change()
  expect not gate.is_changing() and gate.connect("c") fails :not_a_member("c")
}

test "a change doesn't finish until a majority of both groups have the entry that records it" {
  var gate = three_nodes()
  gate.begin_change(group_of("north: x y z"))
  write(edit gate, "entry", majority)
  write(edit gate, "later", majority)

  (first, second) = each(("b c", "x y"), ("x y", "b c"))
  report_all(edit gate, first, 1)
  expect gate.finish_change() fails :not_caught_up
  report_all(edit gate, second, 1)
  expect gate.finish_change() succeeds
}

test "a new replica that loses its disk has to catch up again before the change ends" {
  var gate = three_nodes()
  gate.begin_change(group_of("north: x"))
  write(edit gate, "entry", majority)
  write(edit gate, "ann", majority)
  report_all(edit gate, "b c x", 2)
  expect sent(edit gate) == "entry:ok ann:ok" and gate.can_finish_change()
  gate.report(gate.connect("x"), each(0, 1))
  expect not gate.can_finish_change()
}

test "a write that's made during a change and is still waiting doesn't hold the change up" {
  var gate = three_nodes()
  write(edit gate, "ann", majority)
  gate.begin_change(group_of("east: b, west: c, north: x"))
  write(edit gate, "bo", Requirement { copies: 3 })
  report_all(edit gate, "b c", 2)
  expect gate.can_finish_change()
}

test "a write counts in a membership change by its own copies, whatever it saw" {
  var gate = three_nodes()
  gate.begin_change(group_of("east: a b, north: x"))
  write(edit gate, "entry", majority)
  write(edit gate, "2", two_zones)
  write(edit gate, "3", majority, saw: singles([2]))
  flush_all(edit gate)
  report_all(edit gate, "b", 3)
  expect sent(edit gate) == "entry:ok" and gate.can_finish_change()

  // Write 3 is safe, so the new group owes it a majority, though its reply is still held.
  report_all(edit gate, "b", 2)
  expect not gate.can_finish_change()
}

test "a canceled change needs only the old group again" {
  var gate = three_nodes()
  gate.begin_change(group_of("north: x"))
  write(edit gate, "ann", majority)
  report_all(edit gate, "b c", 1)
  expect sent(edit gate) == ""
  gate.cancel_change()
  expect sent(edit gate) == "ann:ok"
  expect gate.cancel_change() fails :not_changing
  expect gate.finish_change() fails :not_changing
}
