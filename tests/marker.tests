// When a takeover's marker keeps a group from shrinking, and when it gives way.

import durable { Requirement, majority }
import ./helpers { flush_all, group_of, majority_in_two_zones, reply_to, report_all, resumed, sent }

test "the marker of an empty log gives way to a change" {
  var gate = resumed(0, majority_in_two_zones)
  flush_all(edit gate)
  report_all(edit gate, "b", 1)
  gate.hold_read(1, reply_to("R"))
  expect sent(edit gate) == ""

  expect gate.begin_change(group_of("east: a b")) succeeds
  expect sent(edit gate) == "R:ok"
  expect gate.finish_change() succeeds
}

test "a marker that gives up a copy still waits for all that the new group has" {
  var gate = resumed(5, Requirement { copies: 3 }, safe_through: 5)
  b = gate.connect("b")
  expect gate.begin_change(group_of("east: a b")) succeeds
  gate.hold_read(6, reply_to("R"))
  flush_all(edit gate)
  expect sent(edit gate) == ""
  gate.report(b, 6)
  expect sent(edit gate) == "R:ok"
}

test "after a second restart under a stuck marker, a zone is dropped only by asking for less" {
  var gate = resumed(5, majority_in_two_zones, safe_through: 5)
  flush_all(edit gate)
  report_all(edit gate, "b", 6)
  expect sent(edit gate) == "" and gate.safe_through() == 5

  gate = resumed(6, majority_in_two_zones, safe_through: 5, term: 2)
  expect gate.begin_change(group_of("east: a b")) fails :strands_a_write

  gate = resumed(6, majority, safe_through: 5, term: 3)
  expect gate.begin_change(group_of("east: a b")) succeeds
  flush_all(edit gate)
  report_all(edit gate, "b", 7)
  gate.hold_read(6, reply_to("R"))
  expect sent(edit gate) == "R:ok"
  expect gate.finish_change() succeeds
}
