// When a takeover's marker keeps a group from shrinking, and when it gives way.

import durable { Requirement, majority, two_zones }
import ./helpers {
  flush_all, group_of, majority_in_two_zones, reply_to, report_all, resumed, sent, taken, write,
}

test "a new change can't shrink the group under recovered writes that may not be safe" {
  var gate = resumed(40, majority_in_two_zones)
  gate.hold_read(40, reply_to("reader"))
  expect gate.begin_change(group_of("east: e")) fails :strands_a_write
  flush_all(edit gate)
  report_all(edit gate, "c", 41)
  expect sent(edit gate) == "reader:ok" and gate.begin_change(group_of("east: e")) succeeds
}

test "the marker keeps a zone from being dropped if any recovered write may not be safe" {
  var gate = resumed(5, majority_in_two_zones, safe_through: 4)
  expect gate.begin_change(group_of("east: a b")) fails :strands_a_write

  // README.md's way out is to replace the zone first.
  gate.begin_change(group_of("east: a b, north: x"))
  flush_all(edit gate)
  report_all(edit gate, "b x", 6)
  gate.finish_change()
  expect sent(edit gate) == "" and gate.safe_through() == 6
  expect gate.begin_change(group_of("east: a b")) succeeds
}

test "after a second restart under a stuck marker, a zone is dropped only by asking for less" {
  var gate = resumed(5, majority_in_two_zones, safe_through: 5)
  flush_all(edit gate)
  report_all(edit gate, "b", 6)
  expect sent(edit gate) == "" and gate.safe_through() == 5

  gate = resumed(6, majority_in_two_zones, safe_through: 5, term: 2)
  expect gate.begin_change(group_of("east: a b")) fails :strands_a_write

  gate = resumed(6, majority, safe_through: 5, term: 3)
  expect gate.begin_change(group_of("east: a b")) succeeds
  flush_all(edit gate)
  report_all(edit gate, "b", 7)
  gate.hold_read(6, reply_to("R"))
  expect sent(edit gate) == "R:ok"
  expect gate.finish_change() succeeds
}

test "a lost zone can be dropped under the marker, and is owed again when the group grows" {
  var gate = resumed(5, majority_in_two_zones, safe_through: 5)
  flush_all(edit gate)
  report_all(edit gate, "b", 6)
  gate.hold_read(6, reply_to("R"))
  expect sent(edit gate) == ""

  expect gate.begin_change(group_of("east: a b")) succeeds
  expect sent(edit gate) == "R:ok" and gate.safe_through() == 6
  gate.finish_change()

  gate.begin_change(group_of("east: a b, west: d"))
  d = gate.connect("d")
  gate.report(d, 4)
  expect not gate.can_finish_change()
  gate.report(d, 5)
  expect gate.can_finish_change()
}

test "the marker of an empty log gives way to a change" {
  var gate = resumed(0, majority_in_two_zones)
  flush_all(edit gate)
  report_all(edit gate, "b", 1)
  gate.hold_read(1, reply_to("R"))
  expect sent(edit gate) == ""

  expect gate.begin_change(group_of("east: a b")) succeeds
  expect sent(edit gate) == "R:ok"
  expect gate.finish_change() succeeds
}

test "a marker that gives up a copy still waits for all that the new group has" {
  var gate = resumed(5, Requirement { copies: 3 }, safe_through: 5)
  b = gate.connect("b")
  expect gate.begin_change(group_of("east: a b")) succeeds
  gate.hold_read(6, reply_to("R"))
  flush_all(edit gate)
  expect sent(edit gate) == ""
  gate.report(b, 6)
  expect sent(edit gate) == "R:ok"
}

test "a marker that gives up a zone waits for its own copies, though a later write has had them" {
  var gate = resumed(5, majority_in_two_zones, safe_through: 5)
  write(edit gate, "P", Requirement { majority: true, zones: 1 })
  flush_all(edit gate)
  b = gate.connect("b")
  gate.report(b, 7)
  expect sent(edit gate) == "P:ok"

  gate.disconnect(b)
  expect gate.begin_change(group_of("east: a b")) succeeds
  expect sent(edit gate) == "" and gate.safe_through() == 5
  report_all(edit gate, "b", 6)
  expect sent(edit gate) == "" and gate.safe_through() == 7 and not gate.can_finish_change()
}

test "a change that would strand some other write fails, and the marker gives up nothing" {
  var gate = resumed(5, majority_in_two_zones, safe_through: 5)
  write(edit gate, "P", each(two_zones, majority_in_two_zones))
  expect gate.begin_change(group_of("east: a b")) fails :strands_a_write
  expect taken(edit gate) == "7:P"
  flush_all(edit gate)
  report_all(edit gate, "b", 6)
  expect sent(edit gate) == "" and gate.safe_through() == 5
  expect gate.begin_change(group_of("east: a b")) succeeds
}

test "a cancel doesn't give the marker back what it gave up, and no other write gives up anything" {
  var gate = resumed(5, majority_in_two_zones, safe_through: 5)
  expect gate.begin_change(group_of("east: a b")) succeeds
  gate.cancel_change()
  flush_all(edit gate)
  expect sent(edit gate) == "" and gate.safe_through() == 5
  report_all(edit gate, "b", 6)
  expect sent(edit gate) == "" and gate.safe_through() == 6

  write(edit gate, "P", each(two_zones, majority_in_two_zones))
  flush_all(edit gate)
  report_all(edit gate, "b", 7)
  expect sent(edit gate) == ""
}
