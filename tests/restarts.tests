// Resuming a log: when its writes are shown, and how a change that was under way goes on.

import durable { NotRunning, Requirement, Seen, Takeover, local_flush, majority, two_zones }
import ./helpers {
  TestGate, at, flush_all, group_of, majority_in_two_zones, read_of, reply_to, report_all, resumed,
  sent, singles, three_nodes, write,
}

test "recovered writes that aren't known to be safe wait for the marker after them" {
  var gate = resumed(40, majority)
  gate.hold_read(7, reply_to("reader"))
  write(edit gate, "ann", local_flush)
  flush = gate.start_flush(at(0s)) else panic("it's due")
  expect flush.first == 41 and flush.writes.map(bytes => bytes.utf8_lossy()) == ["m", "ann"]

  gate.flush_succeeded(flush.id)
  report_all(edit gate, "b c", 40)
  expect sent(edit gate) == "ann:ok" and gate.safe_through() == 0
  report_all(edit gate, "c", 41)
  expect sent(edit gate) == "reader:ok" and gate.safe_through() == 42
}

test "recovered writes that are known to be safe are shown at once, and the others wait" {
  var gate = resumed(5, two_zones, safe_through: 3)
  expect gate.last() == 6 and gate.safe_through() == 3
  gate.hold_read(3, reply_to("saw3"))
  gate.hold_read(4, reply_to("saw4"))
  expect sent(edit gate) == "saw3:ok"

  flush_all(edit gate)
  report_all(edit gate, "b", 6)
  report_all(edit gate, "c", 5)
  expect sent(edit gate) == "" and gate.safe_through() == 3
  report_all(edit gate, "c", 6)
  expect sent(edit gate) == "saw4:ok" and gate.safe_through() == 6
}

test "a recovered write that isn't known to be safe waits for the marker, however it's named" {
  var gate = resumed(5, two_zones, safe_through: 3)
  read_of(edit gate, "P", Seen { through: 3 })
  read_of(edit gate, "Q", singles([2]))
  read_of(edit gate, "R", singles([4]))
  expect sent(edit gate) == "Q:ok P:ok"

  write(edit gate, "7", majority, saw: singles([3]))
  write(edit gate, "8", majority, saw: singles([5]))
  flush_all(edit gate)
  report_all(edit gate, "b", 8)
  expect sent(edit gate) == "7:ok"
  report_all(edit gate, "c", 6)
  expect sent(edit gate) == "8:ok R:ok" and gate.safe_through() == 8
}

test "unless it's told more, a resumed gate knows of no safe write or change, and flushes at once" {
  takeover = Takeover { term: 1, last: 5, marker: ['m'], requirement: majority }
  var gate = TestGate.resume("a", group_of("east: a"), takeover, at(0s))
  expect gate.safe_through() == 0 and not gate.is_changing()
  expect gate.start_flush(at(0s))?.first == 6
}

test "a log can't be resumed with a requirement that asks for nothing" {
  expect resumed(40, Requirement {}) fails :asks_for_no_copy
}

test "a log can't be known to be safe beyond its end" {
  expect resumed(5, two_zones, safe_through: 6) fails :safe_beyond_the_log
  expect resumed(5, Requirement {}, safe_through: 6) fails :asks_for_no_copy
}

test "a resumed gate isn't fooled by the reports of the one before it" {
  var earlier = three_nodes(), gate = resumed(0, majority)
  write(edit earlier, "ann", majority)
  old_flush = earlier.start_flush(at(0s)) else panic("it's due")
  old_session = earlier.connect("c")

  expect gate.start_flush(at(0s))?.id.last == old_flush.id.last
  expect gate.flush_succeeded(old_flush.id) fails NotRunning { .. }
  _ = gate.connect("c")
  gate.report(old_session, 1)
  report_all(edit gate, "b", 1)
  expect sent(edit gate) == "" and gate.safe_through() == 0
}

test "recovered writes are handed over before a change ends" {
  var gate = resumed(40, two_zones)
  gate.begin_change(group_of("east: a b, north: x"))
  flush_all(edit gate)
  report_all(edit gate, "b", 41)
  expect not gate.can_finish_change()
  report_all(edit gate, "x", 41)
  expect gate.can_finish_change()
}

test "a group that has shrunk resumes its log, and owes two zones again when it grows" {
  var gate = resumed(40, majority_in_two_zones, members: "east: e")
  gate.hold_read(40, reply_to("reader"))
  flush_all(edit gate)
  expect sent(edit gate) == ""
  report_all(edit gate, "e", 41)
  expect sent(edit gate) == "reader:ok"

  gate.begin_change(group_of("east: a e, west: c"))
  expect not gate.can_finish_change()  // That's a majority, but all in one zone.
  report_all(edit gate, "c", 40)
  expect gate.can_finish_change()
}

test "after a restart in a change that shrinks the group, a majority is still needed in both" {
  var gate = resumed(40, majority_in_two_zones, incoming: "east: e")
  gate.hold_read(40, reply_to("reader"))
  expect gate.is_changing()
  write(edit gate, "ann", majority)
  expect write(edit gate, "bo", two_zones) fails :group_too_small
  flush_all(edit gate)

  // The zone that's leaving needn't come back, just as if there had been no restart.
  (first, second) = each(("b c", "e"), ("e", "b"))
  report_all(edit gate, first, 42)
  expect sent(edit gate) == "" and gate.finish_change() fails :not_caught_up
  report_all(edit gate, second, 42)
  expect sent(edit gate) == "ann:ok reader:ok"
  gate.finish_change()
  expect gate.connect("b") fails :not_a_member("b")
}

test "after a restart in a change that keeps two zones, both groups need them" {
  var gate = resumed(40, majority_in_two_zones, incoming: "east: a b, north: x")
  gate.hold_read(40, reply_to("reader"))
  flush_all(edit gate)
  (first, second) = each(("b c", "x"), ("b x", "c"))
  report_all(edit gate, first, 41)
  expect sent(edit gate) == ""
  report_all(edit gate, second, 41)
  expect sent(edit gate) == "reader:ok" and gate.can_finish_change()
}

test "a resumed change can't be canceled until release has found the marker safe" {
  var gate = resumed(2, majority, incoming: "north: x y z")
  expect gate.cancel_change() fails :not_caught_up
  expect gate.is_changing()

  flush_all(edit gate)
  report_all(edit gate, "b", 3)
  expect sent(edit gate) == "" and gate.cancel_change() fails :not_caught_up

  sessions = [gate.connect("x"), gate.connect("y")]
  for session in sessions { gate.report(session, 3) }
  expect gate.cancel_change() fails :not_caught_up
  expect sent(edit gate) == ""

  for session in sessions { gate.disconnect(session) }
  expect gate.cancel_change() succeeds
  expect not gate.is_changing()
}

test "a resumed change waits for the marker, even if the whole log is known to be safe" {
  var gate = resumed(5, majority, safe_through: 5, incoming: "north: x y z")
  gate.hold_read(5, reply_to("reader"))
  expect sent(edit gate) == "reader:ok"
  expect gate.cancel_change() fails :not_caught_up
  expect gate.finish_change() fails :not_caught_up
}

test "an operator can cancel a resumed change whose new replicas are dead" {
  var gate = resumed(2, majority, incoming: "north: x y z")
  gate.hold_read(2, reply_to("reader"))
  flush_all(edit gate)
  report_all(edit gate, "b", 3)
  expect sent(edit gate) == ""

  gate.cancel_change_risking_data_loss()
  expect sent(edit gate) == "reader:ok" and gate.connect("x") fails :not_a_member("x")
  expect gate.cancel_change_risking_data_loss() fails :not_changing
}

test "an operator can cancel a resumed change that would have shrunk the group" {
  var gate = resumed(40, majority_in_two_zones, incoming: "east: e")
  gate.hold_read(40, reply_to("reader"))
  flush_all(edit gate)
  report_all(edit gate, "b", 41)
  expect sent(edit gate) == ""
  gate.cancel_change_risking_data_loss()
  expect sent(edit gate) == "reader:ok"
}

test "a change that's begun on a resumed gate can be canceled while the marker is waiting" {
  var gate = resumed(2, majority, incoming: each(none, some("south: p q r")))
  if gate.is_changing() { gate.cancel_change_risking_data_loss() }
  gate.begin_change(group_of("north: x y z"))
  expect gate.cancel_change() succeeds
}
