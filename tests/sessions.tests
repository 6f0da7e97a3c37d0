// Which of a replica's reports count, and when its session ends.

import durable { NotAppended, majority, two_zones }
import ./helpers { flush_all, group_of, reply_to, resumed, sent, three_nodes, write }

test "a replica that lost its disk doesn't count, even by a report that comes late" {
  var gate = three_nodes()
  write(edit gate, "ann", majority)
  before = gate.connect("c")
  gate.report(before, 1)
  gate.disconnect(before)
  after = gate.connect("c")
  gate.report(before, 1)
  flush_all(edit gate)
  expect sent(edit gate) == ""
  gate.report(after, 1)
  expect sent(edit gate) == "ann:ok"
}

test "a report from beyond the log fails, and counts for no write" {
  var gate = three_nodes()
  write(edit gate, "ann", majority)
  expect gate.report(gate.connect("c"), 2) fails NotAppended { position: 2, last: 1 }
  write(edit gate, "bo", majority)
  flush_all(edit gate)
  expect sent(edit gate) == ""
}

test "a report is checked only against the end of the log, so it can cover writes that are queued" {
  var gate = resumed(5, majority)
  expect gate.report(gate.connect("b"), 7) fails NotAppended { position: 7, last: 6 }
  expect write(edit gate, "P", majority) == 7
  expect gate.report(gate.connect("b"), 7) succeeds
  expect gate.take_back() fails :reported_by_a_replica
  flush_all(edit gate)
  expect sent(edit gate) == "P:ok"
}

test "a report from beyond the log doesn't count when it's repeated, though the log has grown" {
  var gate = three_nodes()
  write(edit gate, "ann", majority)
  b = gate.connect("b")
  expect gate.report(b, 2) fails NotAppended { position: 2, last: 1 }
  write(edit gate, "bo", majority)
  flush_all(edit gate)
  expect gate.report(b, 2) succeeds
  expect sent(edit gate) == ""
  gate.report(gate.connect("c"), 2)
  expect sent(edit gate) == "ann:ok bo:ok"
}

test "after a report from beyond the log, a replica's copies don't count until it connects again" {
  var gate = three_nodes()
  write(edit gate, "ann", majority)
  flush_all(edit gate)
  b = gate.connect("b")
  gate.report(b, 1)
  expect gate.report(b, 5) fails NotAppended { position: 5, last: 1 }
  expect sent(edit gate) == ""
  gate.report(gate.connect("b"), 1)
  expect sent(edit gate) == "ann:ok"
}

test "a write that's safe stays so after a report from beyond the log" {
  var gate = three_nodes()
  write(edit gate, "ann", majority)
  flush_all(edit gate)
  b = gate.connect("b")
  gate.report(b, 1)
  expect sent(edit gate) == "ann:ok"
  expect gate.report(b, 5) fails NotAppended { position: 5, last: 1 }
  gate.hold_read(1, reply_to("reader"))
  expect sent(edit gate) == "reader:ok"
}

test "a report from beyond the log does nothing on a session that has ended" {
  var gate = three_nodes()
  first = gate.connect("b")
  second = gate.connect("b")
  write(edit gate, "ann", majority)
  flush_all(edit gate)
  expect gate.report(first, 9) succeeds
  expect sent(edit gate) == ""
  gate.report(second, 1)
  expect sent(edit gate) == "ann:ok"
}

test "a session isn't current after a disconnect, a report from beyond the log or a restart" {
  var gate = three_nodes()
  b = gate.connect("b")
  match each(0..3) {
    0 => gate.disconnect(b)
    1 => { expect gate.report(b, 1) fails NotAppended { .. } }
    else => {
      gate = resumed(0, majority)
      _ = gate.connect("b")
    }
  }

  expect not gate.is_current(b)
}

test "finishing a change ends the sessions of those who leave, and stopping ends none" {
  var gate = three_nodes()
  b = gate.connect("b")
  c = gate.connect("c")
  gate.begin_change(group_of("east: a b"))
  gate.finish_change()
  expect gate.is_current(b) and not gate.is_current(c)
  gate.stop()
  expect gate.is_current(b)
}

test "a service can tell that a cancel has ended the new replica's session" {
  var gate = three_nodes()
  stayers = [gate.connect("b"), gate.connect("c")]
  gate.begin_change(group_of("east: a b, west: d"))
  first = gate.connect("d")
  expect gate.is_current(first)
  gate.cancel_change()
  gate.begin_change(group_of("east: a b, west: d"))
  expect not gate.is_current(first) and stayers.all(session => gate.is_current(session))

  write(edit gate, "P", two_zones)
  flush_all(edit gate)
  for session in stayers { gate.report(session, 1) }
  gate.report(first, 1)
  expect sent(edit gate) == ""

  second = gate.connect("d")
  expect gate.is_current(second) and not gate.is_current(first)
  gate.report(second, 1)
  expect sent(edit gate) == "P:ok"
}
