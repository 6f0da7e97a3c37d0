// Which of a replica's reports count, and when its session ends.

import durable { NotAppended, majority }
import ./helpers { flush_all, group_of, resumed, sent, three_nodes, write }

test "a report is checked only against the end of the log, so it can cover writes that are queued" {
  var gate = resumed(5, majority)
  expect gate.report(gate.connect("b"), 7) fails NotAppended { position: 7, last: 6 }
  expect write(edit gate, "P", majority) == 7
  expect gate.report(gate.connect("b"), 7) succeeds
  expect gate.take_back() fails :reported_by_a_replica
  flush_all(edit gate)
  expect sent(edit gate) == "P:ok"
}

test "finishing a change ends the sessions of those who leave, and stopping ends none" {
  var gate = three_nodes()
  b = gate.connect("b")
  c = gate.connect("c")
  gate.begin_change(group_of("east: a b"))
  gate.finish_change()
  expect gate.is_current(b) and not gate.is_current(c)
  gate.stop()
  expect gate.is_current(b)
}
