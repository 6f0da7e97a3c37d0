// What taking a write back undoes, and when it's too late.

import durable { NotAppended, majority }
import ./helpers { sent, taken, three_nodes, write }

test "a report that failed or was ignored doesn't keep a write from being taken back" {
  var gate = three_nodes()
  b = gate.connect("b")
  write(edit gate, "P", majority, 1s)
  expect gate.report(b, 2) fails NotAppended { position: 2, last: 1 }
  expect gate.report(b, 1) succeeds
  expect taken(edit gate) == "1:P"
  expect sent(edit gate, 1s) == ""
}
