// Moving from one group to another, on a gate that hasn't restarted.

import durable { two_zones }
import ./helpers { TestGate, group_of, three_nodes, write }

test "a zone's case matters only in its ASCII letters, and only within one group" {
  var accented = TestGate.new("a", group_of("é: a, É: b"))
  expect write(edit accented, "P", two_zones) succeeds

  var gate = three_nodes()
  expect gate.begin_change(group_of("East: a b, West: c")) succeeds
}
