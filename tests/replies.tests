// When a write's reply leaves, and which writes are refused.

import durable { Requirement, Seen, local_flush, majority, two_zones }
import ./helpers {
  at, flush_all, nobody, read_of, reply_to, report_all, resumed, sent, singles, three_nodes, write,
}

test "each reply waits for its own requirement" {
  var gate = three_nodes()
  write(edit gate, "ann", two_zones)
  write(edit gate, "bo", majority)
  write(edit gate, "cy", local_flush)
  flush_all(edit gate)
  expect sent(edit gate) == "cy:ok"
  gate.report(gate.connect("b"), 3)
  expect sent(edit gate) == "bo:ok"
  gate.report(gate.connect("c"), 3)
  expect sent(edit gate) == "ann:ok"
}

test "a timeout is an unknown outcome, and no second answer follows it" {
  var gate = three_nodes()
  write(edit gate, "ann", local_flush, 2s)
  write(edit gate, "bo", local_flush, 1s)
  expect sent(edit gate, 999ms) == ""
  expect sent(edit gate, 1s) == "bo:timed_out"

  // Its write is still flushed.
  flush_all(edit gate)
  expect sent(edit gate, 1s) == "ann:ok" and gate.safe_through() == 2
  expect sent(edit gate, 1h) == ""
}

test "a reply that's both safe and late is a success" {
  var gate = three_nodes()
  write(edit gate, "ann", local_flush, 1s)
  flush_all(edit gate)
  expect sent(edit gate, 5s) == "ann:ok"
}

test "a reply that waited for what it saw keeps its place in a release" {
  var gate = three_nodes()
  write(edit gate, "1", two_zones)
  write(edit gate, "2", majority, saw: singles([1]))
  write(edit gate, "3", majority)
  write(edit gate, "late", Requirement { copies: 3 }, 1s)
  read_of(edit gate, "saw3", singles([3]))
  gate.hold_read(2, reply_to("saw2"))
  flush_all(edit gate)
  report_all(edit gate, "c", 4)
  expect sent(edit gate, 1s) == "1:ok 2:ok 3:ok saw2:ok saw3:ok late:timed_out"
}

test "a requirement that's empty or can't be met is refused, and leaves no write" {
  var gate = three_nodes()
  expect write(edit gate, "ann", Requirement { zones: 0 }) fails :asks_for_no_copy
  expect write(edit gate, "ann", Requirement { zones: 3 }) fails :group_too_small
  expect write(edit gate, "ann", Requirement { copies: 4 }) fails :group_too_small
  expect gate.last() == 0 and gate.start_flush(at(0s)) is none and sent(edit gate, 2h) == ""
}

test "a write that saw one that isn't in the log is refused, if nothing else is wrong with it" {
  var gate = three_nodes()
  write(edit gate, "1", majority)
  write(edit gate, "2", majority)
  saw = each(singles([3]), Seen { through: 3 })
  expect write(edit gate, "x", majority, saw: saw) fails :saw_beyond_the_log
  expect write(edit gate, "x", Requirement {}, saw: saw) fails :asks_for_no_copy
  expect write(edit gate, "x", Requirement { zones: 3 }, saw: saw) fails :group_too_small
  expect gate.held_replies() == 2 and write(edit gate, nobody, majority) == 3

  gate.stop()
  expect write(edit gate, "x", majority, saw: singles([9])) fails :stopped
}

test "the last position can be used, and then writes are refused" {
  var gate = resumed(Int.max_value() - 2, local_flush)
  write(edit gate, "ann", local_flush)
  expect write(edit gate, "bo", local_flush) fails :out_of_positions
  flush_all(edit gate)
  expect sent(edit gate) == "ann:ok" and gate.safe_through() == Int.max_value()
  expect resumed(Int.max_value(), local_flush) fails :out_of_positions
}
