// How answers wait for the writes that they saw.

import durable { NotAppended, Release, Reply, Seen, local_flush, majority, two_zones }
import ./helpers {
  at, flush_all, nobody, read_of, reply_to, report_all, sent, singles, three_nodes, write,
}

test "a read leaves with the last write that it saw, and doesn't wait for later ones" {
  var gate = three_nodes()
  write(edit gate, "ann", majority)
  write(edit gate, "bo", majority)
  gate.hold_read(2, reply_to("saw2"))
  gate.hold_read(1, reply_to("saw1"))
  gate.hold_read(0, reply_to("saw0"))
  flush_all(edit gate)
  expect sent(edit gate) == "saw0:ok"

  c = gate.connect("c")
  gate.report(c, 1)
  expect sent(edit gate) == "ann:ok saw1:ok"
  gate.report(c, 2)
  expect sent(edit gate) == "bo:ok saw2:ok"
}

test "hold_read waits for an earlier write that asked for more than the last one did" {
  var gate = three_nodes()
  write(edit gate, "ann", two_zones)
  write(edit gate, "bo", local_flush)
  gate.hold_read(2, reply_to("reader"))
  flush_all(edit gate)
  expect sent(edit gate) == "bo:ok"
  gate.report(gate.connect("c"), 1)
  expect sent(edit gate) == "ann:ok reader:ok"
}

test "a write holds up a read of it even if it has timed out, or never had a reply" {
  var gate = three_nodes()
  reply = each(none, some(reply_to("ann", 1s)))
  gate.hold_read(gate.append(['x'], majority, reply, at(0s)), reply_to("reader"))
  flush_all(edit gate)
  expect sent(edit gate, 1s) == if reply is none { "" } else { "ann:timed_out" }
  expect sent(edit gate, 2s) == ""
  gate.report(gate.connect("c"), 1)
  expect sent(edit gate, 3s) == "reader:ok"
}

test "a read that times out leaves without its data" {
  var gate = three_nodes()
  write(edit gate, "ann", majority)
  ticket = gate.hold_read(1, Reply { caller: "reader", answer: "unsafe data", deadline: at(1s) })
  expect gate.release(at(1s))
    == [Release { caller: "reader", ticket, outcome: :unknown(:timed_out) }]

  flush_all(edit gate)
  gate.report(gate.connect("c"), 1)
  expect sent(edit gate, 2s) == "ann:ok"
}

test "a read waits for what it says that it saw, and for nothing else" {
  var gate = three_nodes()
  write(edit gate, "1", two_zones)
  write(edit gate, "2", majority)
  write(edit gate, "3", majority)
  flush_all(edit gate)
  report_all(edit gate, "b", 3)
  read_of(edit gate, "P", singles([3, 2, 0, 3]))
  read_of(edit gate, "Q", Seen { through: 2 })
  read_of(edit gate, "R", singles([1, 3]))
  read_of(edit gate, "S", Seen {})
  expect sent(edit gate) == "2:ok 3:ok S:ok P:ok" and gate.safe_through() == 0

  report_all(edit gate, "c", 1)
  expect sent(edit gate) == "1:ok Q:ok R:ok" and gate.safe_through() == 3
}

test "a read of writes that are safe already leaves at the next release, past one that's stuck" {
  var gate = three_nodes()
  write(edit gate, "1", two_zones)
  write(edit gate, "2", local_flush)
  flush_all(edit gate)
  expect sent(edit gate) == "2:ok"
  read_of(edit gate, "P", singles([2]))
  expect gate.held_replies() == 2 and sent(edit gate) == "P:ok"
}

test "what a write saw holds up reads of it after its caller has timed out" {
  var gate = three_nodes()
  write(edit gate, "1", two_zones, 10ms)
  write(edit gate, "2", local_flush, 20ms, saw: Seen { through: 1 })
  flush_all(edit gate)
  expect sent(edit gate, 20ms) == "1:timed_out 2:timed_out"
  read_of(edit gate, "P", singles([2]))
  expect sent(edit gate, 20ms) == ""
  report_all(edit gate, "c", 1)
  expect sent(edit gate, 20ms) == "P:ok"
}

test "a read can't have seen a write that hasn't been made" {
  var gate = three_nodes()
  expect gate.hold_read(1, reply_to("reader", 1s)) fails NotAppended { position: 1, last: 0 }
  expect gate.held_replies() == 0
}

test "a read that names any position beyond the log fails, and isn't held" {
  var gate = three_nodes()
  write(edit gate, "1", majority)
  write(edit gate, "2", majority)
  saw = each(singles([1, 3]), singles([3, 1]), Seen { through: 3, writes: [1] })
  expect read_of(edit gate, "P", saw) fails NotAppended { position: 3, last: 2 }
  expect gate.held_replies() == 2
}

test "a read goes by the highest position that it names, in its failure or its ticket" {
  var gate = three_nodes()
  write(edit gate, nobody, majority)
  write(edit gate, nobody, majority)
  expect read_of(edit gate, "R", Seen { through: 4, writes: [3, 9, 1] }) fails error
    and "{error}" == "there's no write 9, since the log ends at 2"
  expect gate.hold_read_of(singles([2, 0, 1]), reply_to("R")).position == 2
  expect gate.held_replies() == 1
}
