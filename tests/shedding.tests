// What taking a write back undoes, and when it's too late.

import durable { FlushPolicy, NotAppended, Reply, Seen, local_flush, majority, two_zones }
import ./helpers {
  TestGate, at, flush_all, group_of, nobody, read_of, reply_to, report_all, resumed, sent, singles,
  taken, three_nodes, write,
}

test "a write that's taken back is in no flush or release, and the next gets its position" {
  var gate = three_nodes()
  for caller in ["PPP", "QQQQ", "RRRRR"] { write(edit gate, caller, majority) }
  expect taken(edit gate) == "3:RRRRR"
  expect gate.last() == 2 and gate.queued_bytes() == 7 and gate.held_replies() == 2
  expect gate.append(concat(["SSSSSS"]), majority, reply_to("SSSSSS"), at(0s)) == 3

  flush = gate.start_flush(at(0s)) else panic("it's due")
  expect flush.first == 1 and flush.id.last == 3
  expect flush.writes.map(bytes => bytes.utf8_lossy()) == ["PPP", "QQQQ", "SSSSSS"]
  gate.flush_succeeded(flush.id)
  report_all(edit gate, "b", 3)
  expect sent(edit gate) == "PPP:ok QQQQ:ok SSSSSS:ok"
}

test "writes are taken back newest first, as far as the running flush" {
  var gate = three_nodes()
  expect gate.take_back() fails :no_write
  write(edit gate, "P", majority)
  flush = gate.start_flush(at(0s)) else panic("it's due")
  write(edit gate, "Q", majority)
  write(edit gate, nobody, majority)
  expect taken(edit gate) == "3:nobody"
  expect taken(edit gate) == "2:Q"
  expect gate.take_back() fails :taken_by_a_flush

  gate.flush_succeeded(flush.id)
  expect gate.start_flush(at(0s)) is none and gate.take_back() fails :taken_by_a_flush
  report_all(edit gate, "b", 1)
  expect sent(edit gate) == "P:ok"
}

test "a freed position keeps nothing of its requirement, its deadline or what it saw" {
  var gate = three_nodes()
  _ = gate.append([], two_zones, Reply { caller: "P", answer: "ok" }, at(0s))
  flush_all(edit gate)
  write(edit gate, "Q", two_zones, 10ms, saw: singles([1]))
  expect taken(edit gate) == "2:Q" and gate.next_wake() == MonotonicTime.distant_future()

  expect gate.append([], local_flush, Reply { caller: "R", answer: "ok" }, at(0s)) == 2
  expect sent(edit gate, 10ms) == ""
  flush_all(edit gate)
  expect sent(edit gate, 10ms) == "R:ok" and gate.safe_through() == 0
}

test "a write whose caller has timed out is taken back without a caller" {
  var gate = three_nodes()
  write(edit gate, "P", majority, 10ms)
  expect sent(edit gate, 10ms) == "P:timed_out"
  expect taken(edit gate) == "1:nobody"
  expect gate.last() == 0 and gate.start_flush(at(10ms)) is none
}

test "a flush that's no longer full is due when its oldest write is" {
  policy = FlushPolicy { max_delay: 5ms, max_writes: 2 }
  var gate = three_nodes(policy)
  write(edit gate, "P", majority)
  _ = gate.append(['Q'], majority, reply_to("Q"), at(1ms))
  expect taken(edit gate) == "2:Q"
  expect gate.start_flush(at(1ms)) is none and gate.next_wake() == at(5ms)
  flush = gate.start_flush(at(5ms)) else panic("it's due")
  expect flush.writes == [['P']]
}

test "a stopped gate takes back what's queued" {
  var gate = three_nodes()
  write(edit gate, "P", majority)
  expect gate.start_flush(at(0s)) is not none
  write(edit gate, "Q", majority)
  gate.stop()
  expect taken(edit gate) == "2:Q"
  expect gate.take_back() fails :taken_by_a_flush
  expect sent(edit gate) == "P:stopped"
}

test "a write that a replica has reported isn't taken back, even once that replica is lost" {
  var gate = three_nodes()
  write(edit gate, "P", majority)
  write(edit gate, "Q", majority)
  b = gate.connect("b")
  gate.report(b, 1)
  if each(false, true) { gate.disconnect(b) }
  if each(false, true) { gate.stop() }
  expect taken(edit gate) == "2:Q"
  expect gate.take_back() fails :reported_by_a_replica
}

test "a report that failed or was ignored doesn't keep a write from being taken back" {
  var gate = three_nodes()
  b = gate.connect("b")
  write(edit gate, "P", majority, 1s)
  expect gate.report(b, 2) fails NotAppended { position: 2, last: 1 }
  expect gate.report(b, 1) succeeds
  expect taken(edit gate) == "1:P"
  expect sent(edit gate, 1s) == ""
}

test "a write isn't taken back while a read that saw it could still get its answer" {
  var gate = three_nodes()
  for caller in ["P", "Q", "R"] { write(edit gate, caller, majority) }
  gate.hold_read(1, reply_to("saw1"))
  read_of(edit gate, "saw2", each(singles([2, 1]), Seen { through: 2 }), 10ms)
  expect taken(edit gate) == "3:R"
  expect gate.take_back() fails :seen_by_a_read

  expect sent(edit gate, 10ms) == "saw2:timed_out"
  expect taken(edit gate) == "2:Q"
  expect gate.take_back() fails :seen_by_a_read

  gate.stop()
  expect taken(edit gate) == "1:P"
  expect sent(edit gate, 10ms) == "saw1:stopped"
}

test "a takeover's marker isn't taken back" {
  last = each(0, 40)
  var gate = resumed(last, two_zones)
  write(edit gate, "P", local_flush)
  expect taken(edit gate) == "{last + 2}:P"
  expect gate.take_back() fails :is_the_marker
}

test "a write that's taken back no longer keeps a change from beginning" {
  var gate = three_nodes()
  write(edit gate, "P", majority)
  write(edit gate, "Q", two_zones)
  expect gate.begin_change(group_of("east: a b")) fails :strands_a_write
  expect taken(edit gate) == "2:Q"
  expect gate.begin_change(group_of("east: a b")) succeeds
}

test "a change waits for its record, and not for an earlier write that was taken back" {
  var gate = three_nodes()
  write(edit gate, "P", majority)
  write(edit gate, "Q", two_zones)
  gate.begin_change(group_of("east: a b, north: x"))
  expect taken(edit gate) == "2:Q"

  write(edit gate, "entry", local_flush)
  expect gate.take_back() fails :may_record_a_change
  write(edit gate, "R", local_flush)
  flush_all(edit gate)
  report_all(edit gate, "b", 1)
  expect not gate.can_finish_change()
  report_all(edit gate, "b", 2)
  expect gate.can_finish_change()
}

test "what may be a change's record isn't taken back while the change could still finish" {
  var gate = three_nodes()
  gate.begin_change(group_of("east: a b, north: x"))
  write(edit gate, "entry", majority)
  write(edit gate, "P", majority)
  expect taken(edit gate) == "2:P"
  expect gate.take_back() fails :may_record_a_change
  expect not gate.can_finish_change()

  if each(false, true) { gate.stop() } else { gate.cancel_change() }
  expect taken(edit gate) == "1:entry"
}

test "a resumed change has its record already, so the write after the marker can be taken back" {
  var gate = resumed(2, majority, incoming: "north: x y z")
  write(edit gate, "P", majority)
  expect taken(edit gate) == "4:P"
  expect gate.take_back() fails :is_the_marker
  expect not gate.can_finish_change() and gate.cancel_change() fails :not_caught_up
}

// A gate that has begun to drop the west, and has flushed the entry that says so.
fn dropping_the_west() -> TestGate {
  var gate = three_nodes()
  gate.begin_change(group_of("east: a b"))
  write(edit gate, nobody, majority)
  flush_all(edit gate)
  gate
}

test "only a stopped gate takes back what may record the end of a change" {
  var gate = dropping_the_west()
  match each(0..3) {
    0 => gate.cancel_change()
    1 => gate.cancel_change_risking_data_loss()
    else => {
      report_all(edit gate, "b", 1)
      gate.finish_change()
    }
  }

  write(edit gate, nobody, majority)
  write(edit gate, "P", majority)
  expect taken(edit gate) == "3:P"
  expect gate.take_back() fails :may_record_a_change
  gate.stop()
  expect taken(edit gate) == "2:nobody"
}

test "what may record the end of a change stays, whatever changes follow" {
  var gate = dropping_the_west()
  gate.cancel_change()
  write(edit gate, nobody, majority)
  gate.begin_change(group_of("east: a b"))
  write(edit gate, nobody, majority)
  gate.cancel_change()
  expect taken(edit gate) == "3:nobody"
  expect gate.take_back() fails :may_record_a_change

  write(edit gate, "P", majority)
  expect gate.last() == 3 and gate.take_back() fails :may_record_a_change
}
