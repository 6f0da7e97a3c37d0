// What a gate does once it has been stopped, or a flush has failed.

import durable { NotRunning, Reply, Seen, local_flush, majority, two_zones }
import ./helpers {
  at, flush_all, group_of, read_of, reply_to, report_all, resumed, sent, singles, three_nodes,
  write,
}

test "after a failed flush, no reply leaves as safe" {
  var gate = three_nodes()
  write(edit gate, "ann", local_flush)
  flush = gate.start_flush(at(0s)) else panic("it's due")
  write(edit gate, "bo", local_flush)
  gate.hold_read(1, Reply { caller: "reader", answer: "ok" })

  gate.flush_failed(flush.id)
  expect gate.flush_succeeded(flush.id) fails NotRunning { .. }
  expect gate.start_flush(at(0s)) is none
  expect sent(edit gate) == "ann:flush_failed bo:flush_failed reader:flush_failed"
  expect write(edit gate, "cy", local_flush) fails :stopped
  expect gate.next_wake() == MonotonicTime.distant_future()
}

test "the first reason for stopping is the one that's given" {
  var gate = three_nodes()
  write(edit gate, "ann", local_flush)
  flush = gate.start_flush(at(0s)) else panic("it's due")
  gate.stop()
  gate.flush_failed(flush.id)
  expect sent(edit gate) == "ann:stopped"
}

test "a gate that has stopped believes no copies, and gives up on even a new read" {
  var gate = three_nodes()
  write(edit gate, "ann", majority)
  flush_all(edit gate)
  gate.report(gate.connect("c"), 1)
  gate.stop()
  expect sent(edit gate) == "ann:stopped" and gate.safe_through() == 0

  gate.hold_read(1, reply_to("reader"))
  expect sent(edit gate) == "reader:stopped"
}

test "a stop gives up on replies that are waiting for what they saw" {
  var gate = three_nodes()
  write(edit gate, "1", local_flush)
  write(edit gate, "2", two_zones, saw: singles([1]))
  write(edit gate, "3", local_flush, saw: singles([2]))
  flush_all(edit gate)
  read_of(edit gate, "P", Seen { through: 1, writes: [3] })
  expect sent(edit gate) == "1:ok" and gate.held_replies() == 3
  gate.stop()
  expect sent(edit gate) == "2:stopped 3:stopped P:stopped"
}

test "a gate that has stopped starts no flush, though writes are queued and the disk is free" {
  var gate = three_nodes()
  write(edit gate, "ann", local_flush)
  running = if each(true, false) { gate.start_flush(at(0s)) } else { none }
  write(edit gate, "bo", local_flush)

  gate.stop()
  if running is some(flush) { gate.flush_succeeded(flush.id) }
  expect gate.start_flush(at(0s)) is none
  expect gate.next_wake() == MonotonicTime.distant_future()
  expect sent(edit gate) == "ann:stopped bo:stopped"
  expect gate.start_flush(MonotonicTime.distant_future()) is none
}

test "a gate that has stopped doesn't let the old group go" {
  var gate = three_nodes()
  write(edit gate, "ann", majority)
  gate.begin_change(group_of("north: x"))
  report_all(edit gate, "b c x", 1)
  expect sent(edit gate) == "ann:ok" and gate.can_finish_change()

  flush = gate.start_flush(at(0s)) else panic("it's due")
  if each(true, false) { gate.stop() } else { gate.flush_failed(flush.id) }
  expect not gate.can_finish_change()
  expect gate.finish_change() fails :stopped
  expect gate.is_changing()
}

test "a gate that has stopped doesn't let the new group go, or begin a change" {
  var gate = three_nodes()
  was_changing = each(true, false)
  if was_changing { gate.begin_change(group_of("north: x")) }
  write(edit gate, "ann", majority)
  flush = gate.start_flush(at(0s)) else panic("it's due")
  if each(true, false) { gate.stop() } else { gate.flush_failed(flush.id) }

  if was_changing {
    expect gate.cancel_change() fails :stopped
  } else {
    expect gate.begin_change(group_of("east: a")) fails :stopped
  }

  expect gate.is_changing() == was_changing
}

test "a stopped gate doesn't cancel a resumed change, even for an operator" {
  var gate = resumed(2, majority, incoming: "north: x y z")
  gate.stop()
  expect gate.cancel_change() fails :stopped
  expect gate.cancel_change_risking_data_loss() fails :stopped
  expect gate.is_changing()
}
