// Gathers writes into shared flushes, and holds each reply until the copies that it asked for are
// safe.
//
// A Gate does no I/O and reads no clock. Its owner tells it what has happened, and then does what
// `start_flush` and `release` say, until `next_wake`. demo/main.stet shows the whole loop.
//
// Here and in core/, these words each mean one thing:
// - A write is *safe* once the gate has counted the copies that it asked for, whatever it saw
//   (`Ledger.is_safe`). core/ledger.stet says when a recovered write is.
// - A write is *settled* once it's safe, and each write that it saw is settled
//   (`History.is_settled`).
// - A write is *clear* once it's safe and has no wait (`Dependencies.is_clear`). That's the code's
//   quick test for a settled write, and the two agree after each `Dependencies.advance`.
// - An answer *may be shown* once all that it saw is settled, and so is its own write if it has one
//   (`History.may_show`). Its reply then gets the outcome `:safe`, so the public `Gate.is_safe`
//   asks this of a ticket, and "a safe reply" means one that may be shown.

pub module

must only panic explicitly

import ./core/batcher { Batcher }
import ./core/cluster { Change, Cluster }
import ./core/dependencies { Dependencies }
import ./core/group
import ./core/held { Held, is_handed_back }
import ./core/ledger { Ledger }
import ./core/records { Record, Records }

pub type Position = group.Position
pub type Requirement = group.Requirement
pub type Replica = group.Replica
pub type Group = group.Group
pub type BadGroup = group.BadGroup
pub type FlushPolicy = batcher.FlushPolicy
pub type Limit = batcher.Limit
pub type Flush = batcher.Flush
pub type FlushId = batcher.FlushId
pub type NotRunning = batcher.NotRunning
pub type Session = cluster.Session
pub type BadReplica = cluster.BadReplica
pub type Reply<Caller: Owned, Answer: Owned> = held.Reply<Caller, Answer>
pub type Seen = dependencies.Seen
pub type Ticket = held.Ticket
pub type Release<Caller: Owned, Answer: Owned> = held.Release<Caller, Answer>
pub type Outcome<Answer: Owned> = held.Outcome<Answer>
pub type Reason = held.Reason

pub const local_flush: Requirement = Requirement { local: true }
pub const majority: Requirement = Requirement { majority: true }
pub const two_zones: Requirement = Requirement { zones: 2 }

// Tells a gate's sessions and flushes from those of earlier gates for the same log, so each has to
// have a new one. A leader's term will do only if it never resumes twice in one, as it might after
// a failed flush. `Gate.new` uses 0.
pub type Term = Int where it >= 1

// How to carry on with a log. Its last writes may never have been safe, so the gate appends a
// marker, as Raft's leaders do. The writes after `safe_through` are safe only once that is.
pub data Takeover {
  term: Term,
  last: Position,  // Where the log ends. It has to be on the local disk by the first flush's end.
  marker: List<u8>,  // A write that changes nothing.
  requirement: Requirement,  // The most that any write in the log may have asked for.
  // The new group, if `begin_change` had succeeded and that change hadn't finished or been
  // canceled.
  incoming: Group? = none,
  // The writes up to here don't wait for the marker. It's trusted, so pass only what an earlier
  // gate's `safe_through()` gave, and only if this log has the very same writes (see README.md).
  safe_through: Position = 0,
}

// Why a write or a takeover wasn't taken. It's certain to have had no effect.
pub type Refusal =
  | asks_for_no_copy
  | group_too_small
  | out_of_positions
  | stopped
  | saw_beyond_the_log
  | safe_beyond_the_log

pub Refusal is Shown {
  fn text(self) -> Text {
    match self {
      :asks_for_no_copy => "the requirement doesn't ask for any durable copy"
      :group_too_small => "the requirement asks for more copies or zones than the group has"
      :out_of_positions => "the log has no positions left"
      :stopped => "the gate has stopped"
      :saw_beyond_the_log => "the write is said to have seen one that isn't in the log"
      :safe_beyond_the_log => "the log is said to be safe beyond its end"
    }
  }
}

pub type BadChange = already_changing | not_changing | strands_a_write | not_caught_up | stopped

pub BadChange is Shown {
  fn text(self) -> Text {
    match self {
      :already_changing => "a membership change is already under way"
      :not_changing => "no membership change is under way"
      :strands_a_write => "a write is waiting for more copies or zones than the new group has"
      :not_caught_up => "the replicas haven't caught up yet"
      :stopped => "the gate has stopped"
    }
  }
}

// A write that's certain not to be saved. It has a caller if its reply was still held.
pub data TakenBack<Caller: Owned> { position: Position, caller: Caller? }

// Why the latest write can't be taken back.
pub type BadTakeBack =
  | no_write
  | taken_by_a_flush
  | is_the_marker
  | reported_by_a_replica
  | may_record_a_change
  | seen_by_a_read

pub BadTakeBack is Shown {
  fn text(self) -> Text {
    match self {
      :no_write => "the log has no writes"
      :taken_by_a_flush => "a flush has taken the latest write"
      :is_the_marker => "the latest write is the takeover's marker"
      :reported_by_a_replica => "a replica has reported a copy of the latest write"
      :may_record_a_change =>
        "the latest write is the first since a membership change began or ended"
      :seen_by_a_read => "a read that's still held saw the latest write"
    }
  }
}

// A position that no write has been given yet.
pub data NotAppended { position: Position, last: Position }

pub NotAppended is Shown {
  fn text(self) -> Text {
    "there's no write {@position}, since the log ends at {@last}"
  }
}

// Caller is where a reply goes, such as a request's id, and Answer is what it says on success.
//
// The claims below hold across all of a gate's methods. They're grouped by subject, and what only
// one method promises is at the top of that method.
pub type Gate<Caller: Owned, Answer: Owned> {
  cluster: Cluster,
  batcher: Batcher,
  ledger: Ledger,
  records: Records = Records.new(),
  held: Held<Caller, Answer> = Held.new(),
  dependencies: Dependencies = Dependencies.new(),
  reads_taken: Size = 0,
  pub readonly stop_reason: Reason? = none,
}
  // 1. What a gate was given at the start, none of which ever changes.
  claim every pub method {
    @batcher.policy == old @batcher.policy
      and @batcher.term == old @batcher.term
      and @cluster.term == old @cluster.term
      and @cluster.local == old @cluster.local
      and @ledger.recovered == old @ledger.recovered
      and @ledger.known_safe == old @ledger.known_safe
      and @ledger.marker == old @ledger.marker
  }

  // Only a resumed gate has a term or a marker, and it has both.
  claim (@cluster.term == 0) == (@ledger.marker is none)

  // 2. The log, and the queue of writes that no flush has taken.

  // Only `append` adds a write, and only `take_back` removes one.
  claim every pub method except [append, take_back] { @ledger.last == old @ledger.last }

  // The batcher and the ledger give each write the same position.
  claim @batcher.started_through + @batcher.unflushed().size == @ledger.last

  // Nothing else touches the writes that are queued, or the flush that's running.
  claim every pub method except [append, take_back, start_flush] {
    @batcher.unflushed() == (old @batcher).unflushed()
      and @batcher.due_times() == (old @batcher).due_times()
      and @batcher.started_through == old @batcher.started_through
  }

  claim every pub method except [start_flush, flush_succeeded, flush_failed] {
    @batcher.running == old @batcher.running
  }

  // 3. Copies and sessions.

  // The local disk is never thought to have a write that no flush has taken.
  claim not @cluster.counts_copy(@cluster.local, @batcher.started_through + 1)

  // Nothing but a report makes a write count as reported, and nothing undoes that.
  claim every pub method except [report] {
    @cluster.reported_through == old @cluster.reported_through
  }

  // Only a report or a flush adds a copy, and a session that has ended never counts again.
  claim every pub method except [report, flush_succeeded] {
    every name: Text {
      every position: Position {
        if @cluster.counts_copy(name, position) { (old @cluster).counts_copy(name, position) }
      }
    }
  }

  claim every pub method {
    every session: Session {
      if (old @cluster).has_ended(session) { @cluster.has_ended(session) }
    }
  }

  // A session ends, or a copy is forgotten, only by a method that says whose.
  claim every pub method except [
    connect,
    disconnect,
    report,
    finish_change,
    cancel_change,
    cancel_change_risking_data_loss,
  ] {
    (every session: Session {
      @cluster.is_current(session) == (old @cluster).is_current(session)
    })
      and every name: Text {
        every position: Position {
          if (old @cluster).counts_copy(name, position) { @cluster.counts_copy(name, position) }
        }
      }
  }

  // 4. When a write is safe.

  // A write waits for the requirement that it was given, until that's met or it's taken back.
  // Only `begin_change` lets one ask for less, and only a spare marker.
  claim every pub method except [begin_change] {
    every position: Position {
      if position <= @ledger.last and (old @ledger).waiting_for(position) is some(requirement) {
        @ledger.waiting_for(position) == requirement
          or (@ledger.is_safe(position) and @cluster.is_met(requirement, position))
      }
    }
  }

  // Every write asks for a copy, so one that's in no flush and no report is still waiting.
  claim @ledger.has_met_nothing_after(max(@batcher.started_through, @cluster.reported_through))

  // A write that's safe stays so.
  claim every pub method {
    every position: Position {
      if (old @ledger).is_safe(position) { @ledger.is_safe(position) }
    }
  }

  // `safe_through` is always as far on as it can be.
  claim not @ledger.is_safe(@ledger.safe_through() + 1)

  // 5. Replies.

  // Only `release` and `take_back` let a reply go.
  claim every pub method except [release, take_back] {
    every ticket, reply in old @held.replies { identical(@held.replies.get(ticket), some(reply)) }
  }

  // No ticket is given twice, and a write's reply is held only while the write is waiting, for
  // its own copies or for what it saw.
  claim every ticket, _ in @held.replies {
    if ticket.is_read() {
      ticket.read_number <= @reads_taken
    } else {
      @ledger.waiting_for(ticket.position) is not none or @dependencies.waits.has(ticket)
    }
  }

  // On a running gate, no reply rests on a position that another write could be given.
  claim every ticket, _ in @held.replies {
    @stop_reason is not none or ticket.position <= @ledger.last
  }

  // 6. What answers saw.

  // Each answer waits for just what it saw and isn't settled, and only a real one saw anything.
  claim @dependencies.agrees_with(@ledger, [])
  claim every ticket: Ticket {
    if @dependencies.history.told.has(ticket) { @has_given(ticket) }
  }

  // What a read said that it saw is kept for just as long as its reply is.
  claim every ticket: Ticket {
    if ticket.is_read() {
      @dependencies.waits.has(ticket)
        == (@dependencies.history.told.has(ticket) and @held.replies.has(ticket))
    }
  }

  // What an answer saw never changes, unless it's a write that has been taken back.
  claim every pub method {
    every ticket: Ticket {
      if (old self).has_given(ticket) and @has_given(ticket) {
        @saw(ticket) == (old self).saw(ticket)
      }
    }
  }

  // 7. The groups.

  // They change only when asked to.
  claim every pub method except [
    begin_change,
    finish_change,
    cancel_change,
    cancel_change_risking_data_loss,
  ] {
    identical(@cluster.group, old @cluster.group)
      and identical(@cluster.change, old @cluster.change)
  }

  // No write is stranded: each that's waiting fits in both groups. `restarted` relies on this.
  claim @ledger.is_within(@cluster.group)
  claim if @cluster.change is some(change) { @ledger.is_within(change.incoming) }

  // No promise that a new group has to keep is forgotten.
  claim every pub method { @ledger.keeps_debts_of(old @ledger) }

  // A resumed change and its marker both go on waiting until the old group has been given the
  // marker, and so the recovered writes, unless the change finishes or an operator takes the risk.
  claim every pub method except [finish_change, cancel_change_risking_data_loss] {
    if old @cluster.change is some(change)
        and change.is_resumed
        and @ledger.marker is some(marker)
        and (old @ledger).waiting_for(marker) is some(asked)
        and not (old @cluster.group).is_met(asked, marker, @cluster.progress) {
      identical(@cluster.change, old @cluster.change) and @ledger.waiting_for(marker) == asked
    }
  }

  // 8. The writes that may record a change.

  // When a change begins, and however it ends, the next write is taken for the record of that.
  claim every pub method {
    if @cluster.change is not none {
      if old @cluster.change is none {
        @records.beginning == Record { is_awaited: true }
      } else {
        @records.beginning.follows(old @records.beginning, old @ledger.last, @ledger.last)
      }
    }
  }

  claim every pub method {
    if old @cluster.change is not none and @cluster.change is none {
      @records.end == Record { ..old @records.end, is_awaited: true }
    } else {
      @records.end.follows(old @records.end, old @ledger.last, @ledger.last)
    }
  }

  // A change that's under way has a record in the log, or awaits one.
  claim if @cluster.change is none {
    @records.beginning == Record {}
  } else if @records.beginning.write is some(record) {
    record <= @ledger.last and not @records.beginning.is_awaited
  } else {
    @records.beginning.is_awaited
  }

  // A resumed change counts as having begun just after the marker.
  claim if @cluster.change is some(change) and change.is_resumed {
    @is_marker(if @records.beginning.write is some(record) { record - 1 } else { @ledger.last })
  }

  // A running gate never takes back the latest record of an end, or so any earlier one.
  claim if @records.end.write is some(record) { record <= @ledger.last }
  claim every pub method {
    if @stop_reason is none and old @records.end.write is some(record) { record <= @ledger.last }
  }

  // 9. Stopping.

  // A gate stops only when it's told to. That's final, and no method starts a flush afterward.
  claim every pub method except [stop, flush_failed] { @stop_reason == old @stop_reason }
  claim every pub method {
    if old @stop_reason is not none {
      @stop_reason == old @stop_reason and @batcher.started_through == old @batcher.started_through
    }
  }

  // Once it has stopped, who's in the group is for the next leader to say.
  claim every pub method {
    if old @stop_reason is not none {
      identical(@cluster.group, old @cluster.group)
        and identical(@cluster.change, old @cluster.change)
    }
  }

// A gate for an empty log. `local` is this node's name, and its copy counts as a member's if the
// group lists it.
pub fn Gate.new(
  local: Str,
  take members: Group,
  policy: FlushPolicy = FlushPolicy {},
) -> Gate<Caller, Answer> {
  claim result.starts_afresh(0, local, old members, policy)
  claim result.ledger.last == 0 and result.cluster.change is none

  Gate {
    cluster: Cluster.new(0, local, members),
    batcher: Batcher.new(policy, 0, 0),
    ledger: Ledger.new(),
  }
}

// A gate for a log that has writes already, as after a restart or an election. If a membership
// change was under way, `members` is the old group and `takeover.incoming` the new one, and the
// gate counts both from the start. Don't call `begin_change` for it again.
//
// The marker waits for as much of `takeover.requirement` as both groups are large enough for. Any
// caller's write that asked for more was safe before the group shrank, or `begin_change` would have
// failed. So pass the groups that the log really had, and never a smaller one to get around lost
// replicas.
pub fn Gate.resume(
  local: Str,
  take members: Group,
  take takeover: Takeover,
  now: MonotonicTime,
  policy: FlushPolicy = FlushPolicy {},
) -> Gate<Caller, Answer> fails Refusal {
  claim fails
    == (takeover.requirement == Requirement {}
      or takeover.last == Int.max_value()
      or takeover.safe_through > takeover.last)
  claim if succeeds {
    result.starts_afresh(takeover.term, local, old members, policy)
      and result.ledger.last == takeover.last + 1
      and result.batcher.unflushed() == [old takeover.marker]
      and result.batcher.due_times() == [now + policy.max_delay]
      and result.safe_through() == takeover.safe_through
      and every position in 1..=takeover.last {
        result.ledger.is_safe(position) == (position <= takeover.safe_through)
      }
  }

  // The other recovered writes wait for the marker, and for nothing less.
  claim if succeeds {
    result.ledger.recovered == takeover.last
      and result.ledger.known_safe == takeover.safe_through
      and result.ledger.marker == result.ledger.last
  }

  // A change that was under way still is.
  claim if succeeds {
    identical(result.cluster.change?.incoming, old takeover.incoming)
      and if result.cluster.change is some(change) {
        change.is_resumed and result.records.beginning == Record { is_awaited: true }
      }
  }

  // The marker gives up only what a group is too small for, and a later group owes even that.
  claim if succeeds {
    result.ledger.waiting_for(takeover.last + 1) is some(marker)
      and result.ledger.owes(takeover.requirement, takeover.last)
      and result.ledger.has_promised(takeover.requirement, takeover.last)
      and every part: Requirement {
        marker.covers(part) == (takeover.requirement.covers(part) and result.cluster.can_meet(part))
      }
  }

  if takeover.requirement == Requirement {} { fail :asks_for_no_copy }
  if takeover.last == Int.max_value() { fail :out_of_positions }
  if takeover.safe_through > takeover.last { fail :safe_beyond_the_log }

  var marker_needs = members.nearest(takeover.requirement)
  if takeover.incoming is some(incoming) { marker_needs = incoming.nearest(marker_needs) }

  // Cutting a requirement down leaves one that the group can meet, and that still asks for a copy.
  prove marker_needs != Requirement {} and members.can_meet(marker_needs)

  var gate = Gate<Caller, Answer> {
    cluster: Cluster.new(takeover.term, local, members),
    batcher: Batcher.new(policy, takeover.term, takeover.last),
    ledger: Ledger.resume(takeover.last, takeover.safe_through, takeover.requirement),
  }

  prove gate.refusal(marker_needs) is none
  _ = gate.append(take takeover.marker, marker_needs, none, now)
  if take takeover.incoming is some(incoming) { gate.start_change(incoming, is_resumed: true) }
  gate
}

// The position of the latest write.
pub fn Gate.last(self) -> Position { @ledger.last }

// Every write up to this position is safe. Some later ones may be too.
pub fn Gate.safe_through(self) -> Position {
  claim every position in 1..=result { @ledger.is_safe(position) }

  @ledger.safe_through()
}

pub fn Gate.held_replies(self) -> Size { @held.replies.size }

// The size of the writes that no flush has taken yet. A service can shed load by it.
pub fn Gate.queued_bytes(self) -> Int {
  claim result == batcher.total_bytes(@batcher.unflushed())

  @batcher.queued_bytes
}

// Why `append` would refuse a write, if it would.
pub fn Gate.refusal(self, requirement: Requirement, saw: Seen = Seen {}) -> Refusal? {
  claim (result is none)
    == (@stop_reason is none
      and (requirement.local or requirement.majority or requirement.copies + requirement.zones > 0)
      and @cluster.group.can_meet(requirement)
      and (if @cluster.change is some(change) { change.incoming.can_meet(requirement) })
      and @ledger.last < Int.max_value()
      and saw.is_within(@ledger.last))

  if @stop_reason is not none { return :stopped }
  if requirement == Requirement {} { return :asks_for_no_copy }

  // It would never be safe, and would hold up whatever saw it, such as each later `hold_read`.
  if not @cluster.can_meet(requirement) { return :group_too_small }
  if @last() == Int.max_value() { return :out_of_positions }
  if saw.latest() > @last() { return :saw_beyond_the_log }
  none
}

// Queues a write for the next flush, holds its reply if it has one, and returns its position.
//
// If the write was worked out from earlier ones, as an increment is, name them in `saw`. Its reply
// then waits for them too, and so does whatever sees this write, even if it has no reply.
pub fn Gate.append(
  edit self,
  take write: List<u8>,
  requirement: Requirement,
  take reply: Reply<Caller, Answer>?,
  now: MonotonicTime,
  take saw: Seen = Seen {},
) -> Position fails Refusal {
  claim fails == ((old self).refusal(requirement, old saw) is not none)
  claim if fails { identical(self, old self) }
  claim if succeeds {
    result == old @ledger.last + 1
      and result == @ledger.last
      and @ledger.waiting_for(result) == requirement
      and @saw(Ticket { position: result }) == old saw
      and @batcher.unflushed() == (old @batcher).unflushed() + [old write]
      and @batcher.due_times() == (old @batcher).due_times() + [now + @batcher.policy.max_delay]
      and identical(@held.replies.get(Ticket { position: result }), old reply)
  }

  if @refusal(requirement, saw) is some(refusal) { fail refusal }

  position = @ledger.add(requirement)
  @batcher.add(write, now)
  @records.add(position)
  if take reply is some(waiting) { @held.put(Ticket { position }, waiting) }
  @dependencies.add(Ticket { position }, saw, @ledger)
  position
}

// Takes the latest write out of the queue, and frees its position for the next. Undo it in your
// store, and tell its caller yourself that it wasn't saved, since no release will. Never call this
// for a write that you've sent anywhere ahead of its flush.
pub fn Gate.take_back(edit self) -> TakenBack<Caller> fails BadTakeBack {
  spec newest = old @ledger.last

  claim succeeds == (old self).can_take_back()
  claim if fails { identical(self, old self) }

  // The write leaves the log and the queue, and the others are queued and due as they were.
  claim if succeeds {
    result.position == newest
      and @ledger.last == newest - 1
      and @batcher.started_through == old @batcher.started_through
      and @batcher.unflushed().size == (old @batcher).unflushed().size - 1
      and @batcher.unflushed() == (old @batcher).unflushed()[..@batcher.unflushed().size]
      and @batcher.due_times() == (old @batcher).due_times()[..@batcher.unflushed().size]
  }

  // Its reply goes to the service, and every other is still held.
  claim if succeeds {
    identical(result.caller, (old @held.replies).get(Ticket { position: newest })?.caller)
  }

  claim every ticket: Ticket {
    if succeeds and ticket == Ticket { position: newest } {
      not @held.replies.has(ticket) and not @dependencies.waits.has(ticket)
    } else {
      identical(@held.replies.get(ticket), (old @held.replies).get(ticket))
    }
  }

  // "Not saved" is true, and no copy of this write can pass for one of the next.
  claim if succeeds { not (old @ledger).is_safe(newest) }
  claim every name: Text { fails or not @cluster.counts_copy(name, newest) }

  // No answer that could still leave has seen it.
  claim every ticket, _ in @held.replies {
    if succeeds and @stop_reason is none { not @saw(ticket).includes(newest) }
  }

  position = @last()
  if position == 0 { fail :no_write }
  if position <= @batcher.started_through { fail :taken_by_a_flush }

  // The recovered writes would go by the next write, which may ask for less than they did.
  if @ledger.marker == position { fail :is_the_marker }

  // It may be saved there, and that copy would pass for one of the next write.
  if position <= @cluster.reported_through { fail :reported_by_a_replica }

  // The gate would go on with groups that its log doesn't name, or the read would show what was
  // never saved. A stopped gate does neither.
  if @stop_reason is none {
    if @may_record_a_change(position) { fail :may_record_a_change }
    if @held.latest_read() >= position { fail :seen_by_a_read }
  }

  @batcher.take_back()
  @ledger.take_back()
  @dependencies.take_back(position)
  @records.take_back(position)
  reply = @held.remove(Ticket { position }) else return TakenBack { position, caller: none }
  TakenBack { position, caller: reply.caller }
}

fn Gate.may_record_a_change(self, position: Position) -> Bool {
  // A resumed change's beginning was recorded before the restart.
  was_begun_here = @cluster.change is some(change) and not change.is_resumed
  @records.end.write == position or (was_begun_here and @records.beginning.write == position)
}

// Holds a read's reply until every write up to `saw` has met its own requirement. `saw` is the
// latest write that the answer depends on. Remember that "not found" depends on the write that
// deleted the key.
//
// `last()` never shows a write too soon, but it prevents shedding: while this read is held, a
// running gate takes back no write up to `saw`.
pub fn Gate.hold_read(
  edit self,
  saw: Position,
  take reply: Reply<Caller, Answer>,
) -> ignorable Ticket fails NotAppended {
  claim fails == (saw > @ledger.last)
  claim if succeeds {
    result.is_read()
      and result.position == saw
      and @saw(result) == Seen { through: saw }
      and identical(@held.replies.get(result), some(old reply))
  }

  if saw > @last() { fail NotAppended { position: saw, last: @last() } }

  @reads_taken += 1
  ticket = Ticket { position: saw, read_number: @reads_taken }
  @held.put(ticket, reply)
  ticket
}

// Like `hold_read`, but the reply waits only for the writes in `saw`, and for what those saw in
// turn. So it can get past a write that's stuck. Its ticket has the latest position that `saw`
// names.
pub fn Gate.hold_read_of(
  edit self,
  take saw: Seen,
  take reply: Reply<Caller, Answer>,
) -> ignorable Ticket fails NotAppended {
  claim fails == not (old saw).is_within(@ledger.last)
  claim if fails { identical(self, old self) }
  claim if succeeds {
    result.is_read()
      and (result.position == 0 or (old saw).includes(result.position))
      and @saw(result) == old saw
      and identical(@held.replies.get(result), some(old reply))
  }

  ticket = @hold_read(saw.latest(), reply)
  @dependencies.add(ticket, saw, @ledger)
  ticket
}

// Returns a flush if one should start now. Add its writes to the local log, sync the log, and then
// say how it went. No other flush starts until then.
pub fn Gate.start_flush(edit self, now: MonotonicTime) -> Flush? {
  claim if result is some(flush) {
    flush.writes + @batcher.unflushed() == (old @batcher).unflushed()
      and flush.first == @ledger.last - (old @batcher).unflushed().size + 1
      and flush.id.last == flush.first + flush.writes.size - 1
      and flush.id.term == @batcher.term
      and old @batcher.running is none
      and @batcher.running == flush.id
  } else {
    identical(self, old self)
  }

  // One starts as soon as it's due, but never after a stop, when another leader may own the log.
  claim (result is not none) == (old @stop_reason is none and (old @batcher).is_due(now))

  // It's as large as the policy allows, and the writes that it leaves are due when they were.
  claim if result is some(flush) {
    @batcher.policy.is_filled_by(flush.writes, @batcher.unflushed())
      and @batcher.due_times() == (old @batcher).due_times()[flush.writes.size..]
  }

  if @stop_reason is none { @batcher.start(now) } else { none }
}

pub fn Gate.flush_succeeded(edit self, id: FlushId) fails NotRunning {
  claim succeeds == (old @batcher.running == id)
  claim if succeeds { @batcher.running is none } else { identical(self, old self) }
  claim every name: Text {
    every position: Position {
      @cluster.counts_copy(name, position)
        == if succeeds and name == @cluster.local {
          position <= id.last
        } else {
          (old @cluster).counts_copy(name, position)
        }
    }
  }

  @batcher.end(id)
  @cluster.record_flush(id.last)
}

// Stops the gate. After a failed sync, the system may have dropped the data and yet let the next
// sync succeed, so trying again proves nothing. Recover the log, and resume it in a new term.
pub fn Gate.flush_failed(edit self, id: FlushId) fails NotRunning {
  claim succeeds == (old @batcher.running == id)
  claim if succeeds { @stop_reason == (old @stop_reason else :flush_failed) }
  claim if fails { identical(self, old self) }

  @batcher.end(id)
  @stop_reason = @stop_reason else :flush_failed
}

// Call this when the node shuts down or stops leading. From then on, writes are refused, no flush
// starts, no change begins or ends, and `release` gives every reply an unknown outcome. So first
// take back the queued writes whose callers you'd rather tell "not saved", and then call `release`.
pub fn Gate.stop(edit self) {
  claim @stop_reason == (old @stop_reason else :stopped)

  @stop_reason = @stop_reason else :stopped
}

// Starts a session with a replica. Call it for each new connection, since the replica may have lost
// its disk in between. Its earlier session ends, and its copies count again once it reports them.
pub fn Gate.connect(edit self, replica: Str) -> Session fails BadReplica {
  claim succeeds == (replica != @cluster.local and @cluster.lists(replica))
  claim if fails { identical(self, old self) }
  claim every other: Text { other == replica or @cluster.remembers(other, old @cluster) }

  claim if succeeds {
    @cluster.is_current(result)
      and result.replica == replica
      and not @cluster.counts_copy(replica, 1)
  }

  claim every earlier: Session {
    if succeeds and earlier.replica == replica and (old @cluster).is_current(earlier) {
      @cluster.has_ended(earlier)
    }
  }

  @cluster.connect(replica)
}

// Stops counting a session's copies, as when its replica has failed.
pub fn Gate.disconnect(edit self, session: Session) {
  claim if (old @cluster).is_current(session) {
    @cluster.has_ended(session) and not @cluster.counts_copy(session.replica, 1)
  } else {
    identical(self, old self)
  }

  claim every other: Text {
    other == session.replica or @cluster.remembers(other, old @cluster)
  }

  @cluster.disconnect(session)
}

// Whether reports on a session still count. Ask of each open connection after a change finishes or
// is canceled, since that ends the sessions of the replicas that it leaves out. Stopping ends none.
pub fn Gate.is_current(self, session: Session) -> Bool { @cluster.is_current(session) }

// Records that a replica has every write of this log up to `through` on disk. A report is ignored
// if its session has ended. One from beyond the end of the log fails, and ends its session as
// `disconnect` would. Any other is believed, even of writes that no flush has taken yet.
pub fn Gate.report(edit self, session: Session, through: Position) fails NotAppended {
  claim fails == ((old self).is_current(session) and through > old @ledger.last)

  // A connection that has claimed a write that doesn't exist vouches for nothing, now or later.
  claim if fails {
    @cluster.has_ended(session) and not @cluster.counts_copy(session.replica, 1)
  }

  claim if not (old self).is_current(session) { identical(self, old self) }
  claim every other: Text {
    other == session.replica or @cluster.remembers(other, old @cluster)
  }

  claim if succeeds and (old self).is_current(session) {
    @is_current(session) and every position: Position {
      @cluster.counts_copy(session.replica, position)
        == (position <= through or (old @cluster).counts_copy(session.replica, position))
    }
  }

  claim @cluster.reported_through
    == if succeeds and (old self).is_current(session) {
      max(old @cluster.reported_through, through)
    } else {
      old @cluster.reported_through
    }

  if not @cluster.is_current(session) { return }

  // The replica has some other log, so none of its reports is about this one's writes.
  if through > @last() {
    @disconnect(session)
    fail NotAppended { position: through, last: @last() }
  }

  @cluster.record_report(session, through)
}

// Starts a move to another group, whose members may now connect. Until it ends, a requirement has
// to be met in both groups. If your protocol logs the change, append that entry straight after this
// call, and the change won't finish until a majority of both groups have it.
//
// If the whole recovered log is known to be safe, the marker gives up what the new group is too
// small for, even if the change is later canceled.
pub fn Gate.begin_change(edit self, take incoming: Group) fails BadChange {
  claim succeeds
    == (@stop_reason is none and old @cluster.change is none and every position: Position {
      if (old @ledger).waiting_for(position) is some(requirement) {
        (old incoming).can_meet(requirement) or @is_spare_marker(position)
      }
    })

  claim if fails { identical(self, old self) }
  claim if succeeds {
    identical(@cluster.group, old @cluster.group)
      and @cluster.change is some(change)
      and identical(change.incoming, old incoming)
      and not change.is_resumed
      and every position: Position {
        if @ledger.waiting_for(position) is some(requirement) {
          @ledger.owes(requirement, position)
        }
      }
  }

  // That marker gives up just what the new group is too small for, and no other write gives up any.
  claim every position: Position {
    if succeeds and (old @ledger).waiting_for(position) is some(asked) {
      @ledger.waiting_for(position)
        == if @is_spare_marker(position) { (old incoming).nearest(asked) } else { asked }
    }
  }

  if @is_changing() { fail :already_changing }
  if @stop_reason is not none { fail :stopped }

  // A write that didn't fit would never be safe, and would hold up whatever saw it.
  if not @ledger.fits(incoming) { fail :strands_a_write }

  @ledger.cut_down_spare_marker(incoming)
  @start_change(incoming, is_resumed: false)
}

fn Gate.start_change(edit self, take incoming: Group, is_resumed: Bool) {
  proved require @ledger.is_within(incoming)
  proved require not is_resumed or @is_marker(@ledger.last)

  @ledger.begin_handover()
  @records.begin_change()
  @cluster.begin_change(Change { incoming, is_resumed })
}

fn Gate.end_change(edit self, take remaining: Group) {
  proved require @ledger.is_within(remaining)

  @records.end_change()
  @cluster.end_change(remaining)
}

pub fn Gate.is_changing(self) -> Bool { @cluster.change is not none }

// Whether the old group can be let go. A majority of each group needs the writes from before the
// change and the first one since, and the new group needs the copies that callers were promised.
pub fn Gate.can_finish_change(self) -> Bool {
  // Replicas that have caught up are never kept waiting.
  claim if @stop_reason is none
      and @cluster.change is some(change)
      and @cluster.is_met(majority, @records.beginning.write else @ledger.last)
      and change.incoming.is_caught_up(@ledger.last, @cluster.progress) {
    result
  }

  change = @cluster.change else return false

  // Another leader may have cut the logs short or canceled the change, so reports prove nothing.
  if @stop_reason is not none { return false }

  // The first write since it began may be its record. Old replicas that lack that could elect a
  // leader by themselves, and lose what the new group goes on to save.
  @cluster.meets(majority, @records.beginning.write else @last())
    and @ledger.is_handed_over(change.incoming, @cluster.progress)
}

// Leaves only the new group. Don't shut the old replicas down until this has succeeded and your
// record of that is safe, since a restart before then would need them.
pub fn Gate.finish_change(edit self) fails BadChange {
  claim succeeds == (old self).can_finish_change()
  claim if fails { identical(self, old self) }
  claim if succeeds {
    @stop_reason is none
      and old @cluster.change is some(ended)
      and (old @cluster).is_met(majority, old @records.beginning.write else @ledger.last)
      and identical(@cluster.group, ended.incoming)
      and @cluster.change is none
      and @cluster.forgets_only_leavers(old @cluster)
  }

  // Nothing that a caller was promised is left behind on the old replicas. A group that's too small
  // for a promise has as much of it as it can.
  claim every requirement: Requirement {
    every position: Position {
      if succeeds and @ledger.owes(requirement, position) {
        @cluster.group.is_met(@cluster.group.nearest(requirement), position, old @cluster.progress)
      }
    }
  }

  change = @cluster.change else fail :not_changing
  if @stop_reason is not none { fail :stopped }
  if not @can_finish_change() { fail :not_caught_up }
  @end_change(change.incoming)
}

// Goes back to the old group, as when the new replicas have failed. An earlier gate may have
// finished a resumed change, and answered callers on the new group alone. So that kind can't be
// canceled until `release` has found the marker safe, which gives the old group those writes.
// If your protocol logs the change, append the entry that ends it straight after this call.
pub fn Gate.cancel_change(edit self) fails BadChange {
  claim succeeds
    == (@stop_reason is none
      and old @cluster.change is some(change)
      and (not change.is_resumed
        or (@ledger.marker is some(marker) and (old @ledger).is_safe(marker))))
  claim if succeeds { @has_gone_back(old self) } else { identical(self, old self) }

  change = @cluster.change else fail :not_changing
  if @stop_reason is not none { fail :stopped }
  if change.is_resumed and @ledger.is_marker_waiting() { fail :not_caught_up }
  @end_change(@cluster.group)
}

// Cancels a change without waiting for the marker, for an operator whose new replicas are gone for
// good. If an earlier gate finished the change, this can lose writes that callers were told are
// saved (see README.md).
pub fn Gate.cancel_change_risking_data_loss(edit self) fails BadChange {
  claim succeeds == (@stop_reason is none and old @cluster.change is not none)
  claim if succeeds { @has_gone_back(old self) } else { identical(self, old self) }

  if not @is_changing() { fail :not_changing }
  if @stop_reason is not none { fail :stopped }
  @end_change(@cluster.group)
}

// Returns every reply that can leave: safe writes, then safe reads, then those that are out of
// time. A reply can overtake an earlier one that's waiting for something else.
pub fn Gate.release(edit self, now: MonotonicTime) -> List<Release<Caller, Answer>> {
  // No reply is lost, repeated or mixed up with another.
  claim is_handed_back(old @held.replies, @held.replies, result)

  // An answer leaves only if it may be shown. Any other outcome means that it's late, or the gate
  // stopped.
  claim every release in result {
    match release.outcome {
      :safe(_) => @stop_reason is none and @is_safe(release.ticket)
      :unknown(reason) => if @stop_reason is some(cause) {
        reason == cause
      } else {
        reason == :timed_out
          and not @is_safe(release.ticket)
          and (old @held.replies).get(release.ticket) is some(reply)
          and reply.deadline <= now
      }
    }
  }

  // Nobody learns of a write that could still be lost, even by way of one that was built on it.
  claim every release in result {
    every write: Position {
      if release.outcome is :safe(_) and @saw(release.ticket).includes(write) {
        @ledger.is_safe(write) and @is_safe(Ticket { position: write })
      }
    }
  }

  // Nothing is held for longer than it has to be.
  claim every ticket, reply in @held.replies {
    @stop_reason is none and not @is_safe(ticket) and now < reply.deadline
  }

  claim every position: Position {
    if @stop_reason is none and @ledger.waiting_for(position) is some(requirement) {
      not @cluster.is_met(requirement, position)
    }
  }

  // Nothing is kept about what a write saw once all the writes up to it are safe.
  claim every ticket, _ in @dependencies.waits {
    @stop_reason is not none or ticket.position > @safe_through()
  }

  // Another leader may be cutting the logs short, so copies that were reported prove nothing.
  if @stop_reason is some(reason) { return @give_up(MonotonicTime.distant_future(), reason) }

  newly_safe = @ledger.advance(@cluster)
  prove every position: Position {
    if (old @ledger).is_safe(position) { @ledger.is_safe(position) }
  }

  ready = @dependencies.advance(newly_safe, @ledger)
  proof dependencies.prefix_is_settled(@dependencies.history, @ledger, @ledger.safe_through())
  var releases = @held.release_safe(ready.writes, @ledger.safe_through(), ready.reads)
  prove every release in releases { @is_safe(release.ticket) }
  prove every ticket, _ in @held.replies { not @is_safe(ticket) } by {
    if ticket.is_read() and not @dependencies.waits.has(ticket) {
      prove @saw(ticket).includes(@ledger.safe_through() + 1)
      prove not @dependencies.history.is_settled(@ledger.safe_through() + 1, @ledger)
    }
  }

  releases.append(@give_up(now, :timed_out))
  releases
}

fn Gate.give_up(edit self, time: MonotonicTime, reason: Reason) -> List<Release<Caller, Answer>> {
  claim is_handed_back(old @held.replies, @held.replies, result)
  claim every release in result { held.is_late(release, old @held.replies, time, reason) }
  claim every _, reply in @held.replies { time < reply.deadline }
  claim identical(self, Gate { ..old self, held: @held, dependencies: @dependencies })
  claim identical(@dependencies.history, old @dependencies.history)
  claim every ticket, _ in @dependencies.waits { (old @dependencies.waits).has(ticket) }

  releases = @held.give_up(time, reason)
  for at, release in releases {
    invariant identical(@dependencies.history, old @dependencies.history)
    invariant every ticket: Ticket {
      identical(
        @dependencies.waits.get(ticket),
        if ticket.is_read() and releases[..at].any(done => done.ticket == ticket) {
          none
        } else {
          (old @dependencies.waits).get(ticket)
        },
      )
    }

    @dependencies.forget(release.ticket)
  }

  releases
}

// Once `start_flush` and `release` have been called, this is when to call them again if nothing
// else happens first.
pub fn Gate.next_wake(self) -> MonotonicTime {
  claim every _, reply in @held.replies { @stop_reason is not none or result <= reply.deadline }
  claim every now: MonotonicTime {
    if @stop_reason is none and @batcher.is_due(now) { result <= now }
  }

  // It never wakes its owner for nothing.
  claim if @stop_reason is not none { result == MonotonicTime.distant_future() }
  claim result == MonotonicTime.distant_future()
    or @batcher.is_due(result)
    or any _, reply in @held.replies { reply.deadline == result }

  if @stop_reason is not none { return MonotonicTime.distant_future() }

  flush = @batcher.due() else MonotonicTime.distant_future()
  if @held.first_deadline() is some(deadline) { min(flush, deadline) } else { flush }
}

// Whether a reply may leave with the outcome `:safe`. That needs every write that it saw to be
// safe, directly or through other writes, and a write's reply needs that write too.
pub spec fn Gate.is_safe(self, ticket: Ticket) -> Bool {
  @dependencies.history.may_show(ticket, @ledger)
}

pub spec fn Gate.saw(self, ticket: Ticket) -> Seen { @dependencies.history.saw(ticket) }

// Whether the ticket's write is in the log, or its read's number has been used.
pub spec fn Gate.has_given(self, ticket: Ticket) -> Bool {
  if ticket.is_read() {
    ticket.read_number <= @reads_taken
  } else {
    ticket.position <= @ledger.last
  }
}

pub spec fn Gate.is_marker(self, position: Int) -> Bool {
  @ledger.marker is some(marker) and position == marker
}

// It's the marker of a log that's all known to be safe.
pub spec fn Gate.is_spare_marker(self, position: Int) -> Bool { @ledger.is_spare_marker(position) }

// The latest write is queued, no replica has reported it, and nothing rests on it.
pub spec fn Gate.can_take_back(self) -> Bool {
  may_be_a_record = @records.end.write == @ledger.last
    or (@cluster.change is some(change)
      and not change.is_resumed
      and @records.beginning.write == @ledger.last)
  is_seen = any ticket, _ in @held.replies { ticket.is_read() and ticket.position == @ledger.last }

  @batcher.unflushed().size > 0
    and not @is_marker(@ledger.last)
    and @cluster.reported_through < @ledger.last
    and (@stop_reason is not none or not (may_be_a_record or is_seen))
}

// Only the old group is left, and it has the sessions and copies that it had.
pub spec fn Gate.has_gone_back(self, before: Gate<Caller, Answer>) -> Bool {
  identical(@cluster.group, before.cluster.group)
    and @cluster.change is none
    and @cluster.forgets_only_leavers(before.cluster)
}

// The gate has just this term, group and policy. It's running, its disk is free, it has ended no
// change, and it counts no copies and holds no replies.
pub spec fn Gate.starts_afresh(
  self,
  term: Int,
  local: Str,
  members: Group,
  policy: FlushPolicy,
) -> Bool {
  @stop_reason is none
    and @batcher.policy == policy
    and @batcher.term == term
    and @batcher.running is none
    and @cluster.term == term
    and @cluster.local == local
    and identical(@cluster.group, members)
    and @cluster.progress.size == 0
    and @cluster.reported_through == 0
    and @records.end == Record {}
    and @held.replies.size == 0
}

// A law, which nothing calls: a restart shows no write too soon. Resume any gate's log with its own
// groups. Copies that are enough for the marker are enough for each write that it was waiting for.
internal fn restarted(
  before: Gate<Int, Int>,
  local: Str,
  takeover: Takeover,
  now: MonotonicTime,
) -> Gate<Int, Int> fails Refusal {
  proved require identical(takeover.incoming, before.cluster.change?.incoming)

  claim every position in 1..=takeover.last {
    every later: Cluster {
      if succeeds
          and before.ledger.waiting_for(position) is some(asked)
          and takeover.requirement.covers(asked)
          and result.ledger.waiting_for(takeover.last + 1) is some(marker)
          and later.is_met(marker, takeover.last + 1) {
        later.is_met(asked, position)
      }
    }
  }

  Gate.resume(local, before.cluster.group, takeover, now)
}
