// The replies that haven't left yet.

must only panic explicitly

import sorted { SortedMap }
import ./group { Position }

// Whom to answer, what to tell them once it's safe, and when to give up.
pub data Reply<Caller: Owned, Answer: Owned> {
  caller: Caller,
  answer: Answer,
  deadline: MonotonicTime = MonotonicTime.distant_future(),
}

// Names a reply. A write's has the write's position and the number 0. Reads are numbered from 1,
// and have the position of the last write that they saw.
pub data Ticket { position: Position, read_number: Int = 0 }

pub Ticket is Ordered

pub fn Ticket.is_read(self) -> Bool { @read_number != 0 }

pub type Reason = timed_out | flush_failed | stopped

// Only a safe outcome has the answer, so there's no way to send one that isn't. An unknown outcome
// isn't a failure, since the write may be saved already, or later.
pub type Outcome<Answer: Owned> = safe(Answer) | unknown(Reason)

pub data Release<Caller: Owned, Answer: Owned> {
  caller: Caller,
  ticket: Ticket,
  outcome: Outcome<Answer>,
}

pub type Held<Caller: Owned, Answer: Owned> {
  pub readonly replies: Map<Ticket, Reply<Caller, Answer>> = Map(),
  by_deadline: SortedMap<(MonotonicTime, Ticket), ()> = SortedMap.new(),
  reads: SortedMap<Ticket, ()> = SortedMap.new(),
}
  // The two indexes agree with the replies.
  claim @by_deadline.is_valid() and @reads.is_valid()
  claim every ticket, reply in @replies { @by_deadline.has((reply.deadline, ticket)) }
  claim every entry in @by_deadline.entries() {
    @replies.get(entry.key.1) is some(reply) and reply.deadline == entry.key.0
  }
  claim every ticket, _ in @replies {
    if ticket.is_read() { @reads.has(ticket) }
  }
  claim every entry in @reads.entries() { entry.key.is_read() and @replies.has(entry.key) }

pub fn Held.new() -> Held<Caller, Answer> { Held {} }

pub fn Held.put(edit self, ticket: Ticket, take reply: Reply<Caller, Answer>) {
  proved require not @replies.has(ticket)

  claim identical(@replies.get(ticket), some(old reply))
  claim every other: Ticket {
    other == ticket or identical(@replies.get(other), (old @replies).get(other))
  }

  _ = @by_deadline.put((reply.deadline, ticket), ())
  if ticket.is_read() { _ = @reads.put(ticket, ()) }
  @replies[ticket] = reply
}

pub fn Held.remove(edit self, ticket: Ticket) -> Reply<Caller, Answer>? {
  claim identical(result, (old @replies).get(ticket)) and not @replies.has(ticket)
  claim every other: Ticket {
    other == ticket or identical(@replies.get(other), (old @replies).get(other))
  }

  claim @replies.size == old @replies.size - Int(result is not none)

  reply = try @replies.swap_remove(ticket)
  _ = @by_deadline.remove((reply.deadline, ticket))
  if ticket.is_read() { _ = @reads.remove(ticket) }
  reply
}

pub fn Held.first_deadline(self) -> MonotonicTime? {
  claim every _, reply in @replies { result is some(first) and first <= reply.deadline }
  claim if result is some(first) {
    any _, reply in @replies { reply.deadline == first }
  }

  (try @by_deadline.first()).key.0
}

// The latest write that any held read saw, or 0.
pub fn Held.latest_read(self) -> Position {
  claim every ticket, _ in @replies { not ticket.is_read() or ticket.position <= result }
  claim result == 0 or any ticket, _ in @replies { ticket.is_read() and ticket.position == result }

  @reads.last()?.key.position else 0
}

// Releases the replies of these writes, then the reads that saw nothing after `through`, and then
// any of `reads` that are left.
pub fn Held.release_safe(
  edit self,
  writes: [Position],
  through: Position,
  reads: [Ticket],
) -> List<Release<Caller, Answer>> {
  claim is_handed_back(old @replies, @replies, result)
  claim every release in result {
    release.outcome is :safe(_) and is_covered(release.ticket, writes, through, reads)
  }

  claim every ticket, _ in @replies { not is_covered(ticket, writes, through, reads) }
  claim terminates

  var releases = List<Release<Caller, Answer>>()
  for at, position in writes {
    invariant every done in writes[..at] { not @replies.has(Ticket { position: done }) }

    ticket = Ticket { position }
    reply = @remove(ticket) else continue
    releases.push(Release { caller: reply.caller, ticket, outcome: :safe(reply.answer) })
  }

  while @reads.first()?.key is some(ticket) and ticket.position <= through {
    decreases @replies.size

    invariant every done in writes { not @replies.has(Ticket { position: done }) }

    reply = @remove(ticket) else panic("every read has a reply")
    releases.push(Release { caller: reply.caller, ticket, outcome: :safe(reply.answer) })
  }

  for at, ticket in reads {
    invariant every other, _ in @replies { not is_covered(other, writes, through, reads[..at]) }

    reply = @remove(ticket) else continue
    releases.push(Release { caller: reply.caller, ticket, outcome: :safe(reply.answer) })
  }

  releases
}

// Gives an unknown outcome to each reply whose deadline is no later than `time`.
pub fn Held.give_up(
  edit self,
  time: MonotonicTime,
  reason: Reason,
) -> List<Release<Caller, Answer>> {
  claim is_handed_back(old @replies, @replies, result)
  claim every release in result { is_late(release, old @replies, time, reason) }
  claim every _, reply in @replies { time < reply.deadline }
  claim terminates

  var releases = List<Release<Caller, Answer>>()
  while @by_deadline.first()?.key is some((deadline, ticket)) and deadline <= time {
    decreases @replies.size

    reply = @remove(ticket) else panic("every deadline has a reply")
    releases.push(Release { caller: reply.caller, ticket, outcome: :unknown(reason) })
  }

  releases
}

// Each reply was either kept as it was, or released once, to its own caller and with no answer but
// its own.
pub spec fn is_handed_back<Caller: Owned, Answer: Owned>(
  before: Map<Ticket, Reply<Caller, Answer>>,
  after: Map<Ticket, Reply<Caller, Answer>>,
  releases: [Release<Caller, Answer>],
) -> Bool {
  (every release in releases {
    before.get(release.ticket) is some(reply)
      and not after.has(release.ticket)
      and identical(release.caller, reply.caller)
      and if release.outcome is :safe(answer) { identical(answer, reply.answer) }
  })
    and (every i in 0..releases.size {
      every j in 0..i { releases[i].ticket != releases[j].ticket }
    })
    and every ticket: Ticket {
      identical(after.get(ticket), before.get(ticket))
        or releases.any(release => release.ticket == ticket)
    }
}

pub spec fn is_covered(
  ticket: Ticket,
  writes: [Position],
  through: Position,
  reads: [Ticket],
) -> Bool {
  reads.has(ticket)
    or if ticket.is_read() { ticket.position <= through } else { writes.has(ticket.position) }
}

pub spec fn is_late<Caller: Owned, Answer: Owned>(
  release: Release<Caller, Answer>,
  replies: Map<Ticket, Reply<Caller, Answer>>,
  time: MonotonicTime,
  reason: Reason,
) -> Bool {
  release.outcome is :unknown(given)
    and given == reason
    and replies.get(release.ticket) is some(reply)
    and reply.deadline <= time
}
