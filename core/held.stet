// The replies that haven't left yet.

must only panic explicitly

import sorted { SortedMap }
import ./group { Position }

// Whom to answer, what to tell them once it's safe, and when to give up.
pub data Reply<Caller: Owned, Answer: Owned> {
  caller: Caller,
  answer: Answer,
  deadline: MonotonicTime = MonotonicTime.distant_future(),
}

// Names a reply. A write's has the write's position and the number 0. Reads are numbered from 1,
// and have the position of the last write that they saw.
pub data Ticket { position: Position, read_number: Int = 0 }

pub Ticket is Ordered

pub fn Ticket.is_read(self) -> Bool { @read_number != 0 }

pub type Held<Caller: Owned, Answer: Owned> {
  pub readonly replies: Map<Ticket, Reply<Caller, Answer>> = Map(),
  by_deadline: SortedMap<(MonotonicTime, Ticket), ()> = SortedMap.new(),
  reads: SortedMap<Ticket, ()> = SortedMap.new(),
}

pub fn Held.new() -> Held<Caller, Answer> { Held {} }

pub fn Held.put(edit self, ticket: Ticket, take reply: Reply<Caller, Answer>) {
  _ = @by_deadline.put((reply.deadline, ticket), ())
  if ticket.is_read() { _ = @reads.put(ticket, ()) }
  @replies[ticket] = reply
}

pub fn Held.remove(edit self, ticket: Ticket) -> Reply<Caller, Answer>? {
  reply = try @replies.swap_remove(ticket)
  _ = @by_deadline.remove((reply.deadline, ticket))
  if ticket.is_read() { _ = @reads.remove(ticket) }
  reply
}

// The earliest deadline, and whose it is.
pub fn Held.first_to_expire(self) -> (MonotonicTime, Ticket)? { @by_deadline.first()?.key }

// The read that saw the fewest writes.
pub fn Held.first_read(self) -> Ticket? { @reads.first()?.key }
