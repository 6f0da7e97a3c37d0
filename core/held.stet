// The replies that haven't left yet.

must only panic explicitly

import sorted { SortedMap }
import ./group { Position }

// Whom to answer, what to tell them once it's safe, and when to give up.
pub data Reply<Caller: Owned, Answer: Owned> {
  caller: Caller,
  answer: Answer,
  deadline: MonotonicTime = MonotonicTime.distant_future(),
}

// Names a reply, by the position of its write.
pub data Ticket { position: Position }

pub Ticket is Ordered

pub type Held<Caller: Owned, Answer: Owned> {
  pub readonly replies: Map<Ticket, Reply<Caller, Answer>> = Map(),
  by_deadline: SortedMap<(MonotonicTime, Ticket), ()> = SortedMap.new(),
}

pub fn Held.new() -> Held<Caller, Answer> { Held {} }

pub fn Held.put(edit self, ticket: Ticket, take reply: Reply<Caller, Answer>) {
  _ = @by_deadline.put((reply.deadline, ticket), ())
  @replies[ticket] = reply
}

pub fn Held.remove(edit self, ticket: Ticket) -> Reply<Caller, Answer>? {
  reply = try @replies.swap_remove(ticket)
  _ = @by_deadline.remove((reply.deadline, ticket))
  reply
}

// The earliest deadline, and whose it is.
pub fn Held.first_to_expire(self) -> (MonotonicTime, Ticket)? { @by_deadline.first()?.key }
