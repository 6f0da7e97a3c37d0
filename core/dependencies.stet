// Knows which answers are still waiting for the writes that they saw.
//
// A write is settled once it's safe, and each write that it saw is settled. An answer waits for one
// thing at a time, and isn't looked at again until that's settled. So the work for an answer is
// bounded by what it named, however many others are waiting and however long their chains are.

must only panic explicitly

import sorted { SortedMap }
import ./group { Position }
import ./held { Ticket }
import ./ledger { Ledger }

// The writes that an answer rests on.
pub data Seen {
  through: Position = 0,        // Every write up to here.
  writes: List<Position> = [],  // And these, in any order. A 0 stands for no write.
}

pub fn Seen.latest(self) -> Position { max(@through, @writes.max() else 0) }

// A single write, or every write up to a position.
data Blocker { is_single: Bool, position: Position }

Blocker is Ordered

// What an answer is waiting for now, and the single writes that it may yet have to wait for.
pub type Wait { blocker: Blocker, writes: List<Position> }

// The writes that have just been settled, and the reads whose writes all are.
pub data Ready { writes: List<Position>, reads: List<Ticket> }

pub type Dependencies {
  // A write is here until all that it saw is settled, whether or not it has a reply.
  pub readonly waits: Map<Ticket, Wait> = Map(),
  by_blocker: SortedMap<(Blocker, Ticket), ()> = SortedMap.new(),
}

pub fn Dependencies.new() -> Dependencies { Dependencies {} }

// Records what an answer saw.
pub fn Dependencies.add(edit self, ticket: Ticket, take seen: Seen, ledger: Ledger) {
  // The latest is waited for first, since the others are usually safe by the time that it is.
  seen.writes.sort()

  prefix = Blocker { is_single: false, position: seen.through }
  if seen.through > ledger.safe_through() {
    @put(ticket, Wait { blocker: prefix, writes: seen.writes })
  } else if @next_wait(seen.writes, ledger) is some(wait) {
    @put(ticket, wait)
  } else if ticket.is_read() {
    // It has nothing to wait for, and this is how the next `advance` finds it.
    @put(ticket, Wait { blocker: prefix, writes: [] })
  }
}

// Returns what has nothing left to wait for, now that these writes are safe.
pub fn Dependencies.advance(edit self, take newly_safe: List<Position>, ledger: Ledger) -> Ready {
  var ready = Ready { writes: newly_safe, reads: [] }
  if @waits.is_empty() { return ready }

  ready.writes.retain(write => not @waits.has(Ticket { position: write }))
  never_waited = ready.writes.size
  while @by_blocker.first()?.key is some((blocker, ticket))
      and not blocker.is_single
      and blocker.position <= ledger.safe_through() {
    @move_on(ticket, ledger, edit ready)
  }

  // The list grows as each write frees those that were built on it.
  var done = 0
  while ready.writes.get(done) is some(write) {
    if @first_blocked_by(write) is some(ticket) {
      @move_on(ticket, ledger, edit ready)
    } else {
      done += 1
    }
  }

  // The ledger lists the writes of each requirement in order, and those that waited mustn't upset
  // that.
  if ready.writes.size > never_waited { ready.writes.sort() }
  ready.reads.sort()
  ready
}

// Drops a read that has left without its answer. A write goes on waiting, for the sake of whatever
// sees it.
pub fn Dependencies.forget(edit self, ticket: Ticket) {
  if ticket.is_read() { _ = @remove(ticket) }
}

// Has an answer whose blocker is out of the way wait for its next one, if it has another.
fn Dependencies.move_on(edit self, ticket: Ticket, ledger: Ledger, edit ready: Ready) {
  ended = @remove(ticket) else panic("every blocker has a wait")
  if @next_wait(ended.writes, ledger) is some(wait) {
    @put(ticket, wait)
  } else if ticket.is_read() {
    ready.reads.push(ticket)
  } else if ledger.has_found_safe(ticket.position) {
    ready.writes.push(ticket.position)
  }
}

fn Dependencies.next_wait(self, take writes: List<Position>, ledger: Ledger) -> Wait? {
  while writes.last() is some(write) {
    if not ledger.has_found_safe(write) or @waits.has(Ticket { position: write }) {
      // The recovered writes become safe all at once, and the ledger doesn't list them.
      return Wait {
        blocker: Blocker { is_single: write > ledger.recovered, position: write },
        writes,
      }
    }

    _ = writes.pop()
  }

  none
}

fn Dependencies.first_blocked_by(self, write: Position) -> Ticket? {
  blocker = Blocker { is_single: true, position: write }

  // An answer's ticket is never earlier than a write that it saw.
  entry = try @by_blocker.iter().at_least((blocker, Ticket { position: write })).first()
  if entry.key.0 == blocker { entry.key.1 } else { none }
}

fn Dependencies.put(edit self, ticket: Ticket, take wait: Wait) {
  _ = @by_blocker.put((wait.blocker, ticket), ())
  @waits[ticket] = wait
}

fn Dependencies.remove(edit self, ticket: Ticket) -> Wait? {
  wait = try @waits.swap_remove(ticket)
  _ = @by_blocker.remove((wait.blocker, ticket))
  wait
}

pub spec fn Seen.is_within(self, last: Int) -> Bool {
  @through <= last and every write in @writes { write <= last }
}
