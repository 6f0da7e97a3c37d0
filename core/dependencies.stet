// Knows which answers are still waiting for the writes that they saw.
//
// Each waits for one thing at a time, and isn't looked at again until that's safe. So the work for
// an answer is bounded by what it named, however many others are waiting.

must only panic explicitly

import sorted { SortedMap }
import ./group { Position }
import ./held { Ticket }
import ./ledger { Ledger }

// The writes that an answer rests on.
pub data Seen {
  through: Position = 0,        // Every write up to here.
  writes: List<Position> = [],  // And these, in any order. A 0 stands for no write.
}

pub fn Seen.latest(self) -> Position { max(@through, @writes.max() else 0) }

// A single write, or every write up to a position.
data Blocker { is_single: Bool, position: Position }

Blocker is Ordered

// What an answer is waiting for now, and the single writes that it may yet have to wait for.
pub type Wait { blocker: Blocker, writes: List<Position> }

pub type Dependencies {
  pub readonly waits: Map<Ticket, Wait> = Map(),
  by_blocker: SortedMap<(Blocker, Ticket), ()> = SortedMap.new(),
}

pub fn Dependencies.new() -> Dependencies { Dependencies {} }

// Records what an answer saw.
pub fn Dependencies.add(edit self, ticket: Ticket, take seen: Seen, ledger: Ledger) {
  // The latest is waited for first, since the others are usually safe by the time that it is.
  seen.writes.sort()

  prefix = Blocker { is_single: false, position: seen.through }
  if seen.through > ledger.safe_through() {
    @put(ticket, Wait { blocker: prefix, writes: seen.writes })
  } else if @next_wait(seen.writes, ledger) is some(wait) {
    @put(ticket, wait)
  } else {
    // It has nothing to wait for, and this is how the next `advance` finds it.
    @put(ticket, Wait { blocker: prefix, writes: [] })
  }
}

// Returns the reads that have nothing left to wait for, now that these writes are safe.
pub fn Dependencies.advance(edit self, newly_safe: [Position], ledger: Ledger) -> List<Ticket> {
  var reads = List<Ticket>()
  if @waits.is_empty() { return reads }

  while @by_blocker.first()?.key is some((blocker, ticket))
      and not blocker.is_single
      and blocker.position <= ledger.safe_through() {
    @move_on(ticket, ledger, edit reads)
  }

  for write in newly_safe {
    while @first_blocked_by(write) is some(ticket) { @move_on(ticket, ledger, edit reads) }
  }

  reads.sort()
  reads
}

// Drops a read that has left without its answer.
pub fn Dependencies.forget(edit self, ticket: Ticket) { _ = @remove(ticket) }

// Has an answer whose blocker is out of the way wait for its next one, or else lists it as ready.
fn Dependencies.move_on(edit self, ticket: Ticket, ledger: Ledger, edit reads: List<Ticket>) {
  ended = @remove(ticket) else panic("every blocker has a wait")
  if @next_wait(ended.writes, ledger) is some(wait) {
    @put(ticket, wait)
  } else {
    reads.push(ticket)
  }
}

fn Dependencies.next_wait(self, take writes: List<Position>, ledger: Ledger) -> Wait? {
  while writes.last() is some(write) {
    if not ledger.has_found_safe(write) {
      // The recovered writes become safe all at once, and the ledger doesn't list them.
      return Wait {
        blocker: Blocker { is_single: write > ledger.recovered, position: write },
        writes,
      }
    }

    _ = writes.pop()
  }

  none
}

fn Dependencies.first_blocked_by(self, write: Position) -> Ticket? {
  blocker = Blocker { is_single: true, position: write }

  // An answer's ticket is never earlier than a write that it saw.
  entry = try @by_blocker.iter().at_least((blocker, Ticket { position: write })).first()
  if entry.key.0 == blocker { entry.key.1 } else { none }
}

fn Dependencies.put(edit self, ticket: Ticket, take wait: Wait) {
  _ = @by_blocker.put((wait.blocker, ticket), ())
  @waits[ticket] = wait
}

fn Dependencies.remove(edit self, ticket: Ticket) -> Wait? {
  wait = try @waits.swap_remove(ticket)
  _ = @by_blocker.remove((wait.blocker, ticket))
  wait
}
