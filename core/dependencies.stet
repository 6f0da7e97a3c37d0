// Knows which answers are still waiting for the writes that they saw.
//
// An answer waits for one thing at a time, and isn't looked at again until that's settled. So the
// work for an answer is bounded by what it named, however many others are waiting and however long
// their chains are. The top of durable.stet says what "safe", "settled" and "clear" mean.

must only panic explicitly

import sorted { SortedMap }
import ./group { Position }
import ./held { Ticket }
import ./ledger { Ledger }

// The writes that an answer rests on.
pub data Seen {
  through: Position = 0,        // Every write up to here.
  writes: List<Position> = [],  // And these, in any order. A 0 stands for no write.
}

pub fn Seen.latest(self) -> Position {
  claim @is_within(result) and (result == 0 or @includes(result))

  max(@through, @writes.max() else 0)
}

// A single write, or every write up to a position.
data Blocker { is_single: Bool, position: Position }

Blocker is Ordered

// What an answer is waiting for now, and the single writes that it may yet have to wait for.
pub type Wait { blocker: Blocker, writes: List<Position> }

// The writes that have just been settled, and the reads whose writes all are.
pub data Ready { writes: List<Position>, reads: List<Ticket> }

pub type Dependencies {
  // A write is here until all that it saw is settled, whether or not it has a reply. A read from
  // `hold_read_of` is here until it leaves.
  pub readonly waits: Map<Ticket, Wait> = Map(),
  by_blocker: SortedMap<(Blocker, Ticket), ()> = SortedMap.new(),
  pub readonly history: ProofOnly<History> = proof_only(History {}),
}
  // The index agrees with the waits.
  claim @by_blocker.is_valid()
  claim every ticket, wait in @waits { @by_blocker.has((wait.blocker, ticket)) }
  claim every entry in @by_blocker.entries() {
    @waits.get(entry.key.1) is some(wait) and wait.blocker == entry.key.0
  }

pub fn Dependencies.new() -> Dependencies { Dependencies {} }

// Records what an answer saw.
pub fn Dependencies.add(edit self, ticket: Ticket, take seen: Seen, ledger: Ledger) {
  proved require @agrees_with(ledger, []) and not @history.told.has(ticket)
  proved require ticket.position <= ledger.last and seen.is_before(ticket)
  proved require ticket.is_read() or not ledger.is_safe(ticket.position)
  proved require ticket.is_read() or ticket.position > ledger.recovered

  claim @agrees_with(ledger, [])
  claim identical(@history.told, (old @history).told.with_entry(ticket, old seen))
  claim if ticket.is_read() { @waits.has(ticket) }
  claim every other: Ticket {
    other == ticket or @waits.has(other) == (old @waits).has(other)
  }

  @history = proof_only(History { told: @history.told.with_entry(ticket, seen) })

  // The latest is waited for first, since the others are usually safe by the time that it is.
  seen.writes.sort()

  prefix = Blocker { is_single: false, position: seen.through }
  if seen.through > ledger.safe_through() {
    @put(ticket, Wait { blocker: prefix, writes: seen.writes })
  } else if @next_wait(seen.writes, ledger) is some(wait) {
    @put(ticket, wait)
  } else if ticket.is_read() {
    // It has nothing to wait for, and this is how the next `advance` finds it.
    @put(ticket, Wait { blocker: prefix, writes: [] })
  }
}

// Returns what has nothing left to wait for, now that these writes are safe.
pub fn Dependencies.advance(edit self, take newly_safe: List<Position>, ledger: Ledger) -> Ready {
  proved require @agrees_with(ledger, newly_safe)
  proved require not ledger.is_safe(ledger.safe_through() + 1)
  proved require every write in newly_safe { write > 0 and ledger.is_safe(write) }

  claim @agrees_with(ledger, []) and identical(@history, old @history)

  // What's ready may be shown, and what's left may not.
  claim every write in result.writes { @history.is_settled(write, ledger) }
  claim every ticket in result.reads { ticket.is_read() and @history.may_show(ticket, ledger) }
  claim every ticket, _ in @waits { not @history.may_show(ticket, ledger) }

  claim @has_listed(result, old self, old newly_safe, ledger)

  var ready = Ready { writes: newly_safe, reads: [] }
  if @waits.is_empty() {
    proof all_settled_exactly(self, ledger)
    return ready
  }

  ready.writes.retain(write => not @waits.has(Ticket { position: write }))
  never_waited = ready.writes.size
  while @by_blocker.first()?.key is some((blocker, ticket))
      and not blocker.is_single
      and blocker.position <= ledger.safe_through() {
    invariant identical(@history, old @history) and @minds_as_much_as(old self, ledger)
    invariant @has_listed(ready, old self, old newly_safe, ledger)
    invariant @waits_rightly(ledger, ready.writes)

    @move_on(ticket, ledger, edit ready)
  }

  // The list grows as each write frees those that were built on it.
  var done = 0
  while ready.writes.get(done) is some(write) {
    invariant 0 <= done <= ready.writes.size
    invariant identical(@history, old @history) and @minds_as_much_as(old self, ledger)
    invariant @has_listed(ready, old self, old newly_safe, ledger)
    invariant @waits_rightly(ledger, ready.writes[done..])
    invariant @is_past_prefixes(ledger)

    if @first_blocked_by(write) is some(ticket) {
      spec news = ready.writes[done..]
      spec before = self
      @move_on(ticket, ledger, edit ready)

      // What was news still is.
      prove every other in news { ready.writes[done..].has(other) }

      // A write that has just become clear is news too.
      prove ticket.is_read()
        or not @is_clear(ticket.position, ledger)
        or ready.writes[done..].has(ticket.position)

      // No other write has become clear.
      prove every other: Position {
        if @is_clear(other, ledger) {
          before.is_clear(other, ledger) or ready.writes[done..].has(other)
        }
      }
    } else {
      // Only this write stops being news, and nothing is waiting for it.
      prove every other in ready.writes[done..] {
        other == write or ready.writes[done + 1..].has(other)
      }

      done += 1
    }
  }

  // The ledger lists the writes of each requirement in order, and those that waited mustn't upset
  // that.
  if ready.writes.size > never_waited { ready.writes.sort() }
  ready.reads.sort()
  proof all_settled_exactly(self, ledger)
  ready
}

// Drops a read that has left without its answer. A write goes on waiting, for the sake of whatever
// sees it.
pub fn Dependencies.forget(edit self, ticket: Ticket) {
  claim identical(@history, old @history)
  claim every other: Ticket {
    identical(
      @waits.get(other),
      if other == ticket and ticket.is_read() { none } else { (old @waits).get(other) },
    )
  }

  if ticket.is_read() { _ = @remove(ticket) }
}

// Drops what a write saw, once it has been taken back.
pub fn Dependencies.take_back(edit self, write: Position) {
  claim identical(@history.told, (old @history).told.without(Ticket { position: write }))
  claim every other: Ticket {
    identical(
      @waits.get(other),
      if other == Ticket { position: write } { none } else { (old @waits).get(other) },
    )
  }

  ticket = Ticket { position: write }
  @history = proof_only(History { told: @history.told.without(ticket) })
  _ = @remove(ticket)
}

// Has an answer whose blocker is out of the way wait for its next one, if it has another.
fn Dependencies.move_on(edit self, ticket: Ticket, ledger: Ledger, edit ready: Ready) {
  proved require @waits.get(ticket) is some(wait)
    and (wait.blocker.is_single or wait.blocker.position <= ledger.safe_through())
    and (ticket.is_read() or not wait.writes.has(ticket.position))

  claim identical(@history, old @history) and @minds_as_much_as(old self, ledger)
  claim every other: Ticket {
    other == ticket or identical(@waits.get(other), (old @waits).get(other))
  }

  claim if @waits.get(ticket) is some(wait) {
    (old @waits).get(ticket) is some(before) and @follows(wait, before.writes, ledger)
  }

  claim ready.reads
    == old ready.reads + if ticket.is_read() and not @waits.has(ticket) { [ticket] } else { [] }
  claim ready.writes
    == old ready.writes
      + if not ticket.is_read() and @is_clear(ticket.position, ledger) {
        [ticket.position]
      } else {
        []
      }

  ended = @remove(ticket) else panic("every blocker has a wait")
  if @next_wait(ended.writes, ledger) is some(wait) {
    @put(ticket, wait)
  } else if ticket.is_read() {
    ready.reads.push(ticket)
  } else if ledger.has_found_safe(ticket.position) {
    ready.writes.push(ticket.position)
  }
}

fn Dependencies.next_wait(self, take writes: List<Position>, ledger: Ledger) -> Wait? {
  claim every write in old writes {
    @is_clear(write, ledger) or (result is some(wait) and wait.writes.has(write))
  }

  claim if result is some(wait) { @follows(wait, old writes, ledger) }

  while writes.last() is some(write) {
    if not ledger.has_found_safe(write) or @waits.has(Ticket { position: write }) {
      // The recovered writes become safe all at once, and the ledger doesn't list them.
      return Wait {
        blocker: Blocker { is_single: write > ledger.recovered, position: write },
        writes,
      }
    }

    _ = writes.pop()
  }

  none
}

fn Dependencies.first_blocked_by(self, write: Position) -> Ticket? {
  claim if result is some(ticket) { @waits.get(ticket) is some(wait) and wait.blocker.is_single }
  claim every ticket, wait in @waits {
    if result is none and wait.blocker.is_single and ticket >= Ticket { position: write } {
      wait.blocker.position != write
    }
  }

  blocker = Blocker { is_single: true, position: write }

  // An answer's ticket is never earlier than a write that it saw.
  entry = try @by_blocker.iter().at_least((blocker, Ticket { position: write })).first()
  if entry.key.0 == blocker { entry.key.1 } else { none }
}

fn Dependencies.put(edit self, ticket: Ticket, take wait: Wait) {
  proved require not @waits.has(ticket)

  claim identical(@waits.get(ticket), some(old wait)) and identical(@history, old @history)
  claim every other: Ticket {
    other == ticket or identical(@waits.get(other), (old @waits).get(other))
  }

  _ = @by_blocker.put((wait.blocker, ticket), ())
  @waits[ticket] = wait
}

fn Dependencies.remove(edit self, ticket: Ticket) -> Wait? {
  claim identical(result, (old @waits).get(ticket)) and not @waits.has(ticket)
  claim identical(@history, old @history)
  claim every other: Ticket {
    other == ticket or identical(@waits.get(other), (old @waits).get(other))
  }

  wait = try @waits.swap_remove(ticket)
  _ = @by_blocker.remove((wait.blocker, ticket))
  wait
}

pub spec fn Seen.is_within(self, last: Int) -> Bool {
  @through <= last and every write in @writes { write <= last }
}

pub spec fn Seen.includes(self, write: Int) -> Bool {
  write > 0 and (write <= @through or any named in @writes { named == write })
}

// A read may have seen the write at its ticket's position, and a write only earlier ones.
pub spec fn Seen.is_before(self, ticket: Ticket) -> Bool {
  ticket.read_number >= 0
    and @is_within(if ticket.is_read() { ticket.position } else { ticket.position - 1 })
}

// All that the gate was ever told about what was seen. Only proofs keep it.
pub spec data History { told: SpecMap<Ticket, Seen> = SpecMap<Ticket, Seen>() }

// A read that didn't say saw every write up to its position, and a write that didn't saw nothing.
pub spec fn History.saw(self, ticket: Ticket) -> Seen {
  @told.get(ticket) else Seen { through: if ticket.is_read() { ticket.position } else { 0 } }
}

// The write is safe, and so is each one that it saw, and so on down the chain.
pub spec fn History.is_settled(self, write: Position, ledger: Ledger) -> Bool {
  decreases write

  ledger.is_safe(write) and every earlier: Position {
    if earlier < write and @saw(Ticket { position: write }).includes(earlier) {
      @is_settled(earlier, ledger)
    }
  }
}

// A read's answer may be shown once all that it saw is settled, and a write's once the write is.
pub spec fn History.may_show(self, ticket: Ticket, ledger: Ledger) -> Bool {
  if ticket.is_read() {
    every write: Position {
      if @saw(ticket).includes(write) { @is_settled(write, ledger) }
    }
  } else {
    @is_settled(ticket.position, ledger)
  }
}

// Each answer is waiting for just what it saw and isn't yet settled, except that nothing has been
// done about the writes in `news`.
pub spec fn Dependencies.agrees_with(self, ledger: Ledger, news: [Position]) -> Bool {
  (every ticket: Ticket {
    if @history.told.get(ticket) is some(seen) {
      seen.is_before(ticket) and (ticket.is_read() or ticket.position <= ledger.last)
    }
  })
    and @waits_rightly(ledger, news)
    and every ticket: Ticket {
      every write: Position {
        if (@waits.has(ticket) or not ticket.is_read()) and @history.saw(ticket).includes(write) {
          @minds(ticket, write, ledger)
        }
      }
    }
}

// The write is settled, as far as the waits can tell.
pub spec fn Dependencies.is_clear(self, write: Position, ledger: Ledger) -> Bool {
  ledger.is_safe(write) and not @waits.has(Ticket { position: write })
}

// The answer is waiting for the write, or has no need to.
pub spec fn Dependencies.minds(self, ticket: Ticket, write: Position, ledger: Ledger) -> Bool {
  write <= ledger.safe_through()
    or @is_clear(write, ledger)
    or (@waits.get(ticket) is some(wait)
      and (wait.writes.has(write)
        or (not wait.blocker.is_single and write <= wait.blocker.position)))
}

spec fn Dependencies.minds_as_much_as(self, before: Dependencies, ledger: Ledger) -> Bool {
  every ticket: Ticket {
    every write: Position {
      if before.minds(ticket, write, ledger) { @minds(ticket, write, ledger) }
    }
  }
}

// Nothing waits for a write that it didn't see, or for a single one that's clear and isn't news.
pub spec fn Dependencies.waits_rightly(self, ledger: Ledger, news: [Position]) -> Bool {
  every ticket, wait in @waits {
    @history.told.get(ticket) is some(seen)
      and (ticket.is_read() or ticket.position > ledger.recovered)
      and (every write in wait.writes { seen.writes.has(write) })
      and if wait.blocker.is_single {
        wait.blocker.position > ledger.recovered
          and seen.writes.has(wait.blocker.position)
          and (not @is_clear(wait.blocker.position, ledger) or news.has(wait.blocker.position))
      } else {
        wait.blocker.position <= seen.through
          or (wait.blocker.position <= ledger.recovered and seen.writes.has(wait.blocker.position))
      }
  }
}

spec fn Dependencies.is_past_prefixes(self, ledger: Ledger) -> Bool {
  every _, wait in @waits {
    wait.blocker.is_single or wait.blocker.position > ledger.safe_through()
  }
}

// The wait is for some of these writes, and its blocker is one that isn't clear.
spec fn Dependencies.follows(self, wait: Wait, writes: [Position], ledger: Ledger) -> Bool {
  (every write in wait.writes { writes.has(write) })
    and writes.has(wait.blocker.position)
    and wait.blocker.is_single == (wait.blocker.position > ledger.recovered)
    and not @is_clear(wait.blocker.position, ledger)
}

// No wait has been added, and `ready` has just the reads whose waits have ended, and the writes
// that have become clear.
pub spec fn Dependencies.has_listed(
  self,
  ready: Ready,
  before: Dependencies,
  newly_safe: [Position],
  ledger: Ledger,
) -> Bool {
  (every ticket, _ in @waits { before.waits.has(ticket) })
    and (every ticket: Ticket {
      ready.reads.has(ticket)
        == (ticket.is_read() and before.waits.has(ticket) and not @waits.has(ticket))
    })
    and every write: Position {
      ready.writes.has(write)
        == (@is_clear(write, ledger)
          and (newly_safe.has(write) or before.waits.has(Ticket { position: write })))
    }
}

// A write saw only earlier ones, so a safe prefix is settled.
pub proof fn prefix_is_settled(history: History, ledger: Ledger, last: Position) {
  require last <= ledger.safe_through()
  decreases last

  claim every write: Position {
    if write <= last { history.is_settled(write, ledger) }
  }

  if last > 0 { prefix_is_settled(history, ledger, last - 1) }
}

// By induction along the log, a write is settled exactly if it's safe and has no wait.
proof fn settled_exactly(dependencies: Dependencies, ledger: Ledger, last: Position) {
  require dependencies.agrees_with(ledger, []) and dependencies.is_past_prefixes(ledger)
  require not ledger.is_safe(ledger.safe_through() + 1)
  decreases last

  claim every write: Position {
    if write <= last {
      dependencies.history.is_settled(write, ledger) == dependencies.is_clear(write, ledger)
    }
  }

  prefix_is_settled(dependencies.history, ledger, ledger.safe_through())
  if last > 0 { settled_exactly(dependencies, ledger, last - 1) }
}

proof fn all_settled_exactly(dependencies: Dependencies, ledger: Ledger) {
  require dependencies.agrees_with(ledger, []) and dependencies.is_past_prefixes(ledger)
  require not ledger.is_safe(ledger.safe_through() + 1)

  claim every write: Position {
    if write <= ledger.safe_through() or dependencies.is_clear(write, ledger) {
      dependencies.history.is_settled(write, ledger)
    }
  }

  claim every ticket, _ in dependencies.waits { not dependencies.history.may_show(ticket, ledger) }

  prefix_is_settled(dependencies.history, ledger, ledger.safe_through())
  settled_exactly(dependencies, ledger, Int.max_value())
}
