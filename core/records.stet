// Knows which writes may be the log's records of a membership change. The gate never reads a write,
// so it goes by README.md's rule that a change's beginning or end is recorded by the very next one.

must only panic explicitly

import ./group { Position }

// The write that may record a beginning, or an end. While a new one is awaited, `write` is still
// the one before it, if there was one.
pub data Record {
  write: Position? = none,
  is_awaited: Bool = false,  // The next write to be appended will be the record.
}

fn Record.add(edit self, position: Position) {
  if @is_awaited { self = Record { write: position } }
}

fn Record.take_back(edit self, position: Position) {
  if @write == position { self = Record { is_awaited: true } }
}

pub type Records {
  pub readonly beginning: Record = Record {},  // Of the change that's under way.
  // Writes are taken back newest first, so keeping the latest end's record keeps them all.
  pub readonly end: Record = Record {},
}

pub fn Records.new() -> Records { Records {} }

pub fn Records.begin_change(edit self) { @beginning = Record { is_awaited: true } }

pub fn Records.end_change(edit self) {
  @beginning = Record {}
  @end.is_awaited = true
}

// A write has been appended at this position.
pub fn Records.add(edit self, position: Position) {
  // This is nearly always so, and it saves `append` from rewriting both.
  if not @beginning.is_awaited and not @end.is_awaited { return }
  @beginning.add(position)
  @end.add(position)
}

// The write at this position has been taken back. If it was a record, the next takes its place.
pub fn Records.take_back(edit self, position: Position) {
  @beginning.take_back(position)
  @end.take_back(position)
}

// Whether the record is what an earlier one became, as the log's end moved from `from` to `to`.
pub spec fn Record.follows(self, before: Record, from: Int, to: Int) -> Bool {
  if to > from and before.is_awaited {
    @write is some(write) and write == to and not @is_awaited
  } else if before.write is some(write) and to < write <= from {
    @write is none and @is_awaited
  } else {
    self == before
  }
}
