// Committed transactions, and the order that settles which write to a record is the latest.
import json { Json }
import ./token { CommitId, Token }

// Milliseconds on the simulated clock.
pub type Time = Size

const end_of_clock: Time = 1 << 56

pub data OutOfTime {}

pub OutOfTime is Shown {
  fn text(self) -> LogLine {
    "that needs a time beyond the end of the clock, at {end_of_clock}ms"
  }
}

pub fn time_after(start: Time, milliseconds: u32) -> Time {
  claim fails == (start + milliseconds > 72_057_594_037_927_936)
  claim if succeeds { result == start + milliseconds }

  if milliseconds > end_of_clock - start { fail OutOfTime {} }
  start + milliseconds
}

// A deletion is a write like any other, so that an older write that arrives late can't undo it.
pub type Value = text(Text) | deleted

// Which commit this is, and when it was made.
pub data Stamp { id: CommitId, time: Time }

// - `session`: who made it.
// - `needs`: all that the session had seen or written. No copy applies this commit before those.
pub data Commit { stamp: Stamp, session: Text, needs: Token, writes: Map<Text, Value> }

pub Commit is Json { is_saved = true }

// Orders all commits in the same way on every copy. The id only breaks a tie.
pub fn Stamp.is_later_than(self, other: Stamp) -> Bool {
  if @time != other.time { return @time > other.time }
  if @id.origin != other.id.origin { return @id.origin > other.id.origin }
  @id.number > other.id.number
}

pub proof fn stamps_are_in_one_order(a: Stamp, b: Stamp, c: Stamp) {
  claim if a.time > b.time { a.is_later_than(b) }
  claim if a != b { a.is_later_than(b) != b.is_later_than(a) }
  claim if a.is_later_than(b) and b.is_later_than(c) { a.is_later_than(c) }
}

// The prover needs telling, since equal commits may list their writes in different orders.
pub proof fn equal_commits_chain(a: Commit?, b: Commit?, c: Commit?) {
  claim if a == b and b == c { a == c and c == a }
}
