// Tokens, which say how much of the store's history a session has seen or a copy has applied.
import json { Json }

// A copy's position in the store's list of copies.
pub type CopyIndex = Size

// Each copy numbers the commits that it makes, from 1. A transcript writes this as east:3.
pub data CommitId { origin: CopyIndex, number: CommitNumber }
pub type CommitNumber = Size where it >= 1

// A set of commits. Every copy applies an origin's commits in order, so one count for each origin
// is enough, however many records or commits the token stands for.
pub type Token { counts: List<Size> }

pub Token is Json

pub fn Token.empty() -> Token {
  claim every origin: CopyIndex { result.count(origin) == 0 }

  Token { counts: [] }
}

// Returns how many of this origin's commits the token has. The list leaves out trailing zeros.
pub fn Token.count(self, origin: CopyIndex) -> Size {
  if origin < @counts.size { @counts[origin] } else { 0 }
}

pub fn Token.has(self, id: CommitId) -> Bool { id.number <= @count(id.origin) }

// Returns the latest commit from each origin that the token has and `other` doesn't.
pub fn Token.beyond(self, other: Token) -> List<CommitId> {
  claim result.is_empty() == other.covers(self)
  claim every id in result { id.number == @count(id.origin) and not other.has(id) }

  var ids = List<CommitId>()
  for origin, count in @counts {
    if count > other.count(origin) { ids.push(CommitId { origin, number: count }) }
  }

  ids
}

// Returns the latest commit that the token has from each origin. Those stand for all the rest.
pub fn Token.latest_ids(self) -> List<CommitId> { @beyond(Token.empty()) }

// Returns whether the token has every commit that `other` has.
pub fn Token.covers(self, other: Token) -> Bool {
  claim result == every origin: CopyIndex { @count(origin) >= other.count(origin) }

  for origin, count in other.counts {
    if @count(origin) < count { return false }
  }

  true
}

// Adds a commit, and so the earlier ones from its origin.
pub fn Token.include(edit self, id: CommitId) {
  claim @count(id.origin) == max((old self).count(id.origin), id.number)
  claim every origin: CopyIndex {
    origin == id.origin or @count(origin) == (old self).count(origin)
  }

  @counts.grow_to(id.origin + 1, 0)
  @counts[id.origin] = max(@counts[id.origin], id.number)
}

pub fn Token.merged(self, other: Token) -> Token {
  // Nothing that either had seen is lost, and nothing is added that neither had.
  claim every id: CommitId { result.has(id) == (@has(id) or other.has(id)) }
  claim every origin: CopyIndex {
    result.count(origin) == max(@count(origin), other.count(origin))
  }

  size = max(@counts.size, other.counts.size)
  Token { counts: List.filled_by(size, origin => max(@count(origin), other.count(origin))) }
}

// A copy can serve a merged token exactly when it could have served both devices.
pub proof fn serves_both_devices(applied: Token, phone: Token, laptop: Token) {
  claim applied.covers(phone.merged(laptop)) == (applied.covers(phone) and applied.covers(laptop))
}

pub proof fn covers_if_it_has_each(whole: Token, part: Token) {
  require every id: CommitId {
    if part.has(id) { whole.has(id) }
  }

  claim whole.covers(part)

  prove every origin: CopyIndex { whole.count(origin) >= part.count(origin) } by {
    number = part.count(origin)
    if number > 0 {
      id = CommitId { origin, number }
      prove part.has(id)
      prove whole.has(id)
    }
  }
}
