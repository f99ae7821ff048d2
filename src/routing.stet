// Chooses the copy that serves a session, or else whether the session waits or is declined.
import ./commit { Time }
import ./token { CopyIndex, Token }

// The copies that a transaction may use. With `prefer`, another will do.
pub type Placement = anywhere | prefer(CopyIndex) | only(CopyIndex)

// What's known of a copy. One that's up says what it has applied.
pub type Status = up(applied: Token) | down

pub type Decision = serve(CopyIndex) | wait | decline

// `passed_over` has each copy that was tried and wouldn't do, in the order tried.
pub data Choice { decision: Decision, passed_over: List<CopyIndex> }

fn Status.can_serve(self, token: Token) -> Bool { self is :up(applied) and applied.covers(token) }

// `statuses` has an item for each copy. `token` has what the session has seen, and the last write
// to each record that it checks. The session gives up at `deadline`. That may be beyond the end of
// the clock, which is no matter to a session that's served at once.
pub fn decide(
  statuses: [Status],
  token: Token,
  placement: Placement,
  now: Time,
  deadline: Int,
) -> Choice {
  require if placement is :prefer(index) | :only(index) { index < statuses.size }

  // A session is never served by a copy that's down, that's behind it or that it ruled out.
  claim if result.decision is :serve(index) {
    index < statuses.size and statuses[index] is :up(applied) and applied.covers(token)
  }

  claim if result.decision is :serve(index) and placement is :only(required) { index == required }

  // It gets the copy that it prefers if that will do, and is never refused one that would.
  claim if placement is :prefer(index)
      and statuses[index] is :up(applied)
      and applied.covers(token) {
    result.decision == :serve(index)
  }

  claim if result.decision is not :serve(_) {
    every index, status in statuses {
      if status is :up(applied) and applied.covers(token) {
        placement is :only(required) and required != index
      }
    }
  }

  // Any other copy that serves it is the first that will do.
  claim if result.decision is :serve(index)
      and placement != :prefer(index)
      and placement is not :only(_) {
    every status in statuses[..index] {
      if status is :up(applied) { not applied.covers(token) }
    }
  }

  // It waits until its deadline, and no longer.
  claim if result.decision is not :serve(_) { (result.decision is :wait) == (now < deadline) }

  // A copy that's named is tried first.
  var passed_over = List<CopyIndex>()
  if placement is :prefer(index) | :only(index) {
    if statuses[index].can_serve(token) { return Choice { decision: :serve(index), passed_over } }
    passed_over.push(index)
  }

  if placement is not :only(_) {
    for index, status in statuses {
      if placement == :prefer(index) { continue }
      if status.can_serve(token) { return Choice { decision: :serve(index), passed_over } }
      passed_over.push(index)
    }
  }

  Choice { decision: if now < deadline { :wait } else { :decline }, passed_over }
}
