// Decides whether a store that's being opened has to be mended, and mends it. That gives every copy
// every commit that any has, and so makes up for what the end of a log has lost.
import io
import json { Json }
import ./layout { Folder }
import ./log_file { Ending }
import ./node { Node, Recovered }
import ./token { CommitId, CommitNumber, Token }

// Commits that their own origin's log has lost, and that other copies still have.
pub data Loss { first: CommitId, last_number: CommitNumber }

// Why a store has to be mended. With neither reason, it's to finish a job that was stopped.
// - `may_go_backward`: whether a session may have seen more than its token now says.
pub data Need { losses: List<Loss>, may_go_backward: Bool }

// Commits that any session may have seen, whatever its token says since a line was dropped.
data Forgotten { seen: Token }

Forgotten is Json { is_saved = true }

// Returns none if the store needs no mending. `made` has every commit that's in any of the copies'
// logs, and `sessions_ending` is how sessions.log ends.
pub fn need_of(folder: Folder, logs: [Recovered], sessions_ending: Ending, made: Token) -> Need? {
  losses = losses_in(logs, made)

  // A bad line may have been all that said what some session saw. Any copy will do for it only
  // while they all have every commit that was made by then.
  may_go_backward =
    sessions_ending.torn_bytes > 0 or not have_what_was_forgotten(logs, folder.run_file(:forgotten))

  if may_go_backward or not losses.is_empty() or io.exists(folder.run_file(:mending)) {
    Need { losses, may_go_backward }
  } else {
    none
  }
}

// Gives every copy every commit. If this is stopped, the next run is left to finish it.
pub fn mend(folder: Folder, need: Need, made: Token, edit nodes: List<Node>) {
  proved require nodes.size > 0 and every up in nodes { up.held.is_empty() }

  claim if succeeds { have_only(nodes, old nodes) }
  claim if succeeds {
    every up in nodes { has_all_of(up, old nodes) }
  }

  // The mark is on the disk before the work begins, and stays until all of it is done.
  claim before share_all(_) {
    io.open_to_write(folder.run_file(:mending), _, true) returned _
  }

  claim before io.remove(_, _) { share_all returned _ }

  folder.check_in_place()
  _ = io.open_to_write(folder.run_file(:mending))
  share_all(edit nodes)

  folder.check_in_place()
  io.remove(folder.run_file(:mending))

  if need.may_go_backward { save_forgotten(folder.run_file(:forgotten), made) }
}

fn losses_in(logs: [Recovered], made: Token) -> List<Loss> {
  claim result.is_empty()
    == every origin, log in logs { log.replica.applied.count(origin) >= made.count(origin) }

  var losses = List<Loss>()
  for origin, log in logs {
    last_number = made.count(origin)
    if log.replica.applied.count(origin) < last_number {
      losses.push(Loss { first: log.replica.next_id(origin), last_number })
    }
  }

  losses
}

// The first copy gathers every commit that any has, and the rest take its.
// This only adds to the logs, a synced record at a time, so it's safe to stop it anywhere.
pub fn share_all(edit nodes: List<Node>) {
  proved require nodes.size > 0 and every up in nodes { up.held.is_empty() }

  claim if succeeds { have_only(nodes, old nodes) }
  claim if succeeds {
    every up in nodes { has_all_of(up, old nodes) }
  }

  for other in 1..nodes.size {
    invariant have_only(nodes, old nodes) and has_all_of(nodes[0], (old nodes)[..other])
    invariant every at in other..nodes.size {
      identical(nodes[at].replica, (old nodes)[at].replica)
    }

    nodes[0].catch_up_with(nodes[other].replica)
  }

  for other in 1..nodes.size {
    invariant have_only(nodes, old nodes)
    invariant every done in 0..other { has_all_of(nodes[done], old nodes) }

    nodes[other].catch_up_with(nodes[0].replica)
  }
}

// Says that the copy has each commit that any of these had.
pub spec fn has_all_of(up: Node, before: [Node]) -> Bool {
  every other in before {
    every id, _ in other.replica.commits { up.replica.commits.has(id) }
  }
}

// Says that these are the same copies, and that each commit is just as one of them had it before.
pub spec fn have_only(nodes: [Node], before: [Node]) -> Bool {
  nodes.size == before.size and every at, up in nodes {
    up.held.is_empty()
      and up.copy_count == before[at].copy_count
      and every id, commit in up.replica.commits {
        any other in before { identical(other.replica.commits.get(id), commit) }
      }
  }
}

pub fn save_forgotten(path: Path, seen: Token) {
  io.save(path, log_file.line_of(json.encode(Forgotten { seen })))
}

// Returns whether each log still has all that was last saved as forgotten, if anything ever was.
// If that record is spoiled, there's no telling, so they don't count as having it.
fn have_what_was_forgotten(logs: [Recovered], path: Path) -> Bool {
  line = io.read(path) catch io.Error { reason: :missing, .. } { return true }
  record = log_file.record_in(line.trim_end()) else return false
  forgotten = json.decode_saved<Forgotten>(record) catch _ { return false }
  logs.all(log => log.replica.applied.covers(forgotten.seen))
}
