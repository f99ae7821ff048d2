// A running copy: a replica in memory, and the log that it can be rebuilt from.
import json
import ./commit { Commit }
import ./log_file { Ending, LogFile }
import ./replica { Replica }
import ./token { CommitId }

// `held` has the commits that arrived before their prerequisites. They're only in memory, since
// their origins send them again after a restart.
pub unique type Node {
  pub readonly replica: Replica,
  pub readonly held: Map<CommitId, Commit>,
  pub readonly copy_count: Size,
  log: LogFile,
}
  claim every id, commit in @held { commit.stamp.id == id and id.origin < @copy_count }
  claim every id, _ in @held { not @replica.applied.has(id) }

// Returns the commit with this id, whether it's applied or held back.
pub spec fn Node.find(self, id: CommitId) -> Commit? { @replica.commits.get(id) else @held.get(id) }

// Says that each commit that's held back really lacks a prerequisite.
pub spec fn Node.holds_nothing_ready(self) -> Bool {
  every _, commit in @held { not @replica.is_ready_for(commit) }
}

// What became of a commit from another copy. Applying one may release some that were held.
pub type Arrival = applied(released: List<CommitId>) | held(lacks: List<CommitId>) | repeat

// What a copy's log holds.
pub data Recovered { replica: Replica, ending: Ending }

// A commit reads back from its record as it was written, whatever its keys and values are.
claim every commit: Commit { json.decode_saved<Commit>(json.encode(commit)) == commit }

// Rebuilds a replica from its log, without changing the file.
pub fn recover(path: Path, copy_count: Size) -> Recovered {
  claim if succeeds {
    every id, _ in result.replica.commits { id.origin < copy_count }
  }

  var replica = Replica.new()
  ending = log_file.replay(path, record => {
    commit = json.decode_saved<Commit>(record) catch _ { return false }
    if commit.stamp.id.origin >= copy_count or not replica.is_ready_for(commit) { return false }
    replica.apply(commit)
    true
  })

  Recovered { replica, ending }
}

pub fn start(path: Path, copy_count: Size, take recovered: Recovered) -> Node {
  claim if succeeds { identical(result.replica, (old recovered).replica) }
  claim if succeeds { result.held.is_empty() and result.copy_count == copy_count }

  log = log_file.open(path, recovered.ending)
  Node { replica: take recovered.replica, held: Map(), copy_count, log }
}

// Closes the log, and forgets the commits that were held back.
pub fn Node.stop(take self) -> Replica { take @replica }

pub fn Node.apply(edit self, take commit: Commit) {
  proved require @replica.is_ready_for(commit) and not @held.has(commit.stamp.id)

  // This commit is added, unless it can't be saved, and nothing else changes.
  claim if succeeds { @replica.adds(old @replica, old commit) }
  claim if fails { identical(@replica, old @replica) }
  claim identical(@held, old @held) and @copy_count == old @copy_count

  // A copy shows nothing that a crash could take back.
  claim before Replica.apply(_, _) { LogFile.append returned _ }
  claim before LogFile.append(_, record) { json.spells(record, old commit) }

  @log.append(json.encode(commit))
  @replica.apply(commit)
}

// Applies each commit that another copy has and this one lacks, in the order that the other did.
pub fn Node.catch_up_with(edit self, other: Replica) {
  proved require @held.is_empty()

  claim if succeeds {
    every id: CommitId {
      identical(@replica.commits.get(id), (old @replica).commits.get(id) else other.commits.get(id))
    }
  }

  claim @held.is_empty() and @copy_count == old @copy_count

  for id, commit in other.commits {
    if @replica.applied.has(id) { continue }
    if not @replica.is_ready_for(commit) { panic("the other copy applied its prerequisites first") }
    @apply(commit)
  }
}

pub fn Node.receive(edit self, take commit: Commit) -> Arrival {
  proved require commit.stamp.id.origin < @copy_count

  // A commit is applied as soon as it can be.
  claim if succeeds and (old self).holds_nothing_ready() { @holds_nothing_ready() }

  // The commit is kept, as is each that was held, and what was applied stays applied.
  claim if succeeds { @find((old commit).stamp.id) is not none }
  claim if succeeds {
    every id, _ in old @held { @find(id) is not none }
  }

  claim every id, applied in old @replica.commits { identical(@replica.commits.get(id), applied) }

  // No commit is changed or made up, even if the disk fails.
  claim @has_only(old self, old commit)
  claim @copy_count == old @copy_count

  spec arrived = commit
  id = commit.stamp.id
  if @replica.applied.has(id) or @held.has(id) { return :repeat }
  if not @replica.is_ready_for(commit) {
    lacks = @replica.lacks_for(commit)
    @held[id] = commit
    return :held(lacks)
  }

  @apply(commit)
  var released = List<CommitId>()
  while @take_ready() is some(next) {
    invariant @copy_count == old @copy_count and @has_only(old self, arrived)
    invariant @find(id) is not none
      and every was_held, _ in old @held { @find(was_held) is not none }
    invariant every kept, applied in old @replica.commits {
      identical(@replica.commits.get(kept), applied)
    }

    released.push(next.stamp.id)
    @apply(next)
  }

  :applied(released)
}

// Says that each commit here is one that `before` had, or the one that arrived.
pub spec fn Node.has_only(self, before: Node, arrived: Commit) -> Bool {
  every id: CommitId {
    if @find(id) is some(found) { identical(found, before.find(id) else arrived) }
  }
}

// Only the next commit of each origin can be ready, so this doesn't look at all that are held.
fn Node.take_ready(edit self) -> Commit? {
  claim if result is some(commit) { @replica.is_ready_for(commit) }
  claim if result is none { @holds_nothing_ready() }

  for origin in 0..@copy_count {
    id = @replica.next_id(origin)
    if @held.get(id) is some(commit) and @replica.is_ready_for(commit) {
      return @held.swap_remove(id)
    }
  }

  none
}
