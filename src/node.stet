// A running copy: a replica in memory, and the log that it can be rebuilt from.
import json
import ./commit { Commit }
import ./log_file { Ending, LogFile }
import ./replica { Replica }
import ./token { CommitId }

// `held` has the commits that arrived before their prerequisites. They're only in memory, since
// their origins send them again after a restart.
pub unique type Node {
  pub readonly replica: Replica,
  pub readonly held: Map<CommitId, Commit>,
  copy_count: Size,
  log: LogFile,
}

// What became of a commit from another copy. Applying one may release some that were held.
pub type Arrival = applied(released: List<CommitId>) | held(lacks: List<CommitId>) | repeat

// What a copy's log holds.
pub data Recovered { replica: Replica, ending: Ending }

// Rebuilds a replica from its log, without changing the file.
pub fn recover(path: Path, copy_count: Size) -> Recovered {
  var replica = Replica.new()
  ending = log_file.replay(path, record => {
    commit = json.decode_saved<Commit>(record) catch _ { return false }
    if commit.stamp.id.origin >= copy_count or not replica.is_ready_for(commit) { return false }
    replica.apply(commit)
    true
  })

  Recovered { replica, ending }
}

pub fn start(path: Path, copy_count: Size, take recovered: Recovered) -> Node {
  log = log_file.open(path, recovered.ending)
  Node { replica: take recovered.replica, held: Map(), copy_count, log }
}

pub fn Node.apply(edit self, take commit: Commit) {
  proved require @replica.is_ready_for(commit)

  // A copy shows nothing that a crash could take back.
  claim before Replica.apply(_, _) { LogFile.append returned _ }

  @log.append(json.encode(commit))
  @replica.apply(commit)
}

pub fn Node.receive(edit self, take commit: Commit) -> Arrival {
  id = commit.stamp.id
  if @replica.applied.has(id) or @held.has(id) { return :repeat }
  if not @replica.is_ready_for(commit) {
    lacks = @replica.lacks_for(commit)
    @held[id] = commit
    return :held(lacks)
  }

  @apply(commit)
  var released = List<CommitId>()
  while @take_ready() is some(next) {
    released.push(next.stamp.id)
    @apply(next)
  }

  :applied(released)
}

// Only the next commit of each origin can be ready, so this doesn't look at all that are held.
fn Node.take_ready(edit self) -> Commit? {
  claim if result is some(commit) { @replica.is_ready_for(commit) }

  for origin in 0..@copy_count {
    id = @replica.next_id(origin)
    if @held.get(id) is some(commit) and @replica.is_ready_for(commit) {
      return @held.swap_remove(id)
    }
  }

  none
}
