// A running copy: a replica in memory, and the log that it can be rebuilt from.
import json
import ./commit { Commit }
import ./log_file { Ending, LogFile }
import ./replica { Replica }

pub unique type Node { pub readonly replica: Replica, log: LogFile }

// What a copy's log holds.
pub data Recovered { replica: Replica, ending: Ending }

// Rebuilds a replica from its log, without changing the file.
pub fn recover(path: Path, copy_count: Size) -> Recovered {
  var replica = Replica.new()
  ending = log_file.replay(path, record => {
    commit = json.decode_saved<Commit>(record) catch _ { return false }
    if commit.stamp.id.origin >= copy_count or not replica.is_ready_for(commit) { return false }
    replica.apply(commit)
    true
  })

  Recovered { replica, ending }
}

pub fn start(path: Path, take recovered: Recovered) -> Node {
  Node { log: log_file.open(path, recovered.ending), replica: take recovered.replica }
}

pub fn Node.apply(edit self, take commit: Commit) {
  proved require @replica.is_ready_for(commit)

  // A copy shows nothing that a crash could take back.
  claim before Replica.apply(_, _) { LogFile.append returned _ }

  @log.append(json.encode(commit))
  @replica.apply(commit)
}
