import io
import system { FakeDisk }
import ./commit { Stamp, Value }
import ./log_file { Damaged }
import ./token { CommitId, CopyIndex, Token }

with Fs, Disk, FileInfo, FileControl = FakeDisk.new()

const copy_count = 3

fn commit_of(origin: CopyIndex, number: Int, take plan: Value = :text("gold")) -> Commit {
  Commit {
    stamp: Stamp { id: CommitId { origin, number }, time: number },
    session: "ann",
    needs: Token.empty(),
    writes: Map.of_pairs([("plan", plan)]),
  }
}

fn new_node() -> Node {
  io.save("log", "")
  start("log", recover("log", copy_count))
}

test "a copy comes back from a power cut as it was" (plans: [Value; 3]) {
  var node = new_node()
  for index, plan in plans {
    commit = commit_of(0, index + 1, plan)
    expect node.replica.is_ready_for(commit)
    node.apply(commit)
  }

  Disk.restart(0)
  expect recover("log", copy_count).replica == node.replica
}

test "a commit that can't be saved isn't shown" {
  var node = new_node()
  Fs.free_bytes = 0
  expect node.apply(commit_of(0, 1)) fails io.Error { reason: :full, .. }
  expect node.replica.records.is_empty()
}

test "a log is damaged if it repeats a commit, skips one or has one from no copy" {
  second = each(commit_of(0, 1), commit_of(0, 3), commit_of(copy_count, 1))
  io.save(
    "log",
    [commit_of(0, 1), second].map(commit => log_file.line_of(json.encode(commit))).join(""),
  )
  expect recover("log", copy_count) fails Damaged { line: 2, .. }
}
