import io
import system { FakeDisk }
import ./commit { Value, write_plan }
import ./log_file { Damaged }

with Fs, Disk, FileInfo, FileControl = FakeDisk.new()

const copy_count = 3

fn new_node() -> Node {
  io.save("log", "")
  start("log", copy_count, recover("log", copy_count))
}

test "a copy comes back from a power cut as it was" (plans: [Value; 3]) {
  var node = new_node()
  for index, plan in plans {
    commit = write_plan(0, index + 1, plan: plan)
    expect node.replica.is_ready_for(commit)
    node.apply(commit)
  }

  Disk.restart(0)
  expect recover("log", copy_count).replica == node.replica
}

test "a commit that can't be saved isn't shown" {
  var node = new_node()
  Fs.free_bytes = 0
  expect node.apply(write_plan(0, 1)) fails io.Error { reason: :full, .. }
  expect node.replica.records.is_empty()
}

test "a log is damaged if it repeats a commit, skips one or has one from no copy" {
  second = each(write_plan(0, 1), write_plan(0, 3), write_plan(copy_count, 1))
  io.save(
    "log",
    [write_plan(0, 1), second].map(commit => log_file.line_of(json.encode(commit))).join(""),
  )
  expect recover("log", copy_count) fails Damaged { line: 2, .. }
}

// Two origins take turns, and each commit depends on the one before it.
fn chain() -> List<Commit> {
  var commits: List<Commit> = [
    write_plan(1, 1),
    write_plan(0, 1),
    write_plan(1, 2),
    write_plan(0, 2),
  ]
  for index in 1..commits.size {
    cause = commits[index - 1].stamp.id
    commits[index].needs.include(cause)
  }

  commits
}

test "commits are held back, out of sight, until the first arrives" {
  var node = new_node()
  commits = chain()
  ids = commits.map(commit => commit.stamp.id)
  expect node.receive(commits[3]) == :held([ids[1], ids[2]])
  expect node.receive(commits[1]) == :held([ids[0]])
  expect node.receive(commits[2]) == :held([ids[1], ids[0]])
  expect node.receive(commits[2]) == :repeat
  expect node.replica.records.is_empty() and io.read("log").is_empty()

  expect node.receive(commits[0]) == :applied(ids[1..])
  expect node.receive(commits[2]) == :repeat
  expect node.held.is_empty() and recover("log", copy_count).replica == node.replica
}

type Position = Int where 0 <= it < 4

test "a commit is applied as soon as it and all its causes have arrived" (order: List<Position>) {
  var node = new_node(), arrived = [false; 4]
  commits = chain()
  for position in order {
    _ = node.receive(commits[position])
    arrived[position] = true
    for index, commit in commits {
      expect node.replica.applied.has(commit.stamp.id) == not arrived[..index + 1].has(false)
    }
  }
}
