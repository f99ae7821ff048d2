import system { FakeDisk }
import ./layout { create }
import ./log_file { Damaged }

with Fs, Disk, FileInfo, FileControl = FakeDisk.new()

test "a commit and its session's token survive a power cut" {
  create_with_plan("db", "gold")
  Disk.restart(each(0..10))

  store = open("db", east_and_west)
  token = store.sessions.tokens.of("ann")
  expect token.has(first_commit) and store.made == token
  expect store.statuses() == [:up(token), :up(Token.empty())]
  expect store.dropped_lines.is_empty()
}

test "a session gets back a commit whose token a crash tore" {
  create_with_plan("db", "gold")
  Fs.files["db/sessions.log"].truncate(20)

  store = open("db", east_and_west)
  expect store.sessions.tokens.of("ann").has(first_commit)
  expect store.dropped_lines == [DroppedLine { file: "sessions.log", torn_bytes: 20 }]
}

test "a log that has lost a commit which a session saw is refused, and left as it is" {
  create_with_plan("db", "gold")
  size = each(0, 20)
  Fs.files["db/copy-east.log"].truncate(size)

  expect open("db", east_and_west) fails LostCommit {
    file: "copy-east.log",
    commit: "east:1",
    known_to: "ann",
  }

  expect io.read("db/copy-east.log").size == size
}

test "two logs that give one id to different commits are refused" {
  create_with_plan("db", "gold")
  create_with_plan("other", "basic")
  io.copy_file("other/copy-east.log", "db/copy-west.log")
  expect open("db", east_and_west) fails Disagreement {
    first: "east",
    second: "west",
    commit: "east:1",
  }
}

test "a list of copies that was edited is refused" {
  create_with_plan("db", "gold")
  io.save("db/copies", io.read_text("db/copies").replace(`"east","west"`, `"west","east"`))
  expect open("db", east_and_west) fails Damaged { line: 1, .. }
}

test "a commit whose sync failed, but which a later run shows, survives a power cut" {
  create("db", east_and_west)
  var failing = open("db", east_and_west)
  Fs.failing_changes = [1, 0]  // The record is written, but can't be synced or cut off again.
  write = Transaction { session: "ann", operations: [:write("plan", :text("gold"))] }
  expect failing.execute(write, east, 1) fails io.Error { .. }
  _ = take failing

  expect open("db", east_and_west).made.has(first_commit)
  Disk.restart(each(0..10))
  expect open("db", east_and_west).made.has(first_commit)
}
