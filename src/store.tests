import system { FakeDisk }
import ./layout { create }
import ./log_file { Damaged }
import ./transaction { Operation }

with Fs, Disk, FileInfo, FileControl = FakeDisk.new()

const east_and_west = Copies { names: ["east", "west"] }
const east = 0
const west = 1
const first_commit = CommitId { origin: east, number: 1 }

// Makes a store in which ann has committed one write at east.
fn create_with_plan(folder: Path, plan: Str) {
  create(folder, east_and_west)
  var store = open(folder, east_and_west)
  operations: List<Operation> = [:write("plan", :text(plan))]
  _ = store.execute(Transaction { session: "ann", operations }, east, 1)
}

test "a commit and its session's token survive a power cut" {
  create_with_plan("db", "gold")
  Disk.restart(each(0..10))

  store = open("db", east_and_west)
  token = store.sessions.tokens.of("ann")
  expect token.has(first_commit) and store.made == token
  expect store.statuses() == [:up(token), :up(Token.empty())]
  expect store.repairs.is_empty()
}

test "a record's last write is the latest on any copy, even a deletion on one that's down" {
  create_with_plan("db", "gold")
  var store = open("db", east_and_west)
  expect store.last_write("plan") == Stamp { id: first_commit, time: 1 }
  expect store.last_write("bill") is none

  // West's write is earlier than east's, ties with it, or is later.
  now = each(1, 2, 3)
  delete = Transaction { session: "bob", operations: [:write("plan", :deleted)] }
  _ = store.execute(Transaction { ..delete, session: "ann" }, east, 2)
  _ = store.execute(delete, west, now)
  for index in each<List<CopyIndex>>([], [east], [west], [east, west]) { _ = store.kill(index) }

  winner = if now < 2 {
    CommitId { origin: east, number: 2 }
  } else {
    CommitId { origin: west, number: 1 }
  }

  expect store.last_write("plan")?.id == winner
}

test "a session gets back a commit whose token a crash tore" {
  create_with_plan("db", "gold")
  Fs.files["db/sessions.log"].truncate(20)

  store = open("db", east_and_west)
  expect store.sessions.tokens.of("ann").has(first_commit)
  expect store.repairs == [Repair { file: "sessions.log", torn_bytes: 20 }]
}

test "a log that has lost a commit which a session saw is refused, and left as it is" {
  create_with_plan("db", "gold")
  size = each(0, 20)
  Fs.files["db/copy-east.log"].truncate(size)

  expect open("db", east_and_west) fails LostCommit {
    file: "copy-east.log",
    commit: "east:1",
    known_to: "ann",
  }

  expect io.read("db/copy-east.log").size == size
}

test "two logs that give one id to different commits are refused" {
  create_with_plan("db", "gold")
  create_with_plan("other", "basic")
  io.copy_file("other/copy-east.log", "db/copy-west.log")
  expect open("db", east_and_west) fails Disagreement {
    first: "east",
    second: "west",
    commit: "east:1",
  }
}

test "a list of copies that was edited is refused" {
  create_with_plan("db", "gold")
  io.save("db/copies", io.read_text("db/copies").replace(`"east","west"`, `"west","east"`))
  expect open("db", east_and_west) fails Damaged { line: 1, .. }
}

test "a restarted copy is read from its log, which mustn't have changed" {
  create_with_plan("db", "gold")
  var store = open("db", east_and_west)
  expect store.kill(east) == 0 and store.statuses()[east] == :down
  expect store.restart(east).has(first_commit) and store.is_up(east)

  _ = store.kill(east)
  io.save("db/copy-east.log", "")
  expect store.restart(east) fails io.Error { reason: :changed, .. }
}

test "a copy isn't restarted from a log that gives its ids to other commits" {
  create_with_plan("db", "gold")
  create_with_plan("other", "basic")
  var store = open("db", east_and_west)
  _ = store.kill(east)
  io.copy_file("other/copy-east.log", "db/copy-east.log")
  expect store.restart(east) fails io.Error { reason: :changed, .. }
  expect not store.is_up(east)
}

test "a copy isn't restarted from a store that has taken its own store's place" {
  create("db", east_and_west)
  var store = open("db", east_and_west)
  _ = store.kill(east)
  io.rename("db", "old")
  create("db", Copies { names: ["west", "east"] })
  expect store.restart(east) fails io.Error { reason: :changed, .. }
  expect not store.is_up(east)
}

test "a commit whose sync failed, but which a later run shows, survives a power cut" {
  create("db", east_and_west)
  var failing = open("db", east_and_west)
  Fs.failing_changes = [1, 0]  // The record is written, but can't be synced or cut off again.
  write = Transaction { session: "ann", operations: [:write("plan", :text("gold"))] }
  expect failing.execute(write, east, 1) fails io.Error { .. }
  _ = take failing

  expect open("db", east_and_west).made.has(first_commit)
  Disk.restart(each(0..10))
  expect open("db", east_and_west).made.has(first_commit)
}
