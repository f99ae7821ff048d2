import system { FakeDisk }
import ./layout { create }
import ./transaction { Operation }

with Fs, Disk, FileInfo, FileControl = FakeDisk.new()

const east_and_west = Copies { names: ["east", "west"] }
const east = 0
const west = 1
const first_commit = CommitId { origin: east, number: 1 }

// Makes a store in which ann has committed one write at east.
fn create_with_plan(folder: Path, plan: Str) {
  create(folder, east_and_west)
  var store = open(folder, east_and_west)
  operations: List<Operation> = [:write("plan", :text(plan))]
  _ = store.execute(Transaction { session: "ann", operations }, east, 1)
}

test "a record's last write is the latest on any copy, even a deletion on one that's down" {
  create_with_plan("db", "gold")
  var store = open("db", east_and_west)
  expect store.last_write("plan") == Stamp { id: first_commit, time: 1 }
  expect store.last_write("bill") is none

  // West's write is earlier than east's, ties with it, or is later.
  now = each(1, 2, 3)
  delete = Transaction { session: "bob", operations: [:write("plan", :deleted)] }
  _ = store.execute(Transaction { ..delete, session: "ann" }, east, 2)
  _ = store.execute(delete, west, now)
  for index in each<List<CopyIndex>>([], [east], [west], [east, west]) { _ = store.kill(index) }

  winner = if now < 2 {
    CommitId { origin: east, number: 2 }
  } else {
    CommitId { origin: west, number: 1 }
  }

  expect store.last_write("plan")?.id == winner
}

test "a restarted copy is read from its log, which mustn't have changed" {
  create_with_plan("db", "gold")
  var store = open("db", east_and_west)
  expect store.kill(east) == 0 and store.statuses()[east] == :down
  expect store.restart(east).has(first_commit) and store.is_up(east)

  _ = store.kill(east)
  io.save("db/copy-east.log", "")
  expect store.restart(east) fails io.Error { reason: :changed, .. }
}

test "a copy isn't restarted from a log that gives its ids to other commits" {
  create_with_plan("db", "gold")
  create_with_plan("other", "basic")
  var store = open("db", east_and_west)
  _ = store.kill(east)
  io.copy_file("other/copy-east.log", "db/copy-east.log")
  expect store.restart(east) fails io.Error { reason: :changed, .. }
  expect not store.is_up(east)
}

test "a copy isn't restarted from a store that has taken its own store's place" {
  create("db", east_and_west)
  var store = open("db", east_and_west)
  _ = store.kill(east)
  io.rename("db", "old")
  create("db", Copies { names: ["west", "east"] })
  expect store.restart(east) fails io.Error { reason: :changed, .. }
  expect not store.is_up(east)
}
