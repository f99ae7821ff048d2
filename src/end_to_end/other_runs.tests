// Two runs at once, logs that are linked, and a store that's replaced during a run.
import file_details
import io
import server/scenarios {
  CommandResult, check_concurrent, read_file, remove_file, run_command, start_command, wait,
  write_file,
}
import ./harness {
  failure, gold_everywhere, logs_on_disk, play, run_script, run_with_pause, spoil, with_store,
}

table Concurrent | script: Str {
  write          | "ann at east: set plan gold\nsettle"
  other_write    | "ann at west: set plan basic"
  look           | "bob at east: get plan\nmerge bob ann"
}

test "two runs at once act as if one ran after the other" (first: Concurrent, second: Concurrent)
    with scenarios {
  set_time_limit(120s)
  with_store(() => {
    write_file("first", first.script + "\n")
    write_file("second", second.script + "\n")
    write_file("look", "show\n")
    check_concurrent("run db first", "run db second", reads: ["run db look"])
  })
}

// Linked logs

test "no commit is lost when a second folder shares the store's files" with scenarios {
  set_time_limit(120s)
  with_store(() => {
    io.make_folders("twin")
    for name in io.list_names("db") { file_details.make_hard_link("db/{name}", "twin/{name}") }

    first = run_with_pause("ann at east: set plan gold", () => {
      write_file("told", run_script("bob at east: set bill 30", "twin").stdout)
    })

    told = first.stdout + (read_file("told") else "")
    shown = play("ann: get plan\nbob: get bill")
    expect told.contains("committed as")
    expect shown.count(", from east:") == told.count("committed as")
  })
}

test "a log that's a link to another is refused, and not waited for" with scenarios {
  with_store(() => {
    remove_file("db/copy-west.log")
    if each(true, false) {
      file_details.make_hard_link("db/copy-east.log", "db/copy-west.log")
    } else {
      file_details.make_symlink("copy-east.log", "db/copy-west.log")
    }

    expect run_script("show")
      == failure(1, `"db/copy-west.log" is already in use. Is it a link to another log?`)
  })
}

// A store that's replaced

// Moves the store aside, and makes one in its place whose copies are in another order.
fn replace_store() {
  io.rename("db", "old") catch e { panic("{e}") }
  expect run_command("init db west east") == CommandResult {}
}

test "a script isn't played on a store that replaced the one it was read for" with scenarios {
  with_store(() => {
    waiting = start_command("run db")
    wait(1s)
    replace_store()
    waiting.type_text("ann only {each("east", "north")}: set plan gold\n")
    waiting.close_input()

    expect waiting.wait_for_exit(1m) == 1 and waiting.stdout() == ""
    expect waiting.stderr() == "neverold: \"db/copies\": it has changed since it was read\n"
  })
}

test "whenever a store is replaced, a run plays on the new one in full or not at all"
    with scenarios {
  set_time_limit(120s)
  with_store(() => {
    result = run_with_pause("kill east\nrestart east\nann at east: set plan gold", replace_store)
    shown = play("ann: get plan")
    if not shown.contains("plan is not set") {
      expect result.exit_code == 0 and shown.contains(`plan is "gold", from east:1`)
    }
  })
}

test "whenever a store is replaced as it's recovered or mended, the new one gets none of it"
    with scenarios {
  set_time_limit(120s)
  with_store(() => {
    _ = play(gold_everywhere)
    spoil("copy-east.log", "gold", "gxld")
    spoil("sessions.log", "[2]", "[0]")
    if each(false, true) { write_file("db/unfinished", "") }

    _ = run_with_pause("", replace_store, last_operation: 300)
    if io.exists("old") { expect logs_on_disk().all((_, log) => log.is_empty()) }
  })
}
