// These tests run the real main on a simulated machine.
import server/scenarios {
  CommandResult, check_concurrent, read_file, remove_file, run_command, write_file,
}

// Runs a test on a machine that has a new store in the folder db.
fn with_store(scene: fn()) {
  scenarios.run(main, autostart: false, () => {
    expect run_command("init db east west north") == CommandResult {}
    scene()
  })
}

fn failure(exit_code: Int, message: Str) -> CommandResult {
  CommandResult { exit_code, stderr: "neverold: {message}\n" }
}

// Runs a script, and returns its transcript.
fn play(script: Str) -> Text {
  result = run_command("run db", input: script)
  expect result.exit_code == 0 and result.stderr == ""
  result.stdout
}

// Runs the steps that a transcript shows, and expects just that transcript.
fn expect_transcript(expected: Str) {
  steps = expected.lines().filter_map(line => line.strip_prefix("> "))
  expect play(steps.join("\n")) == expected + "\n"
}

test "init makes an empty log for each copy" with scenarios {
  with_store(() => {
    expect read_file("db/copies") is some(text) and text.contains(`["east","west","north"]`)
    for log in ["copy-east", "copy-west", "copy-north", "sessions"] {
      expect read_file("db/{log}.log") == ""
    }
  })
}

test "init leaves a store alone, even one that has lost its list of copies" with scenarios {
  with_store(() => {
    expect run_command("init db south") == failure(1, "there's already a store in that folder")

    write_file("db/copy-east.log", "a commit\n")
    remove_file("db/copies")
    expect run_command("init db west east") == failure(1, `"db/copy-east.log": it already exists`)
    expect read_file("db/copy-east.log") == "a commit\n"
  })
}

test "init needs distinct, plain names" with scenarios {
  with_store(() => {
    expect run_command("init new {each("", "east east", "East", "../east", "a:1")}").exit_code == 2
    expect read_file("new/copies") is none
  })
}

test "of two inits at once, only one makes the store" with scenarios {
  with_store(() => check_concurrent("init new east", "init new west north"))
}

test "a session is sent to a copy that has its write" with scenarios {
  with_store(() => expect_transcript("""
    > ann at north: get plan; set plan "Gold Plus"; get plan
         1ms  ann has seen nothing
         1ms  north has caught up with ann, and serves it
         1ms  plan is not set
         1ms  plan is "Gold Plus", from this transaction
         1ms  committed as north:1, which depends on nothing
         1ms  ann's token is now north:1
    > ann at west: get plan
         2ms  ann has seen north:1
         2ms  west is behind: it lacks north:1
         2ms  east is behind: it lacks north:1
         2ms  north has caught up with ann, and serves it
         2ms  plan is "Gold Plus", from north:1
    > bob at west: get plan
         3ms  bob has seen nothing
         3ms  west has caught up with bob, and serves it
         3ms  plan is not set
    """))
}

test "a session that won't wait long enough is declined" with scenarios {
  with_store(() => {
    _ = play("ann at east: delete plan")
    expect_transcript("""
      > ann only west wait 0ms: set plan gold
           2ms  ann has seen east:1
           2ms  west is behind: it lacks east:1
           2ms  ann is declined, and nothing was read or written
      > ann only west wait 20ms: set plan gold
           3ms  ann has seen east:1
           3ms  west is behind: it lacks east:1
           3ms  ann waits, until 23ms at the latest
          23ms  west is behind: it lacks east:1
          23ms  ann is declined, and nothing was read or written
      > ann: get plan
          24ms  ann has seen east:1
          24ms  east has caught up with ann, and serves it
          24ms  plan is deleted, from east:1
      """)
  })
}

test "a script with a mistake changes nothing" with scenarios {
  with_store(() => {
    write_file("script", "ann: set plan gold\nann at south: get plan\n")
    expect run_command("run db script")
      == failure(2, "line 2, column 8: expected one of the copies: east, west, north")
    expect read_file("db/copy-east.log") == ""
  })
}

test "a script or a store that can't be read is reported" with scenarios {
  with_store(() => {
    expect run_command("run db missing") == failure(2, `"missing": no such file or folder`)
    expect run_command("run db", input: [0xff]) == failure(2, "the script isn't UTF-8")
    expect run_command("run other") == failure(1, `"other/copies": no such file or folder`)

    write_file("db/copy-west.log", "junk\nmore junk\n")
    expect run_command("run db") == failure(1, `"db/copy-west.log" is damaged at line 1`)
  })
}

test "the transcript says when an unfinished record was dropped" with scenarios {
  with_store(() => {
    write_file("db/copy-west.log", "1234")
    expect play("") == "     0ms  dropped an unfinished record of 4 bytes from copy-west.log\n"
    expect play("") == ""
  })
}
