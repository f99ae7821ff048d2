// These tests run the real main on a simulated machine.
import server/scenarios {
  CommandResult, check_concurrent, read_file, remove_file, run_command, write_file,
}

// Runs a test on a machine that has a new store in the folder db.
fn with_store(scene: fn()) {
  scenarios.run(main, autostart: false, () => {
    expect run_command("init db east west north") == CommandResult {}
    scene()
  })
}

fn failure(exit_code: Int, message: Str) -> CommandResult {
  CommandResult { exit_code, stderr: "neverold: {message}\n" }
}

test "init makes an empty log for each copy" with scenarios {
  with_store(() => {
    expect read_file("db/copies") is some(text) and text.contains(`["east","west","north"]`)
    for log in ["copy-east", "copy-west", "copy-north", "sessions"] {
      expect read_file("db/{log}.log") == ""
    }
  })
}

test "init leaves a store alone, even one that has lost its list of copies" with scenarios {
  with_store(() => {
    expect run_command("init db south") == failure(1, "there's already a store in that folder")

    write_file("db/copy-east.log", "a commit\n")
    remove_file("db/copies")
    expect run_command("init db west east") == failure(1, `"db/copy-east.log": it already exists`)
    expect read_file("db/copy-east.log") == "a commit\n"
  })
}

test "init needs distinct, plain names" with scenarios {
  with_store(() => {
    expect run_command("init new {each("", "east east", "East", "../east", "a:1")}").exit_code == 2
    expect read_file("new/copies") is none
  })
}

test "of two inits at once, only one makes the store" with scenarios {
  with_store(() => check_concurrent("init new east", "init new west north"))
}
