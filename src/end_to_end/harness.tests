// What the end-to-end tests share: running the real main on a simulated machine, reading its
// transcript, and looking at its files. A helper that one file needs belongs in that file.
import io
import sim
import server/scenarios { CommandResult, read_file, read_file_bytes, run_command, write_file }
import ../main

// Runs a test on a simulated machine that has the program, and nothing else.
pub fn with_machine(scene: fn()) { scenarios.run(main.main, autostart: false, scene) }

// Runs a test on a machine that has a new store in the folder db.
pub fn with_store(scene: fn()) {
  with_machine(() => {
    expect run_command("init db east west north") == CommandResult {}
    scene()
  })
}

pub const copy_names: List<Text> = ["east", "west", "north", "south", "hub"]

pub fn failure(exit_code: Int, message: Str) -> CommandResult {
  CommandResult { exit_code, stderr: "neverold: {message}\n" }
}

// Adds the newline that ends a script's last line, if it has any, and runs it.
pub fn run_script(script: Str, folder: Str = "db") -> CommandResult {
  run_command("run {folder}", input: if script.is_empty() { "" } else { "{script}\n" })
}

// The same, for a script that has to end well. Returns its transcript.
pub fn play(script: Str) -> Text {
  result = run_script(script)
  expect result.exit_code == 0 and result.stderr == ""
  result.stdout
}

// A script that ends with this loses all that's on its way, so the next run finds copies behind.
pub const kill_all = "kill east\nkill west\nkill north"

// Pauses a run before each of its file operations in turn, and calls `meanwhile` during the pause.
pub fn run_with_pause(
  script: Str,
  meanwhile: concurrent fn(),
  last_operation: Int = 150,
) -> CommandResult {
  operation = each(1..=last_operation)
  (result, paused) =
    sim.pause_at_file_operation(operation, 1m, () => run_script(script), _ => meanwhile())

  if operation == last_operation { expect paused is none }  // So no operation was left out.
  result
}

pub fn steps_in(transcript: Str) -> Text {
  transcript.lines().filter_map(line => line.strip_prefix("> ")).join("\n")
}

// Cuts a transcript before each step. The first part is what comes before any, and may be empty.
pub fn parts_of(transcript: Str) -> List<Text> {
  var parts: List<Text> = [""]
  for line in transcript.lines() {
    if line.starts_with(">") { parts.push("") }
    parts[parts.size - 1].add("{line}\n")
  }

  parts
}

// Runs the steps that a transcript shows, and expects just that transcript.
pub fn expect_transcript(expected: Str) { expect play(steps_in(expected)) == expected + "\n" }

// The same, but the steps in `setup` come first in that run, and what they print is passed over.
pub fn expect_transcript_after(setup: Str, expected: Str) {
  (_, rest) = play("{setup}\nwait 0ms\n{steps_in(expected)}").cut_text("> wait 0ms\n")
  expect rest == expected + "\n"
}

pub fn contents_of(folder: Path) -> Map<Text, io.Stat> {
  Map.of(io.walk(folder, _ => true), entry => (entry.name, entry.stat))
}

// Returns each of the store's logs, by its path.
pub fn logs_on_disk() -> Map<Text, List<u8>> {
  paths = io.list_names("db").filter(name => name.ends_with(".log")).map(name => "db/{name}")
  Map.of(paths, path => (path, read_file_bytes(path) else panic("{path} was listed")))
}

// Changes some text in one of the store's files, so that its line no longer matches its checksum.
pub fn spoil(file: Str, text: Str, spoiled: Str) {
  contents = read_file("db/{file}") else panic("there's no {file}")
  expect contents.count(text) == 1
  write_file("db/{file}", contents.replace(text, spoiled))
}

// Expects the store to stay shut, with its logs as they were, and returns the message.
pub fn expect_store_shut() -> Text {
  before = logs_on_disk()
  result = run_script("ann: get plan")
  expect result.exit_code == 1 and result.stdout == "" and logs_on_disk() == before
  result.stderr
}

// However a run stopped, the next one has no reason to copy the logs unless a file failed.
pub fn expect_no_room_needed() { expect not io.exists("db/unfinished") }

// After this, only east has gold, and only ann has seen it.
pub const unseen_upgrade = "ann at east: set plan basic\nsettle\nann at east: set plan gold"

// After this, every copy has basic and then gold.
pub const gold_everywhere = "ann at east: set plan basic\nann at east: set plan gold\nsettle"
