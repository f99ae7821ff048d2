// These tests run the real main on a simulated machine.
import file_details
import io
import random
import system { FakeDisk, FakeLog }
import server/scenarios {
  CommandResult, check_concurrent, main_host, power_loss, read_file, remove_file, run_command,
  start_command, wait, write_file,
}
import ./log_file
import ./model { Model }
import ./spoiling
import ./end_to_end/harness {
  copy_names, expect_no_room_needed, expect_store_shut, failure, gold_everywhere, kill_all,
  logs_on_disk, parts_of, play, run_script, run_with_pause, spoil, steps_in, with_machine,
  with_store,
}

// Runs a script, and checks its transcript and the logs that it leaves against the model. Returns
// how many of its steps were reached.
fn check_script(edit model: Model, script: Str) -> Size {
  result = run_command("run db", input: script)
  model.check_run(result.stdout)
  steps = steps_in(result.stdout)
  if model.refused is some(id) {
    message = "that token has the commit {id}, which this store has never made"
    expect result == CommandResult { ..failure(1, message), stdout: result.stdout }
    expect script.starts_with(steps)
  } else {
    expect result.exit_code == 0 and result.stderr == "" and steps + "\n" == script
  }

  expect_no_room_needed()
  for name in model.copy_names {
    log = io.read_text("db/copy-{name}.log")
    expect Set.of(log.lines().map(line => spoiling.id_on(line, model.copy_names)))
      == model.commits_on(name)
  }

  steps.lines().size
}

// Half the time, this loses all that's on its way.
fn random_ending(names: [Text], edit rng: random.Rng) -> Text {
  if rng.below(2) == 0 { names.map(name => "kill {name}\n").join("") } else { "" }
}

test "random scripts keep every rule, from one run to the next" (seed: u32) with scenarios {
  set_time_limit(120s)
  names = copy_names[..each(1, 2, 3, 5)]
  with_machine(() => {
    expect run_command("init db {names.join(" ")}") == CommandResult {}
    var rng = random.new(seed), model = Model(names), step_count = 0
    while step_count < 100 {
      script = model.random_script(edit rng, 50) + random_ending(names, edit rng)
      step_count += check_script(edit model, script)
      if rng.below(2) == 0 { power_loss() }
    }

    model.check_run(play("settle\nshow"))
    expect model.has_converged()
  })
}

// Spoils the ends of some copies' logs. If that shuts the store, a backup is put in their place.
fn spoil_copies(edit model: Model, names: [Text], edit rng: random.Rng) {
  backup = logs_on_disk()
  var damaged = copy model
  for name in names {
    if rng.below(3) > 0 { continue }
    path = "db/copy-{name}.log"
    log = backup[path].utf8_lossy()
    spoiled = spoiling.spoil_end(log, edit rng)
    write_file(path, spoiled.bytes)
    for line in log.lines()[spoiled.sound_lines..] {
      damaged.lose(name, spoiling.id_on(line, names))
    }
  }

  gone = damaged.lost_everywhere()
  if gone.is_empty() {
    model = damaged
  } else {
    message = expect_store_shut()
    expect gone.any(id => message.contains("the commit {id},"))
    for path, log in backup { write_file(path, log) }
  }
}

test "random scripts keep every rule, however the ends of logs are spoiled between runs" (seed: u32)
    with scenarios {
  set_time_limit(120s)
  names = copy_names[..each(1, 2, 3, 5)]
  with_machine(() => {
    expect run_command("init db {names.join(" ")}") == CommandResult {}
    var rng = random.new(seed), model = Model(names)
    for _ in 0..8 {
      script = model.random_script(edit rng, 12) + random_ending(names, edit rng)
      _ = check_script(edit model, script)
      if rng.below(2) == 0 { power_loss() }
      spoil_copies(edit model, names, edit rng)
      if rng.below(3) == 0 {
        log = io.read_text("db/sessions.log")
        write_file("db/sessions.log", spoiling.spoil_last_line(log, edit rng))
        model.spoil_session_line()
      }
    }

    model.check_run(play("settle\nshow"))
    expect model.has_converged()
  })
}

// A plan and its price change together. Bob sees them, and bills for them on another copy.
const plan_change = """
  delay east north 1s
  ann at east: set plan gold; set price 30
  bob at east: get plan
  bob only west: set bill 30
  kill west
  restart west
  settle
  """

test "whatever fails during a run, the next one keeps every promise" with scenarios {
  with_store(() => {
    _ = play("cy: set plan basic; set price 10\nsettle")
    told = simulate(() => run_script(plan_change)).stdout

    // Nothing has been sent again yet, so this is just what each copy recovered.
    looks = copy_names[..3].map(name => "new-{name} only {name}: get plan; get price; get bill")
    for shown in parts_of(play("{looks.join("\n")}\n{kill_all}")) {
      expect shown.contains(`plan is "gold"`) == shown.contains(`price is "30"`)
      if shown.contains(`bill is "30"`) { expect shown.contains(`plan is "gold"`) }
    }

    power_loss()
    ann_sees_gold = play("ann at north: get plan\n{kill_all}").contains(`plan is "gold"`)
    bob_sees_gold = play("bob at north: get plan").contains(`plan is "gold"`)
    settled = play("settle\nshow")
    expect settled.count(`plan is "gold"`) == if ann_sees_gold { 3 } else { 0 }
    if told.contains("committed as east:2") { expect ann_sees_gold }
    if told.contains(`plan is "gold"`) { expect bob_sees_gold }
    if told.contains("committed as west:1") { expect settled.count(`bill is "30"`) == 3 }
  })
}

fn run_on_full_disk(script: Str) {
  main_host().edit_disk(disk => { disk.max_file_size = 10 })
  expect run_script(script).exit_code == 1
  main_host().edit_disk(disk => { disk.max_file_size = 1 << 30 })
}

test "only a run whose files fail leaves the next one to rewrite the logs" with scenarios {
  with_store(() => {
    run_on_full_disk("ann: set plan basic")
    expect io.exists("db/unfinished")

    _ = play("ann: set plan gold")
    before = io.stat("db/copy-east.log")
    _ = play("ann: get plan")
    expect io.stat("db/copy-east.log") == before and not io.exists("db/unfinished")
  })
}

test "a log that's reached through a link is rewritten where it is" with scenarios {
  with_store(() => {
    io.rename("db/copy-east.log", "db/moved.log")
    file_details.make_symlink("moved.log", "db/copy-east.log")
    _ = play("ann: set plan basic")
    run_on_full_disk("ann: set plan free")

    expect play("ann: get plan; set plan gold").contains(`plan is "basic"`)
    expect io.read_text("db/moved.log").contains("gold")
  })
}

table Concurrent | script: Str {
  write          | "ann at east: set plan gold\nsettle"
  other_write    | "ann at west: set plan basic"
  look           | "bob at east: get plan\nmerge bob ann"
}

test "two runs at once act as if one ran after the other" (first: Concurrent, second: Concurrent)
    with scenarios {
  set_time_limit(120s)
  with_store(() => {
    write_file("first", first.script + "\n")
    write_file("second", second.script + "\n")
    write_file("look", "show\n")
    check_concurrent("run db first", "run db second", reads: ["run db look"])
  })
}

test "no commit is lost when a second folder shares the store's files" with scenarios {
  set_time_limit(120s)
  with_store(() => {
    io.make_folders("twin")
    for name in io.list_names("db") { file_details.make_hard_link("db/{name}", "twin/{name}") }

    first = run_with_pause("ann at east: set plan gold", () => {
      write_file("told", run_script("bob at east: set bill 30", "twin").stdout)
    })

    told = first.stdout + (read_file("told") else "")
    shown = play("ann: get plan\nbob: get bill")
    expect told.contains("committed as")
    expect shown.count(", from east:") == told.count("committed as")
  })
}

test "a log that's a link to another is refused, and not waited for" with scenarios {
  with_store(() => {
    remove_file("db/copy-west.log")
    if each(true, false) {
      file_details.make_hard_link("db/copy-east.log", "db/copy-west.log")
    } else {
      file_details.make_symlink("copy-east.log", "db/copy-west.log")
    }

    expect run_script("show")
      == failure(1, `"db/copy-west.log" is already in use. Is it a link to another log?`)
  })
}

// Moves the store aside, and makes one in its place whose copies are in another order.
fn replace_store() {
  io.rename("db", "old") catch e { panic("{e}") }
  expect run_command("init db west east") == CommandResult {}
}

test "a script isn't played on a store that replaced the one it was read for" with scenarios {
  with_store(() => {
    waiting = start_command("run db")
    wait(1s)
    replace_store()
    waiting.type_text("ann only {each("east", "north")}: set plan gold\n")
    waiting.close_input()

    expect waiting.wait_for_exit(1m) == 1 and waiting.stdout() == ""
    expect waiting.stderr() == "neverold: \"db/copies\": it has changed since it was read\n"
  })
}

test "whenever a store is replaced, a run plays on the new one in full or not at all"
    with scenarios {
  set_time_limit(120s)
  with_store(() => {
    result = run_with_pause("kill east\nrestart east\nann at east: set plan gold", replace_store)
    shown = play("ann: get plan")
    if not shown.contains("plan is not set") {
      expect result.exit_code == 0 and shown.contains(`plan is "gold", from east:1`)
    }
  })
}

test "whenever a store is replaced as it's recovered or mended, the new one gets none of it"
    with scenarios {
  set_time_limit(120s)
  with_store(() => {
    _ = play(gold_everywhere)
    spoil("copy-east.log", "gold", "gxld")
    spoil("sessions.log", "[2]", "[0]")
    if each(false, true) { write_file("db/unfinished", "") }

    _ = run_with_pause("", replace_store, last_operation: 300)
    if io.exists("old") { expect logs_on_disk().all((_, log) => log.is_empty()) }
  })
}

// Runs a script once for each of its changes to the disk, with that change and the next one
// failing, so that the first can't be undone. `last_change` has to be beyond them all, which is
// checked by expecting that run to pass `is_undisturbed`.
fn run_as_disk_fails(
  script: Str,
  last_change: Int,
  is_undisturbed: fn(CommandResult) -> Bool,
) -> CommandResult {
  change = each(0..=last_change)
  main_host().edit_disk(disk => { disk.failing_changes = [change, 0] })
  result = run_script(script)
  main_host().edit_disk(disk => { disk.failing_changes = [] })

  if change == last_change { expect is_undisturbed(result) }
  result
}

test "what a run shows survives a power cut, wherever the disk failed in the run before"
    with scenarios {
  set_time_limit(120s)
  with_store(() => {
    _ = play("cy: set plan basic; set price 10\nsettle")
    _ = run_as_disk_fails(plan_change, 70, result => result.exit_code == 0)

    look = "settle\nbob: get plan; get bill\nshow"
    _ = play(look)
    before = play(look)
    power_loss()
    expect play(look) == before
  })
}

fn has_refused_token(result: CommandResult) -> Bool {
  result.stderr.starts_with("neverold: that token has the commit east:9,")
}

fn has_only_refused_token(result: CommandResult) -> Bool {
  has_refused_token(result) and result.stderr.count("\n") == 1
}

test "wherever the disk fails before or after a refused token, the next run is told to recover"
    with scenarios {
  set_time_limit(120s)
  with_store(() => {
    result = run_as_disk_fails("ann: set plan gold\nresume tv east:9", 40, has_only_refused_token)

    // A failure after the refused token doesn't hide it.
    expect result.exit_code == 1 and has_refused_token(result) == result.stdout.contains("> resume")
    if has_only_refused_token(result) { expect play("show").count("has east:1") == 3 }
    if result.stderr.contains(".log") { expect io.exists("db/unfinished") }

    _ = play("")
    before = play("show")
    power_loss()
    expect play("show") == before
  })
}

const end_of_clock = 72_057_594_037_927_936
const out_of_time = "that needs a time beyond the end of the clock, at 72057594037927936ms"

// Gives a new store's copies one commit, so that the next run's clock starts at `time`.
fn start_clock_at(time: Int, folder: Str = "db") {
  stamp = `{"id":{"origin":0,"number":1},"time":` + "{time}}"
  commit =
    `{"stamp":` + stamp + `,"session":"ann","needs":{"counts":[]},"writes":{"plan":"deleted"}}`
  for name in ["east", "west", "north"] {
    write_file("{folder}/copy-{name}.log", log_file.line_of(commit))
  }
}

test "a wait past the end of the clock stops the run" with scenarios {
  with_store(() => {
    start_clock_at(end_of_clock - 1000)
    expect run_script("wait 2s")
      == CommandResult { ..failure(1, out_of_time), stdout: "> wait 2s\n" }
  })
}

test "the clock's last millisecond can be used, by a session that needn't wait" with scenarios {
  with_store(() => {
    start_clock_at(end_of_clock - 1000)
    expect play("wait 999ms\nann: get plan")
      .ends_with("{end_of_clock}ms  plan is deleted, from east:1\n")
    expect run_script("wait 1s\nann: get plan")
      == CommandResult { ..failure(1, out_of_time), stdout: "> wait 1s\n> ann: get plan\n" }
  })
}

test "a commit that can't arrive before the clock ends is kept, and stops each run" with scenarios {
  with_store(() => {
    start_clock_at(end_of_clock - 100)
    result = run_script("ann: set plan gold")
    expect result == CommandResult { ..failure(1, out_of_time), stdout: result.stdout }
    expect result.stdout.contains("committed as east:2")

    expect run_script("show") == failure(1, out_of_time)
    expect io.read_text("db/copy-east.log").contains("gold")
  })
}

// Moves each time in a transcript on by `shift`, and says whether they all stay on the clock.
fn shifted(transcript: Str, shift: Int) -> (Text, Bool) {
  var text = "", fits = true
  for line in transcript.lines() {
    words = line.split(' ').map(word => {
      (digits, rest) = word.cut_text("ms")
      if digits.to_int() is some(time) and rest is some(end) and not line.starts_with(">") {
        if time + shift > end_of_clock { fits = false }
        "{time + shift}ms{end}"
      } else {
        Text(word)
      }
    })

    text.add(words.join(" ") + "\n")
  }

  (text, fits)
}

// This step does nothing but print the time.
const probe = "resume probe nothing"

// Like `parts_of`, but joins each step to the probe after it, which shows the time at its end.
fn probed_parts_of(transcript: Str) -> List<Text> {
  parts = parts_of(transcript)
  parts[..1] + parts[1..].chunks(2).map(step_and_probe => step_and_probe.join(""))
}

test "a late run is like an early one, until the first step that needs a time beyond the clock" (
  seed: u32,
) with scenarios {
  set_time_limit(120s)
  with_store(() => {
    var rng = random.new(seed)
    script = Model(copy_names[..3]).random_script(edit rng, 20).replace("\n", "\n{probe}\n")

    start = 1_000_000
    expect run_command("init early east west north") == CommandResult {}
    start_clock_at(start, "early")
    early = run_command("run early", input: script)

    late_start = end_of_clock - rng.below(each(3, 110, 700))
    start_clock_at(late_start)
    late = run_command("run db", input: script)
    expect_no_room_needed()

    var expected = ""
    for part in probed_parts_of(early.stdout) {
      (text, fits) = shifted(part, late_start - start)
      if not fits {
        expect late == CommandResult { ..failure(1, out_of_time), stdout: late.stdout }
        expect late.stdout.size > expected.size and (expected + text).starts_with(late.stdout)
        expect shifted(late.stdout, 0).1
        return
      }

      expected.add(text)
    }

    expect late == CommandResult { ..early, stdout: expected }
  })
}

// Standard output on a disk that has room for just so many bytes.
shared type SmallOutput { room: Int, printed: Text = "" }

SmallOutput is Console {
  fn print(edit self, text: Str) { @printed.add("{text}\n") }
  fn line(edit self, text: LogLine) { @printed.add("{text}\n") }
}

SmallOutput is Stdout {
  fn write(edit self, _data: [u8]) { panic("the transcript is printed by lines") }

  fn write_unbuffered(edit self, _data: [u8], _more_ms: Int) -> Stdout.write_unbuffered {
    panic("the transcript is printed by lines")
  }

  fn flush(edit self) -> Stdout.flush {
    if @printed.size > @room { :failed(:full) } else { :done }
  }
}

test "wherever the transcript is lost, no further step begins, and the run says how far it got" (
  seed: u32,
)
    with Fs, Disk, FileInfo, FileControl = FakeDisk.new(),
      Stdout, Console = SmallOutput { room: Int.max_value() },
      Log = FakeLog.new() {
  // Two stores are alike, and a run on either may begin by sending commits again.
  var rng = random.new(seed)
  io.save("setup", each("", "ann: set plan gold\nkill east\n"))
  for folder in ["whole", "db"] {
    expect init("./{folder}", ["east", "west", "north"]) == 0 and run("./{folder}", "setup") == 0
  }

  // Step n is at line 2n.
  steps = Model(copy_names[..3]).random_script(edit rng, 12).lines()
  io.save("script", steps.map(step => "# a comment\n{step}\n").join(""))
  Stdout.printed = ""
  _ = run("whole", "script")
  parts = parts_of(Stdout.printed)
  other_messages = replace(edit Log.lines, [])

  // The room runs out in the part that the run prints for this step, or before its first.
  step_count = rng.below(parts.size)
  expected = parts[..=step_count].join("")
  if expected.is_empty() { return }
  Stdout.printed = ""
  Stdout.room = expected.size - 1 - rng.below(parts[step_count].size)

  expect run("db", "script") == 1 and Stdout.printed == expected
  expect_no_room_needed()
  progress = if step_count == 0 {
    "No step was run"
  } else {
    "The last step that ran is at line {2 * step_count}"
  }

  lost = "neverold: the transcript can't be written: the disk is full. {progress}"
  expect Log.lines == if step_count == parts.size - 1 { other_messages + [lost] } else { [lost] }
}
