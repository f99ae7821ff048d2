// These tests run the real main on a simulated machine.
import io
import random
import system { FakeDisk, FakeLog }
import server/scenarios { CommandResult, power_loss, run_command, write_file }
import ./log_file
import ./model { Model }
import ./spoiling
import ./end_to_end/harness {
  copy_names, expect_no_room_needed, expect_store_shut, failure, logs_on_disk, parts_of, play,
  run_script, steps_in, with_machine, with_store,
}

// Runs a script, and checks its transcript and the logs that it leaves against the model. Returns
// how many of its steps were reached.
fn check_script(edit model: Model, script: Str) -> Size {
  result = run_command("run db", input: script)
  model.check_run(result.stdout)
  steps = steps_in(result.stdout)
  if model.refused is some(id) {
    message = "that token has the commit {id}, which this store has never made"
    expect result == CommandResult { ..failure(1, message), stdout: result.stdout }
    expect script.starts_with(steps)
  } else {
    expect result.exit_code == 0 and result.stderr == "" and steps + "\n" == script
  }

  expect_no_room_needed()
  for name in model.copy_names {
    log = io.read_text("db/copy-{name}.log")
    expect Set.of(log.lines().map(line => spoiling.id_on(line, model.copy_names)))
      == model.commits_on(name)
  }

  steps.lines().size
}

// Half the time, this loses all that's on its way.
fn random_ending(names: [Text], edit rng: random.Rng) -> Text {
  if rng.below(2) == 0 { names.map(name => "kill {name}\n").join("") } else { "" }
}

test "random scripts keep every rule, from one run to the next" (seed: u32) with scenarios {
  set_time_limit(120s)
  names = copy_names[..each(1, 2, 3, 5)]
  with_machine(() => {
    expect run_command("init db {names.join(" ")}") == CommandResult {}
    var rng = random.new(seed), model = Model(names), step_count = 0
    while step_count < 100 {
      script = model.random_script(edit rng, 50) + random_ending(names, edit rng)
      step_count += check_script(edit model, script)
      if rng.below(2) == 0 { power_loss() }
    }

    model.check_run(play("settle\nshow"))
    expect model.has_converged()
  })
}

// Spoils the ends of some copies' logs. If that shuts the store, a backup is put in their place.
fn spoil_copies(edit model: Model, names: [Text], edit rng: random.Rng) {
  backup = logs_on_disk()
  var damaged = copy model
  for name in names {
    if rng.below(3) > 0 { continue }
    path = "db/copy-{name}.log"
    log = backup[path].utf8_lossy()
    spoiled = spoiling.spoil_end(log, edit rng)
    write_file(path, spoiled.bytes)
    for line in log.lines()[spoiled.sound_lines..] {
      damaged.lose(name, spoiling.id_on(line, names))
    }
  }

  gone = damaged.lost_everywhere()
  if gone.is_empty() {
    model = damaged
  } else {
    message = expect_store_shut()
    expect gone.any(id => message.contains("the commit {id},"))
    for path, log in backup { write_file(path, log) }
  }
}

test "random scripts keep every rule, however the ends of logs are spoiled between runs" (seed: u32)
    with scenarios {
  set_time_limit(120s)
  names = copy_names[..each(1, 2, 3, 5)]
  with_machine(() => {
    expect run_command("init db {names.join(" ")}") == CommandResult {}
    var rng = random.new(seed), model = Model(names)
    for _ in 0..8 {
      script = model.random_script(edit rng, 12) + random_ending(names, edit rng)
      _ = check_script(edit model, script)
      if rng.below(2) == 0 { power_loss() }
      spoil_copies(edit model, names, edit rng)
      if rng.below(3) == 0 {
        log = io.read_text("db/sessions.log")
        write_file("db/sessions.log", spoiling.spoil_last_line(log, edit rng))
        model.spoil_session_line()
      }
    }

    model.check_run(play("settle\nshow"))
    expect model.has_converged()
  })
}

const end_of_clock = 72_057_594_037_927_936
const out_of_time = "that needs a time beyond the end of the clock, at 72057594037927936ms"

// Gives a new store's copies one commit, so that the next run's clock starts at `time`.
fn start_clock_at(time: Int, folder: Str = "db") {
  stamp = `{"id":{"origin":0,"number":1},"time":` + "{time}}"
  commit =
    `{"stamp":` + stamp + `,"session":"ann","needs":{"counts":[]},"writes":{"plan":"deleted"}}`
  for name in ["east", "west", "north"] {
    write_file("{folder}/copy-{name}.log", log_file.line_of(commit))
  }
}

test "a wait past the end of the clock stops the run" with scenarios {
  with_store(() => {
    start_clock_at(end_of_clock - 1000)
    expect run_script("wait 2s")
      == CommandResult { ..failure(1, out_of_time), stdout: "> wait 2s\n" }
  })
}

test "the clock's last millisecond can be used, by a session that needn't wait" with scenarios {
  with_store(() => {
    start_clock_at(end_of_clock - 1000)
    expect play("wait 999ms\nann: get plan")
      .ends_with("{end_of_clock}ms  plan is deleted, from east:1\n")
    expect run_script("wait 1s\nann: get plan")
      == CommandResult { ..failure(1, out_of_time), stdout: "> wait 1s\n> ann: get plan\n" }
  })
}

test "a commit that can't arrive before the clock ends is kept, and stops each run" with scenarios {
  with_store(() => {
    start_clock_at(end_of_clock - 100)
    result = run_script("ann: set plan gold")
    expect result == CommandResult { ..failure(1, out_of_time), stdout: result.stdout }
    expect result.stdout.contains("committed as east:2")

    expect run_script("show") == failure(1, out_of_time)
    expect io.read_text("db/copy-east.log").contains("gold")
  })
}

// Moves each time in a transcript on by `shift`, and says whether they all stay on the clock.
fn shifted(transcript: Str, shift: Int) -> (Text, Bool) {
  var text = "", fits = true
  for line in transcript.lines() {
    words = line.split(' ').map(word => {
      (digits, rest) = word.cut_text("ms")
      if digits.to_int() is some(time) and rest is some(end) and not line.starts_with(">") {
        if time + shift > end_of_clock { fits = false }
        "{time + shift}ms{end}"
      } else {
        Text(word)
      }
    })

    text.add(words.join(" ") + "\n")
  }

  (text, fits)
}

// This step does nothing but print the time.
const probe = "resume probe nothing"

// Like `parts_of`, but joins each step to the probe after it, which shows the time at its end.
fn probed_parts_of(transcript: Str) -> List<Text> {
  parts = parts_of(transcript)
  parts[..1] + parts[1..].chunks(2).map(step_and_probe => step_and_probe.join(""))
}

test "a late run is like an early one, until the first step that needs a time beyond the clock" (
  seed: u32,
) with scenarios {
  set_time_limit(120s)
  with_store(() => {
    var rng = random.new(seed)
    script = Model(copy_names[..3]).random_script(edit rng, 20).replace("\n", "\n{probe}\n")

    start = 1_000_000
    expect run_command("init early east west north") == CommandResult {}
    start_clock_at(start, "early")
    early = run_command("run early", input: script)

    late_start = end_of_clock - rng.below(each(3, 110, 700))
    start_clock_at(late_start)
    late = run_command("run db", input: script)
    expect_no_room_needed()

    var expected = ""
    for part in probed_parts_of(early.stdout) {
      (text, fits) = shifted(part, late_start - start)
      if not fits {
        expect late == CommandResult { ..failure(1, out_of_time), stdout: late.stdout }
        expect late.stdout.size > expected.size and (expected + text).starts_with(late.stdout)
        expect shifted(late.stdout, 0).1
        return
      }

      expected.add(text)
    }

    expect late == CommandResult { ..early, stdout: expected }
  })
}

// Standard output on a disk that has room for just so many bytes.
shared type SmallOutput { room: Int, printed: Text = "" }

SmallOutput is Console {
  fn print(edit self, text: Str) { @printed.add("{text}\n") }
  fn line(edit self, text: LogLine) { @printed.add("{text}\n") }
}

SmallOutput is Stdout {
  fn write(edit self, _data: [u8]) { panic("the transcript is printed by lines") }

  fn write_unbuffered(edit self, _data: [u8], _more_ms: Int) -> Stdout.write_unbuffered {
    panic("the transcript is printed by lines")
  }

  fn flush(edit self) -> Stdout.flush {
    if @printed.size > @room { :failed(:full) } else { :done }
  }
}

test "wherever the transcript is lost, no further step begins, and the run says how far it got" (
  seed: u32,
)
    with Fs, Disk, FileInfo, FileControl = FakeDisk.new(),
      Stdout, Console = SmallOutput { room: Int.max_value() },
      Log = FakeLog.new() {
  // Two stores are alike, and a run on either may begin by sending commits again.
  var rng = random.new(seed)
  io.save("setup", each("", "ann: set plan gold\nkill east\n"))
  for folder in ["whole", "db"] {
    expect init("./{folder}", ["east", "west", "north"]) == 0 and run("./{folder}", "setup") == 0
  }

  // Step n is at line 2n.
  steps = Model(copy_names[..3]).random_script(edit rng, 12).lines()
  io.save("script", steps.map(step => "# a comment\n{step}\n").join(""))
  Stdout.printed = ""
  _ = run("whole", "script")
  parts = parts_of(Stdout.printed)
  other_messages = replace(edit Log.lines, [])

  // The room runs out in the part that the run prints for this step, or before its first.
  step_count = rng.below(parts.size)
  expected = parts[..=step_count].join("")
  if expected.is_empty() { return }
  Stdout.printed = ""
  Stdout.room = expected.size - 1 - rng.below(parts[step_count].size)

  expect run("db", "script") == 1 and Stdout.printed == expected
  expect_no_room_needed()
  progress = if step_count == 0 {
    "No step was run"
  } else {
    "The last step that ran is at line {2 * step_count}"
  }

  lost = "neverold: the transcript can't be written: the disk is full. {progress}"
  expect Log.lines == if step_count == parts.size - 1 { other_messages + [lost] } else { [lost] }
}
