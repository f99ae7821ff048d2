// Random scripts, whose transcripts and logs are checked against the model in model.tests (rules 1
// to 11 in NOTES.md).
import io
import random
import server/scenarios { CommandResult, power_loss, run_command, write_file }
import ../model { Model }
import ../spoiling
import ./harness {
  copy_names, expect_no_room_needed, expect_store_shut, failure, logs_on_disk, play, steps_in,
  with_machine,
}

// Runs a script, and checks its transcript and the logs that it leaves against the model. Returns
// how many of its steps were reached.
fn check_script(edit model: Model, script: Str) -> Size {
  result = run_command("run db", input: script)
  model.check_run(result.stdout)
  steps = steps_in(result.stdout)
  if model.refused is some(id) {
    message = "that token has the commit {id}, which this store has never made"
    expect result == CommandResult { ..failure(1, message), stdout: result.stdout }
    expect script.starts_with(steps)
  } else {
    expect result.exit_code == 0 and result.stderr == "" and steps + "\n" == script
  }

  expect_no_room_needed()
  for name in model.copy_names {
    log = io.read_text("db/copy-{name}.log")
    expect Set.of(log.lines().map(line => spoiling.id_on(line, model.copy_names)))
      == model.commits_on(name)
  }

  steps.lines().size
}

// Half the time, this loses all that's on its way.
fn random_ending(names: [Text], edit rng: random.Rng) -> Text {
  if rng.below(2) == 0 { names.map(name => "kill {name}\n").join("") } else { "" }
}

test "random scripts keep every rule, from one run to the next" (seed: u32) with scenarios {
  set_time_limit(120s)
  names = copy_names[..each(1, 2, 3, 5)]
  with_machine(() => {
    expect run_command("init db {names.join(" ")}") == CommandResult {}
    var rng = random.new(seed), model = Model(names), step_count = 0
    while step_count < 100 {
      script = model.random_script(edit rng, 50) + random_ending(names, edit rng)
      step_count += check_script(edit model, script)
      if rng.below(2) == 0 { power_loss() }
    }

    model.check_run(play("settle\nshow"))
    expect model.has_converged()
  })
}

// Spoils the ends of some copies' logs. If that shuts the store, a backup is put in their place.
fn spoil_copies(edit model: Model, names: [Text], edit rng: random.Rng) {
  backup = logs_on_disk()
  var damaged = copy model
  for name in names {
    if rng.below(3) > 0 { continue }
    path = "db/copy-{name}.log"
    log = backup[path].utf8_lossy()
    spoiled = spoiling.spoil_end(log, edit rng)
    write_file(path, spoiled.bytes)
    for line in log.lines()[spoiled.sound_lines..] {
      damaged.lose(name, spoiling.id_on(line, names))
    }
  }

  gone = damaged.lost_everywhere()
  if gone.is_empty() {
    model = damaged
  } else {
    message = expect_store_shut()
    expect gone.any(id => message.contains("the commit {id},"))
    for path, log in backup { write_file(path, log) }
  }
}

test "random scripts keep every rule, however the ends of logs are spoiled between runs" (seed: u32)
    with scenarios {
  set_time_limit(120s)
  names = copy_names[..each(1, 2, 3, 5)]
  with_machine(() => {
    expect run_command("init db {names.join(" ")}") == CommandResult {}
    var rng = random.new(seed), model = Model(names)
    for _ in 0..8 {
      script = model.random_script(edit rng, 12) + random_ending(names, edit rng)
      _ = check_script(edit model, script)
      if rng.below(2) == 0 { power_loss() }
      spoil_copies(edit model, names, edit rng)
      if rng.below(3) == 0 {
        log = io.read_text("db/sessions.log")
        write_file("db/sessions.log", spoiling.spoil_last_line(log, edit rng))
        model.spoil_session_line()
      }
    }

    model.check_run(play("settle\nshow"))
    expect model.has_converged()
  })
}
