// Runs that come to the end of the simulated clock.
import io
import random
import server/scenarios { CommandResult, run_command, write_file }
import ../log_file
import ../model { Model }
import ./harness {
  copy_names, expect_no_room_needed, failure, parts_of, play, run_script, with_store,
}

const end_of_clock = 72_057_594_037_927_936
const out_of_time = "that needs a time beyond the end of the clock, at 72057594037927936ms"

// Gives a new store's copies one commit, so that the next run's clock starts at `time`.
fn start_clock_at(time: Int, folder: Str = "db") {
  stamp = `{"id":{"origin":0,"number":1},"time":` + "{time}}"
  commit =
    `{"stamp":` + stamp + `,"session":"ann","needs":{"counts":[]},"writes":{"plan":"deleted"}}`
  for name in ["east", "west", "north"] {
    write_file("{folder}/copy-{name}.log", log_file.line_of(commit))
  }
}

test "a wait past the end of the clock stops the run" with scenarios {
  with_store(() => {
    start_clock_at(end_of_clock - 1000)
    expect run_script("wait 2s")
      == CommandResult { ..failure(1, out_of_time), stdout: "> wait 2s\n" }
  })
}

test "the clock's last millisecond can be used, by a session that needn't wait" with scenarios {
  with_store(() => {
    start_clock_at(end_of_clock - 1000)
    expect play("wait 999ms\nann: get plan")
      .ends_with("{end_of_clock}ms  plan is deleted, from east:1\n")
    expect run_script("wait 1s\nann: get plan")
      == CommandResult { ..failure(1, out_of_time), stdout: "> wait 1s\n> ann: get plan\n" }
  })
}

test "a commit that can't arrive before the clock ends is kept, and stops each run" with scenarios {
  with_store(() => {
    start_clock_at(end_of_clock - 100)
    result = run_script("ann: set plan gold")
    expect result == CommandResult { ..failure(1, out_of_time), stdout: result.stdout }
    expect result.stdout.contains("committed as east:2")

    expect run_script("show") == failure(1, out_of_time)
    expect io.read_text("db/copy-east.log").contains("gold")
  })
}

// Moves each time in a transcript on by `shift`, and says whether they all stay on the clock.
fn shifted(transcript: Str, shift: Int) -> (Text, Bool) {
  var text = "", fits = true
  for line in transcript.lines() {
    words = line.split(' ').map(word => {
      (digits, rest) = word.cut_text("ms")
      if digits.to_int() is some(time) and rest is some(end) and not line.starts_with(">") {
        if time + shift > end_of_clock { fits = false }
        "{time + shift}ms{end}"
      } else {
        Text(word)
      }
    })

    text.add(words.join(" ") + "\n")
  }

  (text, fits)
}

// This step does nothing but print the time.
const probe = "resume probe nothing"

// Like `parts_of`, but joins each step to the probe after it, which shows the time at its end.
fn probed_parts_of(transcript: Str) -> List<Text> {
  parts = parts_of(transcript)
  parts[..1] + parts[1..].chunks(2).map(step_and_probe => step_and_probe.join(""))
}

test "a late run is like an early one, until the first step that needs a time beyond the clock" (
  seed: u32,
) with scenarios {
  set_time_limit(120s)
  with_store(() => {
    var rng = random.new(seed)
    script = Model(copy_names[..3]).random_script(edit rng, 20).replace("\n", "\n{probe}\n")

    start = 1_000_000
    expect run_command("init early east west north") == CommandResult {}
    start_clock_at(start, "early")
    early = run_command("run early", input: script)

    late_start = end_of_clock - rng.below(each(3, 110, 700))
    start_clock_at(late_start)
    late = run_command("run db", input: script)
    expect_no_room_needed()

    var expected = ""
    for part in probed_parts_of(early.stdout) {
      (text, fits) = shifted(part, late_start - start)
      if not fits {
        expect late == CommandResult { ..failure(1, out_of_time), stdout: late.stdout }
        expect late.stdout.size > expected.size and (expected + text).starts_with(late.stdout)
        expect shifted(late.stdout, 0).1
        return
      }

      expected.add(text)
    }

    expect late == CommandResult { ..early, stdout: expected }
  })
}
