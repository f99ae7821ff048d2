// A transcript that can't be written (rule 13 in NOTES.md). This calls main's own functions, so
// that it can fake the output. The other tests of the whole program are in end_to_end/, by subject.
import io
import random
import system { FakeDisk, FakeLog }
import ./model { Model }
import ./end_to_end/harness { copy_names, expect_no_room_needed, parts_of }

// Standard output on a disk that has room for just so many bytes.
shared type SmallOutput { room: Int, printed: Text = "" }

SmallOutput is Console {
  fn print(edit self, text: Str) { @printed.add("{text}\n") }
  fn line(edit self, text: LogLine) { @printed.add("{text}\n") }
}

SmallOutput is Stdout {
  fn write(edit self, _data: [u8]) { panic("the transcript is printed by lines") }

  fn write_unbuffered(edit self, _data: [u8], _more_ms: Int) -> Stdout.write_unbuffered {
    panic("the transcript is printed by lines")
  }

  fn flush(edit self) -> Stdout.flush {
    if @printed.size > @room { :failed(:full) } else { :done }
  }
}

test "wherever the transcript is lost, no further step begins, and the run says how far it got" (
  seed: u32,
)
    with Fs, Disk, FileInfo, FileControl = FakeDisk.new(),
      Stdout, Console = SmallOutput { room: Int.max_value() },
      Log = FakeLog.new() {
  // Two stores are alike, and a run on either may begin by sending commits again.
  var rng = random.new(seed)
  io.save("setup", each("", "ann: set plan gold\nkill east\n"))
  for folder in ["whole", "db"] {
    expect init("./{folder}", ["east", "west", "north"]) == 0 and run("./{folder}", "setup") == 0
  }

  // Step n is at line 2n.
  steps = Model(copy_names[..3]).random_script(edit rng, 12).lines()
  io.save("script", steps.map(step => "# a comment\n{step}\n").join(""))
  Stdout.printed = ""
  _ = run("whole", "script")
  parts = parts_of(Stdout.printed)
  other_messages = replace(edit Log.lines, [])

  // The room runs out in the part that the run prints for this step, or before its first.
  step_count = rng.below(parts.size)
  expected = parts[..=step_count].join("")
  if expected.is_empty() { return }
  Stdout.printed = ""
  Stdout.room = expected.size - 1 - rng.below(parts[step_count].size)

  expect run("db", "script") == 1 and Stdout.printed == expected
  expect_no_room_needed()
  progress = if step_count == 0 {
    "No step was run"
  } else {
    "The last step that ran is at line {2 * step_count}"
  }

  lost = "neverold: the transcript can't be written: the disk is full. {progress}"
  expect Log.lines == if step_count == parts.size - 1 { other_messages + [lost] } else { [lost] }
}
