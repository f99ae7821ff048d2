// Reading a script. If it has a mistake, is cut short or can't be read, none of it is run.
import server/scenarios { CommandResult, read_file, run_command, write_file }
import ./harness { contents_of, failure, logs_on_disk, steps_in, with_machine, with_store }

test "a script with a mistake changes nothing" with scenarios {
  with_store(() => {
    write_file("script", "ann: set plan gold\nann at south: get plan\n")
    expect run_command("run db script")
      == failure(2, "line 2, column 8: expected one of the copies: east, west, north")
    expect read_file("db/copy-east.log") == ""
  })
}

test "a script or a store that can't be read is reported" with scenarios {
  with_store(() => {
    expect run_command("run db missing") == failure(2, `"missing": no such file or folder`)
    expect run_command("run db", input: [0xff, '\n']) == failure(2, "the script isn't UTF-8")
    expect run_command("run other") == failure(1, `"other/copies": no such file or folder`)

    write_file("db/copy-west.log", "junk\nmore junk\n")
    expect run_command("run db") == failure(1, `"db/copy-west.log" is damaged at line 1`)
  })
}

fn cut_short(line: Int) -> CommandResult {
  failure(2, "line {line} may have been cut short. If it's whole, end it with a newline")
}

test "a script whose last value is cut short commits nothing" with scenarios {
  with_store(() => {
    expect run_command("run db", input: "ann: set plan basic\nann: set plan gold; set bill 3")
      == cut_short(2)
    expect logs_on_disk().all((_, log) => log.is_empty())
  })
}

test "wherever a script is cut, either just whole lines run or nothing does" with scenarios {
  lines: List<Text> = [
    "ann at east: set plan gold; set bill 30\n",
    "\n",
    "# a comment\n",
    "wait 25ms\r\n",
    "bob: set \"home zone\" \"Café 😀\"; delete plans  # why\n",
    "merge ann bobby\n",
  ]
  whole = lines.join("")
  cut = whole.bytes[..each(0..=whole.size)]
  whole_lines = lines[..cut.count(byte => byte == '\n')]

  with_store(() => {
    write_file("script", cut)
    before = contents_of("db")
    result = if each(true, false) {
      run_command("run db script")
    } else {
      run_command("run db", input: cut)
    }

    if cut.size == whole_lines.sum(line => line.size) {
      steps =
        whole_lines.map(line => Text(line.trim())).filter(step => step != "" and step[0] != '#')
      expect result.exit_code == 0 and steps_in(result.stdout) == steps.join("\n")
    } else {
      expect result == cut_short(whole_lines.size + 1) and contents_of("db") == before
    }
  })
}

test "a script file may have CRLF, comments and blank lines" with scenarios {
  with_machine(() => {
    write_file("work/notes", "call Ann back\n")
    expect run_command("init work east west") == CommandResult {}

    transcript = """
      > phone at east: set plan gold
           1ms  phone has seen nothing
           1ms  east has caught up with phone, and serves it
           1ms  committed as east:1, which depends on nothing
           1ms  phone's token is now east:1
           1ms  east:1 is sent out: west gets it at 101ms
      > watch at west: set roaming on
           2ms  watch has seen nothing
           2ms  west has caught up with watch, and serves it
           2ms  committed as west:1, which depends on nothing
           2ms  watch's token is now west:1
           2ms  west:1 is sent out: east gets it at 102ms
      > merge phone watch
           2ms  phone has seen east:1, and watch has seen west:1
           2ms  both tokens are now east:1,west:1
      > watch: get plan; get roaming
           3ms  watch has seen east:1,west:1
           3ms  east is behind: it lacks west:1
           3ms  west is behind: it lacks east:1
           3ms  watch waits, until 1003ms at the latest
         101ms  west applies east:1
         101ms  east is behind: it lacks west:1
         101ms  west has caught up with watch, and serves it
         101ms  plan is "gold", from east:1
         101ms  roaming is "on", from west:1
      > resume tv nothing
         101ms  tv's token is now nothing
      > resume tv west:1
         101ms  tv's token is now west:1
      > tv only east: get roaming
         102ms  east applies west:1
         102ms  tv has seen west:1
         102ms  east has caught up with tv, and serves it
         102ms  roaming is "on", from west:1
      """
    steps = steps_in(transcript).lines()
    lines = ["# Ann has two devices.", steps[0], ""] + steps[1..]
    write_file("devices.txt", lines.join("\r\n") + "\r\n")
    expect run_command("run work devices.txt") == CommandResult { stdout: transcript + "\n" }

    expect run_command("init work north") == failure(1, "there's already a store in that folder")
    expect read_file("work/notes") == "call Ann back\n"
  })
}
