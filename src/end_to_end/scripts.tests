// Scripts that have a mistake, are cut short or can't be read. None of such a script is run.
import server/scenarios { CommandResult, read_file, run_command, write_file }
import ./harness { contents_of, failure, logs_on_disk, steps_in, with_store }

test "a script with a mistake changes nothing" with scenarios {
  with_store(() => {
    write_file("script", "ann: set plan gold\nann at south: get plan\n")
    expect run_command("run db script")
      == failure(2, "line 2, column 8: expected one of the copies: east, west, north")
    expect read_file("db/copy-east.log") == ""
  })
}

test "a script or a store that can't be read is reported" with scenarios {
  with_store(() => {
    expect run_command("run db missing") == failure(2, `"missing": no such file or folder`)
    expect run_command("run db", input: [0xff, '\n']) == failure(2, "the script isn't UTF-8")
    expect run_command("run other") == failure(1, `"other/copies": no such file or folder`)

    write_file("db/copy-west.log", "junk\nmore junk\n")
    expect run_command("run db") == failure(1, `"db/copy-west.log" is damaged at line 1`)
  })
}

fn cut_short(line: Int) -> CommandResult {
  failure(2, "line {line} may have been cut short. If it's whole, end it with a newline")
}

test "a script whose last value is cut short commits nothing" with scenarios {
  with_store(() => {
    expect run_command("run db", input: "ann: set plan basic\nann: set plan gold; set bill 3")
      == cut_short(2)
    expect logs_on_disk().all((_, log) => log.is_empty())
  })
}

test "wherever a script is cut, either just whole lines run or nothing does" with scenarios {
  lines: List<Text> = [
    "ann at east: set plan gold; set bill 30\n",
    "\n",
    "# a comment\n",
    "wait 25ms\r\n",
    "bob: set \"home zone\" \"Café 😀\"; delete plans  # why\n",
    "merge ann bobby\n",
  ]
  whole = lines.join("")
  cut = whole.bytes[..each(0..=whole.size)]
  whole_lines = lines[..cut.count(byte => byte == '\n')]

  with_store(() => {
    write_file("script", cut)
    before = contents_of("db")
    result = if each(true, false) {
      run_command("run db script")
    } else {
      run_command("run db", input: cut)
    }

    if cut.size == whole_lines.sum(line => line.size) {
      steps =
        whole_lines.map(line => Text(line.trim())).filter(step => step != "" and step[0] != '#')
      expect result.exit_code == 0 and steps_in(result.stdout) == steps.join("\n")
    } else {
      expect result == cut_short(whole_lines.size + 1) and contents_of("db") == before
    }
  })
}
