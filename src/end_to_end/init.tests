// Making a store, which leaves my own files alone (rule 12 in NOTES.md).
import file_details
import file_trees
import io
import server/scenarios {
  CommandResult, check_all_or_nothing, check_concurrent, read_file, remove_file, run_command,
  write_file,
}
import ./harness { contents_of, failure, run_with_pause, with_machine, with_store }

test "init makes an empty log for each copy" with scenarios {
  with_store(() => {
    expect read_file("db/copies") is some(text) and text.contains(`["east","west","north"]`)
    for log in ["copy-east", "copy-west", "copy-north", "sessions"] {
      expect read_file("db/{log}.log") == ""
    }
  })
}

test "init needs distinct, plain names" with scenarios {
  with_store(() => {
    expect run_command("init new {each("", "east east", "East", "../east", "a:1")}").exit_code == 2
    expect read_file("new/copies") is none
  })
}

test "init leaves a store alone, even one that has lost its list of copies" with scenarios {
  with_store(() => {
    expect run_command("init db south") == failure(1, "there's already a store in that folder")

    write_file("db/copy-east.log", "a commit\n")
    remove_file("db/copies")
    expect run_command("init db west east") == failure(1, `"db/copy-east.log": it already exists`)
    expect read_file("db/copy-east.log") == "a commit\n"
  })
}

test "of two inits at once, only one makes the store" with scenarios {
  with_store(() => check_concurrent("init new east", "init new west north"))
}

test "whatever fails, init makes a whole store or none" with scenarios {
  with_store(() => {
    write_file("look", "show\n")
    check_all_or_nothing("init new east west", reads: ["run new look"])
  })
}

// A folder that has files of mine

fn names_taken(names: Str) -> CommandResult {
  failure(1, "that folder already has {names}, which a store would take for its own")
}

test "init refuses a folder that has a name which runs use, and says which" with scenarios {
  with_store(() => {
    name = each("unfinished", "mending", "forgotten")
    (path, text) = each((name, "call Ann back\n"), (name, ""), ("{name}/notes", "call Ann back\n"))
    write_file("work/{path}", text)

    expect run_command("init work east west") == names_taken(name)
    expect io.list_names("work") == [name] and read_file("work/{path}") == text
  })
}

test "init names all that's in its way" with scenarios {
  with_store(() => {
    for name in ["forgotten", "unfinished"] { write_file("work/{name}", "notes\n") }
    expect run_command("init work east west") == names_taken("unfinished, forgotten")
  })
}

test "init makes no log in a folder that it refuses for another" with scenarios {
  with_store(() => {
    write_file("work/copy-west.log", "notes\n")
    expect run_command("init work east west")
      == failure(1, `"work/copy-west.log": it already exists`)
    expect io.list_names("work") == ["copy-west.log"]
  })
}

test "if several logs are in init's way, it names sessions.log before a copy's" with scenarios {
  with_store(() => {
    for log in ["copy-east", "sessions"] { write_file("work/{log}.log", "notes\n") }
    expect run_command("init work east west")
      == failure(1, `"work/sessions.log": it already exists`)
  })
}

const store_names: List<Text> = [
  "copies", "sessions.log", "copy-east.log", "copy-west.log", "copy-north.log", "unfinished",
  "mending", "forgotten",
]

test "no run ever makes a file but those in store_names" with scenarios {
  set_time_limit(120s)
  with_store(() => {
    write_file("db/sessions.log", "junk")
    _ = run_with_pause("ann: set plan gold\nkill east\nrestart east", () => {
      names = io.list_names("db") catch e { panic("{e}") }
      expect names.all(name => store_names.has(name) or file_trees.is_unfinished(name))
    }, last_operation: 300)
  })
}

type Belonging = notes | empty | read_only | folder | pipe | link | dangling_link | hard_link

// A link is to my empty file, work/blank.
fn put(kind: Belonging, path: Path) {
  match kind {
    :notes => io.save(path, "call Ann back\n")
    :empty => io.save(path, "")
    :read_only => {
      io.save(path, "")
      file_details.chmod(path, 0o444)
    }
    :folder => io.make_folders(path)
    :pipe => file_details.make_pipe(path, 0o644)
    :link => file_details.make_symlink("blank", path)
    :dangling_link => file_details.make_symlink("nowhere", path)
    :hard_link => file_details.make_hard_link("work/blank", path)
  }
}

test "whatever I have in a folder, making and using a store there leaves it as it was"
    with scenarios {
  with_machine(() => {
    name = each(store_names + ["plans", "copy-south.log"])
    kind = each(Belonging.all)
    write_file("work/blank", "")
    put(kind, "work/{name}")
    mine = contents_of("work")

    // An empty log can't be told from one that an interrupted init left.
    is_leftover = store_names.has(name) and name.ends_with(".log") and kind is :empty
    result = run_command("init work east west north")
    if store_names.has(name) and not is_leftover {
      expect result.exit_code == 1 and contents_of("work") == mine
      expect name == "copies" or result.stderr.contains(name)
      return
    }

    // This run mends the store, so it uses every file that a run can.
    expect result == CommandResult {}
    write_file("work/sessions.log", "junk")
    expect run_command("run work", input: "ann: set plan gold\n").exit_code == 0
    now = contents_of("work")
    expect mine.all((entry, stat) => now.get(entry) == stat or (is_leftover and entry == name))
  })
}
