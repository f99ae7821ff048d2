// The command line of neverold, a replicated record store that never shows a session an old record.
import cli
import error
import io
import system
import ./copies { Copies, Names }
import ./engine
import ./layout
import ./node
import ./replica
import ./script
import ./sessions
import ./store

// A replicated record store that serves each session only from copies that have caught up with it.
type Command =
  | init(store: cli.File, copies: Names)  // make a store in a folder, with these copies
  // play a script, or standard input, and explain each step
  | run(store: cli.File, script: cli.File?)

Command is cli.Cli

const store_failed: u8 = 1
const bad_input: u8 = 2

// Runs take turns by the store's lock. None waits long for a log, which it might hold itself.
claim before io.open_appender(wait: limit) { limit <= 1m }

// Output is written and checked between any two transactions, and none runs once some is lost.
claim before store.Store.execute(_, _, _, _) {
  Stdout.flush never returned :failed(_)
    and after store.Store.execute returned _ { Stdout.flush returned :done }
}

// A commit or a token only takes effect through the method that logs it, or as a log is read.
claim never uses replica.Replica.apply except [node.Node.apply, node.recover]
claim never uses sessions.Tokens.add except [sessions.Sessions.record, sessions.recover]

fn init(folder: Path, take names: Names) -> u8 {
  layout.create(folder, Copies { names }) catch e {
    return io.report(store_failed, "neverold: {e}")
  }

  0
}

// The whole script is checked before any of it runs, so a mistake in it changes nothing.
fn run(folder: Path, script_path: Path?) -> u8 {
  // A name in the script means the copy that has that name in the store it's played on.
  claim before engine.play(opened, _) { last script.parse(_, opened.copies) returned _ }

  copies = layout.read_copies(folder) catch e { return io.report(store_failed, "neverold: {e}") }
  text = read_script(script_path) catch e { return io.report(bad_input, "neverold: {e}") }
  lines = script.parse(text, copies) catch e {
    message = system.unquoted_line(e.message)
    return io.report(bad_input, "neverold: line {e.line}, column {e.column}: {message}")
  }

  opened = store.open(folder, copies) catch e { return io.report(store_failed, "neverold: {e}") }
  var exit_code: u8 = 0
  for problem in engine.play(opened, lines) {
    exit_code = io.report(store_failed, "neverold: {problem}")
  }

  exit_code
}

fn read_script(path: Path?) -> Text {
  bytes = io.reader_or_stdin(path).read_all()

  // This comes first, since a cut can also spoil a character or leave a mistake in its line.
  if bytes.last() is some(last) and last != '\n' {
    line = bytes.count(byte => byte == '\n') + 1
    fail error.other("line {line} may have been cut short. If it's whole, end it with a newline")
  }

  bytes.into_text() else fail error.other("the script isn't UTF-8")
}

pub fn main() -> u8 {
  command = cli.read<Command>("neverold") catch e { return cli.report(e) }
  match command {
    :init(folder, names) => init(folder.path(), names)
    :run(folder, file) => run(folder.path(), file?.path())
  }
}
