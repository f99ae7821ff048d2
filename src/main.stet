// The command line of neverold, a replicated record store that never shows a session an old record.
import cli
import io
import ./copies { Copies, Names }
import ./store

// A replicated record store that serves each session only from copies that have caught up with it.
type Command =
  | init(store: cli.File, copies: Names)  // make a store in a folder, with these copies

Command is cli.Cli

const store_failed: u8 = 1

fn init(folder: Path, take names: Names) -> u8 {
  store.create(folder, Copies { names }) catch e { return io.report(store_failed, "neverold: {e}") }
  0
}

fn main() -> u8 {
  command = cli.read<Command>("neverold") catch e { return cli.report(e) }
  match command {
    :init(folder, names) => init(folder.path(), names)
  }
}
