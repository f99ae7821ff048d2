// A store's folder, which holds these logs:
// - `copies`: one record, with the names of the copies.
// - `copy-NAME.log`: the commits that this copy has applied, in that order.
// - `sessions.log`: a session's token, each time that it changed.
import error
import io
import json
import ./copies { Copies }
import ./log_file

fn copies_path(folder: Path) -> Path { "{folder}/copies" }
fn sessions_path(folder: Path) -> Path { "{folder}/sessions.log" }
fn copy_path(folder: Path, name: Str) -> Path { "{folder}/copy-{name}.log" }

// Makes an empty store. It's safe to run this again if it was interrupted.
pub fn create(folder: Path, copies: Copies) {
  io.make_folders(folder)
  _lock = io.lock("{folder}/")
  if io.exists(copies_path(folder)) { fail error.other("there's already a store in that folder") }

  create_log(sessions_path(folder))
  for name in copies.names { create_log(copy_path(folder, name)) }

  // This comes last, so a store never lacks a log unless something has removed it.
  io.save_new(copies_path(folder), log_file.line_of(json.encode(copies)))
}

fn create_log(path: Path) {
  file = io.open_to_write(path)
  if file.size() > 0 { fail file.error(:exists) }
}
