// The files in a store's folder, and how a new one is made. It holds these logs:
// - `copies`: one record, with the names of the copies.
// - `copy-NAME.log`: the commits that this copy has applied, in that order.
// - `sessions.log`: a session's token, each time that it changed.
// - `forgotten`: one record, of the commits made before sessions.log last lost a line, if it has.
//
// The empty file `unfinished` is there from the start of a run until `close`. It needn't
// survive a power cut, since after one, all that reads back is on the disk.
//
// The empty file `mending` is there while the copies are being brought up to date. It does survive
// a power cut, since a job that's half done may have removed every other sign that it was needed.
import error
import file_details
import io
import json
import system
import ./copies { Copies }
import ./log_file { Damaged }

// A folder has things that a run would overwrite or remove.
pub data NamesTaken { names: List<RunFile> }

pub NamesTaken is Shown {
  fn text(self) -> LogLine {
    names = system.unquoted_line(@names.map(file => file.name).join(", "))
    "that folder already has {names}, which a store would take for its own"
  }
}

// The files that a run makes when it needs them, and that a new store doesn't have.
pub type RunFile = unfinished | mending | forgotten

// A store's folder while it's locked. Other runs wait until this is dropped.
pub unique type Folder { path: Path, lock: io.Lock }

const sessions_file = "sessions.log"

pub fn copy_file(name: Str) -> Text { "copy-{name}.log" }

// Returns the name of each copy's log, in the order of the copies, and then that of the sessions'.
pub fn log_files(copies: Copies) -> List<Text> {
  copies.names.map(name => copy_file(name)) + [sessions_file]
}

fn copies_path(folder: Path) -> Path { "{folder}/copies" }

pub fn Folder.sessions_log(self) -> Path { "{@path}/{sessions_file}" }
pub fn Folder.copy_log(self, name: Str) -> Path { "{@path}/{copy_file(name)}" }
pub fn Folder.run_file(self, file: RunFile) -> Path { run_file_path(@path, file) }

// The names are written out, since a path that has one from data can't be saved through a link.
fn run_file_path(folder: Path, file: RunFile) -> Path {
  match file {
    :unfinished => "{folder}/unfinished"
    :mending => "{folder}/mending"
    :forgotten => "{folder}/forgotten"
  }
}

// Makes an empty store. It's safe to run this again if it was interrupted.
pub fn create(folder: Path, copies: Copies) {
  io.make_folders(folder)
  _lock = io.lock("{folder}/")
  if io.exists(copies_path(folder)) { fail error.other("there's already a store in that folder") }

  taken = RunFile.all.filter(file => io.exists(run_file_path(folder, file)))
  if not taken.is_empty() { fail NamesTaken { names: taken } }

  // No log is made until all are known to be free, so a folder that's refused is left as it was.
  // If several aren't, the message names sessions.log.
  logs = log_files(copies).sorted_by(file => file != sessions_file)
  for file in logs { check_free_for_log("{folder}/{file}") }
  for file in logs { _ = io.open_to_write("{folder}/{file}") }

  // This comes last, so a store never lacks a log unless something has removed it.
  io.save_new(copies_path(folder), log_file.line_of(json.encode(copies)))
}

// Allows only what an interrupted `create` leaves: an empty file that can be written, and that has
// no other name.
fn check_free_for_log(path: Path) {
  found = file_details.metadata(path, follow: false) else return
  if found.kind != :file or found.size > 0 or found.links > 1 { fail io.error(path, :exists) }
  _ = io.open_to_write(path, create: false)
}

pub fn read_copies(folder: Path) -> Copies {
  var found: Copies? = none
  _ = log_file.replay(copies_path(folder), record => {
    found = json.decode_saved<Copies>(record) catch _ { return false }
    true
  })

  found else fail Damaged { file: "copies", line: 1 }
}

// Waits for the store's lock.
// `copies` is what the caller read before it had the lock, so the store may have been replaced.
pub fn lock(path: Path, copies: Copies) -> Folder {
  lock = io.lock("{path}/")
  if read_copies(path) != copies { fail io.error(copies_path(path), :changed) }
  Folder { path, lock }
}

// Files are found by name, so they're only this store's while the folder is the one that's locked.
pub fn Folder.check_in_place(self) {
  locked = file_details.metadata_of(@lock.file)
  is_same =
    io.stat(@path) is some(found) and found.device == locked.device and found.inode == locked.inode
  if not is_same { fail io.error(@path, :changed) }
}

// A run that failed or was killed may have left a record that reads back but isn't on the disk.
pub fn Folder.rewrite_logs(self, copies: Copies) {
  for file in log_files(copies) {
    path = file_details.resolve_inside(@path, file, :follow)
    log_file.rewrite(path, () => @check_in_place())
  }
}
