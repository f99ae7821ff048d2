// A file of records that only grows. Each is one line: its CRC-32C in hex, a space and its text.
//
// A record is synced before the next is written, so a crash can only spoil the last line. A bad
// line anywhere else is damage, and is never repaired.
import crc
import io

const checksum_digits = 8

// Whoever opens a log has its store's lock, so only a run that's just ending should still hold it.
const lock_wait = 5s

pub data Damaged { file: Text, line: Int }

pub Damaged is Shown {
  fn text(self) -> LogLine { "{@file} is damaged at line {@line}" }
}

pub data InUse { file: Text }

pub InUse is Shown {
  fn text(self) -> LogLine { "{@file} is already in use. Is it a link to another log?" }
}

// Where a log's whole records end, and how many bytes of an unfinished one follow them. That's
// only so while the file is as `stat` found it.
pub data Ending { size: Size, torn_bytes: Size, stat: io.Stat }

pub unique type LogFile { appender: io.Appender }

pub fn line_of(record: Str) -> Text {
  require not record.has('\n')

  "{checksum(record)} {record}\n"
}

fn checksum(record: [u8]) -> Text { Int(crc.crc32c(0, record)).hex(checksum_digits) }

// Takes a line without its newline, and returns none if its checksum is wrong.
pub fn record_in(line: [u8]) -> [u8]? {
  (sum, rest) = line.cut(' ')
  record = try rest
  if sum == checksum(record).bytes { record } else { none }
}

// Passes each record to `accept`, which returns false if it makes no sense. This changes nothing.
pub fn replay(path: Path, accept: fn([u8]) -> Bool) -> Ending {
  file = io.open(path)
  stat = file.stat()
  size = Size(stat.size)
  var reader = file.reader(max_bytes: size), at: Size = 0, line_number = 0
  while reader.read_until('\n') is some(line) {
    line_number += 1
    end = at + line.size + 1
    if end > size { break }  // Its newline wasn't written.

    if record_in(line) is some(record) {
      if not accept(record) { fail Damaged { file: file.name, line: line_number } }
    } else {
      if end == size { break }
      fail Damaged { file: file.name, line: line_number }
    }

    at = end
  }

  Ending { size: at, torn_bytes: size - at, stat }
}

// Puts all that a log reads as on the disk, by copying it to a new file. A sync wouldn't do: a
// record whose sync once failed still reads back, but no later sync saves it.
// `check` can still call it off, once both files are open.
pub fn rewrite(path: Path, check: fn() fails io.Error) {
  file = io.open(path)
  io.save_with(path, add => {
    file.read_with(add)
    check()
  })
}

// Opens a log that has been replayed, and cuts off its unfinished record. It refuses a log that
// has changed since, or it would cut off records that it never read.
pub fn open(path: Path, ending: Ending) -> LogFile {
  claim if succeeds { io.Appender.sync returned _ }

  var appender = io.open_appender(path, wait: lock_wait) catch io.Error {
    reason: :busy,
    path: file,
    ..,
  } {
    fail InUse { file }
  }

  if appender.file.stat() != ending.stat { fail io.error(path, :changed) }
  appender.cut_to(ending.size)
  appender.sync()
  LogFile { appender }
}

// Once this returns, the record survives a power cut.
pub fn LogFile.append(edit self, record: Str) {
  claim if succeeds { io.Appender.sync returned _ }
  claim before io.Appender.sync(_) { io.Appender.add returned _ }
  claim before io.Appender.add(_, bytes) { bytes == line_of(record).bytes }

  @appender.add(line_of(record))
  @appender.sync()
}
