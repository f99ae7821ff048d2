import system { FakeDisk }

with Fs, Disk, FileInfo, FileControl = FakeDisk.new()

const three_lines = line_of("one") + line_of("two") + line_of("three")
const last_line_start = three_lines.size - line_of("three").size

fn recover() -> (List<Text>, Ending) {
  var records = List<Text>()
  ending = replay("log", record => {
    records.push(record.utf8_lossy())
    true
  })

  (records, ending)
}

test "a line is a checksum and a record" { expect line_of("123456789") == "e3069283 123456789\n" }

test "a last record that's cut short anywhere is dropped, and the log goes on" {
  size = each(last_line_start..three_lines.size)
  Fs.files["log"] = copy three_lines.bytes[..size]
  (records, ending) = recover()
  expect records == ["one", "two"] and ending.torn_bytes == size - last_line_start

  var log = open("log", ending)
  log.append("four")
  expect recover().0 == ["one", "two", "four"] and recover().1.torn_bytes == 0
}

test "a last record with a hole in it is dropped" {
  at = each(last_line_start..three_lines.size)
  Fs.files["log"] = copy three_lines.bytes
  Fs.files["log"][at] = 0
  expect recover().0 == ["one", "two"]
}

test "a wrong byte in an earlier record is damage" {
  (at, bit) = (each(0..line_of("one").size), each(u8(1), 0x20, 0x80))
  Fs.files["log"] = copy three_lines.bytes
  Fs.files["log"][at] ^= bit
  expect recover() fails Damaged { line: 1, .. }
}

test "a log whose line ends were converted isn't taken for one long unfinished record" {
  Fs.files["log"] = three_lines.replace("\n", "\r\n").into_bytes()
  expect recover() fails Damaged { line: 1, .. }
}

test "a whole record that makes no sense is damage, even if it's the last" {
  Fs.files["log"] = copy three_lines.bytes
  expect replay("log", record => record != "three".bytes) fails Damaged { line: 3, .. }
}

test "a missing log isn't taken for an empty one" {
  expect recover() fails io.Error { reason: :missing, .. }
}

test "a record that's added after a log was replayed isn't cut off" {
  Fs.files["log"] = copy three_lines.bytes
  (_, ending) = recover()
  io.append_lines("log", line_of("four"))

  expect open("log", ending) fails io.Error { reason: :changed, .. }
  expect recover().0 == ["one", "two", "three", "four"]
}
