import io
import system { FakeDisk }
import ./log_file { Damaged }
import ./token { CommitId, CopyIndex }

with Fs, Disk, FileInfo, FileControl = FakeDisk.new()

const copy_count = 2

fn up_to(origin: CopyIndex, number: Int) -> Token {
  var token = Token.empty()
  token.include(CommitId { origin, number })
  token
}

fn new_sessions() -> Sessions {
  io.save("log", "")
  start("log", recover("log", copy_count))
}

test "each session's token survives a power cut" {
  var sessions = new_sessions()
  sessions.record("ann", up_to(0, 2))
  sessions.record("bob", up_to(0, 5))
  sessions.record("ann", up_to(1, 1))

  Disk.restart(each(0..10))
  tokens = recover("log", copy_count).tokens
  expect tokens.of("ann") == up_to(0, 2).merged(up_to(1, 1))
  expect tokens.of("bob") == up_to(0, 5) and tokens.of("cy") == Token.empty()
}

test "seeing nothing new writes nothing" {
  var sessions = new_sessions()
  sessions.record("ann", up_to(0, 2))
  before = io.read("log")
  sessions.record("ann", up_to(0, 1))
  expect io.read("log") == before and sessions.tokens.of("ann") == up_to(0, 2)
}

test "a token that counts the commits of no copy is damage" {
  var sessions = new_sessions()
  sessions.record("ann", up_to(copy_count, 1))
  expect recover("log", copy_count) fails Damaged { line: 1, .. }
}
