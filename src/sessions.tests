import io
import system { FakeDisk }
import ./log_file { Damaged }
import ./token { token_of }

with Fs, Disk, FileInfo, FileControl = FakeDisk.new()

const copy_count = 2

fn new_sessions() -> Sessions {
  io.save("log", "")
  start("log", recover("log", copy_count))
}

test "each session's token survives a power cut" {
  var sessions = new_sessions()
  sessions.record("ann", token_of([(0, 2)]))
  sessions.record("bob", token_of([(0, 5)]))
  sessions.record("ann", token_of([(1, 1)]))

  Disk.restart(each(0..10))
  tokens = recover("log", copy_count).tokens
  expect tokens.of("ann") == token_of([(0, 2)]).merged(token_of([(1, 1)]))
  expect tokens.of("bob") == token_of([(0, 5)]) and tokens.of("cy") == Token.empty()
}

test "seeing nothing new writes nothing" {
  var sessions = new_sessions()
  sessions.record("ann", token_of([(0, 2)]))
  before = io.read("log")
  sessions.record("ann", token_of([(0, 1)]))
  expect io.read("log") == before and sessions.tokens.of("ann") == token_of([(0, 2)])
}

test "a token that counts the commits of no copy is damage" {
  var sessions = new_sessions()
  sessions.record("ann", token_of([(copy_count, 1)]))
  expect recover("log", copy_count) fails Damaged { line: 1, .. }
}
