// Each session's token, and the log that keeps them from one run to the next.
import json { Json }
import ./log_file { Ending, LogFile }
import ./token { CopyIndex, Token }

// A line of the log. A session's token is the merge of all that have its name.
data Entry { session: Text, token: Token }

Entry is Json { is_saved = true }

claim every entry: Entry { json.decode_saved<Entry>(json.encode(entry)) == entry }

pub type Tokens { pub readonly by_session: Map<Text, Token> }

pub unique type Sessions { pub readonly tokens: Tokens, log: LogFile }

// What the log holds.
pub data Recovered { tokens: Tokens, ending: Ending }

// A session that's new has seen nothing.
pub fn Tokens.of(self, session: Str) -> Token {
  if @by_session.get(session) is some(token) { token } else { Token.empty() }
}

// This is the only way to change a token, so none ever loses a commit.
pub fn Tokens.add(edit self, session: Str, seen: Token) {
  claim gains_only(old self, self, session, seen)

  merged = @of(session).merged(seen)
  @by_session[session] = merged
}

// Says that one session's token has gained just the commits in `seen`, and no other has changed.
pub spec fn gains_only(before: Tokens, after: Tokens, session: Str, seen: Token) -> Bool {
  every name: Text {
    every origin: CopyIndex {
      had = before.of(name).count(origin)
      after.of(name).count(origin)
        == if name == session { max(had, seen.count(origin)) } else { had }
    }
  }
}

// Reads the log, without changing the file.
pub fn recover(path: Path, copy_count: Size) -> Recovered {
  var tokens = Tokens { by_session: Map() }
  ending = log_file.replay(path, record => {
    entry = json.decode_saved<Entry>(record) catch _ { return false }
    if entry.token.latest_ids().any(id => id.origin >= copy_count) { return false }
    tokens.add(entry.session, entry.token)
    true
  })

  Recovered { tokens, ending }
}

pub fn start(path: Path, take recovered: Recovered) -> Sessions {
  claim if succeeds { identical(result.tokens, (old recovered).tokens) }

  Sessions { log: log_file.open(path, recovered.ending), tokens: take recovered.tokens }
}

// Adds to a session's token. Call this before showing the session what it has seen.
pub fn Sessions.record(edit self, session: Str, seen: Token) {
  claim if succeeds { @tokens.of(session).covers(seen) }
  claim every name: Text { @tokens.of(name).covers((old @tokens).of(name)) }
  claim if succeeds { gains_only(old @tokens, @tokens, session, seen) }
  claim if fails { identical(@tokens, old @tokens) }
  claim before Tokens.add(_, _, _) { LogFile.append returned _ }
  claim before LogFile.append(_, record) { json.spells(record, Entry { session, token: seen }) }

  if @tokens.of(session).covers(seen) { return }
  @log.append(json.encode(Entry { session, token: seen }))
  @tokens.add(session, seen)
}
