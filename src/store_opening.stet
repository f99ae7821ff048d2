// Opens a store: reads its logs, checks them against each other, and starts its copies and
// sessions.
part of store

// A log's last line was bad, so it was taken for an unfinished record and cut off.
pub data DroppedLine { file: Text, torn_bytes: Size }

// No copy has a commit that a session has seen. If the store went on, that id would be used again.
pub data LostCommit { file: Text, commit: Text, known_to: Text }

pub LostCommit is Shown {
  fn text(self) -> LogLine {
    "{@file} has lost the commit {@commit}, which {@known_to} has seen. Was it cut short or replaced?"
  }
}

// Two copies' logs give one id to different commits.
pub data Disagreement { first: Text, second: Text, commit: Text }

pub Disagreement is Shown {
  fn text(self) -> LogLine {
    "the logs of {@first} and {@second} disagree on the commit {@commit}. Is one from another store?"
  }
}

// Waits for the store's lock, reads its logs and starts it.
pub fn open(path: Path, copies: Copies) -> Store {
  claim if succeeds { result.copies == copies and result.holds_nothing_ready() }

  // Each session has all its own commits, even one whose token a crash kept from being saved.
  claim if succeeds { result.credits_authors() }

  folder = layout.lock(path, copies)
  if io.exists(folder.run_file(:unfinished)) { folder.rewrite_logs(copies) }
  var logs = List<node.Recovered>()
  for name in copies.names {
    logs.push(node.recover(folder.copy_log(name), copies.names.size))
  }

  saved = sessions.recover(folder.sessions_log(), copies.names.size)
  start(folder, copies, logs, saved)
}

// Starts every copy from its log, and mends the store if a log has lost what the others can make up
// for. No record is changed until all are known to agree.
fn start(
  take folder: Folder,
  copies: Copies,
  take logs: List<node.Recovered>,
  take saved: sessions.Recovered,
) -> Store {
  proved require every log in logs {
    every id, _ in log.replica.commits { id.origin < logs.size }
  }

  proved require logs.size == copies.names.size

  claim if succeeds {
    result.copies == copies and result.holds_nothing_ready() and result.credits_authors()
  }

  // No commit that any log holds is lost or changed, so its id is never given to another.
  claim if succeeds {
    every log in old logs {
      every id, commit in log.replica.commits { result.commit(id) == commit }
    }
  }

  // Whatever a dropped line said that a session had seen, no copy is behind it.
  claim if succeeds and (old saved).ending.torn_bytes > 0 { result.mended is not none }
  claim if succeeds and result.mended is not none {
    every slot in result.slots { slot.replica().applied.covers(result.made) }
  }

  // That line is only cut off once the copies have made up for it.
  claim before sessions.start(_, recovered) {
    if recovered.ending.torn_bytes > 0 {
      mending.share_all returned _ and mending.save_forgotten returned _
    }
  }

  made = check_logs(logs, saved.tokens, copies)
  _ = io.open_to_write(folder.run_file(:unfinished), durable: false)

  dropped_lines = dropped_lines_in(logs, saved, copies)
  need = mending.need_of(folder, logs, saved.ending, made)

  spec recovered = logs
  var nodes = start_copies(folder, copies, logs)
  if need is some(found) { mending.mend(folder, found, made, edit nodes) }

  prove every up in nodes {
    if need is not none { up.replica.applied.covers(made) }
  } by {
    if need is not none { covers_if_it_has_each(up.replica.applied, made) }
  }

  proof origins_have_every_commit(recovered, nodes, made)
  prove every up in nodes { made.covers(up.replica.applied) } by {
    covers_if_it_has_each(made, up.replica.applied)
  }

  // This cuts off the bad line, so it comes after all that makes up for it.
  var started = sessions.start(folder.sessions_log(), saved)
  folder.check_in_place()
  credit_authors(edit started, nodes)

  slots = slots_for(nodes)
  Store { folder, copies, slots, sessions: started, made, dropped_lines, mended: need?.losses }
}

// Fails unless the logs can be one store's, and returns every commit that's in any of them.
fn check_logs(logs: [node.Recovered], tokens: Tokens, copies: Copies) -> Token {
  made = made_in(logs)
  check_logs_agree(logs, copies)
  check_tokens(tokens, made, copies)
  made
}

// Returns the commits that are in any of the logs.
fn made_in(logs: [node.Recovered]) -> Token {
  claim every id: CommitId {
    result.has(id) == any log in logs { log.replica.commits.has(id) }
  }

  var made = Token.empty()
  for log in logs { made = made.merged(log.replica.applied) }
  made
}

// Compares each commit with the one in the first log that has its id.
fn check_logs_agree(logs: [node.Recovered], copies: Copies) {
  claim succeeds == all_agree(logs)

  for index, log in logs {
    invariant all_agree(logs[..index])

    for id, commit in log.replica.commits {
      invariant every earlier in logs[..index] {
        every done, found in log.replica.commits {
          if not _rest.has(done) and earlier.replica.commits.has(done) {
            earlier.replica.commits.get(done) == found
          }
        }
      }

      first = logs[..index].find_where(earlier => earlier.replica.applied.has(id)) else continue
      if logs[first].replica.commits.get(id) != commit {
        fail Disagreement {
          first: copies.names[first],
          second: copies.names[index],
          commit: copies.id_text(id),
        }
      }

      prove every earlier in logs[..index] {
        if earlier.replica.commits.has(id) { earlier.replica.commits.get(id) == commit }
      } by {
        equal_commits_chain(
          earlier.replica.commits.get(id),
          logs[first].replica.commits.get(id),
          commit,
        )
      }
    }
  }
}

fn check_tokens(tokens: Tokens, made: Token, copies: Copies) {
  claim succeeds == every session: Text { made.covers(tokens.of(session)) }

  for session, token in tokens.by_session {
    id = token.beyond(made).first() else continue
    file = layout.copy_file(copies.names[id.origin])
    fail LostCommit { file, commit: copies.id_text(id), known_to: session }
  }
}

fn dropped_lines_in(
  logs: [node.Recovered],
  saved: sessions.Recovered,
  copies: Copies,
) -> List<DroppedLine> {
  endings = logs.map(log => log.ending) + [saved.ending]
  var dropped_lines = List<DroppedLine>()
  for index, file in layout.log_files(copies) {
    dropped_lines.push(DroppedLine { file, torn_bytes: endings[index].torn_bytes })
  }

  dropped_lines.retain(line => line.torn_bytes > 0)
  dropped_lines
}

fn start_copies(folder: Folder, copies: Copies, take logs: List<node.Recovered>) -> List<Node> {
  claim if succeeds { are_started_from(result, old logs, copies.names.size) }

  var nodes = List<Node>()
  for index, log in take logs {
    invariant are_started_from(nodes, (old logs)[..index], copies.names.size)

    nodes.push(node.start(folder.copy_log(copies.names[index]), copies.names.size, log))
  }

  nodes
}

fn slots_for(take nodes: List<Node>) -> List<Slot> {
  claim result.size == (old nodes).size
  claim every at, slot in result { slot is :up(up) and identical(up, (old nodes)[at]) }

  var slots = List<Slot>()
  for index, up in take nodes {
    invariant slots.size == index

    slots.push(:up(up))
  }

  slots
}

// A crash can come between saving a commit and saving its session's token. The session was never
// told, but the write is its own, so it has to see it.
fn credit_authors(edit authors: Sessions, nodes: [Node]) {
  claim if succeeds {
    every origin, up in nodes { has_credited(authors.tokens, up.replica, origin) }
  }

  // A session gains only commits that these copies have.
  claim every made: Token {
    if covers_all(made, old authors.tokens, nodes) { covers_all(made, authors.tokens, nodes) }
  }

  for origin, up in nodes {
    invariant every done in 0..origin { has_credited(authors.tokens, nodes[done].replica, done) }
    invariant every made: Token {
      if covers_all(made, old authors.tokens, nodes) { covers_all(made, authors.tokens, nodes) }
    }

    credit_authors_at(edit authors, up.replica, origin)
  }
}

// The same, for the commits that were made at one copy.
fn credit_authors_at(edit authors: Sessions, replica: Replica, origin: CopyIndex) {
  claim if succeeds { has_credited(authors.tokens, replica, origin) }
  claim every session: Text {
    authors.tokens.of(session).covers((old authors.tokens).of(session))
  }

  // A session gains only commits that this copy has.
  claim every session: Text {
    (old authors.tokens).of(session).merged(replica.applied).covers(authors.tokens.of(session))
  }

  for id, commit in replica.commits {
    if id.origin != origin or authors.tokens.of(commit.session).has(id) { continue }
    var seen = copy commit.needs
    seen.include(id)
    authors.record(commit.session, seen)
  }
}

// Says that `made` has all that each session has seen, and all that each copy has applied.
spec fn covers_all(made: Token, tokens: Tokens, nodes: [Node]) -> Bool {
  (every session: Text { made.covers(tokens.of(session)) })
    and every up in nodes { made.covers(up.replica.applied) }
}

spec fn has_credited(tokens: Tokens, replica: Replica, origin: CopyIndex) -> Bool {
  every id, commit in replica.commits { id.origin != origin or tokens.of(commit.session).has(id) }
}

spec fn Store.credits_authors(self) -> Bool {
  every id: CommitId {
    if @commit(id) is some(commit) { @sessions.tokens.of(commit.session).has(id) }
  }
}
