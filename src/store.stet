// An open store: its copies and sessions, and what a script can do to them.
// store_opening.stet opens one, and layout.stet says what its files are.
part store_opening, store_proofs

import io
import ./commit { Commit, Stamp, Time, equal_commits_chain }
import ./copies { Copies }
import ./layout { Folder }
import ./mending { Loss }
import ./node { Arrival, Node }
import ./replica { Replica, Version, agree, copies_converge }
import ./routing { Status }
import ./sessions { Sessions, Tokens, gains_only }
import ./token { CommitId, CopyIndex, Token, covers_if_it_has_each }
import ./transaction { Check, Found, Outcome, Transaction, has_key, is_met }

// A copy's place in the store. What a killed copy had is kept to check its log against, and because
// it may have a record's last write. No session is served from it.
pub type Slot = up(Node) | down(had: Replica)

// An open store, which other runs wait for.
// - `slots`: one for each copy.
// - `made`: every commit that any copy has made.
// - `dropped_lines`: the bad last lines that opening the store cut off, for the transcript.
// - `mended`: whether opening it brought every copy up to date, and if so, what they had lost.
pub unique type Store {
  pub readonly copies: Copies,
  pub readonly slots: List<Slot>,
  pub readonly sessions: Sessions,
  pub readonly made: Token,
  pub readonly dropped_lines: List<DroppedLine>,
  pub readonly mended: List<Loss>?,
  folder: Folder,  // This is last, so that the logs are closed before the next run starts.
}
  claim every slot in @slots {
    if slot is :up(up) { up.copy_count == @slots.size }
  }

  // An id names one commit, whichever copy has applied it or holds it back.
  claim every slot in @slots {
    every id: CommitId {
      if slot.find(id) is some(commit) { @commit(id) == commit }
    }
  }

  claim every id: CommitId { @made.has(id) == (@commit(id) is not none) }

  // No session waits for a commit that was never made.
  claim every session: Text { @made.covers(@sessions.tokens.of(session)) }

  // Whatever is done, and whether or not it fails, no commit is changed or lost, no copy takes one
  // back, and no session forgets a write that it has seen.
  claim every method {
    every id: CommitId {
      if (old self).commit(id) is some(commit) { @commit(id) == commit }
    }
  }

  claim every method {
    @slots.size == old @slots.size and every index, slot in old @slots {
      every id, _ in slot.replica().commits { @slots[index].replica().commits.has(id) }
    }
  }

  claim every method {
    every session: Text {
      @sessions.tokens.of(session).covers((old @sessions.tokens).of(session))
    }
  }

  claim every method {
    every session: Text { @has_seen_all_of(session, old self, session) }
  }

  // Only a transaction, a merge or a resumed token changes a session's token.
  claim every method except [execute, merge, resume] {
    identical(@sessions.tokens, old @sessions.tokens)
  }

  // Only a transaction makes a commit, so no record's last write changes while a session waits.
  claim every method except [execute] {
    every id: CommitId { @commit(id) == (old self).commit(id) }
  }

  // Until something fails, which ends the run, no copy holds back a commit that it could apply.
  claim every method {
    if succeeds and (old self).holds_nothing_ready() { @holds_nothing_ready() }
  }

pub spec fn Slot.replica(self) -> Replica {
  match self {
    :up(up) => up.replica
    :down(had) => had
  }
}

pub spec fn Slot.find(self, id: CommitId) -> Commit? {
  match self {
    :up(up) => up.find(id)
    :down(had) => had.commits.get(id)
  }
}

// Returns the commit with this id as its origin made it, if it has been made.
pub spec fn Store.commit(self, id: CommitId) -> Commit? {
  if id.origin < @slots.size { @slots[id.origin].replica().commits.get(id) } else { none }
}

// Says that the session has made, read or been given the commit with this stamp, which wrote `key`.
pub spec fn Store.has_seen(self, session: Str, key: Str, stamp: Stamp) -> Bool {
  @sessions.tokens.of(session).has(stamp.id)
    and @commit(stamp.id) is some(commit)
    and commit.stamp == stamp
    and commit.writes.has(key)
}

// Says that the session has seen each write that `other` had seen in the store `before`.
pub spec fn Store.has_seen_all_of(self, session: Str, before: Store, other: Str) -> Bool {
  every key: Text {
    every stamp: Stamp {
      if before.has_seen(other, key, stamp) { @has_seen(session, key, stamp) }
    }
  }
}

spec fn Store.has_write(self, key: Str, stamp: Stamp) -> Bool {
  @commit(stamp.id) is some(commit) and commit.stamp == stamp and commit.writes.has(key)
}

// Says that the commit with this stamp wrote the record, and that no later commit did, anywhere.
pub spec fn Store.is_last_write(self, key: Str, stamp: Stamp) -> Bool {
  @has_write(key, stamp) and every id: CommitId {
    if @commit(id) is some(other) and other.writes.has(key) { not other.stamp.is_later_than(stamp) }
  }
}

pub spec fn Store.was_never_written(self, key: Str) -> Bool {
  every id: CommitId {
    if @commit(id) is some(commit) { not commit.writes.has(key) }
  }
}

// Says that this is the record as its last write left it, or none if it has never been written.
pub spec fn Store.ends_up_with(self, key: Str, version: Version?) -> Bool {
  last = version else return @was_never_written(key)
  @is_last_write(key, last.stamp)
    and @commit(last.stamp.id) is some(commit)
    and commit.writes.get(key) == last.value
}

// Says that each checked record, as its last write left it, is what's expected.
pub spec fn Store.meets(self, checks: [Check]) -> Bool {
  every check in checks {
    every version: Version? {
      if @ends_up_with(check.key, version) { is_met(check, version) }
    }
  }
}

// Says that the token has the last write to each checked record.
pub spec fn Store.has_last_writes(self, token: Token, checks: [Check]) -> Bool {
  every check in checks {
    every stamp: Stamp {
      if @is_last_write(check.key, stamp) { token.has(stamp.id) }
    }
  }
}

// Says that the copy is up, and has all that the session has seen and the last write to each record
// that the transaction checks.
pub spec fn Store.can_run(self, transaction: Transaction, index: CopyIndex) -> Bool {
  index < @slots.size
    and @slots[index] is :up(up)
    and up.replica.applied.covers(@sessions.tokens.of(transaction.session))
    and @has_last_writes(up.replica.applied, transaction.checks)
}

pub spec fn Store.holds_nothing_ready(self) -> Bool {
  every slot in @slots {
    if slot is :up(up) { up.holds_nothing_ready() }
  }
}

// Says that a reading found the write with this stamp, or a later one.
pub spec fn is_as_new_as(found: Found, stamp: Stamp) -> Bool {
  match found {
    :nothing => false
    :stored(version) => not stamp.is_later_than(version.stamp)
    :own(_) => true
  }
}

pub data ForeignToken { commit: Text }

pub ForeignToken is Shown {
  fn text(self) -> LogLine {
    "that token has the commit {@commit}, which this store has never made"
  }
}

// Returns the time of the latest commit on any copy that's up, or 0 if there's none.
pub fn Store.latest_time(self) -> Time {
  @slots.map(slot => if slot is :up(up) { up.replica.latest_time } else { 0 }).max() else 0
}

// Returns the write to this record that will win once every commit has arrived, if it has any. Each
// commit is on its origin at least, so that's the latest that any copy has, up or down.
pub fn Store.last_write(self, key: Str) -> Stamp? {
  claim if result is some(stamp) { @is_last_write(key, stamp) } else { @was_never_written(key) }

  var last: Stamp? = none
  for index, slot in @slots {
    invariant if last is some(stamp) { @has_write(key, stamp) }
    invariant every done in 0..index {
      if @slots[done].replica().records.get(key) is some(version) {
        last is some(stamp) and not version.stamp.is_later_than(stamp)
      }
    }

    proof shows_a_real_write(self, index, key)
    version = match slot {
      :up(up) => up.replica.records.get(key) else continue
      :down(had) => had.records.get(key) else continue
    }

    if last is some(stamp) and not version.stamp.is_later_than(stamp) { continue }
    last = version.stamp
  }

  last
}

// Returns what a copy has to have applied before it can run these checks.
pub fn Store.needed_for(self, checks: [Check]) -> Token {
  // It has those last writes, and nothing else that would keep a session waiting.
  claim @has_last_writes(result, checks)
  claim every enough: Token {
    if @has_last_writes(enough, checks) { enough.covers(result) }
  }

  var needed = Token.empty()
  for check in checks {
    if @last_write(check.key) is some(stamp) { needed.include(stamp.id) }
  }

  needed
}

pub fn Store.statuses(self) -> List<Status> {
  // No copy is reported as down, or as behind, when it isn't.
  claim result.size == @slots.size
  claim every index, slot in @slots {
    if slot is :up(up) { result[index] == :up(up.replica.applied) }
  }

  @slots.map(slot => if slot is :up(up) { Status.up(up.replica.applied) } else { :down })
}

// Runs a transaction at a copy. Once this returns, its commit and the session's token are on disk.
pub fn Store.execute(edit self, transaction: Transaction, index: CopyIndex, now: Time) -> Outcome {
  proved require @can_run(transaction, index)

  // A check shows the record's last write in the whole store. The transaction is refused just if
  // one of those isn't as expected, and then it writes nothing.
  claim if succeeds {
    result.checked.size == transaction.checks.size and every at, check in transaction.checks {
      reading = result.checked[at].reading
      reading.key == check.key and match reading.found {
        :nothing => (old self).ends_up_with(check.key, none)
        :stored(version) => (old self).ends_up_with(check.key, version)
        :own(_) => false
      }
    }
  }

  claim if succeeds {
    result.is_refused() == not (old self).meets(transaction.checks)
  }

  claim if succeeds and result.is_refused() { result.commit is none }

  // No write to a checked record that's still on its way can undo the commit when it arrives.
  claim if succeeds and result.commit is some(commit) {
    every check in transaction.checks {
      every id: CommitId {
        if (old self).commit(id) is some(other) and other.writes.has(check.key) {
          commit.stamp.is_later_than(other.stamp)
        }
      }
    }
  }

  // The session is never shown anything older than a write that it has seen, and what it writes
  // comes after them all.
  claim if succeeds {
    every reading in result.readings() {
      every stamp: Stamp {
        if (old self).has_seen(transaction.session, reading.key, stamp) {
          is_as_new_as(reading.found, stamp)
        }
      }
    }
  }

  claim if succeeds and result.commit is some(commit) {
    every key: Text {
      every stamp: Stamp {
        if (old self).has_seen(transaction.session, key, stamp) {
          commit.stamp.is_later_than(stamp)
        }
      }
    }
  }

  // A list can't get around that by passing over a record that the session has seen.
  claim if succeeds {
    every answer in result.answers {
      every key: Text {
        every stamp: Stamp {
          if answer is :list(listing)
              and key.starts_with(listing.prefix)
              and (old self).has_seen(transaction.session, key, stamp) {
            has_key(listing.readings, key)
          }
        }
      }
    }
  }

  // From now on, it has seen what it read and what it wrote.
  claim if succeeds {
    every reading in result.readings() {
      if reading.found is :stored(version) {
        @has_seen(transaction.session, reading.key, version.stamp)
      }
    }
  }

  claim if succeeds and result.commit is some(commit) {
    every key, _ in commit.writes { @has_seen(transaction.session, key, commit.stamp) }
  }

  // The outcome is the transaction's, and its commit has a new id and is on the copy.
  claim if succeeds {
    identical(
      result,
      transaction.run(
        (old @sessions.tokens).of(transaction.session),
        (old @slots)[index].replica(),
        index,
        now,
      ),
    )
  }

  claim if succeeds and result.commit is some(commit) {
    not (old @made).has(commit.stamp.id)
      and @slots[index].replica().adds((old @slots)[index].replica(), commit)
  }

  claim if succeeds and result.commit is none { identical(@slots, old @slots) }

  // The session's token keeps what this transaction read and wrote.
  claim if succeeds {
    @sessions.tokens.of(transaction.session).covers(result.token)
  }

  claim if succeeds {
    gains_only(old @sessions.tokens, @sessions.tokens, transaction.session, result.token)
  }

  proof held_commits_wait_for_others(self, index)
  proof shows_what_was_seen(self, index, transaction.session)
  proof checks_see_the_whole_store(self, index, transaction.checks)
  :up(chosen) = edit @slots[index] else panic("the chosen copy is up")
  token = @sessions.tokens.of(transaction.session)
  outcome = transaction.run(token, chosen.replica, index, now)
  if outcome.commit is some(commit) {
    chosen.apply(commit)
    prove if (old self).holds_nothing_ready() { chosen.holds_nothing_ready() }
    @made.include(commit.stamp.id)
  }

  @sessions.record(transaction.session, outcome.token)
  outcome
}

// Gives a copy a commit from its origin. Both have to be up.
pub fn Store.deliver(edit self, id: CommitId, to: CopyIndex) -> Arrival {
  claim if succeeds { @slots[to].find(id) is not none }

  :up(sender) = @slots[id.origin] else panic("nothing is on its way from a copy that's down")
  commit = copy sender.replica.commits[id]
  :up(receiver) = edit @slots[to] else panic("nothing is on its way to a copy that's down")
  receiver.receive(commit)
}

// Gives two sessions the same token, with all that either had seen.
pub fn Store.merge(edit self, a: Str, b: Str) {
  claim if succeeds {
    every session in [a, b] {
      @sessions.tokens.of(session).covers((old @sessions.tokens).of(a))
        and @sessions.tokens.of(session).covers((old @sessions.tokens).of(b))
    }
  }

  claim if succeeds {
    every session in [a, b] {
      @has_seen_all_of(session, old self, a) and @has_seen_all_of(session, old self, b)
    }
  }

  // They gain nothing that neither had, and no other session's token changes.
  claim every session: Text {
    every id: CommitId {
      was = old @sessions.tokens
      if @sessions.tokens.of(session).has(id) {
        was.of(session).has(id)
          or ((session == a or session == b) and (was.of(a).has(id) or was.of(b).has(id)))
      }
    }
  }

  merged = @sessions.tokens.of(a).merged(@sessions.tokens.of(b))
  @sessions.record(a, merged)
  @sessions.record(b, merged)
}

// Adds a token from outside to a session's. One with a commit that was never made is refused, since
// no copy could serve that session again until some unrelated commit got the same id.
pub fn Store.resume(edit self, session: Str, token: Token) {
  claim if succeeds { @sessions.tokens.of(session).covers(token) }
  claim if succeeds {
    gains_only(old @sessions.tokens, @sessions.tokens, session, token)
  }

  claim if fails { identical(@sessions.tokens, old @sessions.tokens) }
  claim (fails ForeignToken) == not @made.covers(token)

  if token.beyond(@made).first() is some(id) { fail ForeignToken { commit: @copies.id_text(id) } }
  @sessions.record(session, token)
}

pub fn Store.is_up(self, index: CopyIndex) -> Bool { @slots[index] is :up(_) }

// Stops a copy, and returns how many commits it was holding.
pub fn Store.kill(edit self, index: CopyIndex) -> Size {
  // Stopping a node takes it out of its slot, which has to hold something meanwhile. This way its
  // replica is moved, where a copy would take longer the more commits it had.
  slot = replace(edit @slots[index], :down(Replica.new()))
  :up(killed) = take slot else panic("only a copy that's up is killed")
  held_count = killed.held.size
  @slots[index] = :down(killed.stop())
  held_count
}

// Rebuilds a killed copy from its log alone, and returns what it has applied.
pub fn Store.restart(edit self, index: CopyIndex) -> Token {
  :down(had) = @slots[index] else panic("only a copy that's down is restarted")
  path = @folder.copy_log(@copies.names[index])
  log = node.recover(path, @slots.size)
  if log.replica != had or log.ending.torn_bytes > 0 { fail io.error(path, :changed) }

  applied = copy log.replica.applied
  started = node.start(path, @slots.size, log)
  @folder.check_in_place()

  spec before = self
  @slots[index] = :up(started)
  prove every id: CommitId { @slots[index].find(id) == before.slots[index].find(id) }
  prove every id: CommitId { @commit(id) == before.commit(id) }
  prove every at in 0..@slots.size {
    every id: CommitId {
      if @slots[at].find(id) is some(commit) { @commit(id) == commit }
    }
  } by {
    equal_commits_chain(@commit(id), before.commit(id), before.slots[at].find(id))
    equal_commits_chain(@commit(id), before.slots[at].find(id), @slots[at].find(id))
  }

  applied
}

// Ends a run in which no file failed. If `unfinished` can't be removed, that only costs the next
// run a rewrite of the logs.
pub fn Store.close(take self) {
  {
    @folder.check_in_place()
    io.remove(@folder.run_file(:unfinished), durable: false)
  } catch _ {}
}
