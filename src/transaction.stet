// Runs one transaction on a copy that has caught up with its session. Nothing is changed here: the
// caller saves the commit and the new token.
import ./commit { Commit, Stamp, Time, Value }
import ./replica { Replica, Version }
import ./token { CopyIndex, Token }

pub type Operation = get(key: Text) | list(prefix: Text) | write(key: Text, value: Value)

// What a check may ask of a record. One that's deleted or not set is `absent`.
pub type Expectation = text(Text) | absent

// A read that has to find the record's last write in the whole store. `latest` expects nothing.
pub data Check { key: Text, expected: Expectation? = none }

// The checks run before the operations.
pub data Transaction { session: Text, checks: List<Check> = [], operations: List<Operation> }

// `own` is what the same transaction wrote a moment before.
pub type Found = nothing | stored(Version) | own(Value)

pub data Reading { key: Text, found: Found }

// What a check read. `unmet` is what it expected instead, if it failed.
pub data Checked { reading: Reading, unmet: Expectation? }

// What a `list` read, in order of key. That includes the deleted records, since a session that's
// told that one is gone mustn't be shown it again by a copy that's behind.
pub data Listing { prefix: Text, readings: List<Reading> }

pub type Answer = get(Reading) | list(Listing)

// `commit` is none if the transaction only reads, or is refused.
pub data Outcome { checked: List<Checked>, answers: List<Answer>, commit: Commit?, token: Token }

pub fn Outcome.is_refused(self) -> Bool { @checked.any(check => check.unmet is not none) }

// Returns the records that the session is shown.
pub fn Listing.shown(self) -> List<Reading> {
  @readings.filter(reading => {
    reading.found is :stored(Version { value: :text(_), .. }) | :own(:text(_))
  })
}

// Returns each checked record once, in order of first mention.
pub fn Transaction.checked_keys(self) -> List<Text> {
  Set.of(@checks.map(check => check.key)).keys()
}

// `replica` belongs to the copy `origin`, and `token` is the session's.
pub fn Transaction.run(
  self,
  token: Token,
  replica: Replica,
  origin: CopyIndex,
  now: Time,
) -> Outcome {
  proved require replica.applied.covers(token)

  // Every check is answered, in order, and the transaction is refused just if one fails.
  spec passes = every check in @checks { is_met(check, replica.records.get(check.key)) }

  claim result.checked.size == @checks.size
    and every at, check in @checks { answers_check(result.checked[at], check, replica) }
  claim result.is_refused() == not passes
  claim if not passes { result.answers.is_empty() and result.commit is none }

  // Otherwise each `get` and `list` is answered, in order, and the commit has just the last write
  // to each record.
  claim if passes { answers_all(result.answers, @operations, replica) }

  claim if passes {
    (result.commit is none) == every operation in @operations { operation is :get(_) | :list(_) }
  }

  claim if result.commit is some(commit) {
    every key: Text { commit.writes.get(key) == last_own_write(@operations, key) }
  }

  claim if result.commit is some(commit) {
    commit.session == @session and commit.stamp.id.origin == origin
  }

  // The token keeps all that it had, and gains all that was read and written.
  claim result.token.covers(token)
  claim tracks_all(result.readings(), replica, result.token)
  claim if result.commit is some(commit) { result.token.has(commit.stamp.id) }

  // The commit depends on all that the session had seen, here and before.
  claim if result.commit is some(commit) { commit.needs.covers(token) }
  claim if result.commit is some(commit) { tracks_all(result.readings(), replica, commit.needs) }

  // Neither gains anything else, which would make the session or the commit wait for no reason.
  claim every enough: Token {
    if enough.covers(token) and tracks_all(result.readings(), replica, enough) {
      if result.commit is some(commit) {
        enough.covers(commit.needs)
          and if enough.has(commit.stamp.id) { enough.covers(result.token) }
      } else {
        enough.covers(result.token)
      }
    }
  }

  // It can be applied here at once, and replaces whatever the session saw, even if `now` is wrong.
  claim if result.commit is some(commit) { replica.is_ready_for(commit) }
  claim if result.commit is some(commit) {
    every _, earlier in replica.commits { commit.stamp.is_later_than(earlier.stamp) }
  }

  checked = @checks.map(check => check.run(replica))
  if checked.any(check => check.unmet is not none) {
    return Outcome { checked, answers: [], commit: none, token: with_reads(token, checked, []) }
  }

  (answers, writes) = run_operations(@operations, replica)
  var seen = with_reads(token, checked, answers)
  if writes.is_empty() {
    return Outcome { checked, answers, commit: none, token: seen }
  }

  stamp = Stamp { id: replica.next_id(origin), time: max(now, replica.latest_time + 1) }
  commit = Commit { stamp, session: @session, needs: seen, writes }
  seen.include(stamp.id)
  Outcome { checked, answers, commit, token: seen }
}

fn Check.run(self, replica: Replica) -> Checked {
  found = look_up(@key, Map(), replica)
  passes = match @expected {
    none => true
    some(:text(wanted)) => found is :stored(Version { value: :text(text), .. }) and text == wanted
    some(:absent) => found is :nothing | :stored(Version { value: :deleted, .. })
  }

  Checked { reading: Reading { key: @key, found }, unmet: if passes { none } else { @expected } }
}

// Returns an answer to each `get` and `list`, and the last value that's written to each record.
fn run_operations(operations: [Operation], replica: Replica) -> (List<Answer>, Map<Text, Value>) {
  claim answers_all(result.0, operations, replica)
  claim every key: Text { result.1.get(key) == last_own_write(operations, key) }
  claim result.1.is_empty() == every operation in operations { operation is :get(_) | :list(_) }

  // Each reading is what the copy shows, so the copy has the commit that it came from.
  claim tracks_all(readings_in(result.0), replica, replica.applied)

  var answers = List<Answer>(), writes = Map<Text, Value>()
  for at, operation in operations {
    invariant answers_all(answers, operations[..at], replica)
    invariant every key: Text { writes.get(key) == last_own_write(operations[..at], key) }
    invariant writes.is_empty() == every done in operations[..at] { done is :get(_) | :list(_) }
    invariant tracks_all(readings_in(answers), replica, replica.applied)

    match operation {
      :write(key, value) => writes[key] = value
      :get(key) => answers.push(:get(Reading { key, found: look_up(key, writes, replica) }))
      :list(prefix) => answers.push(:list(list(prefix, writes, replica)))
    }
  }

  (answers, writes)
}

fn look_up(key: Str, writes: Map<Text, Value>, replica: Replica) -> Found {
  if writes.get(key) is some(value) { return :own(value) }
  if replica.records.get(key) is some(version) { :stored(version) } else { :nothing }
}

fn list(prefix: Str, writes: Map<Text, Value>, replica: Replica) -> Listing {
  claim result.prefix == prefix and is_in_order(result.readings)
  claim every reading in result.readings {
    reading.key.starts_with(prefix)
      and reading == Reading { key: reading.key, found: look_up(reading.key, writes, replica) }
      and reading.found is not :nothing
  }

  claim every key: Text {
    if key.starts_with(prefix) and (writes.has(key) or replica.records.has(key)) {
      has_key(result.readings, key)
    }
  }

  keys = keys_under(prefix, writes, replica)
  readings = keys.map(key => Reading { key, found: look_up(key, writes, replica) })
  Listing { prefix, readings }
}

// This looks at every key. Keeping them in order would slow each write, and opening a store.
fn keys_under(prefix: Str, writes: Map<Text, Value>, replica: Replica) -> List<Text> {
  claim every later in 0..result.size {
    every at in 0..later { result[at] < result[later] }
  }

  claim every key: Text {
    result.has(key) == (key.starts_with(prefix) and (writes.has(key) or replica.records.has(key)))
  }

  var keys = List<Text>()
  for key, _ in replica.records {
    invariant keys.all_distinct(one => one)
    invariant every other: Text {
      keys.has(other)
        == (other.starts_with(prefix) and replica.records.has(other) and not _rest.has(other))
    }

    if key.starts_with(prefix) { keys.push(key) }
  }

  for key, _ in writes {
    invariant keys.all_distinct(one => one)
    invariant every other: Text {
      keys.has(other)
        == (other.starts_with(prefix)
          and (replica.records.has(other) or (writes.has(other) and not _rest.has(other))))
    }

    if key.starts_with(prefix) and not replica.records.has(key) { keys.push(key) }
  }

  spec unsorted = keys
  keys.sort()
  proof permutation_distinct(unsorted, keys, one => one)
  keys
}

// Returns the token with each commit that a check, a `get` or a `list` read from, and nothing else.
fn with_reads(take token: Token, checked: [Checked], answers: [Answer]) -> Token {
  claim gains_just(old token, result, all_read(checked, answers))

  for at, check in checked {
    invariant gains_just(old token, token, all_read(checked[..at], []))

    check.reading.add_to(edit token)
  }

  for at, answer in answers {
    invariant gains_just(old token, token, all_read(checked, answers[..at]))

    match answer {
      :get(reading) => reading.add_to(edit token)
      :list(listing) => for done, reading in listing.readings {
        invariant gains_just(
          old token,
          token,
          all_read(checked, answers[..at]) + listing.readings[..done],
        )

        reading.add_to(edit token)
      }
    }
  }

  token
}

// This is the one place where a read joins a token. The transaction's own write has no commit yet.
fn Reading.add_to(self, edit token: Token) {
  if @found is :stored(version) { token.include(version.stamp.id) }
}

// Says that `after` is the smallest token that has `before` and all that these readings came from.
spec fn gains_just(before: Token, after: Token, readings: [Reading]) -> Bool {
  after.covers(before) and has_all_read(after, readings) and every enough: Token {
    if enough.covers(before) and has_all_read(enough, readings) { enough.covers(after) }
  }
}

spec fn has_all_read(token: Token, readings: [Reading]) -> Bool {
  every reading in readings {
    if reading.found is :stored(version) { token.has(version.stamp.id) }
  }
}

// Says that a record with this write, or with none, is as the check expects. Only values count.
pub spec fn is_met(check: Check, version: Version?) -> Bool {
  expected = check.expected else return true
  match (version?.value else :deleted, expected) {
    (:text(value), :text(wanted)) => value == wanted
    (:deleted, :absent) => true
    else => false
  }
}

// Says that a check read what the copy shows of its record, and is marked just if it fails.
pub spec fn answers_check(checked: Checked, check: Check, replica: Replica) -> Bool {
  reading = checked.reading
  version = replica.records.get(check.key)
  reading.key == check.key
    and reading.found
      == (if version is some(stored) { Found.stored(stored) } else { Found.nothing })
    and checked.unmet == if is_met(check, version) { none } else { check.expected }
}

// Returns the last value that these operations write to the record, if they write any.
pub spec fn last_own_write(operations: [Operation], key: Str) -> Value? {
  last = operations.last() else return none
  if last is :write(written, value) and written == key { return value }
  last_own_write(operations[..operations.size - 1], key)
}

// A `get` finds the transaction's own last write before it, or else what the copy shows.
pub spec fn reading_for(key: Text, earlier: [Operation], replica: Replica) -> Reading {
  found: Found = match (last_own_write(earlier, key), replica.records.get(key)) {
    (some(value), _) => :own(value)
    (none, some(version)) => :stored(version)
    (none, none) => :nothing
  }

  Reading { key, found }
}

// Says that a `list` read each record under its prefix that a `get` in its place would find, even a
// deleted one, once and in order.
pub spec fn reads_what_gets_would(
  listing: Listing,
  earlier: [Operation],
  replica: Replica,
) -> Bool {
  readings = listing.readings
  is_in_order(readings)
    and (every reading in readings {
      reading.key.starts_with(listing.prefix)
        and reading == reading_for(reading.key, earlier, replica)
        and reading.found is not :nothing
    })
    and every key: Text {
      if key.starts_with(listing.prefix)
          and reading_for(key, earlier, replica).found is not :nothing {
        has_key(readings, key)
      }
    }
}

// Says that the keys go up, byte by byte, so none is there twice.
pub spec fn is_in_order(readings: [Reading]) -> Bool {
  every later in 0..readings.size {
    every at in 0..later { readings[at].key < readings[later].key }
  }
}

pub spec fn has_key(readings: [Reading], key: Text) -> Bool {
  any reading in readings { reading.key == key }
}

spec fn has_value(reading: Reading) -> Bool {
  match reading.found {
    :nothing => false
    :stored(version) => version.value != :deleted
    :own(value) => value != :deleted
  }
}

// A list shows just those records under its prefix to which a `get` in its place would give a
// value, each once and in order.
pub proof fn list_shows_what_gets_would(listing: Listing, earlier: [Operation], replica: Replica) {
  require reads_what_gets_would(listing, earlier, replica)

  claim is_in_order(listing.shown())
  claim every reading in listing.shown() { reading == reading_for(reading.key, earlier, replica) }
  claim every key: Text {
    has_key(listing.shown(), key)
      == (key.starts_with(listing.prefix) and has_value(reading_for(key, earlier, replica)))
  }
}

// Says that there's one answer for each `get` and `list`, in order, and that it's the right one.
pub spec fn answers_all(answers: [Answer], operations: [Operation], replica: Replica) -> Bool {
  claim if result {
    every answer in answers { misses_nothing(answer, replica) }
  }

  operation = operations.last() else return answers.size == 0
  earlier = operations[..operations.size - 1]
  if operation is :write(_, _) { return answers_all(answers, earlier, replica) }

  answer = answers.last() else return false
  answers_all(answers[..answers.size - 1], earlier, replica) and match (operation, answer) {
    (:get(key), :get(reading)) => reading == reading_for(key, earlier, replica)
    (:list(prefix), :list(listing)) =>
      listing.prefix == prefix and reads_what_gets_would(listing, earlier, replica)
    else => false
  }
}

spec fn misses_nothing(answer: Answer, replica: Replica) -> Bool {
  :list(listing) = answer else return true
  every key, _ in replica.records {
    if key.starts_with(listing.prefix) { has_key(listing.readings, key) }
  }
}

// Returns all that was read, by checks, gets and lists. That includes the deletions that a list
// doesn't show.
pub spec fn Outcome.readings(self) -> [Reading] { all_read(@checked, @answers) }

spec fn all_read(checked: [Checked], answers: [Answer]) -> [Reading] {
  checked.map(check => check.reading) + readings_in(answers)
}

pub spec fn readings_in(answers: [Answer]) -> [Reading] {
  claim every answer in answers {
    match answer {
      :get(reading) => result.has(reading)
      :list(listing) => every reading in listing.readings { result.has(reading) }
    }
  }

  last = answers.last() else return []
  earlier = readings_in(answers[..answers.size - 1])
  match last {
    :get(reading) => earlier + [reading]
    :list(listing) => earlier + listing.readings
  }
}

pub spec fn tracks_all(readings: [Reading], replica: Replica, token: Token) -> Bool {
  every reading in readings { is_tracked(reading, replica, token) }
}

// Says that a reading is what the copy shows, and that the token has the commit which wrote it.
pub spec fn is_tracked(reading: Reading, replica: Replica, token: Token) -> Bool {
  match reading.found {
    :nothing => not replica.records.has(reading.key)
    :stored(version) => replica.records.get(reading.key) == version and token.has(version.stamp.id)
    :own(_) => true
  }
}
