// Runs one transaction on a copy that has caught up with its session. Nothing is changed here: the
// caller saves the commit and the new token.
import ./commit { Commit, Stamp, Time, Value }
import ./replica { Replica, Version }
import ./token { CopyIndex, Token }

pub type Operation = get(key: Text) | write(key: Text, value: Value)

pub data Transaction { session: Text, operations: List<Operation> }

// `own` is what the same transaction wrote a moment before.
pub type Found = nothing | stored(Version) | own(Value)
pub data Reading { key: Text, found: Found }

// `commit` is none if the transaction only reads.
pub data Outcome { readings: List<Reading>, commit: Commit?, token: Token }

// `replica` belongs to the copy `origin`, and `token` is the session's.
pub fn Transaction.run(
  self,
  token: Token,
  replica: Replica,
  origin: CopyIndex,
  now: Time,
) -> Outcome {
  proved require replica.applied.covers(token)

  // The token keeps all that it had, and gains all that was read and written.
  claim result.token.covers(token)
  claim every reading in result.readings { is_tracked(reading, replica, result.token) }
  claim if result.commit is some(commit) { result.token.has(commit.stamp.id) }

  // The commit depends on all that the session had seen, here and before.
  claim if result.commit is some(commit) { commit.needs.covers(token) }
  claim if result.commit is some(commit) {
    every reading in result.readings { is_tracked(reading, replica, commit.needs) }
  }

  // It can be applied here at once, and replaces whatever the session saw, even if `now` is wrong.
  claim if result.commit is some(commit) { replica.is_ready_for(commit) }
  claim if result.commit is some(commit) {
    every _, earlier in replica.commits { commit.stamp.is_later_than(earlier.stamp) }
  }

  var seen = copy token, readings = List<Reading>(), writes = Map<Text, Value>()
  for operation in @operations {
    invariant seen.covers(token) and replica.applied.covers(seen)
    invariant every reading in readings { is_tracked(reading, replica, seen) }

    match operation {
      :write(key, value) => writes[key] = value
      :get(key) => {
        found = look_up(key, writes, replica)
        if found is :stored(version) { seen.include(version.stamp.id) }
        readings.push(Reading { key, found })
      }
    }
  }

  if writes.is_empty() { return Outcome { readings, commit: none, token: seen } }

  stamp = Stamp { id: replica.next_id(origin), time: max(now, replica.latest_time + 1) }
  commit = Commit { stamp, session: @session, needs: seen, writes }
  seen.include(stamp.id)
  Outcome { readings, commit, token: seen }
}

fn look_up(key: Str, writes: Map<Text, Value>, replica: Replica) -> Found {
  if writes.get(key) is some(value) { return :own(value) }
  if replica.records.get(key) is some(version) { :stored(version) } else { :nothing }
}

// Says that a reading is what the copy shows, and that the token has the commit which wrote it.
pub spec fn is_tracked(reading: Reading, replica: Replica, token: Token) -> Bool {
  match reading.found {
    :nothing => not replica.records.has(reading.key)
    :stored(version) => replica.records.get(reading.key) == version and token.has(version.stamp.id)
    :own(_) => true
  }
}
