// What one copy shows: the commits that it has applied, and the records that they add up to.
import ./commit { Commit, Stamp, Time, Value }
import ./token { CommitId, CopyIndex, Token, covers_if_it_has_each }

// A record's value, and the commit that wrote it.
pub data Version { stamp: Stamp, value: Value }

pub type Replica {
  pub readonly applied: Token,
  pub readonly commits: Map<CommitId, Commit>,
  pub readonly records: Map<Text, Version>,
  pub readonly latest_time: Time,
}
  // The token says exactly which commits are here.
  claim every id: CommitId { @applied.has(id) == @commits.has(id) }
  claim every id, commit in @commits { commit.stamp.id == id and commit.stamp.time <= @latest_time }

  // No commit is here without all that it depended on.
  claim every _, commit in @commits { @applied.covers(commit.needs) }

  // A commit shows whole: each record that it wrote has that write or a later one.
  claim every _, commit in @commits {
    every key, _ in commit.writes { @has_reached(key, commit.stamp) }
  }

  // Each record has a value that one of these commits wrote to it.
  claim every key, version in @records {
    @commits.get(version.stamp.id) is some(commit)
      and commit.stamp == version.stamp
      and commit.writes.get(key) == version.value
  }

// Says that the record has the write with this stamp, or a later one.
pub spec fn Replica.has_reached(self, key: Str, stamp: Stamp) -> Bool {
  @records.get(key) is some(version) and not stamp.is_later_than(version.stamp)
}

pub fn Replica.new() -> Replica {
  Replica { applied: Token.empty(), commits: Map(), records: Map(), latest_time: 0 }
}

// Returns the id of the next commit from this origin.
pub fn Replica.next_id(self, origin: CopyIndex) -> CommitId {
  CommitId { origin, number: @applied.count(origin) + 1 }
}

// Returns whether the commit is its origin's next one, and all that it depends on is here.
pub fn Replica.is_ready_for(self, commit: Commit) -> Bool {
  commit.stamp.id.number - 1 == @applied.count(commit.stamp.id.origin)
    and @applied.covers(commit.needs)
}

// Returns the latest commit from each origin that has to be applied here before this one.
pub fn Replica.lacks_for(self, commit: Commit) -> List<CommitId> {
  CommitId { origin, number } = commit.stamp.id
  var prerequisites = copy commit.needs
  if number > 1 {
    prerequisites.include(CommitId { origin, number: number - 1 })
  }

  prerequisites.beyond(@applied)
}

pub fn Replica.apply(edit self, take commit: Commit) {
  proved require @is_ready_for(commit)

  // This commit is added, and no other is added, changed or lost.
  claim @adds(old self, old commit)

  keep_later_writes(edit @records, commit)
  id = commit.stamp.id
  @applied.include(id)
  @latest_time = max(@latest_time, commit.stamp.time)
  @commits[id] = commit
}

// Says that this copy has the commits of `before`, and this one as well.
pub spec fn Replica.adds(self, before: Replica, commit: Commit) -> Bool {
  @commits.get(commit.stamp.id) is some(added)
    and identical(added, commit)
    and (every origin: CopyIndex {
      origin == commit.stamp.id.origin or @applied.count(origin) == before.applied.count(origin)
    })
    and every id: CommitId {
      id == commit.stamp.id or identical(@commits.get(id), before.commits.get(id))
    }
}

fn keep_later_writes(edit records: Map<Text, Version>, commit: Commit) {
  claim every key: Text {
    records.get(key) == version_after(commit, key, (old records).get(key))
  }

  for key, value in commit.writes {
    if records.get(key) is some(current) and not commit.stamp.is_later_than(current.stamp) {
      continue
    }

    records[key] = Version { stamp: commit.stamp, value }
  }
}

spec fn version_after(commit: Commit, key: Str, before: Version?) -> Version? {
  value = commit.writes.get(key) else return before
  if before is some(current) and not commit.stamp.is_later_than(current.stamp) { return before }
  Version { stamp: commit.stamp, value }
}

// Says that an id means the same commit on both copies, as it does within a store.
pub spec fn agree(a: Replica, b: Replica) -> Bool {
  every id, commit in a.commits { not b.commits.has(id) or b.commits[id] == commit }
}

// The order in which commits arrived makes no difference.
pub proof fn copies_converge(a: Replica, b: Replica, key: Text) {
  require agree(a, b) and a.applied.covers(b.applied) and b.applied.covers(a.applied)

  claim a.records.get(key) == b.records.get(key)
}

// A commit waits for its prerequisites and for nothing else.
pub proof fn is_ready_once_its_causes_are_here(replica: Replica, commit: Commit) {
  require not replica.commits.has(commit.stamp.id)
  require every id: CommitId {
    is_earlier = id.origin == commit.stamp.id.origin and id.number < commit.stamp.id.number
    if commit.needs.has(id) or is_earlier { replica.commits.has(id) }
  }

  claim replica.is_ready_for(commit)

  covers_if_it_has_each(replica.applied, commit.needs)
  CommitId { origin, number } = commit.stamp.id
  if number > 1 {
    prove replica.commits.has(CommitId { origin, number: number - 1 })
  }
}
