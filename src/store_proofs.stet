// Lemmas that follow from the claims on Store, and those that starting one needs.
part of store

// Any two copies that have every commit show the same records.
pub proof fn settled_copies_match(store: Store, first: CopyIndex, second: CopyIndex, key: Text) {
  require first < store.slots.size and second < store.slots.size

  spec a = store.slots[first]
  spec b = store.slots[second]

  require a.replica().applied.covers(store.made) and b.replica().applied.covers(store.made)

  claim a.replica().records.get(key) == b.replica().records.get(key)

  covers_if_it_has_each(store.made, a.replica().applied)
  covers_if_it_has_each(store.made, b.replica().applied)
  prove every id, commit in a.replica().commits { b.replica().commits.get(id) == commit } by {
    equal_commits_chain(b.find(id), store.commit(id), a.find(id))
  }

  prove agree(a.replica(), b.replica())
  copies_converge(a.replica(), b.replica(), key)
}

// A copy that has caught up with a session shows each write that it has seen, or a later one.
proof fn shows_what_was_seen(store: Store, index: CopyIndex, session: Str) {
  require index < store.slots.size

  spec replica = store.slots[index].replica()

  require replica.applied.covers(store.sessions.tokens.of(session))

  claim every key: Text {
    every stamp: Stamp {
      if store.has_seen(session, key, stamp) { replica.has_reached(key, stamp) }
    }
  }

  prove every key: Text {
    every stamp: Stamp {
      if store.has_seen(session, key, stamp) { replica.has_reached(key, stamp) }
    }
  } by {
    prove store.slots[index].find(stamp.id) is some(commit) and store.commit(stamp.id) == commit
  }
}

// What a copy shows of a record is just what that commit's origin wrote.
proof fn shows_a_real_write(store: Store, index: CopyIndex, key: Str) {
  require index < store.slots.size

  claim if store.slots[index].replica().records.get(key) is some(version) {
    store.commit(version.stamp.id) is some(commit)
      and commit.stamp == version.stamp
      and commit.writes.get(key) == version.value
  }

  if store.slots[index].replica().records.get(key) is some(version) {
    prove store.slots[index].find(version.stamp.id) is some(commit)
      and commit.stamp == version.stamp
      and commit.writes.get(key) == version.value
  }
}

// A copy that has applied a record's last write shows it, whatever else that copy lacks.
proof fn shows_the_last_write(store: Store, index: CopyIndex, key: Str) {
  require index < store.slots.size

  spec replica = store.slots[index].replica()

  require every stamp: Stamp {
    if store.is_last_write(key, stamp) { replica.applied.has(stamp.id) }
  }

  claim store.ends_up_with(key, replica.records.get(key))

  shows_a_real_write(store, index, key)
  if store.last_write(key) is some(stamp) {
    prove store.is_last_write(key, stamp)
    prove store.slots[index].find(stamp.id) is some(commit) and store.commit(stamp.id) == commit
    prove replica.has_reached(key, stamp)
    prove replica.records.get(key) is some(version) and version.stamp == stamp
  }
}

// So running checks on that copy is as good as running them once every commit has arrived.
proof fn checks_see_the_whole_store(store: Store, index: CopyIndex, checks: [Check]) {
  require index < store.slots.size

  spec replica = store.slots[index].replica()

  require store.has_last_writes(replica.applied, checks)

  claim every check in checks {
    store.ends_up_with(check.key, replica.records.get(check.key))
  }

  claim store.meets(checks)
    == every check in checks { is_met(check, replica.records.get(check.key)) }

  prove every check in checks {
    store.ends_up_with(check.key, replica.records.get(check.key))
  } by {
    shows_the_last_write(store, index, check.key)
  }
}

// So a copy's own commit never releases one that it holds back.
proof fn held_commits_wait_for_others(store: Store, index: CopyIndex) {
  require index < store.slots.size

  claim if store.slots[index] is :up(up) {
    every id, commit in up.held {
      id.origin != index and commit.needs.count(index) <= up.replica.applied.count(index)
    }
  }

  if store.slots[index] is :up(up) {
    prove every id, commit in up.held {
      id.origin != index and commit.needs.count(index) <= up.replica.applied.count(index)
    } by {
      prove store.slots[index].find(id) == commit
      prove store.commit(id) == commit
      origin = store.slots[id.origin]
      prove origin.replica().applied.covers(commit.needs)
      number = commit.needs.count(index)
      if number > 0 {
        needed = CommitId { origin: index, number }
        prove origin.replica().applied.has(needed)
        prove origin.find(needed) is not none
        prove up.replica.applied.has(needed)
      }
    }
  }
}

spec fn all_agree(logs: [node.Recovered]) -> Bool {
  every a in logs {
    every b in logs { agree(a.replica, b.replica) }
  }
}

spec fn are_started_from(nodes: [Node], logs: [node.Recovered], copy_count: Size) -> Bool {
  nodes.size == logs.size and every at, up in nodes {
    identical(up.replica, logs[at].replica) and up.held.is_empty() and up.copy_count == copy_count
  }
}

// Says that each commit on these copies is just as one of the logs had it.
spec fn have_only_from(nodes: [Node], logs: [node.Recovered]) -> Bool {
  every up in nodes {
    every id, commit in up.replica.commits {
      any log in logs { identical(log.replica.commits.get(id), commit) }
    }
  }
}

// Once no copy lacks a commit of its own, it has each just as every log and every other copy does.
proof fn origins_have_every_commit(logs: [node.Recovered], nodes: [Node], made: Token) {
  require every log in logs {
    every id, _ in log.replica.commits { id.origin < nodes.size and made.has(id) }
  }

  require all_agree(logs) and have_only_from(nodes, logs)
  require every origin, up in nodes { up.replica.applied.count(origin) >= made.count(origin) }

  claim every log in logs {
    every id, commit in log.replica.commits { nodes[id.origin].replica.commits.get(id) == commit }
  }

  claim every up in nodes {
    every id, commit in up.replica.commits {
      id.origin < nodes.size and made.has(id) and nodes[id.origin].replica.commits.get(id) == commit
    }
  }
}
