import ./commit { write_plan }

const east = 0
const west = 1

fn plan_after(commits: [Commit]) -> Value? {
  var replica = Replica.new()
  for commit in commits {
    expect replica.is_ready_for(commit)
    replica.apply(commit)
  }

  replica.records.get("plan")?.value
}

test "a commit waits for the one before it, and is applied only once" {
  var replica = Replica.new()
  first = write_plan(east, 1, 1, :text("basic"))
  second = write_plan(east, 2, 2, :text("gold"))
  expect replica.is_ready_for(first) and not replica.is_ready_for(second)

  replica.apply(first)
  expect replica.is_ready_for(second) and not replica.is_ready_for(first)
}

test "a commit waits for what its session had seen on another copy" {
  var replica = Replica.new()
  cause = write_plan(east, 1, 1, :text("basic"))
  var effect = write_plan(west, 1, 2, :text("gold"))
  effect.needs.include(cause.stamp.id)
  expect not replica.is_ready_for(effect)

  replica.apply(cause)
  expect replica.is_ready_for(effect)
}

test "the later write wins, whichever arrives first" {
  latest = each(Value.text("gold"), Value.deleted)
  older = write_plan(west, 1, 1, :text("basic"))
  newer = write_plan(east, 1, each(2, 1 << 56), latest)
  expect plan_after([older, newer]) == latest and plan_after([newer, older]) == latest
}

test "two writes at the same time have the same winner everywhere" {
  a = write_plan(east, 1, 7, :text("basic"))
  b = write_plan(west, 1, 7, :text("gold"))
  expect plan_after([a, b]) == plan_after([b, a])
}
