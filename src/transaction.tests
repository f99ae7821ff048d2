import ./token { CommitId }

const east = 0
const first_commit = CommitId { origin: east, number: 1 }

// Runs a new session's transaction at east, and applies its commit.
fn run_new_session(edit replica: Replica, take operations: List<Operation>, now: Time) -> Outcome {
  outcome = Transaction { session: "ann", operations }.run(Token.empty(), replica, east, now)
  if outcome.commit is some(commit) { replica.apply(commit) }
  outcome
}

test "a transaction reads its own writes, and commits the last for each record" {
  var replica = Replica.new()
  outcome = run_new_session(
    edit replica,
    [:get("plan"), :write("plan", :text("basic")), :get("plan"), :write("plan", :text("gold"))],
    1,
  )
  expect outcome.readings.map(reading => reading.found) == [:nothing, :own(:text("basic"))]
  expect outcome.commit?.writes == Map.of_pairs([("plan", Value.text("gold"))])
  expect outcome.token.has(first_commit)
}

test "a token gains what was read, even a deletion, and not all that the copy has" {
  var replica = Replica.new()
  _ = run_new_session(edit replica, [:write("plan", each(Value.text("gold"), Value.deleted))], 1)
  _ = run_new_session(edit replica, [:write("bill", :text("20"))], 2)

  outcome = run_new_session(edit replica, [:get("plan"), :get("missing")], 3)
  expect outcome.commit is none
  expect outcome.token.beyond(Token.empty()) == [first_commit]
}

test "a commit depends on a read that comes after its write" {
  var replica = Replica.new()
  _ = run_new_session(edit replica, [:write("plan", :text("gold"))], 1)
  outcome = run_new_session(edit replica, [:write("bill", :text("20")), :get("plan")], 2)
  expect outcome.commit is some(commit) and commit.needs.has(first_commit)
}

test "a write replaces one from the far future" {
  var replica = Replica.new()
  _ = run_new_session(edit replica, [:write("plan", :text("basic"))], 1 << 50)
  _ = run_new_session(edit replica, [:write("plan", :text("gold"))], 1)
  expect replica.records["plan"].value == :text("gold")
}
