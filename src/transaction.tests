import ./token { CommitId }

const east = 0
const first_commit = CommitId { origin: east, number: 1 }

// Runs a new session's transaction at east, and applies its commit.
fn run_new_session(edit replica: Replica, take operations: List<Operation>, now: Time) -> Outcome {
  outcome = Transaction { session: "ann", operations }.run(Token.empty(), replica, east, now)
  if outcome.commit is some(commit) { replica.apply(commit) }
  outcome
}

test "a transaction reads its own writes, and commits the last for each record" {
  var replica = Replica.new()
  outcome = run_new_session(
    edit replica,
    [:get("plan"), :write("plan", :text("basic")), :get("plan"), :write("plan", :text("gold"))],
    1,
  )
  expect outcome.answers == [
    :get(Reading { key: "plan", found: :nothing }),
    :get(Reading { key: "plan", found: :own(:text("basic")) }),
  ]
  expect outcome.commit?.writes == Map.of_pairs([("plan", Value.text("gold"))])
  expect outcome.token.has(first_commit)
}

test "a token gains what was read, even a deletion, and not all that the copy has" {
  var replica = Replica.new()
  _ = run_new_session(edit replica, [:write("plan", each(Value.text("gold"), Value.deleted))], 1)
  _ = run_new_session(edit replica, [:write("bill", :text("20"))], 2)

  outcome = run_new_session(edit replica, [:get("plan"), :get("missing")], 3)
  expect outcome.commit is none
  expect outcome.token.latest_ids() == [first_commit]
}

test "a commit depends on a read that comes after its write" {
  var replica = Replica.new()
  _ = run_new_session(edit replica, [:write("plan", :text("gold"))], 1)
  outcome = run_new_session(edit replica, [:write("bill", :text("20")), :get("plan")], 2)
  expect outcome.commit is some(commit) and commit.needs.has(first_commit)
}

test "a write replaces one from the far future" {
  var replica = Replica.new()
  _ = run_new_session(edit replica, [:write("plan", :text("basic"))], 1 << 50)
  _ = run_new_session(edit replica, [:write("plan", :text("gold"))], 1)
  expect replica.records["plan"].value == :text("gold")
}

fn keys_shown(outcome: Outcome) -> List<Text> {
  [:list(listing)] = outcome.answers else panic("the transaction has one list")
  listing.shown().map(reading => Text(reading.key))
}

test "a list has each key that begins with the prefix once, in order of bytes" {
  var replica = Replica.new()
  stored: List<Text> = ["a😀", "b", "a\u{ffff}", "a", "", "A", "a\u{0}"]
  _ = run_new_session(edit replica, stored.map(key => Operation.write(key, :text("on"))), 1)
  outcome = run_new_session(
    edit replica,
    [:write("a", :text("off")), :write("ab", :text("")), :write("ac", :deleted), :list("a")],
    2,
  )
  expect keys_shown(outcome) == ["a", "a\u{0}", "ab", "a\u{ffff}", "a😀"]
}

test "a list reads a deletion under its prefix without showing it, and nothing outside" {
  var replica = Replica.new()
  _ = run_new_session(edit replica, [:write("ann/tv", :deleted)], 1)
  _ = run_new_session(edit replica, [:write("bob/tv", each(Value.text("on"), Value.deleted))], 2)

  outcome = run_new_session(edit replica, [:list("ann/")], 3)
  expect keys_shown(outcome).is_empty() and outcome.commit is none
  expect outcome.token.latest_ids() == [first_commit]
}
