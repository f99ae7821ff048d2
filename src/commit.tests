import ./token { CopyIndex }

// Returns a commit in which ann writes the plan, having seen nothing. Unless it's given a time, the
// commit with the number n is made at n ms.
pub fn write_plan(
  origin: CopyIndex,
  number: Int,
  time: Time? = none,
  take plan: Value = :text("gold"),
) -> Commit {
  Commit {
    stamp: Stamp { id: CommitId { origin, number }, time: time else number },
    session: "ann",
    needs: Token.empty(),
    writes: Map.of_pairs([("plan", plan)]),
  }
}
