// Which copy serves a session, when it waits or is declined, and how tokens are merged and resumed
// (rules 1, 2, 4 and 6 in NOTES.md).
import server/scenarios { CommandResult, power_loss, read_file }
import ./harness {
  expect_transcript, expect_transcript_after, failure, kill_all, play, run_script, with_store,
}

test "a session is sent to a copy that has its write" with scenarios {
  with_store(() => expect_transcript("""
    > ann at north: get plan; set plan "Gold Plus"; get plan
         1ms  ann has seen nothing
         1ms  north has caught up with ann, and serves it
         1ms  plan is not set
         1ms  plan is "Gold Plus", from this transaction
         1ms  committed as north:1, which depends on nothing
         1ms  ann's token is now north:1
         1ms  north:1 is sent out: east gets it at 101ms, west gets it at 101ms
    > ann at west: get plan
         2ms  ann has seen north:1
         2ms  west is behind: it lacks north:1
         2ms  east is behind: it lacks north:1
         2ms  north has caught up with ann, and serves it
         2ms  plan is "Gold Plus", from north:1
    > bob at west: get plan
         3ms  bob has seen nothing
         3ms  west has caught up with bob, and serves it
         3ms  plan is not set
    """))
}

test "a session that won't wait long enough is declined" with scenarios {
  with_store(() => {
    _ = play("ann at east: delete plan\n{kill_all}")
    expect_transcript("""
           1ms  west lacks east:1, which east sends again, due at 101ms
           1ms  north lacks east:1, which east sends again, due at 101ms
      > ann only west wait 0ms: set plan gold
           2ms  ann has seen east:1
           2ms  west is behind: it lacks east:1
           2ms  ann is declined, and nothing was read or written
      > ann only west wait 20ms: set plan gold
           3ms  ann has seen east:1
           3ms  west is behind: it lacks east:1
           3ms  ann waits, until 23ms at the latest
          23ms  west is behind: it lacks east:1
          23ms  ann is declined, and nothing was read or written
      > ann: get plan
          24ms  ann has seen east:1
          24ms  east has caught up with ann, and serves it
          24ms  plan is deleted, from east:1
      """)
  })
}

test "a session waits no longer than its copy needs, even right up to its deadline" with scenarios {
  with_store(() => {
    patience = each(99, 5000)
    expect_transcript_after(
      "ann at east: set plan gold",
      """
        > ann only west wait {patience}ms: get plan
             2ms  ann has seen east:1
             2ms  west is behind: it lacks east:1
             2ms  ann waits, until {2 + patience}ms at the latest
           101ms  west applies east:1
           101ms  north applies east:1
           101ms  west has caught up with ann, and serves it
           101ms  plan is "gold", from east:1
        """,
    )
  })
}

test "a session is declined while the only copy with its write is dead" with scenarios {
  with_store(() => {
    expect_transcript_after(
      "ann: set plan basic\nsettle\nann at east: set plan gold",
      """
        > kill east
           102ms  east is killed, which loses 2 commits in transit and 0 that it held back
        > ann at west: get plan
           103ms  ann has seen east:2
           103ms  west is behind: it lacks east:2
           103ms  east is down
           103ms  north is behind: it lacks east:2
           103ms  ann waits, until 1103ms at the latest
          1103ms  west is behind: it lacks east:2
          1103ms  east is down
          1103ms  north is behind: it lacks east:2
          1103ms  ann is declined, and nothing was read or written
        > bob at east: set offer roaming
          1104ms  bob has seen nothing
          1104ms  east is down
          1104ms  west has caught up with bob, and serves it
          1104ms  committed as west:1, which depends on nothing
          1104ms  bob's token is now west:1
          1104ms  west:1 is sent out: east is down, north gets it at 1204ms
        > restart east
          1104ms  east restarts from its log, which has east:2
          1104ms  east lacks west:1, which west sends again, due at 1204ms
          1104ms  west lacks east:2, which east sends again, due at 1204ms
          1104ms  north lacks east:2, which east sends again, due at 1204ms
        > ann: get plan
          1105ms  ann has seen east:2
          1105ms  east has caught up with ann, and serves it
          1105ms  plan is "gold", from east:2
        """,
    )
  })
}

// Merging and resuming

test "after a merge, both devices wait for a copy that has what either saw" with scenarios {
  with_store(() => {
    device = each("phone", "watch")
    expect_transcript_after(
      "phone at east: set plan gold\nwatch at west: set roaming on",
      """
        > merge phone watch
             2ms  phone has seen east:1, and watch has seen west:1
             2ms  both tokens are now east:1,west:1
        > {device}: get plan; get roaming
             3ms  {device} has seen east:1,west:1
             3ms  east is behind: it lacks west:1
             3ms  west is behind: it lacks east:1
             3ms  north is behind: it lacks east:1,west:1
             3ms  {device} waits, until 1003ms at the latest
           101ms  west applies east:1
           101ms  north applies east:1
           101ms  east is behind: it lacks west:1
           101ms  west has caught up with {device}, and serves it
           101ms  plan is "gold", from east:1
           101ms  roaming is "on", from west:1
        """,
    )
  })
}

test "a session can take up a printed token, which never takes it backward" with scenarios {
  with_store(() => {
    expect_transcript_after(
      "ann: set plan basic\nann: set plan gold\nbob at west: set a b",
      """
        > resume tv east:2
             3ms  tv's token is now east:2
        > resume tv east:1,west:1
             3ms  tv's token is now east:2,west:1
        """,
    )
  })
}

test "a token with a commit that was never made stops the run" with scenarios {
  with_store(() => {
    expect run_script("resume tv east:1\ntv: get plan") == CommandResult {
      ..failure(1, "that token has the commit east:1, which this store has never made"),
      stdout: "> resume tv east:1\n",
    }

    expect read_file("db/sessions.log") == ""
  })
}

test "whatever fails during a merge or a resume, no device forgets what it was told of"
    with scenarios {
  with_store(() => {
    _ = play("phone at east: set plan gold\nwatch at west: set roaming on")
    script = "merge phone watch\nresume tv east:1"
    told = simulate(() => run_script(script)).stdout

    power_loss()
    shown = play("phone: get plan\nwatch: get plan\ntv: get plan")
    if told.contains("both tokens are now") {
      for device in ["phone", "watch"] {
        expect shown.contains("{device} has seen east:1,west:1\n")
      }
    }

    if told.contains("tv's token is now") { expect shown.contains("tv has seen east:1\n") }

    // A merge that was cut short gives a device all that the other had seen, or leaves it as it
    // was.
    for (device, own) in [("phone", "east:1"), ("watch", "west:1")] {
      expect [own, "east:1,west:1"].any(token => shown.contains("{device} has seen {token}\n"))
    }
  })
}
