// The checks `latest`, `expect` and `absent`, and refusals (rule 9 in NOTES.md).
import server/scenarios { check_concurrent, power_loss, read_file, run_command, write_file }
import ./harness {
  expect_transcript, expect_transcript_after, failure, kill_all, play, run_script, spoil,
  unseen_upgrade, with_store,
}

test "a check is sent to a copy that has the record's last write, and counts as a read"
    with scenarios {
  with_store(() => {
    expect_transcript_after(
      "ann at east: set plan gold; set bill 30\nann at east: set offer half",
      """
        > bob at west: latest plan; latest "home zone"; latest plan; set roaming on
             3ms  bob has seen nothing
             3ms  plan was last written by east:1
             3ms  "home zone" has never been written
             3ms  west is behind: it lacks east:1
             3ms  east has caught up with bob, and serves it
             3ms  plan is "gold", from east:1
             3ms  "home zone" is not set
             3ms  plan is "gold", from east:1
             3ms  committed as east:3, which depends on east:1
             3ms  bob's token is now east:3
             3ms  east:3 is sent out: west gets it at 103ms, north gets it at 103ms
        """,
    )
  })
}

test "a check that's declined adds nothing to the token" with scenarios {
  with_store(() => {
    expect_transcript_after(
      "ann at east: delete plan\nkill east",
      """
        > bob only west wait 5ms: latest plan
             2ms  bob has seen nothing
             2ms  plan was last written by east:1
             2ms  west is behind: it lacks east:1
             2ms  bob waits, until 7ms at the latest
             7ms  west is behind: it lacks east:1
             7ms  bob is declined, and nothing was read or written
        > bob only west: get plan
             8ms  bob has seen nothing
             8ms  west has caught up with bob, and serves it
             8ms  plan is not set
        """,
    )
  })
}

test "billing can't undo an upgrade, in that run or the next" with scenarios {
  with_store(() => {
    expect_transcript("""
      > ann at east: set plan basic
           1ms  ann has seen nothing
           1ms  east has caught up with ann, and serves it
           1ms  committed as east:1, which depends on nothing
           1ms  ann's token is now east:1
           1ms  east:1 is sent out: west gets it at 101ms, north gets it at 101ms
      > settle
         101ms  west applies east:1
         101ms  north applies east:1
      > billing at west: get plan
         102ms  billing has seen nothing
         102ms  west has caught up with billing, and serves it
         102ms  plan is "basic", from east:1
         102ms  billing's token is now east:1
      > ann at east: expect plan basic; set plan gold
         103ms  ann has seen east:1
         103ms  plan was last written by east:1
         103ms  east has caught up with ann, and serves it
         103ms  plan is "basic", from east:1
         103ms  committed as east:2, which depends on east:1
         103ms  ann's token is now east:2
         103ms  east:2 is sent out: west gets it at 203ms, north gets it at 203ms
      > billing at west: expect plan basic; set plan basic; set bill 10
         104ms  billing has seen east:1
         104ms  plan was last written by east:2
         104ms  west is behind: it lacks east:2
         104ms  east has caught up with billing, and serves it
         104ms  plan is "gold", from east:2
         104ms  plan was expected to be "basic"
         104ms  billing is refused, and nothing was written
         104ms  billing's token is now east:2
      > billing at west: expect plan gold; set bill 30
         105ms  billing has seen east:2
         105ms  plan was last written by east:2
         105ms  west is behind: it lacks east:2
         105ms  east has caught up with billing, and serves it
         105ms  plan is "gold", from east:2
         105ms  committed as east:3, which depends on east:2
         105ms  billing's token is now east:3
         105ms  east:3 is sent out: west gets it at 205ms, north gets it at 205ms
      """)

    expect_transcript("""
      > agent only north: latest bill; get plan
         106ms  agent has seen nothing
         106ms  bill was last written by east:3
         106ms  north has caught up with agent, and serves it
         106ms  bill is "30", from east:3
         106ms  plan is "gold", from east:2
         106ms  agent's token is now east:3
      > ann at west: expect plan gold; expect bill 30; set plan "Gold Plus"
         107ms  ann has seen east:2
         107ms  plan was last written by east:2
         107ms  bill was last written by east:3
         107ms  west has caught up with ann, and serves it
         107ms  plan is "gold", from east:2
         107ms  bill is "30", from east:3
         107ms  committed as west:1, which depends on east:3
         107ms  ann's token is now east:3,west:1
         107ms  west:1 is sent out: east gets it at 207ms, north gets it at 207ms
      > agent at north: expect plan "gold plus"; delete plan
         108ms  agent has seen east:3
         108ms  plan was last written by west:1
         108ms  north is behind: it lacks west:1
         108ms  east is behind: it lacks west:1
         108ms  west has caught up with agent, and serves it
         108ms  plan is "Gold Plus", from west:1
         108ms  plan was expected to be "gold plus"
         108ms  agent is refused, and nothing was written
         108ms  agent's token is now east:3,west:1
      > agent at north: get plan
         109ms  agent has seen east:3,west:1
         109ms  north is behind: it lacks west:1
         109ms  east is behind: it lacks west:1
         109ms  west has caught up with agent, and serves it
         109ms  plan is "Gold Plus", from west:1
      """)
  })
}

test "two people can't claim one number, until it's given up" with scenarios {
  with_store(() => {
    expect_transcript("""
      > ann at east: absent number/555; set number/555 ann
           1ms  ann has seen nothing
           1ms  number/555 has never been written
           1ms  east has caught up with ann, and serves it
           1ms  number/555 is not set
           1ms  committed as east:1, which depends on nothing
           1ms  ann's token is now east:1
           1ms  east:1 is sent out: west gets it at 101ms, north gets it at 101ms
      > bob only west: absent number/555; set number/555 bob
           2ms  bob has seen nothing
           2ms  number/555 was last written by east:1
           2ms  west is behind: it lacks east:1
           2ms  bob waits, until 1002ms at the latest
         101ms  west applies east:1
         101ms  north applies east:1
         101ms  west has caught up with bob, and serves it
         101ms  number/555 is "ann", from east:1
         101ms  number/555 was expected to be absent
         101ms  bob is refused, and nothing was written
         101ms  bob's token is now east:1
      > ann at east: expect number/555 ann; delete number/555
         102ms  ann has seen east:1
         102ms  number/555 was last written by east:1
         102ms  east has caught up with ann, and serves it
         102ms  number/555 is "ann", from east:1
         102ms  committed as east:2, which depends on east:1
         102ms  ann's token is now east:2
         102ms  east:2 is sent out: west gets it at 202ms, north gets it at 202ms
      > bob at west: expect number/555 ann; set number/555 bob
         103ms  bob has seen east:1
         103ms  number/555 was last written by east:2
         103ms  west is behind: it lacks east:2
         103ms  east has caught up with bob, and serves it
         103ms  number/555 is deleted, from east:2
         103ms  number/555 was expected to be "ann"
         103ms  bob is refused, and nothing was written
         103ms  bob's token is now east:2
      > bob at west: absent number/555; set number/555 bob; get number/555
         104ms  bob has seen east:2
         104ms  number/555 was last written by east:2
         104ms  west is behind: it lacks east:2
         104ms  east has caught up with bob, and serves it
         104ms  number/555 is deleted, from east:2
         104ms  number/555 is "bob", from this transaction
         104ms  committed as east:3, which depends on east:2
         104ms  bob's token is now east:3
         104ms  east:3 is sent out: west gets it at 204ms, north gets it at 204ms
      > settle
         202ms  west applies east:2
         202ms  north applies east:2
         204ms  west applies east:3
         204ms  north applies east:3
      > show
         204ms  east has east:3
         204ms    number/555 is "bob", from east:3
         204ms  west has east:3
         204ms    number/555 is "bob", from east:3
         204ms  north has east:3
         204ms    number/555 is "bob", from east:3
      """)
  })
}

test "a check waits for a last write that only a dead copy has, and a get doesn't" with scenarios {
  with_store(() => {
    expect_transcript("""
      > ann at east: set plan basic; set roaming off
           1ms  ann has seen nothing
           1ms  east has caught up with ann, and serves it
           1ms  committed as east:1, which depends on nothing
           1ms  ann's token is now east:1
           1ms  east:1 is sent out: west gets it at 101ms, north gets it at 101ms
      > settle
         101ms  west applies east:1
         101ms  north applies east:1
      > ann at east: set plan gold
         102ms  ann has seen east:1
         102ms  east has caught up with ann, and serves it
         102ms  committed as east:2, which depends on east:1
         102ms  ann's token is now east:2
         102ms  east:2 is sent out: west gets it at 202ms, north gets it at 202ms
      > kill east
         102ms  east is killed, which loses 2 commits in transit and 0 that it held back
      > billing wait 50ms: expect plan basic; set bill 10
         103ms  billing has seen nothing
         103ms  plan was last written by east:2
         103ms  east is down
         103ms  west is behind: it lacks east:2
         103ms  north is behind: it lacks east:2
         103ms  billing waits, until 153ms at the latest
         153ms  east is down
         153ms  west is behind: it lacks east:2
         153ms  north is behind: it lacks east:2
         153ms  billing is declined, and nothing was read or written
      > billing: expect roaming off; get plan; set bill 10
         154ms  billing has seen nothing
         154ms  roaming was last written by east:1
         154ms  east is down
         154ms  west has caught up with billing, and serves it
         154ms  roaming is "off", from east:1
         154ms  plan is "basic", from east:1
         154ms  committed as west:1, which depends on east:1
         154ms  billing's token is now east:1,west:1
         154ms  west:1 is sent out: east is down, north gets it at 254ms
      > restart east
         154ms  east restarts from its log, which has east:2
         154ms  east lacks west:1, which west sends again, due at 254ms
         154ms  west lacks east:2, which east sends again, due at 254ms
         154ms  north lacks east:2, which east sends again, due at 254ms
      > billing only west: latest plan
         155ms  billing has seen east:1,west:1
         155ms  plan was last written by east:2
         155ms  west is behind: it lacks east:2
         155ms  billing waits, until 1155ms at the latest
         254ms  north applies west:1
         254ms  east applies west:1
         254ms  west applies east:2
         254ms  north applies east:2
         254ms  west has caught up with billing, and serves it
         254ms  plan is "gold", from east:2
         254ms  billing's token is now east:2,west:1
      """)
  })
}

test "one copy needs every last write, and each check that fails is reported" with scenarios {
  with_store(() => {
    expect_transcript("""
      > cut east west
           0ms  the link between east and west is cut, which loses 0 commits in transit
      > cut east north
           0ms  the link between east and north is cut, which loses 0 commits in transit
      > ann at east: set plan gold
           1ms  ann has seen nothing
           1ms  east has caught up with ann, and serves it
           1ms  committed as east:1, which depends on nothing
           1ms  ann's token is now east:1
           1ms  east:1 is sent out: west is cut off, north is cut off
      > bob at west: set "home zone" a
           2ms  bob has seen nothing
           2ms  west has caught up with bob, and serves it
           2ms  committed as west:1, which depends on nothing
           2ms  bob's token is now west:1
           2ms  west:1 is sent out: east is cut off, north gets it at 102ms
      > ops at north wait 150ms: latest plan; latest "home zone"
           3ms  ops has seen nothing
           3ms  plan was last written by east:1
           3ms  "home zone" was last written by west:1
           3ms  north is behind: it lacks east:1,west:1
           3ms  east is behind: it lacks west:1
           3ms  west is behind: it lacks east:1
           3ms  ops waits, until 153ms at the latest
         102ms  north applies west:1
         153ms  north is behind: it lacks east:1
         153ms  east is behind: it lacks west:1
         153ms  west is behind: it lacks east:1
         153ms  ops is declined, and nothing was read or written
      > heal east north
         153ms  the link between east and north works again
         153ms  north lacks east:1, which east sends again, due at 253ms
      > ops: expect "home zone" b; expect offer none; absent plan; expect plan gold; get bill; set bill 5
         154ms  ops has seen nothing
         154ms  "home zone" was last written by west:1
         154ms  offer has never been written
         154ms  plan was last written by east:1
         154ms  east is behind: it lacks west:1
         154ms  west is behind: it lacks east:1
         154ms  north is behind: it lacks east:1
         154ms  ops waits, until 1154ms at the latest
         253ms  north applies east:1
         253ms  east is behind: it lacks west:1
         253ms  west is behind: it lacks east:1
         253ms  north has caught up with ops, and serves it
         253ms  "home zone" is "a", from west:1
         253ms  "home zone" was expected to be "b"
         253ms  offer is not set
         253ms  offer was expected to be "none"
         253ms  plan is "gold", from east:1
         253ms  plan was expected to be absent
         253ms  plan is "gold", from east:1
         253ms  ops is refused, and nothing was written
         253ms  ops's token is now east:1,west:1
      > show
         253ms  east has east:1
         253ms    plan is "gold", from east:1
         253ms  west has west:1
         253ms    "home zone" is "a", from west:1
         253ms  north has east:1,west:1
         253ms    "home zone" is "a", from west:1
         253ms    plan is "gold", from east:1
      """)
  })
}

test "a check waits for what's held back, and a write with no check still wins" with scenarios {
  with_store(() => {
    expect_transcript("""
      > delay east north 500ms
      > ann at east: set plan basic
           1ms  ann has seen nothing
           1ms  east has caught up with ann, and serves it
           1ms  committed as east:1, which depends on nothing
           1ms  ann's token is now east:1
           1ms  east:1 is sent out: west gets it at 101ms, north gets it at 501ms
      > billing at east: get plan
           2ms  billing has seen nothing
           2ms  east has caught up with billing, and serves it
           2ms  plan is "basic", from east:1
           2ms  billing's token is now east:1
      > billing only west: set bill 10
           3ms  billing has seen east:1
           3ms  west is behind: it lacks east:1
           3ms  billing waits, until 1003ms at the latest
         101ms  west applies east:1
         101ms  west has caught up with billing, and serves it
         101ms  committed as west:1, which depends on east:1
         101ms  billing's token is now east:1,west:1
         101ms  west:1 is sent out: east gets it at 201ms, north gets it at 201ms
      > agent only north: latest bill; expect plan basic
         102ms  agent has seen nothing
         102ms  bill was last written by west:1
         102ms  plan was last written by east:1
         102ms  north is behind: it lacks east:1,west:1
         102ms  agent waits, until 1102ms at the latest
         201ms  east applies west:1
         201ms  north holds back west:1: it lacks east:1
         501ms  north applies east:1
         501ms  north applies west:1, which it held back
         501ms  north has caught up with agent, and serves it
         501ms  bill is "10", from west:1
         501ms  plan is "basic", from east:1
         501ms  agent's token is now east:1,west:1
      > ann at east: expect plan basic; set plan gold
         502ms  ann has seen east:1
         502ms  plan was last written by east:1
         502ms  east has caught up with ann, and serves it
         502ms  plan is "basic", from east:1
         502ms  committed as east:2, which depends on east:1
         502ms  ann's token is now east:2
         502ms  east:2 is sent out: west gets it at 602ms, north gets it at 1002ms
      > clerk at north: set plan basic
         503ms  clerk has seen nothing
         503ms  north has caught up with clerk, and serves it
         503ms  committed as north:1, which depends on nothing
         503ms  clerk's token is now north:1
         503ms  north:1 is sent out: east gets it at 1003ms, west gets it at 603ms
      > ann at east: expect plan basic; set plan silver
         504ms  ann has seen east:2
         504ms  plan was last written by north:1
         504ms  east is behind: it lacks north:1
         504ms  west is behind: it lacks east:2,north:1
         504ms  north is behind: it lacks east:2
         504ms  ann waits, until 1504ms at the latest
         602ms  west applies east:2
         603ms  west applies north:1
         603ms  east is behind: it lacks north:1
         603ms  west has caught up with ann, and serves it
         603ms  plan is "basic", from north:1
         603ms  committed as west:2, which depends on east:2,north:1
         603ms  ann's token is now east:2,west:2,north:1
         603ms  west:2 is sent out: east gets it at 703ms, north gets it at 703ms
      """)
  })
}

test "only values are compared, exactly, and a deletion has none" with scenarios {
  with_store(() => {
    setup = """
      ann: set plan basic; set note deleted; set empty ""; set offer half
      ann: set plan gold; delete offer
      ann: set plan basic
      """
    expect_transcript_after(setup, """
      > ann: expect plan basic; expect note deleted; expect empty ""; absent offer
           4ms  ann has seen east:3
           4ms  plan was last written by east:3
           4ms  note was last written by east:1
           4ms  empty was last written by east:1
           4ms  offer was last written by east:2
           4ms  east has caught up with ann, and serves it
           4ms  plan is "basic", from east:3
           4ms  note is "deleted", from east:1
           4ms  empty is "", from east:1
           4ms  offer is deleted, from east:2
      > ann: absent note; absent empty; expect offer deleted; expect "" "a\\"b"; set plan gold
           5ms  ann has seen east:3
           5ms  note was last written by east:1
           5ms  empty was last written by east:1
           5ms  offer was last written by east:2
           5ms  "" has never been written
           5ms  east has caught up with ann, and serves it
           5ms  note is "deleted", from east:1
           5ms  note was expected to be absent
           5ms  empty is "", from east:1
           5ms  empty was expected to be absent
           5ms  offer is deleted, from east:2
           5ms  offer was expected to be "deleted"
           5ms  "" is not set
           5ms  "" was expected to be "a\\"b"
           5ms  ann is refused, and nothing was written
      """)
  })
}

test "a check that's late, or has no value, stops the script before it starts" with scenarios {
  with_store(() => {
    (line, message) = each(
      (
        "get bill; expect plan basic",
        "column 16: a check has to come before any get, set, delete or list",
      ),
      ("expect plan", "column 17: expected a value"),
    )
    expect run_command("run db", input: "ann: set plan basic\nann: {line}; set plan gold\n")
      == failure(2, "line 2, {message}")
    expect read_file("db/copy-east.log") == ""
  })
}

// Crashes, spoiled logs and two runs at once

// After `unseen_upgrade`, this is refused.
const stale_sweep = "billing at west: expect plan basic; set plan basic; set bill 10"

test "whatever fails, a refusal writes nothing, and what it showed isn't taken back"
    with scenarios {
  with_store(() => {
    _ = play("{unseen_upgrade}\n{kill_all}")
    told = simulate(() => run_script("{stale_sweep}\n{kill_all}")).stdout

    if each(true, false) { power_loss() }
    shown = play("billing at west: get plan")
    if told.contains(`plan is "gold"`) { expect shown.contains(`plan is "gold"`) }

    settled = play("settle\nshow")
    expect settled.count(`plan is "gold", from east:2`) == 3 and not settled.contains("bill is")
  })
}

test "what a refusal showed isn't taken back when its line in sessions.log goes bad"
    with scenarios {
  with_store(() => {
    expect play("{unseen_upgrade}\n{stale_sweep}\n{kill_all}").contains("billing is refused")
    spoil("sessions.log", "billing", "bxlling")
    expect play("billing at west: get plan").contains(`plan is "gold"`)
  })
}

test "whatever fails as a number is claimed, it's never given to two people" with scenarios {
  with_store(() => {
    script = "ann at east: absent 555; set 555 ann\n{kill_all}"
    ann_was_told = simulate(() => run_script(script)).stdout.contains("committed")

    if each(true, false) { power_loss() }
    bob_has_it = play("bob at west: absent 555; set 555 bob").contains("committed")
    expect not (ann_was_told and bob_has_it)

    power_loss()
    winner = if bob_has_it { `"bob", from west:1` } else { `"ann", from east:1` }
    settled = play("settle\nshow")
    expect settled.count("555 is {winner}") == 3 and not settled.contains("east:1,west:1")
  })
}

test "of two runs that claim a number at once, just one gets it" with scenarios {
  set_time_limit(120s)
  with_store(() => {
    write_file("first", "ann at east: absent 555; set 555 ann\n{kill_all}\n")
    write_file("second", "bob at west: absent 555; set 555 bob\n{kill_all}\n")
    write_file("look", "show\n")
    check_concurrent("run db first", "run db second", reads: ["run db look"])

    settled = play("settle\nshow")
    expect ["east:1", "west:1"].any(token => settled.count(" has {token}\n") == 3)
  })
}
