// How commits reach the other copies, through delays, cuts and kills (rules 3 and 7 in NOTES.md).
import server/scenarios
import ./harness { expect_transcript, expect_transcript_after, with_store }

test "a copy holds back a bill until it has the plan that the bill was based on" with scenarios {
  with_store(() => {
    setup = """
      delay east north 500ms
      ann at east: set plan gold
      wait 100ms
      billing at west: get plan; set bill 30
      """
    expect_transcript_after(setup, """
      > wait 100ms
         202ms  east applies west:1
         202ms  north holds back west:1: it lacks east:1
      > bob at north: get bill; get plan
         203ms  bob has seen nothing
         203ms  north has caught up with bob, and serves it
         203ms  bill is not set
         203ms  plan is not set
      > settle
         501ms  north applies east:1
         501ms  north applies west:1, which it held back
      > bob at north: get bill; get plan
         502ms  bob has seen nothing
         502ms  north has caught up with bob, and serves it
         502ms  bill is "30", from west:1
         502ms  plan is "gold", from east:1
         502ms  bob's token is now east:1,west:1
      """)
  })
}

test "a fault or a repair that's already so does nothing" with scenarios {
  with_store(() => {
    expect_transcript_after(
      "kill west\ncut east west",
      """
        > kill west
             0ms  west is already down
        > restart east
             0ms  east is already up
        > cut west east
             0ms  the link between east and west is already cut
        > heal east north
             0ms  the link between east and north isn't cut
        """,
    )
  })
}

// After this, north holds back east:2, which has overtaken east:1.
const overtaking = """
  cut east west
  ann at east: set plan basic
  delay east north 0ms
  ann at east: set plan gold
  """

test "a killed copy is sent again what it had held back" with scenarios {
  with_store(() => {
    expect_transcript_after(overtaking, """
      > kill north
           2ms  north is killed, which loses 1 commit in transit and 1 that it held back
      > restart north
           2ms  north restarts from its log, which has nothing
           2ms  north lacks east:1 to east:2, which east sends again, due at 2ms
           2ms  north applies east:1
           2ms  north applies east:2
      """)
  })
}

test "a healed link carries what was lost, and a repeat does no harm" with scenarios {
  with_store(() => {
    expect_transcript_after(overtaking, """
      > cut north east
           2ms  the link between east and north is cut, which loses 1 commit in transit
      > heal east north
           2ms  the link between east and north works again
           2ms  north lacks east:1 to east:2, which east sends again, due at 2ms
           2ms  north applies east:1
           2ms  north applies east:2, which it held back
           2ms  north ignores east:2, which it already has
      """)
  })
}

test "show lists what each copy has, and what it holds back" with scenarios {
  with_store(() => {
    expect_transcript_after(
      "{overtaking}\nkill west\nann: set \"first name\" Ann; delete offer",
      """
        > show
             3ms  east has east:3
             3ms    "first name" is "Ann", from east:3
             3ms    offer is deleted, from east:3
             3ms    plan is "gold", from east:2
             3ms  west is down
             3ms  north has nothing
             3ms    east:2 is held back for east:1
             3ms    east:3 is held back for east:2
        """,
    )
  })
}

test "a run of cuts, heals and kills explains each, even those that do nothing" with scenarios {
  with_store(() => expect_transcript("""
    > cut east west
         0ms  the link between east and west is cut, which loses 0 commits in transit
    > cut west east
         0ms  the link between east and west is already cut
    > heal east north
         0ms  the link between east and north isn't cut
    > restart east
         0ms  east is already up
    > ann at east: set plan basic
         1ms  ann has seen nothing
         1ms  east has caught up with ann, and serves it
         1ms  committed as east:1, which depends on nothing
         1ms  ann's token is now east:1
         1ms  east:1 is sent out: west is cut off, north gets it at 101ms
    > delay east north 0ms
    > ann at east: set plan gold
         2ms  ann has seen east:1
         2ms  east has caught up with ann, and serves it
         2ms  committed as east:2, which depends on east:1
         2ms  ann's token is now east:2
         2ms  east:2 is sent out: west is cut off, north gets it at 2ms
         2ms  north holds back east:2: it lacks east:1
    > show
         2ms  east has east:2
         2ms    plan is "gold", from east:2
         2ms  west has nothing
         2ms  north has nothing
         2ms    east:2 is held back for east:1
    > cut north east
         2ms  the link between east and north is cut, which loses 1 commit in transit
    > heal east north
         2ms  the link between east and north works again
         2ms  north lacks east:1 to east:2, which east sends again, due at 2ms
         2ms  north applies east:1
         2ms  north applies east:2, which it held back
         2ms  north ignores east:2, which it already has
    > kill west
         2ms  west is killed, which loses 0 commits in transit and 0 that it held back
    > kill west
         2ms  west is already down
    > bob at west wait 0ms: get plan
         3ms  bob has seen nothing
         3ms  west is down
         3ms  east has caught up with bob, and serves it
         3ms  plan is "gold", from east:2
         3ms  bob's token is now east:2
    """))
}
