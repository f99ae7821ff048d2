// What a run leaves when its script ends, or stops at a refused token (rule 11 in NOTES.md).
import server/scenarios { CommandResult, main_host, power_loss }
import ./harness { expect_transcript, failure, play, run_script, spoil, with_store }

test "a run's last commit reaches the other copies, though nothing more is printed" with scenarios {
  with_store(() => {
    expect_transcript("""
      > ann: set plan gold
           1ms  ann has seen nothing
           1ms  east has caught up with ann, and serves it
           1ms  committed as east:1, which depends on nothing
           1ms  ann's token is now east:1
           1ms  east:1 is sent out: west gets it at 101ms, north gets it at 101ms
      """)

    expect_transcript("""
      > kill east
           1ms  east is killed, which loses 0 commits in transit and 0 that it held back
      > ann only west wait 0ms: get plan
           2ms  ann has seen east:1
           2ms  west has caught up with ann, and serves it
           2ms  plan is "gold", from east:1
      > show
           2ms  east is down
           2ms  west has east:1
           2ms    plan is "gold", from east:1
           2ms  north has east:1
           2ms    plan is "gold", from east:1
      """)
  })
}

test "what's cut off or still held back when a script ends is left for the next run to send"
    with scenarios {
  with_store(() => {
    expect_transcript("""
      > cut east north
           0ms  the link between east and north is cut, which loses 0 commits in transit
      > delay west north 5s
      > ann at east: set plan gold
           1ms  ann has seen nothing
           1ms  east has caught up with ann, and serves it
           1ms  committed as east:1, which depends on nothing
           1ms  ann's token is now east:1
           1ms  east:1 is sent out: west gets it at 101ms, north is cut off
      > ann only west: get plan; set bill 30
           2ms  ann has seen east:1
           2ms  west is behind: it lacks east:1
           2ms  ann waits, until 1002ms at the latest
         101ms  west applies east:1
         101ms  west has caught up with ann, and serves it
         101ms  plan is "gold", from east:1
         101ms  committed as west:1, which depends on east:1
         101ms  ann's token is now east:1,west:1
         101ms  west:1 is sent out: east gets it at 201ms, north gets it at 5101ms
      > bob at north: set roaming on
         102ms  bob has seen nothing
         102ms  north has caught up with bob, and serves it
         102ms  committed as north:1, which depends on nothing
         102ms  bob's token is now north:1
         102ms  north:1 is sent out: east is cut off, west gets it at 5102ms
      """)

    expect_transcript("""
         102ms  north lacks east:1, which east sends again, due at 202ms
         102ms  north lacks west:1, which west sends again, due at 202ms
         102ms  east lacks north:1, which north sends again, due at 202ms
      > show
         102ms  east has east:1,west:1
         102ms    bill is "30", from west:1
         102ms    plan is "gold", from east:1
         102ms  west has east:1,west:1,north:1
         102ms    bill is "30", from west:1
         102ms    plan is "gold", from east:1
         102ms    roaming is "on", from north:1
         102ms  north has north:1
         102ms    roaming is "on", from north:1
      > ann only north: get plan; get bill
         103ms  ann has seen east:1,west:1
         103ms  north is behind: it lacks east:1,west:1
         103ms  ann waits, until 1103ms at the latest
         202ms  north applies east:1
         202ms  north applies west:1
         202ms  east applies north:1
         202ms  north has caught up with ann, and serves it
         202ms  plan is "gold", from east:1
         202ms  bill is "30", from west:1
      """)
  })
}

test "after many short runs, a spoiled last line doesn't shut the store" with scenarios {
  with_store(() => {
    for number in 1..=5 { _ = play("ann: set plan plan-{number}") }
    spoil("copy-east.log", "plan-5", "plxn-5")
    expect play("ann: get plan").contains(`plan is "plan-5", from east:5`)
  })
}

test "whatever fails as the last commits arrive, a run that ends well has saved them"
    with scenarios {
  with_store(() => {
    script = "ann at east: set plan gold\nbob at west: set bill 30"
    result = simulate(() => run_script(script))

    if each(true, false) { power_loss() }
    shown = play("show")
    if result.exit_code == 0 { expect shown.count(" has east:1,west:1\n") == 3 }
    if result.stdout.contains("committed as west:1") {
      expect play("show").count(" has east:1,west:1\n") == 3
    }
  })
}

// A refused token

test "what was on its way when a token was refused still arrives" with scenarios {
  with_store(() => {
    result = run_script("ann: set plan basic\nresume tv east:9\nbob: set bill 10")
    message = "that token has the commit east:9, which this store has never made"
    expect result == CommandResult { ..failure(1, message), stdout: result.stdout }
    expect result.stdout.ends_with("north gets it at 101ms\n> resume tv east:9\n")

    expect_transcript("""
      > ann only west wait 0ms: get plan; get bill
           2ms  ann has seen east:1
           2ms  west has caught up with ann, and serves it
           2ms  plan is "basic", from east:1
           2ms  bill is not set
      """)
  })
}

test "the run after a refused token needs no spare room" with scenarios {
  with_store(() => {
    _ = play("ann: set plan gold; set note {"x".repeat(3000)}")
    main_host().edit_disk(disk => { disk.max_file_size = 1000 })
    before = play("ann: get plan")

    expect run_script("resume tv east:999999").exit_code == 1
    expect play("ann: get plan") == before
  })
}
