// Opening a store whose logs are spoiled, which mends it or leaves it shut (rule 8 in NOTES.md).
import file_details
import io
import server/scenarios { CommandResult, power_loss, remove_file, run_command, write_file }
import ./harness {
  expect_store_shut, expect_transcript, gold_everywhere, kill_all, play, run_script, spoil,
  unseen_upgrade, with_store,
}

// After this, west alone has east:2, and north alone has north:1. Bob has read east:2.
const scattered = """
  ann at east: set plan basic
  settle
  cut east north
  cut west north
  bob at west: set offer half
  settle
  delay east west 0ms
  ann at east: get offer; set plan gold
  cat at north: set roaming on
  bob at west: get plan
  """

// Expects each copy to have all of `scattered` before a run's first step, and nothing else.
fn expect_scattered_is_mended() {
  (_, some(shown)) = play("show").cut_text("> show\n") else panic("the step is printed")
  expect shown
    == ["east", "west", "north"]
      .map(name => """
           204ms  {name} has east:2,west:1,north:1
           204ms    offer is "half", from west:1
           204ms    plan is "gold", from east:2
           204ms    roaming is "on", from north:1

        """)
      .join("")
}

// A copy's log has lost commits

test "the transcript says when an unfinished record was dropped" with scenarios {
  with_store(() => {
    write_file("db/copy-west.log", "1234")
    expect play("") == "     0ms  dropped an unfinished record of 4 bytes from copy-west.log\n"
    expect play("") == ""
  })
}

test "a copy whose last line went bad gets its commit back, and doesn't reuse the id"
    with scenarios {
  with_store(() => {
    _ = play(gold_everywhere)
    spoil("copy-east.log", "gold", "gxld")
    expect_transcript("""
           2ms  dropped an unfinished record of 132 bytes from copy-east.log
           2ms  east has lost east:2, which it gets back
           2ms  every copy is brought up to date, and has east:2
      > ann only east: get plan; set bill 30
           3ms  ann has seen east:2
           3ms  east has caught up with ann, and serves it
           3ms  plan is "gold", from east:2
           3ms  committed as east:3, which depends on east:2
           3ms  ann's token is now east:3
           3ms  east:3 is sent out: west gets it at 103ms, north gets it at 103ms
      """)

    expect_transcript("""
      > ann only west: get plan; get bill
           4ms  ann has seen east:3
           4ms  west has caught up with ann, and serves it
           4ms  plan is "gold", from east:2
           4ms  bill is "30", from east:3
      """)
  })
}

test "an empty log is filled from all the others, and the clock starts at their latest commit"
    with scenarios {
  with_store(() => {
    _ = play(scattered)
    write_file("db/copy-east.log", "")
    expect_transcript("""
         204ms  east has lost east:1 to east:2, which it gets back
         204ms  every copy is brought up to date, and has east:2,west:1,north:1
      """)

    expect_scattered_is_mended()
  })
}

test "each copy that lost commits is named in order, and authors still get their own"
    with scenarios {
  with_store(() => {
    _ = play("bob at west: set a 1\nbob at west: set a 2\nann at east: set plan gold\nsettle")
    for log in ["copy-east", "sessions"] { write_file("db/{log}.log", "") }
    write_file("db/copy-west.log", "junk")
    expect_transcript("""
           3ms  dropped an unfinished record of 4 bytes from copy-west.log
           3ms  east has lost east:1, which it gets back
           3ms  west has lost west:1 to west:2, which it gets back
           3ms  every copy is brought up to date, and has east:1,west:2
      > merge ann bob
           3ms  ann has seen east:1, and bob has seen west:2
           3ms  both tokens are now east:1,west:2
      """)
  })
}

test "a copy that has lost only another's commit is sent it again" with scenarios {
  with_store(() => {
    _ = play(gold_everywhere)
    spoil("copy-west.log", "gold", "gxld")
    expect_transcript("""
           2ms  dropped an unfinished record of 132 bytes from copy-west.log
           2ms  west lacks east:2, which east sends again, due at 102ms
      > ann at west: get plan
           3ms  ann has seen east:2
           3ms  west is behind: it lacks east:2
           3ms  east has caught up with ann, and serves it
           3ms  plan is "gold", from east:2
      """)
  })
}

// The store stays shut

test "the store stays shut if no copy has a commit that a session saw" with scenarios {
  with_store(() => {
    _ = play("{unseen_upgrade}\n{kill_all}")
    spoil("copy-east.log", "gold", "gxld")
    expect expect_store_shut().contains("has lost the commit east:2, which ann has seen")
  })
}

test "the store stays shut if two copies disagree on a commit that its origin lost" with scenarios {
  with_store(() => {
    _ = play(gold_everywhere)
    expect run_command("init other east west north") == CommandResult {}
    expect run_script(gold_everywhere.replace("gold", "free"), "other").exit_code == 0
    io.copy_file("other/copy-north.log", "db/copy-north.log")
    spoil("copy-east.log", "gold", "gxld")
    expect expect_store_shut().contains("the logs of west and north disagree on the commit east:2")
  })
}

test "a log that's missing or bad before its last line shuts the store, until it's cut or emptied"
    with scenarios {
  with_store(() => {
    _ = play(scattered)
    if each(true, false) {
      remove_file("db/copy-east.log")
      expect expect_store_shut().contains(`"db/copy-east.log": no such file`)
      write_file("db/copy-east.log", "")
    } else {
      spoil("copy-east.log", "half", "hxlf")
      expect expect_store_shut().contains(`"db/copy-east.log" is damaged at line 2`)
      write_file("db/copy-east.log", io.read_text("db/copy-east.log").lines()[0] + "\n")
    }

    expect_scattered_is_mended()
  })
}

test "if several logs are missing, a copy's is named before sessions.log" with scenarios {
  with_store(() => {
    for log in ["copy-north", "sessions"] { remove_file("db/{log}.log") }
    if each(false, true) { write_file("db/unfinished", "") }
    expect expect_store_shut().contains("copy-north.log")
  })
}

// sessions.log has lost lines

// Ann has read gold, which only east has. The last line of sessions.log is all that says so.
const ann_read_gold =
  "ops at east: set plan basic\nsettle\nops at east: set plan gold\nann: get plan\n{kill_all}"

test "a bad last line in sessions.log doesn't bring the old plan back" with scenarios {
  with_store(() => {
    _ = play(ann_read_gold)
    spoil("sessions.log", "ann", "anx")
    expect_transcript("""
         102ms  dropped an unfinished record of 50 bytes from sessions.log
         102ms  every copy is brought up to date, and has east:2
      > ann at west: get plan
         103ms  ann has seen nothing
         103ms  west has caught up with ann, and serves it
         103ms  plan is "gold", from east:2
         103ms  ann's token is now east:2
      """)
  })
}

test "a read that sessions.log has lost still counts after a copy loses that commit too"
    with scenarios {
  with_store(() => {
    _ = play(ann_read_gold)
    spoil("sessions.log", "ann", "anx")
    _ = play("")
    if each(false, true) { spoil("forgotten", "[2]", "[0]") }
    spoil("copy-west.log", "gold", "gxld")
    expect play("ann at west: get plan").contains(`plan is "gold"`)
    expect play("") == ""
  })
}

test "a spoiled `forgotten` that's reached through a link is saved where it is" with scenarios {
  with_store(() => {
    write_file("db/moved", "junk")
    file_details.make_symlink("moved", "db/forgotten")
    expect play("").contains("every copy is brought up to date")
    expect io.read_text("db/moved").contains("seen")
  })
}

test "settling makes up for whole lines that sessions.log has lost" with scenarios {
  with_store(() => {
    _ = play(ann_read_gold)
    write_file("db/sessions.log", "")
    _ = play("settle")
    expect play("ann at west: get plan").contains(`plan is "gold"`)
  })
}

test "a commit that was made after a line was dropped is still only sent again" with scenarios {
  with_store(() => {
    write_file("db/sessions.log", "junk")
    expect_transcript("""
           0ms  dropped an unfinished record of 4 bytes from sessions.log
           0ms  every copy is brought up to date, and has nothing
      """)

    _ = play(gold_everywhere)
    write_file("db/copy-west.log", "")
    expect play("")
      == "     2ms  west lacks east:1 to east:2, which east sends again, due at 102ms\n"
  })
}

// The run that mends is stopped

type Damage = empty_copy | bad_commit | bad_token

test "whatever stops a run that mends the store, the next one finishes the job" with scenarios {
  set_time_limit(120s)
  with_store(() => {
    _ = play(scattered)
    match each(Damage.all) {
      :empty_copy => write_file("db/copy-east.log", "")
      :bad_commit => spoil("copy-east.log", "gold", "gxld")
      :bad_token =>
        spoil("sessions.log", `"bob","token":{"counts":[2,`, `"bob","token":{"counts":[0,`)
    }

    simulate(() => for _ in 0..2 { _ = run_script(kill_all) })
    if each(true, false) { power_loss() }
    expect_scattered_is_mended()

    power_loss()
    expect play("") == ""

    // North now loses just east:2, which Bob has seen.
    spoil("copy-north.log", "gold", "gxld")
    expect play("bob at north: get plan").contains(`plan is "gold"`)
    expect play("ann at east: set plan free").contains("committed as east:3,")
  })
}
