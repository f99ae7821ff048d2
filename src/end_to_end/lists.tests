// Listing the records under a prefix (rule 10 in NOTES.md).
import server/scenarios { power_loss, read_file, run_command }
import ./harness {
  expect_transcript, expect_transcript_after, failure, kill_all, logs_on_disk, play, run_script,
  with_store,
}

test "a list shows each record whose key begins with the prefix" with scenarios {
  with_store(() => {
    setup = """
      ann at east: set ann/addon/roaming on; set ann/plan gold
      ann at east: set ann/addon/music family
      bob at east: set bob/addon/music solo; set anna/plan basic; set ann here
      settle
      """
    expect_transcript_after(setup, """
      > ann at west: list ann/addon/
         104ms  ann has seen east:2
         104ms  west has caught up with ann, and serves it
         104ms  found 2 records under ann/addon/
         104ms  ann/addon/music is "family", from east:2
         104ms  ann/addon/roaming is "on", from east:1
      > ann at west: list ann
         105ms  ann has seen east:2
         105ms  west has caught up with ann, and serves it
         105ms  found 5 records under ann
         105ms  ann is "here", from east:3
         105ms  ann/addon/music is "family", from east:2
         105ms  ann/addon/roaming is "on", from east:1
         105ms  ann/plan is "gold", from east:1
         105ms  anna/plan is "basic", from east:3
         105ms  ann's token is now east:3
      > ann at west: list ann/plan; list cy/
         106ms  ann has seen east:3
         106ms  west has caught up with ann, and serves it
         106ms  found 1 record under ann/plan
         106ms  ann/plan is "gold", from east:1
         106ms  found 0 records under cy/
      """)
  })
}

test "what's listed counts as read, in this run and the next" with scenarios {
  with_store(() => {
    setup = """
      delay east west 500ms
      ann at east: set ann/addon/roaming on
      bob at north: set bob/addon/music solo
      wait 100ms
      """
    expect_transcript_after(setup, """
      > agent only north: list ann/addon/; set ann/bill 35
         103ms  agent has seen nothing
         103ms  north has caught up with agent, and serves it
         103ms  found 1 record under ann/addon/
         103ms  ann/addon/roaming is "on", from east:1
         103ms  committed as north:2, which depends on east:1
         103ms  agent's token is now east:1,north:2
         103ms  north:2 is sent out: east gets it at 203ms, west gets it at 203ms
      > agent at west: list ann/
         104ms  agent has seen east:1,north:2
         104ms  west is behind: it lacks east:1,north:2
         104ms  east is behind: it lacks north:2
         104ms  north has caught up with agent, and serves it
         104ms  found 2 records under ann/
         104ms  ann/addon/roaming is "on", from east:1
         104ms  ann/bill is "35", from north:2
      > tv only north: list ann/addon/
         105ms  tv has seen nothing
         105ms  north has caught up with tv, and serves it
         105ms  found 1 record under ann/addon/
         105ms  ann/addon/roaming is "on", from east:1
         105ms  tv's token is now east:1
      """)

    expect_transcript("""
      > tv only west wait 0ms: list ann/addon/
         104ms  tv has seen east:1
         104ms  west has caught up with tv, and serves it
         104ms  found 1 record under ann/addon/
         104ms  ann/addon/roaming is "on", from east:1
      > tv only west: list ann/addon/
         105ms  tv has seen east:1
         105ms  west has caught up with tv, and serves it
         105ms  found 1 record under ann/addon/
         105ms  ann/addon/roaming is "on", from east:1
      """)
  })
}

test "a list has the transaction's own earlier sets and deletes" with scenarios {
  with_store(() => {
    setup = """
      shop at west: set ann/addon/music solo; set ann/addon/tv on
      settle
      """
    expect_transcript_after(setup, """
      > ann at east: set ann/addon/roaming on; set ann/addon/music family; delete ann/addon/tv; list ann/addon/; delete ann/addon/roaming; set ann/addon/data 5GB; list ann/addon/
         102ms  ann has seen nothing
         102ms  east has caught up with ann, and serves it
         102ms  found 2 records under ann/addon/
         102ms  ann/addon/music is "family", from this transaction
         102ms  ann/addon/roaming is "on", from this transaction
         102ms  found 2 records under ann/addon/
         102ms  ann/addon/data is "5GB", from this transaction
         102ms  ann/addon/music is "family", from this transaction
         102ms  committed as east:1, which depends on nothing
         102ms  ann's token is now east:1
         102ms  east:1 is sent out: west gets it at 202ms, north gets it at 202ms
      """)
  })
}

test "a list leaves out deleted records, and gains nothing from outside its prefix" with scenarios {
  with_store(() => {
    setup = """
      ann at east: set ann/addon/music family; set ann/addon/roaming on
      bob at north: delete bob/addon/music
      ann at east: delete ann/addon/roaming
      settle
      """
    expect_transcript_after(setup, """
      > ann at west: list ann/addon/
         104ms  ann has seen east:2
         104ms  west has caught up with ann, and serves it
         104ms  found 1 record under ann/addon/
         104ms  ann/addon/music is "family", from east:1
      > ann at west: delete ann/addon/music
         105ms  ann has seen east:2
         105ms  west has caught up with ann, and serves it
         105ms  committed as west:1, which depends on east:2
         105ms  ann's token is now east:2,west:1
         105ms  west:1 is sent out: east gets it at 205ms, north gets it at 205ms
      > ann at north: list ann/addon/; get ann/addon/music
         106ms  ann has seen east:2,west:1
         106ms  north is behind: it lacks west:1
         106ms  east is behind: it lacks west:1
         106ms  west has caught up with ann, and serves it
         106ms  found 0 records under ann/addon/
         106ms  ann/addon/music is deleted, from west:1
      """)
  })
}

test "the empty prefix lists every record, and anything may be called list" with scenarios {
  with_store(() => {
    expect_transcript("""
      > list at east: set list 1; set "my plan" gold; set Zone 3; set "é" e; set a10 x; set a9 ""; set "" top
           1ms  list has seen nothing
           1ms  east has caught up with list, and serves it
           1ms  committed as east:1, which depends on nothing
           1ms  list's token is now east:1
           1ms  east:1 is sent out: west gets it at 101ms, north gets it at 101ms
      > list: list ""
           2ms  list has seen east:1
           2ms  east has caught up with list, and serves it
           2ms  found 7 records under ""
           2ms  "" is "top", from east:1
           2ms  Zone is "3", from east:1
           2ms  a10 is "x", from east:1
           2ms  a9 is "", from east:1
           2ms  list is "1", from east:1
           2ms  "my plan" is "gold", from east:1
           2ms  "é" is "e", from east:1
      > list: list "my "; list "list"; list z
           3ms  list has seen east:1
           3ms  east has caught up with list, and serves it
           3ms  found 1 record under "my "
           3ms  "my plan" is "gold", from east:1
           3ms  found 1 record under list
           3ms  list is "1", from east:1
           3ms  found 0 records under z
      """)
  })
}

test "a list is served as a get is, and isn't run if its transaction is refused" with scenarios {
  with_store(() => {
    setup = """
      ann at east: set ann/plan gold; set ann/addon/roaming on
      """
    expect_transcript_after(setup, """
      > agent at west: list ann/
           2ms  agent has seen nothing
           2ms  west has caught up with agent, and serves it
           2ms  found 0 records under ann/
      > billing at west: expect ann/plan basic; list ann/addon/; set ann/bill 10
           3ms  billing has seen nothing
           3ms  ann/plan was last written by east:1
           3ms  west is behind: it lacks east:1
           3ms  east has caught up with billing, and serves it
           3ms  ann/plan is "gold", from east:1
           3ms  ann/plan was expected to be "basic"
           3ms  billing is refused, and nothing was written
           3ms  billing's token is now east:1
      > billing at west: expect ann/plan gold; list ann/addon/; set ann/bill 35
           4ms  billing has seen east:1
           4ms  ann/plan was last written by east:1
           4ms  west is behind: it lacks east:1
           4ms  east has caught up with billing, and serves it
           4ms  ann/plan is "gold", from east:1
           4ms  found 1 record under ann/addon/
           4ms  ann/addon/roaming is "on", from east:1
           4ms  committed as east:2, which depends on east:1
           4ms  billing's token is now east:2
           4ms  east:2 is sent out: west gets it at 104ms, north gets it at 104ms
      """)
  })
}

test "a check after a list stops the script before it starts" with scenarios {
  with_store(() => {
    expect run_command("run db", input: "ann: set ann/plan gold\nann: list ann/; latest ann/plan\n")
      == failure(2, "line 2, column 17: a check has to come before any get, set, delete or list")
    expect read_file("db/copy-east.log") == ""
  })
}

// A deletion that only a list saw (rules 2 and 3)

// After this, only east knows that roaming is gone, and ann hasn't seen anything.
const unseen_removal =
  "shop at east: set ann/addon/roaming on\nsettle\nshop at east: delete ann/addon/roaming"

test "a record that a list showed to be gone doesn't come back on a copy that's behind"
    with scenarios {
  with_store(() => {
    expect_transcript_after(unseen_removal, """
      > ann at east: list ann/addon/
         103ms  ann has seen nothing
         103ms  east has caught up with ann, and serves it
         103ms  found 0 records under ann/addon/
         103ms  ann's token is now east:2
      > ann at west: list ann/addon/
         104ms  ann has seen east:2
         104ms  west is behind: it lacks east:2
         104ms  east has caught up with ann, and serves it
         104ms  found 0 records under ann/addon/
      """)
  })
}

test "no copy shows a bill before the deletion that its list relied on" with scenarios {
  with_store(() => {
    expect_transcript_after(
      "{unseen_removal}\ndelay east north 0ms\ncut east west\nsettle",
      """
        > billing at north: set ann/bill 20; list ann/addon/
           203ms  billing has seen nothing
           203ms  north has caught up with billing, and serves it
           203ms  found 0 records under ann/addon/
           203ms  committed as north:1, which depends on east:2
           203ms  billing's token is now east:2,north:1
           203ms  north:1 is sent out: east gets it at 203ms, west gets it at 303ms
           203ms  east applies north:1
        > settle
           303ms  west holds back north:1: it lacks east:2
        """,
    )
  })
}

test "whatever fails, a record that a list showed to be gone stays gone" with scenarios {
  with_store(() => {
    _ = play("{unseen_removal}\n{kill_all}")
    told = simulate(() => run_script("ann at east: list ann/\n{kill_all}")).stdout

    if each(true, false) { power_loss() }
    shown = play("ann at west: list ann/")
    if told.contains("found") { expect shown.contains("found 0 records") }
  })
}

test "listing changes no copy's log" with scenarios {
  with_store(() => {
    _ = play("{unseen_removal}; set ann/plan gold\nsettle")
    before = logs_on_disk()
    expect play(`ann at west: list ""; list bob/`).contains("found 1 record")
    expect logs_on_disk().all((path, log) => path == "db/sessions.log" or log == before[path])
  })
}
