// What survives a kill, a power cut or a failing disk (rule 5 in NOTES.md). The files on sessions,
// checks, lists and mending each crash their own steps too.
import file_details
import io
import server/scenarios { CommandResult, main_host, power_loss }
import ./harness { copy_names, kill_all, parts_of, play, run_script, with_store }

// A plan and its price change together. Bob sees them, and bills for them on another copy.
const plan_change = """
  delay east north 1s
  ann at east: set plan gold; set price 30
  bob at east: get plan
  bob only west: set bill 30
  kill west
  restart west
  settle
  """

test "whatever fails during a run, the next one keeps every promise" with scenarios {
  with_store(() => {
    _ = play("cy: set plan basic; set price 10\nsettle")
    told = simulate(() => run_script(plan_change)).stdout

    // Nothing has been sent again yet, so this is just what each copy recovered.
    looks = copy_names[..3].map(name => "new-{name} only {name}: get plan; get price; get bill")
    for shown in parts_of(play("{looks.join("\n")}\n{kill_all}")) {
      expect shown.contains(`plan is "gold"`) == shown.contains(`price is "30"`)
      if shown.contains(`bill is "30"`) { expect shown.contains(`plan is "gold"`) }
    }

    power_loss()
    ann_sees_gold = play("ann at north: get plan\n{kill_all}").contains(`plan is "gold"`)
    bob_sees_gold = play("bob at north: get plan").contains(`plan is "gold"`)
    settled = play("settle\nshow")
    expect settled.count(`plan is "gold"`) == if ann_sees_gold { 3 } else { 0 }
    if told.contains("committed as east:2") { expect ann_sees_gold }
    if told.contains(`plan is "gold"`) { expect bob_sees_gold }
    if told.contains("committed as west:1") { expect settled.count(`bill is "30"`) == 3 }
  })
}

// A full disk

fn run_on_full_disk(script: Str) {
  main_host().edit_disk(disk => { disk.max_file_size = 10 })
  expect run_script(script).exit_code == 1
  main_host().edit_disk(disk => { disk.max_file_size = 1 << 30 })
}

test "only a run whose files fail leaves the next one to rewrite the logs" with scenarios {
  with_store(() => {
    run_on_full_disk("ann: set plan basic")
    expect io.exists("db/unfinished")

    _ = play("ann: set plan gold")
    before = io.stat("db/copy-east.log")
    _ = play("ann: get plan")
    expect io.stat("db/copy-east.log") == before and not io.exists("db/unfinished")
  })
}

test "a log that's reached through a link is rewritten where it is" with scenarios {
  with_store(() => {
    io.rename("db/copy-east.log", "db/moved.log")
    file_details.make_symlink("moved.log", "db/copy-east.log")
    _ = play("ann: set plan basic")
    run_on_full_disk("ann: set plan free")

    expect play("ann: get plan; set plan gold").contains(`plan is "basic"`)
    expect io.read_text("db/moved.log").contains("gold")
  })
}

// A disk that fails twice in a row

// Runs a script once for each of its changes to the disk, with that change and the next one
// failing, so that the first can't be undone. `last_change` has to be beyond them all, which is
// checked by expecting that run to pass `is_undisturbed`.
fn run_as_disk_fails(
  script: Str,
  last_change: Int,
  is_undisturbed: fn(CommandResult) -> Bool,
) -> CommandResult {
  change = each(0..=last_change)
  main_host().edit_disk(disk => { disk.failing_changes = [change, 0] })
  result = run_script(script)
  main_host().edit_disk(disk => { disk.failing_changes = [] })

  if change == last_change { expect is_undisturbed(result) }
  result
}

test "what a run shows survives a power cut, wherever the disk failed in the run before"
    with scenarios {
  set_time_limit(120s)
  with_store(() => {
    _ = play("cy: set plan basic; set price 10\nsettle")
    _ = run_as_disk_fails(plan_change, 70, result => result.exit_code == 0)

    look = "settle\nbob: get plan; get bill\nshow"
    _ = play(look)
    before = play(look)
    power_loss()
    expect play(look) == before
  })
}

fn has_refused_token(result: CommandResult) -> Bool {
  result.stderr.starts_with("neverold: that token has the commit east:9,")
}

fn has_only_refused_token(result: CommandResult) -> Bool {
  has_refused_token(result) and result.stderr.count("\n") == 1
}

test "wherever the disk fails before or after a refused token, the next run is told to recover"
    with scenarios {
  set_time_limit(120s)
  with_store(() => {
    result = run_as_disk_fails("ann: set plan gold\nresume tv east:9", 40, has_only_refused_token)

    // A failure after the refused token doesn't hide it.
    expect result.exit_code == 1 and has_refused_token(result) == result.stdout.contains("> resume")
    if has_only_refused_token(result) { expect play("show").count("has east:1") == 3 }
    if result.stderr.contains(".log") { expect io.exists("db/unfinished") }

    _ = play("")
    before = play("show")
    power_loss()
    expect play("show") == before
  })
}
