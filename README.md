# neverold

A replicated record store that never shows a customer the old plan. Several copies, each with its own
file, get each other's commits late. Each session carries a token of what it has seen and written, and
is only served by a copy that has caught up that far. Otherwise it waits, or is declined. You drive
the store with a script, and the transcript explains each choice.

## Running it

    stet build
    tmp/main init tmp/db east west north
    printf 'ann at east: set plan gold\nann at west: get plan\n' | tmp/main run tmp/db

prints

    > ann at east: set plan gold
         1ms  ann has seen nothing
         1ms  east has caught up with ann, and serves it
         1ms  committed as east:1, which depends on nothing
         1ms  ann's token is now east:1
         1ms  east:1 is sent out: west gets it at 101ms, north gets it at 101ms
    > ann at west: get plan
         2ms  ann has seen east:1
         2ms  west is behind: it lacks east:1
         2ms  east has caught up with ann, and serves it
         2ms  plan is "gold", from east:1

`east:1` is the first commit made at east. A token has at most one number for each copy, so
`east:12,west:3` stands for east's first twelve commits and west's first three. For a longer story,
with two devices, a commit that's held back and two killed copies:

    tmp/main run tmp/db examples/plan-change.txt

The exit code is 0 if the script ran, even if a session was declined. It's 1 if the store can't be
used or refuses a token, and 2 for a bad command line or script, none of which is then run.

## Scripts

Each line is a step, and `#` begins a comment. Times, such as `50ms` or `2s`, are simulated.

| Step | What it does |
|-|-|
| `ann: get plan; set bill 30; delete offer` | Runs a transaction for the session ann, on any copy that has caught up with it |
| `ann at west: …` | The same, but tries west first |
| `ann only west: …` | The same, on west or not at all |
| `ann at west wait 50ms: …` | Sets how long this transaction waits before it's declined. The default is 1s |
| `merge phone laptop` | Gives both sessions all that either has seen |
| `resume tv east:2,west:1` | Adds a token that a transcript printed to a session's |
| `delay east west 500ms` | Sets how long commits take between two copies, either way. The default is 100ms |
| `cut east west`, `heal east west` | Breaks a link and loses what's on it, or mends it |
| `kill east`, `restart east` | Stops a copy, or rebuilds it from its file alone |
| `wait 200ms`, `settle` | Lets that much time pass, or enough for all that's on its way to arrive |
| `show` | Lists each copy's records, and the commits that it holds back |

Names of copies and sessions are made of a to z, digits, `-` and `_`. A key or a value is one word of
ASCII, or any text as a JSON string, as in `set plan "Gold Plus"`.

## Files

A store's folder has `copies`, `sessions.log` and a `copy-NAME.log` for each copy. Each line is a
checksum and a JSON record, and is synced before the transcript reports it. Logs are never compacted,
and a run holds them in memory. On one machine, 100,000 writing transactions on three copies took a
minute (four syncs each) and 130 MB, and opening that store again took 0.3 s.

## What's proved

- A transaction only runs on a copy that's up and has every commit in its session's token. The choice
  to wait or decline is only made if no copy that it may use has them.
- The token then has the commit that the transaction made, and the commit behind each value that it
  read from the copy. That new commit depends on all of the old token and all that was read, and
  ranks later than everything on its copy. Adding to a token never removes anything.
- A copy never has a commit without those that it depends on. For each record that one of its commits
  wrote, it shows that write or a later one.
- Merging two tokens gives exactly the commits that either had, and both sessions get them all.
- Provided that one id never names two commits: a copy that has caught up with a token shows each
  write in it or a later one, and two copies with the same commits show the same records.

## What's checked at run time

Opening a store checks each record's checksum, that each log is in an order that its copy could have
applied, that the logs agree on what each id names, and that no copy has lost a commit of its own
which another copy or a session has seen.

## What's only tested

- That the whole program keeps the rules in NOTES.md. Random scripts with kills, cuts and merges are
  compared with a model that has no tokens. That covers what the proofs leave out: that ids aren't
  reused, that commits arrive and held ones are released, that the last write in the script wins, and
  that a transaction writes what it was asked to and reads its own writes.
- Recovery from a kill, a power cut or a failing disk, and two runs at once.
- Reading scripts, and the transcript's wording.
