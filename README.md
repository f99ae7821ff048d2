# neverold

A phone customer who changes plans shouldn't see the old plan on the next page. That can happen when
records are kept in several copies, and the next page is served by one that hasn't heard of the change.
neverold is a record store that prevents it.

Each customer's *session* carries a *token*, which says what it has seen and written. A session is only
served by a copy that has caught up that far. If none has, it waits, or is declined.

One process runs all the copies, each with a file of its own, on a simulated network and clock. You drive
the store with a script, and it prints a transcript that explains each choice.

## Running it

From the project's folder, build the program, make a store with three copies, and run a script in which
Ann changes her plan at east and then asks west for it:

```sh
stet build
tmp/main init tmp/db east west north
tmp/main run tmp/db <<'END'
ann at east: set plan gold
ann at west: get plan
END
```

West doesn't have the change yet, so east serves her:

```text
> ann at east: set plan gold
     1ms  ann has seen nothing
     1ms  east has caught up with ann, and serves it
     1ms  committed as east:1, which depends on nothing
     1ms  ann's token is now east:1
     1ms  east:1 is sent out: west gets it at 101ms, north gets it at 101ms
> ann at west: get plan
     2ms  ann has seen east:1
     2ms  west is behind: it lacks east:1
     2ms  east has caught up with ann, and serves it
     2ms  plan is "gold", from east:1
```

A transaction that writes makes a *commit*, and `east:1` is the first commit made at east. A token has at
most one number for each copy, so `east:12,west:3` stands for east's first twelve commits and west's first
three. The store keeps its records and its sessions' tokens from one run to the next.

A script can also be a file. This one tells a longer story, with two devices, a commit that's held back
and two killed copies:

```sh
tmp/main init tmp/story east west north
tmp/main run tmp/story examples/plan-change.txt
```

A transaction can get, set and delete records, and *list* those whose keys share a prefix. It can also
begin with *checks*, such as that the plan is still basic, and is *refused* if one fails. If a copy's file
loses commits, the store *mends* it from the others. [The reference](#reference) has all of those.

## What's proved

These hold within one run, for any number of copies and any order of transactions, arrivals, merges,
and copies being killed and restarted. That they carry over to the next run is only tested. Most are
claims on `Store` and its methods, in src/store.stet and src/store_opening.stet.

A session has *seen* a write once it has made it, read it, or been given it by a merge or a token. A
list *reads* each record under its prefix, even a deleted one that it doesn't show. "Later" and "older"
go by the commits' times, in one order that every copy shares.

- **A session never goes backward.** No read gives anything older than a write to that record that the
  session has seen, and what it writes is later than all that it has seen. Nothing makes it forget a
  write, not even a step that fails.
- **A transaction does what it was asked.** Unless it's refused, each `get` and `list` is answered, in
  order. A `get` finds the transaction's own last write, or else what the copy shows. The commit has just
  the transaction's last write to each record, has a new id, and is on that copy when the transaction
  returns.
- **A list shows just what gets would.** It has those records under the prefix to which a `get` in its
  place would give a value, each once and in order of bytes. It writes nothing, so a transaction that
  only lists makes no commit and changes no copy.
- **A check shows the record's last write in the whole store,** whichever copy serves it, and even if
  others are down. A transaction is refused if and only if one of its checks fails. If it commits,
  its writes are later than every write so far to a record that it checked.
- **A refused transaction writes nothing.** It answers every check and no `get` or `list`, and changes no copy.
  The session has then seen what the checks showed, so it never goes back from that.
- **No copy shows a commit early, or in part.** A commit depends on all that its session had seen, and
  a copy never has one without those. For each record that one of its commits wrote, a copy shows that
  write or a later one.
- **Copies that have every commit show the same records.** An id names the same commit on every copy.
- **A merge loses nothing.** Both sessions then have all that either had seen.
- **Nothing waits for more than it must.** A token gains only what its session read, wrote or was
  given, with the earlier commits from the same origins, and never has a commit that wasn't made. No
  other session's token changes. Unless the disk has failed, a copy holds back no commit that it could
  apply, and an arrival loses none that it held.
- **The choice of a copy is right.** A transaction only runs on a copy that's up and has caught up with
  it, which includes the last write to each record that it checks. The preferred copy is chosen if it
  will do, and otherwise the first that will. A session is only kept waiting, or declined, if no copy
  that it may use will do. Before its deadline it waits, and from then on it's declined.
- **A change is logged before it counts.** A commit or a token is written and synced before it's
  applied, and its JSON reads back as it was.
- **Opening a store keeps each commit that it read** from any copy's log, unchanged and under the same
  id, even if it mends the store. The session that made that commit has then seen it, even if a crash
  kept its token from being saved.
- **Mending gives every copy every commit.** A store is always mended once a bad last line is found in
  `sessions.log`, and that line is only cut off afterward.
- **No transaction runs once the transcript is found to be lost.** What has been printed is written out
  and checked between any two transactions.

### Where the proofs stop

- **Between runs.** Nothing proves that a new run finds what the last one logged, or that it notices a
  bad line. A session is proved to get back its own commits. That it gets back what it read or was
  given, and no more, is only tested. So the rules above start again from the commits and tokens that
  the store opens with, once they have passed the checks below.
- **At the engine,** which plays the script. It's proved never to run a transaction on a copy that's
  behind or lacks a checked record's last write, and to get a store with the copies that the script was
  read for. That it passes on each step as written, asks no more of a copy than that, makes the choice
  again after each arrival, adds nothing to a token for a wait, sends every commit, delivers the last
  ones, keeps the clock and prints what the store returned is only tested.
- **At a step that doesn't finish.** The claims don't rule out a panic, an endless loop, or a step that
  stops the run with a needless error.

### What's checked at run time

Opening a store checks each record's checksum, that each log is in an order that its copy could have
applied, that the logs agree on what each id names, and that some copy has each commit which a
session has seen. Restarting a copy checks that its log has just the commits that it had when it was
killed. Both check that no log changed as it was read, and that the folder wasn't replaced. Mending
checks that a copy has a commit's prerequisites before it applies it. `resume` checks that its token's
commits were made. If a check fails, the run stops. The proofs rely on these checks.

## What's only tested

- **The whole program keeps the rules in NOTES.md from one run to the next.** Random scripts with every
  kind of step, on 1, 2, 3 and 5 copies and with power cuts between runs, are compared with a model that
  has no tokens. It checks each value and list that's shown, that the last write in the script wins, which
  checks fail, which copy serves, the millisecond at which each commit arrives and each wait ends, and
  which commits each log has once the run is over.
- **The store recovers** from a kill, a power cut or a failing disk, during a transaction, a refusal, a
  list, a merge or a `resume`. Two runs at once take turns, even if they claim the same phone number.
- **A store is mended just when it should be,** and a session then never goes backward. The random scripts
  also run with the ends of logs spoiled in between, and a run that mends is stopped by a kill, a power
  cut or a failing disk at each file operation.
- A sound store always opens, and a sound copy always restarts.
- A run loses no commit and spoils no store when its folder is replaced or its logs are linked.
- Making and using a store leaves your own files alone, within the limits under "Files".
- Once the transcript is lost, no other kind of step begins either, and the run says how far it got.
- A run that stops at a refused token leaves the next one nothing to recover.
- Each step stops the run if it needs a time beyond the end of the clock, and only then.
- A script that's cut within a line isn't run.
- Finding a last write doesn't get slower as the logs grow.
- Scripts and logs are read correctly, and the transcript is worded correctly. That includes a list's
  count and lines, and which copies it says were passed over.

`stet prove` checks the proofs, and `stet test --scripts` runs the tests, including this page's examples.
The tests of the whole program are in src/end_to_end/, with a file for each subject.

# Reference

## Exit codes

The exit code is 0 if the script ran, even if a session was declined or refused. It's 1 if the store can't be
used, refuses a token or needs a time beyond the end of its clock, or if the transcript can't be written.
It's 2 for a bad command line or script, none of which is then run.

Once any of the transcript can't be written, as on a full disk, no further step begins. The message says
why, and gives the line of the last step that ran, if any did. That step may have committed. A slow reader
just makes the run wait, and a closed pipe ends it quietly, with 141.

## Scripts

Each line is a step, and `#` begins a comment, unless it's inside a key or a value. Times, such as
`50ms` or `2s`, are simulated.

A script that isn't empty has to end with a newline, or none of it is run, since its last line may have
been cut short. **A script that's cut between lines can't be noticed,** and the lines that are left are run.

| Step | What it does |
|-|-|
| `ann: get plan; set bill 30; delete offer` | Runs a transaction for the session ann, on any copy that has caught up with it |
| `ann at west: …` | The same, but tries west first |
| `ann only west: …` | The same, on west or not at all |
| `ann at west wait 50ms: …` | Sets how long this transaction waits before it's declined. The default is 1s |
| `ann: expect plan basic; absent debt; latest bill; set plan gold` | Begins a transaction with checks, as in "Changing a plan safely" |
| `ann: list ann/addon/` | Reads each record whose key begins with that prefix, as in "Listing records" |
| `merge phone laptop` | Gives both sessions all that either has seen |
| `resume tv east:2,west:1` | Adds a token that a transcript printed to a session's |
| `delay east west 500ms` | Sets how long commits take between two copies, either way. The default is 100ms |
| `cut east west`, `heal east west` | Breaks a link and loses what's on it, or mends it |
| `kill east`, `restart east` | Stops a copy, or rebuilds it from its file alone |
| `wait 200ms`, `settle` | Lets that much time pass, or enough for all that's on its way to arrive |
| `show` | Lists each copy's records, and the commits that it holds back |

When the script ends, all that's on its way arrives and is saved, as in `settle`, but nothing more is
printed. A copy that's down or cut off still gets nothing, and a commit that's still held back isn't
applied. The next run sends those again, as it does any that a run leaves when it's killed or fails.

A run that stops at a refused token, at the end of the clock or for a lost transcript leaves the store as if
its script had ended there. So what's on its way arrives, and the next run needs no spare room.

Names of copies and sessions are made of a to z, digits, `-` and `_`. A key or a value is one word of
ASCII, or any text as a JSON string, as in `set plan "Gold Plus"`. An escape for half a surrogate pair
is a mistake.

A token doesn't name its store. So `resume` takes another store's token if this one has commits with
those ids, and the session then gets none of what it saw there.

Each `cut` and `kill` looks at every commit that's on its way, and each `restart` reads a whole log. So
a script with tens of thousands of them can take minutes.

## Changing a plan safely

A `get` may show a plan that someone else has just changed, and a plain `set` then undoes their change.
To prevent that, begin the transaction with *checks*. Each reads the record's *last write*: the one that
will win once every commit has arrived. They have to come before any other operation.

| Check | It fails unless |
|-|-|
| `latest plan` | It never fails |
| `expect plan basic` | The record has exactly that value |
| `absent number/555` | The record is deleted or not set |

So read the plan with `latest`, decide, and then write with an `expect` of what you read. Here billing
does that, but Ann moves to gold in between:

```sh
tmp/main init tmp/plans east west north
tmp/main run tmp/plans > tmp/plans.txt <<'END'
ann at east: set plan basic
billing: latest plan
ann at east: set plan gold
billing at west: expect plan basic; set plan basic; set bill 10
END
tail -n 9 tmp/plans.txt
```

```text
> billing at west: expect plan basic; set plan basic; set bill 10
     4ms  billing has seen east:1
     4ms  plan was last written by east:2
     4ms  west is behind: it lacks east:2
     4ms  east has caught up with billing, and serves it
     4ms  plan is "gold", from east:2
     4ms  plan was expected to be "basic"
     4ms  billing is refused, and nothing was written
     4ms  billing's token is now east:2
```

**If you're refused,** every check was run, but nothing else, and the script goes on. Don't repeat the
write without its check. The refusal shows what each checked record is now, so decide again from that,
and expect the new value, as in `billing: expect plan gold; set bill 30`. The exit code is still 0, so
look for the refusal in the transcript. Match the whole line, since a value can contain "is refused":

```sh
grep -xE ' *[0-9]+ms  billing is refused, and nothing was written' tmp/plans.txt
```

**If you're declined,** nothing was checked. No copy that you may use had both what you've seen and all
of those last writes. One may be only on a copy that's down or cut off, so restart it, heal the link or
wait longer, and try the same transaction again.

- Only values are compared, so a plan that went from basic to gold and back is basic.
- A later write with no check still wins, so everyone who changes a record should check it.
- The store knows what a copy that's down had because one process runs them all. Finding a last write
  takes one lookup for each copy, however long the logs are.

## Listing records

`list PREFIX` can go wherever a `get` can. It finds each record that has a value and whose key begins
with the prefix, byte for byte, and prints them in the order that `show` uses:

```sh
tmp/main init tmp/addons east west north
tmp/main run tmp/addons <<'END' | tail -n 6
ann at east: set ann/addon/roaming on; set ann/plan gold
ann at east: set ann/addon/music family
settle
ann at west: list ann/addon/
END
```

```text
> ann at west: list ann/addon/
   103ms  ann has seen east:2
   103ms  west has caught up with ann, and serves it
   103ms  found 2 records under ann/addon/
   103ms  ann/addon/music is "family", from east:2
   103ms  ann/addon/roaming is "on", from east:1
```

- The prefix is spelled as a key is, and `list ""` matches every key. `list ann` finds `ann` and
  `anna/plan` too, so end a customer's prefix with `/`.
- The transaction's own earlier sets and deletes count.
- Each record under the prefix counts as a read, for the token and for what the commit depends on. So
  does one that's deleted, though it isn't shown or counted. That's why an add-on that Ann has seen is
  gone doesn't come back on the next page.
- A list isn't a check. Like a `get`, it may miss a change by someone else that's still on its way.

**What it costs.** There's no index, so each list looks at every key on its copy, including those of
deleted records, and at each that its transaction has written. Then it sorts the ones that match. So it
gets slower as the store grows, however few it finds, which a `get` doesn't. On one machine, finding
four records took 0.5 ms among 100,000, and 12 ms among a million. Listing the whole million took 1.2 s
and another 290 MB.

## Files

A store's folder has `copies`, `sessions.log` and a `copy-NAME.log` for each copy. Each line is a
checksum and a JSON record, and is synced before the transcript reports it. Logs are never compacted,
and a run holds them in memory. On one machine, 100,000 writing transactions on three copies took a
minute (four syncs each) and 130 MB, and opening that store again took 0.3 s.

The folder may have other files of yours, but the names `unfinished`, `mending` and `forgotten` are the
store's too. `init` refuses a folder that has anything with one of those, or that has anything but a
plain, empty file where a log would go. It then exits with 1, and leaves the folder as it was. An `init`
that was interrupted can be run again.

Only `init` looks for those three names, so don't give one to a file of yours later. An empty file of yours
that has a log's name becomes that log.

Take a backup between runs, since one that's copied during a run often won't open. Or take it under the
store's lock, which waits for a run to end:

```sh
flock tmp/db cp -r tmp/db tmp/backup
```

The empty file `unfinished` means that a run is going on, or that the last one was killed or couldn't use
one of these files. Leave it there. It tells the next run to copy each log, which makes sure that all of it
is on the disk.

## When a log is spoiled

A bad last line in a log is dropped. If a copy then lacks commits of its own that another copy has, or
if that line was in `sessions.log`, opening the store *mends* it. Every copy gets every commit that any
has, before the first step. Here east's log loses its last three bytes, and then an empty script is run:

```sh
tmp/main init tmp/spoiled east west north
printf 'ann: set plan basic\nann: set plan gold\n' | tmp/main run tmp/spoiled > /dev/null
truncate -s -3 tmp/spoiled/copy-east.log
tmp/main run tmp/spoiled < /dev/null
```

```text
     2ms  dropped an unfinished record of 129 bytes from copy-east.log
     2ms  east has lost east:2, which it gets back
     2ms  every copy is brought up to date, and has east:2
```

Each commit that a copy gains takes a sync, so filling an empty log with 100,000 took 24 s. Mending
uses two more files, which you should leave there too. `mending` tells the next run to finish a job
that was stopped. `forgotten` says what the copies had when `sessions.log` last lost a line, and the
store is mended again if one of them loses any of that.

The store stays shut, with exit code 1 and no record changed, in these cases:

| The message says | To get going again |
|-|-|
| A copy's log is damaged at some line, or is missing | Keep a backup of the folder. Then cut that log at the bad line, keeping just the lines before it, or put an empty file in its place. The copy gets back whatever the others have, but see the warning below |
| `copies` is damaged | Run `init` in another folder with the same names, in the same order, and use that store's `copies`. A wrong order can go unnoticed, and then commits are put down to the wrong copies |
| `sessions.log` is damaged at some line, or is missing | Keep a backup, and cut or restore that file. Then run `settle` before serving anyone |
| A log has lost a commit that a session has seen | No copy has that commit. Restore a log that does |
| Two logs disagree on a commit | Keep a backup, and restore or empty the log that doesn't belong to this store |

**Cutting a copy's log at a bad line can lose a later commit that no other copy has,** and so can emptying
it. To keep that commit, replace just the bad line with the same commit's line from another copy's log.

**Whole lines that are lost from `sessions.log` can't be noticed.** Sessions keep their own writes, but
forget the reads and merges in those lines, so a copy that's behind may show one the old plan. So after
cutting or restoring that file, run `settle` before serving anyone:

```sh
echo settle | tmp/main run tmp/db
```

That helps only until a copy loses a commit that was read. That copy may then show the old plan again.

It also can't be noticed if a commit is lost from every copy along with each line of `sessions.log` that
had it. That looks like a write that a crash cut off.

