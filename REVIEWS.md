# Reviews

## 2027-01-07, at fc7cf10: no bug found

All of this was tried on the built program.

- **Random scripts.** 24,000 runs on 3,000 stores of 1 to 4 copies, with lists, checks, merges, cuts and
  kills, and with a log cut in mid-line between runs. A separate model checked about 240,000 answered
  transactions: each value and list, each refusal, the order in which commits were applied, and what
  the logs held afterward.
- **Text.** Empty keys and prefixes, NUL, emoji, `#`, `;` and `\` in keys, a session and a key called
  `list`, CRLF, a byte-order mark, and badly spelled steps.
- **Files.** A log cut, removed or replaced during a run, and the folder too: each stopped the run at its
  next write. Links to the store and to a log, a limit on file size, closed or full output, and the
  program piped into itself.
- **Crashes and races.** 200 runs were killed at random moments, and no session went backward. Of 30
  runs that claimed one number at once, one got it.
- **Size.** A transaction of a million records, a value of 300 MB, and 300 copies each took seconds.
  1,000 lists among a million records took 12 s, as README.md says.

### Gaps for the owner to decide

Each was seen, and the worst is first. README.md or NOTES.md allows for all but the last two. "Spoil"
means `truncate -s -3` on that file, and the copies are east, west and north.

1. **Short runs never replicate, so one bad line can shut the store for good.** A run doesn't wait for
   its commits to arrive, and the next one starts their 100 ms again. After 300 runs of one
   `ann: set plan …` each, west's and north's logs were empty, and `ann only west wait 50ms: get plan`
   was declined however often it was run. Spoil `copy-east.log`, and every run exits with 1, even for
   other customers. The only way out in README.md is to restore a log that has east:300, and none does.
   Should a run settle before it ends, or should there be a way to give up a lost commit?
2. **Two bad last lines lose a commit that was reported.** Run `ann: set plan basic`, `settle` and
   `ann at east: set plan gold`. Spoil `copy-east.log` and `sessions.log`. The next run reports two
   dropped records, shows Ann basic, and gives the id east:2 to Bob's next commit.
3. **Whole lines lost from `sessions.log` bring the old plan back, even after `settle`.** After those
   same three steps, run `bob at east: get plan`, which shows gold, and remove the last line of
   `sessions.log`. `bob at west: get plan` shows basic, with no warning. Running `settle` first, as
   README.md advises, helps only until a copy loses that commit: spoil `copy-west.log` afterward, and Bob
   is shown basic again. A bad last line in `sessions.log` is guarded against that, but a cut by hand isn't.
4. **A write can rest on a stale `get` or `list`.** Ann moves to gold and deletes an add-on at east.
   At once, `billing at west: get plan; list ann/addon/; set plan basic; set bill 15` is shown basic and
   the add-on, and commits, so Ann is back on basic. Checks guard a record whose key is known, but
   nothing guards a list against an add-on that has just been added.
5. **Tokens and logs don't name their store.** `resume ann east:1` is accepted wherever there's an
   east:1. Another store's `copy-west.log` is taken in without a word if no id clashes: its later
   `set plan basic` replaced Ann's gold.
6. **Looking for "is refused", as README.md advises, also finds data.**
   `ann: absent note; set note "card is refused"` commits, but its transcript has those words. A caller
   has to match the whole line.
7. **Two failures aren't in README.md.** A spoiled `copies` file shuts the store, with no advice on getting
   going again. With output to a full disk, all 2,000 commits of a script were made with no transcript,
   and the exit code was 101.

## 2027-01-07, at f9e8f24: one small bug

A second review, of what the first didn't try. All of this was on the built program.

- **Failing system calls.** 5,235 runs, each with an error or a signal at one file operation, on a sound
  store and on two that needed mending. Each time, the next run opened the store, no session went
  backward, the copies converged, and no temporary file was left.
- **Damage at every byte.** 7,852 stores, each with a byte of one file changed or removed, its end cut or
  zeroed, or a line repeated or removed. Each either served every session correctly or stayed shut with
  no file changed, except where `sessions.log` lost whole lines, which is gap 3 above.
- **Paths and input.** Odd folder names, a folder with other files or a store in it, copies named like
  keywords, and scripts from links, FIFOs and non-blocking pipes.
- **Size.** A log of 4.4 GB, 100,000 sessions, 30,000 commits held back, and a script that reaches the end
  of the clock. No run was slow for its size.

### The bug

**A run destroys files that were in the folder before `init`,** if they're called `unfinished`, `mending`
or `forgotten`. It takes one of those names, so it will be rare.

    mkdir work
    echo 'call Ann back' > work/unfinished
    echo 'lost passwords' > work/forgotten
    tmp/main init work east west
    echo 'ann: get plan' | tmp/main run work

- **The right answer:** both files keep their text. Nothing says that the folder has to be empty, and
  `init` does refuse one where `copies` or `sessions.log` is someone else's file.
- **What it did:** both commands exited with 0, and named neither file. `unfinished` was deleted, and
  `forgotten` was overwritten with `37d71afb {"seen":{"counts":[]}}`. A file called `mending` is deleted
  too. If one of the three is a folder, `init` succeeds and every run then exits with 1.

### More gaps for the owner to decide

Each was seen, and the worst is first.

8. **README.md's cure for a damaged log can fail when no commit is lost.** Run `bob at west: set bill 10`,
   `settle` and `ann at east: set plan gold`. Change a letter in line 1 of `copy-east.log`, which is Bob's
   commit and is sound on both other copies. README.md says to cut the log there, and that the copy "gets
   the rest back from the others". But that cuts off Ann's sound line, which only east has, so the store
   stays shut. The advice is then to restore the log, which brings back the first error. Replacing just
   the bad line with west's worked, and README.md doesn't mention that.
9. **A backup that's taken during a run often won't open.** Of 40 made with `cp`, 25 stayed shut with
   "has lost the commit", since their `sessions.log` was ahead of the copies' logs. Nobody finds out until
   it's needed. `flock db cp -r db backup` waits for the run and made a good one. Should README.md say so?
10. **One bad token stops a script halfway, for everyone.** Given `ann: set plan basic`, `resume tv east:9`
    and then a write by Bob, Ann's is committed, Bob's is never tried, and the exit code is 1. Like any
    failed run, that makes the next one copy each log first. So without room for the largest log, the store
    then won't serve even a read (tried with a limit on file size).
11. **A script that's cut short commits a wrong value.** A last line needs no newline, so
    `ann: set plan gold; set bill 30` without its last two bytes commits a bill of 3, and exits with 0.
    That could happen if the program that pipes in the script dies.
