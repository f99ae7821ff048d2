# Notes

## Rules that must always hold
1. I always see my own committed writes, or later ones.
2. Once I've seen a value, I'm never shown an earlier one, whichever copy serves me. That includes what a
   refused transaction showed me, and a deletion that I saw only because a list left the record out.
3. No copy shows a transaction before those that it depended on, or shows just part of one.
4. When I merge two devices' tokens, both keep everything that either had seen.
5. What I was told is committed, and what I was shown, even in a refusal, survives a kill or a power cut.
6. I'm only kept waiting, or declined, while no copy that I may use has caught up with me. The one
   exception is a transaction with checks, whose copy also needs the last write to each checked record.
7. Once every commit has arrived, all the copies show the same records.
8. Mending never loses or changes a commit that any copy's log still holds, or gives its id to another,
   and a bad last line in sessions.log never lets me see an older value than I've seen. That stays true if
   the run that mends is killed, or loses power, at any point. The next run finishes the job.
9. A check (`latest`, `expect` or `absent`) always shows me the record's last write in the whole store,
   whichever copy serves me. So if my transaction commits, all that it expected was true just then. If
   it's refused, it writes nothing.
10. A list shows just those records under the prefix to which a `get` in its place would give a value,
    each once and in order. It changes no record, and a transaction that only lists makes no commit.
11. When a script ends, or stops at a refused token, each commit that was on its way is saved on its copy,
    unless that copy lacks its prerequisites.
12. Making and using a store never changes or removes anything of mine that was in its folder. If `init`
    refuses a folder for what's in it, that folder is left as it was. This has two limits:
    - An empty file with a log's name, such as `sessions.log`, becomes the log. It can't be told from what
      an interrupted `init` leaves.
    - Only `init` looks for the names `unfinished`, `mending` and `forgotten`. A run takes a file with one
      of those for the store's, even if I added it later or an older `init` let it through.
13. At most one transaction is committed after the transcript has been lost.

## Other rules
These are the ones that neither SPEC.md nor README.md gives.

Sessions
- A session begins, having seen nothing, when its name is first used. It can't have a step's name.
- A check counts as a read, for the token and for what the commit depends on. Reading a record that the
  transaction has already set or deleted adds nothing to either, even in a list. Nor does waiting or being
  declined, whichever last writes the transaction named.
- If the preferred copy won't do, the first that will, in the order given to `init`, serves at once.
- A session can reach every copy that's up, whichever links are cut. While it waits, commits arrive,
  but no other step runs. A copy that catches up just at the deadline still serves it.

Copies and the clock
- A store's copies are fixed by `init`.
- Of two writes to one record, the one that the script made last wins, on every copy.
- A copy sends only the commits that it made, and passes on no other's. It sends again whatever is
  missing when a run starts, a link heals, or it or the other copy restarts.
- Killing a copy loses the commits on their way to and from it, and those that it held back.
- Each run starts with every copy up and every link whole, at the default delay. Its clock starts at
  the time of the latest commit, and each transaction takes 1 ms.
- A time in a script is at most 4,294,967,295 ms, and the clock ends at 72,057,594,037,927,936 ms. A
  transaction needs its deadline to be on the clock only if it has to wait, and a commit needs its time of
  arrival to be when it's sent. That commit is kept, so a later run stops at its start if it can't send it
  again in time.

What a run prints
- The same script on the same store always gives the same transcript.
- After "has seen", the transcript names each checked record's last write, once each, in order of first
  mention. An "is behind" line names the highest commit from each origin that the copy lacks, among the
  token and those last writes.
- A count of 1,000 or more has commas, as in `found 1,200 records`.
- If several things go wrong in one run, such as a log and the transcript, each gets a line on standard error.
- If the store stays shut for a commit that's lost, or that two logs disagree on, the message names it.

Files
- A second run on a store waits for the first to end. If a store is replaced during a run, the run never
  mixes the two. It stops if it would have to.
- Each log has to be a file of its own. A run stops if something else holds a log's lock for 5 s, as
  happens when it's a link to another log.
- After a run that was killed, or in which one of the store's files failed, the next one needs as much
  free space as the largest log takes.
- An unfinished record that a disk has left with a stray newline in it counts as damage, and keeps the
  store shut.

Mending
- Mending takes no simulated time. A run that finishes a stopped run's mending names only the copies that
  still lack their own commits.
- The store is also mended if the file `forgotten` is spoiled. A copy that lacks only others' commits, and
  none that `forgotten` names, is just sent them again.
- A session doesn't get back the reads and merges in a line that's dropped, so its token may be smaller.
