# Notes

## Open questions
- Does rule 16 cover an empty file of mine that has a log's name, such as `sessions.log`? It can't be told
  from what an interrupted `init` leaves, and rerunning that has to work. So it becomes the log.
- Does it cover a file that I name `unfinished`, `mending` or `forgotten` once the store is made, or that an
  older `init` let through? It doesn't: only `init` looks, and a run takes those names for the store's.

## Rules that must always hold
1. I always see my own committed writes, or later ones.
2. Once I've seen a value, I'm never shown an earlier one, whichever copy serves me. That includes a
   deletion that I saw only because a list left the record out.
3. No copy shows a transaction before those that it depended on, or shows just part of one.
4. When I merge two devices' tokens, both keep everything that either had seen.
5. What I was told is committed, and what I was shown, survives a kill or a power cut.
6. I'm only kept waiting, or declined, while no copy that I may use has caught up with me. The one
   exception is a transaction with checks, whose copy also needs the last write to each checked record.
7. Once every commit has arrived, all the copies show the same records.
8. No commit that any copy's log still holds is lost or changed by mending, and its id is never given
   to another commit.
9. A bad last line in sessions.log never lets me see an older value than I've seen.
10. Rules 8 and 9 stay true if the run that mends is killed, or loses power, at any point. The next run
    finishes the job.
11. A check (`latest`, `expect` or `absent`) always shows me the record's last write in the whole store,
    whichever copy serves me. So if my transaction commits, all that it expected was true just then.
12. A refused transaction writes nothing, and I'm never afterward shown anything older than it showed
    me, even after a kill or a power cut.
13. A list shows just those records under the prefix to which a `get` in its place would give a value,
    each once and in order.
14. Listing changes no record, and a transaction that only lists makes no commit.
15. When a script ends, or stops at a refused token, each commit that was on its way is saved on its copy,
    unless that copy lacks its prerequisites.
16. Making and using a store never changes or removes anything of mine that was in its folder. If `init`
    refuses a folder for what's in it, that folder is left as it was.
17. At most one transaction is committed after the transcript has been lost.

## Other rules
- One process runs all the copies, each with a file of its own, on a simulated network and clock. So a
  script always gives the same transcript.
- A session outlasts a run. The store keeps its token under its name.
- Of two writes to one record, the one that the script made last wins, on every copy. Only a failed
  check refuses a transaction. If Ann moves to gold at east, and billing then reads basic at west and
  writes it back with no check, Ann is shown basic again.
- After "has seen", the transcript names each checked record's last write, once each, in order of first
  mention. An "is behind" line names the highest commit from each origin that the copy lacks, among the
  token and those last writes.
- A check counts as a read, for the token and for what the commit depends on. Waiting or being declined
  adds nothing to a token, not even the last writes that the transcript named.
- A `list` reads each record under its prefix as a `get` would, even one that's deleted, for the token
  and for what the commit depends on. So a record that the transaction has already set or deleted adds
  nothing, and nor does one outside the prefix. A token can gain a deletion that no line of the list names.
- A count of 1,000 or more has commas, as in `found 1,200 records`.
- A session begins, having seen nothing, when its name is first used. It can't have a step's name.
- A token gains the commits whose values the session read, not all that its copy had. So a session
  doesn't wait for commits to records that it never looked at, unless they came earlier from the same
  origin or one that it saw depends on them.
- If the preferred copy won't do, the first that will, in the order given to `init`, serves at once.
- A session can reach every copy that's up, whichever links are cut. While it waits, commits arrive,
  but no other step runs. A copy that catches up just at the deadline still serves it.
- A copy sends only the commits that it made, and passes on no other's. It sends again whatever is
  missing when a run starts, a link heals, or it or the other copy restarts.
- Killing a copy loses the commits on their way to and from it, and those that it held back.
- A restart stops the run if the copy's log doesn't have just the commits that it had when it was killed.
- Each run starts with every copy up and every link whole, at the default delay. Its clock starts at
  the time of the latest commit, and each transaction takes 1 ms.
- A time in a script is at most 4,294,967,295 ms, and the clock ends at 72,057,594,037,927,936 ms. A
  step that needs a later time stops the run, with exit code 1. A transaction needs its deadline only
  if it has to wait, and a commit needs its time of arrival when it's sent. That commit is kept, so a
  later run stops at its start if it can't send it again in time.
- `resume` stops the run if its token has a commit that the store never made, since the session would
  otherwise go on without its guarantees.
- A store's copies are fixed by `init`. A second run on a store waits for the first to end.
- If a store is replaced during a run, the run never mixes the two. It stops if it would have to.
- Each log has to be a file of its own. A run stops if a log changes while the store is being opened,
  or if something else holds its lock for 5 s, as happens when it's a link to another log.
- A commit that was saved just before a crash counts as its session's, though it was never reported.
- After a run that was killed, or in which one of the store's files failed, the next one first copies each
  log, so it needs as much free space as the largest takes.
- If several things go wrong in one run, such as a log and the transcript, each gets a line on standard error.
- Opening a store *mends* it if a copy's log lacks commits of its own that another copy has, or if a
  bad last line is dropped from sessions.log. Every copy then gets every commit that any has, on disk,
  before the first step and in no simulated time.
- After such a line, a session may have forgotten what it saw. So the store is mended again if a copy
  loses any commit that it then had, even another copy's, or if the file `forgotten` is spoiled.
  Otherwise, a copy that lacks only others' commits is sent them again.
- A session doesn't get back the reads and merges in a line that's dropped, so its token may be smaller.
- A run that finishes a stopped run's mending names only the copies that still lack their own commits.
- The store stays shut, with no record changed and a message that names the commit, if a session has
  seen a commit that no copy has, or if two logs disagree on what an id names.
- A bad last line in a log is taken for an unfinished write: it's dropped, and the transcript says so.
  A missing log, or a bad line before a log's last, keeps the store shut, and no record is changed. So
  does an unfinished record that a disk has left with a stray newline in it.
