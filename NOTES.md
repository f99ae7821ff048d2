# Notes

## Open questions
SPEC.md is a brief, so these were decided without the owner.

- **What is a "later" write, when two copies take writes to one record without hearing of each
  other?** The one that the script made last wins, on every copy. Nothing is refused for a conflict,
  so two sessions that read a record and then write it may overwrite each other.
- **Are the copies separate processes?** No. One process runs them all, each with a file of its own,
  on a simulated network and clock, so that a script always gives the same transcript.
- **Does a session outlast a run?** Yes. The store keeps each session's token under its name.

## Rules that must always hold
1. I always see my own committed writes, or later ones.
2. Once I've seen a value, I'm never shown an earlier one, whichever copy serves me.
3. No copy shows a transaction before those that it depended on, or shows just part of one.
4. When I merge two devices' tokens, both keep everything that either had seen.
5. What I was told is committed, and what I was shown, survives a kill or a power cut.
6. I'm only kept waiting, or declined, while no copy that I may use has caught up with me.
7. Once every commit has arrived, all the copies show the same records.
