# Dirty Log Harvester

A command that simulates pre-copy live migration, to show whether a way of tracking dirty pages can
lose a write. Writer tasks change a guest's memory through two stages of page tables, while a
migration task harvests the dirty bitmap, re-protects the pages and copies them, in rounds. When few
remain, it pauses the guest for a last copy.

## Running it
Build it with `stet build -o tmp/harvester`.

    $ tmp/harvester
    round 1: 1,024 pages
    round 2: 192 pages
    round 3: 61 pages
    round 4: 30 pages
    final pause: 16 pages (64 KiB)
    ok: 567 writes, none escaped, and the destination equals the guest

`--help` lists the options for the guest's size, its writers and when to pause. The same options and
`--seed` always give the same run. A guest of 4 GiB (`--pages 1048576`) takes about a second.

It exits with 0 if no write escaped, 1 if one did, 2 for a wrong option, 3 if the report couldn't
be written, and 102 if the guest doesn't fit in memory.

## Trying your own design
`--plan` gives the steps of a round. Commas separate steps, and actions joined by `+` happen as one.
A step goes through the bitmap a word at a time, and writers may run after each word.

| Action | What it does |
|-|-|
| `harvest` | Reads a word and zeroes it. Its pages now wait to be copied. |
| `read`, `clear` | The two halves of `harvest`. `clear` zeroes the whole word. |
| `protect1` | Write-protects the pages that this round has read, in every writer's stage 1. |
| `protect2` | The same, in stage 2. |
| `copy` | Sends the waiting pages. Writers may run after each. It's always a step of its own. |

Stage 1 caches the permission that stage 2 gave it, as a shadow table or a TLB does. So a write only
traps, and marks its page, if both stages refuse it.

The default is `harvest+protect1+protect2,copy`. Splitting it up leaves a window in which stage 1 is
refilled from stage 2:

    $ tmp/harvester --plan harvest,protect1,protect2,copy
    round 1: 1,024 pages
    round 2: 190 pages
    round 3: 61 pages
    round 4: 30 pages
    round 5: 20 pages
    final pause: 9 pages (36 KiB)
    first escape: write 339 to page 289 (writer 3, virtual page 0, round 1)
      it didn't trap, since the clean page was writable in stage 1
    lost for good: write 339 to page 289 (writer 3, virtual page 0, round 1)
    FAILED: the destination differs from the guest in 5 pages

A write *escapes* when the destination lacks it and its page is neither dirty nor waiting. That
fails the run, even if a later write happens to get the page copied. A run tries one order of turns,
so an `ok` doesn't show that a plan of your own is safe. Try more seeds, and a higher `--write-rate`.

## What's proved, and what's tested
Proved, for a guest of any size:
- Harvesting a word returns exactly the bits that were set, and leaves the word zero.
- From the start, and after any write, any copy, or a harvest and both protections taken as one
  step, every page that the destination lacks is dirty or waiting, and no clean page is writable in
  either stage. After such steps, the final copy leaves the destination equal to the guest.
- With steps in any order, no escape goes unnoticed, and the first one that's recorded had really
  escaped. The closing audit passes exactly when there was none and the two memories are equal.

Only tested:
- That the tasks take just those steps under the default plan, with no write in the middle of a
  harvest. Simulated runs check the bitmap and both stages at every step.
- The counts of pages, when the guest is paused, that a seed repeats its run, and reading a plan.
- The report's words, including why a write escaped, and the exit code.

That nothing is written once the guest is paused is checked on every write.
