# Dirty Log Harvester

A command that simulates pre-copy live migration, to show whether a way of tracking dirty pages can
lose a write. Writer tasks change a guest's memory through two stages of page tables, while a
migration task harvests the dirty bitmap, re-protects the pages and copies them, in rounds. When few
remain, it pauses the guest for a last copy. It can also search every order of turns, to say whether
a design is safe and show the race if it isn't.

## Running it
Build it with `stet build -o tmp/harvester`.

    $ tmp/harvester
    round 1: 1,024 pages
    round 2: 192 pages
    round 3: 61 pages
    round 4: 30 pages
    final pause: 16 pages (64 KiB)
    ok: 567 writes, none escaped, and the destination equals the guest

`--help` lists the options for the guest's size, its writers and when to pause. The same options and
`--seed` always give the same run. A guest of 4 GiB (`--pages 1048576`) takes about a second.

A large guest needs a higher `--pause-at` to settle, since scanning a word of the bitmap takes as
long as copying a page, and the writers run meanwhile. With the other options left alone, one of 32
MiB (`--pages 8192`) or more is paused by the limit on rounds, but settles with `--pause-at 256`.

It exits with 0 if no write escaped, 1 if one did, 2 for a wrong option, 3 if the report couldn't
be written, and 102 if the run doesn't fit in memory. It takes about 150 bytes for each page. The
limit is the container's or the whole machine's, unless you set one, as in `STET_MEMORY=2G`.

### Pages that the destination already has
If both hosts hold the guest's image, `--preloaded N` says that the destination begins with pages 0
to N-1. N is 0 by default, and may be as large as `--pages`.

    $ tmp/harvester --preloaded 768
    preloaded: 768 pages (3,072 KiB)
    round 1: 261 pages
    round 2: 101 pages
    round 3: 36 pages
    final pause: 16 pages (64 KiB)
    ok: 193 writes, none escaped, and the destination equals the guest

Those pages start out clean and protected in both stages, whatever the plan, so one is only sent if
the guest writes it. Here round 1 sends the other 256, and 5 that were written before it read their
bits.

## Trying your own design
`--plan` gives the steps of a round. Commas separate steps, and actions joined by `+` happen as one.
A step goes through the bitmap a word at a time, and writers may run after each word.

| Action | What it does |
|-|-|
| `harvest` | Reads a word and zeroes it. Its pages now wait to be copied. |
| `read`, `clear` | The two halves of `harvest`. `clear` zeroes the whole word. |
| `protect1` | Write-protects the pages that this round has read, in every writer's stage 1. |
| `protect2` | The same, in stage 2. |
| `copy` | Sends the waiting pages. Writers may run after each. It's always a step of its own. |

Stage 1 caches the permission that stage 2 gave it, as a shadow table or a TLB does. So a write only
traps, and marks its page, if both stages refuse it.

The default is `harvest+protect1+protect2,copy`. Splitting it up leaves a window in which stage 1 is
refilled from stage 2:

    $ tmp/harvester --plan harvest,protect1,protect2,copy
    round 1: 1,024 pages
    round 2: 190 pages
    round 3: 61 pages
    round 4: 30 pages
    round 5: 20 pages
    final pause: 9 pages (36 KiB)
    first escape: write 339 to page 289 (writer 3, virtual page 0, round 1)
      it didn't trap, since the clean page was writable in stage 1
    lost for good: write 339 to page 289 (writer 3, virtual page 0, round 1)
    FAILED: the destination differs from the guest in 5 pages

A write *escapes* when the destination lacks it and its page is neither dirty nor waiting. That
fails the run, even if a later write happens to get the page copied.

## Deciding whether a plan is safe
A run tries one order of turns, and some options hide a flaw from every seed. So use `--search` in
place of trying seeds. It follows one page through every order of turns, of any length.

    $ tmp/harvester --search
    safe: no order of turns lets a write escape

If a write can escape, it shows the shortest order that lets one, and exits with 1:

    $ tmp/harvester --plan harvest,protect1,protect2,copy --search
    turn 1 (round 1): harvest -> waiting, writable in both stages
    turn 2 (round 1): protect1 -> waiting, writable in stage 2
    turn 3 (round 1): write -> waiting, writable in both stages
    turn 4 (round 1): protect2 -> waiting, writable in stage 1
    turn 5 (round 1): copy -> clean, writable in stage 1
    turn 6 (round 1): write -> clean, writable in stage 1
    first escape: the write in turn 6
      it didn't trap, since the clean page was writable in stage 1
    FAILED: --turns sswssw lets a write escape

`--turns ORDER` replays an order of your own, and stops at the first escape. Each `s` takes the
plan's next step, and each `w` writes the page. After the last step comes the next round, without
end, since other pages may keep the rounds going. Only `--plan` affects a search or a replay.

If a run or a replay passes though its plan is flawed, it still exits with 0, but warns you:

    $ tmp/harvester --plan harvest,protect1,protect2,copy --turns ssw
    turn 1 (round 1): harvest -> waiting, writable in both stages
    turn 2 (round 1): protect1 -> waiting, writable in stage 2
    turn 3 (round 1): write -> waiting, writable in both stages
    ok: 1 write, none escaped
    warning: this plan can lose a write, as --search shows

### Why one page stands for a whole guest
Pages don't affect each other. What a step, a write or a copy does to a page depends only on that
page's own bits, and every page gets each step once in each round. The rest of the guest, the
options and the seed only decide when the page is written and how many rounds there are, and the
search tries all of those.

One address is enough too. A second one can trap while the first is still writable, so a run may
lose a write by a different race from the one that the search shows. But that only happens under a
plan that one address can break as well. A test checks this for every plan, of any length
(src/addresses.tests).

Nor does a search need a preloaded page. If a plan clears bits and is safe, two rounds with no
writes leave the search's page just as a preloaded one starts. If it never clears them, a preloaded
page stays dirty from its first write. A test checks both for every plan (src/preloaded.tests). But
under a flawed plan, a preloaded page may lose a write in fewer turns than the search shows.

## What's proved, and what's tested
The proofs cover each step of a run, and the search of one page. That a whole run loses no write is
only tested.

### Proved, for a guest of any size
Under the default plan, these three rules hold at the start, however many pages are preloaded:
- No write has escaped.
- Every page that the destination lacks is dirty or waiting.
- Every page that isn't dirty is protected in both stages.

Each step that a writer or the migration can take keeps them true, and if they hold at the pause,
the final copy leaves the destination equal to the guest. The step that harvests a word leaves each
of its dirty pages waiting, no longer dirty, and protected in both stages.

Under any plan:
- Preloaded pages start out at the destination, and are neither dirty nor waiting. Only a write can
  make such a page dirty or waiting. Every other page starts out missing, and due to be sent.
- Harvesting a word returns exactly the bits that were set, and leaves the word zero.
- A write changes its own page and no other, and sets its dirty bit just if both stages refuse it.
  Nothing else changes the guest's memory, and only a copy changes the destination.
- No escape goes unnoticed, and the first one that's recorded had really escaped.
- The final copy sends just the pages that are dirty or waiting. A last check counts the pages
  that still differ, and finds the earliest write that they hold.
- The verdict is `ok` just if nothing escaped and no page differs. Unless it panics or runs out of
  memory, a run exits with 0 just if that's so and its report was written.
- A round's count is the number of copies that it made. Rounds go on while the count of remaining
  pages is above `--pause-at`, up to `--max-rounds`.

### Proved of searches and replays, for any plan
Both follow one page, which has one address and isn't preloaded.
- `--search` says `safe` just if no order of turns lets a write escape from that page. Otherwise the
  order that it replays ends in an escape, and no shorter order does.
- A replay takes the turns that it's given, and stops at the first escape and nowhere else. It picks
  the latest write as the one that escaped, and its verdict is `ok` just if there was none.
- An action, a write or the copy of a waiting page does the same to a page in a guest of any size as
  in a replay, and nothing to pages that it isn't aimed at. A write goes by the stage 1 entry of its
  own address (src/same_rules.stet).
- A run or a replay gets the warning just if it passed and `--search` would fail its plan.

### Where the proofs stop
- The prover can't follow what tasks share, so it proves one step at a time, with no other task
  running (src/one_step.stet). That a step is never interrupted rests on Stet, and on the `atomic`
  block around joined actions.
- It isn't proved that `safe` from `--search` holds for a whole run. Three links are only tested:
  that a replay goes through a plan's steps and rounds as a run does, that one address stands for
  many, and that a dirty page stands for a preloaded one.
- No proof rules out a panic, a hang or running out of memory.
- The claims take "dirty" and "waiting" from the same functions that the code uses to read a bitmap.
  Those are tested against a plain set.

### Checked at run time
That nothing is written once the guest is paused is checked on every write. It's proved that a
writer first sees the guest running, in the same turn.

### Only tested
- Whole runs. Simulated runs of the default plan check the bitmap and both stages at every step, and
  runs of generated plans are compared with a plain version that has no tasks or bitmaps.
- That a run's guest has the pages, preloaded pages and writers that the options ask for.
- That with no writers, a run sends the pages that weren't preloaded, and no others. A plan that
  copies a page before it clears its bit may send it more than once.
- That a round takes each of its steps on every word, protects all that it has read, copies every
  waiting page and no other, and lets the writers run in between.
- That each action in a plan of your own does just what the table above says, and that runs fail
  under just the plans that a search does. That's tried on every plan that takes each action once.
- That a search takes the first of the shortest orders alphabetically, and how long it takes.
- What a replay or a search prints: its rounds, steps, page states, reason and `--turns` order.
- Counting the pages that remain, why a write escaped, and that a seed repeats its run.
- Reading the options, a plan of your own and an order, the report's numbers and other words, the
  other exit codes, and the limit on memory.
- The examples above, which a test reads from this file.
