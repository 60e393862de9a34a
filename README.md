# Dirty Log Harvester

This command is for engineers who design live migration for a hypervisor, and want to know whether
their way of tracking dirty pages can lose a write. You describe your design as a *plan*. The
command simulates a migration that follows it, and names any write that gets lost. It can also
search for the shortest race that breaks the plan, or tell you that there is none.

In the simulation, writer tasks change a guest's memory through two stages of page tables. A write
to a protected page traps, and marks that page *dirty* in a bitmap. Meanwhile a migration task works
in rounds. It reads and clears the dirty bits, which leaves those pages *waiting*, and then it
protects them again and copies them to the destination. When few pages remain, it pauses the guest
for a last copy. A write *escapes* if the destination lacks it and its page is neither dirty nor
waiting, since nothing is then going to copy it.

## Running a migration
Build the command with `stet build -o tmp/harvester`. With no options, it migrates a guest of 1,024
pages under the default plan, and reports how many pages each round and the final pause sent.

    $ tmp/harvester
    round 1: 1,024 pages
    round 2: 192 pages
    round 3: 61 pages
    round 4: 30 pages
    final pause: 16 pages (64 KiB)
    ok: 567 writes, none escaped, and the destination equals the guest

`--help` lists the options for the guest's size, its writers and when to pause. The same options and
`--seed` always give the same run.

A large guest needs a higher `--pause-at` to settle, since scanning a word of the bitmap takes as
long as copying a page, and the writers run meanwhile. With the other options left alone, one of 32
MiB (`--pages 8192`) or more is paused by the limit on rounds, but settles with `--pause-at 256`.

### Pages that the destination already has
If both hosts hold the guest's image, `--preloaded N` says that the destination begins with pages 0
to N-1. N is 0 by default, and may be as large as `--pages`.

    $ tmp/harvester --preloaded 768
    preloaded: 768 pages (3,072 KiB)
    round 1: 261 pages
    round 2: 101 pages
    round 3: 36 pages
    final pause: 16 pages (64 KiB)
    ok: 193 writes, none escaped, and the destination equals the guest

Those pages start out clean and protected in both stages, whatever the plan, so one is only sent if
the guest writes it. Here round 1 sends the other 256, and 5 that were written before it read their
bits.

### Exit codes
| Code | What it means |
|-|-|
| 0 | No write escaped, a search found the plan safe, or you asked for `--help`. |
| 1 | A write escaped, or a search found an order that lets one. |
| 2 | An option was wrong, or `STET_MEMORY` was. |
| 3 | The report couldn't be written, or the run was interrupted before it had one. |
| 101 | The command panicked, which is a bug in it, or it couldn't write its `--help`. |
| 102 | The run didn't fit in memory. |

A signal such as Ctrl-C ends the command as it does any other, and gives none of these codes.

### Time and memory
With the default writers, a guest of 4 GiB (`--pages 1048576`) takes about a second, and about 150
bytes for each page. Time grows with the number of writes, so a busy guest can take minutes, and it
prints nothing until the end.

The limit on memory is the container's or the whole machine's, unless you set one, as in
`STET_MEMORY=2G`. Addresses and writers count against it too. Each of a writer's virtual pages
counts for about 45 bytes, and each writer for about 5 KB.

## Trying your own design
`--plan` gives the steps of a round. Commas separate steps, and actions joined by `+` happen as one.
A step goes through the bitmap a word at a time, and writers may run after each word. A plan must
begin with `harvest` or `read`, and have a `copy`. It may repeat an action.

| Action | What it does |
|-|-|
| `harvest` | It reads a word and zeroes it. The word's dirty pages now wait to be copied. |
| `read`, `clear` | These are the two halves of `harvest`. `clear` zeroes the whole word. |
| `protect1` | It write-protects the pages that this round has read, in every writer's stage 1. |
| `protect2` | It does the same in stage 2. |
| `copy` | It sends the waiting pages. Writers may run after each. It's always a step of its own. |

Stage 1 caches the permission that stage 2 gave it, as a shadow table or a TLB does. So a write only
traps, and marks its page, if both stages refuse it.

The default is `harvest+protect1+protect2,copy`. Splitting it up leaves a window in which stage 1 is
refilled from stage 2:

    $ tmp/harvester --plan harvest,protect1,protect2,copy
    round 1: 1,024 pages
    round 2: 190 pages
    round 3: 61 pages
    round 4: 30 pages
    round 5: 20 pages
    final pause: 9 pages (36 KiB)
    first escape: write 339 to page 289 (writer 3, virtual page 0, round 1)
      it didn't trap, since the clean page was writable in stage 1
    lost for good: write 339 to page 289 (writer 3, virtual page 0, round 1)
    FAILED: the destination differs from the guest in 5 pages

An escape fails the run, even if a later write happens to get the page copied.

## Deciding whether a plan is safe
The writers and the migration take turns. A run tries one order of those turns, and some options
hide a flaw from every seed. So use `--search` in place of trying seeds. It follows one page through
every order of turns, of any length.

    $ tmp/harvester --search
    safe: no order of turns lets a write escape

If a write can escape, it shows the shortest order that lets one, and exits with 1:

    $ tmp/harvester --plan harvest,protect1,protect2,copy --search
    turn 1 (round 1): harvest -> waiting, writable in both stages
    turn 2 (round 1): protect1 -> waiting, writable in stage 2
    turn 3 (round 1): write -> waiting, writable in both stages
    turn 4 (round 1): protect2 -> waiting, writable in stage 1
    turn 5 (round 1): copy -> clean, writable in stage 1
    turn 6 (round 1): write -> clean, writable in stage 1
    first escape: the write in turn 6
      it didn't trap, since the clean page was writable in stage 1
    FAILED: --turns sswssw lets a write escape

`--turns ORDER` replays an order of your own, and stops at the first escape. Each `s` takes the
plan's next step, and each `w` writes the page. After the last step comes the next round, without
end, since other pages may keep the rounds going. Only `--plan` affects a search or a replay.

If a run or a replay passes though its plan is flawed, it still exits with 0, but warns you:

    $ tmp/harvester --plan harvest,protect1,protect2,copy --turns ssw
    turn 1 (round 1): harvest -> waiting, writable in both stages
    turn 2 (round 1): protect1 -> waiting, writable in stage 2
    turn 3 (round 1): write -> waiting, writable in both stages
    ok: 1 write, none escaped
    warning: this plan can lose a write, as --search shows

### Why one page stands for a whole guest
Pages don't affect each other. What a step, a write or a copy does to a page depends only on that
page's own bits, and every page gets each step once in each round. The rest of the guest, the
options and the seed only decide when the page is written and how many rounds there are, and the
search tries all of those.

One address is enough too. A second one can trap while the first is still writable, so a run may
lose a write by a different race from the one that the search shows. But that only happens under a
plan that one address can break as well. A test checks this for every plan, of any length
(src/addresses.tests).

Nor does a search need a preloaded page. If a plan clears bits and is safe, two rounds with no
writes leave the search's page just as a preloaded one starts. If it never clears them, a preloaded
page stays dirty from its first write. A test checks both for every plan (src/preloaded.tests). But
under a flawed plan, a preloaded page may lose a write in fewer turns than the search shows.

## What's proved, and what's tested
You can rely on these things, which are proved for every input:
- **No step of the default plan loses a write,** in a guest of any size.
- **A run never says `ok` if a write escaped** or the destination differs from the guest, whatever
  its plan. A write that's recorded as an escape really did escape.
- **A search is right about its page,** which has one address and starts out dirty. It says `safe`
  just if no order of turns lets a write escape from that page. Otherwise it finds an order that
  does, and no shorter one does.
- **You're warned of a lucky pass.** A run or a replay gets the warning just if it passed and a
  search would fail its plan.

Two larger things are only tested. One is that a whole run of the default plan loses no write,
because the proofs take one step at a time. The other is that a search's `safe` holds for a whole
guest, and not just for one page. No proof rules out a panic, a hang or running out of memory.

### What the proofs say
Under the default plan, no write has escaped, every page that the destination lacks is dirty or
waiting, and every page that isn't dirty is protected in both stages. That's true at the start,
however many pages are preloaded, and each step of a writer or of the migration keeps it true. If
it's true at the pause, the final copy leaves the destination equal to the guest. The step that
harvests a word leaves each of its dirty pages waiting, no longer dirty, and protected in both
stages.

These hold under any plan:
- A preloaded page starts out at the destination, and only a write can make it dirty or waiting.
  Every other page starts out missing, and remains to be sent.
- Harvesting a word returns exactly the bits that were set, and leaves the word zero.
- A write changes only its own page, and marks it just if both stages refuse the write. Nothing else
  changes the guest's memory, and only a copy changes the destination.
- A round's count is the number of copies that it made. Rounds go on while the count of remaining
  pages is above `--pause-at`, up to `--max-rounds`.
- The final copy sends just the pages that are dirty or waiting. A last check counts the pages that
  still differ, and finds the earliest write that they hold.
- Unless it panics or runs out of memory, a run exits with 0 just if nothing escaped, no page
  differs and its report was written.
- A replay takes the turns that it's given, and stops at the first escape and nowhere else. It
  blames the latest write, and says `ok` just if nothing escaped.
- An action, a write or the copy of a waiting page does the same to a page in a guest of any size as
  in a replay, and nothing to pages that it isn't aimed at. A write goes by the stage 1 entry of its
  own address (src/same_rules.stet).

That a step is never interrupted rests on Stet, and on the `atomic` block around joined actions
(src/one_step.stet). That nothing is written once the guest is paused is checked on every write.

### What's only tested
- Whole runs are tested in two ways. Simulated runs of the default plan check the bitmap and both
  stages at every step, and runs of generated plans are compared with a plain version. That covers
  building the guest that the options ask for, taking each step on every word, choosing the pages to
  protect and copy, counting those that remain, and letting the writers run in between.
- Three links between a search and a whole run are tested: that a replay goes through a plan's steps
  and rounds as a run does, that one address stands for many, and that a dirty page stands for a
  preloaded one.
- Tests check that each action does what the table above says, and that runs fail under just the
  plans that a search does. They try every plan that takes each action once.
- Tests check what a run with no writers sends, that a seed repeats its run, and which of the
  shortest orders a search picks and how long it takes.
- The proofs take "dirty" and "waiting" from the same functions that the code uses to read a bitmap.
  Those are tested against a plain set.
- Reading the options, a plan and an order is only tested. So are a report's words and numbers apart
  from `ok`, the reason that it gives for an escape, the other exit codes and the limit on memory.
- A test runs each of the examples in this file.
