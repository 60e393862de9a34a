# Reviews

## 2027-01-07, at 435e9d9
No bug found.

### Tried
- 5,000 random plans, of which 1,388 were safe. Each one's `--search`, and a random `--turns`,
  matched a separate model byte for byte. In that model, no safe plan lost a write from a preloaded
  page or one with three addresses, and three addresses alone never gave a shorter race.
- 20,000 runs of those plans, around the edges of a bitmap word, with none, some or all of the pages
  preloaded. No safe plan failed, and the warning, exit code, counts and forced pause were
  consistent.
- Negative, empty, huge, repeated and oddly written options, and text that isn't UTF-8.
- A guest of 64 GiB (8 s, 2.3 GB), a million writers, a million addresses for one page, and a search
  of 24,000 steps.
- Low memory limits, signals during a run, a closed output, and one seed 40 times under load.

### For the owner to decide
Both come from gaps that README.md or NOTES.md names, and look deliberate.

1. **With no writers, a plan that copies before it clears sends a page more than once.** The ticket
   says that such a run "sends the pages that the destination lacks, and no others". With
   `--writers 0 --preloaded 1000`, the destination lacks 24 pages. `--plan read,copy` sends 744 in
   all, and `--plan read,copy,harvest+protect1+protect2,copy` sends 48, though it does clear its
   bits. No preloaded page is sent, and the counts are what those designs would cost. Is that what
   the rule means?
2. **`--search` and `--turns` can't show a race from a preloaded start.** With
   `--plan read,clear+protect1+protect2,copy --preloaded 1024`, a run loses a write in round 1, which
   takes three turns (`sws`). With the same options, `--turns sws` says `ok`, with the warning, and
   `--search` gives `ssssws`, in round 2. The verdict on the plan is right, and the ticket asks that
   both ignore the option, but a user may think that round 1 is safe. Should they follow it?

## 2027-01-07, at 7e2d4de
No bug found. This review looked where the one above didn't, and its two questions still stand.

### Tried
- 12,000 whole runs against a separate model, which shared only the seed's random numbers. They had
  random plans, up to 2,500 pages and 300 writers, preloaded pages, and seeds across 64 bits. Every
  report and exit code matched byte for byte. 3,007 of them failed, with each of the three reasons
  and both `FAILED` lines, and 6,234 got the warning.
- The 5,481 of those with `--preloaded 0`, and a search and a replay of each, against a build of
  324f51f, from before that option. Every report was the same.
- Long runs: write rates up to a million, 5 million rounds, and 200 million writes. Time grew in
  step with the work, and more writes took no more memory.
- A report cut short by a limit on file size, or sent to a read-only file, which both exit with 3.
  A reader that waits 80 s, a nonblocking pipe, and a run that's suspended for 70 s or held to one
  core all got the whole report. A signal during the report never looked like a verdict.
- Eight runs, searches and replays, each at 57 memory limits from 16 to 128 MB. Each gave its usual
  report, or 102 and none.
- README.md's rule that a guest of 8,192 pages or more is paused by the limit on rounds, at 4,400
  sizes. Plans with tabs, line breaks, capitals, or stray or missing separators.

### Noticed, and not bugs
README.md's figures for time and memory hold for the default writers, and a busy guest costs more.
- `--pages 1048576` takes 0.7 s and 150 MB. With `--writers 64 --working-set 16384 --write-rate 1000`,
  it makes 208 million writes in 124 s, and prints nothing until the end.
- Each address takes about 45 bytes, and each writer counts for about 5 KB of the limit, which is
  more than it uses. `--writers 30000 --working-set 1` peaks at 40 MB, but exits with 102 under
  `STET_MEMORY=128M`.
