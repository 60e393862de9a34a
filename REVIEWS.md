# Reviews

## 2027-01-07, at 435e9d9
No bug found.

### Tried
- 5,000 random plans, of which 1,388 were safe. Each one's `--search`, and a random `--turns`,
  matched a separate model byte for byte. In that model, no safe plan lost a write from a preloaded
  page or one with three addresses, and three addresses alone never gave a shorter race.
- 20,000 runs of those plans, around the edges of a bitmap word, with none, some or all of the pages
  preloaded. No safe plan failed, and the warning, exit code, counts and forced pause were
  consistent.
- Negative, empty, huge, repeated and oddly written options, and text that isn't UTF-8.
- A guest of 64 GiB (8 s, 2.3 GB), a million writers, a million addresses for one page, and a search
  of 24,000 steps.
- Low memory limits, signals during a run, a closed output, and one seed 40 times under load.

### For the owner to decide
Both come from gaps that README.md or NOTES.md names, and look deliberate.

1. **With no writers, a plan that copies before it clears sends a page more than once.** The ticket
   says that such a run "sends the pages that the destination lacks, and no others". With
   `--writers 0 --preloaded 1000`, the destination lacks 24 pages. `--plan read,copy` sends 744 in
   all, and `--plan read,copy,harvest+protect1+protect2,copy` sends 48, though it does clear its
   bits. No preloaded page is sent, and the counts are what those designs would cost. Is that what
   the rule means?
2. **`--search` and `--turns` can't show a race from a preloaded start.** With
   `--plan read,clear+protect1+protect2,copy --preloaded 1024`, a run loses a write in round 1, which
   takes three turns (`sws`). With the same options, `--turns sws` says `ok`, with the warning, and
   `--search` gives `ssssws`, in round 2. The verdict on the plan is right, and the ticket asks that
   both ignore the option, but a user may think that round 1 is safe. Should they follow it?
