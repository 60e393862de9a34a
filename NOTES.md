# Notes

## Rules that must always hold
1. Harvesting a word of the dirty bitmap returns exactly the bits that were set, and leaves the word
   zero.
2. By default, a page's bit is cleared and the page is re-protected in both stages as one step, so
   a write lands either before the harvest or after the protection.
3. By default, every page written after its last copy is dirty or waiting to be copied.
4. By default, the destination's memory equals the guest's at the end.
5. In any order of steps, a run that breaks rule 3 or 4 is never called a success, and the write
   that it names really escaped.
6. Nothing is written once the guest is paused.
7. If `--search` calls a plan safe, no run of that plan lets a write escape, whatever its options
   and seed.
8. A search or a replay always begins with a dirty page, whatever `--preloaded` says. An order that
   `--search` prints really lets that write escape, under an ordinary run's rules, and no shorter
   order lets any write escape from that page.
9. A flawed plan never gets `ok` without the warning, and a safe one is never warned of.
10. With no writers, a run sends all of the pages that the destination lacked at the start, and no
    others. A plan that copies a page before it clears its bit may send it more than once.

## Other rules
### Runs
- A page that isn't preloaded starts out dirty and writable, so round 1 sends it. There's always a
  round 1, even if every page is preloaded.
- A writer's virtual pages lead to random pages, so writers may share a page or have aliases of it.
- A write is one turn, along with its trap and its mark in the bitmap. So is the copy of one page,
  and so is scanning a word, even if it's clean.
- A write between clearing and re-protection doesn't escape if its page is still waiting, since the
  copy carries it. So `harvest,protect2,protect1,copy` is safe, though it isn't one step.
- A pause that the limit on rounds forces isn't a failure, though the report mentions it.

### Replays and searches
- A `copy` is a turn even if the page isn't waiting.
- A write belongs to the round of the latest step, or else to round 1.
- Of the shortest orders that let a write escape, `--search` prints the first alphabetically. It
  takes a few seconds at most on a plan of 10,000 steps.

### Reports
- If any pages are preloaded, a run's report begins with them, even if the run fails.
- Rounds, turns and writes are numbered from 1. Pages, virtual pages and writers are numbered from
  0. Counts of pages and writes have commas, but these numbers don't.
- "First escape" goes by when a write escaped, not by its number. If a `clear` wiped a page's bit,
  it names that page's latest write, and of several such pages it takes the lowest.
- "Lost for good" names the latest write to a page that differs at the end. Of several such pages,
  it takes the one whose write came first, which may be earlier than the first escape.
- The last line of a replay that fails gives only the turns that were taken.

### Wrong options
- An empty ORDER, one with any character but `s` and `w`, or `--turns` along with `--search` is a
  wrong option, and the message names `--turns`.
- A search or a replay refuses a wrong option even if that option wouldn't affect it.
