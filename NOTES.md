# Notes

## Open questions about the spec
None.

## Rules that must always hold
1. Harvesting a word of the dirty bitmap returns exactly the bits that were set, and leaves the word
   zero.
2. By default, a page's bit is cleared and the page is re-protected in both stages as one step, so
   a write lands either before the harvest or after the protection.
3. By default, every page written after its last copy is dirty or waiting to be copied.
4. By default, the destination's memory equals the guest's at the end.
5. In any order of steps, a run that breaks rule 3 or 4 is never called a success, and the write
   that it names really escaped.
6. Nothing is written once the guest is paused.
7. If `--search` calls a plan safe, no run of that plan lets a write escape, whatever its options
   and seed.
8. An order that `--search` prints really lets that write escape, under an ordinary run's rules, and
   no shorter order lets any escape.
9. A flawed plan never gets `ok` without the warning, and a safe one is never warned of.
10. With no writers, a run sends the pages that the destination lacks, and no others.

## Other rules
- With `--preloaded N`, the destination begins with pages 0 to N-1. They start out clean, and
  protected in both stages, or their first write would break rule 3. N is at most `--pages`.
- Every other page starts out dirty and writable, so round 1 sends it. There's always a round 1.
- Round 1 also sends a preloaded page that's written before the round reads its bit.
- If N is above 0, a run's report begins with the pages that were preloaded, even if it fails.
- Rule 10 is about what the destination lacks at the start. A plan such as `read,copy`, which leaves
  the bits set, sends those pages again in each round.
- A trap, its mark in the bitmap and the write itself are one step. So is the copy of one page.
- Scanning a word is one turn, even if it's clean, and so is copying a page.
- A write between clearing and re-protection doesn't escape if its page is still waiting, since the
  copy carries it. So `harvest,protect2,protect1,copy` is safe, though it isn't one step.
- A writer's virtual pages lead to random pages, so writers may share a page or have aliases of it.
- Rounds and writes are numbered from 1. Pages, virtual pages and writers are numbered from 0.
- "First escape" goes by when a write escaped, not by its number. If one `clear` wipes several
  pages, it names the latest write to the lowest. So "lost for good" may name an earlier write.
- "Lost for good" names the latest write to a page that differs at the end. Of several such pages,
  it takes the one whose write came first.
- A plan must begin with `harvest` or `read`, and have a `copy`. It may repeat an action.
- A pause that the limit on rounds forces isn't a failure, though the report mentions it.
- In a replay, rounds never end, and a `copy` is a turn even if the page isn't waiting.
- A replayed write belongs to the round of the latest step, or else to round 1.
- A replay stops at the first escape, and its last line gives only the turns that were taken. If a
  `clear` wiped the bit, it names the page's latest write.
- Counts of writes have commas. Numbers of turns and rounds don't.
- Of the shortest orders that let a write escape, `--search` prints the first alphabetically. It
  takes a few seconds at most on a plan of 10,000 steps.
- A search or a replay checks the other options as usual, but only `--plan` affects it. Its page
  is never a preloaded one, so rule 8's orders all begin with a dirty page.
- An empty ORDER, one with any character but `s` and `w`, or `--turns` along with `--search` is a
  wrong option, and the message names `--turns`.
