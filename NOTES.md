# Notes

## Open questions about the spec
- **What does each stage do on a write?** The spec asks for protection in both stages, but if a
  write needed both permissions, then either one would do. Here stage 1 caches the permission that
  stage 2 gave it, as a shadow table or a TLB does, so both matter.
- **How does a run go wrong?** Under the spec's rules it can't. So the user may describe another
  order of steps, and the spec's order is the default.
- **Is a write between clearing and re-protection always an escape?** Not here. If its page is still
  waiting, the copy carries it. So `harvest,protect2,protect1,copy` passes, though it isn't one step.
- **How few is "few", and what if the guest never gets there?** The number is an option. So is a
  limit on rounds, after which the guest is paused anyway and the report says so.
- **Should scanning a clean word take as long as copying a page?** Here each is one turn, and the
  writers run after both. So a guest of 32 MiB or more doesn't settle under the default options,
  though its writers touch at most 256 pages. If a scan took less time, large guests would settle
  as real ones do, but the writers would have fewer chances to hit a window between two steps.
- **Should `ok` say anything about the plan?** Here it's only about one run, and some options hide a
  flaw from every seed (README.md has examples). The command could also search every order of turns
  on one page, as src/search.tests does, and warn of a plan that can lose a write.
- **Should a plan describe the trap handler too?** Here it only describes the migration. So a
  handler that marks a page and opens it in separate steps can't be tried. Nor can a `clear` of just
  the bits that were read.

## Rules that must always hold
1. Harvesting a word of the dirty bitmap returns exactly the bits that were set, and leaves the word
   zero.
2. By default, a page's bit is cleared and the page is re-protected in both stages as one step, so
   a write lands either before the harvest or after the protection.
3. By default, every page written after its last copy is dirty or waiting to be copied.
4. By default, the destination's memory equals the guest's at the end.
5. In any order of steps, a run that breaks rule 3 or 4 is never called a success, and the write
   that it names really escaped.
6. Nothing is written once the guest is paused.

## Other rules
- Every page starts out dirty and writable, so round 1 sends them all. There's always a round 1.
- A trap, its mark in the bitmap and the write itself are one step. So is the copy of one page.
- A writer's virtual pages lead to random pages, so writers may share a page or have aliases of it.
- Rounds and writes are numbered from 1. Pages, virtual pages and writers are numbered from 0.
- "First escape" goes by when a write escaped, not by its number. If one `clear` wipes several
  pages, it names the latest write to the lowest. So "lost for good" may name an earlier write.
- "Lost for good" names the latest write to a page that differs at the end. Of several such pages,
  it takes the one whose write came first.
- A plan must begin with `harvest` or `read`, and have a `copy`. It may repeat an action.
- A pause that the limit on rounds forces isn't a failure.
