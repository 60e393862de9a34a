# Notes

## Open questions about the spec
- **What does each stage do on a write?** The spec asks for protection in both stages, but if a
  write needed both permissions, then either one would do. Here stage 1 caches the permission that
  stage 2 gave it, as a shadow table or a TLB does, so both matter.
- **How does a run go wrong?** Under the spec's rules it can't. So the user may describe another
  order of steps, and the spec's order is the default.
- **How few is "few", and what if the guest never gets there?** The number is an option. So is a
  limit on rounds, after which the guest is paused anyway and the report says so.

## Rules that must always hold
1. Harvesting a word of the dirty bitmap returns exactly the bits that were set, and leaves the word
   zero.
2. By default, a page's bit is cleared and the page is re-protected in both stages as one step, so
   a write lands either before the harvest or after the protection.
3. By default, every page written after its last copy is dirty or waiting to be copied.
4. By default, the destination's memory equals the guest's at the end.
5. In any order of steps, a run that breaks rule 3 or 4 is never called a success, and the write
   that it names really escaped.
6. Nothing is written once the guest is paused.
