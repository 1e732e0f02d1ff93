# Notes

## Open questions
- What should a table that ignores capitals do with "Polish" and "polish", if their patterns differ? The ticket doesn't say. No table can give both their own pattern (rule 1) and the same answer (rule 10), so the build fails with a conflict, and the maker has to drop one.

## Rules that must always hold
1. Every word that I supplied gets its own pattern back, and is never called unknown, with any number of check bits.
2. A table that I save and load again has the same check bits, treats capitals in the same way, and gives the same answers.
3. If I give a word two different patterns, or no seed works, I get an error and never a table. Check bits change neither whether that happens nor the error.
4. A damaged table is refused, and no bytes can crash the loader.
5. A lookup reads three cells, and asking whether a word is known reads six at most. Neither allocates or crashes, even for a word that I didn't supply.
6. A million words build in seconds, and take no more than four bits each, plus four thirds of a bit for each check bit.
7. A table that an earlier release saved still loads, and gives the same answers. Unless I ask to ignore capitals, my table is saved byte for byte as it was before I could, and with no check bits, as it was before there were any. A release from before check bits, or before ignoring capitals, refuses a table that uses them as an unknown version.
8. A table built to my budget never exceeds it, and has as many check bits as fit.
9. Each check bit about halves the unknown words that get a pattern.
10. In a table that ignores capitals, changing the case of any of a word's letters A to Z never changes its answer, also after saving and loading. Everything else is matched exactly.

## Other rules
- If several words have conflicting patterns, the error names the first entry that contradicts an earlier one, with the capitals that it was written with.
- If capitals are ignored, entries that differ only in them are one word. With the same pattern they're repeats, and take no room.
- A table that's loaded and saved again keeps its format. Only building it again moves it to a newer one.
- Running out of seeds is reported whatever the budget, as a conflict is. A negative budget is just one that's too small.
- A saved table whose header has an impossible number of check bits is refused as the wrong size.
