# Notes

## Open questions
None.

## Rules that must always hold
1. Every word that I supplied gets its own pattern back, and is never called unknown, with any number of check bits.
2. A table that I save and load again has the same check bits, and gives the same answers.
3. If I give a word two different patterns, or no seed works, I get an error and never a table. Check bits change neither whether that happens nor the error.
4. A damaged table is refused, and no bytes can crash the loader.
5. A lookup reads three cells, and asking whether a word is known reads six at most. Neither allocates or crashes, even for a word that I didn't supply.
6. A million words build in seconds, and take no more than four bits each, plus four thirds of a bit for each check bit.
7. A table that an earlier release saved still loads, and gives the same answers. A table with no check bits is saved just as it was before there were any, and earlier releases refuse any other as an unknown version.
8. A table built to my budget never exceeds it, and has as many check bits as fit.
9. Each check bit about halves the unknown words that get a pattern.

## Other rules
- If several words have conflicting patterns, the error names the first entry that contradicts an earlier one.
- A table that's loaded and saved again keeps its format. Only building it again moves it to a newer one.
- Running out of seeds is reported whatever the budget, as a conflict is. A negative budget is just one that's too small.
- A saved table whose header has an impossible number of check bits is refused as the wrong size.
