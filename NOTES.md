# Notes

## Rules that must always hold
1. Every word that I supplied gets its own pattern back, and is never called unknown, with any number of check bits.
2. A table that I save has the same check bits, treats capitals in the same way, and gives the same answers when this release or any later one loads it. A release that doesn't know its format refuses it as an unknown version, and a new option changes no byte of a table that doesn't use it.
3. If I give a word two different patterns, or no seed works, I get an error and never a table. It's the same error whatever the check bits or the budget.
4. A damaged table is refused, and no bytes can crash the loader.
5. A lookup reads three cells, and asking whether a word is known reads six at most. Neither allocates or crashes, even for a word that I didn't supply.
6. A million words build in seconds, and take no more than four bits each, plus four thirds of a bit for each check bit.
7. A table built to my budget never exceeds it, and has as many check bits as fit.
8. Each check bit about halves the unknown words that get a pattern.
9. In a table that ignores capitals, changing the case of any of a word's letters A to Z never changes its answer. Everything else is matched exactly.

## Other rules
- When capitals are ignored, a conflict spells its word as the later of the two entries does.
- A table that's loaded and saved again keeps its format. Only building it again moves it to a newer one.
- A negative budget is just one that's too small.
- A saved table whose header has an impossible number of check bits is refused as the wrong size.
