# Notes

## Open questions
- SPEC.md doesn't say what the eight stress patterns are. Here they're the numbers 0 to 7, and the toy's makers choose what each means.
- SPEC.md makes two different patterns for a word an error, and is silent on the same pattern twice. Here that's accepted, and counts as one word.
- SPEC.md doesn't say whether the dictionary can be trusted. Here it is: two crafted words of 17 bytes can make every seed fail, and the error doesn't name them (stress.tests has a pair). If strangers can add words, long ones need another hash, and so a new format.

## Rules that must always hold
1. Every word that I supplied gets its own pattern back.
2. A table that I save and load again gives the same answers.
3. If I give a word two different patterns, or no seed works, I get an error and never a table.
4. A damaged table is refused, and no bytes can crash the loader.
5. A lookup reads three cells, and never allocates or crashes, even for a word that I didn't supply.
6. A million words build in seconds, and take no more than four bits each.
7. A table that an earlier release saved still loads, and gives the same answers.

## Other rules
- If several words have conflicting patterns, the error names the first entry that contradicts an earlier one.
- A table that's loaded and saved again keeps its format. Only building it again moves it to a newer one.
