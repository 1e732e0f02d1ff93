# Reviews

## 2027-01-07, of 82ae44c
**No bug found.**

### What I tried
All of this went through callers that aren't committed.
- **Sizes.** From 0 to 300 million words, including both sides of 1,000, of 400,000 and of four sizes where a lane's window doubles. No answer was wrong, no build needed more than five seeds, and the largest took 10 s.
- **Words that follow a pattern.** Eighteen kinds, such as serial numbers, shared stems, palindromes, Cyrillic and Chinese, at 500 to 450,000 words. With 8 check bits, 357 to 437 of 100,000 near misses got through, where 391 are expected.
- **Capitals and odd text.** Each ASCII character but the newline at each place in words of 1 to 70 bytes, with and without ignoring capitals. Also the empty word, the Kelvin sign, a 100 MB word in two spellings, six million repeats of one word, and a conflict after a million entries.
- **Budgets.** The exact size for each number of check bits and one byte less, at 0 to 1,000 words, and the smallest and largest Int. Shuffled, repeated and recapitalized entries gave the same bytes.
- **Damage.** About 3,000 erased, cut, extended or scrambled tables were all refused. Of 4,000 forged headers with correct checksums, none crashed `load`, `lookup` or `find`.
- **Earlier releases** (de92a47, 3c651a7 and 58c4948). Their tables with no check bits give the same answers today, and the last two save the same bytes as today. All three refuse formats 6 to 9 as an unknown version.
- **As a user.** The demo, with empty and invalid arguments, and README's example in a program of its own, through `stet release` and `stet prove deps`.
- **The proofs.** `stet prove` fails if `save` is made to panic on large tables, or `load` to refuse them.

### For the owner to decide
README.md names each of these gaps, so none is a bug. But each could hurt a user.
1. **One pair like "Polish" and "polish" stops a build that ignores capitals.** With patterns 1 and 2, it fails with `"polish" was given both pattern 1 and pattern 2`. A real dictionary is likely to have several such pairs, and each build names only the first, in just one of its spellings. This is NOTES.md's open question.
2. **A shouted word with an accent isn't known.** With "café" as pattern 1 and capitals ignored, "Café" gets 1. But "CAFÉ" is unknown with 16 check bits, and with none it gets 0, with no warning. So does "café" with a combining accent. The ticket asks for this limit.
3. **Two crafted words can stop any build, and the error names neither.** With the 17-byte pair in stress.tests added to a million words, a build that doesn't ignore capitals fails after 6 s with `no table was found with max_seeds = 64`. If only one of the pair is supplied, `find` gives the other its pattern, even with 16 check bits. This matters only if strangers can add words.
4. **A table that's edited on purpose loads.** I changed one cell of the table for "rabbit" (1) and "banana" (4), and corrected its checksum. It loaded, and gave 0 for "banana". This matters only if a toy takes tables from a source that isn't trusted.

I couldn't try the gap at ten billion words, which don't fit in this machine's memory.
