# Reviews

## 2027-01-07, of 82ae44c
**No bug found.**

### What I tried
All of this went through callers that aren't committed.
- **Sizes.** From 0 to 300 million words, including both sides of 1,000, of 400,000 and of four sizes where a lane's window doubles. No answer was wrong, no build needed more than five seeds, and the largest took 10 s.
- **Words that follow a pattern.** Eighteen kinds, such as serial numbers, shared stems, palindromes, Cyrillic and Chinese, at 500 to 450,000 words. With 8 check bits, 357 to 437 of 100,000 near misses got through, where 391 are expected.
- **Capitals and odd text.** Each ASCII character but the newline at each place in words of 1 to 70 bytes, with and without ignoring capitals. Also the empty word, the Kelvin sign, a 100 MB word in two spellings, six million repeats of one word, and a conflict after a million entries.
- **Budgets.** The exact size for each number of check bits and one byte less, at 0 to 1,000 words, and the smallest and largest Int. Shuffled, repeated and recapitalized entries gave the same bytes.
- **Damage.** About 3,000 erased, cut, extended or scrambled tables were all refused. Of 4,000 forged headers with correct checksums, none crashed `load`, `lookup` or `find`.
- **Earlier releases** (de92a47, 3c651a7 and 58c4948). Their tables with no check bits give the same answers today, and the last two save the same bytes as today. All three refuse formats 6 to 9 as an unknown version.
- **As a user.** The demo, with empty and invalid arguments, and README's example in a program of its own, through `stet release` and `stet prove deps`.
- **The proofs.** `stet prove` fails if `save` is made to panic on large tables, or `load` to refuse them.

### For the owner to decide
README.md names each of these gaps, so none is a bug. But each could hurt a user.
1. **One pair like "Polish" and "polish" stops a build that ignores capitals.** With patterns 1 and 2, it fails with `"polish" was given both pattern 1 and pattern 2`. A real dictionary is likely to have several such pairs, and each build names only the first, in just one of its spellings. This is NOTES.md's open question.
2. **A shouted word with an accent isn't known.** With "café" as pattern 1 and capitals ignored, "Café" gets 1. But "CAFÉ" is unknown with 16 check bits, and with none it gets 0, with no warning. So does "café" with a combining accent. The ticket asks for this limit.
3. **Two crafted words can stop any build, and the error names neither.** With the 17-byte pair in stress.tests added to a million words, a build that doesn't ignore capitals fails after 6 s with `no table was found with max_seeds = 64`. If only one of the pair is supplied, `find` gives the other its pattern, even with 16 check bits. This matters only if strangers can add words.
4. **A table that's edited on purpose loads.** I changed one cell of the table for "rabbit" (1) and "banana" (4), and corrected its checksum. It loaded, and gave 0 for "banana". This matters only if a toy takes tables from a source that isn't trusted.

I couldn't try the gap at ten billion words, which don't fit in this machine's memory.

## 2027-01-07, of 306b48c
**No bug found.** This review looked where the one above didn't.

### What I tried
All of this went through callers that aren't committed.
- **Other kinds of build.** JavaScript, Wasm, `--dev`, `--min` and `--no-avx512` gave the same saved bytes and answers as the usual build, for 104 tables of 0 to 400,000 words, with and without check bits and capitals. Valgrind reported nothing.
- **A table inside the program.** One that's built or loaded in a `const` is the same as one made at run time. Such a table answered correctly from freestanding C, and words of 0 to 200 bytes beside an unreadable page crashed nothing.
- **Several callers at once.** Builds from tasks, from a parallel loop, from eight Python threads and after a fork all gave the same bytes as a build alone. So did builds after 74 others had been stopped by a limit on processor time. Threads that shared a table got the right answers.
- **Words that people wrote.** 780,000 words and names from source code, and 2.3 million with "un" and "ing" added. No answer was wrong. With 7 check bits, plurals, swapped letters and stray punctuation got through within 5% of the expected rate. A separate reader in Python agreed with `find` on formats 2 to 9.
- **A search for unlucky lists.** About 96,000 lists of 10 to 900,000 words that differ only in a few places. All built, none needed more than nine seeds, and none let through too many near misses. Of 410 more lists, each tried with 400 seeds, the worst worked with 66% of them.
- **An update that stops halfway.** About 26,000 splices of an old table and a new one were all refused. So was every pair of flipped bits in four small tables.
- **"As fast as today."** At a million words, building and asking take the same time as in 58c4948 (with 0 and 8 check bits) and 3c651a7 (with none), within this machine's noise, and the tables are the same.
- **An importer's checks.** slow/importer.sh passes, and so does a release with `claim never allocates` on a caller of `lookup` and `find`, as README.md suggests.

### For the owner to decide
- Gaps 1 and 2 above still stand. You settled 3 and 4 in the ticket for check bits (869e04c): "crafted words and forged tables stay documented limits."
- **A toy with a microcontroller can't run this package.** Stet has no target for one, or for any 32-bit processor (`stet doc LOW-LEVEL`), and README.md doesn't say so. Such a toy would need a reader of its own for the saved table.

I didn't run it on any processor but x86-64. A build for 64-bit ARM fails on this machine, whose toolchain lacks that runtime.
