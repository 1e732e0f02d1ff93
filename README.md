# stress
This Stet package tells a talking toy how to stress its words. You give it a dictionary in which each word has one of eight stress patterns, and it makes a table that gives each word's pattern back. The table stores none of the words, so a large one takes only about 3.6 or 3.7 bits a word. With a few bits more, called check bits, it can also tell most of the words that it doesn't know.

## Building a table and asking it
Add the package to your project with `stet add PATH/TO/THIS/FOLDER toy/stress`. Then put this in src/main.stet, and run it with `stet run`:

    import toy/stress { Entry }

    fn main() {
      // At the factory. A pattern is a number from 0 to 7, and you choose what each one means.
      entries = [Entry { word: "rabbit", pattern: 1 }, Entry { word: "banana", pattern: 4 }]
      saved = stress.build(entries, check_bits: 8, ignore_capitals: true).save()

      // In the toy. About one unknown word in 256 gets an arbitrary pattern, and the rest get none.
      toy = stress.load(saved)
      usual_pattern: stress.Pattern = 1
      Console.print("{toy.find("Banana") else usual_pattern}")  // This prints 4.
      Console.print("{toy.find("rabbits") else usual_pattern}")  // This falls back, and prints 1.
    }

| Call | What it does |
|-|-|
| `build(entries, max_seeds = 64, check_bits = 0, ignore_capitals = false)` | It makes a `Table` with 0 to 16 check bits, from up to 25 billion entries. It fails with `:conflict` if a word has two different patterns, and with `:out_of_seeds` if none of the seeds that it tries for its hash works. Repeating an entry, or reordering them, gives the same table. |
| `build_within(entries, budget, max_seeds = 64, ignore_capitals = false)` | It makes the table with the most check bits that can be saved in `budget` bytes, which takes two builds' time. It fails as `build` does, or else with `OverBudget { budget, needed }` if even a table with none is too large. |
| `Table.lookup(word)` | It returns the word's pattern, from one hash and three reads of the table. |
| `Table.find(word)` | It returns the same pattern, or none if the word is certainly unknown, from one hash and at most six reads. |
| `Table.check_bits()` | It returns how many check bits the table has. |
| `Table.ignores_capitals()` | It returns whether the table was built to ignore capitals. |
| `Table.save()` | It returns the table as bytes, which are the same on every machine. |
| `load(saved)` | It copies a table out of those bytes. It fails with `:not_a_table`, `:unknown_version`, `:wrong_size` or `:bad_checksum`. |

The type `CheckBits` only holds 0 to 16, so any other number doesn't compile, or panics. For a number from outside, use `CheckBits.of(n)`, which returns none if it's out of range.

The demo is a toy that hums the words that you give it, with or without capitals, and falls back on a rule of thumb for those that it doesn't know. Run it from this folder:

    stet build demo/main.stet -o tmp/demo
    tmp/demo Banana KANGAROO rabbits

## Warnings and limits
**"Unknown" is certain, but a pattern isn't.** The table has no words to compare with, so an unknown word can get an arbitrary pattern, which looks just like a real one. `lookup` gives one to every unknown word. With k check bits, `find` gives one to about 1 in 2^k, and so to all of them if there are none.

**Only the letters A to Z can have their capitals ignored.** Words are matched byte for byte, unless you build with `ignore_capitals: true`. Then "banana", "Banana" and "BANANA" are one word, both in the dictionary and in the toy, since the saved table remembers the choice. Everything else is still matched exactly, so "É" isn't "é". Settle the case of other letters, and Unicode form, before you build, and in the same way before you look up.

Such a table can't tell "Polish" from "polish", or "US" from "us". If the dictionary gives them different patterns, the build fails with `:conflict`, and you have to choose one.

**The dictionary and the table have to come from someone you trust.** The hash (one multiplication for a word of 1 to 16 bytes, and XXH64 for any other) and the checksum (CRC-32) aren't cryptographic. Two words that were crafted to collide can make `build` fail with `:out_of_seeds`, however many seeds it has, and someone who edits a table can correct its checksum.

**Stet has no target for a microcontroller or a 32-bit processor.** A toy that has one can't run this package, so it needs its own reader of the saved table. The top of saving.stet describes the format, and points to the files that define the hash and pack the cells. tests/plain.tests has a plain reader to follow, and tests/tables/ has saved tables to try yours on, whose answers are in tests/pinned.tests.

**An older release of the package may refuse a newer table.** A saved table has a version from 1 to 9, and `load` reads them all. `build` makes version 2 or 3, or 4 or 5 if the table has check bits. A table that ignores capitals has a version from 6 to 9. A release from before a version was added refuses it with `:unknown_version`.

## Size and speed
These figures are for a million made-up words of 3 to 14 letters. They were all measured together, on a shared machine with four cores, whose times vary from day to day by up to a factor of two. Each time is the median of three runs of ten vocabularies.

| Check bits | Capitals | Saved bytes | Bits a word | Unknown words let through | Building | `lookup` | `find`, known word | `find`, unknown word |
|-:|-|-:|-:|-:|-:|-:|-:|-:|
| 0 | matched | 446,350 | 3.57 | 100% | 15 ms | 37 ns | 31 ns | 12 ns |
| 1 | matched | 595,130 | 4.76 | 50.0% | 32 ms | 35 ns | 54 ns | 33 ns |
| 2 | matched | 743,906 | 5.95 | 25.0% | 32 ms | 35 ns | 55 ns | 30 ns |
| 4 | matched | 1,041,458 | 8.33 | 6.25% | 33 ms | 38 ns | 64 ns | 23 ns |
| 8 | matched | 1,636,562 | 13.09 | 0.391% | 33 ms | 40 ns | 78 ns | 27 ns |
| 12 | matched | 2,231,666 | 17.85 | 0.0240% | 32 ms | 35 ns | 78 ns | 29 ns |
| 16 | matched | 2,826,770 | 22.61 | 0.0016% | 33 ms | 33 ns | 81 ns | 32 ns |
| 0 | ignored | 446,350 | 3.57 | 100% | 19 ms | 43 ns | 46 ns | 19 ns |
| 8 | ignored | 1,636,562 | 13.09 | 0.390% | 35 ms | 43 ns | 78 ns | 33 ns |

The known words were asked in a shuffled order, so each had to come from memory, while the unknown ones were read in order. Those were ten million known words in capitals, with "!" added if capitals were ignored.

Saving or loading took under 1 ms in every row. The first row's build took 18 ms if one word in twenty was repeated, and 36 ms on one core. It needed about 21 MB of memory besides the entries. Eight words built in about 2 microseconds.

These commands time your own machine, on ten vocabularies with 8 check bits, and then ignoring capitals too:

    stet build bench/main.stet -o tmp/bench
    tmp/bench 1000000 10 8
    tmp/bench 1000000 10 8 ignore-capitals

## How it works
Each word hashes (hashing.stet) to three cells of three bits, whose XOR is its pattern (edges.stet). `build` hashes the words on all cores (buckets.stet), sets aside the repeats (repeats.stet), peels the hypergraph that the words make, and fills the cells in reverse order (peel.stet). If peeling stalls, it tries the next seed. At every size that was measured, the first seed worked over 75% of the time for random words, and at a million words about 97%. Short words that follow a pattern, such as serial numbers, can do worse, but even the worst list that was tried worked with over half of the seeds.

The number of words decides the layout (construction.stet):
- Below 400,000, there are 1.23 cells for each word, and 32 more for the sake of tiny vocabularies.
- From there up, the words are split among eight lanes, which are peeled at the same time. That takes fewer cells: 1.19 for each word, at a million.

With k check bits, each cell has a check cell of k bits (checks.stet), and a word's three XOR to a fingerprint of its hash. They're filled from the same peeling. An unknown word's three only match its fingerprint by chance.

A table that ignores capitals puts A to Z in lower case as it hashes a word, without allocating. It's the same size as a table of the words in lower case.

## What's proved
These hold whether or not capitals are ignored. When they're ignored, entries that differ only in the case of A to Z count as one word. Any other difference makes two words.

These are about building, from any list of up to 25 billion entries:
- `build` and `build_within` always end, and never panic. A longer list is their one panic.
- Every word that was supplied gets its own pattern back, from both `lookup` and `find`, with any number of check bits.
- The table says that it ignores capitals exactly when you asked for that.
- `build` fails with `:conflict` exactly when some word has two patterns. The error names the first entry that contradicts an earlier one, and both patterns.
- With no conflict, `build` returns a table, or fails with `:out_of_seeds` if every seed was unlucky. A seed is unlucky if it leaves a group of words in which none has a cell to itself, or puts 65,536 words on one cell. Repeats can't cause that.
- Check bits change neither whether a build succeeds nor its error.
- From 1,000 different words up, the saved table takes at most four bits for each, plus four thirds of a bit for each check bit, with its header and checksum. A smaller one may take 36 bytes more, plus 12 for each check bit. Repeats take no room.
- A table built to a budget never exceeds it, and has as many check bits as fit. It's the same table that `build` makes with that many.
- `build_within` fails with `build`'s error if there is one. Otherwise it only fails if no table fits, and then its error gives the budget and the size with no check bits.

These are about saving, loading and looking up:
- A table that's saved and loaded again is the same table, and gives the same answers.
- If a table says that it ignores capitals, changing the case of any of a word's letters A to Z never changes what `lookup` or `find` gives, also after saving and loading.
- `load` refuses a saved table that has any one byte changed, is cut short, or has bytes added to its end.
- A lookup makes exactly three reads of the table, one for each cell.
- `find` makes six at most. Any pattern that it gives is the lookup's, and with no check bits it always gives one.
- No bytes can crash `load`, and no word can crash `lookup` or `find`.
- `lookup` and `find` never allocate. The compiler checks that as it builds this package, but not for JavaScript, or for a program that imports it. To check your own native build, put `claim never allocates` on your function that calls them.

The claims are on `build`, `build_within`, `lookup`, `find` and `load`, and in proved.stet. terms.stet defines the terms that they use, and the lemmas are in proofs/.

### Where the proofs stop
- They don't say that unlucky seeds are rare. Whether a seed is unlucky is defined by the package's own hash and layout, so a poor change to either would leave the proofs true. Two crafted words can already make every seed unlucky. And by calculation, the 64-bit hash makes nearly every seed unlucky beyond about ten billion different words.
- They don't say that `find` ever turns an unknown word away, even one such as "É" for "é".
- They don't say what a saved table's bytes mean. If `build`, `save`, `load` and `lookup` all changed together, only the tests would notice.
- They say nothing about time, and assume that memory doesn't run out.
- They assume the claims of Stet's libraries, and that work on several cores has the result of a plain loop.

## What's checked on every build
`build` tries every entry's hash on the finished table, with its check cells, before it returns, and would panic sooner than return a wrong table. That check is proved to pass, and stays as a last defense.

## What's only tested
- Most seeds work, from 10 words to 400,000.
- Each check bit about halves the unknown words that get through. The tests try near misses with 1 to 16 check bits on tables of 0 to 400,000 words, and with 1, 8 and 16 on a million.
- A table that ignores capitals still turns away words that differ in something else, such as "É" for "é", or "{" for "[".
- Saved tables keep their answers, and builds keep their bytes, from one release to the next. tests/pinned.tests has a saved table of each version from 1 to 9, and digests of tables of up to 400,000 words, with and without check bits. tests/plain.tests has a plain reader of versions 1 to 5, with which 6 to 9 are compared in turn.
- A table that ignores capitals has a version from 6 to 9.
- The table is the same whatever the order of the entries, their repeats, or the number of cores (test/cores.sh).
- A million words build in seconds, and go through saving and loading (test/million.sh). The times above were only measured.
- Damage to several bytes is refused. About one in four billion randomly damaged tables would pass the checksum.

The tests also compare construction with plain versions, and take `build` through each outcome with 400,000 words. slow/importer.sh, which you have to run by hand, checks that a program that imports the package can rely on its claims.
