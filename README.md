# stress
Gives a talking toy the stress pattern of every word it knows, in about 3.6 or 3.7 bits a word, without storing the words. With a few bits more, it can also tell most of the words that it doesn't know.

Add the package to your project with `stet add PATH/TO/THIS/FOLDER toy/stress`, and then:

    import toy/stress { Entry }

    fn main() {
      // At the factory. A pattern is a number from 0 to 7, and you choose what each one means.
      entries = [Entry { word: "rabbit", pattern: 1 }, Entry { word: "banana", pattern: 4 }]
      saved = stress.build(entries, check_bits: 8, ignore_capitals: true).save()

      // In the toy. About one unknown word in 256 gets an arbitrary pattern, and the rest get none.
      toy = stress.load(saved)
      usual_pattern: stress.Pattern = 1
      Console.print("{toy.find("Banana") else usual_pattern}")  // This prints 4.
      Console.print("{toy.find("rabbits") else usual_pattern}")  // This falls back, and prints 1.
    }

**"Unknown" is certain, but a pattern isn't.** The table has no words to compare with, so an unknown word can get an arbitrary pattern, which looks just like a real one. `lookup` gives one to every unknown word. With k check bits, `find` gives one to about 1 in 2^k, and so to all of them if there are none.

**Only the letters A to Z can have their capitals ignored.** Words are matched byte for byte, unless you build with `ignore_capitals: true`. Then "banana", "Banana" and "BANANA" are one word, both in the dictionary and in the toy, since the saved table remembers the choice. Everything else is still matched exactly, so "É" isn't "é". Settle the case of other letters, and Unicode form, before you build, and in the same way before you look up.

Such a table can't tell "Polish" from "polish", or "US" from "us". If the dictionary gives them different patterns, the build fails with `:conflict`, and you have to choose one.

| Call | What it does |
|-|-|
| `build(entries, max_seeds = 64, check_bits = 0, ignore_capitals = false)` | Makes a `Table`, with 0 to 16 check bits. It fails with `:conflict` if a word has two different patterns, and with `:out_of_seeds` if no seed works. It takes up to 25 billion entries. Repeating an entry, or reordering them, gives the same table. |
| `build_within(entries, budget, max_seeds = 64, ignore_capitals = false)` | Makes the table with the most check bits that can be saved in `budget` bytes. It fails as `build` does, or else with `OverBudget { budget, needed }` if even a table with none is too large. It takes two builds' time. |
| `Table.lookup(word)` | Returns the word's pattern, from one hash and three cell reads. |
| `Table.find(word)` | Returns the same pattern, or none if the word is certainly unknown, from one hash and at most six reads. |
| `Table.check_bits()` | Returns how many check bits the table has. |
| `Table.ignores_capitals()` | Returns whether it was built to ignore capitals. Tables that earlier releases saved don't. |
| `Table.save()` | Returns the table as bytes, which are the same on every machine. saving.stet describes them. |
| `load(saved)` | Copies a table out of those bytes. It fails with `:not_a_table`, `:unknown_version`, `:wrong_size` or `:bad_checksum`. |

The type `CheckBits` only holds 0 to 16, so any other number doesn't compile, or panics. For a number from outside, use `CheckBits.of(n)`, which returns none if it's out of range.

The demo is a toy that hums the words that you give it, with or without capitals, and falls back on a rule of thumb for those that it doesn't know:

    stet build demo/main.stet -o tmp/demo
    tmp/demo Banana KANGAROO rabbits

## How it works
Each word hashes (hashing.stet) to three cells of three bits, whose XOR is its pattern (edges.stet). `build` hashes the words on all cores (buckets.stet), sets aside the repeats (repeats.stet), peels the hypergraph that the words make, and fills the cells in reverse order (peel.stet). If peeling stalls, it tries the next seed. At every size that was measured, the first seed worked over 75% of the time for random words, and at a million words about 97%. Short words that follow a pattern, such as serial numbers, can do worse, but even the worst list that was tried worked with over half of the seeds.

The number of words decides the layout (construction.stet):
- Below 400,000, there are 1.23 cells for each word, and 32 more for the sake of tiny vocabularies.
- From there up, the words are split among eight lanes, which are peeled at the same time. That takes fewer cells: 1.19 for each word, at a million.

With k check bits, each cell has a check cell of k bits (checks.stet), and a word's three XOR to a fingerprint of its hash. They're filled from the same peeling. An unknown word's three only match its fingerprint by chance.

A table that ignores capitals puts A to Z in lower case as it hashes a word, without allocating. It's the same size as a table of the words in lower case.

`load` still reads the tables that the first release saved, in format 1, and they give the same answers. New tables with no check bits are in format 2 or 3, which the first release refuses with `:unknown_version`. Those with check bits are in format 4 or 5, and those that ignore capitals, with or without check bits, are in formats 6 to 9. A release from before either feature refuses its formats in the same way.

These are for a million made-up words of 3 to 14 letters and no check bits, on a shared machine with four cores, whose times vary by up to a factor of two:

| | |
|-|-|
| Building | About 11 ms, or 15 ms if one word in twenty is repeated. On one core, about 40 ms |
| Memory while building | About 21 MB, besides the entries |
| The saved table | 446,350 bytes, or 3.57 bits a word |
| Saving, or loading | Under 0.1 ms |
| A lookup | About 7 ns, or 20 ns in a shuffled order, where the word has to come from memory |

Eight words build in about a microsecond.

These are for a million such words with check bits. They were measured on a slower day, so compare their times with the first row's. The unknown words were ten million known ones in capitals.

| Check bits | Saved bytes | Bits a word | Unknown words let through | Building | `find`, known word | `find`, unknown word |
|-:|-:|-:|-:|-:|-:|-:|
| 0 | 446,350 | 3.57 | 100% | 16 ms | 43 ns | 13 ns |
| 1 | 595,130 | 4.76 | 50.0% | 31 ms | 78 ns | 31 ns |
| 2 | 743,906 | 5.95 | 25.0% | 33 ms | 85 ns | 24 ns |
| 4 | 1,041,458 | 8.33 | 6.25% | 32 ms | 87 ns | 24 ns |
| 8 | 1,636,562 | 13.09 | 0.391% | 33 ms | 104 ns | 23 ns |
| 12 | 2,231,666 | 17.85 | 0.0240% | 34 ms | 106 ns | 31 ns |
| 16 | 2,826,770 | 22.61 | 0.0016% | 35 ms | 110 ns | 33 ns |

The known words were shuffled, so each had to come from memory, and the unknown ones weren't. In the same runs, `lookup` took about 45 ns on the known words with any number of check bits, and saving or loading took under 1 ms.

With no check bits or with 8, ignoring capitals added up to 15% to the time to build a million words, and up to about 11 ns to a `lookup` or a `find`.

To time your own machine, on ten vocabularies with 8 check bits, and then ignoring capitals too:

    stet build bench/main.stet -o tmp/bench
    tmp/bench 1000000 10 8
    tmp/bench 1000000 10 8 ignore-capitals

The hash (one multiplication for a word of 1 to 16 bytes, and XXH64 for any other) and the checksum (CRC-32) aren't cryptographic. Two words that were crafted to collide can make `build` fail with `:out_of_seeds`, however many seeds it has, and someone who edits a table can correct its checksum.

## What's proved
These hold whether or not capitals are ignored. When they're ignored, entries that differ only in the case of A to Z count as one word. Any other difference makes two words.

Building, for any list of up to 25 billion entries:
- `build` and `build_within` always end, and never panic. A longer list is their one panic.
- Every word that was supplied gets its own pattern back, from both `lookup` and `find`, with any number of check bits.
- The table says that it ignores capitals exactly when you asked for that.
- `build` fails with `:conflict` exactly when some word has two patterns. The error names the first entry that contradicts an earlier one, and both patterns.
- With no conflict, `build` returns a table, or fails with `:out_of_seeds` if every seed was unlucky. A seed is unlucky if it leaves a group of words in which none has a cell to itself, or puts 65,536 words on one cell. Repeats can't cause that.
- Check bits change neither whether a build succeeds nor its error.
- From 1,000 different words up, the saved table takes at most four bits for each, plus four thirds of a bit for each check bit, with its header and checksum. A smaller one may take 36 bytes more, plus 12 for each check bit. Repeats take no room.
- A table built to a budget never exceeds it, and has as many check bits as fit. It's the same table that `build` makes with that many.
- `build_within` fails with `build`'s error if there is one. Otherwise it only fails if no table fits, and then its error gives the budget and the size with no check bits.

Saving, loading and looking up:
- A table that's saved and loaded again is the same table, and gives the same answers.
- If a table says that it ignores capitals, changing the case of any of a word's letters A to Z never changes what `lookup` or `find` gives, also after saving and loading.
- `load` refuses a saved table that has any one byte changed, is cut short, or has bytes added to its end.
- A lookup makes exactly three reads of the table, one for each cell.
- `find` makes six at most. Any pattern that it gives is the lookup's, and with no check bits it always gives one.
- No bytes can crash `load`, and no word can crash `lookup` or `find`.
- `lookup` and `find` never allocate. The compiler checks that as it builds this package, but not for JavaScript, or for a program that imports it. To check your own native build, put `claim never allocates` on your function that calls them.

The claims are on `build`, `build_within`, `lookup`, `find` and `load`, and in proved.stet. The lemmas are in proofs/.

### Where the proofs stop
- They don't say that unlucky seeds are rare. Whether a seed is unlucky is defined by the package's own hash and layout, so a poor change to either would leave the proofs true. Two crafted words can already make every seed unlucky. And by calculation, the 64-bit hash makes nearly every seed unlucky beyond about ten billion different words.
- They don't say that `find` ever turns an unknown word away, even one such as "É" for "é".
- They don't say what a saved table's bytes mean. If `build`, `save`, `load` and `lookup` all changed together, only the tests would notice.
- They say nothing about time, and assume that memory doesn't run out.
- They assume the claims of Stet's libraries, and that work on several cores has the result of a plain loop.

## What's checked on every build
`build` tries every entry's hash on the finished table, with its check cells, before it returns, and would panic sooner than return a wrong table. That check is proved to pass, and stays as a last defense.

## What's only tested
- That most seeds work, from 10 words to 400,000.
- That each check bit about halves the unknown words that get through. The tests try near misses with 1 to 16 check bits on tables of 0 to 400,000 words, and with 1, 8 and 16 on a million.
- That a table that ignores capitals still turns away words that differ in something else, such as "É" for "é", or "{" for "[".
- That old tables keep their answers, and that a table that doesn't ignore capitals is saved as it was before. The tests have a saved table in each of formats 1 to 9, and a plain reader of formats 1 to 5, with which 6 to 9 are compared in turn. They also compare tables of up to 400,000 words, with and without check bits, with digests of those that earlier releases built.
- That a table that ignores capitals has a version from 6 to 9, which earlier releases don't know.
- That the table is the same whatever the order of the entries, their repeats, or the number of cores (test/cores.sh).
- The speed, and the figures above. A million words go through building, saving and loading (test/million.sh).
- That damage to several bytes is refused. About one in four billion randomly damaged tables would pass the checksum.

The tests also compare construction with plain versions, and take `build` through each outcome with 400,000 words. slow/importer.sh, which you have to run by hand, checks that a program that imports the package can rely on its claims.
