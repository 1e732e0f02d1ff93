# stress
Gives a talking toy the stress pattern of every word it knows, in about 3.6 or 3.7 bits a word, without storing the words.

Add the package to your project with `stet add PATH/TO/THIS/FOLDER toy/stress`, and then:

    import toy/stress { Entry }

    fn main() {
      // At the factory. A pattern is a number from 0 to 7, and you choose what each one means.
      entries = [Entry { word: "rabbit", pattern: 1 }, Entry { word: "banana", pattern: 4 }]
      saved = stress.build(entries).save()

      // In the toy. Only ask about words that were supplied: any other gets an arbitrary pattern.
      toy = stress.load(saved)
      Console.print("{toy.lookup("banana")}")  // This prints 4.
    }

**An unknown word gets an arbitrary pattern, and not an error.** The table has no words to compare it with, so the answer looks just like a real one. Words are matched byte for byte, so "Banana" is unknown here. Settle case and Unicode form before you build, and in the same way before you look up.

| Call | What it does |
|-|-|
| `build(entries, max_seeds = 64)` | Makes a `Table`. It fails with `:conflict` if a word has two different patterns, and with `:out_of_seeds` if no seed works. It takes up to 25 billion entries. Repeating an entry, or reordering them, gives the same table. |
| `Table.lookup(word)` | Returns the word's pattern, from one hash and three cell reads. |
| `Table.save()` | Returns the table as bytes, which are the same on every machine. saving.stet describes them. |
| `load(saved)` | Copies a table out of those bytes. It fails with `:not_a_table`, `:unknown_version`, `:wrong_size` or `:bad_checksum`. |

The demo is a toy that hums the words that you give it:

    stet build demo/main.stet -o tmp/demo
    tmp/demo banana kangaroo

## How it works
Each word hashes (hashing.stet) to three cells of three bits, whose XOR is its pattern (edges.stet). `build` hashes the words on all cores (buckets.stet), sets aside the repeats (repeats.stet), peels the hypergraph that the words make, and fills the cells in reverse order (peel.stet). If peeling stalls, it tries the next seed. At every size that was measured, the first seed worked over 75% of the time for random words, and at a million words about 97%. Short words that follow a pattern, such as serial numbers, can do worse, but even the worst list that was tried worked with over half of the seeds.

The number of words decides the layout (construction.stet):
- Below 400,000, there are 1.23 cells for each word, and 32 more for the sake of tiny vocabularies.
- From there up, the words are split among eight lanes, which are peeled at the same time. That takes fewer cells: 1.19 for each word, at a million.

`load` still reads the tables that the first release saved, in format 1, and they give the same answers. New tables are in format 2 or 3, which the first release refuses with `:unknown_version`.

These are for a million made-up words of 3 to 14 letters, on a shared machine with four cores, whose times vary by up to a factor of two:

| | |
|-|-|
| Building | About 11 ms, or 15 ms if one word in twenty is repeated. On one core, about 40 ms |
| Memory while building | About 21 MB, besides the entries |
| The saved table | 446,350 bytes, or 3.57 bits a word |
| Saving, or loading | Under 0.1 ms |
| A lookup | About 7 ns, or 20 ns in a shuffled order, where the word has to come from memory |

Eight words build in about a microsecond. To time your own machine, on ten vocabularies:

    stet build bench/main.stet -o tmp/bench
    tmp/bench 1000000 10

The hash (one multiplication for a word of 1 to 16 bytes, and XXH64 for any other) and the checksum (CRC-32) aren't cryptographic. Two words that were crafted to collide can make `build` fail with `:out_of_seeds`, however many seeds it has, and someone who edits a table can correct its checksum.

## What's proved
Building, for any list of up to 25 billion entries:
- `build` always ends, and never panics. A longer list is its one panic.
- Every word that was supplied gets its own pattern back.
- It fails with `:conflict` exactly when some word has two patterns. The error names the first entry that contradicts an earlier one, and both patterns.
- Otherwise it returns a table, unless every seed was unlucky. A seed is only unlucky if some of the words, as it hashes them, can't be peeled: each of their cells is shared with another of them, or 65,536 share one cell. Repeats can't cause that.
- From 1,000 different words up, the saved table takes at most four bits for each, with its header and checksum. A smaller one may take 36 bytes more. Repeats take no room.

Saving, loading and looking up:
- A table that's saved and loaded again is the same table, and gives the same answers.
- `load` refuses a saved table that has any one byte changed, is cut short, or has bytes added to its end.
- A lookup makes exactly three reads of the table, one for each cell.
- No bytes can crash `load`, and no word can crash `lookup`. The compiler also checks that `lookup` never allocates, though that doesn't cover JavaScript.

The claims are on `build`, `lookup` and `load`, and in proved.stet. The lemmas are in proofs/.

### Where the proofs stop
- They don't say that unlucky seeds are rare. Whether a seed is unlucky is defined by the package's own hash and layout, so a poor change to either would leave the proofs true. And by calculation, the 64-bit hash makes nearly every seed unlucky beyond about ten billion different words.
- They don't say what a saved table's bytes mean. If `build`, `save`, `load` and `lookup` all changed together, only the tests would notice.
- They say nothing about time, and assume that memory doesn't run out.
- They assume the claims of Stet's libraries, and that work on several cores has the result of a plain loop.

## What's checked on every build
`build` tries every entry's hash on the finished table before it returns, and would panic sooner than return a wrong table. That check is proved to pass, and stays as a last defense.

## What's only tested
- That most seeds work, from 10 words to 400,000.
- That old tables keep their answers. The tests have a saved table in each of formats 1, 2 and 3, and a plain reader of each format. The one in format 3 is small, so they also compare a table of 400,000 words with a digest of the second release's.
- That the table is the same whatever the order of the entries, their repeats, or the number of cores (test/cores.sh).
- The speed, and the figures above. A million words go through building, saving and loading (test/million.sh).
- That damage to several bytes is refused. About one in four billion randomly damaged tables would pass the checksum.

The tests also compare construction with plain versions, and take `build` through each outcome with 400,000 words. slow/importer.sh, which you have to run by hand, checks that a program that imports the package can rely on its claims.
