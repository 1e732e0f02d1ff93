#!/bin/sh
# A program that imports the package can rely on its claims. It proves them again for itself, and
# infers less than the package's own proof does, so a lemma can pass here and fail there.
set -e

package=$PWD
folder=$(mktemp -d)
trap 'rm -r "$folder"' EXIT
cd "$folder"
stet new . tool empty
stet add "$package" toy/stress
rm -f src/main.tests

cat > src/main.stet <<'END'
must only panic explicitly

import toy/stress { Entry, Table }

pub fn table_for(entries: [Entry]) -> Table {
  claim if succeeds {
    every entry in entries { result.lookup(entry.word) == entry.pattern }
  }

  claim (fails :conflict(_)) == not stress.agree(entries)
  claim if fails :conflict(conflict) { stress.is_first_conflict(entries, conflict) }
  claim if fails :out_of_seeds(_) { stress.is_unlucky(entries, 0) }
  claim if succeeds { stress.is_compact(result.save().size, stress.word_count(entries)) }

  // A contradiction is never settled silently in favor of one side.
  claim if any a in entries {
    any b in entries { a.word == b.word and a.pattern != b.pattern }
  } {
    fails
  }

  stress.build(entries)
}

pub fn table_within(entries: [Entry], budget: Int) -> Table {
  claim if succeeds { result.save().size <= budget }
  claim if succeeds {
    every entry in entries { result.find(entry.word) == entry.pattern }
  }

  stress.build_within(entries, budget)
}

pub fn caseless_table_for(entries: [Entry]) -> Table {
  claim if succeeds {
    result.ignores_capitals() and every entry in entries { result.find(entry.word) == entry.pattern }
  }

  claim (fails :conflict(_)) == not stress.agree_with(entries, true)
  claim if fails :conflict(conflict) { stress.is_first_conflict_with(entries, conflict, true) }
  claim if fails :out_of_seeds(_) { stress.is_unlucky_with(entries, 0, true) }
  claim if succeeds {
    stress.is_compact_with(result.save().size, stress.word_count_with(entries, true), 3)
  }

  stress.build(entries, check_bits: 3, ignore_capitals: true)
}

fn main() {
  toy = table_for([Entry { word: "banana", pattern: 4 }])
  Console.print("{toy.lookup("banana")}")
  Console.print("{table_within([], 100).check_bits()}")
  Console.print("{caseless_table_for([]).ignores_capitals()}")
}
END

stet prove
