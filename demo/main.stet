// A toy that hums the rhythm of each word on its command line.
import stress { Entry, Pattern }

// The package only knows the patterns as 0 to 7. This is what they mean to this toy.
const rhythms: List<Text> = [
  "DUM", "DUM-da", "da-DUM", "DUM-da-da", "da-DUM-da", "da-da-DUM", "da-DUM-da-da", "da-da-DUM-da",
]

// The room that this toy has for its table. What the patterns don't need goes to check bits.
const free_bytes = 100

// This runs at the factory, which has the dictionary.
fn make_table() -> List<u8> {
  entries = [
    Entry { word: "bear", pattern: 0 },
    Entry { word: "rabbit", pattern: 1 },
    Entry { word: "giraffe", pattern: 2 },
    Entry { word: "elephant", pattern: 3 },
    Entry { word: "banana", pattern: 4 },
    Entry { word: "kangaroo", pattern: 5 },
    Entry { word: "rhinoceros", pattern: 6 },
    Entry { word: "armadillo", pattern: 7 },
  ]
  stress.build_within(entries, free_bytes, ignore_capitals: true).save()
}

// Guesses the syllables from the length, and stresses the first, as most English words do.
fn rule_of_thumb(word: Str) -> Pattern {
  if word.size <= 4 { 0 } else if word.size <= 7 { 1 } else { 3 }
}

fn main() {
  // The toy gets only these bytes, and none of the words.
  saved = make_table()
  toy = stress.load(saved)

  for word in Env.args() {
    // "Unknown" is certain, but a pattern isn't, since a few unknown words get one too.
    if toy.find(word) is some(pattern) {
      Console.print("{word}: {rhythms[pattern]}")
    } else {
      Console.print("{word}: {rhythms[rule_of_thumb(word)]} (a guess)")
    }
  }

  Console.print("The table is {saved.size} bytes, with {toy.check_bits()} check bits.")
  Console.print("About 1 in {1 << toy.check_bits()} unknown words still gets an arbitrary rhythm.")
}
