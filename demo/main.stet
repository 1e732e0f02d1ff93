// A toy that hums the rhythm of each word on its command line.
import stress { Entry }

// The package only knows the patterns as 0 to 7. This is what they mean to this toy.
const rhythms: List<Text> = [
  "DUM", "DUM-da", "da-DUM", "DUM-da-da", "da-DUM-da", "da-da-DUM", "da-DUM-da-da", "da-da-DUM-da",
]

// This runs at the factory, which has the dictionary.
fn make_table() -> List<u8> {
  stress.build([
    Entry { word: "bear", pattern: 0 },
    Entry { word: "rabbit", pattern: 1 },
    Entry { word: "giraffe", pattern: 2 },
    Entry { word: "elephant", pattern: 3 },
    Entry { word: "banana", pattern: 4 },
    Entry { word: "kangaroo", pattern: 5 },
    Entry { word: "rhinoceros", pattern: 6 },
    Entry { word: "armadillo", pattern: 7 },
  ]).save()
}

fn main() {
  // The toy gets only these bytes, and none of the words.
  saved = make_table()
  toy = stress.load(saved)

  for word in Env.args() { Console.print("{word}: {rhythms[toy.lookup(word)]}") }
  Console.print(
    "The table is {saved.size} bytes. A word that isn't in it gets an arbitrary rhythm."
  )
}
