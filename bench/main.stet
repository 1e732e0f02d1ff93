// Builds, saves and loads a table of made-up words, checks every answer, and prints the times.
// Its argument is the number of words, which is a million by default.
import random
import stress { Entry }

const consonants = "bdfghjklmnprstvz"
const vowels = "aeio"

// Spells a number with one syllable for each digit in base 64, so no two numbers share a word.
fn made_up_word(number: Size) -> Text {
  var word = "", left = number
  loop {
    word.add("{Char(consonants[left % 16])}{Char(vowels[left / 16 % 4])}")
    left /= 64
    if left == 0 { return word }
  }
}

fn timed<T: Owned, E>(name: Str, work: fn() -> T fails E) -> T fails E {
  start = Clock.monotonic()
  outcome = work()
  Console.print("{name}: {(Clock.monotonic() - start).ms()} ms")
  outcome
}

fn main() -> u8 {
  count = (Env.args().first() else "1000000").to_int() else 0
  if count < 1 {
    Log.line("usage: bench [NUMBER_OF_WORDS]")
    return 2
  }

  // Each word also gets a random ending, since words of one length would flatter the hash.
  var rng = random.new(1)
  words = List.filled_by(count, n => "{made_up_word(n)}{"ulu".repeat(3).first_bytes(rng.below(9))}")
  entries = words.map(word => Entry { word, pattern: u8(rng.below(8)) })

  built = timed("build", () => stress.build(entries))
  saved = timed("save", () => built.save())
  toy = timed("load", () => stress.load(saved))
  wrong = timed(
    "look up every word",
    () => entries.count(entry => toy.lookup(entry.word) != entry.pattern),
  )
  repeated = entries + [entries[0]]
  rebuilt = timed("build with a repeated word", () => stress.build(repeated))

  Console.print("words: {count}")
  Console.print("wrong answers: {wrong}")
  Console.print("bytes: {saved.size}")
  Console.print("bits a word: {(8.0 * F64(saved.size) / F64(count)).to_fixed(2)}")
  if wrong == 0 and rebuilt.save() == saved { 0 } else { 1 }
}
