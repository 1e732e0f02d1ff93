import system { FakeEnv, FakeLog, FakeStdout }

test "the toy hums the words that it knows" {
  var stdout = FakeStdout.new()
  env = FakeEnv { arguments: ["banana", "kangaroo"] }
  code = with Console = edit stdout, Log = FakeLog.new(), Env = env { main() }
  expect code == 0
  expect stdout.out.utf8_lossy().lines() == [
    "banana: da-DUM-da",
    "kangaroo: da-da-DUM",
    "The table is 38 bytes. A word that isn't in it gets an arbitrary rhythm.",
  ]
}
