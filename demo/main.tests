import system { FakeStdout }

test "the naive generator is too easy in every trait but the rate, and the faithful one in none" {
  var stdout = FakeStdout.new()
  with Console = edit stdout { main() }
  (naive, faithful) = stdout.out.utf8_lossy().cut_text("A faithful one")
  expect naive.count("too easy") == 6 and naive.contains("rate           realistic")
  expect faithful?.count(" realistic") == 7
  expect naive.contains("requests for the top 10 keys are 100.00% of generated, 28.07% of real")
}
