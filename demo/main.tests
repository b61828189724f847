import system { FakeStdout }

test "the demo finds the outage and the recovery, and nothing else" {
  var stdout = FakeStdout.new()
  with Console = edit stdout { _ = main() }
  expect stdout.out.utf8_lossy().lines().filter(line => line.contains("cut")) == [
    "after 5035: cut at 5004: dropped 5004 requests at 2.0%, kept 31 at 54.8%",
    "after 7050: cut at 7004: dropped 2000 requests at 61.1%, kept 46 at 19.6%",
  ]
}
