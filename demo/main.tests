import system { FakeLog, FakeStdout }

test "the demo accounts for all of its water" {
  var stdout = FakeStdout.new()
  code = with Console = edit stdout, Log = FakeLog.new() { main() }
  expect code == 0
  expect stdout.out.utf8_lossy().lines() == [
    "At first: [95, 40, 100, 70, 25, 55], 385 in all",
    "Rain adds 10 to each, and 15 spills: [100, 50, 100, 80, 35, 65], 430 in all",
    "The last three use 30 each, and a truck brings 15: [100, 50, 100, 50, 20, 35], 355 in all",
    "The first two are drained: [0, 0, 100, 50, 20, 35], 205 in all",
    "Refused, as adding 9223372036854775807 to 100 would overflow: [0, 0, 100, 50, 20, 35], 205 in all",
  ]
}
