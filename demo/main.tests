import system { FakeLog, FakeStdout }

test "the demo finds each phrase once" {
  var stdout = FakeStdout.new()
  code = with Console = edit stdout, Log = FakeLog.new() { main() }
  expect code == 0
  expect stdout.out.utf8_lossy().lines() == [
    "4..18, 0 errors: harbour master",
    "37..52, 2 errors: harb0ur [m>r][+n]aster",
    "67..80, 1 error: Harbo[-u]r master",
    "3..11, 2 errors: [w>W]arrant[y>v]",
    "Free Software Foundation at 4..28: Free Software Foundation",
    "Free Software at 30..42: Free Sof[-t]ware",
    "please mind [+er] the [gap>cap] between",
    "alarm after reading 6",
    "7 7 31 [-404] 9",
  ]
}
