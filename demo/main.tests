import system { FakeLog, FakeStdout }

test "the catalogue spots the duplicate and the symmetric molecule" {
  var stdout = FakeStdout.new()
  code = with Console = edit stdout, Log = FakeLog.new() { main() }
  expect code == 0
  expect stdout.out.utf8_lossy().lines() == [
    "ethanol is new, and its atoms' orbits are [0, 1, 2]",
    "ethanal is new, and its atoms' orbits are [0, 1, 2]",
    "ether is new, and its atoms' orbits are [0, 1, 0]",
    "  a symmetry moves 0 to 2, 2 to 0",
    "alcohol is the same as ethanol",
  ]
}
