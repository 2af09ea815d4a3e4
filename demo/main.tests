import system { FakeLog, FakeStdout }

test "new bearings nearly double what's left of the pump's life" {
  var stdout = FakeStdout.new()
  code = with Console = edit stdout, Log = FakeLog.new() { main() }
  expect code == 0

  lives = stdout.out.utf8_lossy()
    .lines()
    .filter_map(line => { Text(try line.strip_prefix("  expected life ahead: ")) })

  expect lives == ["9.0 years", "6.9 years", "5.0 years", "9.3 years"]
}
