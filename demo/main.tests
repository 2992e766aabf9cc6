import system { FakeLog, FakeStdout }

test "the demo gets a size, settles a refusal and ends a conflict" {
  var stdout = FakeStdout.new()
  code = with Console = edit stdout, Log = FakeLog.new() { main() }
  expect code == 0
  expect stdout.out.utf8_lossy().lines() == [
    `{0, 1, 2}: 1,450,000 bytes`,
    `{0, 3}: measure {3} first`,
    `{0, 3}: 595,000 bytes`,
    `these builds conflict: {} is 400,000 bytes, {0} is 520,000 bytes, {3} is 475,000 bytes, `
      + `{0, 3} is 580,000 bytes`,
    `{0, 3} is a suspect, and as a joint interaction it costs -15000 bytes`,
    `{0, 1, 2, 3}: 1,510,000 bytes`,
  ]
}
