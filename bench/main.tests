import system { FakeLog, FakeStdout }

// Each of these happens to get one false positive, in a round that expects a fraction of one.
test "a false positive that's only bad luck isn't a broken promise" {
  capacity = each(9, 14, 15, 44_500)
  code = with Console = FakeStdout.new(), Log = FakeLog.new() { run(capacity) }
  expect code == 0
}
