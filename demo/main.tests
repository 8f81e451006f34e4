import system { FakeLog, FakeStdout }

test "no open connection is flagged, and nearly all others are" {
  var stdout = FakeStdout.new()
  code = with Console = edit stdout, Log = FakeLog.new() { main() }
  expect code == 0
  expect stdout.out.utf8_lossy().lines() == [
    "10000 connections opened, and are tracked in 13248 bytes",
    "Packets on open connections: 0 of 10000 flagged",
    "Packets on unknown connections: 9918 of 10000 flagged",
    "Some have closed, and 6000 are left",
    "Packets on open connections: 0 of 6000 flagged",
    "Packets on closed connections: 3986 of 4000 flagged",
  ]
}
