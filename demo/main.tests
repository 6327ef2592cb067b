import system { FakeStdout }

test "the scan gets in once the put ahead of it has finished" {
  var stdout = FakeStdout.new()
  code = with Console = edit stdout { main() }
  expect code == 0
  expect stdout.out.utf8_lossy().lines() == [
    "Append can't be registered: payload has no upper limit",
    "#1 admitted: Put will finish within 8.2ms",
    "#2 admitted: MultiGet will finish within 13.3ms",
    "#3 rejected: Scan would finish in 54.3ms, past the bound of 50ms."
      + " It may take 41ms, and max_rows contributes most, with 40ms",
    "#1 finished, which leaves 5.1ms queued",
    "#3 admitted: Scan will finish within 46.1ms",
    "#4 rejected: Put would finish in 54.3ms, past the bound of 50ms."
      + " It may take 8.2ms, and payload contributes most, with 8ms",
  ]
}
