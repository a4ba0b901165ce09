import system { FakeLog, FakeStdout }

test "the demo finds the sag and the outage" {
  var stdout = FakeStdout.new()
  code = with Console = edit stdout, Log = FakeLog.new() { main() }
  expect code == 0
  expect stdout.out.utf8_lossy().trim_end() == """
    0.000 to 0.020 s: partial gap
    0.200 s: weak cycle of 138 V
    0.220 s: weak cycle of 138 V
    0.240 s: weak cycle of 138 V
    0.515 s: signal lost
    0.480 to 0.720 s: stopped gap
    0.980 to 1.000 s: partial gap
    36 cycles, 3 weak
    49.97 Hz, varying by 0.34%
    voltage leads current by 30.0 degrees
    1332 W
    """
}
