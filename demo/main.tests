import system { FakeLog, FakeStdout }

test "the track holds its yaw and roll over the top, and the shoulder is clamped" {
  var stdout = FakeStdout.new()
  code = with Console = edit stdout, Log = FakeLog.new() { main() }
  expect code == 0
  expect stdout.out.utf8_lossy().lines() == [
    "       recorded (xyz) |  one at a time (zyx) |     as a track (zyx)",
    "  -42.8   62.7   49.8 |   30.0   70.0   10.0 |   30.0   70.0   10.0",
    "  -62.9   67.9   66.4 |   30.0   80.0   10.0 |   30.0   80.0   10.0",
    "  -90.0   70.0   90.0 |    0.0   90.0  -20.0 |   30.0   90.0   10.0  gimbal lock",
    " -117.1   67.9  113.6 | -150.0   80.0 -170.0 |   30.0  100.0   10.0",
    " -137.2   62.7  130.2 | -150.0   70.0 -170.0 |   30.0  110.0   10.0",
    "",
    "           pose (zyx) |        clamped (zyx)",
    "   20.0   10.0    5.0 |   20.0   10.0    5.0  untouched",
    "  100.0    0.0    5.0 |   60.0    0.0    5.0  cone",
    "   50.0   50.0   90.0 |   43.1   46.8   64.4  cone, max twist",
  ]
}
