import system { FakeLog, FakeStdout }

test "the demo shows a reversal, a cliff and a cheaper split" {
  var stdout = FakeStdout.new()
  code = with Console = edit stdout, Log = FakeLog.new() { main() }
  expect code == 0
  expect stdout.out.utf8_lossy().lines().first_items(13).join("\n") == """
    Broken: never decreases with posters
      3 violations at posters 25, colors 1 to 4
      worst is off by 600: f(24, 4) = 10000, then f(25, 4) = 9400
    Broken: changes by at most 1000 per 1 of posters
      3 violations at posters 41, colors 1 to 4
      worst is off by 1460: f(40, 4) = 14800, then f(41, 4) = 17260
    Broken: gives no gain from splitting posters
      60 violations at posters 41 to 60, colors 1 to 4
      worst is off by 1700: f(50, 1) = 13750, against 2 of f(25, 1) = 6025
    Corrected: 6 results, the furthest f(24, 4) from 10000 to 9400

    To remove the reversals without charging anyone more:
      posters 23, colors 1: 6150 becomes 6025
    """
}
