import system { FakeLog, FakeStdout }

test "the demo follows the reports as weeks pass and a store closes and reopens" {
  var stdout = FakeStdout.new()
  code = with Console = edit stdout, Log = FakeLog.new() { main() }
  expect code == 0
  expect stdout.out.utf8_lossy() == """
    After four weeks: 10 filled, 4 missing, 6 exempt
      store: Hull, York; week: W3, W4 (4 missing)
    A new week: 10 filled, 9 missing, 6 exempt
      store: Hull, York; week: W3, W4, W5 (6 missing)
      store: Bath, Derby, Leeds; week: W5 (3 missing)
    Hull closes: 9 filled, 6 missing, 5 exempt
      store: all but York; week: W5 (3 missing)
      store: York; week: W3, W4, W5 (3 missing)
      set aside: Hull W2 = 950
    Hull reopens. Before the new week:
      Bath: 3 of 3
      Derby: 3 of 3
      Hull: 1 of 3
      Leeds: 3 of 3
      York: 0 of 2

    """
}
