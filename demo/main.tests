import system { FakeLog, FakeStdout }

test "the sand lines up, and the snag shows once for each sensor" {
  var stdout = FakeStdout.new()
  code = with Console = edit stdout, Log = FakeLog.new() { main() }
  expect code == 0
  output = stdout.out.utf8_lossy()
  expect output.contains("""
    2998.7       120.00          2.55          2.00
    2998.6        30.00          2.25         40.00
    2998.5        30.00          2.25         40.00
    2998.4        30.00          2.25         40.00
    2998.3        30.00          2.25         40.00
    2998.2       120.00          2.55          2.00
    2998.1       120.00          2.55          2.00*
    2998.0       120.00          2.55             -
    """)

  expect output.count("0*") == 2 and output.count("5*") == 1
}
