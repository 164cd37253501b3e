import system { FakeLog, FakeStdout }

test "the report shows all three methods" {
  var stdout = FakeStdout.new()
  code = with Console = edit stdout, Log = FakeLog.new() { main() }
  expect code == 0

  answers = stdout.out.utf8_lossy().lines().filter_map(line => line.cut_text("? ").1).join("\n")
  expect answers == """
    no (certain, by the extremes)
    no (certain, by an inequality)
    yes (an estimate, from the fitted curve)
    yes (certain, by an inequality)
    """
}
