import system { FakeLog, FakeStdout }

const expected = """
  Lines 1 to 8 (90 words)
    1 to 4: The garden beds need fresh soil before we plant the tomatoes.
    5 to 8: The hose leaks at the tap, so a new tap fitting should do.
  Lines 9 to 16 (87 words, after a break of 0.15)
    9 to 12: Member fees bring in most of the money in the budget.
    13 to 16: A band has offered music for the fair if volunteers build a stage.
  Lines 17 to 20 (47 words, after a break of 0.37)
    17 to 20: Rain comes through the roof, and the tools in the shed are rusting.

  """

test "the meeting is outlined by its five subjects" {
  var stdout = FakeStdout.new()
  code = with Console = edit stdout, Log = FakeLog.new() { main() }
  expect code == 0
  expect stdout.out.utf8_lossy() == expected
}
