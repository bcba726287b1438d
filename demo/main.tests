import system { FakeLog, FakeStdin, FakeStdout }

test "the session in README.md" {
  input = """
    move the two red boxes except the small one to the top shelf
    put the lamp in the box
    the one on the table
    burn it
    move it to the table
    put the big box in the table
    burn everything
    """
  var stdout = FakeStdout.new()
  code = with Console = edit stdout, Stdin = FakeStdin.new(input), Log = FakeLog.new() { main() }
  expect code == 0
  expect stdout.out.utf8_lossy().lines() == [
    "You can look, move, put and burn.",
    "Now on top shelf: big box.",
    `Which do you mean by "the box": 1) the small red box, 2) the big red box or 3) the blue box?`,
    "Now in small box: lamp.",
    "Burned: lamp.",
    "I no longer see the lamp.",
    "I can't do that with the table.",
    "Burned: small box, big box.",
    "Skipped: blue box.",
  ]
}
