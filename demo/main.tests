import system { FakeStdin, FakeStdout }

fn transcript(typed: Str) -> Text {
  var stdout = FakeStdout.new()
  with Console = edit stdout, Stdin = FakeStdin.new(typed) { hold_interview(Rules.parse(sample)) }
  stdout.out.utf8_lossy()
}

test "a correction reopens the forms that rested on it" {
  expect transcript("n\nmaybe\nself_employed Yes\n") == """
    {help}
    [self_employed] Did you work for yourself?
      Schedule C isn't needed: not self_employed
      Form 8829 isn't needed: not self_employed
    [farm] Did you run a farm?
    {help}
    [farm] Did you run a farm?
      Schedule C is needed: self_employed
      Form 8829 now depends on: home_office
    [sold_assets] Did you sell shares or other investments?

    """
}

test "a simple return is settled by nine of the thirteen questions" {
  expect transcript("n\n".repeat(9)).lines().last()
    == "Forms needed: none. Correct an answer, or press Ctrl-D to finish."
}
