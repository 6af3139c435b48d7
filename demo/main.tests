import random
import system { FakeStdin, FakeStdout }
import /src/helpers { report_on, set_of, with_questions }

fn transcript(typed: Str, rules: Str = sample) -> Text {
  var stdout = FakeStdout.new()
  with Console = edit stdout, Stdin = FakeStdin.new(typed) { hold_interview(Rules.parse(rules)) }
  stdout.out.utf8_lossy()
}

test "a correction reopens the forms that rested on it" {
  expect transcript("n\nmaybe\nself_employed Yes\n") == """
    {help}
    [self_employed] Did you work for yourself?
      Implied by not self_employed: not home_office
      Schedule C isn't needed: not self_employed
      Form 8829 isn't needed: not self_employed
    [farm] Did you run a farm?
    {help}
    [farm] Did you run a farm?
      No longer implied: not home_office
      Schedule C is needed: self_employed
      Form 8829 now depends on: home_office
    [sold_assets] Did you sell shares or other investments?

    """
}

test "a reply can be in any case or end in CR LF, and an unknown name gets the help" {
  rules = with_questions(`form f "F" when a and b`)
  expect transcript("YES\r\nyes\nb No\nb ?\nzz y\n", rules) == """
    {help}
    [a] A?
    [b] B?
      F is needed: a, b
    Forms needed: F. Correct an answer, or press Ctrl-D to finish.
      F isn't needed: not b
    Forms needed: none. Correct an answer, or press Ctrl-D to finish.
      F now depends on: b
    [b] B?
    {help}
    [b] B?

    """
}

test "a conflict is named, and nothing is asked until it's corrected" {
  expect transcript("unmarried y\njoint_return y\ny\nunmarried n\n") == """
    {help}
    [self_employed] Did you work for yourself?
      Implied by unmarried: not separate_return
      Implied by unmarried: not joint_return
      Spouse's consent isn't needed: unmarried
    [self_employed] Did you work for yourself?
    Conflict: joint_return, unmarried. Correct one of those answers to go on.
    {help}
    Conflict: joint_return, unmarried. Correct one of those answers to go on.
      Implied by joint_return: not separate_return
      Spouse's consent is needed: joint_return
    [self_employed] Did you work for yourself?

    """
}

test "a simple return is settled by ten of the fifteen questions" {
  expect transcript("n\n".repeat(10)).lines().last()
    == "Forms needed: none. Correct an answer, or press Ctrl-D to finish."
}

fn last_word_on(title: Str, shown: Str) -> Text? {
  line = try shown.lines().last_where(line => line.starts_with("  {title} "))
  line.trim_prefix("  {title} ")
}

test "a correction that leaves a form needed for another reason shows the new one" {
  shown = transcript("self_employed y\nearned_400 y\nfarm y\nself_employed n\n")
  expect last_word_on("Schedule SE", shown) == "is needed: farm, earned_400"
}

test "the last reason that's shown for a settled form is its present one" (seed: u32) {
  rules = Rules.parse(sample)
  var rng = random.new(seed), answers = Answers.new(), typed = ""
  for _ in 0..40 {
    question = rng.below(rules.questions.size)
    reply = ["y", "n", "?"][rng.below(3)]
    answers.set(question, if reply == "?" { none } else { reply == "y" })
    typed.add("{rules.questions[question].name} {reply}\n")
  }

  while rules.assess(answers) is :conflict(conflict) {
    question = conflict.answered().list()[0]
    answers.set(question, none)
    typed.add("{rules.questions[question].name} ?\n")
  }

  shown = transcript(typed)
  for form, verdict in report_on(rules, answers).verdicts {
    if verdict is :open(_) { continue }
    expect last_word_on(rules.forms[form].title, shown)
      == "{label(verdict)}: {details(rules, verdict)}"
  }
}

fn questions_asked(typed: Str) -> Text {
  shown = transcript(typed)
  shown.lines().filter_map(line => line.cut(']').0.strip_prefix("[")).join(" ")
}

test "later puts a question off, until it's given by name" {
  expect transcript("later\n{each("later", " Later ")}\nself_employed ?\n") == """
    {help}
    [self_employed] Did you work for yourself?
    [sold_assets] Did you sell shares or other investments?
    [separate_return] Are you married and filing separately?
    [self_employed] Did you work for yourself?

    """
}

test "later prints the help if no question is being asked" {
  typed = each("n\n".repeat(10), "unmarried y\njoint_return y\n")
  before = transcript(typed)
  last = before.lines().last() else panic("the demo always prints something")
  expect transcript("{typed}later\n") == "{before}{help}\n{last}\n"
  expect help.contains("later")
}

test "putting every question off doesn't finish the interview" {
  shown = transcript("later\n".repeat(20))
  expect not shown.contains("Forms needed")
  expect shown.lines().last() == "[self_employed] Did you work for yourself?"
}

// It takes ten others, since `earned_400` matters while `self_employed` is open.
test "a question that's put off is asked again after the rest" {
  typed = "later\n" + "n\n".repeat(10)
  expect questions_asked(typed).count("self_employed") == 2
  expect questions_asked(typed).ends_with(" self_employed")
  expect transcript("{typed}n\n").contains("Forms needed: none.")
}

test "a ? without a name leaves the question put off" {
  typed = "later\n".repeat(20)
  expect questions_asked("{typed}?\nfarm ?\n").ends_with(" farm")
  expect questions_asked("{typed}self_employed ?\nfarm ?\n").ends_with(" self_employed")
}

test "a question that's named later can still be answered by name" {
  rules = Rules.parse(`question later "?" form f "F" when later`)
  expect read_reply(rules, 0, "later y") == :answer_by_name(0, true)
}

test "the demo says when only questions that were put off are left" {
  rules = """
    question a "A?"
    question b "B?"
    question c "C?"
    fact b only if a
    form f "F" when a
    form g "G" when b
    form h "H" when c

    """

  expect transcript("later\nlater\nlater\ny\nn\nn\n", rules) == """
    {help}
    [a] A?
    [c] C?
      Only questions that were put off are left to ask: a, c
    [a] A?
      Only questions that were put off are left to ask: a, c
    [a] A?
      F is needed: a
    [b] B?
      G isn't needed: not b
      Only questions that were put off are left to ask: c
    [c] C?
      H isn't needed: not c
    Forms needed: F. Correct an answer, or press Ctrl-D to finish.

    """
}

test "just the questions that are put off are asked with a list of what's left" (seed: u32) {
  rules = Rules.parse(sample)
  names = rules.questions.map(question => question.name)
  var rng = random.new(seed), answers = Answers.new(), put_off = List<Int>()
  var typed = "", expected = List<Text>()
  for step in 0..=60 {
    var asked: QuestionId? = none
    if rules.assess(answers, set_of(put_off)) is :report(report) and report.next is some(next) {
      asked = next.question
      if put_off.has(next.question) {
        left = put_off.sorted().filter(question => report.remaining.has(question))
        list = left.map(question => names[question]).join(", ")
        expected.push("  Only questions that were put off are left to ask: {list}")
      }

      expected.push(prompt(rules, report))
    }

    if step == 60 { break }
    match rng.below(8) {
      0 => typed.add("pardon\n")
      1 => {
        (question, reply) = (rng.below(names.size), ["y", "n", "?"][rng.below(3)])
        typed.add("{names[question]} {reply}\n")
        answers.set(question, if reply == "?" { none } else { reply == "y" })
        put_off.retain(other => other != question)
      }
      2 => {
        typed.add("n\n")
        if asked is some(question) { answers.set(question, false) }
      }
      else => {
        typed.add("later\n")
        if asked is some(question) { put_off.push_unique(question) }
      }
    }
  }

  shown = transcript(typed)
  asking = shown.lines().filter(line => line.starts_with("[") or line.contains("left to ask"))
  expect asking.join("\n") == expected.join("\n")
}
