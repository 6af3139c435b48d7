// What a prompt or a title can hold, and how one is refused.

import interview { Rules }
import /src/helpers { mistake_in, refusal, with_questions }
import ./page { line_endings }

test "quoted text is kept just as it was written" (typed: Text) {
  var line = ""
  for c in typed.chars {
    line.push_char(if "{c}".has_controls() { '\t' } else { c })
  }

  for text in [line, " {line} "] {
    quoted = `"` + text.replace(`"`, `""`) + `"`
    rules = Rules.parse("question a {quoted} form f {quoted} when a")
    expect rules.questions[0].prompt == text and rules.forms[0].title == text
  }
}

test "a title keeps a tab, or a character outside ASCII" {
  title = "F{each("\t", "\u{a0}", "ü")}"
  expect Rules.parse(with_questions("form f \"{title}\" when a")).forms[0].title == title
}

test "a missing quote is reported where it is" {
  expect refusal("form f when a") == "5:8 expected text in double quotes"
  expect refusal("question e \"E?\nquestion f \"F?\"") == "5:15 expected a closing quote"
}

test "quoted text can't run past the end of its line" {
  expect mistake_in("question a \"A?{each(line_endings)}\"")?.column == 15
}

const has_control = "a prompt or a title can't hold a control character other than a tab"

test "a control character in a prompt or a title is refused where it is" {
  control = each("\u{1b}", "\u{8}", "\u{7f}", "\u{9b}")
  expect refusal("form f \"F{control}\" when a") == "5:10 {has_control}"
  expect refusal("question e \"\"\"ü\"\"{control}[2J{control}\"") == "5:18 {has_control}"
}

test "a quote that isn't closed is reported, and not a control character after it" {
  expect refusal("form f \"F\u{1b} when a") == "5:18 expected a closing quote"
  expect refusal("form f \"F\u{1b}\"\" when a") == "5:20 expected a closing quote"
}

test "quoted text can hold a tab, and any character that isn't a control" {
  (before, after) =
    each((`question a "A`, `?" form f "F" when a`), (`question a "A?" form f "F`, `" when a`))

  for code in 0..0x2100 {
    character = Char.of(u32(code)) else panic("the surrogates come later")
    if character == '"' { continue }
    is_refused = character != '\t' and "{character}".has_controls()
    expect mistake_in("{before}{character}{after}")?.offset
      == if is_refused { before.size } else { none }
  }
}
