// Holds an interview in the terminal, on the sample rules or on a file that's named as an argument.

import interview { Answers, QuestionId, QuestionSet, Report, Rules, Verdict }
import io

const sample: Str = embed "sample.rules"

const help = "Answer y or n, or later to put the question off. "
  + "To correct an answer, type its name and then y, n or ? for not asked."

type Reply = answer(QuestionId, Bool?) | answer_by_name(QuestionId, Bool?) | later(QuestionId)

fn main() -> u8 {
  match Env.args() {
    [] => hold_interview(Rules.parse(sample))
    [path] => hold_interview(Rules.parse(io.read_text("{path}")))
    else => return io.report(2, "expected at most one file of rules")
  }

  0
}

fn hold_interview(rules: Rules) {
  Console.print(help)
  :report(first) = rules.assess(Answers.new()) else panic("it takes an answer to break a fact")
  var answers = Answers.new(), put_off = QuestionSet.new(), shown = first, input = io.stdin()
  loop {
    var asked: QuestionId? = none
    match rules.assess(answers, put_off) {
      :report(report) => {
        show_news(rules, answers, report, shown)
        show_what_is_left(rules, report, put_off)
        Console.print(prompt(rules, report))
        asked = report.next?.question
        shown = report
      }
      :conflict(conflict) =>
        Console.print("Conflict: {listed(rules, conflict)}. Correct one of those answers to go on.")
    }

    line = input.read_line() else return
    reply = read_reply(rules, asked, line.utf8_lossy()) else {
      Console.print(help)
      continue
    }

    match reply {
      :answer(question, answer) => answers.set(question, answer)
      :answer_by_name(question, answer) => {
        answers.set(question, answer)
        put_off.remove(question)
      }
      :later(question) => put_off.add(question)
    }
  }
}

fn show_news(rules: Rules, answers: Answers, report: Report, before: Report) {
  for earlier in before.implied {
    is_known = answers.get(earlier.question) is not none
      or report.implied.any(implied => implied.question == earlier.question)
    if not is_known {
      Console.print("  No longer implied: {stated(rules, earlier.question, earlier.answer)}")
    }
  }

  for implied in report.implied {
    if not before.implied.has(implied) {
      answer = stated(rules, implied.question, implied.answer)
      Console.print("  Implied by {listed(rules, implied.reason)}: {answer}")
    }
  }

  for form, verdict in report.verdicts {
    if is_news(verdict, before.verdicts[form]) {
      Console.print("  {rules.forms[form].title} {label(verdict)}: {details(rules, verdict)}")
    }
  }
}

// A new reason is news too, since the old one may rest on an answer that has been corrected.
fn is_news(verdict: Verdict, before: Verdict) -> Bool {
  if verdict is :open(_) { before is not :open(_) } else { verdict != before }
}

// A question that's put off is suggested only when there's nothing else to ask.
fn show_what_is_left(rules: Rules, report: Report, put_off: QuestionSet) {
  if report.next is some(next) and put_off.has(next.question) {
    left = report.remaining.list().filter(question => put_off.has(question))
    Console.print("  Only questions that were put off are left to ask: {names_of(rules, left)}")
  }
}

fn prompt(rules: Rules, report: Report) -> Text {
  if report.next is some(next) {
    question = rules.questions[next.question]
    return "[{question.name}] {question.prompt}"
  }

  var needed = List<Str>()
  for form, verdict in report.verdicts {
    if verdict is :needed(_) { needed.push(rules.forms[form].title) }
  }

  forms = if needed.is_empty() { "none" } else { needed.join(", ") }
  "Forms needed: {forms}. Correct an answer, or press Ctrl-D to finish."
}

fn read_reply(rules: Rules, asked: QuestionId?, line: Str) -> Reply? {
  match line.words().list() {
    [word] if word.lower_ascii() == "later" => :later(try asked)
    [word] => :answer(try asked, try read_answer(word))
    [name, word] => :answer_by_name(try rules.find_question(name), try read_answer(word))
    else => none
  }
}

fn read_answer(word: Str) -> Bool?? {
  match word.lower_ascii() {
    "y" | "yes" => some(true)
    "n" | "no" => some(false)
    "?" => some(none)
    else => none
  }
}

table label(verdict: Verdict) -> Str {
  :needed(_)     => "is needed"
  :not_needed(_) => "isn't needed"
  :open(_)       => "now depends on"
}

fn details(rules: Rules, verdict: Verdict) -> Text {
  match verdict {
    :open(questions) => names_of(rules, questions.list())
    :needed(reason) | :not_needed(reason) => listed(rules, reason)
  }
}

fn names_of(rules: Rules, questions: [QuestionId]) -> Text {
  questions.map(question => rules.questions[question].name).join(", ")
}

fn listed(rules: Rules, answers: Answers) -> Text {
  questions = answers.answered().list()
  questions.map(question => stated(rules, question, answers.get(question) == true)).join(", ")
}

fn stated(rules: Rules, question: QuestionId, answer: Bool) -> Text {
  name = rules.questions[question].name
  if answer { name } else { "not {name}" }
}
