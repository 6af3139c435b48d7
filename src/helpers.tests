// Helpers for any test. Those that use the plain version are in tests/.

import interview { ParseError, Report, Rules }
import ./answers { Answers, QuestionId, QuestionSet }
import ./circuit { Circuit }
import ./state { state_of }

pub type Truth = yes | no | open

// Reads a letter for each question: y for yes, n for no and ? for not asked.
pub fn given(letters: Str) -> Answers {
  var answers = Answers.new()
  for question, letter in letters.bytes {
    if letter != '?' { answers.set(question, letter == 'y') }
  }

  answers
}

pub fn set_of(questions: [Int]) -> QuestionSet {
  var set = QuestionSet {}
  for question in questions { set.add(question) }
  set
}

// Declares a, b, c and d on the four lines before some rules, in which a / stands for a line break.
pub fn with_questions(rules: Str, line_ending: Str = "\n") -> Text {
  questions = `question a "A?"/question b "B?"/question c "C?"/question d "D?"/`
  "{questions}{rules}".replace("/", line_ending)
}

pub fn mistake_in(text: Str) -> ParseError? {
  _ = Rules.parse(text) catch mistake { return mistake }
  none
}

// Says where and why some rules are refused, when they come after those four questions.
pub fn refusal(rules: Str, line_ending: Str = "\n") -> Text {
  mistake = mistake_in(with_questions(rules, line_ending)) else return "accepted"
  "{mistake.line}:{mistake.column} {mistake.message}"
}

pub fn truths(circuit: Circuit, letters: Str) -> List<Truth> {
  answers = given(letters)
  words = circuit.evaluate(answers)
  circuit.outputs.map(output => {
    state = state_of(output, words)
    if state.waiting_on() != 0 { return Truth.open }
    if state.reason_to_hold(answers) != 0 { :yes } else { :no }
  })
}

// Returns the report for answers that don't conflict.
pub fn report_on(rules: Rules, answers: Answers, put_off: [Int] = []) -> Report {
  :report(report) = rules.assess(answers, set_of(put_off)) else panic("the answers conflict")
  report
}

// Returns the suggested question, with its counts for yes, no and matters to.
pub fn next_for(rules: Str, letters: Str, put_off: [Int] = []) -> [Int; 4]? {
  next = try report_on(Rules.parse(rules), given(letters), put_off).next
  [next.question, next.settles_if_yes, next.settles_if_no, next.matters_to]
}

pub fn has_lane(word: u64, lane: QuestionId) -> Bool { ((word >> lane) & 1) == 1 }
