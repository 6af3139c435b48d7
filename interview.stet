// Works out which forms a client needs from a firm's rules and the answers so far, and which
// question to ask next.

pub module

import scan
import ./src/answers as packed
import ./src/circuit { Circuit, State }
import ./src/parser

must only panic explicitly

pub type Answers = packed.Answers
pub type QuestionId = packed.QuestionId
pub type QuestionSet = packed.QuestionSet
pub type Question = parser.Question
pub type Form = parser.Form
pub type ParseError = scan.ParseError

// A firm's rules. They never change, so one value can serve any number of interviews.
pub type Rules {
  pub readonly questions: List<Question>,
  pub readonly forms: List<Form>,
  form_gates: List<Size>,
  circuit: Circuit,
}
  claim @form_gates.size == @forms.size
  claim every gate in @form_gates { gate < @circuit.size() }

pub type Verdict = needed | not_needed | open

pub data Report {
  verdicts: List<Verdict>,  // These are in the order of the rules' forms.
}

// Reads rules from their text, or fails with the line and column of the first mistake.
pub fn Rules.parse(text: Str) -> Rules fails ParseError {
  parser.Parsed { questions, forms, form_gates, circuit } = parser.parse(text)
  Rules { questions, forms, form_gates, circuit }
}

pub fn Rules.find_question(self, name: Str) -> QuestionId? {
  position = try @questions.find_where(question => question.name == name)
  QuestionId.of(position) else panic("the parser limits the number of questions")
}

// Returns a form's position in `forms`, which is also its position in a report.
pub fn Rules.find_form(self, name: Str) -> Size? { @forms.find_where(form => form.name == name) }

// Says where an interview stands. Call it again after each answer or correction.
pub fn Rules.assess(self, answers: Answers) -> Report {
  states = @circuit.evaluate(answers)
  Report { verdicts: @form_gates.map(gate => verdict_of(states[gate])) }
}

fn verdict_of(state: State) -> Verdict {
  match state.truth {
    :yes => :needed
    :no => :not_needed
    :open => :open
  }
}
