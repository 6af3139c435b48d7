// The plain version: rules as trees, evaluated one hypothesis at a time. It calls nothing of the
// package's.

import random

pub type Rule =
  | question(Size)
  | form(Size)
  | negation(Rule)
  | all_of(List<Rule>)
  | any_of(List<Rule>)
  | at_least(Int, List<Rule>)

pub data Firm { question_count: Size, forms: List<Rule> }

// Returns the rule's value in three-valued logic, where none stands for not known.
pub fn Firm.value(self, rule: Rule, answers: [Bool?]) -> Bool? {
  (needed, parts) = match rule {
    :question(question) => return answers[question]
    :form(form) => return @value(@forms[form], answers)
    :negation(inner) => return not try @value(inner, answers)
    :all_of(parts) => (parts.size, parts[..])
    :any_of(parts) => (1, parts[..])
    :at_least(needed, parts) => (needed, parts[..])
  }

  values = parts.map(part => @value(part, answers))
  if values.count(value => value == true) >= needed { return true }
  if values.count(value => value != false) < needed { return false }
  none
}

// Returns the rule's value in ordinary logic, for a finished interview.
pub fn Firm.holds(self, rule: Rule, answers: [Bool]) -> Bool {
  match rule {
    :question(question) => answers[question]
    :form(form) => @holds(@forms[form], answers)
    :negation(inner) => not @holds(inner, answers)
    :all_of(parts) => parts.all(part => @holds(part, answers))
    :any_of(parts) => parts.any(part => @holds(part, answers))
    :at_least(needed, parts) => parts.count(part => @holds(part, answers)) >= needed
  }
}

// Lists each mention of an unanswered question that isn't inside a settled part of the rule.
pub fn Firm.open_mentions(self, rule: Rule, answers: [Bool?]) -> List<Int> {
  if @value(rule, answers) is not none { return [] }

  match rule {
    :question(question) => [question]
    :form(form) => @open_mentions(@forms[form], answers)
    :negation(inner) => @open_mentions(inner, answers)
    :all_of(parts) | :any_of(parts) | :at_least(_, parts) =>
      parts.flat_map(part => @open_mentions(part, answers))
  }
}

// Returns the questions in a settled rule's reason: those of just enough parts, shortest first.
pub fn Firm.reason(self, rule: Rule, answers: [Bool?]) -> Set<Int> {
  (needed, parts) = match rule {
    :question(question) => return Set.of([Int(question)])
    :form(form) => return @reason(@forms[form], answers)
    :negation(inner) => return @reason(inner, answers)
    :all_of(parts) => (parts.size, parts[..])
    :any_of(parts) => (1, parts[..])
    :at_least(needed, parts) => (needed, parts[..])
  }

  value = @value(rule, answers)
  reasons = @in_order_of_preference(parts)
    .filter(part => @value(part, answers) == value)
    .map(part => @reason(part, answers))
    .sorted_by(reason => reason.size)
  enough = if value == true { needed } else { parts.size - needed + 1 }
  Set.of(reasons[..enough].flat_map(reason => reason.keys()))
}

// The first mention of each bare question comes first, as declared, and then the rest as written.
fn Firm.in_order_of_preference(self, parts: [Rule]) -> List<Rule> {
  var seen = Set<Int>(), keyed = List<(Int, Rule)>()
  for part in parts {
    if @bare_question(part) is some(question) and not seen.has(question) {
      seen.add(question)
      keyed.push((question, part))
    } else {
      keyed.push((@question_count, part))
    }
  }

  keyed.sorted_by(((key, _)) => key).map(((_, part)) => part)
}

// Returns the question that a rule is, apart from names, negations and parentheses.
fn Firm.bare_question(self, rule: Rule) -> Int? {
  match rule {
    :question(question) => question
    :form(form) => @bare_question(@forms[form])
    :negation(inner) => @bare_question(inner)
    :all_of([only]) | :any_of([only]) | :at_least(_, [only]) => @bare_question(only)
    else => none
  }
}

// Counts the open forms that one more answer would settle. Asking a question again adds nothing.
pub fn Firm.settled_by(self, answers: [Bool?], question: Int, answer: Bool) -> Size {
  if answers[question] is not none { return 0 }

  var supposed = copy answers
  supposed[question] = answer
  @forms.count(rule => @value(rule, answers) is none and @value(rule, supposed) is not none)
}

// Writes the rules as the firm would.
pub fn Firm.source(self) -> Text {
  var text = ""
  for question in 0..@question_count { text.add("question q{question} \"?\"\n") }
  for form, rule in @forms { text.add("form f{form} \"F\" when {written(rule)}\n") }
  text
}

fn written(rule: Rule) -> Text {
  match rule {
    :question(question) => "q{question}"
    :form(form) => "f{form}"
    :negation(inner) => "not {written(inner)}"
    :all_of(parts) => "({parts.map(written).join(" and ")})"
    :any_of(parts) => "({parts.map(written).join(" or ")})"
    :at_least(needed, parts) => "at least {needed} of ({parts.map(written).join(", ")})"
  }
}

pub fn random_firm(edit rng: random.Rng, question_count: Size) -> Firm {
  var firm = Firm { question_count, forms: [] }
  for _ in 0..=rng.below(8) {
    rule = firm.random_rule(edit rng, depth: 3)
    firm.forms.push(rule)
  }

  firm
}

fn Firm.random_rule(self, edit rng: random.Rng, depth: Int) -> Rule {
  if rng.below(4) == 0 { return :negation(@random_rule(edit rng, depth)) }
  if not @forms.is_empty() and rng.below(16) == 0 { return :form(rng.below(@forms.size)) }
  if depth == 0 or rng.below(3) == 0 { return :question(rng.below(@question_count)) }

  widest = if rng.below(8) == 0 { 12 } else { 4 }
  var parts = List<Rule>()
  for _ in 0..=rng.below(widest) { parts.push(@random_rule(edit rng, depth - 1)) }
  match rng.below(3) {
    0 => :all_of(parts)
    1 => :any_of(parts)
    else => :at_least(1 + rng.below(parts.size), parts)
  }
}

// Returns an interview at any stage, from not begun to finished.
pub fn random_answers(edit rng: random.Rng, question_count: Size) -> List<Bool?> {
  eighths_asked = rng.below(9)
  var answers = List<Bool?>()
  for _ in 0..question_count {
    answers.push(if rng.below(8) < eighths_asked { rng.below(2) == 0 } else { none })
  }

  answers
}
