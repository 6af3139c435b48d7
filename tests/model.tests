// The plain version: rules as trees, evaluated one hypothesis at a time. It calls nothing of the
// package's.

import random

pub type Rule =
  | question(Size)
  | name(Size)
  | negation(Rule)
  | all_of(List<Rule>)
  | any_of(List<Rule>)
  | at_least(Int, List<Rule>)

// A form, or else a `let`.
pub data Named { rule: Rule, is_form: Bool = true }

// A follow-up comes first, then its lead, and then the answer that the lead has to have.
pub type Fact = exactly_one(List<Size>) | at_most_one(List<Size>) | only_if(Size, Size, Bool)

pub data Firm { question_count: Size, named: List<Named> = [], facts: List<Fact> = [] }

// Works something out for each name in turn, so that a rule can look up those that it mentions.
fn Firm.for_each_name<T: Owned>(self, work_out: fn(Rule, [T]) -> T) -> List<T> {
  var results = List<T>()
  for named in @named { results.push(work_out(named.rule, results)) }
  results
}

fn Firm.of_forms<T: Owned + Copy>(self, results: [T]) -> List<T> {
  var kept = List<T>()
  for at, named in @named {
    if named.is_form { kept.push(results[at]) }
  }

  kept
}

// Returns each form's value in three-valued logic, where none stands for not known.
pub fn Firm.values(self, answers: [Bool?]) -> List<Bool?> { @of_forms(@named_values(answers)) }

fn Firm.named_values(self, answers: [Bool?]) -> List<Bool?> {
  @for_each_name<Bool?>((rule, earlier) => value(rule, answers, earlier))
}

fn value(rule: Rule, answers: [Bool?], named: [Bool?]) -> Bool? {
  (needed, parts) = match rule {
    :question(question) => return answers[question]
    :name(name) => return named[name]
    :negation(inner) => return not try value(inner, answers, named)
    :all_of(parts) => (parts.size, parts[..])
    :any_of(parts) => (1, parts[..])
    :at_least(needed, parts) => (needed, parts[..])
  }

  values = parts.map(part => value(part, answers, named))
  if values.count(each => each == true) >= needed { return true }
  if values.count(each => each != false) < needed { return false }
  none
}

// Returns each form's value in ordinary logic, for a finished interview.
pub fn Firm.needs(self, answers: [Bool]) -> List<Bool> {
  @of_forms(@for_each_name<Bool>((rule, earlier) => holds(rule, answers, earlier)))
}

pub fn holds(rule: Rule, answers: [Bool], named: [Bool]) -> Bool {
  match rule {
    :question(question) => answers[question]
    :name(name) => named[name]
    :negation(inner) => not holds(inner, answers, named)
    :all_of(parts) => parts.all(part => holds(part, answers, named))
    :any_of(parts) => parts.any(part => holds(part, answers, named))
    :at_least(needed, parts) => parts.count(part => holds(part, answers, named)) >= needed
  }
}

// A client's answers, and the value that they give each of a firm's names.
data Client { firm: read Firm, answers: [Bool?], values: List<Bool?> }

fn Client.new(firm: Firm, answers: [Bool?]) -> Client {
  Client { firm, answers, values: firm.named_values(answers) }
}

fn Client.value(self, rule: Rule) -> Bool? { value(rule, @answers, @values) }

// Returns, for each form, the unanswered questions that aren't inside a settled part of its rule.
pub fn Firm.open_mentions(self, answers: [Bool?]) -> List<Set<Int>> {
  client = Client.new(self, answers)
  @of_forms(@for_each_name<Set<Int>>((rule, earlier) => client.open_mentions(rule, earlier)))
}

fn Client.open_mentions(self, rule: Rule, named: [Set<Int>]) -> Set<Int> {
  if @value(rule) is not none { return Set() }

  match rule {
    :question(question) => Set.of([Int(question)])
    :name(name) => named[name]
    :negation(inner) => @open_mentions(inner, named)
    :all_of(parts) | :any_of(parts) | :at_least(_, parts) =>
      Set.of(parts.flat_map(part => @open_mentions(part, named).keys()))
  }
}

// Returns the questions in each settled form's reason: those of just enough parts, shortest first.
pub fn Firm.reasons(self, answers: [Bool?]) -> List<Set<Int>> {
  client = Client.new(self, answers)
  @of_forms(@for_each_name<Set<Int>>((rule, earlier) => client.reason(rule, earlier)))
}

fn Client.reason(self, rule: Rule, named: [Set<Int>]) -> Set<Int> {
  is_needed = @value(rule) else return Set()
  (needed, parts) = match rule {
    :question(question) => return Set.of([Int(question)])
    :name(name) => return named[name]
    :negation(inner) => return @reason(inner, named)
    :all_of(parts) => (parts.size, parts[..])
    :any_of(parts) => (1, parts[..])
    :at_least(needed, parts) => (needed, parts[..])
  }

  reasons = @firm.in_order_of_preference(parts)
    .filter(part => @value(part) == is_needed)
    .map(part => @reason(part, named))
    .sorted_by(reason => reason.size)
  enough = if is_needed { needed } else { parts.size - needed + 1 }
  Set.of(reasons[..enough].flat_map(reason => reason.keys()))
}

// The first mention of each bare question comes first, as declared, and then the rest as written.
fn Firm.in_order_of_preference(self, parts: [Rule]) -> List<Rule> {
  var seen = Set<Int>(), keyed = List<(Int, Rule)>()
  for part in parts {
    if @bare_question(part) is some(question) and not seen.has(question) {
      seen.add(question)
      keyed.push((question, part))
    } else {
      keyed.push((@question_count, part))
    }
  }

  keyed.sorted_by(((key, _)) => key).map(((_, part)) => part)
}

// Returns the question that a rule is, apart from names, negations and parentheses.
fn Firm.bare_question(self, rule: Rule) -> Int? {
  match rule {
    :question(question) => question
    :name(name) => @bare_question(@named[name].rule)
    :negation(inner) => @bare_question(inner)
    :all_of([only]) | :any_of([only]) | :at_least(_, [only]) => @bare_question(only)
    else => none
  }
}

fn Fact.questions(self) -> List<Size> {
  match self {
    :exactly_one(listed) | :at_most_one(listed) => listed
    :only_if(follow_up, lead, _) => [follow_up, lead]
  }
}

fn Fact.is_broken_by(self, answers: [Bool?]) -> Bool {
  match self {
    :exactly_one(listed) => listed.count(question => answers[question] == true) > 1
      or listed.all(question => answers[question] == false)
    :at_most_one(listed) => listed.count(question => answers[question] == true) > 1
    :only_if(follow_up, lead, wanted) =>
      answers[follow_up] == true and answers[lead] == (not wanted)
  }
}

pub fn Fact.is_true_of(self, client: [Bool]) -> Bool {
  match self {
    :exactly_one(listed) => listed.count(question => client[question]) == 1
    :at_most_one(listed) => listed.count(question => client[question]) <= 1
    :only_if(follow_up, lead, wanted) => not client[follow_up] or client[lead] == wanted
  }
}

pub fn with_answer(answers: [Bool?], question: Int, answer: Bool?) -> List<Bool?> {
  var changed = copy answers
  changed[question] = answer
  changed
}

// Returns the answer to an unanswered question whose opposite would break the fact.
fn Fact.implied_answer(self, answers: [Bool?], question: Size) -> Bool? {
  if answers[question] is not none { return none }
  [true, false].first_where(answer => @is_broken_by(with_answer(answers, question, not answer)))
}

// The given and implied answers together, and for each one, the given ones that it stands for.
pub data Deduced { answers: List<Bool?>, reasons: List<List<Int>> }

// Returns none if the answers conflict.
pub fn Firm.deduce(self, given: [Bool?]) -> Deduced? {
  var answers = copy given, reasons = List<List<Int>>()
  for question in 0..given.size { reasons.push([question]) }

  loop {
    if @facts.any(fact => fact.is_broken_by(answers)) { return none }
    start = copy answers
    for fact in @facts {
      before = copy answers
      for question in fact.questions() {
        answer = fact.implied_answer(before, question) else continue
        needed = fact.questions()
          .filter(other => fact.implied_answer(with_answer(before, other, none), question) is none)
        answers[question] = answer
        reasons[question] = Set.of(needed.flat_map(other => reasons[other])).keys()
      }
    }

    if answers == start { return Deduced { answers, reasons } }
  }
}

pub fn Firm.conflict_in(self, given: [Bool?]) -> List<Bool?> {
  var conflict = copy given
  for question in reverse 0..given.size {
    fewer = with_answer(conflict, question, none)
    if @deduce(fewer) is none { conflict = fewer }
  }

  conflict
}

// Counts the open forms that one more answer would settle, with all that it implies. Asking a
// question again adds nothing, and nor does an answer that would conflict.
pub fn Firm.settled_by(self, answers: [Bool?], question: Int, answer: Bool) -> Size {
  if answers[question] is not none { return 0 }

  supposed = @deduce(with_answer(answers, question, answer)) else return 0
  after = @values(supposed.answers)
  var settled: Size = 0
  for form, before in @values(answers) {
    if before is none and after[form] is not none { settled += 1 }
  }

  settled
}

pub type Parentheses = everywhere | where_needed

// Writes the rules as the firm would.
pub fn Firm.source(self, parentheses: Parentheses = :everywhere) -> Text {
  var text = ""
  for question in 0..@question_count { text.add("question q{question} \"?\"\n") }
  for fact in @facts { text.add("fact {fact.source()}\n") }
  for name, named in @named {
    start = if named.is_form { "form n{name} \"F\" when" } else { "let n{name} =" }
    text.add("{start} {written(named.rule, :nothing, parentheses)}\n")
  }

  text
}

fn Fact.source(self) -> Text {
  names = @questions().map(question => "q{question}")
  match self {
    :exactly_one(_) => "exactly one of ({names.join(", ")})"
    :at_most_one(_) => "at most one of ({names.join(", ")})"
    :only_if(_, _, wanted) => names.join(if wanted { " only if " } else { " only if not " })
  }
}

// What a rule is an operand of, from the loosest to the tightest.
type Inside = nothing | an_or | an_and | a_not

fn written(rule: Rule, inside: Inside, parentheses: Parentheses) -> Text {
  (parts, word, own) = match rule {
    :question(question) => return "q{question}"
    :name(name) => return "n{name}"
    :negation(inner) => return "not {written(inner, :a_not, parentheses)}"
    :all_of(parts) => (parts[..], " and ", Inside.an_and)
    :any_of(parts) => (parts[..], " or ", Inside.an_or)
    :at_least(needed, parts) => {
      items = parts.map(part => written(part, :nothing, parentheses))
      return "at least {needed} of ({items.join(", ")})"
    }
  }

  text = parts.map(part => written(part, own, parentheses)).join(word)
  if parentheses == :where_needed and Int(own) > Int(inside) { text } else { "({text})" }
}

pub fn random_firm(edit rng: random.Rng, question_count: Size) -> Firm {
  var firm = Firm { question_count }
  for _ in 0..=rng.below(8) {
    rule = firm.random_rule(edit rng, depth: 3)
    firm.named.push(Named { rule })
  }

  firm
}

fn Firm.random_rule(self, edit rng: random.Rng, depth: Int) -> Rule {
  if rng.below(4) == 0 { return :negation(@random_rule(edit rng, depth)) }
  if not @named.is_empty() and rng.below(16) == 0 { return :name(rng.below(@named.size)) }
  if depth == 0 or rng.below(3) == 0 { return :question(rng.below(@question_count)) }

  widest = if rng.below(8) == 0 { 12 } else { 4 }
  var parts = List<Rule>()
  for _ in 0..=rng.below(widest) { parts.push(@random_rule(edit rng, depth - 1)) }
  match rng.below(3) {
    0 => :all_of(parts)
    1 => :any_of(parts)
    else => :at_least(1 + rng.below(parts.size), parts)
  }
}

pub fn random_fact(edit rng: random.Rng, question_count: Size) -> Fact {
  var order = List<Size>.filled_by(question_count, question => question)
  rng.shuffle(edit order)
  widest = if rng.below(8) == 0 { question_count } else { min(4, question_count) }
  listed = order[..2 + rng.below(widest - 1)]
  match rng.below(4) {
    0 => :exactly_one(listed)
    1 => :at_most_one(listed)
    else => :only_if(max(order[0], order[1]), min(order[0], order[1]), rng.below(3) > 0)
  }
}

// Returns an interview at any stage, from not begun to finished.
pub fn random_answers(edit rng: random.Rng, question_count: Size) -> List<Bool?> {
  eighths_asked = rng.below(9)
  var answers = List<Bool?>()
  for _ in 0..question_count {
    answers.push(if rng.below(8) < eighths_asked { rng.below(2) == 0 } else { none })
  }

  answers
}
