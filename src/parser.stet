// The grammar of a firm's rules, which README.md describes.

import scan { ParseError }
import ./answers { QuestionId, QuestionSet, bit, max_questions }
import ./builder { Builder, Operand, rules_of }
import ./circuit { Circuit }
import ./fact { Fact, FollowUp }
import ./rule { Rule, declared_stays_declared }
import ./tokens { Tokens, is_printable }

must only panic explicitly

pub data Question { name: Text, prompt: Text }
pub data Form { name: Text, title: Text }

pub data Parsed {
  questions: List<Question>,
  forms: List<Form>,
  facts: List<Fact>,
  circuit: Circuit,
  rules: ProofOnly<List<Rule>>,
}

type Parser {
  tokens: Tokens,
  meanings: Map<Text, Operand> = Map(),
  questions: List<Question> = [],
  forms: List<Form> = [],
  facts: List<Fact> = [],
  conditions: List<Operand> = [],
  builder: Builder,
}
  claim @questions.size <= max_questions
  claim are_printable(@questions, @forms)
  claim @conditions.size == @forms.size and @scope().has_all(@conditions)
  claim every _, operand in @meanings { @scope().has(operand) }
  claim every fact in @facts { fact.asks_only_first(@questions.size) }
  claim every method { (old @builder.rules).is_prefix_of(@builder.rules) }

pub fn parse(text: Str) -> Parsed fails ParseError {
  claim if succeeds { result.questions.size <= max_questions }
  claim if succeeds { not result.forms.is_empty() }
  claim if succeeds { are_printable(result.questions, result.forms) }
  claim if succeeds {
    every rule in result.rules { rule.asks_only_first(result.questions.size) }
  }

  claim if succeeds {
    every fact in result.facts { fact.asks_only_first(result.questions.size) }
  }

  claim if succeeds {
    result.rules.size == result.forms.size and result.circuit.computes(result.rules)
  }

  var parser = Parser { tokens: Tokens.new(text), builder: Builder.new() }
  while parser.tokens.start_declaration() {
    decreases parser.tokens.remaining()

    parser.read_declaration() catch mistake {
      parser.tokens.end_declaration(mistake.offset)
      fail mistake
    }

    parser.tokens.end_declaration(parser.tokens.offset())
  }

  // An empty file, or one that's cut short, would otherwise tell every client that they need none.
  if parser.forms.is_empty() { fail parser.tokens.mistake_here("the rules declare no form") }

  Parser { questions, forms, facts, conditions, builder, .. } = take parser
  Parsed {
    questions,
    forms,
    facts,
    circuit: builder.finish(conditions),
    rules: proof_only(rules_of(conditions)),
  }
}

// A name gets its meaning only after its condition is read, so no rule can depend on itself.
fn Parser.read_declaration(edit self) {
  claim if succeeds { @tokens.remaining() < old @tokens.remaining() }

  if @tokens.eat_keyword("question") {
    id = QuestionId.of(@questions.size)
      else fail @tokens.mistake_here("there can be at most {max_questions} questions")
    name = @read_new_name()
    prompt = @tokens.read_quoted()
    prove every rule: Rule {
      if rule.asks_only_first(id) { rule.asks_only_first(id + 1) }
    } by {
      declared_stays_declared(rule, id)
    }

    @meanings[name] = Operand.asking(id)
    @questions.push(Question { name, prompt })
  } else if @tokens.eat_keyword("let") {
    name = @read_new_name()
    @tokens.expect_symbol("=")
    condition = @read_condition()
    @meanings[name] = condition.named()
  } else if @tokens.eat_keyword("form") {
    name = @read_new_name()
    title = @tokens.read_quoted()
    @tokens.expect_keyword("when")
    condition = @read_condition()
    @meanings[name] = condition.named()
    @forms.push(Form { name, title })
    @conditions.push(condition)
  } else if @tokens.eat_keyword("fact") {
    fact = @read_fact()
    @facts.push(fact)
  } else {
    fail @tokens.mistake_here("expected `question`, `fact`, `let` or `form`")
  }
}

fn Parser.read_fact(edit self) -> Fact {
  claim if succeeds { result.asks_only_first(@questions.size) }
  claim if succeeds { @tokens.remaining() <= old @tokens.remaining() }

  if @tokens.eat_keyword("at") {
    @tokens.expect_keyword("most")
    @tokens.expect_keyword("one")
    return :at_most_one(@read_question_list())
  }

  // A question may be named `exactly`, so only the next word tells which kind of fact this is.
  offset = @tokens.next_offset()
  name = @tokens.read_name()
  is_follow_up = @tokens.eat_keyword("only")
  if name == "exactly" and not is_follow_up {
    @tokens.expect_keyword("one")
    return :exactly_one(@read_question_list())
  }

  question = @question_named(name, offset)
  if not is_follow_up { fail @tokens.mistake_here("expected `only`") }
  @tokens.expect_keyword("if")
  lead_answer = not @tokens.eat_keyword("not")
  lead_offset = @tokens.next_offset()
  lead = @read_other_question(QuestionSet { bits: bit(question) })
  if lead >= question {
    fail @tokens.mistake_at(lead_offset, "a lead has to be declared before its follow-up, `{name}`")
  }

  :only_if(FollowUp { question, lead, lead_answer })
}

// Reads a list such as `of (a, b)`.
fn Parser.read_question_list(edit self) -> QuestionSet {
  claim if succeeds { result.has_only_first(@questions.size) }
  claim if succeeds { @tokens.remaining() <= old @tokens.remaining() }

  @tokens.expect_keyword("of")
  offset = @tokens.next_offset()
  @tokens.expect_symbol("(")
  var listed = QuestionSet {}
  loop {
    listed.add(@read_other_question(listed))
    if not @tokens.eat_symbol(",") { break }
  }

  @tokens.expect_symbol(")")
  if listed.count() < 2 {
    fail @tokens.mistake_at(offset, "expected at least two questions")
  }

  listed
}

// Reads a question that this fact hasn't named yet.
fn Parser.read_other_question(edit self, named: QuestionSet) -> QuestionId {
  claim if succeeds { result < @questions.size }
  claim if succeeds { @tokens.remaining() < old @tokens.remaining() }

  offset = @tokens.next_offset()
  name = @tokens.read_name()
  question = @question_named(name, offset)
  if named.has(question) {
    fail @tokens.mistake_at(offset, "`{name}` is already in this fact")
  }

  question
}

fn Parser.question_named(self, name: Str, offset: Size) -> QuestionId {
  claim if succeeds { result < @questions.size }

  if @questions.find_where(question => question.name == name) is some(position) {
    return QuestionId(position)
  }

  problem = if @meanings.has(name) { "isn't a question" } else { "isn't declared above" }
  fail @tokens.mistake_at(offset, "`{name}` {problem}")
}

// A condition, or a part of one in parentheses, that has been read up to some operand.
data Group {
  is_negated: Bool = false,
  at_least: Threshold? = none,
  items: List<Operand> = [],         // These came before a comma.
  alternatives: List<Operand> = [],  // These came before an `or` in the current item.
  factors: List<Operand> = [],       // These are joined by `and` in the current alternative.
}

data Threshold { needed: Int, offset: Size }

// The groups that enclose the current one are kept in a list, so nesting needs no limit.
fn Parser.read_condition(edit self) -> Operand {
  claim if succeeds { @scope().has(result) }
  claim if succeeds { @tokens.remaining() <= old @tokens.remaining() }

  var enclosing = List<Group>(), group = Group {}
  loop {
    invariant (old @builder.rules).is_prefix_of(@builder.rules) and @scope().has_group(group)
    invariant every outer in enclosing { @scope().has_group(outer) }
    decreases @tokens.remaining()

    var is_negated = false
    while @tokens.eat_keyword("not") {
      decreases @tokens.remaining()

      is_negated = not is_negated
    }

    if @read_opening(is_negated) is some(inner) {
      enclosing.push(replace(edit group, inner))
      continue
    }

    group.factors.push(negated_if(is_negated, @read_reference()))
    while not @read_connective(edit group) {
      invariant (old @builder.rules).is_prefix_of(@builder.rules) and @scope().has_group(group)
      invariant every each in enclosing { @scope().has_group(each) }

      outer = enclosing.pop() else return @finish_group(edit group)
      @tokens.expect_symbol(")")
      operand = @finish_group(edit group)
      group = outer
      group.factors.push(operand)
    }
  }
}

// Reads `(` or `at least 2 of (`, if one comes next.
fn Parser.read_opening(edit self, is_negated: Bool) -> Group? {
  claim @tokens.remaining() <= old @tokens.remaining()
  claim if succeeds and result is not none { @tokens.remaining() < old @tokens.remaining() }

  if @tokens.eat_symbol("(") { return Group { is_negated } }
  if not @tokens.eat_keyword("at") { return none }

  @tokens.expect_keyword("least")
  offset = @tokens.next_offset()
  needed =
    @tokens.read_number() else fail @tokens.mistake_at(offset, "expected a number of conditions")
  @tokens.expect_keyword("of")
  @tokens.expect_symbol("(")
  Group { is_negated, at_least: Threshold { needed, offset } }
}

// Reads `and`, `or` or a list's comma, and returns false if none of them comes next.
fn Parser.read_connective(edit self, edit group: Group) -> Bool {
  require not group.factors.is_empty()
  proved require @scope().has_group(group)
  claim @scope().has_group(group)
  claim @tokens.remaining() <= old @tokens.remaining()
  claim result or not group.factors.is_empty()

  if @tokens.eat_keyword("or") {
    @finish_alternative(edit group)
    true
  } else if group.at_least is not none and @tokens.eat_symbol(",") {
    item = @finish_item(edit group)
    group.items.push(item)
    true
  } else {
    @tokens.eat_keyword("and")
  }
}

fn Parser.finish_alternative(edit self, edit group: Group) {
  require not group.factors.is_empty()
  proved require @scope().has_group(group)
  claim @scope().has_group(group)
  claim not group.alternatives.is_empty()

  group.alternatives.push(@builder.at_least(group.factors.size, group.factors))
  group.factors.clear()
}

fn Parser.finish_item(edit self, edit group: Group) -> Operand {
  require not group.factors.is_empty()
  proved require @scope().has_group(group)
  claim @scope().has_group(group) and @scope().has(result)

  @finish_alternative(edit group)
  @builder.at_least(1, replace(edit group.alternatives, []))
}

fn Parser.finish_group(edit self, edit group: Group) -> Operand {
  require not group.factors.is_empty()
  proved require @scope().has_group(group)
  claim if succeeds { @scope().has(result) }

  last = @finish_item(edit group)
  threshold = group.at_least else return negated_if(group.is_negated, last)
  group.items.push(last)

  // Any other number is a slip that would decide a form for every client, whatever they answer.
  if not 1 <= threshold.needed <= group.items.size {
    fail @tokens.mistake_at(threshold.offset, "expected a number from 1 to {group.items.size}")
  }

  negated_if(group.is_negated, @builder.at_least(threshold.needed, group.items))
}

fn negated_if(is_negated: Bool, operand: Operand) -> Operand {
  if is_negated { operand.negated() } else { operand }
}

fn Parser.read_reference(edit self) -> Operand {
  claim if succeeds { @scope().has(result) }
  claim if succeeds { @tokens.remaining() < old @tokens.remaining() }

  offset = @tokens.next_offset()
  name = @tokens.read_name()
  @meanings.get(name) else fail @tokens.mistake_at(offset, "`{name}` isn't declared above")
}

fn Parser.read_new_name(edit self) -> Text {
  claim if succeeds { @tokens.remaining() <= old @tokens.remaining() }

  offset = @tokens.next_offset()
  name = @tokens.read_name()
  if @meanings.has(name) {
    fail @tokens.mistake_at(offset, "`{name}` is already declared")
  }

  name
}

// The definitions from here on are only for claims.

// Whether no prompt or title has a control character other than a tab.
pub spec fn are_printable(questions: [Question], forms: [Form]) -> Bool {
  (every question in questions { is_printable(question.prompt) })
    and every form in forms { is_printable(form.title) }
}

// What an operand may refer to: the gates that are built, and the questions that are declared.
spec data Scope { gate_rules: List<Rule>, question_count: Int }

spec fn Parser.scope(self) -> Scope {
  Scope { gate_rules: @builder.rules, question_count: @questions.size }
}

spec fn Scope.has(self, operand: Operand) -> Bool {
  operand.is_among(@gate_rules) and operand.rule.asks_only_first(@question_count)
}

spec fn Scope.has_all(self, operands: [Operand]) -> Bool {
  every operand in operands { @has(operand) }
}

spec fn Scope.has_group(self, group: Group) -> Bool {
  @has_all(group.items) and @has_all(group.alternatives) and @has_all(group.factors)
}
