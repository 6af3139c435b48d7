// Reads a firm's rules. README.md describes their syntax.

import scan { ParseError, Scanner }
import ./answers { QuestionId, QuestionSet, bit, max_questions }
import ./builder { Builder, Operand, rules_of }
import ./circuit { Circuit }
import ./fact { Fact, FollowUp }
import ./lines { byte_order_mark, line_ends, mistake_at }
import ./rule { Rule, declared_stays_declared }

must only panic explicitly

pub data Question { name: Text, prompt: Text }
pub data Form { name: Text, title: Text }

pub data Parsed {
  questions: List<Question>,
  forms: List<Form>,
  facts: List<Fact>,
  circuit: Circuit,
  rules: ProofOnly<List<Rule>>,
}

const name_characters = ascii_set_where(c => c is 'a'..='z' | 'A'..='Z' | '0'..='9' | '_' | '-')
const quote_or_line_end = ascii_set_where(c => c == '"' or line_ends.has(c))
const comment_padding = ascii_set("# \t")
const keywords: List<Text> = ["question", "let", "form", "when", "and", "or", "not", "at"]

type Parser {
  input: Scanner,
  meanings: Map<Text, Operand> = Map(),
  questions: List<Question> = [],
  forms: List<Form> = [],
  facts: List<Fact> = [],
  conditions: List<Operand> = [],
  builder: Builder,

  // The declaration that's being read has to end before the token at this offset, which is the
  // first after a commented-out start.
  cutoff: Size? = none,
}
  claim @questions.size <= max_questions
  claim are_printable(@questions, @forms)
  claim @conditions.size == @forms.size and @scope().has_all(@conditions)
  claim every _, operand in @meanings { @scope().has(operand) }
  claim every fact in @facts { fact.asks_only_first(@questions.size) }
  claim every method { (old @builder.rules).is_prefix_of(@builder.rules) }

pub fn parse(text: Str) -> Parsed fails ParseError {
  claim if succeeds { result.questions.size <= max_questions }
  claim if succeeds { not result.forms.is_empty() }
  claim if succeeds { are_printable(result.questions, result.forms) }
  claim if succeeds {
    every rule in result.rules { rule.asks_only_first(result.questions.size) }
  }

  claim if succeeds {
    every fact in result.facts { fact.asks_only_first(result.questions.size) }
  }

  claim if succeeds {
    result.rules.size == result.forms.size and result.circuit.computes(result.rules)
  }

  var parser = Parser { input: scan.new(text), builder: Builder.new() }
  _ = parser.input.eat(byte_order_mark)
  while parser.token_offset() < text.size {
    parser.read_unbroken_declaration() catch mistake {
      fail mistake_at(text, mistake.offset, mistake.message)
    }
  }

  // An empty file, or one that's cut short, would otherwise tell every client that they need none.
  if parser.forms.is_empty() {
    fail mistake_at(text, text.size, "the rules declare no form")
  }

  Parser { questions, forms, facts, conditions, builder, .. } = take parser
  Parsed {
    questions,
    forms,
    facts,
    circuit: builder.finish(conditions),
    rules: proof_only(rules_of(conditions)),
  }
}

// What follows a commented-out start may be the rest of that form or `let`, which would silently
// change this declaration. Any mistake that's found beyond the cutoff comes second.
fn Parser.read_unbroken_declaration(edit self) {
  claim if succeeds { @input.remaining() < old @input.remaining() }

  @cutoff = none
  @read_declaration() catch mistake {
    @expect_no_cutoff_before(mistake.offset)
    fail mistake
  }

  @expect_no_cutoff_before(@input.offset())
}

fn Parser.expect_no_cutoff_before(self, offset: Size) {
  if @cutoff is some(cutoff) and cutoff < offset {
    fail @input.error_at(
      cutoff,
      "a declaration can't carry on past a commented-out `form` or `let`",
    )
  }
}

// A name gets its meaning only after its condition is read, so no rule can depend on itself.
fn Parser.read_declaration(edit self) {
  claim if succeeds { @input.remaining() < old @input.remaining() }

  if @eat_keyword("question") {
    id = QuestionId.of(@questions.size)
      else fail @input.error("there can be at most {max_questions} questions")
    name = @read_new_name()
    prompt = @read_quoted()
    prove every rule: Rule {
      if rule.asks_only_first(id) { rule.asks_only_first(id + 1) }
    } by {
      declared_stays_declared(rule, id)
    }

    @meanings[name] = Operand.asking(id)
    @questions.push(Question { name, prompt })
  } else if @eat_keyword("let") {
    name = @read_new_name()
    @expect_symbol("=")
    condition = @read_condition()
    @meanings[name] = condition.named()
  } else if @eat_keyword("form") {
    name = @read_new_name()
    title = @read_quoted()
    @expect_keyword("when")
    condition = @read_condition()
    @meanings[name] = condition.named()
    @forms.push(Form { name, title })
    @conditions.push(condition)
  } else if @eat_keyword("fact") {
    fact = @read_fact()
    @facts.push(fact)
  } else {
    fail @input.error("expected `question`, `fact`, `let` or `form`")
  }
}

fn Parser.read_fact(edit self) -> Fact {
  claim if succeeds { result.asks_only_first(@questions.size) }
  claim if succeeds { @input.remaining() <= old @input.remaining() }

  if @eat_keyword("at") {
    @expect_keyword("most")
    @expect_keyword("one")
    return :at_most_one(@read_question_list())
  }

  // A question may be named `exactly`, so only the next word tells which kind of fact this is.
  offset = @token_offset()
  name = @read_name()
  is_follow_up = @eat_keyword("only")
  if name == "exactly" and not is_follow_up {
    @expect_keyword("one")
    return :exactly_one(@read_question_list())
  }

  question = @question_named(name, offset)
  if not is_follow_up { fail @input.error("expected `only`") }
  @expect_keyword("if")
  lead_answer = not @eat_keyword("not")
  lead_offset = @token_offset()
  lead = @read_other_question(QuestionSet { bits: bit(question) })
  if lead >= question {
    fail @input.error_at(lead_offset, "a lead has to be declared before its follow-up, `{name}`")
  }

  :only_if(FollowUp { question, lead, lead_answer })
}

// Reads a list such as `of (a, b)`.
fn Parser.read_question_list(edit self) -> QuestionSet {
  claim if succeeds { result.has_only_first(@questions.size) }
  claim if succeeds { @input.remaining() <= old @input.remaining() }

  @expect_keyword("of")
  offset = @token_offset()
  @expect_symbol("(")
  var listed = QuestionSet {}
  loop {
    listed.bits |= bit(@read_other_question(listed))
    if not @eat_symbol(",") { break }
  }

  @expect_symbol(")")
  if listed.count() < 2 {
    fail @input.error_at(offset, "expected at least two questions")
  }

  listed
}

// Reads a question that this fact hasn't named yet.
fn Parser.read_other_question(edit self, named: QuestionSet) -> QuestionId {
  claim if succeeds { result < @questions.size }
  claim if succeeds { @input.remaining() < old @input.remaining() }

  offset = @token_offset()
  name = @read_name()
  question = @question_named(name, offset)
  if named.has(question) {
    fail @input.error_at(offset, "`{name}` is already in this fact")
  }

  question
}

fn Parser.question_named(self, name: Str, offset: Size) -> QuestionId {
  claim if succeeds { result < @questions.size }

  if @questions.find_where(question => question.name == name) is some(position) {
    return QuestionId(position)
  }

  problem = if @meanings.has(name) { "isn't a question" } else { "isn't declared above" }
  fail @input.error_at(offset, "`{name}` {problem}")
}

// A condition, or a part of one in parentheses, that has been read up to some operand.
data Group {
  is_negated: Bool = false,
  at_least: Threshold? = none,
  items: List<Operand> = [],         // These came before a comma.
  alternatives: List<Operand> = [],  // These came before an `or` in the current item.
  factors: List<Operand> = [],       // These are joined by `and` in the current alternative.
}

data Threshold { needed: Int, offset: Size }

// The groups that enclose the current one are kept in a list, so nesting needs no limit.
fn Parser.read_condition(edit self) -> Operand {
  claim if succeeds { @scope().has(result) }
  claim if succeeds { @input.remaining() <= old @input.remaining() }

  var enclosing = List<Group>(), group = Group {}
  loop {
    invariant (old @builder.rules).is_prefix_of(@builder.rules) and @scope().has_group(group)
    invariant every outer in enclosing { @scope().has_group(outer) }
    decreases @input.remaining()

    var is_negated = false
    while @eat_keyword("not") { is_negated = not is_negated }

    if @read_opening(is_negated) is some(inner) {
      enclosing.push(replace(edit group, inner))
      continue
    }

    group.factors.push(negated_if(is_negated, @read_reference()))
    while not @read_connective(edit group) {
      invariant (old @builder.rules).is_prefix_of(@builder.rules) and @scope().has_group(group)
      invariant every each in enclosing { @scope().has_group(each) }

      outer = enclosing.pop() else return @finish_group(edit group)
      @expect_symbol(")")
      operand = @finish_group(edit group)
      group = outer
      group.factors.push(operand)
    }
  }
}

// Reads `(` or `at least 2 of (`, if one comes next.
fn Parser.read_opening(edit self, is_negated: Bool) -> Group? {
  claim @input.remaining() <= old @input.remaining()
  claim if succeeds and result is not none { @input.remaining() < old @input.remaining() }

  if @eat_symbol("(") { return Group { is_negated } }
  if not @eat_keyword("at") { return none }

  @expect_keyword("least")
  offset = @token_offset()
  needed = @input.eat_word(name_characters).to_int()
    else fail @input.error_at(offset, "expected a number of conditions")
  @expect_keyword("of")
  @expect_symbol("(")
  Group { is_negated, at_least: Threshold { needed, offset } }
}

// Reads `and`, `or` or a list's comma, and returns false if none of them comes next.
fn Parser.read_connective(edit self, edit group: Group) -> Bool {
  require not group.factors.is_empty()
  proved require @scope().has_group(group)
  claim @scope().has_group(group)
  claim @input.remaining() <= old @input.remaining()
  claim result or not group.factors.is_empty()

  if @eat_keyword("or") {
    @finish_alternative(edit group)
    true
  } else if group.at_least is not none and @eat_symbol(",") {
    item = @finish_item(edit group)
    group.items.push(item)
    true
  } else {
    @eat_keyword("and")
  }
}

fn Parser.finish_alternative(edit self, edit group: Group) {
  require not group.factors.is_empty()
  proved require @scope().has_group(group)
  claim @scope().has_group(group)
  claim not group.alternatives.is_empty()

  group.alternatives.push(@builder.at_least(group.factors.size, group.factors))
  group.factors.clear()
}

fn Parser.finish_item(edit self, edit group: Group) -> Operand {
  require not group.factors.is_empty()
  proved require @scope().has_group(group)
  claim @scope().has_group(group) and @scope().has(result)

  @finish_alternative(edit group)
  @builder.at_least(1, replace(edit group.alternatives, []))
}

fn Parser.finish_group(edit self, edit group: Group) -> Operand {
  require not group.factors.is_empty()
  proved require @scope().has_group(group)
  claim if succeeds { @scope().has(result) }

  last = @finish_item(edit group)
  threshold = group.at_least else return negated_if(group.is_negated, last)
  group.items.push(last)

  // Any other number is a slip that would decide a form for every client, whatever they answer.
  if not 1 <= threshold.needed <= group.items.size {
    fail @input.error_at(threshold.offset, "expected a number from 1 to {group.items.size}")
  }

  negated_if(group.is_negated, @builder.at_least(threshold.needed, group.items))
}

fn negated_if(is_negated: Bool, operand: Operand) -> Operand {
  if is_negated { operand.negated() } else { operand }
}

fn Parser.read_reference(edit self) -> Operand {
  claim if succeeds { @scope().has(result) }
  claim if succeeds { @input.remaining() < old @input.remaining() }

  offset = @token_offset()
  name = @read_name()
  @meanings.get(name) else fail @input.error_at(offset, "`{name}` isn't declared above")
}

fn Parser.read_new_name(edit self) -> Text {
  claim if succeeds { @input.remaining() <= old @input.remaining() }

  offset = @token_offset()
  name = @read_name()
  if @meanings.has(name) { fail @input.error_at(offset, "`{name}` is already declared") }

  name
}

fn Parser.read_name(edit self) -> Text {
  claim if succeeds { @input.remaining() < old @input.remaining() }

  offset = @token_offset()
  name: Text = @input.eat_word(name_characters)
  if not is_name(name) { fail @input.error_at(offset, "expected a name") }
  name
}

inline fn is_name(word: Str) -> Bool { not word.is_empty() and not keywords.has(word) }

// Reads text in double quotes, in which two quotes stand for one. It has to end on its own line,
// or a forgotten quote could swallow the declarations that follow.
fn Parser.read_quoted(edit self) -> Text {
  claim if succeeds { is_printable(result) }
  claim @input.remaining() <= old @input.remaining()

  if not @eat_symbol("\"") { fail @input.error("expected text in double quotes") }

  var text = "", from_start = copy @input
  loop {
    text.add(@input.eat_until_one_of(quote_or_line_end))
    if not @input.eat("\"") { fail @input.error("expected a closing quote") }
    if not @input.eat("\"") { break }
    text.push('"')
  }

  // The first test only saves time.
  if text.has_controls() and text.chars.any(is_barred_control) {
    _ = from_start.eat_chars_while(c => not is_barred_control(c))
    fail from_start.error("a prompt or a title can't hold a control character other than a tab")
  }

  prove every c in text.char_list() { not is_barred_control(c) }
  text
}

// Printed in a terminal, these could clear the screen or overwrite a verdict.
fn is_barred_control(c: Char) -> Bool {
  c != '\t' and c is '\u{0}'..='\u{1f}' | '\u{7f}'..='\u{9f}'
}

fn Parser.eat_symbol(edit self, symbol: Str) -> Bool {
  claim @input.remaining() <= old @input.remaining() - if result { symbol.size } else { 0 }

  @skip_blanks()
  @input.eat(symbol)
}

fn Parser.expect_symbol(edit self, symbol: Str) {
  claim @input.remaining() <= old @input.remaining()

  if not @eat_symbol(symbol) { fail @input.error("expected `{symbol}`") }
}

fn Parser.eat_keyword(edit self, keyword: Str) -> Bool {
  claim @input.remaining() <= old @input.remaining() - if result { keyword.size } else { 0 }

  @skip_blanks()
  @input.eat_keyword(keyword, name_characters)
}

fn Parser.expect_keyword(edit self, keyword: Str) {
  claim @input.remaining() <= old @input.remaining()

  if not @eat_keyword(keyword) { fail @input.error("expected `{keyword}`") }
}

fn Parser.token_offset(edit self) -> Size {
  claim @input.remaining() <= old @input.remaining()

  @skip_blanks()
  @input.offset()
}

// Skips spaces and comments. It runs several times for each token, so it's kept small.
inline fn Parser.skip_blanks(edit self) {
  claim @input.remaining() <= old @input.remaining()

  token_end = @input.offset()
  if @input.skip_to_token() == '#' { @skip_comments(token_end) }
}

// The scanner's own comments would run on past any line break but LF.
fn Parser.skip_comments(edit self, token_end: Size) {
  claim @input.remaining() <= old @input.remaining()

  while @input.eat_token("#") { _ = @input.eat_chars_while(c => not is_line_break(c)) }
  if @cutoff is none and has_commented_out_start(@input.text_since(token_end)) {
    @cutoff = @input.offset()
  }
}

// Takes all that lies between two tokens. Its first and last lines don't count, since they hold
// those tokens too.
fn has_commented_out_start(blanks: Str) -> Bool {
  var rest = blanks.cut_in(line_ends).1 else return false
  while rest.cut_in(line_ends) is (line, some(after)) {
    if is_commented_out_start(line) { return true }
    rest = after
  }

  false
}

// Takes a line that has no token.
fn is_commented_out_start(line: Str) -> Bool {
  var comment = scan.new(line.trim_start().trim_start_chars(comment_padding))
  symbol = match comment.eat_while(name_characters) {
    "form" => "\""
    "let" => "="
    else => return false
  }

  is_name(comment.eat_word(name_characters)) and comment.eat_token(symbol)
}

// Editors disagree on whether the last four start a new line. They aren't spaces, so they're
// refused after a comment just as between two words.
fn is_line_break(c: Char) -> Bool {
  c is '\n' | '\r' | '\u{c}' | '\u{b}' | '\u{85}' | '\u{2028}' | '\u{2029}'
}

// The definitions from here on are only for claims.

// Whether no prompt or title has a control character other than a tab.
pub spec fn are_printable(questions: [Question], forms: [Form]) -> Bool {
  (every question in questions { is_printable(question.prompt) })
    and every form in forms { is_printable(form.title) }
}

spec fn is_printable(text: Str) -> Bool {
  every code in utf8_chars(text) { code == 0x09 or 0x20 <= code <= 0x7e or code >= 0xa0 }
}

// What an operand may refer to: the gates that are built, and the questions that are declared.
spec data Scope { gate_rules: List<Rule>, question_count: Int }

spec fn Parser.scope(self) -> Scope {
  Scope { gate_rules: @builder.rules, question_count: @questions.size }
}

spec fn Scope.has(self, operand: Operand) -> Bool {
  operand.is_among(@gate_rules) and operand.rule.asks_only_first(@question_count)
}

spec fn Scope.has_all(self, operands: [Operand]) -> Bool {
  every operand in operands { @has(operand) }
}

spec fn Scope.has_group(self, group: Group) -> Bool {
  @has_all(group.items) and @has_all(group.alternatives) and @has_all(group.factors)
}
