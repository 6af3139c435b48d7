import ./helpers { Truth, truths }

fn ask(question: QuestionId) -> Operand { Operand.asking(question) }

fn truth_of(needed: Size, questions: [QuestionId], letters: Str) -> Truth {
  var builder = Builder.new()
  condition = builder.at_least(needed, questions.map(ask))
  truths(builder.finish([condition]), letters)[0]
}

test "a gate is settled as soon as enough of its operands are" {
  operands: [QuestionId; 3] = [0, 1, 2]
  expect truth_of(1, operands, "?y?") == :yes
  expect truth_of(1, operands, "nn?") == :open
  expect truth_of(1, operands, "nnn") == :no
  expect truth_of(2, operands, "y?y") == :yes
  expect truth_of(2, operands, "yn?") == :open
  expect truth_of(2, operands, "?nn") == :no
  expect truth_of(3, operands, "yyy") == :yes
  expect truth_of(3, operands, "yy?") == :open
  expect truth_of(3, operands, "??n") == :no
}

test "a question that's mentioned twice counts twice" {
  expect truth_of(2, [0, 0, 1], "y?") == :yes
  expect truth_of(2, [0, 0, 1], "n?") == :no
}

test "a negation swaps yes and no, and leaves open alone" {
  var builder = Builder.new()
  once = builder.combine(1, [ask(0).negated()])
  twice = builder.combine(1, [once.negated()])
  circuit = builder.finish([once, twice])
  expect truths(circuit, "y") == [:no, :yes]
  expect truths(circuit, "n") == [:yes, :no]
  expect truths(circuit, "?") == [:open, :open]
}

test "nested ors share one gate, and a gate that no form needs is dropped" {
  var builder = Builder.new()
  _ = builder.at_least(2, [ask(0), ask(1), ask(2)])
  inner = builder.at_least(1, [ask(1), ask(2)])
  outer = builder.at_least(1, [ask(0), inner])
  expect builder.finish([outer]).steps.size == 1
}

test "nested ors stay apart if merging them would change a reason" {
  var builder = Builder.new()
  inner = builder.at_least(1, [ask(0), ask(1)])
  outer = builder.at_least(1, [inner, ask(2)])
  expect builder.finish([outer]).steps.size == 2
}

test "gates that don't read each other share a block" {
  var builder = Builder.new(), conditions = List<Operand>()
  for question in 0..17 {
    conditions.push(builder.at_least(2, [ask(question), ask(63)]))
  }

  expect builder.finish(conditions).steps.size == 3
}
