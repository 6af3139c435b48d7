import ./helpers { truths }

fn truth_of(needed: Size, questions: [QuestionId], letters: Str) -> Truth {
  var builder = Builder.new()
  declared = [builder.question(0), builder.question(1), builder.question(2)]
  condition = builder.at_least(needed, questions.map(question => declared[question]))
  truths(builder.finish(), [condition], letters)[0]
}

test "a gate is settled as soon as enough of its operands are" {
  operands: [QuestionId; 3] = [0, 1, 2]
  expect truth_of(1, operands, "?y?") == :yes
  expect truth_of(1, operands, "nn?") == :open
  expect truth_of(1, operands, "nnn") == :no
  expect truth_of(2, operands, "y?y") == :yes
  expect truth_of(2, operands, "yn?") == :open
  expect truth_of(2, operands, "?nn") == :no
  expect truth_of(3, operands, "yyy") == :yes
  expect truth_of(3, operands, "yy?") == :open
  expect truth_of(3, operands, "??n") == :no
}

test "a question that's mentioned twice counts twice" {
  expect truth_of(2, [0, 0, 1], "y?") == :yes
  expect truth_of(2, [0, 0, 1], "n?") == :no
}

test "a negation swaps yes and no, and leaves open alone" {
  var builder = Builder.new()
  question = builder.question(0)
  once = Operand { gate: builder.gate_for(question.negated()) }
  twice = builder.none_of([once.gate])
  circuit = builder.finish()
  expect truths(circuit, [once, twice], "y") == [:no, :yes]
  expect truths(circuit, [once, twice], "n") == [:yes, :no]
  expect truths(circuit, [once, twice], "?") == [:open, :open]
}
