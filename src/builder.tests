import ./helpers { truths }
import ./state { Truth }

fn truth_of(needed: Size, questions: [QuestionId], letters: Str) -> Truth {
  var builder = Builder.new()
  declared = [builder.question(0), builder.question(1), builder.question(2)]
  condition = builder.at_least(needed, questions.map(question => declared[question]))
  truths(builder.finish([condition]), letters)[0]
}

test "a gate is settled as soon as enough of its operands are" {
  operands: [QuestionId; 3] = [0, 1, 2]
  expect truth_of(1, operands, "?y?") == :yes
  expect truth_of(1, operands, "nn?") == :open
  expect truth_of(1, operands, "nnn") == :no
  expect truth_of(2, operands, "y?y") == :yes
  expect truth_of(2, operands, "yn?") == :open
  expect truth_of(2, operands, "?nn") == :no
  expect truth_of(3, operands, "yyy") == :yes
  expect truth_of(3, operands, "yy?") == :open
  expect truth_of(3, operands, "??n") == :no
}

test "a question that's mentioned twice counts twice" {
  expect truth_of(2, [0, 0, 1], "y?") == :yes
  expect truth_of(2, [0, 0, 1], "n?") == :no
}

test "a negation swaps yes and no, and leaves open alone" {
  var builder = Builder.new()
  question = builder.question(0)
  once = Operand { gate: builder.gate_for(question.negated()) }
  twice = builder.none_of([once.gate])
  circuit = builder.finish([once, twice])
  expect truths(circuit, "y") == [:no, :yes]
  expect truths(circuit, "n") == [:yes, :no]
  expect truths(circuit, "?") == [:open, :open]
}

test "nested ors share one gate, and a gate that no form needs is dropped" {
  var builder = Builder.new()
  (a, b, c) = (builder.question(0), builder.question(1), builder.question(2))
  _ = builder.at_least(2, [a, b, c])
  inner = builder.at_least(1, [a, b])
  outer = builder.at_least(1, [inner, c])
  expect builder.finish([outer]).gates[3..] == [:none_of(Span { start: 0, count: 3 })]
}
