import ./helpers { given }

fn ask(question: QuestionId) -> Operand { Operand { source: :question(question) } }

fn state_of(needed: Size, operands: [Operand], letters: Str) -> State {
  var circuit = Circuit.new()
  gate = circuit.add_gate(needed, operands)
  circuit.evaluate(given(letters))[gate]
}

test "a gate is settled as soon as enough of its operands are" {
  operands = [ask(0), ask(1), ask(2)]
  expect state_of(1, operands, "?y?").truth == :yes
  expect state_of(1, operands, "nn?").truth == :open
  expect state_of(1, operands, "nnn").truth == :no
  expect state_of(2, operands, "y?y").truth == :yes
  expect state_of(2, operands, "yn?").truth == :open
  expect state_of(2, operands, "?nn").truth == :no
  expect state_of(3, operands, "yyy").truth == :yes
  expect state_of(3, operands, "yy?").truth == :open
  expect state_of(3, operands, "??n").truth == :no
}

test "a question that's mentioned twice counts twice" {
  expect state_of(2, [ask(0), ask(0), ask(1)], "y?").truth == :yes
  expect state_of(2, [ask(0), ask(0), ask(1)], "n?").truth == :no
}

test "a negation swaps yes and no, and leaves open alone" {
  var circuit = Circuit.new()
  negated = circuit.add_gate(1, [Operand { source: :question(0), is_negated: true }])
  _ = circuit.add_gate(1, [Operand { source: :gate(negated), is_negated: true }])
  expect circuit.evaluate(given("y")).map(state => state.truth) == [:no, :yes]
  expect circuit.evaluate(given("n")).map(state => state.truth) == [:yes, :no]
  expect circuit.evaluate(given("?")).map(state => state.truth) == [:open, :open]
}
