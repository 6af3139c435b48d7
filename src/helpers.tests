import ./answers { Answers }
import ./circuit { Circuit }
import ./state { Truth }

// Reads a letter for each question: y for yes, n for no and ? for not asked.
pub fn given(letters: Str) -> Answers {
  var answers = Answers.new()
  for question, letter in letters.bytes {
    if letter != '?' { answers.set(question, letter == 'y') }
  }

  answers
}

// Declares the questions a, b, c and d on the line before some rules.
pub fn with_questions(rules: Str) -> Text {
  `question a "A?" question b "B?" question c "C?" question d "D?"` + "\n{rules}"
}

pub fn truths(circuit: Circuit, letters: Str) -> List<Truth> {
  states = circuit.evaluate(given(letters))
  circuit.outputs.map(output => {
    state = states[output.gate]
    if state.is_open() {
      Truth.open
    } else if state.holds() != output.is_negated {
      :yes
    } else {
      :no
    }
  })
}
