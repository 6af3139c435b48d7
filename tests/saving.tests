// Saves answers as text, in the way that README.md shows.

import interview { Answers }

data Saved { known: Text, yes: Text }

fn save(answers: Answers) -> Saved { Saved { known: "{answers.known}", yes: "{answers.yes}" } }

fn restore(saved: Saved) -> Answers? {
  Answers.from_words(try saved.known.to_u64(), try saved.yes.to_u64())
}

test "answers that floating point would round come back from text unchanged" {
  var answers = Answers.new()
  for question in [0, 53, 63] { answers.set(question, true) }
  answers.set(1, false)
  expect save(answers) == Saved { known: "9232379236109516803", yes: "9232379236109516801" }
  expect restore(save(answers)) == answers
}

test "any answers come back from text unchanged" (answers: Answers) {
  expect restore(save(answers)) == answers
}
