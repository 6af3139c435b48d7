test "an answer can be given, corrected and taken back" {
  question: QuestionId = each(0, 31, 32, 63)
  var answers = Answers.new()
  answers.set(question, true)
  expect answers.get(question) == true
  answers.set(question, false)
  expect answers.get(question) == false
  expect answers.answered().list() == [question]
  answers.set(question, none)
  expect answers == Answers.new()
}

test "answers are restored from their two words" (answers: Answers) {
  expect Answers.from_words(answers.known, answers.yes) == answers
}

expect Answers.from_words(0b01, 0b10) is none

test "a question can be added to a set and removed, and twice is the same as once" {
  question: QuestionId = each(1, 31, 32, 63)
  times = each(1, 2)
  var set = QuestionSet.new()
  set.add(0)
  for _ in 0..times { set.add(question) }
  expect set.list() == [0, question]
  for _ in 0..times { set.remove(question) }
  expect set.list() == [0]
}

test "a set lists its questions in order" (set: QuestionSet) {
  var expected = List<QuestionId>()
  for question in 0..max_questions {
    if set.has(question) { expected.push(question) }
  }

  expect set.list() == expected
  expect set.count() == expected.size
}
