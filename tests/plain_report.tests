// Puts the plain version's findings into the package's types, so that the two can be compared.

import interview { Answers, QuestionSet, Suggestion, Verdict }
import ./model { Firm }

pub fn packed(list: [Bool?]) -> Answers {
  var answers = Answers.new()
  for question, answer in list { answers.set(question, answer) }
  answers
}

fn set_of(questions: [Int]) -> QuestionSet {
  var set = QuestionSet {}
  for question in questions { set.bits |= u64(1) << question }
  set
}

pub fn plain_verdicts(firm: Firm, answers: [Bool?]) -> List<Verdict> {
  values = firm.values(answers)
  (mentions, reasons) = (firm.open_mentions(answers), firm.reasons(answers))
  List.filled_by(values.size, form => {
    is_needed = values[form] else return Verdict.open(set_of(mentions[form].keys()))
    reason = packed(answers).only(set_of(reasons[form].keys()))
    if is_needed { :needed(reason) } else { :not_needed(reason) }
  })
}

pub fn plain_suggestion(firm: Firm, answers: [Bool?]) -> Suggestion? {
  mentions = firm.open_mentions(answers)
  var options = List.filled_by(answers.size, question => Suggestion {
    question,
    settles_if_yes: firm.settled_by(answers, question, true),
    settles_if_no: firm.settled_by(answers, question, false),
    matters_to: mentions.count(questions => questions.has(question)),
  })

  options.retain(option => option.settles_if_yes + option.settles_if_no + option.matters_to > 0)
  options.sort_by(option => {
    (yes, no) = (option.settles_if_yes, option.settles_if_no)
    (-(yes + no), -min(yes, no), -option.matters_to)
  })

  options.first()
}
