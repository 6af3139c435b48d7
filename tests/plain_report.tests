// Puts the plain version's findings into the package's types, so that the two can be compared.

import interview { Answers, Assessment, ImpliedAnswer, Report, Suggestion, Verdict }
import /src/helpers { set_of }
import ./model { Firm }

pub fn packed(list: [Bool?]) -> Answers {
  var answers = Answers.new()
  for question, answer in list { answers.set(question, answer) }
  answers
}

pub fn outcome(verdict: Verdict) -> Bool? {
  match verdict {
    :needed(_) => true
    :not_needed(_) => false
    :open(_) => none
  }
}

pub fn plain_verdicts(firm: Firm, answers: [Bool?]) -> List<Verdict> {
  values = firm.values(answers)
  (mentions, reasons) = (firm.open_mentions(answers), firm.reasons(answers))
  List.filled_by(values.size, form => {
    is_needed = values[form] else return Verdict.open(set_of(mentions[form].keys()))
    reason = packed(answers).only(set_of(reasons[form].keys()))
    if is_needed { :needed(reason) } else { :not_needed(reason) }
  })
}

pub fn plain_suggestion(firm: Firm, answers: [Bool?], put_off: [Int] = []) -> Suggestion? {
  mentions = firm.open_mentions(answers)
  var options = List.filled_by(answers.size, question => Suggestion {
    question,
    settles_if_yes: firm.settled_by(answers, question, true),
    settles_if_no: firm.settled_by(answers, question, false),
    matters_to: mentions.count(questions => questions.has(question)),
  })

  options.retain(option => option.matters_to > 0)
  for fact in firm.facts {
    if fact is :only_if(follow_up, lead, _) and mentions.any(questions => questions.has(lead)) {
      options.retain(option => option.question != follow_up)
    }
  }

  // Those that are put off come last, so one is suggested only if there's no other.
  options.sort_by(option => {
    (yes, no) = (option.settles_if_yes, option.settles_if_no)
    (put_off.has(option.question), -(yes + no), -min(yes, no), -option.matters_to)
  })

  options.first()
}

pub fn plain_assessment(firm: Firm, given: [Bool?], put_off: [Int] = []) -> Assessment {
  model.Deduced { answers, reasons } =
    firm.deduce(given) else return :conflict(packed(firm.conflict_in(given)))

  var implied = List<ImpliedAnswer>()
  for question, deduced in answers {
    if deduced is some(answer) and given[question] is none {
      reason = packed(given).only(set_of(reasons[question]))
      implied.push(ImpliedAnswer { question, answer, reason })
    }
  }

  verdicts = plain_verdicts(firm, answers).map(verdict => match verdict {
    :needed(reason) => Verdict.needed(traced(reason, reasons, given))
    :not_needed(reason) => :not_needed(traced(reason, reasons, given))
    :open(_) => verdict
  })

  remaining = set_of(firm.open_mentions(answers).flat_map(questions => questions.keys()))
  :report(Report { verdicts, remaining, next: plain_suggestion(firm, answers, put_off), implied })
}

fn traced(reason: Answers, reasons: [List<Int>], given: [Bool?]) -> Answers {
  packed(given).only(set_of(reason.answered().list().flat_map(question => reasons[question])))
}
