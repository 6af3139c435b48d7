// Chooses the question to ask next.

import ./answers { Answers, QuestionId, QuestionSet, max_questions }
import ./circuit { Circuit }
import ./closure { closure_is_closed, closure_of, in_conflict, no_facts_imply_nothing }
import ./deduction { deduce }
import ./fact { Fact }
import ./rule {
  Rule, are_awaited, awaited_is_unanswered, count_waiting, other_answers_change_nothing,
  settled_rule_stays,
}
import ./state { State, value_after_answer, words_per_state }
import ./tally { Row, Tally, WordIndex, digit_in, times_set }

part lemmas/ranking

must only panic explicitly

// A question, with the number of open forms that each answer would settle, and that it matters to.
pub data Suggestion {
  question: QuestionId,
  settles_if_yes: Size,
  settles_if_no: Size,
  matters_to: Size,
}

// What the words of the tally count.
const settles_if_yes = 0
const settles_if_no = 1
const matters_to = 2

// Returns what an open form adds to the tally. An answer settles it in the lanes where its state's
// two halves differ, and a question matters where either half has it. So negation makes no
// difference. The fourth word isn't used.
pub inline fn row_for(state: [u64; words_per_state]) -> Row {
  var row: Row = [0; 4]
  for k in 0..4 {
    either = if k == matters_to { state[k] } else { 0 }
    row[k] = (state[k] ^ state[k ^ 2]) | either
  }

  row
}

// Where an interview stands once its forms are judged.
pub data Outlook {
  circuit: read Circuit,
  facts: [Fact],
  answers: Answers,  // These include all that they imply.
  remaining: QuestionSet,
  tally: read Tally,  // This has counted a row for each open form.
  rules: ProofOnly<List<Rule>>,
}

// Returns the question to ask next, or none if no question remains.
pub inline fn Outlook.suggestion(self, put_off: QuestionSet) -> Suggestion? {
  proved require @is_accurate()
  claim (result is none) == (@remaining.bits == 0)
  claim if result is some(chosen) {
    is_best_suggestion(chosen, put_off, @rules, @facts, @answers)
  }

  if @remaining.bits == 0 { return none }  // This only saves time.

  // Follow-ups are dropped first, since a lead that's put off still holds them back.
  eligible = without_follow_ups(@remaining, @facts)
  proof candidates_are_right(eligible, @remaining, @rules, @facts, @answers)
  candidates = passing_over(eligible, put_off)
  if not @facts.is_empty() { return best_after_trials(candidates, self) }

  proof tally_has_the_contenders(self)
  top_of_tally(candidates, @tally)
}

// Drops each follow-up that has a lead among these questions. The first question always stays, as a
// lead is declared before its follow-up.
inline fn without_follow_ups(questions: QuestionSet, facts: [Fact]) -> QuestionSet {
  claim (result.bits == 0) == (questions.bits == 0)
  claim are_without_follow_ups(result, questions, facts)

  var kept = questions
  for at, fact in facts {
    // The facts so far have dropped their follow-ups, but not the first question.
    invariant are_without_follow_ups(kept, questions, facts[..at])
    invariant if questions.bits == 0 {
      kept.bits == 0
    } else {
      has_bit(kept.bits, questions.bits.trailing_zeros())
    }

    if fact is :only_if(follow_up) and questions.has(follow_up.lead) {
      kept.remove(follow_up.question)
    }
  }

  kept
}

// Drops the questions that are put off, unless that would leave none. A report without a suggestion
// would look like a finished interview.
inline fn passing_over(questions: QuestionSet, put_off: QuestionSet) -> QuestionSet {
  claim (result.bits == 0) == (questions.bits == 0)
  claim are_passing_over(result, questions, put_off)

  rest = QuestionSet { bits: questions.bits & ~put_off.bits }
  if rest.bits == 0 { questions } else { rest }
}

// Tries both answers to each candidate, and returns the one with the highest merit. Of several, it
// returns the one that was declared first.
fn best_after_trials(candidates: QuestionSet, outlook: Outlook) -> Suggestion? {
  proved require outlook.is_accurate()
  proved require every question: QuestionId {
    if candidates.has(question) {
      may_be_suggested(question, outlook.rules, outlook.facts, outlook.answers)
    }
  }

  claim (result is none) == (candidates.bits == 0)
  claim if result is some(chosen) { is_ahead_so_far(chosen, max_questions, candidates, outlook) }

  open_count = outlook.circuit.count_open(outlook.answers, proof_only(outlook.rules))
  var best: Suggestion? = none
  for question in 0..max_questions {
    invariant if best is some(leader) {
      leader.question < question and is_ahead_so_far(leader, question, candidates, outlook)
    } else {
      every other: QuestionId { other >= question or not candidates.has(other) }
    }

    if not candidates.has(question) { continue }
    direct = counts_for(question, outlook.tally)
    candidate = Suggestion {
      ..direct,
      settles_if_yes: outlook.try_answer(question, true, direct.settles_if_yes, open_count),
      settles_if_no: outlook.try_answer(question, false, direct.settles_if_no, open_count),
    }

    prove candidate.is_contender(outlook.rules, outlook.facts, outlook.answers)
    if best is some(leader) and leader.merit() >= candidate.merit() { continue }
    best = candidate
  }

  best
}

// Counts the forms that an answer would settle, with all that it implies. The lanes have already
// counted its `direct` gain, so the rules are only evaluated again if it implies more.
fn Outlook.try_answer(
  self,
  question: QuestionId,
  answer: Bool,
  direct: Size,
  open_count: Size,
) -> Size {
  proved require @circuit.computes(@rules) and @answers.get(question) is none
  proved require open_count == @rules.count(rule => rule.value(@answers) is none)
  proved require direct == direct_gain(@rules, @answers, question, answer)
  claim result == total_gain(@rules, @facts, @answers, question, answer)

  var supposed = @answers
  supposed.set(question, answer)
  prove supposed == @answers.supposing(question, answer)
  deduced = deduce(@facts, supposed) else return 0
  if deduced.answers == supposed { return direct }

  proof closure_is_closed(@facts, supposed)
  proof open_rules_only_dwindle(@rules, @answers, deduced.answers)
  open_count - @circuit.count_open(deduced.answers, proof_only(@rules))
}

// Without facts an answer implies nothing, so the tally already has each candidate's counts. This
// repeats the search in `best_after_trials` for speed: it compares all the candidates at once, and
// reads the counts of just those that tie for the highest sum.
fn top_of_tally(candidates: QuestionSet, tally: Tally) -> Suggestion? {
  claim (result is none) == (candidates.bits == 0)
  claim if result is some(chosen) { tops_the_tally(chosen, candidates, tally) }

  leaders = tally.with_highest_sum(settles_if_yes, settles_if_no, among: candidates.bits)
  var best: Suggestion? = none
  for question in QuestionSet { bits: leaders }.iter() {
    invariant every other: QuestionId {
      if has_bit(_rest.bits, other) { has_bit(leaders, other) }
    }

    invariant if best is some(leader) {
      has_bit(leaders, leader.question)
        and leader == counts_for(leader.question, tally)
        and every other: QuestionId {
          if has_bit(_rest.bits, other) {
            leader.question < other
          } else {
            not (has_bit(leaders, other) and counts_for(other, tally).beats(leader))
          }
        }
    } else {
      _rest.bits == leaders
    }

    candidate = counts_for(question, tally)
    if best is some(leader) and leader.merit() >= candidate.merit() { continue }
    best = candidate
  }

  best
}

fn counts_for(question: QuestionId, tally: Tally) -> Suggestion {
  claim result.question == question
    and result.settles_if_yes == tally.value(settles_if_yes, question)
    and result.settles_if_no == tally.value(settles_if_no, question)
    and result.matters_to == tally.value(matters_to, question)

  Suggestion {
    question,
    settles_if_yes: tally.count(settles_if_yes, question),
    settles_if_no: tally.count(settles_if_no, question),
    matters_to: tally.count(matters_to, question),
  }
}

// What both answers settle comes first, and then what's sure to be settled. The last part still
// tells questions apart when no single answer would settle anything.
fn Suggestion.merit(self) -> (Int, Int, Int) {
  (@settles_if_yes + @settles_if_no, min(@settles_if_yes, @settles_if_no), @matters_to)
}

// The definitions from here on are only for claims. Their answers include all that they imply.

// Whether this is the contender that comes first.
pub spec fn is_best_suggestion(
  chosen: Suggestion,
  put_off: QuestionSet,
  rules: [Rule],
  facts: [Fact],
  answers: Answers,
) -> Bool {
  chosen.is_contender(rules, facts, answers) and every rival: Suggestion {
    if rival.is_contender(rules, facts, answers) { not rival.comes_before(chosen, put_off) }
  }
}

// Whether this is a question that may be suggested, with the counts that a report should give it.
spec fn Suggestion.is_contender(self, rules: [Rule], facts: [Fact], answers: Answers) -> Bool {
  may_be_suggested(@question, rules, facts, answers)
    and @settles_if_yes == total_gain(rules, facts, answers, @question, true)
    and @settles_if_no == total_gain(rules, facts, answers, @question, false)
    and @matters_to == count_waiting(rules, answers, @question)
}

// Whether a question still matters, and none of its own leads does.
spec fn may_be_suggested(
  question: QuestionId,
  rules: [Rule],
  facts: [Fact],
  answers: Answers,
) -> Bool {
  opaque

  claim if result { count_waiting(rules, answers, question) > 0 }

  count_waiting(rules, answers, question) > 0 and every fact in facts {
    if fact is :only_if(follow_up) and follow_up.question == question {
      count_waiting(rules, answers, follow_up.lead) == 0
    }
  }
}

// The number of open forms that an answer would settle, together with all that it implies.
pub spec fn total_gain(
  rules: [Rule],
  facts: [Fact],
  answers: Answers,
  question: QuestionId,
  answer: Bool,
) -> Int {
  opaque
  supposed = answers.supposing(question, answer)
  if in_conflict(facts, supposed) { return 0 }
  later = closure_of(facts, supposed)
  rules.count(rule => rule.value(answers) is none and rule.value(later) is not none)
}

// A question that's put off comes after every one that isn't, whatever their counts.
spec fn Suggestion.comes_before(self, other: Suggestion, put_off: QuestionSet) -> Bool {
  if put_off.has(@question) == put_off.has(other.question) { return @beats(other) }
  put_off.has(other.question)
}

// The order that README.md gives. It's kept apart from `merit`, in order to check that.
spec fn Suggestion.beats(self, other: Suggestion) -> Bool {
  (yes, no) = (@settles_if_yes, @settles_if_no)
  (other_yes, other_no) = (other.settles_if_yes, other.settles_if_no)
  if yes + no != other_yes + other_no { return yes + no > other_yes + other_no }
  if min(yes, no) != min(other_yes, other_no) { return min(yes, no) > min(other_yes, other_no) }
  if @matters_to != other.matters_to { return @matters_to > other.matters_to }
  @question < other.question
}

// The number of open forms that an answer would settle by itself, which is what the lanes count.
pub spec fn direct_gain(
  rules: [Rule],
  answers: Answers,
  question: QuestionId,
  answer: Bool,
) -> Int {
  rules.count(
    rule => rule.value(answers) is none
      and rule.value(answers.supposing(question, answer)) is not none
  )
}

// Whether this is an unanswered question, with the counts that it would have without facts.
spec fn Suggestion.has_direct_counts(self, rules: [Rule], answers: Answers) -> Bool {
  answers.get(@question) is none
    and @settles_if_yes == direct_gain(rules, answers, @question, true)
    and @settles_if_no == direct_gain(rules, answers, @question, false)
    and @matters_to == count_waiting(rules, answers, @question)
}

// Here every unanswered question is a rival, and not just the contenders. But only one that matters
// can stand in for one that's put off.
pub spec fn outranks_every_question(
  chosen: Suggestion,
  put_off: QuestionSet,
  rules: [Rule],
  answers: Answers,
) -> Bool {
  chosen.has_direct_counts(rules, answers) and every rival: Suggestion {
    if rival.has_direct_counts(rules, answers) {
      if rival.matters_to > 0 {
        not rival.comes_before(chosen, put_off)
      } else {
        not rival.beats(chosen)
      }
    }
  }
}
