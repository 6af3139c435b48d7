// Chooses the question to ask next.

import ./answers { Answers, QuestionId, QuestionSet, bit }
import ./circuit { Circuit }
import ./deduction { deduce }
import ./fact { Fact }
import ./rule { Rule, awaited_is_unanswered, count_waiting, other_answers_change_nothing }
import ./state { State, value_after_answer, words_per_state }
import ./tally { Row, Tally, Word, digit_in, times_set }

part lemmas/ranking

must only panic explicitly

// A question, with the number of open forms that each answer would settle, and that it matters to.
pub data Suggestion {
  question: QuestionId,
  settles_if_yes: Size,
  settles_if_no: Size,
  matters_to: Size,
}

// What the words of the tally count.
const settles_if_yes = 0
const settles_if_no = 1
const matters_to = 2

// Returns what an open form adds to the tally. An answer settles it in the lanes where its state's
// two halves differ, and a question matters where either half has it. So negation makes no
// difference. The fourth word isn't used.
pub inline fn row_for(state: [u64; words_per_state]) -> Row {
  var row: Row = [0; 4]
  for k in 0..4 {
    either = if k == matters_to { state[k] } else { 0 }
    row[k] = (state[k] ^ state[k ^ 2]) | either
  }

  row
}

// Returns the question with the highest merit, and of several, the one that was declared first.
pub fn best(candidates: QuestionSet, tally: Tally) -> Suggestion? {
  claim (result is none) == (candidates.bits == 0)
  claim if result is some(chosen) { is_best_among(chosen, candidates, tally) }

  leaders = tally.with_highest_sum(settles_if_yes, settles_if_no, among: candidates.bits)
  var best: Suggestion? = none
  for question in QuestionSet { bits: leaders }.iter() {
    invariant every other: QuestionId {
      if has_bit(_rest.bits, other) { has_bit(leaders, other) }
    }

    invariant if best is some(leader) {
      has_bit(leaders, leader.question)
        and leader == counts_for(leader.question, tally)
        and every other: QuestionId {
          if has_bit(_rest.bits, other) {
            leader.question < other
          } else {
            not (has_bit(leaders, other) and counts_for(other, tally).beats(leader))
          }
        }
    } else {
      _rest.bits == leaders
    }

    candidate = counts_for(question, tally)
    if best is some(leader) and leader.merit() >= candidate.merit() { continue }
    best = candidate
  }

  best
}

// The same for rules with facts. The answers have to include all that they imply.
pub fn best_with_facts(
  remaining: QuestionSet,
  tally: Tally,
  circuit: Circuit,
  facts: [Fact],
  answers: Answers,
) -> Suggestion? {
  outlook = Outlook { circuit, facts, answers, open_count: circuit.count_open(answers) }
  var best: Suggestion? = none
  for question in without_follow_ups(remaining, facts).iter() {
    alone = counts_for(question, tally)
    candidate = Suggestion {
      ..alone,
      settles_if_yes: outlook.settled_by(question, true, alone.settles_if_yes),
      settles_if_no: outlook.settled_by(question, false, alone.settles_if_no),
    }

    if best is some(leader) and leader.merit() >= candidate.merit() { continue }
    best = candidate
  }

  best
}

// Drops each follow-up that has a lead among these questions. The first question always stays, as a
// lead is declared before its follow-up.
fn without_follow_ups(questions: QuestionSet, facts: [Fact]) -> QuestionSet {
  var kept = questions
  for fact in facts {
    if fact is :only_if(follow_up) and questions.has(follow_up.lead) {
      kept.bits &= ~bit(follow_up.question)
    }
  }

  kept
}

// Where an interview stands, for trying one more answer.
data Outlook { circuit: read Circuit, facts: [Fact], answers: Answers, open_count: Size }

// Counts the forms that an answer would settle, with all that it implies. The lanes have already
// counted those that it settles `alone`, so the rules are only evaluated again if it implies more.
fn Outlook.settled_by(self, question: QuestionId, answer: Bool, alone: Size) -> Size {
  var supposed = @answers
  supposed.set(question, answer)
  deduced = deduce(@facts, supposed) else return 0
  if deduced.answers == supposed { return alone }
  @open_count - @circuit.count_open(deduced.answers)
}

fn counts_for(question: QuestionId, tally: Tally) -> Suggestion {
  claim result.question == question
    and result.settles_if_yes == tally.value(settles_if_yes, question)
    and result.settles_if_no == tally.value(settles_if_no, question)
    and result.matters_to == tally.value(matters_to, question)

  Suggestion {
    question,
    settles_if_yes: tally.count(settles_if_yes, question),
    settles_if_no: tally.count(settles_if_no, question),
    matters_to: tally.count(matters_to, question),
  }
}

// What both answers settle comes first, and then what's sure to be settled. The last part still
// tells questions apart when no single answer would settle anything.
fn Suggestion.merit(self) -> (Int, Int, Int) {
  (@settles_if_yes + @settles_if_no, min(@settles_if_yes, @settles_if_no), @matters_to)
}

// The definitions from here on are only for claims.

// Whether these are a question's counts, as trying each answer on each rule would find them.
spec fn Suggestion.is_true_of(self, rules: [Rule], answers: Answers) -> Bool {
  answers.get(@question) is none
    and @settles_if_yes == count_settled_by(rules, answers, @question, true)
    and @settles_if_no == count_settled_by(rules, answers, @question, false)
    and @matters_to == count_waiting(rules, answers, @question)
}

pub spec fn is_best_for(chosen: Suggestion, rules: [Rule], answers: Answers) -> Bool {
  chosen.is_true_of(rules, answers) and every rival: Suggestion {
    if rival.is_true_of(rules, answers) { not rival.beats(chosen) }
  }
}

pub spec fn count_settled_by(
  rules: [Rule],
  answers: Answers,
  question: QuestionId,
  answer: Bool,
) -> Int {
  rules.count(
    rule => rule.value(answers) is none
      and rule.value(answers.supposing(question, answer)) is not none
  )
}

pub spec fn is_best_among(chosen: Suggestion, candidates: QuestionSet, tally: Tally) -> Bool {
  candidates.has(chosen.question)
    and chosen == counts_for(chosen.question, tally)
    and every other: QuestionId {
      if candidates.has(other) { not counts_for(other, tally).beats(chosen) }
    }
}

// The order that README.md gives. It's kept apart from `merit`, in order to check that.
spec fn Suggestion.beats(self, other: Suggestion) -> Bool {
  (yes, no) = (@settles_if_yes, @settles_if_no)
  (other_yes, other_no) = (other.settles_if_yes, other.settles_if_no)
  if yes + no != other_yes + other_no { return yes + no > other_yes + other_no }
  if min(yes, no) != min(other_yes, other_no) { return min(yes, no) > min(other_yes, other_no) }
  if @matters_to != other.matters_to { return @matters_to > other.matters_to }
  @question < other.question
}
