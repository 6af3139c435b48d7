// Chooses the question to ask next.

import ./answers { QuestionId, QuestionSet }
import ./circuit { State }
import ./lanes { Tally }

must only panic explicitly

// A question, with the number of open forms that each answer would settle, and that it matters to.
pub data Suggestion {
  question: QuestionId,
  settles_if_yes: Size,
  settles_if_no: Size,
  matters_to: Size,
}

pub type Ranking {
  pub readonly candidates: QuestionSet,
  settles_if_yes: Tally,
  settles_if_no: Tally,
  matters_to: Tally,
}

pub fn Ranking.new() -> Ranking {
  Ranking {
    candidates: QuestionSet {},
    settles_if_yes: Tally.new(),
    settles_if_no: Tally.new(),
    matters_to: Tally.new(),
  }
}

pub fn Ranking.add_form(edit self, form: State) {
  claim @candidates.bits
    == (old @candidates.bits | (if form.truth == :open { form.waiting_on } else { 0 }))

  if form.truth != :open { return }

  settled = form.turns_yes.union(form.turns_no)
  @settles_if_yes.add(settled.if_yes)
  @settles_if_no.add(settled.if_no)
  @matters_to.add(form.waiting_on)
  @candidates.bits |= form.waiting_on
}

// Returns the question with the highest merit, and of several, the one that was declared first.
pub fn Ranking.best(self) -> Suggestion? {
  claim (result is none) == (@candidates.bits == 0)
  claim if result is some(chosen) { @candidates.has(chosen.question) }

  var best: Suggestion? = none
  for question in @candidates.iter() {
    invariant (_rest.bits & ~@candidates.bits) == 0

    candidate = Suggestion {
      question,
      settles_if_yes: @settles_if_yes.count(question),
      settles_if_no: @settles_if_no.count(question),
      matters_to: @matters_to.count(question),
    }

    if best is some(leader) and leader.merit() >= candidate.merit() { continue }
    best = candidate
  }

  best
}

// What both answers settle comes first, and then what's sure to be settled. The last part still
// tells questions apart when no single answer would settle anything.
fn Suggestion.merit(self) -> (Int, Int, Int) {
  (@settles_if_yes + @settles_if_no, min(@settles_if_yes, @settles_if_no), @matters_to)
}
