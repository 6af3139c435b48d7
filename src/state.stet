// What the answers so far make of a condition, and how that follows from its parts.

import arrays
import ./answers { Answers, QuestionId, bit }
import ./lanes { all_lanes }
import ./tally { Row }

must only panic explicitly

pub type Truth = yes | no | open

pub data State {
  // The lanes in which it holds after a yes and after a no, and then those in which it still could.
  lanes: Row,

  // If it's settled, these questions' answers are enough to settle it. If it's open, the unanswered
  // ones are the questions in its open parts, and the answered ones mean nothing.
  questions: u64,

  // If it holds, this is the length of its reason. So an `or` follows its part of the lowest rank.
  rank: u8,
}

pub const open_rank: u8 = 0x7f
pub const failed_rank: u8 = 0xff

pub inline fn State.holds(self) -> Bool { @rank < open_rank }
pub inline fn State.is_open(self) -> Bool { @rank == open_rank }
pub inline fn State.has_failed(self) -> Bool { @rank > open_rank }

pub fn State.truth(self) -> Truth {
  if @holds() { :yes } else if @is_open() { :open } else { :no }
}

// The lanes of an open condition that no single answer would settle.
pub const staying_open: Row = [0, 0, all_lanes, all_lanes]

// Returns the lanes in which an open condition comes to hold, and then those in which it fails.
pub inline fn State.turning(self) -> Row {
  if_open: u64 = if @is_open() { all_lanes } else { 0 }
  var turning: Row = [0; 4]
  for k in 0..4 { turning[k] = (@lanes[k] ^ staying_open[k]) & if_open }
  turning
}

// The condition that a question has the wanted answer.
pub inline fn State.of_question(question: QuestionId, wants_yes: Bool, answers: Answers) -> State {
  own = bit(question)
  is_known = Int((answers.known & own) != 0)
  is_yes = Int((answers.yes & own) != 0)
  case = question_cases[3 * Int(wants_yes) + is_known + is_yes]

  var lanes: Row = [0; 4]
  for k in 0..4 {
    lanes[k] = case.lanes[k] ^ (case.differs_in_own_lane[k] & own)
  }

  State { lanes, questions: own, rank: case.rank }
}

data QuestionCase { rank: u8, lanes: Row, differs_in_own_lane: Row = [0; 4] }

// Looking these up takes no branch. They're for not asked, no and yes if no is wanted, and then the
// same if yes is.
const question_cases = [unasked(false), agreeing, disagreeing, unasked(true), disagreeing, agreeing]
const agreeing = QuestionCase { rank: 1, lanes: [all_lanes; 4] }
const disagreeing = QuestionCase { rank: failed_rank, lanes: [0; 4] }

fn unasked(wants_yes: Bool) -> QuestionCase {
  yes_helps: u64 = if wants_yes { all_lanes } else { 0 }
  QuestionCase {
    rank: open_rank,
    lanes: staying_open,
    differs_in_own_lane: [yes_helps, ~yes_helps, ~yes_helps, yes_helps],
  }
}

// The condition that none of the parts holds. It has no branch that depends on an answer.
pub inline fn State.none_of(count: Int, part_at: pure fn(Size) -> read State) -> State {
  first = part_at(0)
  var some_part = copy first.lanes, every_question = first.questions
  var lowest = first.rank, shortest = first.questions
  for at in 1..count {
    part = part_at(at)
    (rank, questions) = (part.rank, part.questions)
    shortest = if rank < lowest { questions } else { shortest }
    lowest = min(rank, lowest)
    every_question |= questions
    for k in 0..4 { some_part[k] |= part.lanes[k] }
  }

  // It holds where no part could, and could hold where no part does.
  var lanes: Row = [0; 4]
  for k in 0..4 { lanes[k] = ~some_part[k ^ 2] }

  State {
    lanes,
    questions: if lowest < open_rank { shortest } else { every_question },
    rank: negated_ranks[lowest] | u8(every_question.count_ones()),
  }
}

// The two fixed ranks have all of a length's bits set, so only 0 is changed by joining a length.
const negated_ranks: [u8; 256] = arrays.filled_by(rank => {
  if rank < open_rank { failed_rank } else if rank == open_rank { open_rank } else { u8(0) }
})

// The definitions from here on are only for claims.

pub spec fn truth_at(truths: [Truth], gate: Size) -> Truth { truths.get(gate) else :open }

pub spec fn keeps_settled(before: [Truth], after: [Truth]) -> Bool {
  after.size == before.size and every at, truth in before { truth == :open or after[at] == truth }
}

// A condition waits on some unanswered question exactly when it's open.
pub spec fn State.waits_properly(self, answers: Answers) -> Bool {
  ((@questions & ~answers.known) != 0) == @is_open()
}
