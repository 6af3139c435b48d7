// A client's answers, packed into two words with a bit for each question.

must only panic explicitly

// The number of bits in a word.
pub const max_questions = 64

// A question's position among the firm's questions, which is also its bit.
pub type QuestionId = Int where 0 <= it < max_questions

pub fn bit(question: QuestionId) -> u64 { u64(1) << question }

pub data QuestionSet { bits: u64 = 0 }

pub fn QuestionSet.new() -> QuestionSet {
  claim every question: QuestionId { not result.has(question) }

  QuestionSet {}
}

pub fn QuestionSet.has(self, question: QuestionId) -> Bool {
  claim result == has_bit(@bits, question)

  (@bits & bit(question)) != 0
}

pub fn QuestionSet.add(edit self, question: QuestionId) {
  claim every other: QuestionId { @has(other) == (other == question or (old self).has(other)) }

  @bits |= bit(question)
}

pub fn QuestionSet.remove(edit self, question: QuestionId) {
  claim every other: QuestionId { @has(other) == (other != question and (old self).has(other)) }

  @bits &= ~bit(question)
}

pub fn QuestionSet.count(self) -> Int { @bits.count_ones() }

// These two give the questions in the order in which they were declared.
pub fn QuestionSet.iter(self) -> QuestionIter { QuestionIter { bits: @bits } }
pub fn QuestionSet.list(self) -> List<QuestionId> { @iter().list() }

pub type QuestionIter { pub readonly bits: u64 }

pub QuestionIter is Iterator {
  fn next(edit self) -> QuestionId? {
    claim (result is none) == (old @bits == 0)
    claim if result is some(first) {
      has_bit(old @bits, first) and every question: QuestionId {
        has_bit(@bits, question) == (has_bit(old @bits, question) and question != first)
          and (first < question or not has_bit(@bits, question))
      }
    }

    claim result is none or @bits < old @bits

    if @bits == 0 { return none }
    first = @bits.trailing_zeros()
    @bits &= @bits - 1
    first
  }
}

// A question's bit is set in `known` once it's answered, and in `yes` too if the answer is yes.
pub type Answers { pub readonly known: u64, pub readonly yes: u64 } where (yes & ~known) == 0

pub Answers is Equal

// Returns the answers of an interview in which nothing has been asked.
pub fn Answers.new() -> Answers {
  claim every question: QuestionId { result.get(question) is none }

  Answers { known: 0, yes: 0 }
}

// Restores answers from their two words. Returns none if a question is marked yes but not known.
pub fn Answers.from_words(known: u64, yes: u64) -> Answers? {
  claim (result is none) == ((yes & ~known) != 0)
  claim if result is some(answers) { answers.known == known and answers.yes == yes }

  if (yes & ~known) == 0 { Answers { known, yes } } else { none }
}

// Returns true for yes, false for no, and none if the question hasn't been asked.
pub fn Answers.get(self, question: QuestionId) -> Bool? {
  claim (result is not none) == has_bit(@known, question)
  claim (result == true) == has_bit(@yes, question)

  if (@known & bit(question)) == 0 { none } else { (@yes & bit(question)) != 0 }
}

// Records or corrects an answer. With none, it takes the answer back.
pub fn Answers.set(edit self, question: QuestionId, answer: Bool?) {
  claim @get(question) == answer
  claim every other: QuestionId { other == question or @get(other) == (old self).get(other) }

  mask = bit(question)
  self = Answers {
    known: if answer is none { @known & ~mask } else { @known | mask },
    yes: if answer == true { @yes | mask } else { @yes & ~mask },
  }
}

pub fn Answers.answered(self) -> QuestionSet {
  claim every question: QuestionId { result.has(question) == (@get(question) is not none) }

  QuestionSet { bits: @known }
}

// Returns just the answers to some of the questions.
pub fn Answers.only(self, questions: QuestionSet) -> Answers {
  claim every question: QuestionId {
    result.get(question) == if questions.has(question) { @get(question) } else { none }
  }

  Answers { known: @known & questions.bits, yes: @yes & questions.bits }
}

// Answers some questions, with yes for those that are also in `yes`, and no for the rest.
pub inline fn answering(questions: u64, yes: u64) -> Answers {
  Answers { known: questions, yes: yes & questions }
}

// Returns those of some questions that have the wanted answer.
pub inline fn agreeing(answers: Answers, wants_yes: u64, wants_no: u64) -> u64 {
  (wants_yes & answers.yes) | (wants_no & (answers.known & ~answers.yes))
}

pub spec fn QuestionSet.has_only_first(self, question_count: Int) -> Bool {
  every question: QuestionId { question < question_count or not @has(question) }
}

// These answers, after one more call of `set`.
pub spec fn Answers.supposing(self, question: QuestionId, answer: Bool) -> Answers {
  opaque

  claim result.known == (@known | bit(question))
  claim result.yes == if answer { @yes | bit(question) } else { @yes & ~bit(question) }

  claim every other: QuestionId {
    result.get(other) == if other == question { answer } else { @get(other) }
  }

  var supposed = self
  supposed.set(question, answer)
  supposed
}

// Whether these answers have all of the earlier ones, and perhaps more.
pub spec fn Answers.extends(self, earlier: Answers) -> Bool {
  every question: QuestionId {
    earlier.get(question) is none or @get(question) == earlier.get(question)
  }
}

pub proof fn extending_keeps_bits(earlier: Answers, later: Answers) {
  require later.extends(earlier)
  claim (later.known & earlier.known) == earlier.known
    and (later.yes & earlier.known) == earlier.yes
}
