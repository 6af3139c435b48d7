// Works out which forms a client needs from a firm's rules and the answers so far, and which
// question to ask next.

pub module

import ./src/answers as packed

must only panic explicitly

pub type Answers = packed.Answers
pub type QuestionId = packed.QuestionId
pub type QuestionSet = packed.QuestionSet
