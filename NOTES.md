# Notes

## Open questions
- **Are 64 questions enough?** The spec keeps the answers in two words, so one set of rules has at most 64 questions, and a 65th is refused. Forms and conditions have no limit.
- **Should a rule be settled when only reasoning by cases shows its outcome?** The spec asks for three-valued logic, in which `a or not a` is open until `a` is answered. We follow that. It never gives a wrong verdict, but it can cost every question in the part that makes no difference. With `let joint = a or b or c`, a yes to `d` leaves `joint and d or not joint and d` open, and up to three more are asked. The alternative is to search the ways of answering, which can take exponential time.
- **What does "would settle most" mean, when the answer isn't known yet?** We add the forms that a yes would settle to those that a no would, as if both were equally likely.
- **Should a reason have only answers that it can't do without?** If a rule mentions a question twice, even through a name, its reason may have spare ones: two yeses to `(a or b) and b` give both, though `b` is enough. The alternative is to evaluate the rule again without each answer, which would slow every report.
- **Do saved answers have to survive a change to the rules?** The two words don't say which rules they're for, so if a question is inserted, removed or moved, they silently answer other questions. README.md warns of it. The alternative is to save the questions' names with them.

## Rules that must always hold
1. A form that I'm told is needed, or not needed, stays that way however I answer the remaining questions.
2. The order in which I answer, and any answers that I corrected on the way, never change the verdicts.
3. I'm never told to ask a question that's already answered, or that appears only in settled rules.
4. Each verdict is the one that the firm's rule gives.
5. The answers that I'm given as a form's reason are my own, and are enough to settle it.
6. While a form is open I'm given a question to ask, and no other question would settle more.
7. Rules that were accepted never stop or hang my program in the middle of an interview.
8. Answers that I save come back just as they were, as long as the questions keep their positions.

## Other rules
- `at least N of (…)` is refused unless N is from 1 to the number of conditions listed. A condition that's listed twice counts twice.
- Questions, lets and forms share one set of case-sensitive names. `question`, `let`, `form`, `when`, `and`, `or`, `not` and `at` can't be names.
- A line ends in LF, CR LF or CR. A form feed is a space, and also ends a comment. Unicode's other line breaks (U+000B, U+0085, U+2028 and U+2029) are refused outside quotes, even in a comment, since editors disagree on whether they start a new line.
- Quoted text has to end on the line where it starts.
- A question in a settled part of an open rule doesn't matter, and isn't suggested: in `a and b or c`, a no to `a` drops `b`.
- A reason is made of the parts with the shortest reasons. A tie goes to a plain question, in the order declared, and then to the part written first. Only a question's first mention in a list counts as plain, so two yeses to `not a or b or a` give `b`. A later answer may change a reason, though never the verdict.
- An answer to a question that no rule mentions, or that isn't declared, is ignored.
