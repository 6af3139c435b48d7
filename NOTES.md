# Notes

## Rules that must always hold
1. A form that I'm told is needed, or not needed, stays that way however I answer the remaining questions. More answers can only bring a conflict.
2. A report or a conflict depends only on my answers and on what I've put off, as they are now. The order in which I answered, the answers that I corrected and the questions that I no longer put off leave no trace.
3. Each verdict is the one that the firm's rule gives, on my answers and all that they imply. If I answer truthfully, and the facts are true of me, I never get a conflict, a false implied answer or a wrong verdict.
4. The answers that I'm given as the reason for a form, or for an implied answer, are my own, and with the facts they're enough to settle it.
5. If my answers conflict, I get no verdicts and no suggestion, and nothing that looks like a finished interview. I get some of my own answers that conflict by themselves, with none to spare.
6. While a form is open and my answers don't conflict, I'm given a question to ask. It's never one that's already answered or implied, or that appears only in settled rules and in facts. No other that still matters would settle more, except one that I've put off, or a follow-up whose lead still matters.
7. Putting questions off changes nothing but the suggestion: no verdict, reason, implied answer, conflict or list of questions that matter.
8. Answers that I save come back just as they were, as long as I keep all 64 bits of each word and the questions keep their positions. An implied answer is never saved as mine.
9. Rules that are accepted have a form, no declaration that carries on past a commented-out start, and no prompt or title that holds a control character other than a tab.
10. Rules that were accepted never stop or hang my program in the middle of an interview.

## Other rules

### Reading a firm's rules
- Questions, lets and forms share one set of case-sensitive names. `question`, `let`, `form`, `when`, `and`, `or`, `not` and `at` can't be names. The other words of a fact can, even in a fact: `fact exactly only if one` is about two questions.
- `at least N of (…)` is refused unless N is from 1 to the number of conditions listed. A condition that's listed twice counts twice.
- A fact can't name a `let`, even one that stands for just a question, and a lead takes at most one `not`. A fact may repeat or overlap another.
- A line ends in LF, CR LF or CR, and quoted text has to end on the line where it starts. A form feed is a space, and also ends a comment. Unicode's other line breaks (U+000B, U+0085, U+2028 and U+2029) are refused outside quotes, even in a comment, since editors disagree on whether they start a new line.
- A comment isn't a commented-out start if its name is a keyword, as in `# let not = a`, or if a form feed ends it and rules follow on its line. A line of comments with form feeds between them is judged by the first.
- If a declaration carries on past a commented-out start, and another mistake is found at or before that place, the other is reported.

### Reasons and conflicts
- A reason is made of the parts with the shortest reasons. A tie goes to a plain question, in the order declared, and then to the part written first. Only a question's first mention in a list counts as plain, so two yeses to `not a or b or a` give `b`. A later answer may change a reason.
- While a form's reason is chosen, an implied answer counts as one answer, like a given one. It's replaced by its own reason afterward.
- The facts are applied in the order written, over and over, and an implied answer gets its reason from the first that implies it.
- Of several conflicts, the one that's given is what's left after dropping each answer that can be spared, from the last question to the first.
- An answer to a question that no rule or fact mentions, or that isn't declared, is ignored.

### The demo
- `y` and `n` may be written `yes` and `no`, and those and `later` can be in any case. A `?` without a name doesn't end a question's being put off.
