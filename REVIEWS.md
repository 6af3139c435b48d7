# Reviews

## 2027-01-08, at 391cc42
**No bug found.**

### What I tried
- About 830,000 reports and conflicts from the optimized build, on 41,000 random firms, against a separate model of README.md and NOTES.md. All were the same, down to each reason and tie. The firms had 1 to 64 questions, facts, repeated parts, names such as `fact`, `only` and `-1`, and mixed line endings and comments. None, some or all of the questions were put off.
- 33 empty, malformed or odd texts, and the demo's sample cut short at every byte. None caused a panic.
- A million each of forms, nested parentheses, parts of one rule and forms that build on each other, and 100,000 facts. Time grew about in step with size. Reading took at most 2.2 s, and a report 1.5 s.
- The demo, with everything put off, `later` during a conflict, corrections, invalid UTF-8, and a missing or faulty file. README.md's example, in a new program, prints what it says.
- A panic and an endless loop, planted in a scratch copy of the parser and of `QuestionSet.list`. `stet prove` refused all four, so the proof that calls end without a panic does reach there.

### For the owner to decide
None of these breaks SPEC.md, README.md or NOTES.
1. **A lead that's put off is asked again, though its follow-up could finish the interview.** Take `fact b only if a`, one form when `a` and another when `b`, and put `a` off. `a` is suggested, and `b` never is, though a yes to `b` would settle both forms. This is the open question in NOTES.md. The demo doesn't say when only such questions are left: on its sample, the 13th `later` and each one after it just asks `self_employed` again.
2. **A report can take 3 ms, where the ticket on facts asked for about 1 ms at most.** I took 64 questions, 30 facts of the form `exactly one of` a pair, and 300 forms that are each `at least 2 of` four `at least 2 of` three questions. The first report took 2 to 3 ms with AVX-512. README.md's 0.6 ms is for the benchmark's rules, which have fewer thresholds. A preparer wouldn't notice.
3. **Rules that are empty, or cut short, may be accepted.** An empty file gives a finished interview, and the demo says "Forms needed: none". Of the 1,860 ways to cut the sample short, 133 are accepted, with forms missing or a rule shortened.

### Limits that the owner has settled, but that could hurt
- **Saved answers don't know which rules they're for.** Save `a` yes and `b` no, swap those two questions in the rules, and restore them. A form when `a` turns from needed to not needed, with no warning.
- **An interview can finish on answers that can't be true.** With `exactly one of` each of `(a, b, d)`, `(b, c)` and `(a, c)`, `d` is true of every client. Yet a no to `d` brings no conflict, and settles a form when `d` as not needed. Either answer to `a` would show the conflict, but it's never asked.
- **A form can wait on a question that can't change it.** With `a and b or a and not b`, `a` yes and `b` put off, the form stays open until `b` is answered.
- **A question that's only in facts is never suggested.** With three follow-ups of `a`, and a form for each, they're asked one at a time, though a no to `a` would settle all three.
