# Reviews
The owner has since settled all that these two reviews of 2027-01-08 left to decide. README.md says what holds now.

## 2027-01-08, at 391cc42
**No bug found.**

### What I tried
- About 830,000 reports and conflicts from the optimized build, on 41,000 random firms, against a separate model of README.md and NOTES.md. All were the same, down to each reason and tie. The firms had 1 to 64 questions, facts, repeated parts, names such as `fact`, `only` and `-1`, and mixed line endings and comments. None, some or all of the questions were put off.
- 33 empty, malformed or odd texts, and the demo's sample cut short at every byte. None caused a panic.
- A million each of forms, nested parentheses, parts of one rule and forms that build on each other, and 100,000 facts. Time grew about in step with size. Reading took at most 2.2 s, and a report 1.5 s.
- The demo, with everything put off, `later` during a conflict, corrections, invalid UTF-8, and a missing or faulty file. README.md's example, in a new program, prints what it says.
- A panic and an endless loop, planted in a scratch copy of the parser and of `QuestionSet.list`. `stet prove` refused all four, so the proof that calls end without a panic does reach there.

### For the owner to decide
None of these breaks SPEC.md, README.md or NOTES.
1. **A lead that's put off is asked again, though its follow-up could finish the interview.** Take `fact b only if a`, one form when `a` and another when `b`, and put `a` off. `a` is suggested, and `b` never is, though a yes to `b` would settle both forms. This is the open question in NOTES.md. The demo doesn't say when only such questions are left: on its sample, the 13th `later` and each one after it just asks `self_employed` again.
2. **A report can take 3 ms, where the ticket on facts asked for about 1 ms at most.** I took 64 questions, 30 facts of the form `exactly one of` a pair, and 300 forms that are each `at least 2 of` four `at least 2 of` three questions. The first report took 2 to 3 ms with AVX-512. README.md's 0.6 ms is for the benchmark's rules, which have fewer thresholds. A preparer wouldn't notice.
3. **Rules that are empty, or cut short, may be accepted.** An empty file gives a finished interview, and the demo says "Forms needed: none". Of the 1,860 ways to cut the sample short, 133 are accepted, with forms missing or a rule shortened.

### Limits that the owner has settled, but that could hurt
- **Saved answers don't know which rules they're for.** Save `a` yes and `b` no, swap those two questions in the rules, and restore them. A form when `a` turns from needed to not needed, with no warning.
- **An interview can finish on answers that can't be true.** With `exactly one of` each of `(a, b, d)`, `(b, c)` and `(a, c)`, `d` is true of every client. Yet a no to `d` brings no conflict, and settles a form when `d` as not needed. Either answer to `a` would show the conflict, but it's never asked.
- **A form can wait on a question that can't change it.** With `a and b or a and not b`, `a` yes and `b` put off, the form stays open until `b` is answered.
- **A question that's only in facts is never suggested.** With three follow-ups of `a`, and a form for each, they're asked one at a time, though a no to `a` would settle all three.

## 2027-01-08, a second review, at 67e65cb
**No bug found.** I looked where the review above didn't.

### What I tried
I called the package from a new program, after `stet add`, and compared it with a separate parser and model. Nothing differed.
- **Slips in the rules.** 400,000 texts, most with a word dropped, added, replaced, swapped or run into the next, among mixed line endings, comments and characters outside ASCII. The same 286,000 were refused, each at the same line, column and offset. The rest gave the same names, prompts, titles and reports.
- **Every small rule.** All 294,486 trees of up to four mentions of questions 0, 32 and 63, with any threshold and any part negated, on all 27 sets of answers. That covers their reasons and ties.
- **Sizes at the edges of blocks and counters.** 1,700 firms with 7 to 513 forms or parts of a list, around 8, 64, 128, 256 and 512. Many had the same part throughout.
- **Other builds.** 17,000 of those reports and conflicts, from each of `--dev`, `--min`, `--no-avx512`, JavaScript and Wasm, and under valgrind, which found no memory error. `stet release` passes. I couldn't build for ARM, Mac or Windows, as their runtimes aren't installed.
- **One `Rules` shared by 64 tasks.** Their 10,560 reports were the same as when made in turn.
- **Ten shapes that might take quadratic time or worse,** at sizes of 10,000 and 100,000, such as `let`s that each double the last, and a wide `let` that every form reads. Time grew about in step with size, and no call took over 1.4 s.
- **The demo's running news.** At each of 40,000 steps of random answers, corrections and `later`s, what it had printed added up to the right verdicts, reasons, implied answers, conflict and next question. Its file was replaced during each interview. I also tried a terminal, CR LF replies, questions named `y` and `later`, its own output as input, and rules that came through a link or a pipe, were doubled, or weren't UTF-8.

### For the owner to decide
None of these breaks SPEC.md, README.md or NOTES.md.
1. **Commenting out a form's first line can change the form above it.** These rules are accepted, with `f` as `a and c`, so a no to `c` makes it not needed. It follows from letting a condition span lines.
   ```text
   form f "F" when a
   #form g "G" when b
     and c
   ```
2. **With over 53 questions, the saved words can't safely pass through JavaScript as JSON numbers.** Yes to questions 0 and 53 and no to 1 are saved as 9007199254740995 and 9007199254740993. `JSON.parse` rounds both, and `from_words` accepts the result, in which 0 and 1 are unanswered and 2 is no. A form when question 2 is then not needed, though it was never asked. The fault is in the caller's storage, and Stet's own JSON keeps them exactly, but README.md doesn't warn of it.
3. **A follow-up can be asked before its lead's lead.** With `fact b only if a`, `fact c only if b` and one form when `a and c`, `c` is asked first. NOTES.md says so, but README.md's reader may not expect it.
4. **The demo prints a prompt's control characters as they are.** Rules from a stranger could clear or overwrite the preparer's screen.
