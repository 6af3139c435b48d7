# Yes, No or Not Asked

This Stet package tells a tax preparer what to ask next. You give it a firm's rules for which forms apply, and a client's answers so far. It tells you which forms are settled and why, which questions still matter, and which one would settle most. If the answers contradict each other, it says which.

## Getting started
Make a program, and add this package to it:
```sh
stet new intake tool empty
cd intake
stet add PATH_TO_THIS_FOLDER tax/interview
```
Put this in its src/main.stet. It reads the rules once, and then calls `assess` after each answer.
```stet
import tax/interview { Answers, Rules }

fn main() {
  rules = Rules.parse("""
    question self_employed "Did you work for yourself?"
    question home_office   "Do you have a home office?"

    fact home_office only if self_employed

    form schedule_c "Schedule C" when self_employed
    form 8829       "Form 8829"  when home_office
    """)

  var answers = Answers.new()
  loop {
    report = match rules.assess(answers) {
      :report(report) => report
      :conflict(conflict) => return Console.print("Correct one of {names(rules, conflict)}")
    }

    for form, verdict in report.verdicts {
      if verdict is :not_needed(reason) {
        Console.print("No {rules.forms[form].title}, given the answer to {names(rules, reason)}")
      }
    }

    next = report.next else return
    Console.print(rules.questions[next.question].prompt)
    answers.set(next.question, false)  // This client says no to everything.
  }
}

fn names(rules: Rules, answers: Answers) -> Text {
  answers.answered().iter().map(question => rules.questions[question].name).join(", ")
}
```
Then `stet run` prints this. One answer settles both forms.
```text
Did you work for yourself?
No Schedule C, given the answer to self_employed
No Form 8829, given the answer to self_employed
```

To try a whole interview in the terminal, run `stet build demo/main.stet -o tmp/demo && tmp/demo` in this folder. It uses demo/sample.rules, or a file that you name. Typing `later` puts a question off, until you give it `y`, `n` or `?` by its name. Before the demo asks a question that's put off, it lists all of those that still matter.

## Writing the rules
```text
# A comment runs to the end of its line.
question mortgage "Did you pay interest on a mortgage?"
question gifts    "Did you make ""large"" gifts to charity?"
question medical  "Did you have large medical bills?"
question insured  "Did insurance pay them?"

let own_bills = medical and not insured

form schedule_a "Schedule A" when at least 2 of (mortgage, gifts, own_bills)
form receipts   "Receipts"   when schedule_a and (gifts or own_bills)
```
`not` binds tightest, then `and`, then `or`. A condition may span lines, and may name any question, `let` or form that's declared above it. A name is made of ASCII letters, digits, `_` and `-`.

The logic is three-valued, so a condition is settled only once enough of its parts are. Even `a or not a` stays open until `a` is answered.

**There can be at most 64 questions, and there has to be a form.** Rules without one are refused at the end of the text. A file that's cut short later may still be accepted, with forms missing or a condition shortened. Forms and facts have no limit.

### Prompts and titles
A control character (U+0000 to U+001F, or U+007F to U+009F) other than a tab is refused where it stands. **A prompt or a title may still hold U+2028, U+2029 and marks that change the direction of text,** such as U+202E, which can change how a line looks when you show it.

### Commenting out a declaration
Comment out all of its lines, since no declaration may carry on past a *commented-out start*. That's a line that holds only a comment which, after any `#`s, spaces and tabs, begins with `form`, a name and a quote, or with `let`, a name and `=`. So these rules are refused at `and`, which would otherwise become part of `f`:
```text
form f "F" when a
#form g "G" when b
  and c
```
Other comments may stand anywhere. **A first line that's deleted, and not commented out, isn't noticed.**

### Facts
A fact says what's true of every client. It names two or more different questions that are declared above it:
```text
fact exactly one of (single, joint, separate)
fact at most one of (renter, owner)
fact home_office only if self_employed
fact head only if not married
```
With `only if`, the first question is a *follow-up* and the second is its *lead*, which has to be declared before it.

A fact *implies* an answer to an unanswered question when the other answer would break it. Implied answers imply others in turn, and forms are judged on the given and implied answers together. Answers *conflict* when they, with all that they imply, break a fact.

**There's no reasoning by cases across facts,** which has three effects:
- A question may be asked though only one answer can be true. With `b only if a` and `b only if not a`, a no to `b` is implied only once `a` is known, and a yes is a conflict by itself.
- Answers that can't all be true may pass without a conflict until more are given, and an interview can even finish on them.
- Facts that are true of no client are accepted. With `exactly one of` each of `(a, b)`, `(b, c)` and `(a, c)`, either answer to `a` is a conflict, so a form that depends on it can never be settled.

## Holding an interview
Questions and forms are known by their positions in the rules. Passing a question number outside 0 to 63 panics in your own code.

| Call | What it does |
|-|-|
| `Rules.parse(text)` | Reads rules, or fails with a `ParseError` that has a `message`, a `line`, a `column` and a byte `offset`. |
| `rules.questions`, `rules.forms` | List them as declared. |
| `rules.find_question(name)`, `rules.find_form(name)` | Return a position, or none. |
| `Answers.new()`, `answers.set(question, answer)`, `answers.get(question)` | Keep a client's answers. Each is `true`, `false`, or `none` for not asked. To correct one, set it again. |
| `rules.assess(answers)` | Returns `:report(report)` or `:conflict(answers)`. |

Answers that conflict can still be set and saved, but they get no report. Correct one of those in the conflict and call `assess` again, which may show another. A report has four fields:
- `verdicts` has `:needed(reason)`, `:not_needed(reason)` or `:open(questions)` for each form. A reason is an `Answers` with a few of the client's answers that, with the facts, settle the form. `verdict.waits_on(question)` says whether a question still matters to that form.
- `implied` has each implied answer's `question`, `answer` and `reason`, in the order of the questions. An implied answer is never put in the client's `Answers`, so it isn't saved, and it goes when what implied it is taken back.
- `remaining` is the set of questions that still matter, with `has`, `count`, `iter` and `list`. A question matters while it's in an open part of a form's rule, and is neither answered nor implied. So in `a and b or c`, a no to `a` drops `b`.
- `next` has the `question` to ask, with the number of forms that it `settles_if_yes`, `settles_if_no` and `matters_to`. It's none only when every form is settled.

### Which question is suggested
Of the questions that still matter, it's the one with the highest `settles_if_yes + settles_if_no`. An answer's count includes the forms that are settled by what it would imply, and is 0 if it would conflict. A tie goes to the question that settles more on its worse answer, then to the one that matters to more forms, and then to the one declared first.

A question that's only in a fact is never suggested, even if it would settle more. A follow-up isn't suggested while one of its own leads still matters, but it doesn't wait for its lead's lead. With `b only if a`, `c only if b` and one form when `a and c`, `c` is asked first.

### Putting a question off
If a client can't answer yet, `add` the question to a `QuestionSet.new()`, and call `rules.assess(answers, put_off)` with that set. The suggestion is then the best of the rest, until you `remove` it. The question still matters and is still listed, it still holds back its follow-ups, and it can be answered or implied at any time.

**Once every question that could be suggested is put off, the best of those is suggested anyway,** even a lead, so that an interview with an open form never looks finished. `put_off.has(next.question)` tells you that there's nothing else to ask. Test it if you put questions off in a loop, which wouldn't end otherwise.

### Saving an interview
Save the two words `answers.known` and `answers.yes`, and restore them with `Answers.from_words`. They don't include what's put off.

**Nothing checks that the questions still have the same positions.** So add new questions at the end of the rules, or else save answers by name.

**All 64 bits of each word must be kept.** A store that keeps numbers as floating point, as many readers of JSON do, can round them once there are over 53 questions. `from_words` may accept the rounded words, with some answers lost or changed, and others that were never given. Storing each word as decimal text is safe:
```stet
data Saved { known: Text, yes: Text }

fn save(answers: Answers) -> Saved { Saved { known: "{answers.known}", yes: "{answers.yes}" } }

fn restore(saved: Saved) -> Answers? {
  Answers.from_words(try saved.known.to_u64(), try saved.yes.to_u64())
}
```

## Speed
The rules are evaluated eight gates at a time by vector instructions, and the same pass tries all 64 next questions in bit lanes. These times are from bench/main.stet with AVX-512, for 64 questions and up to 12 mentions in each rule. With only AVX2, a report takes about twice as long, or a little more.

| Rules | Reading them | A report |
|-|-|-|
| 30 forms | 0.1 ms | 1 µs |
| 300 forms | 1 ms | 6 µs |
| 10,000 forms | 40 ms | 250 µs |
| 300 forms and 30 facts | 1 ms | 0.2 to 0.6 ms, before any answer |

A season of 5,000 interviews on 300 forms takes about 2 s and 0.6 MB (bench/season.stet).

Facts cost more, since the rules are evaluated again for each next answer that would imply others, which is at most 128 times. With 30 facts, 300 forms of nested `at least` conditions can take 2 to 3 ms a report. The time also grows with the number of facts, to about 0.15 s for 10,000 that chain all 64 questions.

## What's proved
The proofs start from the rules and facts as the parser read them, and hold for any answers and whatever is put off. You can read the claims in interview.stet, proved.stet and src/answers.stet.

**Verdicts are right, and they last.** Each is the one that the form's rule gives on the given and implied answers. A settled form stays that way however the rest is answered, unless the answers come to conflict. Once every question is answered without a conflict, every form is settled. A truthful client, of whom the facts are true, never gets a conflict, a false implied answer or a verdict that's wrong in ordinary logic.

**Reasons and conflicts are the client's own answers.** A reason, with the facts, is enough to settle its form the same way, or to imply its answer. The report lists just the implied answers. There's a conflict exactly when the answers, with all that they imply, break a fact, and more answers never end one. Its answers conflict by themselves, and none can be spared.

**The right question is asked.** Each open form, and `remaining`, lists just the questions that still matter. Those, and the implied ones, are all declared. There's a suggestion exactly when some form is open, and it's the best [by the rules above](#which-question-is-suggested), with those that are put off coming last. Either answer then settles just as many forms as it said. Without facts, no unanswered question has better counts, unless it's put off.

**History leaves no trace.** A report or a conflict depends only on the present answers and on what's put off now. Putting questions off changes nothing but the suggestion, and putting off one that doesn't matter changes nothing at all.

**The small calls are exact.** Setting one answer changes no other, and nor does adding a question to a set or removing it. Answers that are saved as two words come back unchanged, by position, and `from_words` refuses only words that mark a question yes but not known. `find_question` and `find_form` find an entry with exactly that name whenever there is one.

**No text makes a call panic or hang.** Rules that are accepted have a form, and no control character but a tab in a prompt or a title. Every call ends, and none panics, even `Rules.parse` on any text. That doesn't cover running out of memory, or say how long a call takes. The build still tests some conditions at run time, and `stet check` warns that three of those run a loop while rules are read, but all are proved never to fail.

## What's only tested
**That the text is read correctly is only tested.** Whole reports on random rules and facts are compared with those of a plain version (tests/model.tests). Comments, line endings, prompts, titles and the refusal to carry on past a commented-out start are tested on random text. Which other rules are refused, where and with what message is tested mostly on examples.

**Which reason or conflict is given, of several, is only tested,** against the same plain version. So it isn't proved that a reason is short, that it keeps to its own rule and what that rests on, or that a reason or a conflict leaves out answers to undeclared questions.

A set's `count`, `iter` and `list`, saving the two words as text, and what the demo prints are only tested too.

To check all of this, run `stet prove --thorough` and `stet test --thorough --scripts`. `sh slow/import.sh` takes about two minutes more, to add the package to a new program and run the example above. AGENTS.md says where the code and the tests are.
