# Yes, No or Not Asked

A Stet package that tells a tax preparer what to ask next. Give it a firm's rules and the answers so far. It returns the forms that are settled and why, the answers that are implied, the questions that still matter, and the one that would settle most. If the answers contradict each other, it says which.

Add it to a program with `stet add PATH_TO_THIS_FOLDER tax/interview`. It uses no ports.

```stet
import tax/interview { Answers, Rules }

fn main() {
  rules = Rules.parse("""
    question self_employed "Did you work for yourself?"
    question home_office   "Do you have a home office?"

    fact home_office only if self_employed

    form schedule_c "Schedule C" when self_employed
    form 8829       "Form 8829"  when home_office
    """)

  var answers = Answers.new()
  loop {
    report = match rules.assess(answers) {
      :report(report) => report
      :conflict(conflict) => return Console.print("Correct one of {names(rules, conflict)}")
    }

    for form, verdict in report.verdicts {
      if verdict is :not_needed(reason) {
        Console.print("No {rules.forms[form].title}, given the answer to {names(rules, reason)}")
      }
    }

    next = report.next else return
    Console.print(rules.questions[next.question].prompt)
    answers.set(next.question, false)  // This client says no to everything.
  }
}

fn names(rules: Rules, answers: Answers) -> Text {
  answers.answered().iter().map(question => rules.questions[question].name).join(", ")
}
```
```text
Did you work for yourself?
No Schedule C, given the answer to self_employed
No Form 8829, given the answer to self_employed
```

For a whole interview in the terminal, with corrections, run `stet build demo/main.stet -o tmp/demo && tmp/demo`. It uses demo/sample.rules, or a file that you name. There, `later` puts off the question that's being asked, until you give it `y`, `n` or `?` by its name. Before it asks a question that's put off, it lists all those that are put off and still matter.

## Rules
```text
# A comment runs to the end of its line.
question mortgage "Did you pay interest on a mortgage?"
question gifts    "Did you make ""large"" gifts to charity?"
question medical  "Did you have large medical bills?"
question insured  "Did insurance pay them?"

let own_bills = medical and not insured

form schedule_a "Schedule A" when at least 2 of (mortgage, gifts, own_bills)
form receipts   "Receipts"   when schedule_a and (gifts or own_bills)
```
`not` binds tightest, then `and`, then `or`. A condition may span lines, and may name any question, `let` or form that's declared above it. A name is made of ASCII letters, digits, `_` and `-`. There can be 64 questions, since the answers are two words, and any number of forms, but at least one. Rules that declare no form are refused at the end of the text. Rules that are cut short later may still be accepted, with forms missing or a condition shortened.

A prompt or a title can't hold a control character (U+0000 to U+001F, or U+007F to U+009F) other than a tab. Rules that have one are refused at that character.

The logic is three-valued: a condition is settled once enough of its parts are. So `a or not a` stays open until `a` is answered.

**No declaration may carry on past a commented-out start.** That's a line that holds only a comment which, after any `#`s, spaces and tabs, begins with `form`, a name and a quote, or with `let`, a name and `=`. So these rules are refused at `and`, which would otherwise become part of `f`:
```text
form f "F" when a
#form g "G" when b
  and c
```
Other comments may stand anywhere. A first line that's deleted, and not commented out, isn't noticed.

## Facts
The rules may state any number of facts, about questions that are declared above them:
```text
fact exactly one of (single, joint, separate)
fact at most one of (renter, owner)
fact home_office only if self_employed
fact head only if not married
```
A fact names two or more different questions. With `only if`, the first is a *follow-up* and the second is its *lead*, which has to be declared before it.

A fact *implies* an answer to an unanswered question when the other answer would break it. Implied answers imply others in turn, and forms are judged on the given and implied answers together. An implied answer is never put in the client's `Answers`, so it isn't saved, and it goes when what implied it is taken back.

Answers *conflict* when they, with all that they imply, break a fact. They can still be set and saved, but there's no report until they're corrected.

**There's no reasoning by cases across facts.** With `b only if a` and `b only if not a`, `b` can't be yes whatever `a` is, but a no is implied only once `a` is known. So `b` may be asked, and a yes is a conflict by itself. In the same way, answers that no truthful client could give may pass without a conflict until more are given.

**So facts that are true of no client are accepted.** With `exactly one of` each of `(a, b)`, `(b, c)` and `(a, c)`, either answer to `a` is a conflict, and a form that depends on that answer can never be settled.

## Calls
| Call | What it does |
|-|-|
| `Rules.parse(text)` | Reads rules, or fails with a `ParseError` that has a `message`, a `line`, a `column` and a byte `offset` in the text. |
| `rules.questions`, `rules.forms` | List them as declared. Everything else refers to them by position. |
| `rules.find_question(name)`, `rules.find_form(name)` | Return that position, or none. |
| `Answers.new()`, `answers.set(question, answer)`, `answers.get(question)` | An answer is `true`, `false`, or `none` for not asked. To correct one, set it again. |
| `answers.known`, `answers.yes`, `Answers.from_words(known, yes)` | Save and restore an interview. [Keep all 64 bits of each word.](#saving-an-interview) Bits follow the order of the questions, so add new questions at the end, or else save answers by name. |
| `rules.assess(answers)` | Returns `:report(report)`, or else `:conflict(answers)` with some of the client's answers that conflict by themselves, and none to spare. Correct one of those and call it again, which may show another conflict. |
| `rules.assess(answers, put_off)` | The same, but the suggestion passes over a set of questions that are put off. |
| `QuestionSet.new()`, `put_off.add(question)`, `put_off.remove(question)` | Keep that set, which begins empty. |
| `report.verdicts` | For each form, `:needed(reason)`, `:not_needed(reason)` or `:open(questions)`. A reason is an `Answers` with a few of the client's answers that, with the facts, settle the form. |
| `report.implied` | Each implied answer's `question`, `answer` and `reason`, in the order of the questions. |
| `verdict.waits_on(question)` | Says whether a question still matters to that form. |
| `report.remaining` | The questions that still matter. It has `has`, `count`, `iter` and `list`. |
| `report.next` | The `question` to ask, with the number of forms that it `settles_if_yes`, `settles_if_no` and `matters_to`. It's none only when every form is settled. |

The suggestion is one of the questions that still matter, but not a follow-up while one of its own leads still matters. A follow-up doesn't wait for its lead's lead: with `b only if a`, `c only if b` and one form when `a and c`, `c` is asked first. Being in a fact doesn't make a question matter. An answer's count includes the forms that are settled by what it would imply, and is 0 if it would conflict.

The suggested question has the highest `settles_if_yes + settles_if_no`. A tie goes to the one that settles more on its worse answer, then to the one that matters to more forms, and then to the one declared first.

## Saving an interview
**All 64 bits of `known` and `yes` must be kept.** A store that keeps numbers as floating point, as many readers of JSON do, can round them once there are over 53 questions. `from_words` may accept the rounded words, with some answers lost or changed, and others that were never given. Storing each word as decimal text is safe:
```stet
data Saved { known: Text, yes: Text }

fn save(answers: Answers) -> Saved { Saved { known: "{answers.known}", yes: "{answers.yes}" } }

fn restore(saved: Saved) -> Answers? {
  Answers.from_words(try saved.known.to_u64(), try saved.yes.to_u64())
}
```

## Putting a question off
If a client can't answer yet, add the question to a `QuestionSet`, and pass that to `assess`. The suggestion is then the best of the rest, even if one that's put off would settle more. The set is yours to keep, and isn't in the two saved words.

Putting off isn't answering. The question still matters and is still listed, it still holds back its follow-ups, and it can be answered or implied at any time.

**Once every question that could be suggested is put off, the best of those is suggested anyway,** even a lead, so that an interview with an open form never looks finished. `put_off.has(next.question)` tells you that there's nothing else to ask. Test it if you put questions off in a loop, which wouldn't end otherwise.

## Speed
Each `and` and `or` becomes an `or` gate (src/builder.stet), which reads all of its questions at once from the two words. Vector instructions evaluate eight of those at a time (src/block.stet), and only a real threshold, such as 2 of 3, counts its operands (src/gate.stet). The same pass tries the next answer in 64 bit lanes: lane q supposes that question q is answered, with one word for yes and one for no.

With 64 questions, up to 12 mentions in each rule and a named condition for every three forms (bench/main.stet):

| Forms | Reading the rules | A whole report |
|-|-|-|
| 30 | 0.1 ms | 1 µs |
| 300 | 1 ms | 6 µs |
| 10,000 | 40 ms | 250 µs |

A season of 5,000 interviews on 300 forms makes 350,000 reports, and takes about 2 s and 0.6 MB (bench/season.stet). These times are with AVX-512. With only AVX2, a season takes about 4 s.

Facts cost more, since a lane supposes only one answer. For each next answer that would imply others, the rules are evaluated again, which is at most 128 times. With 300 forms and 30 facts, an interview's first report takes 0.2 ms for a mix of facts, and 0.6 ms if nearly every answer implies another. With only AVX2, those take 0.5 and 1.4 ms. Thresholds cost more, so 300 forms of nested thresholds with 30 facts can take 2 to 3 ms a report. The time also grows with the number of facts, to about 0.15 s for 10,000 that chain all 64 questions. Rules without facts pay nothing for this.

## What's proved
The proofs start from the rules and facts as the parser read them, and cover everything from there to the report. That it reads them correctly is only tested. For any such rules and facts, any answers, and any questions that are put off:
- A truthful client, of whom the facts are true, never gets a conflict, a false implied answer or a verdict that's wrong in ordinary logic.
- There's a conflict exactly when the answers, with all that they imply, break a fact. Since there's no reasoning by cases, an interview can still finish without one on answers that can't all be true.
- A conflict has only answers that the client gave. Those conflict by themselves, and none can be spared.
- The report lists just the implied answers, in order. Each is to a declared question that the client hasn't answered.
- Each verdict is the one that the form's rule gives in three-valued logic, on the given and implied answers together.
- A form that's declared needed or not needed stays that way, however the remaining questions are answered, unless the answers come to conflict. More answers never end a conflict.
- Once every question is answered without a conflict, every form is settled.
- A report or a conflict depends only on the final answers and on what's put off now, and not on the order of answering or on corrections. Setting one answer changes no other.
- A reason has only answers that the client gave. Those alone, with the facts, settle its form the same way, or imply the same answer.
- The questions listed for an open form are just those in the open parts of its rule that are neither answered nor implied, and `remaining` is just those of all the open forms. Each is a declared question.
- A report has a suggestion exactly when some form is open. It's always a question that still matters, so never one that's answered or implied, and it's never a follow-up whose lead still matters.
- The suggestion's three counts are right. A yes or a no then settles just as many forms as it said, which is none for an answer that would conflict.
- The suggestion is the best of the questions that could be suggested, by the order under [Calls](#calls), except that those that are put off come last. So one that's put off is suggested only if all the others are put off too.
- Without facts, no unanswered question has better counts than the suggestion, unless it's put off. With facts, one that can't be suggested may have, such as a question that's only in a fact.
- Putting questions off changes nothing but the suggestion, and putting off one that isn't in `remaining` changes nothing at all. Once a question is no longer put off, the report is as if it never had been. Adding a question to a `QuestionSet`, or removing it, leaves the rest of the set as it was.
- Answers that are saved as two words are always restored unchanged, by position. Nothing checks that the questions still have the same positions. `from_words` refuses only words that mark a question yes but not known.
- `find_question` and `find_form` return the position of an entry with exactly that name, and none only if there isn't one.

For any text at all, it's proved that rules that are accepted have a form, and that none of their prompts or titles holds a control character other than a tab. That those refusals are at the right place, and catch no other rules, is only tested.

It's also proved that every call ends, and that none panics, even `Rules.parse` on any text. So no index, shift or count goes out of range. That doesn't cover running out of memory, or say how long a call takes. Passing a question number outside 0 to 63 is a fault in your own code, and panics there.

The claims to read are on `Rules` and `Rules.assess` in interview.stet, in proved.stet and in src/answers.stet. The build still tests some indexes and conditions at run time, and `stet check` warns that three of those run a loop while rules are read. All of them are proved never to fail.

## What's only tested
- **Reading the text.** That the parser makes the right tree for each form, by precedence and by looking up names, is compared with a plain version (tests/model.tests) on random rules. Those are written with and without spare parentheses, and have `let`s, lists of up to 1,200 parts, and 400 names that build on each other. Random facts are compared in the same way. Comments, line endings, prompts, titles and the place of a stray character are tested on random text too. What else is refused, and the error messages, are tested on examples.
- **That no declaration carries on past a commented-out start.** One is put before every token of random rules, and comments that only look like one have to change nothing. Commenting out the first lines of any form or `let` has to be refused, or leave the other forms' verdicts as they were.
- **Which reason is given.** That it's made of the parts with the shortest reasons, and how ties go, is compared with the plain version too. The claims alone would let it have any of the client's answers, so it's also only tested that it has none but those that its rule mentions and the reasons for the implied ones, and that a given answer stands for itself.
- **Which conflict is given,** if there are several. It's also only tested that no conflict or reason has an answer to a question that isn't declared.
- **The small calls:** a set's `count`, `iter` and `list`.
- **Saving the two words as text,** and what the demo prints.

The same tests compare whole reports with the plain version's, with and without questions put off. test/season.sh checks that the optimized build gives a whole season the reports that the untuned version did, and slow/import.sh that `stet add` warns of no panic, guard or loop. Run that one by hand, with `sh slow/import.sh`, since a first `stet add` takes about 90 s.
