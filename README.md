# Yes, No or Not Asked

A Stet package that tells a tax preparer what to ask next. Give it a firm's rules and the answers so far. It returns the forms that are settled and why, the questions that still matter, and the one that would settle most.

Add it to a program with `stet add PATH_TO_THIS_FOLDER tax/interview`. It uses no ports.

```stet
import tax/interview { Answers, Rules }

fn main() {
  rules = Rules.parse("""
    question home_office   "Do you have a home office?"
    question self_employed "Did you work for yourself?"

    form schedule_c "Schedule C" when self_employed
    form 8829       "Form 8829"  when schedule_c and home_office
    """)

  var answers = Answers.new()
  while rules.assess(answers).next is some(next) {
    Console.print(rules.questions[next.question].prompt)
    answers.set(next.question, false)  // This client says no to everything.
  }

  for form, verdict in rules.assess(answers).verdicts {
    if verdict is :not_needed(reason) {
      names = reason.answered().iter().map(question => rules.questions[question].name)
      Console.print("No {rules.forms[form].title}, given the answer to {names.join(", ")}")
    }
  }
}
```
```text
Did you work for yourself?
No Schedule C, given the answer to self_employed
No Form 8829, given the answer to self_employed
```

For a whole interview in the terminal, with corrections, run `stet build demo/main.stet -o tmp/demo && tmp/demo`. It uses demo/sample.rules, or a file that you name.

## Rules
```text
# A comment runs to the end of its line.
question mortgage "Did you pay interest on a mortgage?"
question gifts    "Did you make ""large"" gifts to charity?"
question medical  "Did you have large medical bills?"
question insured  "Did insurance pay them?"

let own_bills = medical and not insured

form schedule_a "Schedule A" when at least 2 of (mortgage, gifts, own_bills)
form receipts   "Receipts"   when schedule_a and (gifts or own_bills)
```
`not` binds tightest, then `and`, then `or`. A condition may span lines, and may name any question, `let` or form that's declared above it. A name is made of ASCII letters, digits, `_` and `-`. There can be 64 questions, since the answers are two words, and any number of forms.

The logic is three-valued: a condition is settled once enough of its parts are. So `a or not a` stays open until `a` is answered.

## Calls
| Call | What it does |
|-|-|
| `Rules.parse(text)` | Reads rules, or fails with a `ParseError` that has a `message`, a `line`, a `column` and a byte `offset` in the text. |
| `rules.questions`, `rules.forms` | List them as declared. Everything else refers to them by position. |
| `rules.find_question(name)`, `rules.find_form(name)` | Return that position, or none. |
| `Answers.new()`, `answers.set(question, answer)`, `answers.get(question)` | An answer is `true`, `false`, or `none` for not asked. To correct one, set it again. |
| `answers.known`, `answers.yes`, `Answers.from_words(known, yes)` | Save and restore an interview. Bits follow the order of the questions, so add new questions at the end, or else save answers by name. |
| `rules.assess(answers)` | Returns a `Report`. |
| `report.verdicts` | For each form, `:needed(reason)`, `:not_needed(reason)` or `:open(questions)`. A reason is an `Answers` with a few of the client's answers that settle the form. |
| `verdict.waits_on(question)` | Says whether a question still matters to that form. |
| `report.remaining` | The questions that still matter. It has `has`, `count`, `iter` and `list`. |
| `report.next` | The `question` to ask, with the number of forms that it `settles_if_yes`, `settles_if_no` and `matters_to`. It's none when every form is settled. |

The suggested question has the highest `settles_if_yes + settles_if_no`. A tie goes to the one that settles more on its worse answer, then to the one that matters to more forms, and then to the one declared first.

## Speed
Each `and` and `or` becomes an `or` gate (src/builder.stet), which reads all of its questions at once from the two words. Vector instructions evaluate eight of those at a time (src/block.stet), and only a real threshold, such as 2 of 3, counts its operands (src/gate.stet). The same pass tries the next answer in 64 bit lanes: lane q supposes that question q is answered, with one word for yes and one for no.

With 64 questions, up to 12 mentions in each rule and a named condition for every three forms (bench/main.stet):

| Forms | Reading the rules | A whole report |
|-|-|-|
| 30 | 0.1 ms | 1 µs |
| 300 | 1 ms | 6 µs |
| 10,000 | 40 ms | 250 µs |

A season of 5,000 interviews on 300 forms makes 350,000 reports, and takes about 2 s and 0.6 MB (bench/season.stet). These times are with AVX-512. With only AVX2, a season takes about 4 s.

## What's proved
The proofs start from each form's rule as the parser read it: a tree of questions, `not` and `at least`, whose meaning src/rule.stet gives in a few lines. They cover everything from there to the report, including how gates are merged, split and reordered. For any such rules, and any answers:
- Each verdict is the one that the form's rule gives in three-valued logic. A settled one is also right in ordinary logic, for any client whose answers so far are true.
- A form that's declared needed or not needed stays that way, however the remaining questions are answered. Answering every question settles every form.
- The report depends only on the final answers, and not on their order or on corrections. Setting one answer changes no other.
- A reason has only answers that the client gave, and those alone settle its form the same way.
- The questions listed for an open form are just the unanswered ones in the open parts of its rule, and `remaining` is just those of all the open forms. Each is a declared question.
- There's a suggestion exactly when some form is open. It's never a question that's already answered, or that appears only in settled rules.
- The suggestion's three counts are right, and no unanswered question comes before it in the order that's given above.
- Answers that are saved as two words are always restored unchanged. `from_words` refuses only words that mark a question yes but not known.
- `find_question` and `find_form` return the position of an entry with exactly that name, and none only if there isn't one.

It's also proved that every call ends, and that none panics, even `Rules.parse` on any text. So no index, shift or count goes out of range. That doesn't cover running out of memory, or say how long a call takes. Passing a question number outside 0 to 63 is a fault in your own code, and panics there.

The claims to read are on `Rules.assess` in interview.stet, in proved.stet and in src/answers.stet. The build still tests some indexes and conditions at run time, and `stet check` warns that three of those run a loop while rules are read. All of them are proved never to fail.

## What's only tested
- **Reading the text.** That the parser makes the right tree for each form, by precedence and by looking up names, is compared with a plain version (tests/model.tests) on random rules. Those are written with and without spare parentheses, and have `let`s, lists of up to 1,200 parts, and 400 names that build on each other. Comments, line endings, prompts, titles and the place of a stray character are tested on random text too. What else is refused, and the error messages, are tested on examples.
- **Which reason is given.** That it's made of the parts with the shortest reasons, and how ties go, is compared with the plain version too. The claims alone would let it have any of the client's answers, so it's also only tested that it has none to a question that its rule doesn't mention, or that isn't declared.
- **The small calls:** a set's `count`, `iter` and `list`.

The same tests compare whole reports with the plain version's. test/season.sh checks that the optimized build gives a whole season the reports that the untuned version did, and test/import.sh that `stet add` warns of no panic, guard or loop.
