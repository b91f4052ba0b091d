# skiplogic
This Stet package checks a completed application, inspection or survey against instructions such as "if no, go to section five". It finds required questions that were skipped, answers that shouldn't have been given, and the places where nobody can tell.

A *route* is the questions that the instructions lead someone through. Where a deciding answer is missing, several routes are possible, and the package follows them all.

## Checking a set of answers
Add the package to your project, where `DIR` is this folder:

    stet add DIR forms/skiplogic

Then describe the form once, and call `check` with each set of answers.

```stet
import forms/skiplogic { Answers, Form, jump_if, number, repeated, text, yes_no }

fn main() {
  form = Form([
    yes_no("works"),
    jump_if(:equals("works", "no"), :to("child_count")),
    text("employer"),
    number("child_count", 0, 30),
    repeated("children", :counted_by("child_count"), [
      number("age", 0, 17),
      jump_if(:at_most("age", 4), :next_repetition("children")),
      text("school"),
    ]),
  ])

  var answers = Answers([("works", "no"), ("employer", "Acme"), ("child_count", "2")])
  answers.add_repetition("children", Answers([("age", "3")]))
  answers.add_repetition("children", Answers([("school", "Hillside")]))

  report = form.check(answers)
  for place, status in report.statuses { Console.print("{place} {status.name}") }
  for fork in report.forks { Console.print("the route is unknown after {fork.after}") }
  for place in report.not_allowed { Console.print("the answer to {place} isn't allowed") }
}
```
```
works answered
employer wrongly_answered
child_count answered
age[1] answered
school[1] rightly_skipped
age[2] wrongly_missing
school[2] uncertain
the route is unknown after age[2]
```
The second child's age is missing, so nobody can tell whether their school should have been given. demo/main.stet is a longer example.

## Reading a report
Each question in each repetition gets one status.

| The possible routes | It has an answer | It's blank and required | It's blank and optional |
|-|-|-|-|
| All ask it | `answered` | `wrongly_missing` | `rightly_skipped` |
| None asks it | `wrongly_answered` | `rightly_skipped` | `rightly_skipped` |
| Only some ask it | `uncertain` | `uncertain` | `rightly_skipped` |

- `report.statuses` has them all in the form's order. `report.status("age", [2])` looks one up, and `report.places(:wrongly_missing)` lists those of one status.
- `report.not_allowed` has the place of each answer that its question doesn't allow, such as "N/A" for a number or "Yes" for "yes", on the route or off it. That still counts as an answer in the table, but everything else is reported as if it were blank.
- `report.has_errors()` says whether anything is wrongly missing, wrongly answered or not allowed.
- `report.forks` has each jump that some possible routes take and others don't, in order. A fork names the question that it's `after`, and the `unknowns` that it tests. If it comes before every question, `after` is a place with an empty id.

If nobody knows how many repetitions are missing, the report shows one blank one, and no forks or unknowns in any further ones. The later statuses still allow for every possible number.

The check fails with an `AnswerError` if an answer belongs to no question or is given twice. Otherwise, it fails with `cannot_be_left` if any possible route can never leave an `:until` section, even if others can. That's a mistake in the form, such as a jump to the next repetition that should have gone past the section. The error names the first such section to end, as in `jobs[2]` for the second person's jobs. For a follow-up's repetition that a report wouldn't show, that number is only a guide.

## Describing a form
`Form([...])` takes items in the order in which they're printed. It fails with a `FormError` if an instruction can't be followed, such as a backward jump, an unknown id or a test for a misspelled choice.

| Item | What it is |
|-|-|
| `yes_no(id)`, `choice(id, choices)`, `number(id, low, high)`, `text(id)` | A question. Add `is_required: false` for an optional one. Numbers are whole, and a text can be tested only by `:answered`. |
| `jump_if(condition, target)`, `jump(target)` | An instruction. Of several in a row, the first that applies wins. |
| `section(id, items)` | A name for some items. |
| `repeated(id, repeat, items)` | A section that's filled in several times. These can be nested. |

- **A condition** is `:equals(id, answer)`, `:one_of(id, answers)`, `:between(id, low, high)`, `:at_least(id, n)`, `:at_most(id, n)`, `:answered(id)` or a tally, `:at_least_rows(roster, n, condition)`. Combine them with `:all_of([...])`, `:any_of([...])` or `:none_of([...])`.
- **A target** is `:to(id)`, `:past(id)`, `:next_repetition(section)` or `:end`.
- **A repeat** is `:times(n)`, `:counted_by(id)` for an earlier number, `:until(condition)`, which is tested after each repetition, `:at_least(n)`, for as many as were filled in, or `:for_each(roster)`, which makes a follow-up.

A condition can test any earlier question, and a test of one that the route skipped is false. So "unless they said yes" is `:none_of([:equals(id, "yes")])`. When its value is tested, a blank optional question may stand for any answer, or for none.

An id inside a repeated section means the current repetition, and can't be named from outside that section, except by a follow-up or a tally.

## Asking whether a question was answered
`:answered(id)` can test any kind of question. This is "if you gave a phone number, may we call you?"

```stet
import forms/skiplogic { Answers, Form, jump_if, text, yes_no }

fn main() {
  form = Form([
    text("phone", is_required: false),
    jump_if(:none_of([:answered("phone")]), :to("town")),
    yes_no("may_call"),
    text("town"),
  ])

  answers = Answers([("phone", "555 0100"), ("town", "Ely")])
  for place, status in form.check(answers).statuses { Console.print("{place} {status.name}") }
}
```
```
phone answered
may_call wrongly_missing
town answered
```

It's false on a route that skipped the question. On one that asks it, it follows this table.

| The question | Required | Optional |
|-|-|-|
| Has an allowed answer | True | True |
| Was left blank, or has a value that isn't allowed | True, since an answer is still owed | False, with no fork |
| Is in a repetition that wasn't passed in | True | Either, so it can make a fork |

So to end a section at its first empty row, with `:until(:none_of([:answered("name")]))`, pass that row in as `Answers()`. Otherwise the check can't tell that it was left blank.

A misspelled value can end such a section early, so that the rows after it are called wrongly answered. **If `report.not_allowed` has any values, correct them and check again before you act on the statuses after them.**

## Going back to a roster
Later parts of a form can go through a repeated section's rows again, or count them, and each row is judged by its own answers. Any repeated section is such a *roster*, unless it's a follow-up. On each route, its rows are the repetitions that the route begins, even one that it jumps out of. A roster that the route skipped has none.

```stet
import forms/skiplogic { Answers, Condition, Form, jump_if, number, repeated, text, yes_no }

fn main() {
  has_child = Condition.at_least_rows("people", 1, :at_most("age", 17))
  has_earners = Condition.at_least_rows("people", 2, :equals("employed", "yes"))
  form = Form([
    number("size", 1, 30),
    repeated("people", :counted_by("size"), [number("age", 0, 120)]),
    jump_if(:none_of([has_child]), :to("work")),
    yes_no("childcare"),
    repeated("work", :for_each("people"), [
      jump_if(:at_most("age", 14), :next_repetition("work")),
      yes_no("employed"),
    ]),
    jump_if(:none_of([has_earners]), :end),
    text("main_earner"),
  ])

  var answers = Answers([("size", "3")])
  for age in ["40", "38", "9"] { answers.add_repetition("people", Answers([("age", age)])) }
  answers.add_repetition("work", Answers([("employed", "yes")]))

  for place, status in form.check(answers).statuses { Console.print("{place} {status.name}") }
}
```
```
size answered
age[1] answered
age[2] answered
age[3] answered
childcare wrongly_missing
employed[1] answered
employed[2] wrongly_missing
employed[3] rightly_skipped
main_earner uncertain
```

**A follow-up** is repeated once for each row, so `employed[2]` is about the person with `age[2]`. Its conditions and counts can name that row's questions, in the roster and in its earlier follow-ups. It comes after the roster's end, inside the same repeated sections. Its answers are no evidence of how many rows there are.

**A tally** holds if at least `n` rows meet its condition, and can be used anywhere after the roster's end.

| To say | Write |
|-|-|
| Anyone | `:at_least_rows("people", 1, condition)` |
| Nobody | `:none_of([:at_least_rows("people", 1, condition)])` |
| Everybody | `:none_of([:at_least_rows("people", 1, :none_of([condition]))])` |
| More than one row | `:at_least_rows("people", 2, :all_of([]))` |
| Any adult has two cars | `:at_least_rows("adults", 1, :at_least_rows("cars", 2, :all_of([])))` |

"Everybody" holds if there are no rows, and a row that skipped the tested question counts against it.

In a tally's condition, a question of the roster or of a follow-up that has ended means the row being tallied, even inside a follow-up. A question of its follow-up that hasn't ended is refused, and any other means what it does outside the tally. A roster inside another can be tallied wherever the outer row's questions can be named.

In a repetition that wasn't passed in, an `:at_least(n)` section may have any number of rows from `n` up, so a missing person may have any number of cars. The report shows `n` and one more. To say that the person has only `n`, pass them in, even as an empty `Answers()`.

## What a check costs
You can rely on a check never to give up accuracy to save time, and it sets no limits of its own. A complete form costs in proportion to its length, apart from the first two warnings below. Blanks usually add little, and unrelated topics don't multiply each other's cost.

| Form | Time | Memory |
|-|-|-|
| 30 kinds of income for ten people, with the first page blank | 1 ms | 2 MB |
| A tally for each of 30 trades, with "any more?" blank | 5 ms | 4 MB |
| The household form above with 1,000 rows, all blank | 70 ms | 30 MB |
| The same with 100,000 rows, all answered | 0.5 s | 200 MB |
| The same with 100,000 rows, all blank | 13 s | 1.9 GB |
| 20,000 blank screening questions, all before their modules | 0.4 s | 130 MB |
| 100,000 blank questions with crossing jumps | 2 s | 230 MB |

Some forms are costly. Before you use a complicated one, check it with no answers, and again with a few rows filled in and its first page blank.
- **A count costs as much as the repetitions that it calls for,** even if it's off the route. A million of one question take about 450 MB, so give the count's question a realistic range.
- **A tally inside a follow-up or another tally grows with the square of the rows,** even on a complete form. 400 rows take 20 MB, and 3,000 take 2 s and 1 GB.
- **A tally that asks for many rows is costly if that many may be missing.** The check imagines about `n` blank rows for each tally and one for each follow-up, as far as the count's range allows. A wide range by itself costs nothing, but an `n` of 1,000 takes a second and 230 MB.
- **Missing rows multiply in nested rosters,** including an `:at_least` section in a missing repetition. With an unknown number of people, 30 tallies of their cars take about a second and 200 MB, and two that each ask for 100 cars take gigabytes. Three rosters deep, 10 tallies take half a second, and 30 take gigabytes.
- **If rows may be missing, a tally's cost can double with each test in it that reads some other repetition,** as in "anyone who's allergic to this pet". With a blank `:until`, 8 kinds of pet take half a second, and 10 take more than ten seconds. A count with a realistic range keeps that in check.
- **One condition that depends on many tallies of blank rows takes exponential time and memory.** "If any trade is uninsured" takes half a second for 10 trades, and is out of reach for 16.
- **So can any form whose conditions tie dozens of blank answers together like a puzzle,** since the problem is NP-hard. Ordinary ones seldom do. Of 1,500 random blank grids of 30 brands, the slowest took half a second and 150 MB. Of 1,000 random surveys of 30 topics with a roster, ten needed more than 120 MB, and the slowest took 5 s and 900 MB.
- **A long run of jumps that cross each other, on blank answers, makes the rest of its form costlier.** The cost then grows with the square of the answers that later jumps have yet to test, or faster, even if those aren't blank, and unrelated topics can multiply it. With more than about 200,000 of them, the check panics with `Depth`.

## What's proved
You can rely on a report to account for every question and answer, and to judge them as the table of statuses says. One step on the way is only tested. A check first makes an *expanded form*, with a copy of the questions and jumps for each repetition, including any missing ones that it imagines. **The routes below are the expanded form's. That they're also your own form's is only tested.**

These hold whenever `Form(...)` or `check` returns.

**Of a form:**
- It has just the questions that you described, in the same repeated sections, with the same allowed answers, and required or optional as you said. No two questions or repeated sections share an id.
- Every jump goes forward, and every condition or count reads a question that comes before it's tested.
- Every tally and follow-up is of a roster, and comes after that roster's end.

**Of a report:**
- Each question gets exactly one status in each repetition that was passed in, or that `:times` or `:at_least` demands. Nothing but the form's questions has one.
- Every answer that isn't blank is reported at its own place, as answered, wrongly answered or uncertain. A blank is never called answered or wrongly answered, and an optional question is never wrongly missing.
- `not_allowed` has the place of every answer that its question doesn't allow, and no other.
- Nothing is uncertain unless the report has a fork. Part of that is checked on every call, as it says below.

**Of the routes.** A possible route obeys every jump and keeps each allowed answer. It gives every other question one value that the question allows, or none if it's optional. If it would repeat an `:until` section beyond the expanded form's last copy, it has no say in what comes later.
- There's always at least one possible route, and each status is the one in the table.
- If there's a report, no route is stuck: wherever the expanded form would send one round again, there's a way out with the same earlier answers.
- The forks are exactly the jumps that some routes take and others don't, in order, apart from any that skips nothing or is in a row that the report doesn't show. Each names the last reported question before it, if there is one.
- A fork's unknowns are exactly the reported questions that it tests and that may differ between routes. A value may differ if some route asks the question, and either it has no allowed answer or another route skips it. For `:answered`, one route has to give it an answer and another none.
- An answer that no route reaches can be changed or removed without changing the routes, as long as the expanded form's jumps stay the same.
- Whether all the routes ask a question, or none, or some, depends only on what comes before it in the expanded form.

Two things are checked on every call: that every jump in the expanded form goes forward, and that the first place where the routes part is a fork in the report.

## What's only tested
You can rely on the rest as far as tests go. They compare whole reports with a slow model, which reads a form as a respondent would, on over 15,000 small random forms. They also check the package's two separate ways of following routes against each other.

It's only tested that the expanded form is true to yours, which covers:
- Where each jump lands, what it tests, which target a fork names, and that `:answered` follows its table.
- How many missing repetitions are imagined, that those stand for any number, and which of them and of their jumps a report shows. So it's only tested that nothing is called wrong that would be right once they're filled in.
- That each `:until` section sends a route round again, so that a stuck one is noticed.
- That each row is judged by its own answers, and that just the rows a route begins are followed up and tallied, once each.
- That an answer off the route never changes the routes by changing the expanded form, and that a value that isn't allowed changes them only as a blank would.
- That a tally or a follow-up leaves the statuses before it alone, and that `:answered` leaves its own question's status alone.

These are only tested too:
- Good forms and answers are accepted, even with values that aren't allowed, and a check ends without a panic.
- A section is said to have no way out only if a route is stuck in it, and the right one is named.
- The other faults in a form are refused, each with the right error.
- Blank answers are recognized, and others are matched to a choice or a number.
- The statuses, `not_allowed` and a fork's unknowns are in the form's order, with no place twice.
- The helpers such as `yes_no`, the report's lookup methods and `has_errors()` do as this page says.

Nothing is proved about time or memory. The tests in tests/cost hold several hundred forms to limits on memory, and test/large.stet checks far larger ones, including tallied rosters of 300,000 rows.
