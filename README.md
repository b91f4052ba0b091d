# skiplogic
A Stet package that checks a completed application, inspection or survey against instructions such as "if no, go to section five". It finds required questions that were skipped, answers that are off the route, and the places where the route can't be known. Where a deciding answer is missing, it follows every branch.

Add it to your project, where `DIR` is this folder:

    stet add DIR forms/skiplogic

```stet
import forms/skiplogic { Answers, Form, jump_if, number, repeated, text, yes_no }

fn main() {
  form = Form([
    yes_no("works"),
    jump_if(:equals("works", "no"), :to("child_count")),
    text("employer"),
    number("child_count", 0, 30),
    repeated("children", :counted_by("child_count"), [
      number("age", 0, 17),
      jump_if(:at_most("age", 4), :next_repetition("children")),
      text("school"),
    ]),
  ])

  var answers = Answers([("works", "no"), ("employer", "Acme"), ("child_count", "2")])
  answers.add_repetition("children", Answers([("age", "3")]))
  answers.add_repetition("children", Answers([("school", "Hillside")]))

  report = form.check(answers)
  for place, status in report.statuses { Console.print("{place} {status.name}") }
  for fork in report.forks { Console.print("the route is unknown after {fork.after}") }
  for place in report.not_allowed { Console.print("the answer to {place} isn't allowed") }
}
```
```
works answered
employer wrongly_answered
child_count answered
age[1] answered
school[1] rightly_skipped
age[2] wrongly_missing
school[2] uncertain
the route is unknown after age[2]
```
demo/main.stet is a longer example.

## Describing a form
`Form([...])` takes items in the order in which they're printed. Build it once, and check any number of answer sets with it. It fails with a `FormError` if an instruction can't be followed, such as a backward jump, an unknown id or a test for a misspelled choice.

| Item | What it is |
|-|-|
| `yes_no(id)`, `choice(id, choices)`, `number(id, low, high)`, `text(id)` | A question. Add `is_required: false` for an optional one. Numbers are whole, and a text can be tested only by `:answered`. |
| `jump_if(condition, target)`, `jump(target)` | An instruction. Of several in a row, the first that applies wins. |
| `section(id, items)` | A name for some items. |
| `repeated(id, repeat, items)` | A section that's filled in several times. These can be nested. |

- **A condition** is `:equals(id, answer)`, `:one_of(id, answers)`, `:between(id, low, high)`, `:at_least(id, n)`, `:at_most(id, n)` or `:answered(id)`, or a tally, `:at_least_rows(roster, n, condition)`, or combines others with `:all_of([...])`, `:any_of([...])` or `:none_of([...])`. It can test any earlier question, and a test of one that the route skipped is false. So "unless they said yes" is `:none_of([:equals(id, "yes")])`.
- **A target** is `:to(id)`, `:past(id)`, `:next_repetition(section)` or `:end`.
- **A repeat** is `:times(n)`, `:counted_by(id)` for an earlier number, `:until(condition)`, which is tested after each repetition, `:at_least(n)`, for as many as were filled in, or `:for_each(roster)`, which makes a follow-up.

An id inside a repeated section means the current repetition, and can't be named from outside that section, except by a follow-up or a tally.

## Asking whether a question was answered
`:answered(id)` can test any kind of question. This is "if you gave a phone number, may we call you?"

```stet
form = Form([
  text("phone", is_required: false),
  jump_if(:none_of([:answered("phone")]), :to("town")),
  yes_no("may_call"),
  text("town"),
])

answers = Answers([("phone", "555 0100"), ("town", "Ely")])
for place, status in form.check(answers).statuses { Console.print("{place} {status.name}") }
```
```
phone answered
may_call wrongly_missing
town answered
```

It's false on a route that skipped the question. On one that asks it:

| The question | Required | Optional |
|-|-|-|
| Has an allowed answer | True | True |
| Was left blank, or has a value that isn't allowed | True, since an answer is still owed | False, with no fork |
| Is in a repetition that wasn't passed in | True | Either, so it can make a fork |

So to end a list at its first empty row, with `:until(:none_of([:answered("name")]))`, pass that row in as `Answers()`. Otherwise the check can't tell that it was left blank. In other tests, a blank optional question may still stand for any answer.

A misspelled value can end such a list early, so that the rows after it are called wrongly answered. **If `report.not_allowed` has any values, correct them and check again before you act on the statuses after them.**

## Using a roster later
Any repeated section is a roster, unless it's a follow-up. On each route, its rows are the repetitions that the route begins, even one that it jumps out of. A roster that the route skipped has none.

```stet
has_child = Condition.at_least_rows("people", 1, :at_most("age", 17))
has_earners = Condition.at_least_rows("people", 2, :equals("employed", "yes"))
form = Form([
  number("size", 1, 30),
  repeated("people", :counted_by("size"), [number("age", 0, 120)]),
  jump_if(:none_of([has_child]), :to("work")),
  yes_no("childcare"),
  repeated("work", :for_each("people"), [
    jump_if(:at_most("age", 14), :next_repetition("work")),
    yes_no("employed"),
  ]),
  jump_if(:none_of([has_earners]), :end),
  text("main_earner"),
])

var answers = Answers([("size", "3")])
for age in ["40", "38", "9"] { answers.add_repetition("people", Answers([("age", age)])) }
answers.add_repetition("work", Answers([("employed", "yes")]))

for place, status in form.check(answers).statuses { Console.print("{place} {status.name}") }
```
```
size answered
age[1] answered
age[2] answered
age[3] answered
childcare wrongly_missing
employed[1] answered
employed[2] wrongly_missing
employed[3] rightly_skipped
main_earner uncertain
```

**A follow-up** is repeated once for each row, so `employed[2]` is about the person with `age[2]`. Its conditions and counts can name that row's questions, in the roster and in its earlier follow-ups. It comes after the roster's end, inside the same repeated sections.

**A tally** holds if at least `n` rows meet its condition, and can be used anywhere after the roster's end.

| To say | Write |
|-|-|
| Anyone | `:at_least_rows("people", 1, condition)` |
| Nobody | `:none_of([:at_least_rows("people", 1, condition)])` |
| Everybody | `:none_of([:at_least_rows("people", 1, :none_of([condition]))])` |
| More than one row | `:at_least_rows("people", 2, :all_of([]))` |

"Everybody" holds if there are no rows, and a row that skipped the tested question counts against it.

In a tally's condition, a question of the roster or of a follow-up that has ended means the row being tallied, even inside a follow-up. A question of its follow-up that hasn't ended is refused, and any other means what it does outside the tally. A roster inside another can be tallied wherever the outer row's questions can be named, so `:at_least_rows("adults", 1, :at_least_rows("cars", 2, :all_of([])))` asks whether any adult has two cars.

If it isn't known how many rows are missing, the report lists one blank one, but the later statuses allow for every number of rows that's possible. A follow-up's answers are no evidence of that number.

That goes for an `:at_least(n)` section too, if it's inside a repetition that wasn't passed in: a missing person may have any number of cars. The report lists the `n` that are demanded and one more. To say that the person has no more than `n`, pass them in, even as an empty `Answers()`.

## Reading a report
`form.check(answers)` gives each question in each repetition one status.

| The possible routes | It has an answer | It's blank and required | It's blank and optional |
|-|-|-|-|
| All ask it | `answered` | `wrongly_missing` | `rightly_skipped` |
| None asks it | `wrongly_answered` | `rightly_skipped` | `rightly_skipped` |
| Only some ask it | `uncertain` | `uncertain` | `rightly_skipped` |

`report.statuses` has them all in order. `report.status("age", [2])` looks one up, `report.places(:wrongly_missing)` lists those of one status, and `report.has_errors()` says whether any is wrongly missing or wrongly answered, or any answer isn't allowed. `report.forks` has each jump that some possible routes take and others don't, with the question that it's `after` and the unknown answers that it tests. If it comes before every question, `after` has an empty id. `:answered` makes a question one of those only if the routes differ on whether it was answered. The list leaves out the jumps and answers of repetitions that aren't listed.

An answer that its question doesn't allow, such as "N/A" for a number or "Yes" for "yes", still counts as an answer in the table. But its value is unknown, so the routes, the forks and every other status are what they'd be if it were blank. `report.not_allowed` has the places of all such answers, on the route or off it, in the order of the statuses.

The check fails with an `AnswerError` if an answer belongs to no question or is given twice. Otherwise, it fails with `cannot_be_left` if any possible route enters an `:until` section that it can never leave, even if other routes get through. That's a mistake in the form, such as a jump to the next repetition that should have gone past the section. The error names the section with the repetitions around it, as in `jobs[2]` for the second person's jobs. If routes are stuck in several, it names the one whose end comes first. If a route is stuck in a follow-up's repetition that the report wouldn't list, that repetition's number is only a guide.

## Size
A check never gives up accuracy to save time, and sets no limits. It has two exact ways of following all the routes together, and uses whichever finishes first.

A complete form costs in proportion to its length, unless one of the first two limits below applies. Blanks usually add little, and topics that have nothing to do with each other don't multiply each other's cost.

| Form | Time | Memory |
|-|-|-|
| 30 kinds of income for ten people, with the first page blank | 1 ms | 2 MB |
| A tally for each of 30 trades, with "any more?" blank | 5 ms | 4 MB |
| The household form above with 1,000 rows, all blank | 70 ms | 30 MB |
| The same with 100,000 rows, all answered | 0.5 s | 200 MB |
| The same with 100,000 rows, all blank | 13 s | 1.9 GB |
| 20,000 blank screening questions, all before their modules | 0.4 s | 130 MB |
| 100,000 blank questions with crossing jumps | 2 s | 230 MB |

Some forms are still costly. Before you use a complicated one, check it with no answers, and again with a few rows filled in and its first page blank.
- **A count is laid out in full,** even if it's off the route. A million repetitions of one question take about 450 MB, so give the count's question a realistic range.
- **A tally inside a follow-up or another tally is worked out again for each row,** so it grows with the square of the rows, even on a complete form. 400 rows take 20 MB, 1,000 take 120 MB, and 3,000 take 2 s and 1 GB.
- **If rows may be missing, the check traces extra blank ones:** about `n` for each tally and one for each follow-up, but no more than the count's range allows. So a wide range costs nothing, but a large `n` does: 300 takes 0.1 s, and 1,000 a second and 230 MB. If no route can have that many rows, any `n` is cheap.
- **Those extra rows multiply in nested rosters,** including an `:at_least` section in a missing repetition. With an unknown number of people, tallies of their cars take about a second and 200 MB if there are 30 of them, and two that each ask for 100 cars take gigabytes. Three rosters deep, 10 tallies take half a second, and 30 take gigabytes.
- **A tally's extra rows can double with each test in it that reads some other repetition,** as in "anyone who's allergic to this pet". With a blank `:until`, 8 kinds of pet take half a second, and 10 take more than ten seconds. A count with a realistic range keeps that in check.
- **One condition that depends on many tallies of blank rows takes exponential time and memory.** "If any trade is uninsured" takes half a second for 10 trades, and is out of reach for 16.
- **So can any form whose conditions tie dozens of blank answers together like a puzzle,** since the problem is NP-hard. Grids, which ask the same questions about many things, seldom do. Of 1,500 random designs for a blank grid of 30 brands, the slowest took half a second and 150 MB. Of 1,000 for a survey of 30 topics with a roster, ten needed more than 120 MB, and the slowest took 5 s and 900 MB.
- **A long run of crossing jumps on blank answers is quick only by the way that holds all the waiting answers together.** In a form that has one, the cost grows with the square of those answers, or faster, even if they aren't blank, and unrelated topics can multiply it. With more than about 200,000 of them, the check panics with `Depth`.

## What's proved
These hold whenever `Form(...)` or `check` returns.

**Of a form:**
- It has just the questions that you described, with the same allowed answers and required or optional as you said. They're in the same repeated sections, and no two questions or repeated sections share an id.
- Every jump goes forward, and every condition or count reads a question that comes before it's tested.
- Every tally and follow-up is of a roster, and comes after that roster's end.

**Of a report:**
- Each question gets exactly one status in each repetition that was passed in, or that `:times` or `:at_least` demands. No two questions share a place, and nothing but the form's questions has a status.
- Every answer that isn't blank is reported at its own place, as answered, wrongly answered or uncertain. A blank is never called answered or wrongly answered, and an optional question is never wrongly missing.
- `not_allowed` has the place of every answer that its question doesn't allow, and no other.
- Nothing is uncertain unless the report lists a fork. Part of that is checked on every call, as it says below.

**Of the routes.** A check first lays the form and the answers out as one list of questions and jumps, with a copy for each repetition. That includes the extra blank rows that a report doesn't list. The rules below are proved of the routes through that list, whichever way of following them finishes first. **That those are the form's own routes is only tested.**

A possible route obeys every jump and keeps each allowed answer. It gives every other question one value that the question allows, or none if it's optional. A route that would go round an `:until` section again after its last blank repetition is followed only that far, and has no say in what comes later.
- There's always at least one possible route.
- Each status is the one in the table above. So a question is wrongly missing only if some route asks it and none gets past it unasked, and uncertain only if one route asks it and another skips it.
- If there's a report, no route is stuck: wherever the list would send a route round again, there's a way out with the same earlier answers.
- The forks are exactly the jumps that some routes take and others don't, in order, leaving out any that skips nothing or is in an extra row. Each names the last reported question before it, if there is one.
- A fork's unknowns are exactly the reported questions that it tests and that may differ between routes. A value may differ if some route asks the question, and either it has no allowed answer or another route skips it. For `:answered`, one route has to give it an answer and another none.
- An answer that no route reaches can be changed or removed without changing the routes, as long as the list's jumps stay the same.
- Whether all the routes ask a question, or none, or some, depends only on what comes before it in the list.

**Checked on every call:** that every jump in the list goes forward, and that the first place where the routes part is a fork that the report lists.

## What's only tested
**That the list is true to the form.** This covers:
- Where each jump lands, what it tests and which target a fork names.
- That `:answered` follows its table above, so that a blank optional question is certainly unanswered.
- That the list sends a route round again at the end of each `:until` section, so that a stuck route is noticed.
- How many blank repetitions a count, an `:until` or a missing repetition's `:at_least` calls for, that those are enough to stand for any number, and which of them and of their jumps a report lists.
- That nothing is called wrong that would be right once a missing repetition is filled in.
- That each row is judged by its own answers, and that just the rows a route begins are followed up and tallied, once each.
- That an answer off the route never changes the routes by changing the list, and that a value that isn't allowed changes them only as a blank would.
- That adding a tally or a follow-up to a form leaves the statuses before it alone, and that asking whether a question was answered leaves that question's status alone.

**And also:**
- That good forms and answers are accepted, including values that aren't allowed, and that a check ends without a panic.
- That a section is said to have no way out only if a route is stuck in it, and which one is named.
- The other reasons for refusing a form, and which error is given.
- Telling a blank answer, and matching one to a choice or a number.
- The order of the statuses, of `not_allowed` and of a fork's unknowns, and that neither list has a place twice.
- The helpers such as `yes_no`, the report's lookup methods and `has_errors()`.

The tests compare reports, and the sections that can't be left, with a model that reads the form as a respondent would, one route at a time, and tries a second blank repetition of an `:until`.
- About 10,300 random forms have up to seven filled-in repetitions and counts of up to nine. About 1,400 of those have a route that's stuck, and 2,500 are tried again with values that aren't allowed. There are also 5,040 small cases of a section that may have to be repeated again, alone or inside another.
- About 2,500 random forms have follow-ups and tallies, with up to five rows. Without the model, another 900, with up to twelve, have to get the same statuses when the missing rows are passed in as blanks and each `:at_least` is given a count, and 500 when the form is cut short.
- Up to 9,000 are checked again with some repetitions left out. On 3,000, the two ways of following the routes have to agree, including on where a route is stuck.
- At least 2,800 random forms use `:answered`, and up to 1,200 are checked again with a jump on each question.

Nothing is proved about time or memory. These random designs have to fit in a limit on memory:
- 150 for a blank grid of 20 brands, in 64 MB.
- 60 for a blank roster with five follow-ups and five tallies, and 20 for a complete one of 2,000 rows, in 128 MB.
- 100 for a survey of 30 topics with a roster, partly blank, in 128 MB.

test/large.stet checks far larger forms, including tallied rosters of 300,000 rows.
