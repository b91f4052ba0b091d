# skiplogic
A Stet package that checks a completed application, inspection or survey against instructions such as "if no, go to section five". It finds required questions that were skipped, answers that are off the route, and the places where the route can't be known. Where a deciding answer is missing, it follows every branch.

Add it to your project, where `DIR` is this folder:

    stet add DIR forms/skiplogic

```stet
import forms/skiplogic { Answers, Form, jump_if, number, repeated, text, yes_no }

fn main() {
  form = Form([
    yes_no("works"),
    jump_if(:equals("works", "no"), :to("child_count")),
    text("employer"),
    number("child_count", 0, 30),
    repeated("children", :counted_by("child_count"), [
      number("age", 0, 17),
      jump_if(:at_most("age", 4), :next_repetition("children")),
      text("school"),
    ]),
  ])

  var answers = Answers([("works", "no"), ("employer", "Acme"), ("child_count", "2")])
  answers.add_repetition("children", Answers([("age", "3")]))
  answers.add_repetition("children", Answers([("school", "Hillside")]))

  report = form.check(answers)
  for place, status in report.statuses { Console.print("{place} {status.name}") }
  for fork in report.forks { Console.print("the route is unknown after {fork.after}") }
  for place in report.not_allowed { Console.print("the answer to {place} isn't allowed") }
}
```
```
works answered
employer wrongly_answered
child_count answered
age[1] answered
school[1] rightly_skipped
age[2] wrongly_missing
school[2] uncertain
the route is unknown after age[2]
```
demo/main.stet is a longer example.

## Describing a form
`Form([...])` takes items in the order in which they're printed. Build it once, and check any number of answer sets with it. It fails with a `FormError` if an instruction can't be followed, such as a backward jump, an unknown id or a test for a misspelled choice.

| Item | What it is |
|-|-|
| `yes_no(id)`, `choice(id, choices)`, `number(id, low, high)`, `text(id)` | A question. Add `is_required: false` for an optional one. Numbers are whole, and a text can't be tested. |
| `jump_if(condition, target)`, `jump(target)` | An instruction. Of several in a row, the first that applies wins. |
| `section(id, items)` | A name for some items. |
| `repeated(id, repeat, items)` | A section that's filled in several times. These can be nested. |

- **A condition** is `:equals(id, answer)`, `:one_of(id, answers)`, `:between(id, low, high)`, `:at_least(id, n)` or `:at_most(id, n)`, or combines others with `:all_of([...])`, `:any_of([...])` or `:none_of([...])`. It can test any earlier question, and a test of one that the route skipped is false. So "unless they said yes" is `:none_of([:equals(id, "yes")])`.
- **A target** is `:to(id)`, `:past(id)`, `:next_repetition(section)` or `:end`.
- **A repeat** is `:times(n)`, `:counted_by(id)` for an earlier number, `:until(condition)`, which is tested after each repetition, or `:at_least(n)`, for as many as were filled in.

An id inside a repeated section means the current repetition, and can't be named from outside that section.

## Reading a report
`form.check(answers)` gives each question in each repetition one status.

| The possible routes | It has an answer | It's blank and required | It's blank and optional |
|-|-|-|-|
| All ask it | `answered` | `wrongly_missing` | `rightly_skipped` |
| None asks it | `wrongly_answered` | `rightly_skipped` | `rightly_skipped` |
| Only some ask it | `uncertain` | `uncertain` | `rightly_skipped` |

`report.statuses` has them all in order. `report.status("age", [2])` looks one up, `report.places(:wrongly_missing)` lists those of one status, and `report.has_errors()` says whether any is wrongly missing or wrongly answered, or any answer isn't allowed. `report.forks` has each jump that some possible routes take and others don't, with the unknown answers that it tests.

An answer that its question doesn't allow, such as "N/A" for a number or "Yes" for "yes", still counts as an answer in the table. But its value is unknown, so the routes, the forks and every other status are what they'd be if it were blank. `report.not_allowed` has the places of all such answers, on the route or off it, in the order of the statuses.

The check fails with an `AnswerError` if an answer belongs to no question or is given twice. Otherwise, it fails with `cannot_be_left` if any possible route enters an `:until` section that it can never leave, even if other routes get through. That's a mistake in the form, such as a jump to the next repetition that should have gone past the section. The error names the section with the repetitions around it, as in `jobs[2]` for the second person's jobs. If routes are stuck in several, it names the one whose end comes first.

## Size
Routes are followed together, so 100,000 blank questions with crossing jumps take about a second, and a section with 100,000 repetitions about half that. There are no limits, so keep three things in mind:
- A count is laid out in full, even if it's off the route. A million repetitions of one question take about 700 MB, so give the count's question a realistic range.
- Time and memory grow with the square of the number of answers that are waiting to be tested, even if none is blank. If 2,000 screening questions all come before their modules, a check takes one or two seconds and up to 1 GB. The same goes for a `:one_of` with thousands of answers, on a blank question.
- With conditions on earlier answers, the problem is NP-hard. A form whose conditions tie dozens of blank answers together like a puzzle can take exponential time and memory. Grids, which ask the same questions about many things, seldom do. Of 1,500 random designs for a blank grid of 30 brands, three needed more than 256 MB, and the rest took 20 ms on average. So before you use a complicated form, check it once with no answers.

## What's proved
These hold whenever `Form(...)` or `check` returns.

**Of a form:**
- It has just the questions that you described, with the same allowed answers and required or optional as you said. They're in the same repeated sections, and no two of those share an id.
- Every jump goes forward, and every condition or count reads a question that comes before it's tested.

**Of a report:**
- Each question gets exactly one status in each repetition that was passed in, or that `:times` or `:at_least` demands. No two questions share a place, and nothing but the form's questions has a status.
- Every answer that isn't blank is reported at its own place, as answered, wrongly answered or uncertain. A blank is never called answered or wrongly answered, and an optional question is never wrongly missing.
- `not_allowed` has the place of every answer that its question doesn't allow, and no other.
- Nothing is uncertain unless the report lists a fork.

**Of the routes.** A check lays the form and the answers out as one list of questions and jumps, with a copy for each repetition. A possible route obeys every jump in that list, keeps each allowed answer, and gives every other question a single value that it allows, or none if it's optional. There's always at least one. A route that would go round an `:until` section again after its blank repetition is followed only that far, and has no say in what comes later.
- Each status is the one in the table above. So a question is wrongly missing only if some route asks it and none gets past it unasked, and uncertain only if one route asks it and another skips it.
- If there's a report, no route is stuck. For each route that would go round an `:until` section again, some route gets out of its blank repetition with the same answers to the earlier questions that it tests.
- A further repetition in the list is reported if some route begins it, and otherwise isn't.
- The forks are exactly the jumps that some routes take and others don't, in order, leaving out any that skips nothing. Each names the last reported question before it, and its unknowns are exactly the tested questions that some route asks and that have no allowed answer or may be skipped.
- Changing or removing answers in the list that no route reaches leaves its routes as they were.

**The proofs stop at the list's jumps.** It's only tested that its routes are the form's routes. That covers where each jump lands, what it tests and which target a fork names, how many blank repetitions a count or an `:until` calls for, that one of them can stand for the rest, that an answer off the route changes none of those, and that a value that isn't allowed changes them only as a blank would. The tests compare reports, and the sections that can't be left, with a model that reads the form as a respondent would, one route at a time, and tries a second blank repetition of an `:until`. They use about 10,500 random forms, with up to seven filled-in repetitions and counts of up to nine. About 1,500 of those have a route that's stuck, and 2,500 are tried again with values that aren't allowed. There are also 5,040 small cases of a section that may have to be repeated again, alone or inside another.

**Also only tested:** that good forms and answers are accepted, including values that aren't allowed; that a section is said to have no way out only if a route is stuck in it, and which one is named; the other reasons for refusing a form, and which error is given; telling a blank answer, and matching one to a choice or a number; the helpers such as `yes_no`; the order of the statuses, of `not_allowed` and of a fork's unknowns, and that neither list has a place twice; the report's lookup methods and `has_errors()`; and that a check ends without a panic. Memory is tested on 150 random designs for a blank grid of 20 brands, each of which has to fit in 64 MB.

**Checked on every call:** that every jump in the list goes forward.
