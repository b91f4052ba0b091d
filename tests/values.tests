// Answers that their questions don't allow.
import skiplogic { Answers, Fork, Form, Place, jump_if, number, repeated, text, yes_no }
import ./support/helpers { at, fork_summary, jump_unless, summary, with_column, with_repetitions }

fn work_form() -> Form {
  Form([
    yes_no("works"),
    jump_if(:equals("works", "no"), :to("child_count")),
    number("hours", 0, 80),
    jump_if(:at_most("hours", 15), :to("child_count")),
    text("employer"),
    number("child_count", 0, 30),
    repeated("children", :counted_by("child_count"), [number("age", 0, 17)]),
  ])
}

fn worker(works: Str, hours: Str, child_count: Str, ages: [Str] = []) -> Answers {
  answers = Answers([("child_count", child_count), ("hours", hours), ("works", works)])
  with_repetitions(answers, "children", ages.map(age => Answers([("age", age)])))
}

test "a value that isn't allowed is wrongly answered if it's off the route" {
  report = work_form().check(worker("no", "N/A", "0"))
  expect summary(report) == "works:ok hours:extra employer:skipped child_count:ok"
  expect report.forks == [] and report.not_allowed == [at("hours")]
}

test "on the route it's answered, but it's an error and decides no jump" {
  report = work_form().check(worker("Yes", "40", "0"))
  expect summary(report) == "works:ok hours:? employer:? child_count:ok"
  expect report.forks
    == [Fork { after: at("works"), target: :to("child_count"), unknowns: [at("works")] }]
  expect report.not_allowed == [at("works")] and report.has_errors()
}

test "it's uncertain if only some routes ask it" {
  report = work_form().check(worker("Yes", "N/A", "0"))
  expect summary(report) == "works:ok hours:? employer:? child_count:ok"
  expect report.not_allowed == [at("works"), at("hours")]
}

test "a count that isn't allowed may be anything in its range" {
  report = work_form().check(worker("no", "", "5551234567", ["3"]))
  expect summary(report)
    == "works:ok hours:skipped employer:skipped child_count:ok age[1]:? age[2]:?"
  expect report.not_allowed == [at("child_count")]
}

test "each value that isn't allowed is listed, with its repetition" {
  report = work_form().check(worker("yes", "81", "2", ["3", "two"]))
  expect summary(report) == "works:ok hours:ok employer:? child_count:ok age[1]:ok age[2]:ok"
  expect report.forks.map(fork => fork.after) == [at("hours")]
  expect report.not_allowed == [at("hours"), at("age", [2])]
}

test "on an optional question it's still an answer, and may take any branch or none" {
  form = Form([
    yes_no("consent", is_required: false),
    jump_if(:one_of("consent", ["yes", "no"]), :end),
    text("why_not_say"),
  ])

  expect summary(form.check(Answers([("consent", "maybe")]))) == "consent:ok why_not_say:?"
}

test "it leaves a tally open only if its row is on the route" {
  form = Form([
    number("size", 1, 9),
    repeated("people", :counted_by("size"), [number("age", 0, 120)]),
    jump_unless(:at_least_rows("people", 1, :at_most("age", 17)), :end),
    yes_no("childcare"),
  ])

  (size, statuses, forks) = each(
    ("1", "size:ok age[1]:ok age[2]:extra childcare:skipped", ""),
    ("2", "size:ok age[1]:ok age[2]:ok childcare:?", "age[2]:age[2]"),
  )

  report = form.check(with_column(Answers([("size", size)]), "people", "age", ["40", "nine"]))
  expect summary(report) == statuses and fork_summary(report) == forks
  expect report.not_allowed == [at("age", [2])]
}

test "it's still refused as a second answer, or under an unknown id" {
  (first, second) = each(("no", "maybe"), ("maybe", "no"), ("maybe", "maybe"))
  expect work_form().check(Answers([("works", first), ("works", second)])) fails :answered_twice(
    Place { id: "works", .. }
  )

  expect work_form().check(Answers([("works", "maybe"), ("huors", "N/A")])) fails :no_such_question(
    Place { id: "huors", .. }
  )
}
