// How questions are classified in forms that have no repeated sections.
import skiplogic {
  Answers, Condition, Form, Item, Place, choice, jump, jump_if, number, section, text, yes_no,
}
import ./support/helpers { answer_error, summary, with_repetitions }

fn if_no(question: Str, target: Str) -> Item { jump_if(:equals(question, "no"), :to(target)) }

fn work_form() -> Form {
  Form([
    yes_no("works"),
    if_no("works", "health"),
    yes_no("retiring"),
    jump_if(:equals("retiring", "yes"), :end),
    section("health", [text("doctor")]),
  ])
}

test "answers that follow the instructions have no errors" {
  report = work_form().check(Answers([("works", "no"), ("doctor", "Dr Ito")]))
  expect summary(report) == "works:ok retiring:skipped doctor:ok"
  expect not report.has_errors()
}

test "a blank question on the route is wrongly missing" {
  report = work_form().check(Answers([("works", "no"), ("doctor", each("", " \t", "\u{a0}"))]))
  expect report.places(:wrongly_missing) == [Place { id: "doctor" }] and report.has_errors()
  expect report.status("works") == :answered and report.status("health") is none
}

test "an answer off the route doesn't take its own jump" {
  report = work_form().check(Answers([("works", "no"), ("retiring", "yes"), ("doctor", "Dr Ito")]))
  expect summary(report) == "works:ok retiring:extra doctor:ok" and report.has_errors()
}

test "an answer that may be off the route steers only the routes that reach it" {
  expect summary(work_form().check(Answers([("retiring", "yes")])))
    == "works:missing retiring:? doctor:?"
  expect summary(work_form().check(Answers([("retiring", "no")])))
    == "works:missing retiring:? doctor:missing"
}

test "an answer off the route passes no later test" {
  form = Form([
    yes_no("works"),
    if_no("works", "age"),
    yes_no("nights"),
    number("age", 0, 120),
    jump_if(:none_of([:equals("nights", "yes")]), :end),
    text("sleep"),
  ])

  report = form.check(Answers([("works", "no"), ("nights", each("yes", "no")), ("age", "40")]))
  expect summary(report) == "works:ok nights:extra age:ok sleep:skipped"
}

test "a question that every branch of a missing answer leads to is wrongly missing" {
  form = Form([
    choice("tenure", ["own", "rent"]),
    jump_if(:equals("tenure", "own"), :to("rooms")),
    jump_if(:equals("tenure", "rent"), :to("rooms")),
    text("other"),
    text("rooms"),
  ])

  expect summary(form.check(Answers())) == "tenure:missing other:skipped rooms:missing"
}

test "two instructions that test one missing answer agree with each other" {
  form = Form([
    number("age", 0, 120),
    jump_if(:at_most("age", 17), :to("school")),
    text("job"),
    jump_if(:at_least("age", 18), :to("school")),
    jump(:end),
    text("school"),
  ])

  expect summary(form.check(Answers())) == "age:missing job:? school:missing"
}

test "the first jump that applies wins" {
  form = Form([
    number("age", 0, 120),
    jump_if(:at_least("age", 65), :to("pension")),
    jump_if(:at_least("age", 18), :end),
    text("school"),
    text("pension"),
  ])

  expect form.check(Answers([("age", "65")])).status("pension") == :wrongly_missing
  expect form.check(Answers([("age", "64")])).status("pension") == :rightly_skipped
}

test "each kind of condition" {
  (condition, jumps) = each(
    (Condition.equals("n", "05"), true),
    (Condition.one_of("color", ["red", "blue"]), true),
    (Condition.one_of("color", ["red", "green"]), false),
    (Condition.between("n", 5, 5), true),
    (Condition.between("n", 6, 99), false),
    (Condition.all_of([:at_most("n", 5), :equals("color", "red")]), false),
    (Condition.any_of([:at_most("n", 5), :equals("color", "red")]), true),
    (Condition.none_of([:at_most("n", 4), :equals("color", "red")]), true),
    (Condition.any_of([]), false),
  )

  form = Form([
    number("n", -9, 9),
    choice("color", ["red", "green", "blue"]),
    jump_if(condition, :end),
    text("last"),
  ])
  report = form.check(Answers([("n", " +5 "), ("color", "blue\n")]))
  expect report.status("last") == if jumps { :rightly_skipped } else { :wrongly_missing }
}

test "a blank optional question is no fault, and may take any branch or none" {
  form = Form([
    yes_no("consent", is_required: false),
    jump_if(:one_of("consent", ["yes", "no"]), :end),
    text("why_not_say"),
  ])

  expect summary(form.check(Answers())) == "consent:skipped why_not_say:?"
  expect not form.check(Answers()).has_errors()
}

test "answers that don't fit the form are refused" {
  form = Form([yes_no("works"), jump(:end), number("hours", 0, 168)])
  expect form.check(Answers([("wroks", "no")])) fails :no_such_question(Place { id: "wroks", .. })
  expect form.check(Answers([("works", "no"), ("works", "yes")])) fails :answered_twice(Place {
    id: "works",
    ..,
  })
}

test "a choice has to be one of those listed, and a number has to be whole and in range" {
  form = Form([yes_no("works"), jump(:end), number("hours", 0, 168)])
  expect form.check(Answers([("works", "maybe")])).not_allowed == [Place { id: "works" }]
  hours = each("169", "-1", "7.5", "many", "99999999999999999999")
  expect form.check(Answers([("hours", hours)])).not_allowed == [Place { id: "hours" }]
  expect form.check(Answers([("works", "no"), ("hours", each("0", "168"))])).not_allowed == []
}

test "a blank is no answer, so it can't be a second one or belong to no question" {
  var values: List<(Text, Text)> = [("works", "no")]
  values.insert(each(0, 1), (each("works", "notes"), each("", " ")))
  expect summary(work_form().check(Answers(values))) == "works:ok retiring:skipped doctor:missing"
}

test "a missing choice may be any of them, including the last" {
  form = Form([
    choice("tenure", ["own", "rent", "share", "other"]),
    jump_if(:one_of("tenure", ["own", "rent", "share"]), :end),
    text("details"),
  ])

  expect summary(form.check(Answers())) == "tenure:missing details:?"
}

test "space around a choice or an answer is ignored, but case isn't" {
  form = Form([
    choice("color", ["red", "\u{a0}blue "]),
    jump_if(:equals("color", "blue"), :end),
    text("why"),
  ])
  expect summary(form.check(Answers([("color", each("blue", "blue\u{a0}"))])))
    == "color:ok why:skipped"
  expect form.check(Answers([("color", "Blue")])).not_allowed == [Place { id: "color" }]
}

test "any kind of question can be optional" {
  form = Form([
    yes_no("a", is_required: false),
    choice("b", ["red"], is_required: false),
    number("c", 0, 9, is_required: false),
    text("d", is_required: false),
  ])

  expect summary(form.check(Answers())) == "a:skipped b:skipped c:skipped d:skipped"
}

test "a form with no items has an empty report, and takes no answers" {
  form = Form([])
  report = form.check(Answers())
  expect report.statuses.is_empty() and report.forks == [] and not report.has_errors()
  expect answer_error(form, Answers([("age", "9")])) == "the form has no question age"
  expect answer_error(form, with_repetitions(Answers(), "pets", [Answers()]))
    == "the form has no repeated section pets"
}

test "a character with no width is an answer, although it looks blank" {
  answers = Answers([("works", "no"), ("doctor", each("\u{200b}", "\u{feff}"))])
  expect work_form().check(answers).status("doctor") == :answered
}
