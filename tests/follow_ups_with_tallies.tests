// Whole forms that use follow-ups and tallies together.
import skiplogic { Answers, Condition, Form, Status, choice, number, repeated, text, yes_no }
import ./support/helpers { fork_summary, jump_unless, summary, with_column, with_repetitions }
import ./support/household { household_items }

fn household(size: Str, ages: [Str], childcare: Str, employed: [Str]) -> Answers {
  answers = Answers([("size", size), ("childcare", childcare)])
  with_column(with_column(answers, "people", "age", ages), "work", "employed", employed)
}

test "a child calls for childcare, and two earners for the main one" {
  report = Form(household_items()).check(household("3", ["40", "38", "9"], "yes", ["yes", "yes"]))
  expect summary(report)
    == "size:ok age[1]:ok age[2]:ok age[3]:ok childcare:ok "
      + "employed[1]:ok employed[2]:ok employed[3]:skipped main_earner:missing"
  expect report.forks == []
}

test "a row beyond the count is neither tallied nor followed up" {
  answers = household("2", ["40", "38", "9"], "yes", ["yes", "no", "yes"])
  report = Form(household_items()).check(answers)
  expect summary(report)
    == "size:ok age[1]:ok age[2]:ok age[3]:extra childcare:extra "
      + "employed[1]:ok employed[2]:ok employed[3]:extra main_earner:skipped"
  expect report.forks == []
}

test "an answer that the route skipped isn't tallied" {
  report = Form(household_items()).check(household("3", ["40", "12", "9"], "", ["yes", "yes"]))
  expect summary(report)
    == "size:ok age[1]:ok age[2]:ok age[3]:ok childcare:missing "
      + "employed[1]:ok employed[2]:extra employed[3]:skipped main_earner:skipped"
}

test "a blank age makes a fork of each jump that it could decide" {
  form = Form(household_items())
  report = form.check(household("2", ["40", ""], "", ["yes"]))
  expect summary(report)
    == "size:ok age[1]:ok age[2]:missing childcare:? employed[1]:ok employed[2]:? main_earner:?"
  expect fork_summary(report) == "age[2]:age[2] employed[1]:age[2] employed[2]:employed[2]"

  younger = form.check(household("2", ["16", ""], "", ["yes"]))
  expect summary(younger) == summary(report).replace("childcare:?", "childcare:missing")
  expect younger.forks == report.forks[1..]
}

test "a blank size allows for every number of rows, but one blank row is listed" {
  (most, main_earner) = each((30, "?"), (3, "?"), (2, "skipped"))
  report = Form(household_items(most)).check(household("", ["40"], "", ["no"]))
  expect summary(report)
    == "size:missing age[1]:ok age[2]:? childcare:? "
      + "employed[1]:ok employed[2]:? main_earner:{main_earner}"
}

test "a report has no forks or unknowns in the rows that it doesn't list" {
  report = Form(household_items()).check(household("", ["40"], "", ["no"]))
  expect fork_summary(report)
    == "age[1]:size age[2]:size age[2]:age[2] "
      + "employed[1]: employed[1]:age[2] employed[2]: employed[2]:employed[2]"
}

test "a household may be all blank" {
  form = Form(household_items())
  expect summary(form.check(Answers()))
    == "size:missing age[1]:missing age[2]:? childcare:? "
      + "employed[1]:? employed[2]:? main_earner:?"

  report = form.check(Answers([("size", "30")]))
  expect report.places(:wrongly_missing).size == 30 and report.places(:uncertain).size == 32
}

fn farm_report(more: Str) -> Text {
  has_farm = Condition.at_least_rows("jobs", 1, :equals("kind", "farm"))
  has_offices = Condition.at_least_rows("jobs", 2, :equals("kind", "office"))
  form = Form([
    repeated("jobs", :until(:equals("more", "no")), [
      choice("kind", ["farm", "office"]),
      yes_no("more"),
    ]),
    repeated("pay", :for_each("jobs"), [text("wage")]),
    jump_unless(:all_of([has_farm, has_offices]), :end),
    text("why"),
  ])

  jobs = with_repetitions(Answers(), "jobs", [Answers([("kind", "farm"), ("more", more)])])
  summary(form.check(with_column(jobs, "pay", "wage", ["10", "20", "30"])))
}

test "a follow-up's answers are no evidence of how many rows there are" {
  expect farm_report(more: "yes")
    == "kind[1]:ok more[1]:ok kind[2]:missing more[2]:missing "
      + "wage[1]:ok wage[2]:ok wage[3]:? why:?"
  expect farm_report(more: "no")
    == "kind[1]:ok more[1]:ok wage[1]:ok wage[2]:extra wage[3]:extra why:skipped"
}

fn adults() -> Form {
  cars = repeated("cars", :counted_by("car_count"), [text("make")])
  Form([
    repeated("adults", :times(2), [number("car_count", 0, 5), cars]),
    jump_unless(:at_least_rows("adults", 1, :at_least_rows("cars", 2, :all_of([]))), :end),
    text("garage"),
  ])
}

test "a roster inside another is tallied for each outer row" {
  (first, second, garage) = each(
    ("1", "1", Status.rightly_skipped),
    ("0", "2", Status.wrongly_missing),
    ("1", "", Status.uncertain),
  )

  report = adults().check(with_column(Answers(), "adults", "car_count", [first, second]))
  expect report.status("garage") == garage
}
