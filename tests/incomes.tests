// The owner's form of 30 kinds of income: which the household has, who gets each, and how much.
import skiplogic { Answers, Condition, Item, repeated, text, yes_no }
import ./helpers { check_within, only_if, totals, with_repetitions }

fn kinds() -> List<Int> { List.filled_by(30, kind => kind) }

fn gets(kind: Int) -> Condition { :equals("gets{kind}", "yes") }

fn first_pages(is_required: Bool) -> List<Item> {
  person = kinds().flat_map(kind => {
    only_if(:equals("has{kind}", "yes"), yes_no("gets{kind}", is_required))
  })

  kinds().map(kind => yes_no("has{kind}", is_required)) + [repeated("people", :at_least(1), person)]
}

fn amounts(last: [Item] = []) -> Item {
  person = kinds().flat_map(kind => only_if(gets(kind), text("amount{kind}")))
  repeated("amounts", :for_each("people"), person + last)
}

// Each has the first amount.
fn ten_people(take answers: Answers, person: Answers) -> Answers {
  listed = with_repetitions(answers, "people", List.filled(10, person))
  with_repetitions(listed, "amounts", List.filled(10, Answers([("amount0", "5")])))
}

test "ten people are filled in, but the first page was missed" {
  person = Answers(kinds().map(kind => ("gets{kind}", Text(if kind == 0 { "yes" } else { "no" }))))
  items = first_pages(is_required: true) + [amounts()]
  report = check_within(32, items, ten_people(Answers(), person))
  expect totals(report) == "missing:30 skipped:290 ?:310"
  expect report.status("amount0", [10]) == :uncertain
}

test "only the boxes that apply are ticked" {
  answers = ten_people(Answers([("has0", "yes")]), Answers([("gets0", "yes")]))
  report = check_within(32, first_pages(is_required: false) + [amounts()], answers)
  expect totals(report) == "ok:21 skipped:319 ?:290"
  expect report.places(:uncertain).all(place => place.id.starts_with("amount"))
}

test "each amount is asked once, if anyone gets it" {
  once = kinds().flat_map(kind => {
    only_if(:at_least_rows("people", 1, gets(kind)), text("amount{kind}"))
  })

  answers = with_repetitions(Answers(), "people", [Answers(), Answers()])
  report = check_within(32, first_pages(is_required: true) + once, answers)
  expect totals(report) == "missing:30 ?:90"
}

test "each person may be asked one more question, if they get any kind" {
  bank = only_if(:any_of(kinds().map(kind => gets(kind))), text("bank"))
  items = first_pages(is_required: true) + [amounts(bank)]
  expect totals(check_within(32, items, ten_people(Answers(), Answers()))) == "missing:30 ?:610"
}
