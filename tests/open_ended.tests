// An `:at_least` section is open-ended inside a repetition that wasn't passed in, since nobody has
// said how many rows it has.
import skiplogic { Answers, Condition, Form, Item, Repeat, number, repeated, text }
import ./support/helpers { fork_summary, jump_unless, summary, with_column, with_repetitions }

fn people(repeat: Repeat, demanded: Size) -> Item {
  repeated("people", repeat, [text("name"), repeated("cars", :at_least(demanded), [text("plate")])])
}

fn has_cars(least: Int) -> Condition { :at_least_rows("cars", least, :all_of([])) }

// Parking is asked only if someone has `least` cars.
fn parking_form(demanded: Size, least: Int) -> Form {
  Form([
    number("size", 1, 9),
    people(:counted_by("size"), demanded),
    jump_unless(:at_least_rows("people", 1, has_cars(least)), :end),
    text("parking"),
  ])
}

fn person(plates: [Str]) -> Answers {
  with_column(Answers([("name", "Ann")]), "cars", "plate", plates)
}

fn household_of_two(passed_in: [Answers]) -> Answers {
  with_repetitions(Answers([("size", "2"), ("parking", "street")]), "people", passed_in)
}

test "a missing person may have a car" {
  report = parking_form(demanded: 0, least: 1).check(household_of_two([person([])]))
  expect summary(report) == "size:ok name[1]:ok name[2]:missing plate[2][1]:? parking:?"
  expect fork_summary(report) == "name[2]: plate[2][1]: plate[2][1]:"
}

test "a person who was passed in has just the cars that were, even if they're all blank" {
  report = parking_form(demanded: 0, least: 1).check(household_of_two([person([]), Answers()]))
  expect summary(report) == "size:ok name[1]:ok name[2]:missing parking:extra"
  expect report.forks == []
}

test "a missing person's report has one more car than is demanded, but they may have any number" {
  report = parking_form(demanded: 1, least: each(3, 40)).check(household_of_two([person(["A1"])]))
  expect summary(report)
    == "size:ok name[1]:ok plate[1][1]:ok name[2]:missing "
      + "plate[2][1]:missing plate[2][2]:? parking:?"
}

test "a missing person's car can be the way out of a section" {
  report = Form([people(:until(has_cars(each(1, 40))), demanded: 0)]).check(Answers())
  expect summary(report) == "name[1]:missing plate[1][1]:?"
}

test "a fork can come before the first question" {
  cars = repeated("cars", :at_least(0), [text("plate")])
  report = Form([repeated("people", :at_least(1), [cars])]).check(Answers())
  expect summary(report) == "plate[1][1]:?" and fork_summary(report) == ": plate[1][1]:"
}

test "a follow-up of a missing person's cars has forks of its own" {
  cars = repeated("cars", :at_least(0), [text("plate")])
  tax = repeated("tax", :for_each("cars"), [text("paid")])
  report = Form([repeated("people", :times(1), [cars, tax])]).check(Answers())
  expect summary(report) == "plate[1][1]:? paid[1][1]:?"
  expect fork_summary(report) == ": plate[1][1]: plate[1][1]: paid[1][1]:"
  expect report.forks.map(fork => fork.target)
    == [:past("cars"), :past("cars"), :past("tax"), :past("tax")]
}

test "a follow-up's missing repetition may have rows, but one that's passed in empty has none" {
  has_trips = Condition.at_least_rows("trips", 1, :all_of([]))
  form = Form([
    repeated("people", :at_least(1), [text("name")]),
    repeated("travel", :for_each("people"), [repeated("trips", :at_least(0), [text("town")])]),
    jump_unless(:at_least_rows("people", 1, has_trips), :end),
    text("fare"),
  ])

  answers = with_column(Answers([("fare", "12")]), "people", "name", ["Ann"])
  expect summary(form.check(answers)) == "name[1]:ok town[1][1]:? fare:?"

  report = form.check(with_repetitions(answers, "travel", [Answers()]))
  expect summary(report) == "name[1]:ok fare:extra" and report.forks == []
}
