// The cost of forms that ask about many topics on each page: once, of each person, or in a
// follow-up. The topics have nothing to do with each other, so each should only add to the work,
// whatever is blank.
import random { Rng }
import skiplogic { Answers, Condition, Item, Repeat, number, repeated, text, yes_no }
import ../support/helpers { check_within, only_if, totals, with_repetitions }
import ../support/samples { Sheet }

fn kinds() -> List<Int> { List.filled_by(30, kind => kind) }

fn gets(kind: Int) -> Condition { :equals("gets{kind}", "yes") }

// A form of income asks which kinds the household has, who gets each, and then how much.
fn first_pages(is_required: Bool) -> List<Item> {
  person = kinds().flat_map(kind => {
    only_if(:equals("has{kind}", "yes"), yes_no("gets{kind}", is_required))
  })

  kinds().map(kind => yes_no("has{kind}", is_required)) + [repeated("people", :at_least(1), person)]
}

fn amounts(last: [Item] = []) -> Item {
  person = kinds().flat_map(kind => only_if(gets(kind), text("amount{kind}")))
  repeated("amounts", :for_each("people"), person + last)
}

// Each has the first amount.
fn ten_people(take answers: Answers, person: Answers) -> Answers {
  listed = with_repetitions(answers, "people", List.filled(10, person))
  with_repetitions(listed, "amounts", List.filled(10, Answers([("amount0", "5")])))
}

test "ten people are filled in, but the first page was missed" {
  person = Answers(kinds().map(kind => ("gets{kind}", Text(if kind == 0 { "yes" } else { "no" }))))
  items = first_pages(is_required: true) + [amounts()]
  report = check_within(32, items, ten_people(Answers(), person))
  expect totals(report) == "missing:30 skipped:290 ?:310"
  expect report.status("amount0", [10]) == :uncertain
}

test "only the boxes that apply are ticked" {
  answers = ten_people(Answers([("has0", "yes")]), Answers([("gets0", "yes")]))
  report = check_within(32, first_pages(is_required: false) + [amounts()], answers)
  expect totals(report) == "ok:21 skipped:319 ?:290"
  expect report.places(:uncertain).all(place => place.id.starts_with("amount"))
}

test "each amount is asked once, if anyone gets it" {
  once = kinds().flat_map(kind => {
    only_if(:at_least_rows("people", 1, gets(kind)), text("amount{kind}"))
  })

  answers = with_repetitions(Answers(), "people", [Answers(), Answers()])
  report = check_within(32, first_pages(is_required: true) + once, answers)
  expect totals(report) == "missing:30 ?:90"
}

test "each person may be asked one more question, if they get any kind" {
  bank = only_if(:any_of(kinds().map(kind => gets(kind))), text("bank"))
  items = first_pages(is_required: true) + [amounts(bank)]
  expect totals(check_within(32, items, ten_people(Answers(), Answers()))) == "missing:30 ?:610"
}

// A question that's asked of each topic, by its id without the topic's number.
data Column { id: Text, is_per_person: Bool }

// A seed gives the same pages for any number of topics, and the same answers for the first.
type Designer {
  rng: Rng,
  topics: Size,
  people: Size,
  columns: List<Column> = [],
  sheet: Sheet = Sheet {},
}

fn random_survey(seed: Int, topics: Size) -> (List<Item>, Answers) {
  var rng = random.new(seed), items = List<Item>()
  var designer = Designer { rng: random.new(~seed), topics, people: rng.below(11) }
  for _ in 0..rng.below(3) { items.append(designer.page(section: none)) }
  items.append(designer.roster())
  for page in 0..1 + rng.below(3) {
    id = "follow_up{page}"
    if rng.chance(0.5) {
      items.push(repeated(id, :for_each("people"), designer.page(section: id)))
    } else {
      items.append(designer.page(section: none))
    }
  }

  (items, designer.sheet.answers())
}

// Whatever says how many people there are is blank.
fn Designer.roster(edit self) -> List<Item> {
  repeats: List<Repeat> = [:at_least(1), :counted_by("size"), :until(:equals("more", "no"))]
  person = @page(section: "people") + [yes_no("more")]
  [number("size", 1, 12), repeated("people", repeats[@rng.below(repeats.size)], person)]
}

// The page may have been missed, or have some blanks, or be complete.
fn Designer.page(edit self, section: Str?) -> List<Item> {
  column = Column { id: "page{@columns.size}", is_per_person: section is not none }
  (seed, is_required, filled) = (@rng.next(), @rng.chance(0.7), F64(@rng.below(3)) / 2.0)
  var items = List<Item>(), respondent = random.new(~seed)
  if section is some(id) { @sheet.rows[id] = List.filled(@people, Sheet {}) }
  for topic in 0..@topics {
    id = "{column.id}_{topic}"
    question = yes_no(id, is_required)
    condition = @condition(random.new(seed), topic, column.is_per_person)
    items.append(if @columns.is_empty() { [question] } else { only_if(condition, question) })

    if section is some(rows) {
      for edit row in @sheet.rows[rows] { row.values[id] = answer(edit respondent, filled) }
    } else {
      @sheet.values[id] = answer(edit respondent, filled)
    }
  }

  @columns.push(column)
  items
}

fn answer(edit rng: Rng, filled: F64) -> Text {
  if not rng.chance(filled) { "" } else if rng.chance(0.5) { "yes" } else { "no" }
}

// Tests one or two of the topic's earlier questions. Outside the rows, that may take a tally.
fn Designer.condition(self, take rng: Rng, topic: Int, is_per_person: Bool) -> Condition {
  parts = rng.sample(@columns, min(1 + rng.below(2), @columns.size)).map(column => {
    is_yes = Condition.equals("{column.id}_{topic}", "yes")
    if is_per_person or not column.is_per_person {
      is_yes
    } else {
      Condition.at_least_rows("people", 1, is_yes)
    }
  })

  if rng.chance(0.5) { :all_of(parts) } else { :any_of(parts) }
}

test "30 topics are checked in little memory, and the first fares as it would alone" {
  set_time_limit(120s)
  for seed in 0..100 {
    (few, few_answers) = random_survey(seed, topics: 1)
    (many, many_answers) = random_survey(seed, topics: 30)
    together = check_within(128, many, many_answers)
    for place, status in check_within(128, few, few_answers).statuses {
      expect together.statuses[place] == status
    }
  }
}
