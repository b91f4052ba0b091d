// Checks forms that are far larger than real ones, most with too many routes to follow one by one.
import random
import skiplogic {
  Answers, Condition, Form, Item, Place, Report, Target, jump_if, number, repeated, section, text,
  yes_no,
}

fn if_no(question: Str, target: Str) -> Item { jump_if(:equals(question, "no"), :past(target)) }

fn timed(name: Str, items: [Item], answers: Answers) -> Report {
  start = Clock.monotonic()
  report = Form(items).check(answers)
  Console.print("{name}: {report.statuses.size} questions in {(Clock.monotonic() - start).ms()} ms")
  report
}

fn confirm(is_right: Bool) {
  if not is_right { panic("the last report is wrong") }
}

// Jumps that cross each other at random, with every answer missing.
fn tangle(size: Size) {
  var rng = random.new(1), items = List<Item>()
  for n in 0..size {
    items.extend([yes_no("q{n}"), if_no("q{n}", "q{rng.between(n + 1, size)}")])
  }

  items.extend([text("q{size}"), text("signed")])
  report = timed("tangle", items, Answers())
  confirm(report.places(:uncertain).size == size and report.status("signed") == :wrongly_missing)
}

// Screening questions, each of which opens a module after all of them have been asked.
fn screeners(size: Size, answer: Str) {
  var items = List.filled_by(size, n => yes_no("has{n}")), answers = Answers()
  for n in 0..size {
    answers.add("has{n}", answer)
    items.push(section("module{n}", [
      if_no("has{n}", "module{n}"),
      yes_no("bad{n}"),
      jump_if(:equals("bad{n}", "yes"), :end),
    ]))
  }

  report = timed("screeners", items, answers)
  confirm(report.places(if answer == "no" { :rightly_skipped } else { :uncertain }).size == size)
}

// A grid of brands. Each block asks about every brand, depending on the blocks before it.
fn grid(size: Size) {
  var items = List.filled_by(size, n => yes_no("knows{n}"))
  for n in 0..size {
    items.extend([if_no("knows{n}", "tried{n}"), yes_no("tried{n}")])
  }

  for n in 0..size {
    items.extend([
      jump_if(:none_of([:equals("tried{n}", "yes")]), :past("buys{n}")),
      yes_no("buys{n}"),
    ])
  }

  for block in ["knows", "tried", "buys"] {
    for n in 0..size {
      items.extend([if_no("{block}{n}", "why_{block}{n}"), text("why_{block}{n}")])
    }
  }

  confirm(timed("grid", items, Answers()).places(:uncertain).size == 5 * size)
}

// Two sections that share a count, which may be missing.
fn roster(size: Size, count: Str) {
  items = [
    number("count", 0, size),
    repeated("people", :counted_by("count"), [yes_no("works"), if_no("works", "job"), text("job")]),
    repeated("incomes", :counted_by("count"), [text("income")]),
  ]

  var answers = Answers([("count", count)])
  for _ in 0..size {
    answers.add_repetition("people", Answers([("works", "yes"), ("job", "cook")]))
  }

  report = timed("roster", items, answers)
  confirm(report.places(if count == "" { :uncertain } else { :answered }).size == 2 * size + 1)
}

// Every value is one that isn't allowed, including the count.
fn misspelled_roster(size: Size) {
  person = [yes_no("works"), if_no("works", "job"), text("job")]
  items = [number("count", 0, size), repeated("people", :counted_by("count"), person)]
  var answers = Answers([("count", "many")])
  for _ in 0..size {
    answers.add_repetition("people", Answers([("works", "Yes")]))
  }

  report = timed("misspelled roster", items, answers)
  confirm(report.not_allowed.size == size + 1 and report.places(:uncertain).size == 2 * size)
}

// Everyone owes a list of jobs, and those who are retired take a jump in it.
fn job_form(if_retired: Target) -> List<Item> {
  jobs = repeated("jobs", :until(:equals("more", "no")), [
    jump_if(:equals("retired", "yes"), if_retired),
    yes_no("more"),
  ])

  [repeated("people", :at_least(0), [yes_no("retired"), jobs]), text("signed")]
}

fn people(size: Size, retired: Str) -> Answers {
  var answers = Answers()
  for _ in 0..size {
    answers.add_repetition("people", Answers([("retired", retired)]))
  }

  answers
}

fn job_lists(size: Size, retired: Str) {
  report = timed("job lists", job_form(:end), people(size, retired))
  confirm(report.status("signed") == if retired == "" { :uncertain } else { :wrongly_missing })
}

// Only the last person may be unable to finish their list.
fn endless_job_list(size: Size) {
  var answers = people(size, "no")
  answers.add_repetition("people", Answers())
  form = Form(job_form(:next_repetition("jobs")))
  _ = form.check(answers) catch :cannot_be_left(section) {
    return confirm(section == Place { id: "jobs", repetition: [size + 1] })
  }

  panic("the last list can't be left")
}

// The screening questions come before a section, and each of its repetitions tests all of them.
fn screened_list(size: Size) {
  var items = List.filled_by(size, n => yes_no("has{n}")), inner = List<Item>()
  for n in 0..size {
    inner.extend([if_no("has{n}", "about{n}"), text("about{n}")])
  }

  inner.push(yes_no("more"))
  items.extend([repeated("visits", :until(:equals("more", "no")), inner), text("signed")])
  report = timed("screened list", items, Answers())
  confirm(report.forks.size == size + 1 and report.status("signed") == :wrongly_missing)
}

// A roster that's tallied, followed up, and then tallied again.
fn household_form(most: Size) -> List<Item> {
  [
    number("size", 1, most),
    repeated("people", :counted_by("size"), [number("age", 0, 120)]),
    jump_if(:none_of([:at_least_rows("people", 1, :at_most("age", 17))]), :to("work")),
    yes_no("childcare"),
    repeated("work", :for_each("people"), [
      jump_if(:at_most("age", 14), :next_repetition("work")),
      yes_no("employed"),
    ]),
    jump_if(:none_of([:at_least_rows("people", 2, :equals("employed", "yes"))]), :end),
    text("main_earner"),
  ]
}

// A blank household has to take under a second, however wide the range of its size.
fn blank_household(most: Size, size: Str) {
  start = Clock.monotonic()
  report = timed("blank household", household_form(most), Answers([("size", size)]))
  confirm(report.status("main_earner") == :uncertain and Clock.monotonic() - start < 1s)
}

fn full_household(size: Size) {
  var answers = Answers([("size", "{size}")])
  for _ in 0..size {
    answers.add_repetition("people", Answers([("age", "40")]))
    answers.add_repetition("work", Answers([("employed", "yes")]))
  }

  report = timed("full household", household_form(size), answers)
  confirm(report.places(:wrongly_missing) == [Place { id: "main_earner" }])
}

// The list ends at its first empty row, which is passed in or else is missing.
fn medicines(size: Size, has_empty_row: Bool) {
  is_empty = Condition.none_of([:answered("name")])
  row = [
    text("name", is_required: false),
    jump_if(is_empty, :next_repetition("medicines")),
    text("dose"),
  ]

  var answers = Answers()
  for _ in 0..size {
    answers.add_repetition("medicines", Answers([("name", "aspirin")]))
  }

  if has_empty_row { answers.add_repetition("medicines", Answers()) }

  report = timed("medicines", [repeated("medicines", :until(is_empty), row)], answers)
  confirm(report.places(:wrongly_missing).size == size and report.forks.is_empty() == has_empty_row)
}

// One person has an allergy, and the rest of the rows that are passed in are empty.
fn allergies(size: Size, passed_in: Size) {
  items = [
    repeated("people", :times(size), [text("allergy", is_required: false)]),
    jump_if(:none_of([:at_least_rows("people", 2, :answered("allergy"))]), :end),
    text("plan"),
  ]

  var answers = Answers()
  answers.add_repetition("people", Answers([("allergy", "nuts")]))
  for _ in 1..passed_in { answers.add_repetition("people", Answers()) }

  report = timed("allergies", items, answers)
  confirm(report.status("plan") == if passed_in < size { :uncertain } else { :rightly_skipped })
}

// A claim is owed if any item is damaged. Only the first one's answer differs from the others'.
fn inventory(size: Size, first: Str, others: Str) -> Report {
  items = [
    repeated("items", :at_least(1), [yes_no("damaged")]),
    jump_if(:none_of([:at_least_rows("items", 1, :equals("damaged", "yes"))]), :end),
    text("claim"),
  ]

  var answers = Answers()
  for row in 0..size {
    answers.add_repetition("items", Answers([("damaged", if row == 0 { first } else { others })]))
  }

  timed("inventory", items, answers)
}

fn complete_inventory(size: Size) {
  report = inventory(size, first: "yes", others: "no")
  confirm(report.places(:answered).size == size and report.status("claim") == :wrongly_missing)
}

// No answer settles the tally early, or none settles it at all.
fn undecided_inventory(size: Size, first: Str, others: Str) {
  claim_status = inventory(size, first, others).status("claim")
  confirm(claim_status == if first == "" or others == "" { :uncertain } else { :rightly_skipped })
}

fn main() {
  tangle(100_000)
  grid(100)
  for answer in ["no", ""] { screeners(500, answer) }
  for count in ["100000", ""] { roster(100_000, count) }
  misspelled_roster(100_000)
  for retired in ["no", ""] { job_lists(50_000, retired) }
  endless_job_list(50_000)
  screened_list(500)
  for size in ["", "30"] { blank_household(30, size) }
  blank_household(Size.max_items(), "")
  full_household(1000)
  for has_empty_row in [true, false] { medicines(100_000, has_empty_row) }
  for passed_in in [500, 1] { allergies(500, passed_in) }
  complete_inventory(300_000)
  for (first, others) in [("no", "no"), ("", "no"), ("no", "")] {
    undecided_inventory(300_000, first, others)
  }
}
