// Compares the package with the slow model, on random forms and on every small one of some kinds.
import skiplogic { Form, Item, Repeat, Status, Target, jump_if, number, repeated, text, yes_no }
import ./support/families { all_families, asking_sample }
import ./support/model { Marker, TooManyRoutes, run_model }
import ./support/roster_samples { roster_sample }
import ./support/samples { Sheet, Style, bad_value, plain_sample }

// There's a report just if nobody is stuck, and it says what the model does.
fn Marker.expect_agreement(self, items: [Item], sheet: Sheet) {
  form = Form(items)
  report = form.check(sheet.answers()) catch :cannot_be_left(section) {
    expect @stuck_in.first() == section
    return
  }

  expect @readers.filter_map(reader => reader.stuck_in) == []
  expect report.statuses.map((place, status) => (place, status)) == @statuses
  expect report.forks == @forks
  expect report.not_allowed == @not_allowed
  if report.forks.is_empty() { expect report.places(:uncertain) == [] }
  if @readers.size == 1 { expect report.forks == [] }
}

// What some samples have reached, so that a test can tell whether they were varied enough.
type Reached {
  // The samples that have too many routes for the model.
  too_large: Int = 0,
  // Those in which a route is stuck, and some kinds of them.
  stuck: Int = 0,
  partly_stuck: Int = 0,
  stuck_inside: Int = 0,
  stuck_in_several: Int = 0,
  // Those that have a report, and some kinds of them.
  reports: Int = 0,
  many_forks: Int = 0,
  many_repetitions: Int = 0,
  with_unlisted_rows: Int = 0,
  // How often the reports have each status, and how often for a value that isn't allowed.
  statuses: Map<Status, Int> = Map(),
  not_allowed: Map<Status, Int> = Map(),
}

fn Reached.add(edit self, marker: Marker) {
  if marker.stuck_in.first() is some(section) {
    @stuck += 1
    if marker.readers.any(reader => reader.stuck_in is none) { @partly_stuck += 1 }
    if not section.repetition.is_empty() { @stuck_inside += 1 }
    if marker.stuck_in.size > 1 { @stuck_in_several += 1 }
    return
  }

  @reports += 1
  if marker.forks.size > 2 { @many_forks += 1 }
  if marker.statuses.any(((place, _)) => place.repetition.has(6)) { @many_repetitions += 1 }
  if marker.readers.any(reader => reader.known.any((place, _) => not marker.positions.has(place))) {
    @with_unlisted_rows += 1
  }

  for (place, status) in marker.statuses {
    @statuses.increment(status)
    if marker.not_allowed.has(place) { @not_allowed.increment(status) }
  }
}

fn Reached.has_each_status(self, more_than: Int) -> Bool {
  Status.all.all(status => @statuses[status] > more_than)
}

// Draws a sample for each seed in `start..end`, and expects the package to agree with the model.
fn compare(start: Int, end: Int, draw: fn(Int) -> (List<Item>, Sheet)) -> Reached {
  var reached = Reached {}
  for seed in start..end {
    (items, sheet) = draw(seed)
    marker = run_model(items, sheet) catch TooManyRoutes {} {
      reached.too_large += 1
      continue
    }

    marker.expect_agreement(items, sheet)
    reached.add(marker)
  }

  reached
}

test "a check gives the model's statuses and forks in order, or names where the model is stuck" {
  set_time_limit(120s)
  style = each(Style.all)
  reached = compare(0, 4000, seed => plain_sample(seed, style))

  // The samples have to reach every status, and few may be too large for the model.
  (least_reports, least_statuses) = if style == :short { (2700, 1000) } else { (2400, 500) }
  expect reached.reports > least_reports and reached.has_each_status(more_than: least_statuses)
  expect reached.too_large < if style == :short { 400 } else { 800 }

  // They also have to reach the cases that a small form seldom has.
  expect reached.many_forks > 40
  if style == :long { expect reached.many_repetitions > 400 }
  if style == :looping {
    expect reached.partly_stuck > 300 and reached.stuck_inside > 100
    expect reached.stuck_in_several > 50
  }
}

test "the model agrees when some values aren't allowed" {
  set_time_limit(120s)
  style = each(Style.all)
  reached = compare(0, 1000, seed => {
    (items, clean) = plain_sample(seed, style)
    (items, clean.overwritten(seed, bad_value(seed)))
  })

  expected = [Status.answered, :wrongly_answered, :uncertain]
  expect reached.not_allowed.size == 3 and expected.all(status => reached.not_allowed[status] > 20)
}

test "the model agrees on forms with follow-ups and tallies" {
  set_time_limit(120s)
  part = each(0..3)
  reached = compare(part * 1000, (part + 1) * 1000, seed => roster_sample(seed))
  expect reached.reports > 750 and reached.has_each_status(more_than: 500)
  expect reached.with_unlisted_rows > 150 and reached.stuck > 15
}

test "the model agrees on forms that ask whether questions were answered" {
  set_time_limit(120s)
  family = each(all_families())
  reached = compare(0, 1200, seed => {
    (items, clean) = asking_sample(seed, family)
    (items, if seed % 5 == 0 { clean.overwritten(seed, bad_value(seed)) } else { clean })
  })

  expect reached.reports > 700 and reached.stuck > 15 and reached.has_each_status(more_than: 100)
}

// Each has `more`, with or without a jump before it and after it.
fn small_sections() -> List<List<Item>> {
  var before: List<List<Item>> = [[]], after: List<List<Item>> = [[]]
  for target in [Target.next_repetition("rows"), :past("rows"), :to("z"), :end] {
    before.push([jump_if(:equals("n", "1"), target)])
    for answer in ["yes", "no"] {
      after.push([jump_if(:equals("more", answer), target), text("why")])
    }
  }

  before.flat_map(first => after.map(last => first + [yes_no("more")] + last))
}

fn sheet_of(id: Str, answer: Str) -> Sheet {
  var sheet = Sheet {}
  if answer != "" { sheet.values[id] = answer }
  sheet
}

test "the model agrees on every small section that may have to be repeated again" {
  set_time_limit(120s)
  repeat = each(
    Repeat.until(:equals("more", "no")),
    Repeat.until(:equals("n", "2")),
    Repeat.until(:all_of([:at_least("n", 1), :equals("more", "no")])),
    Repeat.until(:any_of([])),
    Repeat.counted_by("n"),
  )

  (n, more) = (each("", "0", "1", "2"), each(none, some(""), some("yes"), some("no")))
  var sheet = sheet_of("n", n)
  if more is some(answer) { sheet.rows["rows"] = [sheet_of("more", answer)] }

  for inner in small_sections() {
    items = [
      number("n", 0, 3),
      repeated("rows", repeat, inner),
      yes_no("y"),
      jump_if(:equals("y", "yes"), :end),
      text("z"),
    ]

    run_model(items, sheet).expect_agreement(items, sheet)
  }
}

test "the model agrees on every small section inside another, where either may have no way out" {
  set_time_limit(120s)
  outer = each(
    Repeat.until(:equals("last", "yes")),
    Repeat.until(:equals("n", "2")),
    Repeat.until(:any_of([])),
    Repeat.counted_by("n"),
  )

  var sheet = sheet_of("n", each("", "0", "1", "2"))
  if each(false, true) { sheet.rows["days"] = [sheet_of("last", "no")] }

  for inner in small_sections() {
    rows = repeated("rows", :until(:equals("more", "no")), inner)
    items = [
      number("n", 0, 2),
      repeated("days", outer, [rows, yes_no("last"), text("z")]),
      text("signed"),
    ]

    run_model(items, sheet).expect_agreement(items, sheet)
  }
}
