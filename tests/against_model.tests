// Compares the package with the slow model, on random forms and on every small one of some kinds.
import skiplogic { Form, Item, Repeat, Status, Target, jump_if, number, repeated, text, yes_no }
import ./model { Marker, TooManyRoutes, run_model }
import ./roster_samples { roster_sample }
import ./samples { Sheet, Style, asking_sample, bad_value, sample }

// There's a report just if nobody is stuck, and it says what the model does.
fn Marker.expect_agreement(self, items: [Item], sheet: Sheet) {
  form = Form(items)
  report = form.check(sheet.answers()) catch :cannot_be_left(section) {
    expect @stuck_in.first() == section
    return
  }

  expect @readers.filter_map(reader => reader.stuck_in) == []
  expect report.statuses.map((place, status) => (place, status)) == @statuses
  expect report.forks == @forks
  expect report.not_allowed == @not_allowed
  if report.forks.is_empty() { expect report.places(:uncertain) == [] }
  if @readers.size == 1 { expect report.forks == [] }
}

test "a check gives the model's statuses and forks in order, or names where the model is stuck" {
  set_time_limit(120s)
  style = each(Style.all)
  var compared = 0, tally = Map<Status, Int>(), many_forks = 0, many_repetitions = 0
  var partly_stuck = 0, stuck_inside = 0, stuck_in_several = 0, too_large = 0
  for seed in 0..4000 {
    (items, sheet) = sample(seed, style)
    marker = run_model(items, sheet) catch TooManyRoutes {} {
      too_large += 1
      continue
    }

    marker.expect_agreement(items, sheet)

    if marker.stuck_in.first() is some(section) {
      if marker.readers.any(reader => reader.stuck_in is none) { partly_stuck += 1 }
      if not section.repetition.is_empty() { stuck_inside += 1 }
      if marker.stuck_in.size > 1 { stuck_in_several += 1 }
      continue
    }

    compared += 1
    for (_, status) in marker.statuses { tally.increment(status) }
    if marker.forks.size > 2 { many_forks += 1 }
    if marker.statuses.any(((place, _)) => place.repetition.has(6)) { many_repetitions += 1 }
  }

  // The samples have to reach every status, and few may be too large for the model.
  (least_compared, least_tally) = if style == :short { (2700, 1000) } else { (2400, 500) }
  expect compared > least_compared and Status.all.all(status => tally[status] > least_tally)
  expect too_large < if style == :short { 400 } else { 800 }

  // They also have to reach the cases that a small form seldom has.
  expect many_forks > 40
  if style == :long { expect many_repetitions > 400 }
  if style == :looping {
    expect partly_stuck > 300 and stuck_inside > 100 and stuck_in_several > 50
  }
}

test "the model agrees when some values aren't allowed" {
  set_time_limit(120s)
  style = each(Style.all)
  var tally = Map<Status, Int>()
  for seed in 0..1000 {
    (items, clean) = sample(seed, style)
    sheet = clean.overwritten(seed, bad_value(seed))
    marker = run_model(items, sheet) catch TooManyRoutes {} { continue }
    marker.expect_agreement(items, sheet)
    if not marker.stuck_in.is_empty() { continue }

    for (place, status) in marker.statuses {
      if marker.not_allowed.has(place) { tally.increment(status) }
    }
  }

  expect tally.size == 3
  expect [Status.answered, :wrongly_answered, :uncertain].all(status => tally[status] > 20)
}

// Each has `more`, with or without a jump before it and after it.
fn small_sections() -> List<List<Item>> {
  var before: List<List<Item>> = [[]], after: List<List<Item>> = [[]]
  for target in [Target.next_repetition("rows"), :past("rows"), :to("z"), :end] {
    before.push([jump_if(:equals("n", "1"), target)])
    for answer in ["yes", "no"] {
      after.push([jump_if(:equals("more", answer), target), text("why")])
    }
  }

  before.flat_map(first => after.map(last => first + [yes_no("more")] + last))
}

fn sheet_of(id: Str, answer: Str) -> Sheet {
  var sheet = Sheet {}
  if answer != "" { sheet.values[id] = answer }
  sheet
}

test "the model agrees on every small section that may have to be repeated again" {
  set_time_limit(120s)
  repeat = each(
    Repeat.until(:equals("more", "no")),
    Repeat.until(:equals("n", "2")),
    Repeat.until(:all_of([:at_least("n", 1), :equals("more", "no")])),
    Repeat.until(:any_of([])),
    Repeat.counted_by("n"),
  )

  (n, more) = (each("", "0", "1", "2"), each(none, some(""), some("yes"), some("no")))
  var sheet = sheet_of("n", n)
  if more is some(answer) { sheet.rows["rows"] = [sheet_of("more", answer)] }

  for inner in small_sections() {
    items = [
      number("n", 0, 3),
      repeated("rows", repeat, inner),
      yes_no("y"),
      jump_if(:equals("y", "yes"), :end),
      text("z"),
    ]

    run_model(items, sheet).expect_agreement(items, sheet)
  }
}

test "the model agrees on every small section inside another, where either may have no way out" {
  set_time_limit(120s)
  outer = each(
    Repeat.until(:equals("last", "yes")),
    Repeat.until(:equals("n", "2")),
    Repeat.until(:any_of([])),
    Repeat.counted_by("n"),
  )

  var sheet = sheet_of("n", each("", "0", "1", "2"))
  if each(false, true) { sheet.rows["days"] = [sheet_of("last", "no")] }

  for inner in small_sections() {
    rows = repeated("rows", :until(:equals("more", "no")), inner)
    items = [
      number("n", 0, 2),
      repeated("days", outer, [rows, yes_no("last"), text("z")]),
      text("signed"),
    ]

    run_model(items, sheet).expect_agreement(items, sheet)
  }
}

test "the model agrees on forms with follow-ups and tallies" {
  set_time_limit(120s)
  part = each(0..3)
  var compared = 0, tally = Map<Status, Int>(), with_unlisted_rows = 0, stuck = 0
  for seed in part * 1000..(part + 1) * 1000 {
    (items, sheet) = roster_sample(seed)
    marker = run_model(items, sheet) catch TooManyRoutes {} { continue }
    marker.expect_agreement(items, sheet)
    if not marker.stuck_in.is_empty() {
      stuck += 1
      continue
    }

    compared += 1
    for (_, status) in marker.statuses { tally.increment(status) }
    if marker.readers.any(
      reader => reader.known.any((place, _) => not marker.positions.has(place))
    ) {
      with_unlisted_rows += 1
    }
  }

  expect compared > 750 and Status.all.all(status => tally[status] > 500)
  expect with_unlisted_rows > 150 and stuck > 15
}

test "the model agrees on forms that ask whether questions were answered" {
  set_time_limit(120s)
  style = each<Style?>(:short, :long, :looping, none)
  var compared = 0, tally = Map<Status, Int>(), stuck = 0
  for seed in 0..1200 {
    (items, clean) = asking_sample(seed, style)
    sheet = if seed % 5 == 0 { clean.overwritten(seed, bad_value(seed)) } else { clean }
    marker = run_model(items, sheet) catch TooManyRoutes {} { continue }
    marker.expect_agreement(items, sheet)
    if not marker.stuck_in.is_empty() {
      stuck += 1
      continue
    }

    compared += 1
    for (_, status) in marker.statuses { tally.increment(status) }
  }

  expect compared > 700 and stuck > 15 and Status.all.all(status => tally[status] > 100)
}
