// Rosters of which nobody knows how many rows are missing.
import random { Rng }
import skiplogic {
  Answers, Condition, Form, Item, Place, Repeat, Status, jump, jump_if, number, repeated, text,
  yes_no,
}
import ./support/families { Family, sample }
import ./support/helpers {
  fork_summary, jump_unless, only_if, outcome, summary, with_column, with_repetitions,
}
import ./support/roster_samples { roster_sample }
import ./support/samples { Sheet }

// Neither says how many rows a blank roster has.
fn open_ended() -> Repeat {
  each(Repeat.counted_by("size"), Repeat.until(:equals("more", "no")))
}

fn people(repeat: Repeat, most: Int = 1000) -> List<Item> {
  [number("size", 1, most), repeated("people", repeat, [number("age", 0, 120), yes_no("more")])]
}

fn rows(least: Int, take condition: Condition) -> Condition {
  :at_least_rows("people", least, condition)
}

fn aged(least: Int, age: Int) -> Condition { rows(least, :between("age", age, age)) }

// The status of a last question, which is asked only if the condition holds.
fn status_if(items: [Item], take condition: Condition, answers: Answers = Answers()) -> Status? {
  Form(items + only_if(condition, text("note"))).check(answers).status("note")
}

test "each missing row is filled in in its own way" {
  mixed = Condition.all_of([aged(3, 10), aged(4, 20), aged(5, 30)])
  expect status_if(people(open_ended()), mixed) == :uncertain
}

test "the rows that a count calls for are all there, however many are traced" {
  few = Condition.none_of([rows(3, :at_most("age", 17)), rows(3, :at_least("age", 18))])
  (size, expected) =
    each((4, Status.uncertain), (5, Status.rightly_skipped), (900, Status.rightly_skipped))
  expect status_if(people(:counted_by("size")), :all_of([few, :at_least("size", size)])) == expected
}

test "a tally may need more missing rows than are laid out at first" {
  expect status_if(people(open_ended()), aged(40, 10)) == :uncertain
}

test "a tally of very many rows costs nothing if no route can have them" {
  many = rows(each(1_000_000_000, Int.max_value()), :all_of([]))
  complete = with_column(Answers(), "people", "more", ["yes", "no"])
  expect status_if(people(:until(:equals("more", "no"))), many, complete) == :rightly_skipped
  expect status_if(people(:counted_by("size"), most: 999_999_999), many) == :rightly_skipped
}

test "the last row of an `until` is tallied, besides those before it" {
  items = people(:until(:equals("more", "no")))
  expect status_if(items, rows(1, :equals("more", "no"))) == :wrongly_missing
  expect status_if(items, rows(2, :equals("more", "no"))) == :rightly_skipped
  expect status_if(items, rows(6, :equals("more", "yes"))) == :uncertain
}

test "each follow-up may be left early in a row of its own" {
  var items = people(:until(:equals("more", "no")))
  for age in 1..=4 {
    items.push(repeated("part{age}", :for_each("people"), [
      jump_if(:all_of([:between("age", age, age), :equals("more", "yes")]), :to("next{age}")),
    ]))
    items.extend([jump(:end), text("next{age}")])
  }

  expect Form(items + [text("note")]).check(Answers()).status("note") == :uncertain
}

// A toy suits the people of one age.
fn suits() -> Condition {
  :any_of(List.filled_by(3, age => Condition.all_of([
    :equals("for_age", "{age}"),
    :equals("age", "{age}"),
  ])))
}

test "a tally in a repeated section may need other rows for each repetition" {
  toys = repeated("toys", :times(3), [number("for_age", 0, 2), jump_unless(rows(2, suits()), :end)])
  answers = with_column(Answers(), "toys", "for_age", ["0", "1", "2"])
  expect status_if(people(open_ended()) + [toys], :all_of([]), answers) == :uncertain
}

test "so may a tally that has a tally of that repetition's own roster in it" {
  boxes = repeated("boxes", :times(3), [
    repeated("toys", :times(1), [number("for_age", 0, 2)]),
    jump_unless(rows(2, :at_least_rows("toys", 1, suits())), :end),
  ])

  given = ["0", "1", "2"].map(age => with_column(Answers(), "toys", "for_age", [age]))
  items = people(:counted_by("size"), most: 10) + [boxes]
  expect status_if(items, :all_of([]), with_repetitions(Answers(), "boxes", given)) == :uncertain
}

// Nobody can leave it while the condition holds.
fn stuck_if(take condition: Condition) -> Item {
  repeated("jobs", :until(:equals("last", "yes")), [
    jump_if(condition, :next_repetition("jobs")),
    yes_no("last"),
  ])
}

test "a section can't be left if some number of missing rows would leave a route stuck in it" {
  expect outcome(Form(people(open_ended()) + [stuck_if(aged(7, 10))]), Answers())
    == :stuck(Place { id: "jobs" })

  form = Form(people(:counted_by("size")) + [stuck_if(:all_of([aged(7, 10), :at_most("size", 6)]))])
  expect outcome(form, Answers()) is :report(_)
}

test "a route can be stuck in a repetition of a follow-up that isn't listed" {
  work =
    repeated("work", :for_each("people"), [yes_no("retired"), stuck_if(:equals("retired", "yes"))])
  answers = with_column(Answers(), "work", "retired", ["no", "no", "no"])
  expect outcome(Form(people(open_ended()) + [work]), answers)
    == :stuck(Place { id: "jobs", repetition: [4] })
}

test "a fork in a repetition that was passed in doesn't name a row that isn't listed" {
  work = repeated("work", :for_each("people"), [
    jump_if(:at_most("age", 14), :next_repetition("work")),
    text("job"),
  ])
  report = Form(people(:until(:equals("more", "no"))) + [work])
    .check(with_column(Answers(), "work", "job", ["cook", "cook"]))
  expect summary(report) == "size:missing age[1]:missing more[1]:missing job[1]:? job[2]:?"
  expect fork_summary(report) == "more[1]:more[1] more[1]:age[1] job[1]: job[1]: job[2]:"
}

// Gives each `:at_least` section a count with no upper limit instead.
fn with_counts(items: [Item]) -> List<Item> {
  var counted = List<Item>()
  for item in items {
    match item {
      :repeated(id, :at_least(demanded), inner) => counted.extend([
        number("{id} count", demanded, Int.max_value()),
        repeated(id, :counted_by("{id} count"), with_counts(inner)),
      ])
      :repeated(id, repeat, inner) => counted.push(repeated(id, repeat, with_counts(inner)))
      else => counted.push(item)
    }
  }

  counted
}

// Answers those counts in the repetitions that were passed in.
fn Sheet.counted(take self, items: [Item]) -> Sheet {
  for item in items {
    :repeated(id, repeat, inner) = item else continue
    given = (@rows.get(id) else []).map(row => row.counted(inner))
    if repeat is :at_least(demanded) { @values["{id} count"] = "{max(demanded, given.size)}" }
    @rows[id] = given
  }

  self
}

// Passes in more blank rows of the rosters whose routes don't depend on how many were passed in.
fn Sheet.padded(take self, items: [Item], count: Size) -> Sheet {
  for item in items {
    :repeated(id, repeat, inner) = item else continue
    var given: List<Sheet> = copy @rows.get(id) else []
    if repeat is :counted_by(_) | :until(_) { given.grow_to(count, Sheet {}) }
    @rows[id] = given.map(row => row.padded(inner, count / 4))
  }

  self
}

// These rosters are too long for the model. With enough rows passed in, none has to stand for
// others. An empty row would say that its `:at_least` sections are short, so those get blank
// counts.
test "passing in the missing rows as blanks changes no status" {
  set_time_limit(120s)
  part = each(0..3)
  for seed in part * 300..(part + 1) * 300 {
    (items, sheet) = roster_sample(seed, most_rows: 12, most_tallied: 3)
    short = outcome(Form(items), sheet.answers())
    counted = with_counts(items)
    long = outcome(Form(counted), sheet.counted(items).padded(counted, 12).answers())
    (:report(report), :report(padded)) = (short, long) else {
      expect short == long
      continue
    }

    for place, status in report.statuses { expect padded.statuses[place] == status }
  }
}

// Leaves out the last repetitions of some sections. It keeps those that are all that says how long
// an `:at_least` section is.
fn Sheet.lose_repetitions(edit self, edit rng: Rng, items: [Item]) {
  for item in items {
    if item is :section(_, inner) { @lose_repetitions(edit rng, inner) }
    :repeated(id, repeat, inner) = item else continue
    edit given = @rows.get(id) else continue
    if not (repeat is :at_least(demanded) and given.size > demanded) {
      given.truncate(rng.below(given.size + 1))
    }

    for edit row in given { row.lose_repetitions(edit rng, inner) }
  }
}

// The lost repetitions are one way of filling in the missing ones, so no verdict may rule them out.
test "nothing is called wrong that would be right once a missing repetition is filled in" {
  set_time_limit(120s)
  family = each<Family>(:plain(:short), :plain(:looping), :rosters)
  for seed in 0..3000 {
    (items, whole) = sample(seed, family)
    var rng = random.new(~seed), partial = copy whole
    partial.lose_repetitions(edit rng, items)
    form = Form(items)
    :report(report) = outcome(form, partial.answers()) else continue
    :report(filled) = outcome(form, whole.answers()) else continue
    for place, status in report.statuses {
      if status is :answered | :wrongly_answered { expect filled.statuses[place] == status }
      if status is :wrongly_missing {
        expect filled.statuses.get(place) is none | some(:wrongly_missing | :answered)
      }
    }
  }
}

fn id_of(item: Item) -> Text? {
  match item {
    :question(question) => question.id
    :section(id, _) | :repeated(id, _, _) => id
    :jump(_, _) => none
  }
}

test "the rest of a form neither changes the statuses before it nor adds to them" {
  set_time_limit(120s)
  for seed in 0..500 {
    (items, sheet) = roster_sample(seed, most_rows: 12, most_tallied: 3)
    :report(whole) = outcome(Form(items), sheet.answers()) else continue
    statuses = whole.statuses.map((place, status) => (place, status))
    for end in 1..items.size {
      // A jump may name the item after it.
      if items[end - 1] is :jump(_, _) { continue }

      ids = items[..end].filter_map(id_of)
      var answered = copy sheet
      answered.values.retain((id, _) => ids.has(id))
      answered.rows.retain((id, _) => ids.has(id))
      before = Form(items[..end])
        .check(answered.answers()).statuses
        .map((place, status) => (place, status))
      expect statuses.first_items(before.size) == before
      expect statuses[before.size..].all(((place, _)) => not has_question(items[..end], place.id))
    }
  }
}

fn has_question(items: [Item], id: Str) -> Bool {
  items.any(
    item => id_of(item) == id or (item is :repeated(_, _, inner) and has_question(inner, id))
  )
}
