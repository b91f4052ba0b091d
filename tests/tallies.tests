// Conditions on how many rows of a roster meet another.
import skiplogic { Answers, Condition, Form, Item, jump_if, number, repeated, text, yes_no }
import ./support/helpers { fork_summary, only_if, summary, with_column, with_repetitions }
import ./support/household { children, people }

fn ages(values: [Str]) -> Answers { with_column(Answers(), "people", "age", values) }

// The statuses of `note`, in each of its repetitions.
fn notes(items: [Item], answers: Answers) -> Text {
  summary(Form(items).check(answers)).split(' ').filter(word => word.starts_with("note")).join(" ")
}

test "a tally that the roster can't reach is false" {
  items = [people(:at_least(0))] + only_if(children(each(3, 31, Int.max_value())), text("note"))
  expect notes(items, ages(["9", ""])) == "note:skipped"
}

test "everybody meets a condition if there are no rows" {
  items = [people(:at_least(0))] + only_if(
    :none_of([:at_least_rows("people", 1, :none_of([:at_least("age", 65)]))]),
    text("note"),
  )
  expect notes(items, ages([])) == "note:missing"
  expect notes(items, ages(["70", "80"])) == "note:missing"
  expect notes(items, ages(["70", "40", ""])) == "note:skipped"
}

test "a row that's jumped out of is tallied, and those after it aren't" {
  roster = repeated("people", :times(3), [
    number("age", 0, 120),
    jump_if(:at_most("age", 17), :past("people")),
  ])
  (least, expected) = each((1, "note:missing"), (2, "note:skipped"))
  expect notes([roster] + only_if(children(least), text("note")), ages(["40", "9", "7"]))
    == expected
}

test "inside a follow-up, a tally reads the row that it's on, and other tests the follow-up's" {
  asked = only_if(:all_of([children(2), :at_least("age", 18)]), text("note"))
  items = [people(:at_least(0)), repeated("care", :for_each("people"), asked)]
  expect notes(items, ages(["9", "40"])) == "note[1]:skipped note[2]:skipped"
  expect notes(items, ages(["9", "40", "7"])) == "note[1]:skipped note[2]:missing note[3]:skipped"
}

test "a question of another section means what it does outside the tally" {
  asked = only_if(
    :at_least_rows("people", 1, :all_of([:at_most("age", 17), :equals("big", "yes")])),
    text("note"),
  )
  items = [people(:at_least(0)), repeated("dogs", :at_least(0), [yes_no("big")] + asked)]
  expect notes(items, with_column(ages(["40", "9"]), "dogs", "big", ["no", "yes"]))
    == "note[1]:skipped note[2]:missing"
}

test "a tally inside another of the same roster has its own row" {
  has_elder = Condition.at_least_rows("people", 1, :at_least("age", 65))
  items = [people(:at_least(0))]
    + only_if(:at_least_rows("people", 2, :all_of([has_elder, :at_most("age", 17)])), text("note"))
  expect notes(items, ages(["9", "70", "7"])) == "note:missing"
  expect notes(items, ages(["9", "70", "40"])) == "note:skipped"
}

test "an inner roster can be tallied in its own row, or in a follow-up of that" {
  items: List<Item> = if each(false, true) {
    [repeated("homes", :at_least(0), [people(:at_least(0))] + only_if(children(1), text("note")))]
  } else {
    [
      repeated("homes", :at_least(0), [people(:at_least(0))]),
      repeated("visits", :for_each("homes"), only_if(children(1), text("note"))),
    ]
  }

  expect notes(items, with_repetitions(Answers(), "homes", [ages(["40", "9"]), ages(["40"])]))
    == "note[1]:missing note[2]:skipped"
}

test "a section can be repeated until a tally of a roster inside it holds" {
  form = Form([repeated("homes", :until(children(1)), [people(:at_least(1))])])
  expect summary(form.check(with_repetitions(Answers(), "homes", [
    ages(["40"]),
    ages(["9"]),
    ages(["9"]),
  ]))) == "age[1][1]:ok age[2][1]:ok age[3][1]:extra"
}

test "a fork's unknowns are in the form's order, and not the tally's" {
  work = repeated("work", :for_each("people"), [yes_no("employed")])
  tally =
    Condition.at_least_rows("people", 1, :all_of([:equals("employed", "yes"), :at_most("age", 17)]))
  report =
    Form([people(:at_least(0)), work] + only_if(tally, text("note"))).check(ages(["", "40", ""]))
  expect fork_summary(report) == "employed[3]:age[1],age[3],employed[1],employed[2],employed[3]"
}

test "a question from outside the roster is one of a tally's unknowns, even with no rows" {
  tally = Condition.at_least_rows("people", 1, :equals("rents", "yes"))
  items = [yes_no("rents"), yes_no("moved"), people(:at_least(0))]
    + only_if(:any_of([tally, :equals("moved", "yes")]), text("note"))
  expect fork_summary(Form(items).check(Answers())) == "moved:rents,moved"
}
