// Sections that are repeated once for each row of a roster.
import skiplogic {
  Answers, Form, Item, Repeat, Target, jump, jump_if, number, repeated, section, text, yes_no,
}
import ./helpers { fork_summary, summary, with_column, with_repetitions }

fn people(repeat: Repeat) -> Item { repeated("people", repeat, [number("age", 0, 120)]) }

// Each child takes the jump.
fn work(if_child: Target = :next_repetition("work")) -> Item {
  repeated("work", :for_each("people"), [
    jump_if(:at_most("age", 14), if_child),
    yes_no("employed"),
  ])
}

fn household(ages: [Str], employed: [Str], take answers: Answers = Answers()) -> Answers {
  with_column(with_column(answers, "people", "age", ages), "work", "employed", employed)
}

test "each repetition of a follow-up is steered by its own row" {
  report = Form([people(:at_least(0)), work()]).check(household(["9", "40", ""], ["no"]))
  expect summary(report)
    == "age[1]:ok age[2]:ok age[3]:missing employed[1]:extra employed[2]:missing employed[3]:?"
  expect fork_summary(report) == "employed[2]:age[3]"
}

test "repetitions beyond a route's rows are off it, and are listed only if they were passed in" {
  form = Form([people(:times(1)), work()])
  expect summary(form.check(household(["40", "40"], [])))
    == "age[1]:ok age[2]:extra employed[1]:missing"
  expect summary(form.check(household(["40"], ["no", "no", ""])))
    == "age[1]:ok employed[1]:ok employed[2]:extra employed[3]:skipped"
}

test "a roster that the route skipped has no rows" {
  form = Form([
    yes_no("empty"),
    jump_if(:equals("empty", "yes"), :to("work")),
    people(:times(1)),
    work(),
  ])
  expect summary(form.check(household(["40"], [], Answers([("empty", "yes")]))))
    == "empty:ok age[1]:extra"

  report = form.check(household(["40"], []))
  expect summary(report) == "empty:missing age[1]:? employed[1]:?"
  expect report.forks.map(fork => fork.target) == [:to("work"), :past("work")]
  expect fork_summary(report) == "empty:empty age[1]:"
}

test "a row that's jumped out of is followed up, and those after it aren't" {
  roster = repeated("people", :times(3), [jump(:past("people")), number("age", 0, 120)])
  expect summary(Form([roster, work()]).check(household(["9"], [])))
    == "age[1]:extra age[2]:skipped age[3]:skipped employed[1]:missing"
}

test "a jump out of a follow-up skips its later repetitions, but not another follow-up's" {
  pay = repeated("pay", :for_each("people"), [
    jump_if(:equals("employed", "no"), :next_repetition("pay")),
    text("wage"),
  ])

  form = Form([people(:at_least(0)), work(if_child: :past("work")), pay])
  report = form.check(household(["40", "9", "40"], ["no", "no", "no"]))
  expect summary(report)
    == "age[1]:ok age[2]:ok age[3]:ok employed[1]:ok employed[2]:extra "
      + "employed[3]:extra wage[1]:skipped wage[2]:missing wage[3]:missing"
}

test "a count in a follow-up can be a question of its row" {
  form = Form([
    repeated("adults", :at_least(0), [number("car_count", 0, 5)]),
    repeated("travel", :for_each("adults"), [
      repeated("cars", :counted_by("car_count"), [text("make")]),
    ]),
  ])

  spare = with_column(Answers(), "cars", "make", ["Fiat"])
  answers = with_column(Answers(), "adults", "car_count", ["2", "0"])
  expect summary(form.check(with_repetitions(answers, "travel", [Answers(), Answers(), spare])))
    == "car_count[1]:ok car_count[2]:ok make[1][1]:missing make[1][2]:missing make[3][1]:extra"
}

test "a follow-up inside a repeated section is about that repetition's rows" {
  form = Form([repeated("homes", :at_least(0), [people(:at_least(0)), work()])])
  homes = [household(["40", "9"], []), household(["9"], [])]
  expect summary(form.check(with_repetitions(Answers(), "homes", homes)))
    == "age[1][1]:ok age[1][2]:ok employed[1][1]:missing employed[1][2]:skipped "
      + "age[2][1]:ok employed[2][1]:skipped"
}

test "a follow-up has to name a roster that has ended" {
  roster = people(:times(2))
  (items, id) = each<(List<Item>, Text)>(
    ([number("size", 1, 30)], "size"),
    ([section("intro", [])], "intro"),
    ([roster, work()], "work"),
    ([], "again"),
  )

  expect Form(items + [repeated("again", :for_each(id), [])]) fails :not_an_earlier_roster(named)
    and named == id
  expect Form([work()]) fails :unknown_id("people")
  expect Form([work(), roster]) fails :not_an_earlier_roster("people")
  expect Form([repeated("people", :times(2), [work()])]) fails :not_an_earlier_roster("people")
}

test "a follow-up has to be in the same repeated sections as its roster" {
  roster = people(:times(2))
  homes = repeated("homes", :times(2), [roster])
  _ = Form([section("first", [roster]), section("second", [work()])])
  expect Form([homes, work()]) fails :inside_another_repetition("people")
  expect Form([roster, repeated("days", :times(2), [work()])]) fails :not_beside_its_follow_up(
    "people"
  )
  expect Form([
    homes,
    repeated("visits", :for_each("homes"), [work()]),
  ]) fails :not_beside_its_follow_up("people")
}

test "a follow-up can't test a later follow-up or another roster, or jump into its roster" {
  roster = people(:times(2))
  early = repeated("early", :for_each("people"), [jump_if(:equals("employed", "no"), :end)])
  feeding = repeated("feeding", :for_each("pets"), [jump_if(:at_most("age", 14), :end)])
  expect Form([roster, early, work()]) fails :inside_another_repetition("employed")
  expect Form([roster, repeated("pets", :times(2), []), feeding]) fails :inside_another_repetition(
    "age"
  )
  expect Form([roster, work(if_child: :past("age"))]) fails :inside_another_repetition("age")
  expect Form([
    roster,
    work(if_child: :next_repetition("people")),
  ]) fails :not_an_enclosing_repetition("people")
}
