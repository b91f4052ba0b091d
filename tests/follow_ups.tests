// Sections that are repeated once for each row of a roster.
import skiplogic { Answers, Form, jump, jump_if, number, repeated, section, text, yes_no }
import ./support/helpers { fork_summary, summary, with_column, with_repetitions }
import ./support/household { people, work }

fn household(ages: [Str], employed: [Str], take answers: Answers = Answers()) -> Answers {
  with_column(with_column(answers, "people", "age", ages), "work", "employed", employed)
}

test "each repetition of a follow-up is steered by its own row" {
  report = Form([people(:at_least(0)), work()]).check(household(["9", "40", ""], ["no"]))
  expect summary(report)
    == "age[1]:ok age[2]:ok age[3]:missing employed[1]:extra employed[2]:missing employed[3]:?"
  expect fork_summary(report) == "employed[2]:age[3]"
}

test "repetitions beyond a route's rows are off it, and are listed only if they were passed in" {
  form = Form([people(:times(1)), work()])
  expect summary(form.check(household(["40", "40"], [])))
    == "age[1]:ok age[2]:extra employed[1]:missing"
  expect summary(form.check(household(["40"], ["no", "no", ""])))
    == "age[1]:ok employed[1]:ok employed[2]:extra employed[3]:skipped"
}

test "a roster that the route skipped has no rows" {
  form = Form([
    yes_no("empty"),
    jump_if(:equals("empty", "yes"), :to("work")),
    people(:times(1)),
    work(),
  ])
  expect summary(form.check(household(["40"], [], Answers([("empty", "yes")]))))
    == "empty:ok age[1]:extra"

  report = form.check(household(["40"], []))
  expect summary(report) == "empty:missing age[1]:? employed[1]:?"
  expect report.forks.map(fork => fork.target) == [:to("work"), :past("work")]
  expect fork_summary(report) == "empty:empty age[1]:"
}

test "a row that's jumped out of is followed up, and those after it aren't" {
  roster = repeated("people", :times(3), [jump(:past("people")), number("age", 0, 120)])
  expect summary(Form([roster, work()]).check(household(["9"], [])))
    == "age[1]:extra age[2]:skipped age[3]:skipped employed[1]:missing"
}

test "a jump out of a follow-up skips its later repetitions, but not another follow-up's" {
  pay = repeated("pay", :for_each("people"), [
    jump_if(:equals("employed", "no"), :next_repetition("pay")),
    text("wage"),
  ])

  form = Form([people(:at_least(0)), work(if_child: :past("work")), pay])
  report = form.check(household(["40", "9", "40"], ["no", "no", "no"]))
  expect summary(report)
    == "age[1]:ok age[2]:ok age[3]:ok employed[1]:ok employed[2]:extra "
      + "employed[3]:extra wage[1]:skipped wage[2]:missing wage[3]:missing"
}

test "a count in a follow-up can be a question of its row" {
  form = Form([
    repeated("adults", :at_least(0), [number("car_count", 0, 5)]),
    repeated("travel", :for_each("adults"), [
      repeated("cars", :counted_by("car_count"), [text("make")]),
    ]),
  ])

  spare = with_column(Answers(), "cars", "make", ["Fiat"])
  answers = with_column(Answers(), "adults", "car_count", ["2", "0"])
  expect summary(form.check(with_repetitions(answers, "travel", [Answers(), Answers(), spare])))
    == "car_count[1]:ok car_count[2]:ok make[1][1]:missing make[1][2]:missing make[3][1]:extra"
}

test "a follow-up inside a repeated section is about that repetition's rows" {
  form = Form([repeated("homes", :at_least(0), [people(:at_least(0)), work()])])
  homes = [household(["40", "9"], []), household(["9"], [])]
  expect summary(form.check(with_repetitions(Answers(), "homes", homes)))
    == "age[1][1]:ok age[1][2]:ok employed[1][1]:missing employed[1][2]:skipped "
      + "age[2][1]:ok employed[2][1]:skipped"
}
