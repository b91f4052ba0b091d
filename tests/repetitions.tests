// How questions are classified in repeated sections.
import skiplogic { Answers, Form, Place, Repeat, Target, jump_if, number, repeated, text, yes_no }
import ./support/helpers { answer_error, outcome, summary, with_repetitions }

// Each room that isn't safe takes the jump.
fn inspection(repeat: Repeat, if_unsafe: Target) -> Form {
  Form([
    repeated("rooms", repeat, [
      yes_no("safe"),
      jump_if(:equals("safe", "no"), if_unsafe),
      text("tag"),
    ]),
    text("signed"),
  ])
}

fn rooms(safe: [Str]) -> Answers {
  with_repetitions(Answers(), "rooms", safe.map(answer => Answers([("safe", answer)])))
}

test "each repetition is steered by its own answers" {
  report = inspection(:at_least(0), :next_repetition("rooms")).check(rooms(["no", "yes", ""]))
  expect summary(report)
    == "safe[1]:ok tag[1]:skipped safe[2]:ok tag[2]:missing safe[3]:missing tag[3]:? signed:missing"
  expect report.status("tag", [2]) == :wrongly_missing
  expect report.status("tag") is none and report.status("tag", [4]) is none
}

test "a jump out of a section skips its later repetitions" {
  form = inspection(:at_least(0), each(Target.past("rooms"), Target.to("signed")))
  expect summary(form.check(rooms(["no", "yes"])))
    == "safe[1]:ok tag[1]:skipped safe[2]:extra tag[2]:skipped signed:missing"
  expect summary(form.check(rooms(["", "no"])))
    == "safe[1]:missing tag[1]:? safe[2]:? tag[2]:skipped signed:missing"
}

test "a repetition that's owed is missing" {
  form = inspection(each(Repeat.times(2), Repeat.at_least(2)), :next_repetition("rooms"))
  expect summary(form.check(rooms(["no"])))
    == "safe[1]:ok tag[1]:skipped safe[2]:missing tag[2]:? signed:missing"
}

test "a repetition too many is off the route, and doesn't steer" {
  expect summary(inspection(:times(1), :end).check(rooms(["yes", "no"])))
    == "safe[1]:ok tag[1]:missing safe[2]:extra tag[2]:skipped signed:missing"
}

fn household() -> Form {
  Form([
    repeated("people", :at_least(0), [
      number("age", 0, 120),
      repeated("jobs", :at_least(0), [
        jump_if(:at_most("age", 15), :next_repetition("people")),
        text("title"),
      ]),
    ]),
  ])
}

fn person(age: Str, jobs: [Answers]) -> Answers {
  with_repetitions(Answers([("age", age)]), "jobs", jobs)
}

test "an inner repetition reads the answers of the one that it's in" {
  cook = Answers([("title", "cook")])
  people = [person("9", [cook]), person("40", [cook, Answers()])]
  expect summary(household().check(with_repetitions(Answers(), "people", people)))
    == "age[1]:ok title[1][1]:extra age[2]:ok title[2][1]:ok title[2][2]:missing"
}

test "an answer in the wrong place is refused" {
  expect household().check(Answers([("age", "9")])) fails :no_such_question(Place { id: "age", .. })
  expect household().check(person("9", [Answers()])) fails :no_such_question(_)
  expect household()
    .check(with_repetitions(Answers(), "jobs", [Answers()])) fails :no_such_repeated_section(Place {
      id: "jobs",
      ..,
    })

  people = [person("9", []), person("40", [Answers([("age", "40")])])]
  expect household().check(with_repetitions(Answers(), "people", people)) fails :no_such_question(
    Place { id: "age", repetition: [2, 1] }
  )
}

fn family(least: Int) -> Form {
  Form([
    yes_no("parent"),
    jump_if(:equals("parent", "no"), :to("children")),
    number("count", least, 30),
    repeated("children", :counted_by("count"), [text("name")]),
  ])
}

fn children(parent: Str, count: Str, names: [Str]) -> Answers {
  rows = names.map(name => Answers([("name", name)]))
  with_repetitions(Answers([("parent", parent), ("count", count)]), "children", rows)
}

test "a count says how many repetitions are on the route" {
  expect summary(family(0).check(children("yes", "3", ["Al"])))
    == "parent:ok count:ok name[1]:ok name[2]:missing name[3]:missing"
  expect summary(family(0).check(children("yes", "1", ["Al", "Bo"])))
    == "parent:ok count:ok name[1]:ok name[2]:extra"
  expect summary(family(0).check(children("yes", "0", []))) == "parent:ok count:ok"
}

test "a missing count may be anything in its range" {
  expect summary(family(0).check(children("yes", "", ["Al"])))
    == "parent:ok count:missing name[1]:? name[2]:?"
  expect summary(family(2).check(children("yes", "", ["Al"])))
    == "parent:ok count:missing name[1]:ok name[2]:missing name[3]:?"
}

test "a count that's off the route calls for no repetitions" {
  expect summary(family(0).check(children("no", each("1", "30"), ["Al"])))
    == "parent:ok count:extra name[1]:extra"
}

fn jobs(more: [Str]) -> Text {
  form = Form([repeated("jobs", :until(:equals("more", "no")), [yes_no("more")]), text("pay")])
  rows = more.map(answer => Answers([("more", answer)]))
  summary(form.check(with_repetitions(Answers(), "jobs", rows)))
}

test "a section repeats until its condition holds" {
  expect jobs([]) == "more[1]:missing pay:missing"
  expect jobs(["no"]) == "more[1]:ok pay:missing"
  expect jobs(["yes"]) == "more[1]:ok more[2]:missing pay:missing"
  expect jobs([""]) == "more[1]:missing more[2]:? pay:missing"
  expect jobs(["no", "no"]) == "more[1]:ok more[2]:extra pay:missing"
}

test "an error's message says which repetition is at fault, and leaves out the answer" {
  twice = Answers([("age", "secret"), ("age", "secret")])
  answers = with_repetitions(Answers(), "people", [person("9", []), twice])
  expect answer_error(household(), answers) == "age[2] has two answers"
}

test "an `until` section whose condition can't hold lets no route past" {
  items = [yes_no("more"), jump_if(:equals("more", "no"), :end)]
  form = Form([repeated("jobs", :until(:any_of([])), items), text("pay")])
  expect summary(form.check(Answers())) == "more[1]:missing pay:skipped"
}

test "a route that repeats again can leave only as a repetition could" {
  form = Form([
    repeated("jobs", :until(:equals("more", "no")), [
      yes_no("more"),
      jump_if(:equals("more", "no"), :to("z")),
    ]),
    yes_no("y"),
    jump_if(:equals("y", "yes"), :end),
    text("z"),
  ])

  (y, status) = each(("", "skipped"), ("no", "extra"), ("yes", "extra"))
  answers = with_repetitions(Answers([("y", y)]), "jobs", [Answers([("more", "yes")])])
  expect summary(form.check(answers)) == "more[1]:ok more[2]:missing y:{status} z:missing"
}

test "an earlier answer may leave a route no way out of a section" {
  form = Form([
    yes_no("retired"),
    repeated("jobs", :until(:equals("more", "no")), [
      jump_if(:equals("retired", "yes"), :next_repetition("jobs")),
      yes_no("more"),
    ]),
    text("pay"),
  ])

  expect summary(form.check(Answers([("retired", "no")])))
    == "retired:ok more[1]:missing pay:missing"
  expect outcome(form, Answers([("retired", each("yes", ""))])) == :stuck(Place { id: "jobs" })
}

test "a question that's asked only before another repetition is uncertain" {
  form = Form([
    repeated("jobs", :until(:equals("more", "no")), [
      yes_no("more"),
      jump_if(:equals("more", "no"), :next_repetition("jobs")),
      text("why_left"),
    ]),
    text("pay"),
  ])

  expect summary(form.check(Answers())) == "more[1]:missing why_left[1]:? pay:missing"
}

test "an answer that only an inner section tests can trap a route in the outer one" {
  tasks = repeated("tasks", :until(:equals("more", "no")), [
    jump_if(:equals("done", "yes"), :past("days")),
    yes_no("more"),
  ])

  form = Form([yes_no("done"), repeated("days", :until(:any_of([])), [tasks]), text("pay")])
  expect outcome(form, Answers()) == :stuck(Place { id: "days" })
  expect summary(form.check(Answers([("done", "yes")]))) == "done:ok more[1][1]:skipped pay:missing"
}

test "a large count calls for all its repetitions" {
  form = Form([number("count", 0, 1000), repeated("pets", :counted_by("count"), [text("name")])])
  expect form.check(Answers([("count", "1000")])).places(:wrongly_missing)
    == List.filled_by(1000, done => Place { id: "name", repetition: [done + 1] })
}

test "a repeated answer or an unknown section is named with its repetition" {
  twice = Answers([("age", "9"), ("age", "9")])
  expect household()
    .check(with_repetitions(Answers(), "people", [Answers(), twice])) fails :answered_twice(Place {
      id: "age",
      repetition: [2],
    })

  owner = with_repetitions(Answers(), "pets", [Answers()])
  expect household()
    .check(with_repetitions(Answers(), "people", [owner])) fails :no_such_repeated_section(Place {
      id: "pets",
      repetition: [1],
    })
}
