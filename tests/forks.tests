// The places where the route can't be known.
import skiplogic { Answers, Fork, Form, Repeat, jump_if, number, repeated, text, yes_no }
import ./support/helpers { at, summary, with_repetitions }

fn work_form() -> Form {
  Form([
    yes_no("works"),
    jump_if(:equals("works", "no"), :to("age")),
    yes_no("nights"),
    number("age", 0, 120),
    jump_if(:any_of([:at_most("age", 17), :at_least("age", 65), :equals("nights", "no")]), :end),
    text("sleep"),
  ])
}

test "there's no fork if the answers on the route decide every jump" {
  expect work_form().check(Answers([("works", "no"), ("age", "30")])).forks == []
  expect work_form().check(Answers([("works", "yes"), ("nights", "no")])).forks == []
}

test "a fork names its blank questions once, and not those that are off the route" {
  expect work_form().check(Answers([("works", "no")])).forks
    == [Fork { after: at("age"), target: :end, unknowns: [at("age")] }]
}

test "an answer that may be off the route makes a fork" {
  expect work_form().check(Answers([("nights", "no"), ("age", "30")])).forks == [
    Fork { after: at("works"), target: :to("age"), unknowns: [at("works")] },
    Fork { after: at("age"), target: :end, unknowns: [at("nights")] },
  ]
}

test "a jump that skips nothing is no fork" {
  form = Form([yes_no("a"), jump_if(:equals("a", "no"), :to("b")), text("b")])
  expect form.check(Answers()).forks == []
}

test "a missing count makes a fork wherever the section could end" {
  form = Form([number("count", 1, 9), repeated("pets", :counted_by("count"), [text("name")])])
  forks = form.check(with_repetitions(Answers(), "pets", [Answers([("name", "Rex")])])).forks
  expect forks.map(fork => fork.after) == [at("name", [1]), at("name", [2])]
  expect forks.all(fork => fork.target == :past("pets") and fork.unknowns == [at("count")])
  expect form.check(Answers([("count", "2")])).forks == []
}

test "a blank optional count may also call for no repetitions, whatever its lowest value" {
  count = number("count", 1, 3, is_required: false)
  report = Form([count, repeated("pets", :counted_by("count"), [text("name")])]).check(Answers())
  expect summary(report) == "count:skipped name[1]:? name[2]:?" and not report.has_errors()
  expect report.forks == [at("count"), at("name", [1]), at("name", [2])].map(after => {
    Fork { after, target: :past("pets"), unknowns: [at("count")] }
  })
}

test "nobody knows whether a missing repetition was the last" {
  form = Form([repeated("jobs", :until(:equals("more", "no")), [yes_no("more")])])
  expect form.check(Answers()).forks
    == [Fork { after: at("more", [1]), target: :past("jobs"), unknowns: [at("more", [1])] }]
}

test "a jump over a repeated section is a fork, even if it has no repetitions" {
  form = Form([
    yes_no("owner"),
    jump_if(:equals("owner", "no"), :past("pets")),
    repeated("pets", each(Repeat.at_least(0), Repeat.times(0)), [text("name")]),
  ])

  expect form.check(Answers()).forks
    == [Fork { after: at("owner"), target: :past("pets"), unknowns: [at("owner")] }]
}

test "a jump out of a section is a fork in each repetition, including the last" {
  items = [yes_no("safe"), jump_if(:equals("safe", "no"), :past("rooms"))]
  form = Form([repeated("rooms", each(Repeat.at_least(7), Repeat.times(7)), items)])
  expect form.check(Answers()).forks == List.filled_by(7, done => {
    Fork {
      after: at("safe", [done + 1]),
      target: :past("rooms"),
      unknowns: [at("safe", [done + 1])],
    }
  })
}
