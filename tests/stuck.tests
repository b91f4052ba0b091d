// Forms in which a route can enter an `until` section and never leave it.
import skiplogic { Answers, Form, Item, Place, jump_if, repeated, text, yes_no }
import ./support/helpers { answer_error, outcome, summary, with_repetitions }

// Its jump should have gone past the section, so whoever gives `question` a "no" is stuck.
fn faulty_list(id: Str, question: Str) -> Item {
  repeated(id, :until(:equals("more_{id}", "no")), [
    jump_if(:equals(question, "no"), :next_repetition(id)),
    yes_no("more_{id}"),
  ])
}

fn job_items() -> List<Item> {
  [
    yes_no("employed"),
    repeated("jobs", :until(:equals("more", "no")), [
      jump_if(:equals("employed", "no"), :next_repetition("jobs")),
      text("job"),
      yes_no("more"),
    ]),
    text("signature"),
  ]
}

// The section that the check says can't be left, if it names one.
fn stuck_in(items: [Item], answers: Answers) -> Place? {
  if outcome(Form(items), answers) is :stuck(section) { section } else { none }
}

test "the check fails if a possible route can't leave a section, even if others can" {
  answers = Answers([("employed", each("no", "", "maybe")), ("signature", each("", "Ann"))])
  expect stuck_in(job_items(), answers) == Place { id: "jobs" }
}

test "the same form is reported on if the answers let every route out" {
  job = Answers([("job", "cook"), ("more", "no")])
  report = Form(job_items()).check(with_repetitions(Answers([("employed", "yes")]), "jobs", [job]))
  expect summary(report) == "employed:ok job[1]:ok more[1]:ok signature:missing"
  expect report.forks == []
}

test "nobody is stuck in a section that no route enters" {
  form = Form([yes_no("adult"), jump_if(:equals("adult", "no"), :to("signature"))] + job_items())
  report = form.check(Answers([("adult", "no"), ("employed", "no"), ("signature", "Ann")]))
  expect summary(report) == "adult:ok employed:extra signature:ok"
}

test "a route that leaves from an inner repetition isn't stuck, whether it was passed in or not" {
  visits = repeated("visits", :until(:any_of([])), [
    repeated("faults", :at_least(0), [jump_if(:all_of([]), :end)]),
  ])

  with_fault = with_repetitions(Answers(), "faults", [Answers()])
  expect stuck_in([visits], with_repetitions(Answers(), "visits", [with_fault])) is none
  expect stuck_in([visits], Answers()) is none
}

test "an inner section is named with the repetitions around it" {
  people = repeated("people", :at_least(0), [yes_no("employed"), faulty_list("jobs", "employed")])
  rows = ["yes", "yes", "no", "no"].map(answer => Answers([("employed", answer)]))
  homes = [Answers(), with_repetitions(Answers(), "people", rows)]
  form = Form([repeated("homes", :at_least(0), [people])])

  expect answer_error(form, with_repetitions(Answers(), "homes", homes))
    == "a possible route can never leave the section jobs[2][3]"
}

test "of several sections that can't be left, the one that ends first is named" {
  lists = [yes_no("a"), yes_no("b"), faulty_list("jobs", "a"), faulty_list("cars", "b")]
  expect stuck_in(lists, Answers()) == Place { id: "jobs" }
  expect stuck_in(lists, Answers([("a", "yes")])) == Place { id: "cars" }

  endless = [repeated("days", :until(:any_of([])), lists)]
  expect stuck_in(endless, Answers()) == Place { id: "jobs", repetition: [1] }

  days = [Answers([("a", "yes"), ("b", "no")]), Answers([("a", "no")])]
  expect stuck_in([repeated("days", :times(2), lists)], with_repetitions(Answers(), "days", days))
    == Place { id: "cars", repetition: [1] }
}

test "a fault in the answers comes before a section that can't be left" {
  form = Form(job_items() + [repeated("pets", :at_least(0), [text("name")])])
  twice = Answers([("name", "Rex"), ("name", "Tom")])
  expect form.check(Answers([("age", "9")])) fails :no_such_question(_)
  expect form.check(with_repetitions(Answers(), "cars", [twice])) fails :no_such_repeated_section(_)
  expect form.check(with_repetitions(Answers(), "pets", [twice])) fails :answered_twice(_)
}
