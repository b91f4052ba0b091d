// Conditions that ask whether a question was answered.
import skiplogic {
  Answers, Condition, Form, Item, Place, Status, choice, jump_if, number, repeated, text, yes_no,
}
import ./support/helpers {
  fork_summary, jump_unless, outcome, summary, with_column, with_repetitions,
}

fn phone_items(is_required: Bool = false, take gate: Condition = :answered("phone")) -> List<Item> {
  [text("phone", is_required), jump_unless(gate, :to("town")), yes_no("may_call"), text("town")]
}

test "a phone number calls for the question about it" {
  report = Form(phone_items()).check(Answers([("phone", "555 0100"), ("town", "Ely")]))
  expect summary(report) == "phone:ok may_call:missing town:ok" and report.forks == []
}

test "an optional question that was left blank wasn't answered, and that's certain" {
  form = Form(phone_items())
  stray = form.check(Answers([("may_call", "yes"), ("town", "Ely")]))
  expect summary(stray) == "phone:skipped may_call:extra town:ok" and stray.forks == []

  clean = form.check(Answers([("phone", " "), ("town", "Ely")]))
  expect summary(clean) == "phone:skipped may_call:skipped town:ok" and clean.forks == []
  expect not clean.has_errors()
}

test "the form goes on as if a blank required question had its answer" {
  report = Form(phone_items(is_required: true)).check(Answers([("town", "Ely")]))
  expect summary(report) == "phone:missing may_call:missing town:ok" and report.forks == []
}

fn rooms_form(is_required: Bool = false) -> Form {
  Form([
    number("rooms", 1, 9, is_required),
    jump_if(:at_least("rooms", 5), :past("crowded")),
    yes_no("crowded"),
    jump_unless(:answered("rooms"), :end),
    yes_no("heated"),
  ])
}

test "a blank optional question may still stand for any answer in other tests" {
  report = rooms_form().check(Answers())
  expect summary(report) == "rooms:skipped crowded:? heated:skipped"
  expect fork_summary(report) == "rooms:rooms"
}

fn smoking_form() -> Form {
  Form([
    yes_no("smokes"),
    text("brand", is_required: false),
    jump_if(:any_of([:equals("smokes", "yes"), :answered("brand")]), :end),
    text("why"),
  ])
}

test "a question that certainly wasn't answered is no unknown" {
  report = smoking_form().check(Answers())
  expect summary(report) == "smokes:missing brand:skipped why:?"
  expect fork_summary(report) == "brand:smokes"
}

fn two_allergies() -> Condition { :at_least_rows("people", 2, :answered("allergy")) }

fn allergy_items(take gate: Condition) -> List<Item> {
  [
    repeated("people", :times(3), [text("allergy", is_required: false)]),
    jump_unless(gate, :end),
    text("plan"),
  ]
}

fn allergies(values: [Str]) -> Answers { with_column(Answers(), "people", "allergy", values) }

test "a tally can count the rows in which a question was answered" {
  (third, expected) = each(("dust", Status.wrongly_missing), ("", Status.rightly_skipped))
  report = Form(allergy_items(two_allergies())).check(allergies(["nuts", "", third]))
  expect report.status("plan") == expected and report.forks == []
}

fn medicines_form(take name: Item = text("name", is_required: false)) -> Form {
  Form([
    repeated("medicines", :until(:none_of([:answered("name")])), [
      name,
      jump_unless(:answered("name"), :next_repetition("medicines")),
      text("dose"),
    ]),
  ])
}

fn aspirin() -> Answers { Answers([("name", "aspirin"), ("dose", "75 mg")]) }

test "a list can end at its first empty row" {
  rows = [aspirin(), Answers(), Answers([("name", "insulin")])]
  report = medicines_form().check(with_repetitions(Answers(), "medicines", rows))
  expect summary(report)
    == "name[1]:ok dose[1]:ok name[2]:skipped dose[2]:skipped name[3]:extra dose[3]:skipped"
  expect report.forks == []
}

test "a misspelled value ends such a list early" {
  form = medicines_form(choice("name", ["aspirin", "insulin"], is_required: false))
  later = [Answers([("name", "insulin"), ("dose", "10 units")]), Answers()]

  misspelled = Answers([("name", "asprin"), ("dose", "75 mg")])
  report = form.check(with_repetitions(Answers(), "medicines", [misspelled] + later))
  expect summary(report)
    == "name[1]:ok dose[1]:extra name[2]:extra dose[2]:extra name[3]:skipped dose[3]:skipped"
  expect report.not_allowed == [Place { id: "name", repetition: [1] }] and report.forks == []

  corrected = form.check(with_repetitions(Answers(), "medicines", [aspirin()] + later))
  expect summary(corrected)
    == "name[1]:ok dose[1]:ok name[2]:ok dose[2]:ok name[3]:skipped dose[3]:skipped"
  expect not corrected.has_errors()
}

test "it names a question by the same rules as any test, and a text's value still can't be tested" {
  expect Form(phone_items(gate: :answered("town"))) fails :not_an_earlier_question("town")
  expect Form(phone_items(gate: :equals("phone", "555 0100"))) fails :unsuitable_test("phone")
  expect Form(allergy_items(:answered("allergy"))) fails :inside_another_repetition("allergy")
  expect Form(allergy_items(:answered("people"))) fails :not_an_earlier_question("people")
  expect Form(phone_items(gate: :answered("fax"))) fails :unknown_id("fax")

  work = repeated("work", :for_each("people"), [
    text("job"),
    jump_if(:at_least_rows("people", 1, :answered("job")), :end),
  ])

  expect Form([repeated("people", :times(2), []), work]) fails :in_an_unfinished_follow_up("job")
}

test "it holds whichever answer was chosen" {
  widest = number("q", Int.min_value(), Int.max_value(), is_required: false)
  (question, answer) = each(
    (yes_no("q", is_required: false), Text("no")),
    (choice("q", ["some", "none"], is_required: false), Text("none")),
    (widest, Text("0")),
    (widest, "{Int.min_value()}"),
    (widest, "{Int.max_value()}"),
  )

  form = Form([question, jump_unless(:answered("q"), :end), text("why")])
  expect summary(form.check(Answers([("q", answer)]))) == "q:ok why:missing"
}

test "a question that the route skipped wasn't answered, even if it's required or filled in" {
  form = Form(
    [yes_no("private"), jump_if(:equals("private", "yes"), :past("phone"))]
      + phone_items(is_required: each(false, true))
  )

  report = form.check(Answers([("private", "yes"), ("phone", each("", "555 0100"))]))
  expect report.status("may_call") == :rightly_skipped and report.forks == []
}

test "a blank required question is an unknown only if its value is tested too" {
  (about_age, unknowns) = each(
    (Condition.answered("age"), "smokes"),
    (Condition.all_of([:answered("age"), :at_least("age", 0)]), "age,smokes"),
  )

  gate = jump_if(:all_of([:equals("smokes", "yes"), about_age]), :end)
  form = Form([number("age", 0, 120), yes_no("smokes"), gate, text("why")])
  expect fork_summary(form.check(Answers([("age", each("", "N/A"))]))) == "smokes:{unknowns}"
}

test "a question that only some routes ask is an unknown, unless none of them answers it" {
  (is_required, phone, forks) = each(
    (true, "", "private:private sure:phone,sure"),
    (false, "555 0100", "private:private sure:phone,sure"),
    (false, "", "private:private sure:sure"),
  )

  form = Form([
    yes_no("private"),
    jump_if(:equals("private", "yes"), :to("sure")),
    text("phone", is_required),
    yes_no("sure"),
    jump_if(:any_of([:answered("phone"), :equals("sure", "yes")]), :end),
    text("why"),
  ])

  expect fork_summary(form.check(Answers([("phone", phone)]))) == forks
}

test "a value that isn't allowed steers as a blank does" {
  (is_required, heated) = each((false, "skipped"), (true, "missing"))
  report = rooms_form(is_required).check(Answers([("rooms", "N/A")]))
  expect summary(report) == "rooms:ok crowded:? heated:{heated}"
  expect fork_summary(report) == "rooms:rooms" and report.not_allowed == [Place { id: "rooms" }]
}

test "a follow-up asks about its own row" {
  care = repeated("care", :for_each("people"), [
    jump_unless(:answered("allergy"), :next_repetition("care")),
    text("treatment"),
  ])

  form = Form([repeated("people", :times(3), [text("allergy", is_required: false)]), care])
  report = form.check(allergies(["", "nuts", ""]))
  expect report.places(:wrongly_missing) == [Place { id: "treatment", repetition: [2] }]
  expect report.forks == []
}

test "in a repetition that wasn't passed in, an optional question may be answered or not" {
  plan = Form(allergy_items(two_allergies())).check(allergies(["nuts", ""]))
  expect plan.status("plan") == :uncertain and fork_summary(plan) == "allergy[3]:allergy[3]"

  list = medicines_form().check(with_repetitions(Answers(), "medicines", [aspirin()]))
  expect summary(list) == "name[1]:ok dose[1]:ok name[2]:skipped dose[2]:?"
  expect fork_summary(list) == "name[2]:name[2] dose[2]:name[2]"
}

fn tries(take condition: Condition, is_required: Bool = false) -> Item {
  repeated("tries", :until(condition), [text("code", is_required)])
}

test "a section that waits for an optional answer can be left by giving it in another repetition" {
  form = Form([tries(:answered("code")), text("signed")])
  report = form.check(with_column(Answers(), "tries", "code", [""]))
  expect summary(report) == "code[1]:skipped code[2]:skipped signed:missing"
}

test "a section can't be left if it waits for what no repetition can change" {
  items = each<List<Item>>(
    [text("phone", is_required: false), tries(:answered("phone"))],
    [tries(:none_of([:answered("code")]), is_required: true)],
  )

  expect outcome(Form(items), Answers()) == :stuck(Place { id: "tries" })
}
