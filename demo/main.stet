// Checks one carelessly completed housing application, and prints what a clerk should follow up.
import skiplogic { Answers, Form, Status, choice, jump_if, number, repeated, section, text, yes_no }

fn application() -> Form {
  Form([
    choice("tenure", ["own", "rent", "other"]),
    jump_if(:none_of([:equals("tenure", "rent")]), :to("household")),
    section("tenancy", [
      yes_no("in_arrears"),
      jump_if(:equals("in_arrears", "no"), :past("tenancy")),
      number("amount_owed", 1, 100_000),
    ]),
    section("household", [
      number("size", 1, 20),
      repeated("people", :counted_by("size"), [
        number("age", 0, 120),
        jump_if(:at_most("age", 15), :next_repetition("people")),
        text("occupation"),
      ]),
    ]),
    // This looks back at an earlier answer, which counts only if it was on the route.
    jump_if(:none_of([:equals("in_arrears", "yes")]), :to("signature")),
    text("repayment_plan"),
    text("signature"),
    text("comments", is_required: false),
  ])
}

table advice(status: Status) -> Str {
  :answered         => "answered"
  :wrongly_missing  => "MISSING"
  :rightly_skipped  => "skipped"
  :wrongly_answered => "SHOULDN'T BE ANSWERED"
  :uncertain        => "can't tell"
}

fn main() {
  var answers =
    Answers([("tenure", "own"), ("in_arrears", "yes"), ("amount_owed", "N/A"), ("size", "3")])
  answers.add_repetition("people", Answers([("age", "41"), ("occupation", "nurse")]))
  answers.add_repetition("people", Answers([("age", "7"), ("occupation", "pupil")]))
  answers.add_repetition("people", Answers([("occupation", "student")]))

  report = application().check(answers)
  for place, status in report.statuses {
    Console.print("{place.text().pad_end(16)}{advice(status)}")
  }

  for place in report.not_allowed { Console.print("The answer to {place} isn't allowed.") }

  for fork in report.forks {
    unknowns = fork.unknowns.map(place => place.text()).join(", ")
    Console.print("After {fork.after}, the route depends on {unknowns}.")
  }
}
