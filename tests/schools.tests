// The owner's form of pupils: if anyone is ill, each one who isn't vaccinated gets advice.
import skiplogic { Answers, Target, jump_if, repeated, text, yes_no }
import ./helpers { check_within, jump_unless, totals, with_column }

test "a complete form has a tally in a follow-up, before a jump on the row's own answer" {
  (last_is_ill, expected) = each(("no", "ok:800 skipped:400"), ("yes", "ok:800 missing:400"))
  next = Target.next_repetition("contacts")
  items = [
    repeated("pupils", :at_least(1), [yes_no("ill")]),
    repeated("contacts", :for_each("pupils"), [
      yes_no("vaccinated"),
      jump_unless(:at_least_rows("pupils", 1, :equals("ill", "yes")), next),
      jump_if(:equals("vaccinated", "yes"), next),
      text("advice"),
    ]),
  ]

  ill = with_column(Answers(), "pupils", "ill", List<Str>.filled(399, "no") + [last_is_ill])
  answers = with_column(ill, "contacts", "vaccinated", List<Str>.filled(400, "no"))
  report = check_within(256, items, answers)
  expect totals(report) == expected and report.forks == []
}
