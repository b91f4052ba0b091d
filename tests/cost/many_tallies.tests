// The cost of forms that have many tallies of a roster whose length may be unknown. Each tally
// calls for more blank rows, but shouldn't multiply the work.
import skiplogic { Answers, Condition, Item, Status, choice, number, repeated, text, yes_no }
import ../support/helpers { check_within, only_if, totals, with_column }

fn trades(count: Size) -> List<Text> { List.filled_by(count, n => "trade{n}") }

fn is_insured(trade: Str) -> Condition { :equals("insured_{trade}", "yes") }

// The pages after a list of staff: which of their trades are insured, and then the policies.
fn insurance(count: Size) -> List<Item> {
  insured = trades(count).flat_map(trade => {
    only_if(:at_least_rows("staff", 1, :equals("trade", trade)), yes_no("insured_{trade}"))
  })

  insured + trades(count).flat_map(trade => only_if(is_insured(trade), text("policy_{trade}")))
}

fn open_ended(count: Size) -> List<Item> {
  person = [choice("trade", trades(count)), yes_no("more")]
  [repeated("staff", :until(:equals("more", "no")), person)] + insurance(count)
}

fn counted(count: Size, most: Int) -> List<Item> {
  staff = repeated("staff", :counted_by("size"), [choice("trade", trades(count))])
  [number("size", 1, most), staff] + insurance(count)
}

fn one_person() -> Answers {
  answers = Answers([("insured_trade0", "yes"), ("policy_trade0", "A1")])
  with_column(answers, "staff", "trade", ["trade0"])
}

test "only the answer to whether there's anyone else is blank" {
  report = check_within(32, open_ended(30), one_person())
  expect totals(report) == "ok:3 missing:1 ?:60" and report.status("more", [1]) == :wrongly_missing
}

test "only the count is blank" {
  report = check_within(32, counted(30, most: 12), one_person())
  expect totals(report) == "ok:3 missing:1 ?:59" and report.status("size") == :wrongly_missing
}

// The discount is asked only if the first few trades are insured.
fn discount(items: [Item], needed: Size = 4, megabytes: Size = 32) -> Status? {
  last = only_if(:all_of(trades(needed).map(trade => is_insured(trade))), text("discount"))
  check_within(megabytes, items + last, one_person()).status("discount")
}

test "a question may need several more people, if the count leaves room for them" {
  count = each(4, 30)
  expect discount(open_ended(count)) == :uncertain
  expect discount(counted(count, most: 4)) == :uncertain
  expect discount(counted(count, most: 3)) == :rightly_skipped
}

// These take more than the first round of turns.
test "a question that needs very many more people is still judged exactly" {
  (most, expected) = each((12, Status.uncertain), (11, Status.rightly_skipped))
  expect discount(counted(30, most), needed: 12, megabytes: 128) == expected
}

// Each tally calls for a blank row at each level, and the rows multiply.
test "a complete form pays little for the missing rows that no route begins" {
  makes = List.filled_by(30, n => "make{n}")
  cars = repeated("cars", :at_least(0), [choice("make", makes)])
  home = [repeated("people", :at_least(0), [cars]), yes_no("more")]
  notes = makes.flat_map(make => {
    owns_one = Condition.at_least_rows("cars", 1, :equals("make", make))
    only_if(:at_least_rows("homes", 1, :at_least_rows("people", 1, owns_one)), text(make))
  })

  items = [repeated("homes", :until(:equals("more", "no")), home)] + notes
  report = check_within(32, items, with_column(Answers(), "homes", "more", ["no"]))
  expect totals(report) == "ok:1 skipped:30"
}
