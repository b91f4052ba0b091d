// Forms that ask the same questions about many brands, and that come back blank. Each brand
// multiplies the routes, but it should only add to the work.
import skiplogic { Answers, Condition, Form, Item, Report, jump_if, repeated, text, yes_no }
import tasks

// Work that doubles with each brand soon needs more memory than this, and then the check fails.
fn check_blank(items: [Item]) -> Report {
  tasks.isolated(limits: tasks.Limits { memory: 64 << 20 }, () => Form(items).check(Answers()))
}

const brands = 30

fn for_each_brand(items_of: fn(Int) -> List<Item>) -> List<Item> {
  List.filled_by(brands, brand => items_of(brand)).flat_map(items => items)
}

fn yes(id: Str) -> Condition { :equals(id, "yes") }

fn ask_if(condition: Condition, id: Str) -> List<Item> {
  [jump_if(:none_of([condition]), :past(id)), yes_no(id)]
}

test "a brand's answers may depend on each other through one that isn't tested again" {
  items = for_each_brand(n => [yes_no("knows{n}")])
    + for_each_brand(n => ask_if(yes("knows{n}"), "tried{n}"))
    + for_each_brand(n => ask_if(yes("tried{n}"), "buys{n}"))
    + for_each_brand(n => ask_if(yes("knows{n}"), "saw_ad{n}"))
    + for_each_brand(n => ask_if(yes("buys{n}"), "often{n}"))

  report = check_blank(items)
  expect report.places(:wrongly_missing).size == brands
  expect report.places(:uncertain).size == 4 * brands
}

fn two_blocks() -> List<Item> {
  for_each_brand(n => [yes_no("owns{n}")]) + for_each_brand(n => [yes_no("dislikes{n}")])
}

fn regrets(brand: Int) -> Condition { :all_of([yes("owns{brand}"), yes("dislikes{brand}")]) }

test "one condition may ask whether any brand has two answers" {
  items = two_blocks() + ask_if(:any_of(List.filled_by(brands, n => regrets(n))), "complain")
  expect check_blank(items).status("complain") == :uncertain
}

test "an `until` section may have an exit for each brand" {
  inner = for_each_brand(n => [jump_if(regrets(n), :end)]) + [yes_no("last")]
  report =
    check_blank(two_blocks() + [repeated("visits", :until(yes("last")), inner), text("signed")])
  expect report.status("signed") == :uncertain and report.forks.size == brands + 1
}
