// Which follow-ups and tallies are refused when the form is described.
import skiplogic { Condition, Form, Item, jump_if, number, repeated, section, text }
import ./support/helpers { form_error, only_if }
import ./support/household { children, has_earners, household_items, people, work }

// The household form, with one more item at a position.
fn household_with(at: Size, take item: Item) -> List<Item> {
  var items = household_items()
  items.insert(at, item)
  items
}

test "a tally or a follow-up of anything but a roster that has ended is refused" {
  var inside = household_items()
  inside[1] = people(:counted_by("size"), [jump_if(children(1), :end)])
  expect Form(inside) fails :not_an_earlier_roster("people")
  expect Form(
    household_with(5, jump_if(:at_least_rows("work", 1, :all_of([])), :end))
  ) fails :not_an_earlier_roster("work")
  expect Form(
    household_with(5, repeated("more", :for_each("work"), []))
  ) fails :not_an_earlier_roster("work")
  expect Form(
    household_with(5, repeated("more", :for_each("size"), []))
  ) fails :not_an_earlier_roster("size")
}

test "a tally of fewer than one row is refused" {
  tally = Condition.at_least_rows("people", each(0, -1, Int.min_value()), :at_most("age", 17))
  expect Form(household_with(2, jump_if(tally, :end))) fails :tally_below_one("people")
}

test "a tally can't test a follow-up that hasn't ended" {
  stop = jump_if(has_earners(), :end)
  var inside = household_items()
  inside[4] = work(extra: [stop])
  expect Form(inside) fails :in_an_unfinished_follow_up("employed")
  expect Form(household_with(4, stop)) fails :in_an_unfinished_follow_up("employed")
}

test "a row's question can't be tested outside a tally or a follow-up" {
  expect Form(
    household_with(3, jump_if(:at_most("age", 17), :end))
  ) fails :inside_another_repetition("age")
}

test "a tally can't be in its roster's own condition, or name an inner roster from outside" {
  homes = repeated("homes", :times(2), [people(:at_least(0))])
  expect Form([people(:until(children(1)))]) fails :not_an_earlier_roster("people")
  expect Form([homes] + only_if(children(1), text("note"))) fails :inside_another_repetition(
    "people"
  )
  expect Form(
    [homes] + only_if(:at_least_rows("homes", 1, :at_most("age", 17)), text("note"))
  ) fails :inside_another_repetition("age")
  expect Form(only_if(children(1), text("note"))) fails :unknown_id("people")
}

test "a follow-up has to name a roster that has ended" {
  roster = people(:times(2))
  (items, id) = each<(List<Item>, Text)>(
    ([number("size", 1, 30)], "size"),
    ([section("intro", [])], "intro"),
    ([roster, work()], "work"),
    ([], "again"),
  )

  expect Form(items + [repeated("again", :for_each(id), [])]) fails :not_an_earlier_roster(named)
    and named == id
  expect Form([work()]) fails :unknown_id("people")
  expect Form([work(), roster]) fails :not_an_earlier_roster("people")
  expect Form([repeated("people", :times(2), [work()])]) fails :not_an_earlier_roster("people")
}

test "a follow-up has to be in the same repeated sections as its roster" {
  roster = people(:times(2))
  homes = repeated("homes", :times(2), [roster])
  _ = Form([section("first", [roster]), section("second", [work()])])
  expect Form([homes, work()]) fails :inside_another_repetition("people")
  expect Form([roster, repeated("days", :times(2), [work()])]) fails :not_beside_its_follow_up(
    "people"
  )
  expect Form([
    homes,
    repeated("visits", :for_each("homes"), [work()]),
  ]) fails :not_beside_its_follow_up("people")
}

test "a follow-up can't test a later follow-up or another roster, or jump into its roster" {
  roster = people(:times(2))
  early = repeated("early", :for_each("people"), [jump_if(:equals("employed", "no"), :end)])
  feeding = repeated("feeding", :for_each("pets"), [jump_if(:at_most("age", 14), :end)])
  expect Form([roster, early, work()]) fails :inside_another_repetition("employed")
  expect Form([roster, repeated("pets", :times(2), []), feeding]) fails :inside_another_repetition(
    "age"
  )
  expect Form([roster, work(if_child: :past("age"))]) fails :inside_another_repetition("age")
  expect Form([
    roster,
    work(if_child: :next_repetition("people")),
  ]) fails :not_an_enclosing_repetition("people")
}

test "a refusal's message names the id at fault" {
  (item, expected) = each(
    (
      repeated("more", :for_each("size"), []),
      "size is used as a roster, but isn't one that has ended",
    ),
    (
      repeated("days", :times(2), [repeated("more", :for_each("people"), [])]),
      "people isn't in the same repeated sections as its follow-up",
    ),
    (jump_if(has_earners(), :end), "a tally names employed before its follow-up has ended"),
    (
      jump_if(:at_least_rows("people", 0, :all_of([])), :end),
      "a tally of people has to ask for at least 1 row",
    ),
  )

  expect form_error(household_with(2, item)) == expected
}
