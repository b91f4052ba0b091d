// A household form and its parts, for the tests of follow-ups and tallies.
import skiplogic { Condition, Item, Repeat, Target, jump_if, number, repeated, text, yes_no }
import ./helpers { jump_unless }

pub fn people(repeat: Repeat, extra: [Item] = []) -> Item {
  repeated("people", repeat, [number("age", 0, 120)] + extra)
}

// A follow-up of the people, in which each child takes the jump.
pub fn work(if_child: Target = :next_repetition("work"), extra: [Item] = []) -> Item {
  items = [jump_if(:at_most("age", 14), if_child), yes_no("employed")]
  repeated("work", :for_each("people"), items + extra)
}

pub fn children(least: Int) -> Condition { :at_least_rows("people", least, :at_most("age", 17)) }

pub fn has_earners() -> Condition { :at_least_rows("people", 2, :equals("employed", "yes")) }

pub fn household_items(most: Int = 30) -> List<Item> {
  [
    number("size", 1, most),
    people(:counted_by("size")),
    jump_unless(children(1), :to("work")),
    yes_no("childcare"),
    work(),
    jump_unless(has_earners(), :end),
    text("main_earner"),
  ]
}
