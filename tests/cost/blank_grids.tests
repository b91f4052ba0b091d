// The cost of forms that ask the same questions about many brands, and that come back blank. Each
// brand multiplies the routes, but it should only add to the work.
import random { Rng }
import skiplogic { Answers, Condition, Item, Target, jump_if, repeated, section, text, yes_no }
import ../support/helpers { check_within, only_if }

// Work that doubles with each brand soon needs more memory than this, and then the check fails.
const megabytes = 64

const brands = 30

fn for_each_brand(items_of: fn(Int) -> List<Item>) -> List<Item> {
  List.filled_by(brands, brand => items_of(brand)).flat_map(items => items)
}

fn yes(id: Str) -> Condition { :equals(id, "yes") }

test "a brand's answers may depend on each other through one that isn't tested again" {
  items = for_each_brand(n => [yes_no("knows{n}")])
    + for_each_brand(n => only_if(yes("knows{n}"), yes_no("tried{n}")))
    + for_each_brand(n => only_if(yes("tried{n}"), yes_no("buys{n}")))
    + for_each_brand(n => only_if(yes("knows{n}"), yes_no("saw_ad{n}")))
    + for_each_brand(n => only_if(yes("buys{n}"), yes_no("often{n}")))

  report = check_within(megabytes, items, Answers())
  expect report.places(:wrongly_missing).size == brands
  expect report.places(:uncertain).size == 4 * brands
}

fn two_blocks() -> List<Item> {
  for_each_brand(n => [yes_no("owns{n}")]) + for_each_brand(n => [yes_no("dislikes{n}")])
}

fn regrets(brand: Int) -> Condition { :all_of([yes("owns{brand}"), yes("dislikes{brand}")]) }

test "one condition may ask whether any brand has two answers" {
  items =
    two_blocks() + only_if(:any_of(List.filled_by(brands, n => regrets(n))), yes_no("complain"))
  expect check_within(megabytes, items, Answers()).status("complain") == :uncertain
}

test "an `until` section may have an exit for each brand" {
  inner = for_each_brand(n => [jump_if(regrets(n), :end)]) + [yes_no("last")]
  items = two_blocks() + [repeated("visits", :until(yes("last")), inner), text("signed")]
  report = check_within(megabytes, items, Answers())
  expect report.status("signed") == :uncertain and report.forks.size == brands + 1
}

// Makes a grid whose blocks are alike for every brand. A seed gives the same blocks for any number
// of brands.
type Designer {
  rng: Rng,
  brands: Size,
  // Questions that are asked for each brand, without its number, and those that are asked once.
  columns: List<Text> = [],
  general: List<Text> = [],
}

fn random_grid(seed: Int, count: Size) -> List<Item> {
  var designer = Designer { rng: random.new(seed), brands: count }, items = List<Item>()
  for block in 0..4 + designer.rng.below(4) { items.append(designer.block("b{block}")) }

  // Some columns are followed up last, so their answers are needed to the end.
  for column in designer.columns {
    if designer.rng.chance(0.5) { continue }
    for n in 0..count {
      items.append(only_if(yes("{column}_{n}"), yes_no("why_{column}_{n}")))
    }
  }

  items + [text("signed")]
}

fn Designer.block(edit self, id: Str) -> List<Item> {
  var items = List<Item>(), inner = List<Item>()
  if @rng.chance(0.4) {
    items.push(yes_no("{id}_general"))
    @general.push("{id}_general")
    if @rng.chance(0.5) { items.push(jump_if(yes("{id}_general"), :past(id))) }
  }

  seed = @rng.next()
  for n in 0..@brands { inner.append(@cell(random.new(seed), id, n)) }
  if not @columns.is_empty() and @rng.chance(0.15) {
    inner.push(yes_no("{id}_last"))
    return items + [repeated(id, :until(yes("{id}_last")), inner)]
  }

  @columns.push(id)
  if @rng.chance(0.2) {
    parts = List.filled_by(@brands, n => {
      var rng = random.new(seed)
      @condition(edit rng, n)
    })

    inner.append(only_if(:any_of(parts), yes_no("{id}_any")))
  }

  items + [section(id, inner)]
}

// One brand's part of a block: a question, the jumps before it, and perhaps some that follow it up.
fn Designer.cell(self, take rng: Rng, block: Str, brand: Int) -> List<Item> {
  id = "{block}_{brand}"
  var items = List<Item>()
  for _ in 0..if @columns.is_empty() { 0 } else { rng.below(3) } {
    target: Target = match rng.below(8) {
      0 => :end
      1 => :past(block)
      else => :past("cell_{id}")
    }

    items.push(jump_if(@condition(edit rng, brand), target))
  }

  items.push(yes_no(id, is_required: rng.chance(0.8)))
  for detail in 0..if rng.chance(0.2) { rng.below(12) } else { 0 } {
    items.append(only_if(yes(id), yes_no("detail{detail}_{id}")))
  }

  [section("cell_{id}", items)]
}

fn Designer.condition(self, edit rng: Rng, brand: Int) -> Condition {
  var parts = List.filled_by(1 + rng.below(2), _ => {
    Condition.equals(
      "{@columns[rng.below(@columns.size)]}_{brand}",
      if rng.chance(0.5) { "yes" } else { "no" },
    )
  })

  if rng.choice(@general) is some(id) and rng.chance(0.4) { parts.push(:equals(id, "no")) }
  match rng.below(3) {
    0 => :all_of(parts)
    1 => :any_of(parts)
    else => :none_of(parts)
  }
}

// Each brand is like the others, so no status but the last brand's depends on how many there are.
test "blank grids of many designs are checked in little memory, and agree with smaller ones" {
  set_time_limit(120s)
  for seed in 0..150 {
    small = check_within(megabytes, random_grid(seed, 4), Answers())
    large = check_within(megabytes, random_grid(seed, 20), Answers())
    for place, status in small.statuses {
      if not place.id.ends_with("_3") { expect large.statuses[place] == status }
    }
  }
}
