// Forms that keep going back to one roster, and that come back blank. Each row multiplies the
// routes, but it shouldn't multiply the work.
import random { Rng }
import skiplogic { Answers, Condition, Form, Item, Target, jump_if, repeated, yes_no }
import tasks
import ./helpers { jump_unless }

type Designer { rng: Rng, columns: List<Text> = [] }

fn Designer.condition(edit self) -> Condition {
  parts = List.filled_by(1 + @rng.below(2), _ => {
    Condition.equals(
      @columns[@rng.below(@columns.size)],
      if @rng.chance(0.5) { "yes" } else { "no" },
    )
  })

  if @rng.chance(0.5) { :all_of(parts) } else { :none_of(parts) }
}

// Some questions about one person, each of which may depend on any earlier ones.
fn Designer.row(edit self, section: Str) -> List<Item> {
  var items = List<Item>()
  for _ in 0..1 + @rng.below(3) {
    id = "q{@columns.size}"
    target: Target = match @rng.below(10) {
      0 => :past(section)
      1..=4 => :next_repetition(section)
      else => :past(id)
    }

    if not @columns.is_empty() and @rng.chance(0.7) { items.push(jump_if(@condition(), target)) }
    items.push(yes_no(id))
    @columns.push(id)
  }

  items
}

fn random_census(seed: Int) -> List<Item> {
  var designer = Designer { rng: random.new(seed) }
  person = designer.row("people") + [yes_no("more")]
  var items: List<Item> = [repeated("people", :until(:equals("more", "no")), person)]
  for part in 0..5 {
    tally = Condition.at_least_rows("people", 1 + designer.rng.below(2), designer.condition())
    items.extend([
      jump_unless(tally, :past("note{part}")),
      yes_no("note{part}"),
      repeated("part{part}", :for_each("people"), designer.row("part{part}")),
    ])
  }

  items + [yes_no("signed")]
}

test "blank censuses of many designs are checked in little memory" {
  set_time_limit(120s)
  for seed in 0..60 {
    form = Form(random_census(seed))
    report = tasks.isolated(limits: tasks.Limits { memory: 128 << 20 }, () => form.check(Answers()))
    expect report.status("signed") == :wrongly_missing
  }
}
