// The cost of forms that keep going back to one roster. Each blank row multiplies the routes, but
// it shouldn't multiply the work.
import random { Rng }
import skiplogic { Answers, Condition, Item, Repeat, Target, jump_if, repeated, text, yes_no }
import ../support/helpers { check_within, jump_unless, only_if, totals, with_column }

// If anyone is ill, each pupil who isn't vaccinated gets advice.
test "a complete form has a tally in a follow-up, before a jump on the row's own answer" {
  (last_is_ill, expected) = each(("no", "ok:800 skipped:400"), ("yes", "ok:800 missing:400"))
  next = Target.next_repetition("contacts")
  items = [
    repeated("pupils", :at_least(1), [yes_no("ill")]),
    repeated("contacts", :for_each("pupils"), [
      yes_no("vaccinated"),
      jump_unless(:at_least_rows("pupils", 1, :equals("ill", "yes")), next),
      jump_if(:equals("vaccinated", "yes"), next),
      text("advice"),
    ]),
  ]

  ill = with_column(Answers(), "pupils", "ill", List<Str>.filled(399, "no") + [last_is_ill])
  answers = with_column(ill, "contacts", "vaccinated", List<Str>.filled(400, "no"))
  report = check_within(256, items, answers)
  expect totals(report) == expected and report.forks == []
}

type Designer { rng: Rng, columns: List<Text> = [] }

fn Designer.condition(edit self) -> Condition {
  parts = List.filled_by(1 + @rng.below(2), _ => {
    Condition.equals(
      @columns[@rng.below(@columns.size)],
      if @rng.chance(0.5) { "yes" } else { "no" },
    )
  })

  if @rng.chance(0.5) { :all_of(parts) } else { :none_of(parts) }
}

// Some questions about one person, each of which may depend on any earlier ones.
fn Designer.row(edit self, section: Str) -> List<Item> {
  var items = List<Item>()
  for _ in 0..1 + @rng.below(3) {
    id = "q{@columns.size}"
    target: Target = match @rng.below(10) {
      0 => :past(section)
      1..=4 => :next_repetition(section)
      else => :past(id)
    }

    if not @columns.is_empty() and @rng.chance(0.7) { items.push(jump_if(@condition(), target)) }
    items.push(yes_no(id))
    @columns.push(id)
  }

  items
}

fn random_census(seed: Int, repeat: Repeat = :until(:equals("more", "no"))) -> List<Item> {
  var designer = Designer { rng: random.new(seed) }
  person = designer.row("people") + [yes_no("more")]
  var items: List<Item> = [repeated("people", repeat, person)]
  for part in 0..5 {
    tally = Condition.at_least_rows("people", 1 + designer.rng.below(2), designer.condition())
    items.append(only_if(tally, yes_no("note{part}")))
    items.push(repeated("part{part}", :for_each("people"), designer.row("part{part}")))
  }

  items + [yes_no("signed")]
}

test "blank censuses of many designs are checked in little memory" {
  set_time_limit(120s)
  for seed in 0..60 {
    report = check_within(128, random_census(seed), Answers())
    expect report.status("signed") == :wrongly_missing
  }
}

// Answers every question, so that there's one route.
fn complete(items: [Item], people: Size, edit rng: Rng) -> Answers {
  var answers = Answers()
  for item in items {
    if item is :question(question) {
      answers.add(question.id, if rng.chance(0.5) { "no" } else { "yes" })
    }

    :repeated(id, _, inner) = item else continue
    for _ in 0..people {
      answers.add_repetition(id, complete(inner, people, edit rng))
    }
  }

  answers
}

// Work that grows with the square of the rows would need far more.
test "complete censuses of many designs need memory only in proportion to their rows" {
  set_time_limit(120s)
  for seed in 0..20 {
    var rng = random.new(seed)
    items = random_census(seed, :at_least(1))
    report = check_within(128, items, complete(items, people: 2000, edit rng))
    expect report.forks == [] and report.status("signed") == :answered
  }
}
