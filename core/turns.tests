// A check stops at the first turn that finishes, so on small forms the model only meets one way of
// following the routes. This compares the others with that one.
import ../tests/support/families { Family, asking_sample, sample }
import ./layout { RowLimits, lay_out }
import ./outline { outline }

test "histories and scenarios find the same exits and the same trap, in any order" {
  set_time_limit(120s)
  family = each<Family>(:plain(:short), :plain(:looping), :rosters)
  var trapped = 0
  for seed in 0..1000 {
    (items, sheet) = if seed % 2 == 0 { sample(seed, family) } else { asking_sample(seed, family) }
    steps = lay_out(outline(items), sheet.answers(), RowLimits {}).steps
    orders = choose_orders(steps, find_last_uses(steps))
    expected = follow_histories(steps, orders[0], work_limit: 10_000_000) else panic("too costly")
    if expected.trap is not none { trapped += 1 }
    for variables in orders + [in_printed_order(steps)] {
      expect follow_scenarios(steps, variables, credit: 10_000_000) == expected
    }
  }

  expect trapped > 20
}
