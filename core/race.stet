// Finds where the possible routes go, by whichever of two ways finishes first. Both are exact, and
// each takes exponential time on some forms that the other finds easy.
//
// Scenarios deal with each condition by itself, so unrelated topics never multiply each other's
// cost. But they forget nothing, so a long run of crossing jumps on blank answers defeats them.
// Histories forget an answer after its last test, but have to hold all the waiting ones together.
import ./findings { Findings }
import ./histories/tracer { follow_histories }
import ./last_uses { find_last_uses }
import ./scenarios/explorer { follow_scenarios }
import ./steps { Step, are_nested }
import ./variables { Variables, choose_orders, in_printed_order }

// A few milliseconds of work.
const first_allowance = 20_000

// A jump has to go to a later step, or to `steps.size`, which is the end.
pub fn follow_routes(steps: [Step]) -> Findings {
  require every at, step in steps {
    if step is :jump(jump) { at < jump.to <= steps.size }
  }

  proved require are_nested(steps)
  claim result.describe(steps)

  var allowance = first_allowance + steps.size, orders = List<Variables>()

  // allow(may-not-terminate): the allowance grows until it's enough for one of them.
  loop {
    if follow_scenarios(steps, in_printed_order(steps), allowance) is some(found) { return found }

    // Most checks have ended by now, in less time than it takes to choose these.
    if orders.is_empty() { orders = choose_orders(steps, find_last_uses(steps)) }
    for variables in orders {
      if follow_scenarios(steps, variables, allowance) is some(found) { return found }
    }

    // Histories get only one try, so it's a longer one.
    if follow_histories(steps, orders[0], allowance * 8) is some(found) { return found }
    allowance *= 4
  }
}
