// Finds where the possible routes go. There are two ways, in scenarios/ and histories/. Both are
// exact, and each takes exponential time on some forms that the other finds easy. They know nothing
// of each other, so that the tests can check each against the other.
//
// Scenarios deal with each condition by itself, so unrelated topics never multiply each other's
// cost. But they forget nothing, so a long run of crossing jumps on blank answers defeats them.
// Histories forget an answer after its last test, but have to hold all the waiting ones together.
//
// So they take turns, one at a time, until one finishes. A turn that takes too much work is given
// up, and nothing is kept from it: in the next round, that way starts again and may do more.
// work.stet says what a unit of work is. The numbers below change only what a check costs, and
// never what it finds.
import ./findings { Findings }
import ./histories/tracer { follow_histories }
import ./last_uses { find_last_uses }
import ./scenarios/explorer { follow_scenarios }
import ./steps { Step, are_nested }
import ./variables { Variables, choose_orders, in_printed_order }

// The scenarios' credit in the first round, besides one unit for each step. It lasts a few
// milliseconds. With less, more ordinary forms would pay for other orders and for the histories.
// With more, each form that needs those would wait longer for them.
const first_credit = 20_000

// The histories' work limit, as a multiple of the scenarios' credit. It's more than 1 because the
// scenarios have up to three turns in a round, and earn more credit in each. With less, a form that
// only the histories can do would pay for more rounds. With more, the histories would waste more
// time and memory on a form that the scenarios finish in the next round.
const histories_share = 8

// How many times as much work each round may do as the one before. It has to be more than 1, or a
// hard form would never be finished. With less, more work would be done over again. With more, the
// way that's going to lose could waste more in the last round.
const round_growth = 4

// A jump has to go to a later step, or to `steps.size`, which is the end.
pub fn follow_routes(steps: [Step]) -> Findings {
  require every at, step in steps {
    if step is :jump(jump) { at < jump.to <= steps.size }
  }

  proved require are_nested(steps)
  claim result.describe(steps)

  var credit = first_credit + steps.size, orders = List<Variables>()

  // allow(may-not-terminate): the rounds grow until one of the ways has enough to finish.
  loop {
    if follow_scenarios(steps, in_printed_order(steps), credit) is some(found) { return found }

    // Most checks have ended by now, in less time than it takes to choose these.
    if orders.is_empty() { orders = choose_orders(steps, find_last_uses(steps)) }
    for variables in orders {
      if follow_scenarios(steps, variables, credit) is some(found) { return found }
    }

    work_limit = credit * histories_share
    if follow_histories(steps, orders[0], work_limit) is some(found) { return found }
    credit *= round_growth
  }
}
