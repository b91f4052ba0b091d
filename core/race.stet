// Finds where the possible routes go.
import ./route { Findings, find_last_uses, follow_histories }
import ./steps { Step, are_nested }
import ./variables { choose_variables }

// A jump has to go to a later step, or to `steps.size`, which is the end.
pub fn follow_routes(steps: [Step]) -> Findings {
  require every at, step in steps {
    if step is :jump(jump) { at < jump.to <= steps.size }
  }

  proved require are_nested(steps)
  claim result.describe(steps)

  variables = choose_variables(steps, find_last_uses(steps))
  follow_histories(steps, variables, Int.max_value()) else panic("it has no limit")
}
