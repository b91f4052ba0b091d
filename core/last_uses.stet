// Finds how long each answer is needed, which is until the last jump that tests it.
import ./steps { Step, Test }

// Returns the position of the last jump that tests each step, or -1 if none does.
pub fn find_last_uses(steps: [Step]) -> List<Int> {
  claim result.size == steps.size and covers_tests(result, steps)

  var found = List.filled(steps.size, -1)
  for at, step in steps {
    if step is :jump(jump) {
      for tested in jump.when.tested_steps() { found[tested] = at }
    }
  }

  found
}

pub spec fn covers_tests(last_uses: [Int], steps: [Step]) -> Bool {
  every at, step in steps {
    if step is :jump(jump) { can_test(last_uses, jump.when, at) }
  }
}

// Every answer that a test reads is still needed at step `now`.
pub spec fn can_test(last_uses: [Int], test: Test, now: Int) -> Bool {
  every step: Size {
    if test.mentions(step) { is_needed(last_uses, step, now) }
  }
}

pub spec fn is_needed(last_uses: [Int], index: Int, now: Int) -> Bool {
  0 <= index < last_uses.size and last_uses[index] >= now
}
