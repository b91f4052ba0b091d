// Decides where each step's answer goes in the diagram. Any order gives the same routes, but in a
// bad one the diagram grows exponentially.
//
// A diagram is small if answers that depend on each other are close together. The form's own order
// usually does that, but not in a grid, which asks "Do you know it?" of twenty brands, and only
// then "Have you tried it?" of those that are known. So each question is put beside the one that
// gates it.
import ./steps { Step }

// Each step has a variable of its own.
pub data Variables { of_step: List<Size>, steps: List<Size> }
  where every step, variable in of_step { variable < steps.size and steps[variable] == step }

// Numbers the steps depth first, as a forest in which a step's parent is its gate.
pub fn choose_variables(steps: [Step], last_uses: [Int]) -> Variables {
  claim result.of_step.size == steps.size

  parents = gates(steps, last_uses)
  var tree_sizes = List<Size>.filled(steps.size, 1)
  for at, parent in reverse parents {
    if parent is some(gate) { tree_sizes[gate] += tree_sizes[at] }
  }

  var of_step = List<Size>(), by_variable = List<Size>.filled(steps.size, 0)
  var next_root: Size = 0, next_children = List<Size>()
  for at, parent in parents {
    edit next = if parent is some(gate) { next_children[gate] } else { next_root }
    variable = next
    next += tree_sizes[at]
    next_children.push(variable + 1)
    of_step.push(variable)
    by_variable[variable] = at
  }

  Variables { of_step, steps: by_variable }
}

// A question that can gate the steps before `until`.
type Gate { step: Size, until: Int }

// A step's gate is the latest question that's tested by a jump over it, and again after it.
fn gates(steps: [Step], last_uses: [Int]) -> List<Size?> {
  var found = List<Size?>(), open = Heap<Gate>()
  for at, step in steps {
    while open.peek() is some(gate) and gate.until <= at { open.pop(is_later) }
    found.push(open.peek()?.step)

    :jump(jump) = step else continue
    for tested in jump.when.tested_steps() {
      open.push(Gate { step: tested, until: min(jump.to, last_uses[tested]) }, is_later)
    }
  }

  found
}

fn is_later(a: Gate, b: Gate) -> Bool { a.step > b.step }
