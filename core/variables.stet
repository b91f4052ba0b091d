// Puts the steps' answers in order, for both ways of following the routes. The scenarios' chart and
// the histories' diagram each store sets of answers as a graph, with a variable for each step. Any
// order of the variables gives the same routes, but in a bad one the graph grows exponentially.
//
// Either graph is small if answers that depend on each other are close together. The form's own
// order doesn't do that in a grid, which asks "Do you know it?" of twenty brands, and only then
// "Have you tried it?" of those that are known. So the steps are grouped by what they're tied to.
import ./steps { Step, Test }

// Each step has a variable of its own.
pub data Variables { of_step: List<Size>, steps: List<Size> }
  where every step, variable in of_step { variable < steps.size and steps[variable] == step }

// Returns the orders that are worth trying, likeliest first. If there are rosters, the first keeps
// each row together, and the second goes by the ties alone, which may keep each topic together.
pub fn choose_orders(steps: [Step], last_uses: [Int]) -> List<Variables> {
  claim result.size > 0 and every order in result { order.of_step.size == steps.size }

  by_ties = find_ties(steps, last_uses).grouped().filter(node => node < steps.size)
  has_rows = steps.any(step => step is :ask(ask) and not ask.rows.is_empty())
  if not has_rows { return [numbered(by_ties, steps.size)] }

  [numbered(with_rows_gathered(by_ties, steps), steps.size), numbered(by_ties, steps.size)]
}

pub fn in_printed_order(steps: [Step]) -> Variables {
  numbered(List<Size>.filled_by(steps.size, step => step), steps.size)
}

fn numbered(take in_order: List<Size>, step_count: Size) -> Variables {
  var of_step = List<Size>.filled(step_count, 0)
  for variable, step in in_order { of_step[step] = variable }
  Variables { of_step, steps: in_order }
}

// Moves each roster's steps up to its first, row by row, so that a row's answers in the roster and
// in its follow-ups stay together. The ties alone may split the rows, and then each one would
// multiply the size of the chart or the diagram.
fn with_rows_gathered(take in_order: List<Size>, steps: [Step]) -> List<Size> {
  var roster_ranks = Map<Size, Size>(), keys = List<List<Size>>.filled(steps.size, [])
  for rank, step in in_order {
    if steps[step] is :ask(ask) {
      for row in ask.rows {
        keys[step].extend([roster_ranks.get_or_insert(row.roster, rank), row.start])
      }
    }

    keys[step].push(rank)
  }

  in_order.sort_with((a, b) => keys[a] < keys[b])
  in_order
}

// A graph, as the neighbors of each node. The first nodes are the steps, and the others stand for
// landings and for parts of tests.
type Ties { neighbors: List<Set<Size>> }

// A step that's still ahead, and the latest jump to it.
type Landing { node: Size, latest_jump: Size }

// A jump is tied to what it tests and to its landing, and a step to the jumps that pass over it.
// Those with the nearest landing are enough, since they're tied to the others in turn.
fn find_ties(steps: [Step], last_uses: [Int]) -> Ties {
  var ties = Ties { neighbors: List.filled(steps.size, Set()) }
  var landings = Map<Size, Landing>(), ahead = Heap<Size>()
  for at, step in steps {
    while ahead.peek() is some(passed) and passed <= at { ahead.pop(is_less) }
    nearest = ahead.peek().map(to => landings[to])

    // A question that nothing tests is never in the chart or the diagram.
    if last_uses[at] > at and nearest is some(over) { ties.add(at, over.latest_jump) }

    :jump(jump) = step else continue
    if jump.to == at + 1 { continue }

    // Tying jumps straight to each other would chain together the exits of all the brands.
    if nearest is some(over) { ties.add(at, over.node) }

    if not landings.has(jump.to) { ahead.push(jump.to, is_less) }
    node = landings.get(jump.to)?.node else ties.new_node()
    landings[jump.to] = Landing { node, latest_jump: at }
    ties.add(at, node)
    ties.add_test(at, jump.when)
  }

  ties
}

fn Ties.new_node(edit self) -> Size {
  @neighbors.push(Set())
  @neighbors.size - 1
}

fn Ties.add(edit self, a: Size, b: Size) {
  if a == b { return }
  @neighbors[a].add(b)
  @neighbors[b].add(a)
}

// Each list of parts has a node, which keeps the pairs apart in "any brand is owned and disliked".
fn Ties.add_test(edit self, node: Size, test: Test) {
  match test {
    :answer_in(step, _) | :answered(step) => @add(node, step)
    :opposite(inner) => @add_test(node, inner)
    :all(parts) | :at_least(_, parts) => {
      joint = @new_node()
      @add(node, joint)
      for part in parts { @add_test(joint, part) }
    }
  }
}

// Returns all the nodes, with each group's together. The node with the fewest ties is always merged
// next, so each brand becomes one group before it's joined to anything that all the brands share.
fn Ties.grouped(take self) -> List<Size> {
  var groups = List<List<Size>>.filled_by(@neighbors.size, node => [node])
  var queue = Heap<(Size, Size)>()
  for node, others in @neighbors {
    if not others.is_empty() { queue.push((others.size, node), is_less) }
  }

  while queue.pop(is_less) is some((tie_count, node)) {
    // A node is queued again whenever its ties change, so this entry may be out of date.
    if tie_count == 0 or tie_count != @neighbors[node].size { continue }

    others = replace(edit @neighbors[node], Set()).into_list()
    host = others.min_by(other => @neighbors[other].size) else panic("it has ties")
    for other in others {
      @neighbors[other].swap_remove(node)
      @add(host, other)
    }

    for other in others { queue.push((@neighbors[other].size, other), is_less) }

    // Only the smaller group is copied.
    var guests = replace(edit groups[node], [])
    if guests.size > groups[host].size { swap(edit guests, edit groups[host]) }
    groups[host].append(guests)
  }

  groups.flat_map(group => group)
}

fn is_less<T: Ordered>(a: T, b: T) -> Bool { a < b }
