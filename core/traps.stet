// Finds the repetitions that a route can never get out of, such as one whose `until` waits for an
// answer that the route always skips.
part of route

// The steps of a repetition that may be gone through again, and its `again`, which is at `end`.
data Loop { start: Size, end: Size }

// Returns the first `again` at which a route is trapped. A history that comes to one is trapped if
// no route with the same history has left the loop. That compares only answers from before the
// loop, since the others are forgotten by then.
pub fn find_trap(steps: [Step]) -> Size? {
  require every at, step in steps {
    if step is :jump(jump) { at < jump.to <= steps.size }
  }

  claim if result is some(at) { steps.get(at) is some(:again(_)) }

  if not steps.any(step => step is :again(_)) { return none }

  loops = find_loops(steps)
  var tracer = Tracer(steps, find_last_uses_in_loops(steps, loops))
  var escapes = List.filled(steps.size, no_histories)
  for at, step in steps {
    if step is :again(_) and not tracer.all_arrivals_are_in(escapes[at], at) { return at }

    var around = loops[at]
    while step is :jump(jump) and around is some(left) and left.end < jump.to {
      escapes[left.end] = tracer.with_jumpers(escapes[left.end], at, step, now: left.end)
      around = loops[left.end]
    }

    _ = tracer.advance(at, step)
  }

  none
}

// Returns the innermost loop around each step. An `again` is outside its own loop.
fn find_loops(steps: [Step]) -> List<Loop?> {
  var found = List<Loop?>.filled(steps.size, none), open = List<Loop>()
  for at, step in reverse steps {
    while open.last() is some(inner) and inner.start > at { _ = open.pop() }
    found[at] = open.last()
    if step is :again(start) { open.push(Loop { start, end: at }) }
  }

  found
}

// An answer from before a loop is needed until the loop's end, if the loop tests it.
fn find_last_uses_in_loops(steps: [Step], loops: [Loop?]) -> List<Int> {
  claim result.size == steps.size and covers_tests(result, steps)

  var found = find_last_uses(steps)
  for at, step in steps {
    :jump(jump) = step else continue
    for tested in jump.when.tested_steps() {
      var around = loops[at]
      while around is some(entered) and tested < entered.start {
        found[tested] = max(found[tested], entered.end)
        around = loops[entered.end]
      }
    }
  }

  found
}

// Adds to a set the histories that take the jump at `at`, as they'd be at step `now`.
fn Tracer.with_jumpers(edit self, set: Id, at: Size, step: Step, now: Size) -> Id {
  proved require @plan.steps.get(at) == some(step) and @has_traced(at)
  claim @has_traced(at)

  (_, jumping) = @depart(at, step)
  needed = @diagram.forget(jumping, now)
  @diagram.union(set, needed)
}

// This relies on equal sets having the same id.
fn Tracer.all_arrivals_are_in(edit self, set: Id, at: Size) -> Bool {
  claim if (old self).has_traced(at) { @has_traced(at) }

  @diagram.union(set, @arrivals[at]) == set
}
