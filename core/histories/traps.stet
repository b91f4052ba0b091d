// Finds the repetitions that a route can never get out of, such as one whose `until` waits for an
// answer that the route always skips.
part of tracer

// The steps of a repetition that may be gone through again, and its `again`, which is at `end`.
data Loop { start: Size, end: Size }

// Returns the first `again` at which a route is trapped. A history that comes to one is trapped if
// no route with the same answers from before the loop has left it.
fn find_trap(steps: [Step], variables: Variables, work_limit: Int) -> Size? {
  proved require goes_forward(steps) and are_nested(steps) and variables.of_step.size == steps.size
  claim if succeeds {
    if result is some(at) { steps.get(at) is some(:again(_)) }
  }

  claim if succeeds {
    if result is none { has_no_traps(steps) }
  }

  if not steps.any(step => step is :again(_)) { return none }

  loops = find_loops(steps)
  var tracer = Tracer(steps, find_last_uses_in_loops(steps, loops), variables, work_limit)
  var escapes = List.filled(steps.size, no_histories)
  for at, step in steps {
    invariant tracer.plan.steps == steps and tracer.has_traced(at) and tracer.has_escapes(escapes)
    invariant every end in 0..at { traps_no_route(steps, end) }

    if step is :again(start) {
      if not tracer.can_all_escape(escapes[at], start, at) { return at }
    }

    var around = loops[at]
    while step is :jump(jump) and around is some(left) and left.end < jump.to {
      invariant tracer.plan.steps == steps and tracer.has_traced(at) and tracer.has_escapes(escapes)
      invariant if around is some(next) { next.is_around(steps, at) }

      escapes[left.end] = tracer.with_jumpers(escapes[left.end], at, step, now: left.end)
      around = loops[left.end]
    }

    _ = tracer.advance(at, step)
  }

  none
}

// Returns the innermost loop around each step. An `again` is outside its own loop.
fn find_loops(steps: [Step]) -> List<Loop?> {
  claim result.size == steps.size and every at, inner in result { is_innermost(inner, steps, at) }

  var found = List<Loop?>.filled(steps.size, none), open = List<Loop>()
  for at, step in reverse steps {
    invariant are_open(open, steps, at)

    while open.last() is some(inner) and inner.start > at { _ = open.pop() }

    found[at] = open.last()
    if step is :again(start) { open.push(Loop { start, end: at }) }
  }

  found
}

// An answer from before a loop is needed until the loop's end, if the loop tests it.
fn find_last_uses_in_loops(steps: [Step], loops: [Loop?]) -> List<Int> {
  proved require are_nested(steps) and loops.size == steps.size
  proved require every at, inner in loops { is_innermost(inner, steps, at) }
  claim result.size == steps.size and covers_tests(result, steps)
  claim memory.outlasts_loops(result, steps)

  var found = find_last_uses(steps)
  for at, step in steps {
    invariant every done in 0..at {
      every tested: Size {
        if steps[done] is :jump(jump) and jump.when.mentions(tested) {
          is_kept(found, steps, tested, done)
        }
      }
    }

    :jump(jump) = step else continue
    spec before = found
    all_tested = jump.when.tested_steps()
    for index, tested in all_tested {
      invariant is_raised(found, before)
      invariant every done in all_tested[..index] { is_kept(found, steps, done, at) }

      spec earlier = found
      var around = loops[at]
      while around is some(entered) and tested < entered.start {
        invariant is_raised(found, earlier)
        invariant if around is some(next) { next.is_around(steps, at) }
        invariant every end, other in steps {
          if other is :again(start) and tested < start <= at < end {
            is_needed(found, tested, end) or (around is some(next) and next.end <= end)
          }
        }

        found[tested] = max(found[tested], entered.end)
        around = loops[entered.end]
      }
    }
  }

  found
}

// Adds to a set the histories that take the jump at `at`, as they'd be at step `now`.
fn Tracer.with_jumpers(edit self, set: Id, at: Size, step: Step, now: Size) -> Id {
  proved require @plan.steps.get(at) == some(step) and @has_traced(at)
  proved require step is :jump(jump) and at < now < jump.to and @is_set(set)
  claim if succeeds { @has_traced(at) and @is_set(result) }
  claim if succeeds {
    every start in 0..=at {
      if @plan.are_escapes((old self).shape(set), start, now) {
        @plan.are_escapes(@shape(result), start, now)
      }
    }
  }

  (_, jumping) = @depart(at, step)
  needed = @diagram.forget(jumping, now)
  proof {
    if step is :jump(jump) {
      memory.forgets(@plan, @shape(needed), @shape(jumping), at, jump.to, now)
    }
  }

  @diagram.union(set, needed)
}

// Whether each history at a loop's end began it as one of the escapes did.
fn Tracer.can_all_escape(edit self, escapes: Id, start: Size, end: Size) -> Bool {
  proved require @plan.steps.get(end) is some(:again(back)) and back == start
  proved require @has_traced(end) and memory.outlasts_loops(@plan.last_uses, @plan.steps)
  proved require @is_set(escapes) and @plan.are_escapes(@shape(escapes), start, end)
  claim @arrivals == old @arrivals and @has_traced(end)
  claim if result { traps_no_route(@plan.steps, end) }

  // The loop's own answers are forgotten by its end, unless a later step tests them.
  arrived = @arrivals[end]
  if @includes(escapes, arrived) {
    proof memory.all_escape(@plan, @shape(arrived), start, end)
    return true
  }

  escaped = @diagram.rewind(escapes, @variables.steps, start)
  entered = @diagram.rewind(arrived, @variables.steps, start)
  if not @includes(escaped, entered) { return false }

  proof memory.all_escape_rewound(
    @plan,
    @shape(arrived),
    @shape(escapes),
    @variables.steps,
    start,
    end,
  )
  true
}

// This relies on equal sets having the same id.
fn Tracer.includes(edit self, set: Id, subset: Id) -> Bool {
  claim @arrivals == old @arrivals
  claim if result {
    every history: History {
      if @shape(subset).has(history) { @shape(set).has(history) }
    }
  }

  @diagram.union(set, subset) == set
}
