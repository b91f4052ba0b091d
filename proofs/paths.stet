// Why the moves that are possible between steps say which routes visit a step.
import ../core/steps {
  Path, Step, can_move, every_route_visits, goes_forward, is_fork, no_route_skips, no_route_visits,
  only_some_routes_answer,
}

pub proof fn moves_forward(steps: [Step], path: Path) {
  require goes_forward(steps), path.is_possible(steps)
  claim -1 <= path.last() < path.next(steps) <= steps.size
}

pub proof fn nothing_ahead(steps: [Step], path: Path, step: Int) {
  require goes_forward(steps), path.is_possible(steps), step > path.last()
  claim not path.visits(step) and path.answer(step) is none

  if path is :visit(before, _, _) { nothing_ahead(steps, before, step) }
}

// Carries a path on as far as it goes, giving each question its lowest answer.
spec fn completed(steps: [Step], path: Path, left: Int) -> Path {
  decreases left

  at = path.next(steps)
  if left <= 0 or not 0 <= at < steps.size or steps[at] is :again(_) { return path }
  answer: Int? = if steps[at] is :ask(ask) { ask.answers.low } else { none }
  completed(steps, :visit(path, at, answer), left - 1)
}

proof fn completes(steps: [Step], path: Path, left: Int, step: Int) {
  require goes_forward(steps), path.is_possible(steps), left >= steps.size - path.next(steps)
  claim completed(steps, path, left).is_route(steps)
  claim completed(steps, path, left).next(steps) >= path.next(steps)
  claim if step < path.next(steps) {
    completed(steps, path, left).visits(step) == path.visits(step)
      and completed(steps, path, left).answer(step) == path.answer(step)
  }

  decreases left

  at = path.next(steps)
  if at < steps.size and steps[at] is not :again(_) {
    answer: Int? = if steps[at] is :ask(ask) { ask.answers.low } else { none }
    completes(steps, :visit(path, at, answer), left - 1, step)
  }
}

// The beginning of a path, up to its last move from `step` or before.
spec fn up_to(path: Path, step: Int) -> Path {
  if path is :visit(before, at, _) and at > step { up_to(before, step) } else { path }
}

proof fn crosses(steps: [Step], path: Path, step: Int) {
  require goes_forward(steps), path.is_possible(steps), 0 <= step < path.next(steps)
  claim up_to(path, step).is_possible(steps)
  claim 0 <= up_to(path, step).last() <= step < up_to(path, step).next(steps)
  claim path.visits(step) == (up_to(path, step).last() == step)

  if path is :visit(before, at, _) {
    if at > step { crosses(steps, before, step) }
    if at < step { nothing_ahead(steps, path, step) }
  }
}

pub spec fn can_leave(steps: [Step], step: Int) -> Bool {
  any to in step + 1..=steps.size { can_move(steps, step, to) }
}

pub spec fn can_jump_over(steps: [Step], step: Int) -> Bool {
  any from in 0..step {
    any to in step + 1..=steps.size { can_move(steps, from, to) }
  }
}

pub proof fn visited_if_left(steps: [Step], step: Int) {
  require goes_forward(steps), 0 <= step < steps.size
  claim no_route_visits(steps, step) == not can_leave(steps, step)

  prove every path: Path {
    if path.is_route(steps) and path.visits(step) { can_leave(steps, step) }
  } by {
    if step > path.last() { nothing_ahead(steps, path, step) }
    crosses(steps, path, step)
    prove can_move(steps, step, up_to(path, step).next(steps))
  }

  prove every path: Path {
    if path.is_possible(steps) and path.last() == step { not no_route_visits(steps, step) }
  } by {
    completes(steps, path, steps.size, step)
  }
}

pub proof fn missed_if_jumped_over(steps: [Step], step: Int) {
  require goes_forward(steps), 0 <= step < steps.size
  claim no_route_skips(steps, step) == not can_jump_over(steps, step)

  prove every path: Path {
    if path.is_route(steps) and path.next(steps) > step and not path.visits(step) {
      can_jump_over(steps, step)
    }
  } by {
    crosses(steps, path, step)
    prove can_move(steps, up_to(path, step).last(), up_to(path, step).next(steps))
  }

  prove every path: Path {
    if path.is_possible(steps) and path.last() < step < path.next(steps) {
      not no_route_skips(steps, step)
    }
  } by {
    completes(steps, path, steps.size, step)
  }
}

proof fn answered_only_if_asked(steps: [Step], path: Path, step: Int) {
  require path.is_possible(steps)
  claim if path.answer(step) is not none { path.visits(step) }
  claim if path.visits(step) and steps.get(step) is some(:ask(ask)) and not ask.may_be_blank {
    path.answer(step) is not none
  }

  if path is :visit(before, _, _) { answered_only_if_asked(steps, before, step) }
}

// A route that visits a question could have given it any answer that's open to it.
proof fn can_answer(steps: [Step], path: Path, step: Int, answer: Int?) {
  require goes_forward(steps), path.is_possible(steps), path.visits(step)
  require 0 <= step < steps.size, steps[step] is :ask(_), steps[step].allows(answer)
  claim any other: Path {
    other.is_route(steps) and other.next(steps) > step and other.answer(step) == answer
  }

  if path is :visit(before, at, _) {
    if at == step {
      nothing_ahead(steps, before, step)
      completes(steps, :visit(before, at, answer), steps.size, step)
    } else {
      can_answer(steps, before, step, answer)
    }
  }
}

pub proof fn answered_unless_skipped_or_blank(steps: [Step], step: Int) {
  require goes_forward(steps), 0 <= step < steps.size
  claim if steps[step] is :ask(ask) {
    only_some_routes_answer(steps, step)
      == (not no_route_visits(steps, step)
        and (ask.may_be_blank or not no_route_skips(steps, step)))
  }

  prove every path: Path {
    if path.is_route(steps) and not path.visits(step) { path.answer(step) is none }
  } by {
    answered_only_if_asked(steps, path, step)
  }

  if steps[step] is :ask(ask) {
    prove every path: Path {
      if path.is_route(steps) and path.visits(step) {
        (ask.may_be_blank or path.answer(step) is not none)
          and (any other: Path { other.is_route(steps) and other.answer(step) is not none })
          and if ask.may_be_blank { only_some_routes_answer(steps, step) }
      }
    } by {
      can_answer(steps, path, step, ask.answers.low)
      if ask.may_be_blank { can_answer(steps, path, step, none) }
    }
  }
}

// Whatever the answers are, some route is possible.
pub proof fn has_a_route(steps: [Step]) {
  require goes_forward(steps)
  claim any path: Path { path.is_route(steps) }

  completes(steps, :start, steps.size, 0)
}

// An answer that's off the route never steers. It can be changed to any other, or left out, and the
// possible routes stay the same.
pub proof fn stray_answers_never_steer(steps: [Step], changed: [Step], path: Path) {
  require goes_forward(steps), changed.size == steps.size
  require every at, step in steps {
    changed[at] == step
      or (step is :ask(_) and changed[at] is :ask(_) and no_route_visits(steps, at))
  }

  claim path.is_possible(changed) == path.is_possible(steps)
  claim path.is_route(changed) == path.is_route(steps)
  claim path.next(changed) == path.next(steps)

  if path is :visit(before, at, _) {
    stray_answers_never_steer(steps, changed, before)
    if before.is_possible(steps)
        and at == before.next(steps)
        and 0 <= at < steps.size
        and steps[at] is :ask(_) {
      answer: Int? = if steps[at] is :ask(ask) { ask.answers.low } else { none }
      completes(steps, :visit(before, at, answer), steps.size, at)
    }
  }
}

proof fn same_beginnings(steps: [Step], changed: [Step], path: Path, step: Int) {
  require goes_forward(steps), 0 <= step < steps.size, step < changed.size
  require every at in 0..=step { changed[at] == steps[at] }
  require path.is_possible(steps), path.last() <= step
  claim path.is_possible(changed) and path.next(changed) == path.next(steps)

  if path is :visit(before, _, _) { same_beginnings(steps, changed, before, step) }
}

proof fn same_early_moves(steps: [Step], changed: [Step], step: Int) {
  require goes_forward(steps), goes_forward(changed), 0 <= step < steps.size, step < changed.size
  require every at in 0..=step { changed[at] == steps[at] }
  claim if can_leave(steps, step) { can_leave(changed, step) }
  claim if can_jump_over(steps, step) { can_jump_over(changed, step) }

  prove every path: Path {
    if path.is_possible(steps) and path.last() <= step {
      can_move(changed, path.last(), path.next(steps)) and path.next(steps) <= changed.size
    }
  } by {
    same_beginnings(steps, changed, path, step)
  }
}

// Nothing that comes after a question changes whether all the routes ask it, or none, or some. So
// nor does a jump that asks whether it was answered.
pub proof fn later_steps_never_change_a_status(steps: [Step], changed: [Step], step: Int) {
  require goes_forward(steps), goes_forward(changed), 0 <= step < steps.size, step < changed.size
  require every at in 0..=step { changed[at] == steps[at] }
  claim no_route_visits(changed, step) == no_route_visits(steps, step)
  claim every_route_visits(changed, step) == every_route_visits(steps, step)

  same_early_moves(steps, changed, step)
  same_early_moves(changed, steps, step)
  visited_if_left(steps, step)
  missed_if_jumped_over(steps, step)
}

// Where nothing is a fork, no path jumps over a step that another visits.
proof fn keep_together(steps: [Step], a: Path, b: Path) {
  require goes_forward(steps), a.is_possible(steps), b.is_possible(steps)
  require every at in 0..steps.size { not is_fork(steps, at) }
  claim if a.last() == b.last() { a.next(steps) == b.next(steps) }
  claim if a.last() < b.last() { a.next(steps) <= b.last() }
  decreases a.last() + b.last() + 2

  if b is :visit(before, _, _) {
    keep_together(steps, a, before)
    keep_together(steps, before, a)
  }
}

pub proof fn certain_without_forks(steps: [Step], step: Int) {
  require goes_forward(steps), 0 <= step < steps.size
  require every at in 0..steps.size { not is_fork(steps, at) }
  claim every_route_visits(steps, step) or no_route_visits(steps, step)

  visited_if_left(steps, step)
  missed_if_jumped_over(steps, step)
  prove every a: Path {
    every b: Path {
      not (a.is_possible(steps)
        and b.is_possible(steps)
        and a.last() < step < a.next(steps)
        and b.last() == step)
    }
  } by {
    if a.is_possible(steps) and b.is_possible(steps) { keep_together(steps, a, b) }
  }
}
