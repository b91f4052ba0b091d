// Why the sets that a Tracer keeps are exactly the histories of the possible paths.
import ../../core/last_uses { can_test, is_needed }
import ../../core/steps {
  Path, Step, Test, any_answer, can_move, goes_forward, is_tested_in, traps_no_route,
}
import ../paths { moves_forward, nothing_ahead }
import ./histories { History }
import ./shapes { Shape, is_extension, is_forgetting, is_union, reversed_times }

// What a Tracer works out before it starts.
pub spec data Plan {
  steps: List<Step>,
  last_uses: List<Int>,
  variables: List<Int>,
  variable_uses: List<Int>,
}

pub spec fn Plan.variable(self, step: Int) -> Int { @variables.get(step) else 0 }

pub spec fn Plan.is_sound(self) -> Bool {
  goes_forward(@steps)
    and @last_uses.size == @steps.size
    and @variables.size == @steps.size
    and (every step, variable in @variables {
      0 <= variable < @variable_uses.size and @variable_uses[variable] == @last_uses[step]
    })
    and (every a, first in @variables {
      every b, second in @variables { a == b or first != second }
    })
    and every at, step in @steps {
      if step is :jump(jump) { can_test(@last_uses, jump.when, at) }
    }
}

// The answers on a path that are needed from step `now` on.
pub spec fn Plan.history(self, path: Path, now: Int) -> History {
  :visit(before, at, answer) = path else return :empty
  earlier = @history(before, now)
  if answer is some(code) and is_needed(@last_uses, at, now) {
    earlier.adding(@variable(at), code)
  } else {
    earlier
  }
}

proof fn history_is_sorted(plan: Plan, path: Path, now: Int) {
  require plan.is_sound()
  claim plan.history(path, now).is_sorted()

  if path is :visit(before, at, answer) {
    history_is_sorted(plan, before, now)
    histories.adding_keeps_order(plan.history(before, now), plan.variable(at), answer else 0)
  }
}

proof fn history_has_answer(plan: Plan, path: Path, now: Int, step: Int) {
  require plan.is_sound(), is_needed(plan.last_uses, step, now)
  claim plan.history(path, now).answer(plan.variable(step)) == path.answer(step)

  if path is :visit(before, at, answer) {
    history_has_answer(plan, before, now, step)
    histories.answer_after_adding(
      plan.history(before, now),
      plan.variable(at),
      answer else 0,
      plan.variable(step),
    )
  }
}

proof fn history_shrinks(plan: Plan, path: Path, now: Int, later: Int) {
  require plan.is_sound(), now <= later
  claim plan.history(path, now).needed(plan.variable_uses, later) == plan.history(path, later)

  if path is :visit(before, at, answer) {
    history_shrinks(plan, before, now, later)
    history_is_sorted(plan, before, now)
    histories.needed_after_adding(
      plan.history(before, now),
      plan.variable(at),
      answer else 0,
      plan.variable_uses,
      later,
    )
  }
}

pub spec fn passes(history: History, test: Test, variables: [Int]) -> Bool {
  match test {
    :answer_in(step, span) => history.has_answer_in(variables.get(step) else 0, span)
    :answered(step) => history.has_answer_in(variables.get(step) else 0, any_answer)
    :opposite(inner) => not passes(history, inner, variables)
    :all(parts) => every part in parts { passes(history, part, variables) }
    :at_least(least, parts) => parts.count(part => passes(history, part, variables)) >= least
  }
}

pub spec fn passed(history: History, parts: [Test], variables: [Int]) -> Int {
  parts.count(part => passes(history, part, variables))
}

// Whether two sets are the histories of a third that pass a test, and those that don't.
pub spec fn is_division(
  passing: Shape,
  failing: Shape,
  set: Shape,
  test: Test,
  variables: [Int],
) -> Bool {
  every history: History {
    passing.has(history) == (set.has(history) and passes(history, test, variables))
      and failing.has(history) == (set.has(history) and not passes(history, test, variables))
  }
}

proof fn history_decides(plan: Plan, path: Path, now: Int, test: Test) {
  require plan.is_sound(), can_test(plan.last_uses, test, now)
  claim passes(plan.history(path, now), test, plan.variables) == path.passes(test)

  if test is :answer_in(step, _) | :answered(step) { history_has_answer(plan, path, now, step) }

  if test is :opposite(inner) { history_decides(plan, path, now, inner) }

  if test is :all(parts) | :at_least(_, parts) {
    prove every part in parts {
      passes(plan.history(path, now), part, plan.variables) == path.passes(part)
    } by {
      history_decides(plan, path, now, part)
    }
  }
}

// The possible paths that go to step `to` from a step in `first..=last`. The start is step -1.
pub spec data Traffic { first: Int, last: Int, to: Int }

pub spec fn Plan.carries(self, traffic: Traffic, path: Path) -> Bool {
  path.is_possible(@steps)
    and traffic.first <= path.last() <= traffic.last
    and path.next(@steps) == traffic.to
}

spec fn Plan.is_history_of(self, history: History, traffic: Traffic, now: Int) -> Bool {
  any path: Path { @carries(traffic, path) and @history(path, now) == history }
}

// Whether a set has the histories of some traffic as of step `now`, and no others.
pub spec fn Plan.collects(self, set: Shape, traffic: Traffic, now: Int) -> Bool {
  (every path: Path {
    if @carries(traffic, path) { set.has(@history(path, now)) }
  })
    and every history: History {
      if set.has(history) { @is_history_of(history, traffic, now) }
    }
}

// What has arrived at a step from those before `done`.
pub spec fn Plan.has_arrived(self, set: Shape, done: Int, to: Int) -> Bool {
  @collects(set, Traffic { first: -1, last: done - 1, to }, to)
}

pub spec fn Plan.has_left(self, set: Shape, from: Int, to: Int, now: Int) -> Bool {
  @collects(set, Traffic { first: from, last: from, to }, now)
}

pub proof fn starts(plan: Plan, to: Int) {
  claim plan.has_arrived(if to == 0 { :just_empty } else { :nothing }, 0, to)

  prove if to == 0 { plan.carries(Traffic { first: -1, last: -1, to }, :start) }
}

pub proof fn moves_if_left(plan: Plan, set: Shape, from: Int, to: Int, now: Int) {
  require set.is_tidy(), plan.has_left(set, from, to, now)
  claim can_move(plan.steps, from, to) == (set is not :nothing)

  prove if set is not :nothing { set.has(set.example()) }
}

pub proof fn forgets(plan: Plan, shorter: Shape, set: Shape, from: Int, to: Int, now: Int) {
  require plan.is_sound(), set.is_tidy(), from <= now, plan.has_left(set, from, to, from)
  require is_forgetting(shorter, set, plan.variable_uses, now)
  claim plan.has_left(shorter, from, to, now)

  traffic = Traffic { first: from, last: from, to }
  prove every path: Path {
    plan.history(path, from).needed(plan.variable_uses, now) == plan.history(path, now)
  } by {
    history_shrinks(plan, path, from, now)
  }

  prove every path: Path {
    if plan.carries(traffic, path) { shorter.has(plan.history(path, now)) }
  } by {
    shapes.needed_part_is_had(set, plan.history(path, from), plan.variable_uses, now)
  }

  prove every history: History {
    if shorter.has(history) { plan.is_history_of(history, traffic, now) }
  } by {
    prove plan.is_history_of(set.whole(history, plan.variable_uses, now), traffic, from)
  }
}

pub spec fn Plan.leads(self, from: Int, to: Int) -> Bool {
  to == from + 1 or (@steps.get(from) is some(:jump(jump)) and jump.to == to)
}

pub proof fn none_arrive(plan: Plan, arrived: Shape, from: Int, to: Int) {
  require from >= 0, plan.has_arrived(arrived, from, to), not plan.leads(from, to)
  claim plan.has_arrived(arrived, from + 1, to)
}

// `taken` has the histories that pass a jump's test, or those that don't, or both.
pub proof fn leaves_jump(plan: Plan, taken: Shape, arrived: Shape, at: Int, to: Int) {
  require plan.is_sound(), 0 <= at < plan.steps.size, plan.has_arrived(arrived, at, at)
  require plan.steps[at] is :jump(jump) and every history: History {
    taken.has(history)
      == (arrived.has(history)
        and to == if passes(history, jump.when, plan.variables) { jump.to } else { at + 1 })
  }

  claim plan.has_left(taken, at, to, at)

  incoming = Traffic { first: -1, last: at - 1, to: at }
  outgoing = Traffic { first: at, last: at, to }
  if plan.steps[at] is :jump(jump) {
    prove every path: Path {
      if plan.carries(outgoing, path) { taken.has(plan.history(path, at)) }
    } by {
      if path is :visit(before, _, _) { history_decides(plan, before, at, jump.when) }
    }

    prove every path: Path {
      if plan.carries(incoming, path) and taken.has(plan.history(path, at)) {
        plan.is_history_of(plan.history(path, at), outgoing, at)
      }
    } by {
      prove plan.carries(outgoing, :visit(path, at, none))
    }
  }
}

pub proof fn leaves_untested_question(plan: Plan, arrived: Shape, at: Int) {
  require plan.is_sound(), 0 <= at < plan.steps.size, plan.has_arrived(arrived, at, at)
  require plan.steps[at] is :ask(_), plan.last_uses[at] < at
  claim plan.has_left(arrived, at, at + 1, at)

  incoming = Traffic { first: -1, last: at - 1, to: at }
  outgoing = Traffic { first: at, last: at, to: at + 1 }
  prove every path: Path {
    if plan.carries(outgoing, path) { arrived.has(plan.history(path, at)) }
  } by {
    if path is :visit(before, _, _) {
      moves_forward(plan.steps, before)
      prove plan.carries(incoming, before)
    }
  }

  if plan.steps[at] is :ask(ask) {
    prove every path: Path {
      if plan.carries(incoming, path) { plan.is_history_of(plan.history(path, at), outgoing, at) }
    } by {
      longer = Path.visit(path, at, ask.answers.low)
      prove plan.carries(outgoing, longer) and plan.history(longer, at) == plan.history(path, at)
    }
  }
}

pub proof fn leaves_question(plan: Plan, leaving: Shape, answered: Shape, arrived: Shape, at: Int) {
  require plan.is_sound(), 0 <= at < plan.steps.size, plan.has_arrived(arrived, at, at)
  require plan.last_uses[at] >= at
  require plan.steps[at] is :ask(ask)
    and is_extension(answered, arrived, plan.variable(at), ask.answers)
    and if ask.may_be_blank { is_union(leaving, answered, arrived) } else { leaving == answered }
  claim plan.has_left(leaving, at, at + 1, at)

  incoming = Traffic { first: -1, last: at - 1, to: at }
  outgoing = Traffic { first: at, last: at, to: at + 1 }
  variable = plan.variable(at)
  prove every path: Path {
    if plan.carries(outgoing, path) { leaving.has(plan.history(path, at)) }
  } by {
    if path is :visit(before, _, answer) {
      moves_forward(plan.steps, before)
      prove plan.carries(incoming, before)
      if answer is some(code) {
        nothing_ahead(plan.steps, before, at)
        history_has_answer(plan, before, at, at)
        history_is_sorted(plan, path, at)
        histories.removing_undoes_adding(plan.history(before, at), variable, code)
        histories.answer_after_adding(plan.history(before, at), variable, code, variable)
        prove answered.has(plan.history(path, at))
      }
    }
  }

  prove every history: History {
    if leaving.has(history) { plan.is_history_of(history, outgoing, at) }
  } by {
    answer = if answered.has(history) { history.answer(variable) } else { none }
    earlier = if answered.has(history) { history.removing(variable) } else { history }
    if answer is some(code) { histories.adding_undoes_removing(history, variable, code) }
    prove plan.is_history_of(earlier, incoming, at)
    prove every path: Path {
      if plan.carries(incoming, path) and plan.history(path, at) == earlier {
        plan.is_history_of(history, outgoing, at)
      }
    } by {
      longer = Path.visit(path, at, answer)
      prove plan.carries(outgoing, longer) and plan.history(longer, at) == history
    }
  }
}

// Whether a set has only histories of paths that get out of `start..end`, as they'd be at `end`.
pub spec fn Plan.are_escapes(self, set: Shape, start: Int, end: Int) -> Bool {
  every history: History {
    if set.has(history) {
      any path: Path {
        path.gets_out(@steps, start, end) and @history(path, end) == history
      }
    }
  }
}

// Each earlier answer that a repetition tests is still needed at its end.
pub spec fn outlasts_loops(last_uses: [Int], steps: [Step]) -> Bool {
  every end, step in steps {
    if step is :again(start) {
      every tested in 0..start {
        if is_tested_in(steps, tested, start, end) { is_needed(last_uses, tested, end) }
      }
    }
  }
}

pub proof fn all_escape(plan: Plan, arrived: Shape, start: Int, end: Int) {
  require plan.is_sound(), outlasts_loops(plan.last_uses, plan.steps)
  require plan.steps.get(end) is some(:again(back)) and back == start
  require plan.has_arrived(arrived, end, end), plan.are_escapes(arrived, start, end)
  claim traps_no_route(plan.steps, end)

  prove every path: Path {
    every tested: Int {
      if is_needed(plan.last_uses, tested, end) {
        plan.history(path, end).answer(plan.variable(tested)) == path.answer(tested)
      }
    }
  } by {
    history_has_answer(plan, path, end, tested)
  }
}

// The same, if the histories match only once both sets are rewound to the loop's start.
pub proof fn all_escape_rewound(
  plan: Plan,
  arrived: Shape,
  escapes: Shape,
  asked_at: [Int],
  start: Int,
  end: Int,
) {
  spec times = reversed_times(asked_at)

  require plan.is_sound(), outlasts_loops(plan.last_uses, plan.steps), escapes.is_tidy()
  require plan.steps.get(end) is some(:again(back)) and back == start
  require every step, variable in plan.variables { asked_at.get(variable) == some(step) }
  require plan.has_arrived(arrived, end, end), plan.are_escapes(escapes, start, end)
  require every history: History {
    if arrived.has_part(history, times, 1 - start) { escapes.has_part(history, times, 1 - start) }
  }

  claim traps_no_route(plan.steps, end)

  prove every path: Path {
    every tested: Int {
      if is_needed(plan.last_uses, tested, end) and tested < start {
        plan.history(path, end).needed(times, 1 - start).answer(plan.variable(tested))
          == path.answer(tested)
      }
    }
  } by {
    history_has_answer(plan, path, end, tested)
    history_is_sorted(plan, path, end)
    histories.needed_keeps_answer(plan.history(path, end), plan.variable(tested), times, 1 - start)
  }

  prove every path: Path {
    if path.is_possible(plan.steps) and path.next(plan.steps) == end {
      path.has_way_out(plan.steps, start, end)
    }
  } by {
    entered = plan.history(path, end).needed(times, 1 - start)
    shapes.needed_part_is_had(arrived, plan.history(path, end), times, 1 - start)
    prove escapes.has(escapes.whole(entered, times, 1 - start))
  }
}
