// Why the routes of the scenarios are exactly the possible routes. Nothing here is compiled.
import ../../core/steps { Path, Step, can_move, goes_forward, traps_no_route }
import ../paths { moves_forward }
import ./decisions { Decision, Scenario, has_example, is_early, only_nothing_is_empty }

// Some steps, with the variable of each step and the step of each variable.
pub spec data Course { steps: List<Step>, variables: List<Int>, asked_at: List<Int> }

pub spec fn Course.variable(self, step: Int) -> Int { @variables.get(step) else 0 }

pub spec fn Course.is_sound(self) -> Bool {
  goes_forward(@steps)
    and @variables.size == @steps.size
    and every step, variable in @variables { @asked_at.get(variable) == some(step) }
}

// The answer that a scenario has ready for a step.
pub spec fn Course.answer(self, scenario: Scenario, at: Int) -> Int? {
  some(:ask(ask)) = @steps.get(at) else return none
  value = scenario.value(@variable(at))
  if value < ask.answers.low and ask.may_be_blank { return none }
  max(ask.answers.low, min(value, ask.answers.high))
}

// A scenario's route through the steps before `done`.
pub spec fn Course.walk(self, scenario: Scenario, done: Int) -> Path {
  decreases done

  if done <= 0 { return :start }
  before = @walk(scenario, done - 1)
  if before.next(@steps) == done - 1 and @steps.get(done - 1) is some(:ask(_) | :jump(_)) {
    :visit(before, done - 1, @answer(scenario, done - 1))
  } else {
    before
  }
}

// Whether the steps before `done` send a scenario's route to step `to`.
pub spec fn Course.sends(self, scenario: Scenario, done: Int, to: Int) -> Bool {
  @walk(scenario, done).next(@steps) == to
}

// Whether a scenario's route goes straight from one step to another.
pub spec fn Course.moves(self, scenario: Scenario, from: Int, to: Int) -> Bool {
  @sends(scenario, from, from) and @sends(scenario, from + 1, to) and to > from
}

// Whether a set has just the scenarios that make that move.
pub spec fn Course.are_movers(self, set: Decision, from: Int, to: Int) -> Bool {
  every scenario: Scenario { set.has(scenario) == @moves(scenario, from, to) }
}

proof fn walk_is_possible(course: Course, scenario: Scenario, done: Int) {
  require done >= 0
  claim course.walk(scenario, done).is_possible(course.steps)
  claim course.walk(scenario, done).last() < done
  decreases done

  if done > 0 { walk_is_possible(course, scenario, done - 1) }
}

pub proof fn walk_has_answer(course: Course, scenario: Scenario, done: Int, step: Int) {
  claim course.walk(scenario, done).answer(step)
    == if step < done and course.sends(scenario, step, step) {
      course.answer(scenario, step)
    } else {
      none
    }

  decreases done

  if done > 0 { walk_has_answer(course, scenario, done - 1, step) }
}

proof fn same_walks(course: Course, a: Scenario, b: Scenario, done: Int) {
  require every at in 0..course.steps.size {
    if at < done { a.value(course.variable(at)) == b.value(course.variable(at)) }
  }

  claim course.walk(a, done) == course.walk(b, done)
  decreases done

  if done > 0 { same_walks(course, a, b, done - 1) }
}

// A scenario with a path's answers.
spec fn Course.scenario_of(self, path: Path) -> Scenario {
  :visit(before, at, answer) = path else return :zeros
  blank = if @steps.get(at) is some(:ask(ask)) { ask.answers.low - 1 } else { 0 }
  :setting(@scenario_of(before), @variable(at), answer else blank)
}

proof fn retraces(course: Course, path: Path, done: Int) {
  require course.is_sound(), path.is_possible(course.steps)
  require path.last() < done <= path.next(course.steps)
  claim course.walk(course.scenario_of(path), done) == path
  decreases done

  if done > path.last() + 1 {
    retraces(course, path, done - 1)
  } else if path is :visit(before, at, _) {
    retraces(course, before, at)
    same_walks(course, course.scenario_of(before), course.scenario_of(path), at)
  }
}

pub proof fn moves_if_any_does(course: Course, set: Decision, from: Int, to: Int) {
  require course.is_sound(), 0 <= from < to, set.is_tidy(), course.are_movers(set, from, to)
  claim can_move(course.steps, from, to) == (set is not :nothing)

  only_nothing_is_empty(set)
  prove every scenario: Scenario {
    if set.has(scenario) { can_move(course.steps, from, to) }
  } by {
    walk_is_possible(course, scenario, from + 1)
  }

  prove every path: Path {
    if path.is_possible(course.steps) and path.last() == from and path.next(course.steps) == to {
      set.has(course.scenario_of(path))
    }
  } by {
    retraces(course, path, from + 1)
    walk_is_possible(course, course.scenario_of(path), from)
  }
}

// Whether a scenario's route jumps from a step in `start..end` to somewhere past `end`.
pub spec fn Course.escapes(self, scenario: Scenario, start: Int, end: Int) -> Bool {
  any from in start..end {
    from >= 0 and any to: Int { to > end and @moves(scenario, from, to) }
  }
}

proof fn finds_way_out(course: Course, own: Scenario, other: Scenario, start: Int, end: Int) {
  require course.is_sound(), course.escapes(other, start, end)
  require every variable in 0..course.asked_at.size {
    if is_early(variable, course.asked_at, start) { other.value(variable) == own.value(variable) }
  }

  claim course.walk(own, end).has_way_out(course.steps, start, end)

  prove every from in start..end {
    every to: Int {
      if from >= 0 and to > end and course.moves(other, from, to) {
        course.walk(own, end).has_way_out(course.steps, start, end)
      }
    }
  } by {
    way_out = course.walk(other, from + 1)
    walk_is_possible(course, other, from + 1)
    prove every tested in 0..start {
      way_out.answer(tested) == course.walk(own, end).answer(tested)
    } by {
      walk_has_answer(course, other, from + 1, tested)
      same_walks(course, own, other, tested)
    }
  }
}

pub proof fn all_escape(course: Course, escapes: Decision, start: Int, end: Int) {
  require course.is_sound(), escapes.is_tidy()
  require course.steps.get(end) is some(:again(back)) and back == start
  require every scenario: Scenario {
    if escapes.has(scenario) { course.escapes(scenario, start, end) }
  }

  require every scenario: Scenario {
    if course.sends(scenario, end, end) { escapes.can_have(scenario, course.asked_at, start) }
  }

  claim traps_no_route(course.steps, end)

  prove every path: Path {
    if path.is_possible(course.steps) and path.next(course.steps) == end {
      path.has_way_out(course.steps, start, end)
    }
  } by {
    own = course.scenario_of(path)
    retraces(course, path, end)
    has_example(escapes, own, course.asked_at, start)
    finds_way_out(course, own, escapes.example(own, course.asked_at, start), start, end)
  }
}
