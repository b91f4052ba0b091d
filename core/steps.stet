// What routes are traced through: a list of questions and forward jumps, with no repetition.
import ./spans { Span }

// A route takes any one of the answers that a question is open to. If it was answered, there's only
// one. `rows` has the rows that it's about, outermost first, of the rosters that are used later.
// Those change only how fast the routes are traced.
pub data Ask { answers: Span, may_be_blank: Bool = false, rows: List<RowId> = [] }
  where answers.low <= answers.high

// A row, by its roster's first step and its own.
pub data RowId { roster: Size, start: Size }

pub data Jump { when: Test, to: Size }

pub type Step =
  | ask(Ask)
  | jump(Jump)
  // A route that gets here would go back to this earlier step, for another blank repetition. It
  // isn't followed further, since it can only leave as the routes that left the first one did.
  | again(Size)

// `answer_in` and `answered` are false on a route that skipped that step, or gave it no answer.
pub type Test =
  | answer_in(Size, Span)
  | answered(Size)
  | opposite(Test)
  | all(List<Test>)
  // At least this many of the parts pass.
  | at_least(Int, List<Test>)

pub const any_answer = Span { low: Int.min_value(), high: Int.max_value() }

pub fn Test.tested_steps(self) -> List<Size> {
  claim every step: Size { result.has(step) == @mentions(step) }

  match self {
    :answer_in(step, _) | :answered(step) => [step]
    :opposite(inner) => inner.tested_steps()
    :all(parts) | :at_least(_, parts) => parts.flat_map(part => part.tested_steps())
  }
}

pub spec fn Test.mentions(self, wanted: Int) -> Bool {
  match self {
    :answer_in(step, _) | :answered(step) => step == wanted
    :opposite(inner) => inner.mentions(wanted)
    :all(parts) | :at_least(_, parts) => any part in parts { part.mentions(wanted) }
  }
}

// Whether it mentions a step in an `answer_in`.
pub spec fn Test.tests_value(self, wanted: Int) -> Bool {
  match self {
    :answer_in(step, _) => step == wanted
    :answered(_) => false
    :opposite(inner) => inner.tests_value(wanted)
    :all(parts) | :at_least(_, parts) => any part in parts { part.tests_value(wanted) }
  }
}

// Whether it mentions a step in an `answered`.
pub spec fn Test.asks_about(self, wanted: Int) -> Bool {
  match self {
    :answer_in(_, _) => false
    :answered(step) => step == wanted
    :opposite(inner) => inner.asks_about(wanted)
    :all(parts) | :at_least(_, parts) => any part in parts { part.asks_about(wanted) }
  }
}

// The rest of this file says what a route is, for claims to use.

// A route, or the beginning of one. A visit has the path before it, a step, and the answer there.
pub spec type Path = start | visit(Path, Int, Int?)

pub spec fn Path.visits(self, step: Int) -> Bool {
  self is :visit(before, at, _) and (at == step or before.visits(step))
}

// Only the steps that a path has visited have answers on it.
pub spec fn Path.answer(self, step: Int) -> Int? {
  :visit(before, at, answer) = self else return none
  if at == step and answer is not none { answer } else { before.answer(step) }
}

pub spec fn Path.has_answer_in(self, step: Int, span: Span) -> Bool {
  @answer(step) is some(answer) and span.low <= answer <= span.high
}

pub spec fn Path.passes(self, test: Test) -> Bool {
  match test {
    :answer_in(step, span) => @has_answer_in(step, span)
    :answered(step) => @has_answer_in(step, any_answer)
    :opposite(inner) => not @passes(inner)
    :all(parts) => every part in parts { @passes(part) }
    :at_least(least, parts) => parts.count(part => @passes(part)) >= least
  }
}

// The step that a path has to visit next.
pub spec fn Path.next(self, steps: [Step]) -> Int {
  :visit(before, at, _) = self else return 0
  if steps.get(at) is some(:jump(jump)) and before.passes(jump.when) { jump.to } else { at + 1 }
}

pub spec fn Step.allows(self, answer: Int?) -> Bool {
  :ask(ask) = self else return self is :jump(_) and answer is none
  if answer is some(code) { ask.answers.low <= code <= ask.answers.high } else { ask.may_be_blank }
}

// It has followed every instruction, and gave each question an answer that's open to it.
pub spec fn Path.is_possible(self, steps: [Step]) -> Bool {
  :visit(before, at, answer) = self else return true
  before.is_possible(steps)
    and at == before.next(steps)
    and 0 <= at < steps.size
    and steps[at].allows(answer)
}

// It has been followed as far as it goes, which is to the end or to an `again`.
pub spec fn Path.is_route(self, steps: [Step]) -> Bool {
  @is_possible(steps) and (@next(steps) == steps.size or steps.get(@next(steps)) is some(:again(_)))
}

// Some route visits the step, and none gets past it any other way.
pub spec fn every_route_visits(steps: [Step], step: Int) -> Bool {
  not no_route_visits(steps, step) and no_route_skips(steps, step)
}

pub spec fn no_route_skips(steps: [Step], step: Int) -> Bool {
  every path: Path {
    if path.is_route(steps) and path.next(steps) > step { path.visits(step) }
  }
}

pub spec fn no_route_visits(steps: [Step], step: Int) -> Bool {
  every path: Path {
    if path.is_route(steps) { not path.visits(step) }
  }
}

// Some route gives the step an answer, and another gets past it without one.
pub spec fn only_some_routes_answer(steps: [Step], step: Int) -> Bool {
  (any path: Path { path.is_route(steps) and path.answer(step) is not none }) and any path: Path {
    path.is_route(steps) and path.next(steps) > step and path.answer(step) is none
  }
}

// Whether some possible path goes straight from one step to another.
pub spec fn can_move(steps: [Step], from: Int, to: Int) -> Bool {
  any path: Path {
    path.is_possible(steps) and path.last() == from and path.next(steps) == to
  }
}

// Some possible routes take this jump, and others carry on to a step that it would skip.
pub spec fn is_fork(steps: [Step], at: Int) -> Bool {
  steps.get(at) is some(:jump(jump))
    and jump.to > at + 1
    and can_move(steps, at, at + 1)
    and can_move(steps, at, jump.to)
}

pub spec fn Path.last(self) -> Int {
  if self is :visit(_, at, _) { at } else { -1 }
}

pub spec fn goes_forward(steps: [Step]) -> Bool {
  every at, step in steps {
    if step is :jump(jump) { at < jump.to <= steps.size }
  }
}

// A repetition that may be gone through again lies wholly inside any other that it ends in.
pub spec fn are_nested(steps: [Step]) -> Bool {
  every end, step in steps {
    if step is :again(start) { loops_start_from(steps, start, end) }
  }
}

// Each `again` in `from..end` goes back no further than `from`.
pub spec fn loops_start_from(steps: [Step], from: Int, end: Int) -> Bool {
  every at, step in steps {
    if from <= at < end and step is :again(start) { from <= start }
  }
}

// This path has just left the steps in `start..end`, for somewhere past `end`.
pub spec fn Path.gets_out(self, steps: [Step], start: Int, end: Int) -> Bool {
  @is_possible(steps) and start <= @last() < end < @next(steps)
}

pub spec fn is_tested_in(steps: [Step], tested: Int, start: Int, end: Int) -> Bool {
  any at, step in steps {
    start <= at < end and step is :jump(jump) and jump.when.mentions(tested)
  }
}

// Some path gets out of a repetition with this one's answers to the earlier questions that it
// tests.
pub spec fn Path.has_way_out(self, steps: [Step], start: Int, end: Int) -> Bool {
  any other: Path {
    other.gets_out(steps, start, end) and every tested in 0..start {
      if is_tested_in(steps, tested, start, end) { other.answer(tested) == @answer(tested) }
    }
  }
}

// Every route that would go round again at step `end` could have got out instead.
pub spec fn traps_no_route(steps: [Step], end: Int) -> Bool {
  every path: Path {
    if steps.get(end) is some(:again(start))
        and path.is_possible(steps)
        and path.next(steps) == end {
      path.has_way_out(steps, start, end)
    }
  }
}

pub spec fn has_no_traps(steps: [Step]) -> Bool {
  every end in 0..steps.size { traps_no_route(steps, end) }
}
