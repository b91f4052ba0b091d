// Follows every possible route by working out which scenarios lead to each step.
//
// A scenario has an answer ready for each question, so it has just one route. Nothing is remembered
// along the way: a test of an answer becomes the set of scenarios that come to that question and
// give it that answer. So a known answer costs nothing, and nor does a blank one once the routes
// that it parted have met again.
import ../../proofs/scenarios/decisions { Decision, Scenario }
import ../../proofs/scenarios/walks { Course }
import ../findings { Exits, Findings }
import ../spans { Span }
import ../steps { Step, Test, any_answer, goes_forward, traps_no_route }
import ../variables { Variables }
import ../work { TooCostly }
import ./chart { Chart, Id, all_scenarios, no_scenarios }

// Returns none if the chart, which starts with this much credit, runs out of it.
pub fn follow_scenarios(steps: [Step], variables: Variables, credit: Int) -> Findings? {
  proved require goes_forward(steps) and variables.of_step.size == steps.size
  claim if result is some(found) { found.describe(steps) }

  explore(steps, variables, credit) catch TooCostly {} { return none }
}

fn explore(steps: [Step], variables: Variables, credit: Int) -> Findings fails TooCostly {
  proved require goes_forward(steps) and variables.of_step.size == steps.size
  claim if succeeds { result.describe(steps) }

  var explorer = Explorer(steps, variables, credit), found = Findings { exits: [], trap: none }
  for at, step in steps {
    // Every scenario whose route has got this far is waiting at its next step.
    invariant explorer.course.steps == steps and explorer.has_explored(at)
    invariant found.exits.size == at
      and every done, exits in found.exits { exits.describe(steps, done) }
    invariant if found.trap is some(trap) {
      steps.get(trap) is some(:again(_))
    } else {
      every end in 0..at { traps_no_route(steps, end) }
    }

    if found.trap is none and step is :again(start) and not explorer.can_all_escape(start, at) {
      found.trap = at
    }

    found.exits.push(explorer.advance(at))
  }

  found
}

type Explorer {
  steps: [Step],
  variables: read Variables,
  chart: Chart,
  // For each step, and for the end, the scenarios whose routes have been sent there.
  arrivals: List<Id>,
  // For each step so far, the scenarios that jump from it.
  jumpers: List<Id> = [],
  course: ProofOnly<Course>,
}
  claim @course.is_sound() and @course.steps == @steps and @arrivals.size == @steps.size + 1
  claim @course.variables == @variables.of_step and @course.asked_at == @variables.steps
  claim (every set in @arrivals { @is_set(set) }) and every set in @jumpers { @is_set(set) }
  claim every method {
    @course == old @course and (old @chart.meanings).is_prefix_of(@chart.meanings)
  }

spec fn Explorer.is_set(self, set: Id) -> Bool { set < @chart.meanings.size }

spec fn Explorer.meaning(self, set: Id) -> Decision { @chart.meanings.get(set) else :nothing }

// Each step has just the scenarios that have been sent to it from before `done`.
spec fn Explorer.has_explored(self, done: Int) -> Bool {
  @jumpers.size == done
    and (every to, set in @arrivals {
      every scenario: Scenario {
        @meaning(set).has(scenario) == @course.sends(scenario, min(to, done), to)
      }
    })
    and every from, set in @jumpers {
      if @steps.get(from) is some(:jump(jump)) and jump.to > from + 1 {
        @course.are_movers(@meaning(set), from, jump.to)
      }
    }
}

spec fn Explorer.has_only_added_sets(self, before: Explorer) -> Bool {
  @course == before.course
    and @arrivals == before.arrivals
    and @jumpers == before.jumpers
    and before.chart.meanings.is_prefix_of(@chart.meanings)
}

// Whether a set has just the scenarios whose answers before step `now` pass a test.
spec fn Explorer.is_passing(self, set: Id, test: Test, now: Int) -> Bool {
  @is_set(set) and every scenario: Scenario {
    @meaning(set).has(scenario) == @course.walk(scenario, now).passes(test)
  }
}

// The same, of those that pass at least `least` of the parts.
spec fn Explorer.is_counting(self, set: Id, least: Int, parts: [Test], now: Int) -> Bool {
  @is_set(set) and every scenario: Scenario {
    @meaning(set).has(scenario)
      == (parts.count(part => @course.walk(scenario, now).passes(part)) >= least)
  }
}

fn Explorer.new(steps: [Step], variables: Variables, credit: Int) -> Explorer {
  proved require goes_forward(steps) and variables.of_step.size == steps.size
  claim result.course.steps == steps and result.has_explored(0)

  var arrivals = List.filled(steps.size + 1, no_scenarios)
  arrivals[0] = all_scenarios
  spec course = Course { steps, variables: variables.of_step, asked_at: variables.steps }
  Explorer { steps, variables, chart: Chart(credit), arrivals, course: proof_only(course) }
}

// Takes the routes that have arrived at a step on to their next ones.
fn Explorer.advance(edit self, at: Size) -> Exits fails TooCostly {
  proved require at < @steps.size and @has_explored(at)
  claim if succeeds { @has_explored(at + 1) and result.describe(@steps, at) }

  (step, arrived) = (@steps[at], @arrivals[at])
  var continuing = if step is :again(_) { no_scenarios } else { arrived }, jumping = no_scenarios
  if arrived != no_scenarios and step is :jump(jump) and jump.to > at + 1 {
    passing = @passing(jump.when, at)
    jumping = @chart.intersection(passing, arrived)
    continuing = @chart.difference(arrived, passing)
    @arrivals[jump.to] = @chart.union(jumping, @arrivals[jump.to])
  }

  proof {
    walks.moves_if_any_does(@course, @meaning(continuing), at, at + 1)
    if step is :jump(jump) and jump.to > at + 1 {
      walks.moves_if_any_does(@course, @meaning(jumping), at, jump.to)
    }
  }

  @arrivals[at + 1] = @chart.union(continuing, @arrivals[at + 1])
  @jumpers.push(jumping)
  Exits { continues: continuing != no_scenarios, jumps: jumping != no_scenarios }
}

// Returns the scenarios whose answers before step `now` pass a test.
fn Explorer.passing(edit self, test: Test, now: Size) -> Id fails TooCostly {
  proved require now < @steps.size and @has_explored(now)
  claim if succeeds {
    @has_only_added_sets(old self) and @is_passing(result, test, now)
  }

  match test {
    :answer_in(step, span) => @answering(step, span, now)
    :answered(step) => @answering(step, any_answer, now)
    :opposite(inner) => @chart.difference(all_scenarios, @passing(inner, now))
    :all(parts) => {
      var passing = all_scenarios
      for done, part in parts {
        invariant @has_only_added_sets(old self) and @is_set(passing)
        invariant every scenario: Scenario {
          @meaning(passing).has(scenario)
            == every i in 0..done { @course.walk(scenario, now).passes(parts[i]) }
        }

        passing = @chart.intersection(@passing(part, now), passing)
      }

      passing
    }
    :at_least(least, parts) => @passing_enough(least, parts, now)
  }
}

// Returns the scenarios that pass at least `least` of the parts.
fn Explorer.passing_enough(edit self, least: Int, parts: [Test], now: Size) -> Id fails TooCostly {
  proved require now < @steps.size and @has_explored(now)
  claim if succeeds {
    @has_only_added_sets(old self) and @is_counting(result, least, parts, now)
  }

  if least <= 0 { return all_scenarios }
  if least > parts.size { return no_scenarios }

  // Those that have passed at least none of the parts so far, then at least one, and so on.
  var by_count = List.filled(least + 1, no_scenarios)
  by_count[0] = all_scenarios
  for done, part in parts {
    invariant @has_only_added_sets(old self) and by_count.size == least + 1
    invariant every count, set in by_count { @is_counting(set, count, parts[..done], now) }

    passing = @passing(part, now)
    for count in reverse 1..least + 1 {
      invariant @has_only_added_sets(old self)
        and by_count.size == least + 1
        and @is_passing(passing, part, now)
      invariant every other, set in by_count {
        if other < count {
          @is_counting(set, other, parts[..done], now)
        } else {
          @is_counting(set, other, parts[..done + 1], now)
        }
      }

      by_count[count] = @chart.choose(passing, by_count[count - 1], by_count[count])
    }
  }

  by_count[least]
}

// Returns the scenarios that come to a question before step `now`, and give it an answer in a span.
//
// A value over the question's answers stands for the highest. One under them stands for a blank if
// it may be blank, and otherwise for the lowest. So every scenario is a possible one.
fn Explorer.answering(edit self, step: Size, span: Span, now: Size) -> Id fails TooCostly {
  proved require now < @steps.size and @has_explored(now)
  claim if succeeds {
    @has_only_added_sets(old self) and @is_passing(result, :answer_in(step, span), now)
  }

  prove every scenario: Scenario {
    is_asked = step < now and @course.sends(scenario, step, step)
    @course.walk(scenario, now).answer(step)
      == if is_asked { @course.answer(scenario, step) } else { none }
  } by {
    walks.walk_has_answer(@course, scenario, now, step)
  }

  if step >= now { return no_scenarios }
  :ask(ask) = @steps[step] else return no_scenarios
  (low, high) = (max(span.low, ask.answers.low), min(span.high, ask.answers.high))
  if low > high { return no_scenarios }

  variable = @variables.of_step[step]
  var giving = all_scenarios
  if low > ask.answers.low or ask.may_be_blank { giving = @chart.at_least(variable, low) }
  if high < ask.answers.high {
    giving = @chart.difference(giving, @chart.at_least(variable, high + 1))
  }

  @chart.intersection(giving, @arrivals[step])
}

// Whether each scenario that comes to the `again` at `end` could have left the repetition that
// begins at `start`, with other answers from there on.
fn Explorer.can_all_escape(edit self, start: Size, end: Size) -> Bool fails TooCostly {
  proved require @steps.get(end) is some(:again(back)) and back == start and @has_explored(end)
  claim if succeeds {
    @has_only_added_sets(old self) and if result { traps_no_route(@steps, end) }
  }

  if @arrivals[end] == no_scenarios {
    proof walks.all_escape(@course, :nothing, start, end)
    return true
  }

  var escapes = no_scenarios
  for at in start..end {
    invariant @has_only_added_sets(old self) and @is_set(escapes)
    invariant every scenario: Scenario {
      if @meaning(escapes).has(scenario) { @course.escapes(scenario, start, end) }
    }

    if @steps[at] is :jump(jump) and jump.to > end { escapes = @chart.union(@jumpers[at], escapes) }
  }

  could_escape = @chart.rewind(escapes, @variables.steps, start)
  if @chart.difference(@arrivals[end], could_escape) != no_scenarios { return false }

  proof walks.all_escape(@course, @meaning(escapes), start, end)
  true
}
