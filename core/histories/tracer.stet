// Follows every possible route through a list of questions and forward jumps, by their histories.
//
// All the routes are followed together, in one pass. Each step has the set of histories that arrive
// at it, so a missing answer that's tested twice is taken the same way both times.
part loops, traps

import ../../proofs/histories/histories { History }
import ../../proofs/histories/memory { Plan }
import ../../proofs/histories/shapes { Shape }
import ../findings { Exits, Findings, are_exits }
import ../last_uses { covers_tests, find_last_uses, is_needed }
import ../steps { Step, Test, any_answer, are_nested, goes_forward, has_no_traps, traps_no_route }
import ../variables { Variables }
import ../work { TooCostly }
import ./diagram { Diagram, Id, empty_history, no_histories }

// Returns none if it passes the work limit. The search for a trap and the search for the exits each
// have the whole limit.
pub fn follow_histories(steps: [Step], variables: Variables, work_limit: Int) -> Findings? {
  proved require goes_forward(steps) and are_nested(steps) and variables.of_step.size == steps.size
  claim if result is some(found) { found.describe(steps) }

  trap = find_trap(steps, variables, work_limit) catch TooCostly {} { return none }
  exits = trace(steps, variables, work_limit) catch TooCostly {} { return none }
  Findings { exits, trap }
}

// Returns the ways out of each step that some route takes.
fn trace(steps: [Step], variables: Variables, work_limit: Int) -> List<Exits> {
  proved require goes_forward(steps) and variables.of_step.size == steps.size
  claim if succeeds { are_exits(result, steps) }

  var tracer = Tracer(steps, find_last_uses(steps), variables, work_limit), found = List<Exits>()
  for at, step in steps {
    // Every path that has got this far is waiting at its next step.
    invariant tracer.plan.steps == steps and tracer.has_traced(at)
    invariant found.size == at and every done, exits in found { exits.describe(steps, done) }

    found.push(tracer.advance(at, step))
  }

  found
}

type Tracer {
  last_uses: List<Int>,
  variables: Variables,
  diagram: Diagram,
  // For each step, and for the end, the histories of the routes that have been sent there.
  arrivals: List<Id>,
  // It gives up at the next test once the diagram has done more units of work than this.
  work_limit: Int,
  plan: ProofOnly<Plan>,
}
  claim @plan.is_sound() and @plan.last_uses == @last_uses and @plan.variables == @variables.of_step
  claim @plan.variable_uses == @diagram.last_uses and @arrivals.size == @plan.steps.size + 1
  claim every set in @arrivals { set < @diagram.shapes.size }
  claim every method {
    @plan == old @plan and (old @diagram.shapes).is_prefix_of(@diagram.shapes)
  }

spec fn Tracer.is_set(self, set: Id) -> Bool { set < @diagram.shapes.size }

spec fn Tracer.shape(self, set: Id) -> Shape { @diagram.shapes.get(set) else :nothing }

spec fn Tracer.arrived(self, step: Int) -> Shape { @shape(@arrivals.get(step) else no_histories) }

// Each step from `done` on has the histories of all the paths that go to it from before `done`.
spec fn Tracer.has_traced(self, done: Int) -> Bool {
  every to in done..@arrivals.size { @plan.has_arrived(@arrived(to), done, to) }
}

fn Tracer.new(
  steps: [Step],
  take last_uses: List<Int>,
  take variables: Variables,
  work_limit: Int,
) -> Tracer {
  proved require goes_forward(steps) and variables.of_step.size == steps.size
  proved require last_uses.size == steps.size and covers_tests(last_uses, steps)
  claim result.plan.steps == steps and result.last_uses == old last_uses and result.has_traced(0)

  diagram = Diagram.new(variables.steps.map(step => last_uses[step]))
  var arrivals = List.filled(steps.size + 1, no_histories)
  arrivals[0] = empty_history

  spec plan = Plan {
    steps,
    last_uses,
    variables: variables.of_step,
    variable_uses: diagram.last_uses,
  }

  prove every to in 0..=steps.size { plan.has_arrived(diagram.shapes[arrivals[to]], 0, to) } by {
    memory.starts(plan, to)
  }

  Tracer { last_uses, variables, diagram, arrivals, work_limit, plan: proof_only(plan) }
}

// Takes the routes that have arrived at a step on to their next ones.
fn Tracer.advance(edit self, at: Size, step: Step) -> Exits {
  proved require @plan.steps.get(at) == some(step) and @has_traced(at)
  claim if succeeds { @has_traced(at + 1) and result.describe(@plan.steps, at) }

  spec before = self
  (continuing, jumping) = @depart(at, step)
  proof memory.moves_if_left(@plan, @shape(continuing), at, at + 1, at)
  @send(continuing, at, at + 1)
  if step is :jump(jump) and jump.to > at + 1 {
    // As with going on, some path makes this jump just if some history does.
    proof memory.moves_if_left(@plan, @shape(jumping), at, jump.to, at)
    @send(jumping, at, jump.to)
  }

  prove every to in at + 1..@arrivals.size { @plan.has_arrived(@arrived(to), at + 1, to) } by {
    if not @plan.leads(at, to) { memory.none_arrive(@plan, before.arrived(to), at, to) }
  }

  Exits { continues: continuing != no_histories, jumps: jumping != no_histories }
}

// Forgetting is what lets routes merge once their differences no longer matter.
fn Tracer.send(edit self, set: Id, from: Size, to: Size) {
  proved require from < to < @arrivals.size and @is_set(set)
  proved require @plan.has_left(@shape(set), from, to, from)
    and @plan.has_arrived(@arrived(to), from, to)
  claim @plan.has_arrived(@arrived(to), from + 1, to)
  claim every other in 0..@arrivals.size {
    other == to or @arrived(other) == (old self).arrived(other)
  }

  needed = @diagram.forget(set, to)
  proof memory.forgets(@plan, @shape(needed), @shape(set), from, to, to)
  @arrivals[to] = @diagram.union(@arrivals[to], needed)
}

// Returns the histories that go on to the next step, and those that jump further.
fn Tracer.depart(edit self, at: Size, step: Step) -> (Id, Id) {
  proved require @plan.steps.get(at) == some(step) and @plan.has_arrived(@arrived(at), at, at)
  claim if succeeds {
    @arrivals == old @arrivals and @is_set(result.0) and @is_set(result.1)
  }

  claim if succeeds { @plan.has_left(@shape(result.0), at, at + 1, at) }
  claim if succeeds {
    if step is :jump(jump) and jump.to > at + 1 {
      @plan.has_left(@shape(result.1), at, jump.to, at)
    } else {
      result.1 == no_histories
    }
  }

  arrived = @arrivals[at]
  match step {
    :ask(ask) => {
      if @last_uses[at] < at {
        proof memory.leaves_untested_question(@plan, @shape(arrived), at)
        return (arrived, no_histories)
      }

      answered = @diagram.extend(arrived, @variables.of_step[at], ask.answers)
      leaving = if ask.may_be_blank { @diagram.union(answered, arrived) } else { answered }
      proof memory.leaves_question(@plan, @shape(leaving), @shape(answered), @shape(arrived), at)
      (leaving, no_histories)
    }
    :jump(jump) => {
      (jumping, continuing) = if jump.to == at + 1 {
        (no_histories, arrived)
      } else {
        @split(arrived, jump.when)
      }

      // One lemma covers both ways out.
      proof {
        memory.leaves_jump(@plan, @shape(continuing), @shape(arrived), at, at + 1)
        if jump.to > at + 1 {
          memory.leaves_jump(@plan, @shape(jumping), @shape(arrived), at, jump.to)
        }
      }

      (continuing, jumping)
    }
    :again(_) => (no_histories, no_histories)
  }
}

// Returns the histories that pass a test, and those that don't.
fn Tracer.split(edit self, set: Id, test: Test) -> (Id, Id) {
  proved require @is_set(set)
  claim if succeeds {
    @arrivals == old @arrivals and @is_set(result.0) and @is_set(result.1)
  }

  claim if succeeds {
    memory.is_division(@shape(result.0), @shape(result.1), @shape(set), test, @plan.variables)
  }

  if set == no_histories { return (set, set) }
  if @diagram.work() > @work_limit { fail TooCostly {} }

  match test {
    :answer_in(step, span) => @diagram.split(set, @variables.of_step[step], span)
    :answered(step) => @diagram.split(set, @variables.of_step[step], any_answer)
    :opposite(inner) => {
      (passing, failing) = @split(set, inner)
      (failing, passing)
    }
    :all(parts) => {
      var passing = set, failing = no_histories
      for done, part in parts {
        invariant @plan == old @plan
          and @arrivals == old @arrivals
          and (old @diagram.shapes).is_prefix_of(@diagram.shapes)
        invariant @is_set(passing) and @is_set(failing)
        invariant every history: History {
          @shape(passing).has(history)
              == (@shape(set).has(history)
                and every i in 0..done { memory.passes(history, parts[i], @plan.variables) })
            and @shape(failing).has(history)
              == (@shape(set).has(history) and not @shape(passing).has(history))
        }

        (kept, dropped) = @split(passing, part)
        passing = kept
        failing = @diagram.union(failing, dropped)
      }

      (passing, failing)
    }
    :at_least(least, parts) => @split_by_count(set, least, parts)
  }
}

// Returns the histories that pass at least `least` of the parts, and the others.
fn Tracer.split_by_count(edit self, set: Id, least: Int, parts: [Test]) -> (Id, Id) {
  proved require @is_set(set)
  claim if succeeds {
    @arrivals == old @arrivals and @is_set(result.0) and @is_set(result.1)
  }

  claim if succeeds {
    every history: History {
      is_enough = memory.passed(history, parts, @plan.variables) >= least
      @shape(result.0).has(history) == (@shape(set).has(history) and is_enough)
        and @shape(result.1).has(history) == (@shape(set).has(history) and not is_enough)
    }
  }

  if least <= 0 { return (set, no_histories) }
  if least > parts.size { return (no_histories, set) }

  // The histories that have passed none of the parts so far, then just one, and so on up to enough.
  var by_count = List.filled(least + 1, no_histories)
  by_count[0] = set
  for done, part in parts {
    invariant @has_only_added_sets(old self) and by_count.size == least + 1
    invariant every count, counted in by_count {
      @is_set(counted) and every history: History {
        @shape(counted).has(history)
          == (@shape(set).has(history)
            and count == min(memory.passed(history, parts[..done], @plan.variables), least))
      }
    }

    by_count = @count_part(by_count, part)
  }

  var too_few = no_histories
  for count in 0..least {
    invariant @has_only_added_sets(old self) and @is_set(too_few)
    invariant every history: History {
      @shape(too_few).has(history)
        == (@shape(set).has(history) and memory.passed(history, parts, @plan.variables) < count)
    }

    too_few = @diagram.union(too_few, by_count[count])
  }

  (by_count[least], too_few)
}

// Moves each history that passes a test to the next set, unless it's in the last.
fn Tracer.count_part(edit self, by_count: [Id], part: Test) -> List<Id> {
  proved require by_count.size > 0 and every set in by_count { @is_set(set) }
  claim if succeeds { @arrivals == old @arrivals and result.size == by_count.size }
  claim if succeeds {
    every count, set in result { @is_counted(set, by_count, count, part) }
  }

  var counted = List<Id>(), moving = no_histories
  for count in 0..by_count.size - 1 {
    invariant @has_only_added_sets(old self) and counted.size == count and @is_set(moving)
    invariant every done, set in counted { @is_counted(set, by_count, done, part) }
    invariant every history: History {
      @shape(moving).has(history) == @moves_up(history, by_count, count - 1, part)
    }

    (passing, failing) = @split(by_count[count], part)
    counted.push(@diagram.union(failing, moving))
    moving = passing
  }

  counted.push(@diagram.union(by_count[by_count.size - 1], moving))
  counted
}

spec fn Tracer.has_only_added_sets(self, before: Tracer) -> Bool {
  @plan == before.plan
    and @arrivals == before.arrivals
    and before.diagram.shapes.is_prefix_of(@diagram.shapes)
}

spec fn Tracer.moves_up(self, history: History, by_count: [Id], count: Int, part: Test) -> Bool {
  0 <= count < by_count.size - 1
    and @shape(by_count[count]).has(history)
    and memory.passes(history, part, @plan.variables)
}

// Whether a set has the histories that stay at a count, and those that move up to it.
spec fn Tracer.is_counted(self, set: Id, by_count: [Id], count: Int, part: Test) -> Bool {
  @is_set(set) and 0 <= count < by_count.size and every history: History {
    stays = @shape(by_count[count]).has(history) and not @moves_up(history, by_count, count, part)
    @shape(set).has(history) == (stays or @moves_up(history, by_count, count - 1, part))
  }
}
