// Follows every possible route through a list of questions and forward jumps.
//
// All the routes are followed together, in one pass. Each step has the set of histories that arrive
// at it, so a missing answer that's tested twice is taken the same way both times.
import ./diagram { Diagram, Id, empty_history, no_histories }
import ./steps { Step, Test }
import ./variables { Variables, choose_variables }

// Whether some possible route goes from a step to the next one, and whether some jumps further.
pub data Exits { continues: Bool, jumps: Bool }

// Whether every possible route passes through a step, or none does, or only some.
pub type Presence = on_route | off_route | unknown

// Returns the ways out of each step that some route takes. A jump has to go to a later step, or to
// `steps.size`, which is the end.
pub fn trace(steps: [Step]) -> List<Exits> {
  var tracer = Tracer(steps), exits = List<Exits>()
  for at, step in steps {
    (continuing, jumping) = tracer.depart(at, step)
    tracer.send(continuing, at + 1)
    if step is :jump(jump) { tracer.send(jumping, jump.to) }
    exits.push(Exits { continues: continuing != no_histories, jumps: jumping != no_histories })
  }

  exits
}

type Tracer {
  last_uses: List<Int>,
  variables: Variables,
  diagram: Diagram,
  // For each step, and for the end, the histories of the routes that have been sent there.
  arrivals: List<Id>,
}

fn Tracer.new(steps: [Step]) -> Tracer {
  last_uses = find_last_uses(steps)
  variables = choose_variables(steps, last_uses)
  diagram = Diagram.new(variables.steps.map(step => last_uses[step]))
  var arrivals = List.filled(steps.size + 1, no_histories)
  arrivals[0] = empty_history
  Tracer { last_uses, variables, diagram, arrivals }
}

// Returns the position of the last jump that tests each step, or -1 if none does.
fn find_last_uses(steps: [Step]) -> List<Int> {
  var found = List.filled(steps.size, -1)
  for at, step in steps {
    if step is :jump(jump) {
      for tested in jump.when.tested_steps() { found[tested] = at }
    }
  }

  found
}

// Forgetting is what lets routes merge once their differences no longer matter.
fn Tracer.send(edit self, set: Id, to: Size) {
  needed = @diagram.forget(set, to)
  @arrivals[to] = @diagram.union(@arrivals[to], needed)
}

// Returns the histories that go on to the next step, and those that jump further.
fn Tracer.depart(edit self, at: Size, step: Step) -> (Id, Id) {
  arrived = @arrivals[at]
  match step {
    :ask(ask) => {
      if @last_uses[at] <= at { return (arrived, no_histories) }
      answered = @diagram.extend(arrived, @variables.of_step[at], ask.answers)
      (if ask.may_be_blank { @diagram.union(answered, arrived) } else { answered }, no_histories)
    }
    :jump(jump) => {
      if jump.to == at + 1 { return (arrived, no_histories) }
      (passing, failing) = @split(arrived, jump.when)
      (failing, passing)
    }
  }
}

// Returns the histories that pass a test, and those that don't.
fn Tracer.split(edit self, set: Id, test: Test) -> (Id, Id) {
  match test {
    :answer_in(step, span) => @diagram.split(set, @variables.of_step[step], span)
    :opposite(inner) => {
      (passing, failing) = @split(set, inner)
      (failing, passing)
    }
    :all(parts) => {
      var passing = set, failing = no_histories
      for part in parts {
        (kept, dropped) = @split(passing, part)
        passing = kept
        failing = @diagram.union(failing, dropped)
      }

      (passing, failing)
    }
  }
}

// A route that misses a step has to jump over it, so the exits are enough to tell.
pub fn presences(steps: [Step], exits: [Exits]) -> List<Presence> {
  var found = List<Presence>(), furthest_landing = 0
  for at, step in steps {
    is_reached = exits[at].continues or exits[at].jumps
    found.push(presence(is_reached, is_jumped_over: furthest_landing > at))
    if step is :jump(jump) and exits[at].jumps { furthest_landing = max(furthest_landing, jump.to) }
  }

  found
}

table presence(is_reached: Bool, is_jumped_over: Bool) -> Presence {
  false | _     => :off_route
  true  | false => :on_route
  true  | true  => :unknown
}
