// Follows every possible route by working out which scenarios lead to each step.
//
// A scenario has an answer ready for each question, so it has just one route. Nothing is remembered
// along the way: a test of an answer becomes the set of scenarios that come to that question and
// give it that answer. So a known answer costs nothing, and nor does a blank one once the routes
// that it parted have met again.
import ./chart { Chart, Id, all_scenarios, no_scenarios }
import ./diagram { Span, TooCostly }
import ./route { Exits, Findings }
import ./steps { Step, Test, any_answer }
import ./variables { Variables }

// Returns none if it would take more work than the allowance.
pub fn follow_scenarios(steps: [Step], variables: Variables, allowance: Int) -> Findings? {
  explore(steps, variables, allowance) catch TooCostly {} { return none }
}

fn explore(steps: [Step], variables: Variables, allowance: Int) -> Findings fails TooCostly {
  var explorer = Explorer(steps, variables, allowance), found = Findings { exits: [], trap: none }
  for at, step in steps {
    if found.trap is none and step is :again(start) and not explorer.can_all_escape(start, at) {
      found.trap = at
    }

    found.exits.push(explorer.advance(at))
  }

  found
}

type Explorer {
  steps: [Step],
  variables: read Variables,
  chart: Chart,
  // For each step, and for the end, the scenarios whose routes have been sent there.
  arrivals: List<Id>,
  // For each step so far, the scenarios that jump from it.
  jumpers: List<Id> = [],
}

fn Explorer.new(steps: [Step], variables: Variables, allowance: Int) -> Explorer {
  var arrivals = List.filled(steps.size + 1, no_scenarios)
  arrivals[0] = all_scenarios
  Explorer { steps, variables, chart: Chart(allowance), arrivals }
}

// Takes the routes that have arrived at a step on to their next ones.
fn Explorer.advance(edit self, at: Size) -> Exits fails TooCostly {
  (step, arrived) = (@steps[at], @arrivals[at])
  var continuing = if step is :again(_) { no_scenarios } else { arrived }, jumping = no_scenarios
  if arrived != no_scenarios and step is :jump(jump) and jump.to > at + 1 {
    passing = @passing(jump.when, at)
    jumping = @chart.intersection(passing, arrived)
    continuing = @chart.difference(arrived, passing)
    @arrivals[jump.to] = @chart.union(jumping, @arrivals[jump.to])
  }

  @arrivals[at + 1] = @chart.union(continuing, @arrivals[at + 1])
  @jumpers.push(jumping)
  Exits { continues: continuing != no_scenarios, jumps: jumping != no_scenarios }
}

// Returns the scenarios whose answers before step `now` pass a test.
fn Explorer.passing(edit self, test: Test, now: Size) -> Id fails TooCostly {
  match test {
    :answer_in(step, span) => @answering(step, span, now)
    :answered(step) => @answering(step, any_answer, now)
    :opposite(inner) => @chart.difference(all_scenarios, @passing(inner, now))
    :all(parts) => {
      var passing = all_scenarios
      for part in parts { passing = @chart.intersection(@passing(part, now), passing) }
      passing
    }
    :at_least(least, parts) => @passing_enough(least, parts, now)
  }
}

// Returns the scenarios that pass at least `least` of the parts.
fn Explorer.passing_enough(edit self, least: Int, parts: [Test], now: Size) -> Id fails TooCostly {
  if least <= 0 { return all_scenarios }
  if least > parts.size { return no_scenarios }

  // Those that have passed at least none of the parts so far, then at least one, and so on.
  var by_count = List.filled(least + 1, no_scenarios)
  by_count[0] = all_scenarios
  for part in parts {
    passing = @passing(part, now)
    for count in reverse 1..least + 1 {
      by_count[count] = @chart.choose(passing, by_count[count - 1], by_count[count])
    }
  }

  by_count[least]
}

// Returns the scenarios that come to a question before step `now`, and give it an answer in a span.
//
// A value over the question's answers stands for the highest. One under them stands for a blank if
// it may be blank, and otherwise for the lowest. So every scenario is a possible one.
fn Explorer.answering(edit self, step: Size, span: Span, now: Size) -> Id fails TooCostly {
  if step >= now { return no_scenarios }
  :ask(ask) = @steps[step] else return no_scenarios
  (low, high) = (max(span.low, ask.answers.low), min(span.high, ask.answers.high))
  if low > high { return no_scenarios }

  variable = @variables.of_step[step]
  var giving = all_scenarios
  if low > ask.answers.low or ask.may_be_blank { giving = @chart.at_least(variable, low) }
  if high < ask.answers.high {
    giving = @chart.difference(giving, @chart.at_least(variable, high + 1))
  }

  @chart.intersection(giving, @arrivals[step])
}

// Whether each scenario that comes to the `again` at `end` could have left the repetition that
// begins at `start`, with other answers from there on.
fn Explorer.can_all_escape(edit self, start: Size, end: Size) -> Bool fails TooCostly {
  if @arrivals[end] == no_scenarios { return true }

  var escapes = no_scenarios
  for at in start..end {
    if @steps[at] is :jump(jump) and jump.to > end { escapes = @chart.union(@jumpers[at], escapes) }
  }

  could_escape = @chart.rewind(escapes, @variables.steps, start)
  @chart.difference(@arrivals[end], could_escape) == no_scenarios
}
