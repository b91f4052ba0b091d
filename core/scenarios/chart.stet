// Sets of scenarios. A scenario has a number for every variable, and so an answer ready for every
// question, whether or not its route comes to that question.
//
// A set is stored as a decision diagram, which tests just the variables that the set depends on.
// Nothing here recurses, since a set may depend on every row of a long roster.
import ../../proofs/scenarios/decisions { Decision, Scenario, is_choice, is_rewinding }
import ../work { TooCostly }

// Names a set in a Chart.
pub type Id = Size

pub const no_scenarios: Id = 0
pub const all_scenarios: Id = 1

// The scenarios of `high` whose value for `variable` is at least `least`, and the others of `low`.
// `high` tests only lower variables, and `low` may also test the same one for a lower value.
data Node { variable: Int, least: Int, high: Id, low: Id }

// The scenarios of `yes` that are in `test`, and those of `no` that aren't.
data Choice { test: Id, yes: Id, no: Id }

// The credit that a chart earns for each new choice that it's asked to make. So one that stays
// simple can go on for any length of form, and one that keeps doubling is stopped early. With less,
// a long and simple form could run out. With more, a hopeless turn would go on for longer.
const credit_per_choice = 24

pub type Chart {
  nodes: List<Node>,
  // What each set means.
  pub readonly meanings: ProofOnly<List<Decision>>,
  ids: Map<Node, Id> = Map(),
  // Without these results, a shared node would be visited once for each path to it.
  chosen: Map<Choice, Id> = Map(),
  // How many more units of work it may do. It spends one on each node that it works out.
  credit: Int,
}
  claim @meanings.size == @nodes.size and @nodes.size >= 2
  claim @meanings[0] is :nothing and @meanings[1] is :everything
  claim every id in 0..2 { @nodes[id].variable == -1 and @nodes[id].least == 0 }
  claim every id in 2..@nodes.size {
    @nodes[id].high < id
      and @nodes[id].low < id
      and @meanings[id] == meaning_of(@nodes[id], @meanings)
  }
  claim every meaning in @meanings { meaning.is_tidy() }
  claim every node, id in @ids { 2 <= id < @nodes.size and @nodes[id] == node }
  claim every choice, set in @chosen { choice.gives(set, @meanings) }
  // An id keeps its meaning.
  claim every method { (old @meanings).is_prefix_of(@meanings) }

spec fn meaning_of(node: Node, meanings: [Decision]) -> Decision {
  :node(
    node.variable,
    node.least,
    meanings.get(node.high) else :nothing,
    meanings.get(node.low) else :nothing,
  )
}

spec fn Choice.is_among(self, count: Int) -> Bool { @test < count and @yes < count and @no < count }

spec fn Choice.is_open(self, count: Int) -> Bool { @is_among(count) and @test > all_scenarios }

spec fn Choice.gives(self, set: Id, meanings: [Decision]) -> Bool {
  @is_among(meanings.size)
    and set < meanings.size
    and is_choice(meanings[set], meanings[@test], meanings[@yes], meanings[@no])
}

// Whether a node's sets exist, and have only tests that its own may be put above.
spec fn Chart.can_make(self, node: Node) -> Bool {
  node.variable >= 0
    and max(node.high, node.low) < @meanings.size
    and @meanings[node.high].top() < node.variable
    and @meanings[node.low].is_under(node.variable, node.least)
}

// Whether a set has just the scenarios that a node describes.
spec fn Chart.is_set_of(self, set: Id, node: Node) -> Bool {
  set < @meanings.size
    and @meanings[set].is_under(node.variable, node.least + 1)
    and every scenario: Scenario {
      @meanings[set].has(scenario) == meaning_of(node, @meanings).has(scenario)
    }
}

pub fn Chart.new(credit: Int) -> Chart {
  // Stands for the two constant sets, and is below every variable.
  leaf = Node { variable: -1, least: 0, high: 0, low: 0 }
  Chart { nodes: [leaf, leaf], meanings: proof_only([:nothing, :everything]), credit }
}

// Returns the scenarios whose value for the variable is at least `least`.
pub fn Chart.at_least(edit self, variable: Size, least: Int) -> Id {
  claim result < @meanings.size and every scenario: Scenario {
    @meanings[result].has(scenario) == (scenario.value(variable) >= least)
  }

  @make(Node { variable, least, high: all_scenarios, low: no_scenarios })
}

// Returns the scenarios of `yes` that are in `test`, and those of `no` that aren't.
pub fn Chart.choose(edit self, test: Id, yes: Id, no: Id) -> Id fails TooCostly {
  require test < @nodes.size, yes < @nodes.size, no < @nodes.size
  claim if succeeds { Choice { test, yes, no }.gives(result, @meanings) }

  var choice = Choice { test, yes, no }, waiting = List<Choice>()
  if @known(choice) is some(set) { return set }
  @credit += credit_per_choice

  // allow(may-not-terminate): a choice waits only for those of lower nodes, and each is made once.
  loop {
    invariant (waiting.first() else choice) == Choice { test, yes, no }
    invariant choice.is_open(@meanings.size)
      and every other in waiting { other.is_open(@meanings.size) }

    (variable, least) = max(@rank(choice.test), max(@rank(choice.yes), @rank(choice.no)))
    (test_high, test_low) = @halves(choice.test, variable, least)
    (yes_high, yes_low) = @halves(choice.yes, variable, least)
    (no_high, no_low) = @halves(choice.no, variable, least)
    if_high = Choice { test: test_high, yes: yes_high, no: no_high }
    if_low = Choice { test: test_low, yes: yes_low, no: no_low }
    match (@known(if_high), @known(if_low)) {
      (none, _) => waiting.push(replace(edit choice, if_high))
      (_, none) => waiting.push(replace(edit choice, if_low))
      (some(high), some(low)) => {
        @spend()
        set = @make(Node { variable, least, high, low })
        @chosen[choice] = set
        choice = waiting.pop() else return set
      }
    }
  }
}

pub fn Chart.union(edit self, a: Id, b: Id) -> Id fails TooCostly { @choose(a, all_scenarios, b) }

pub fn Chart.intersection(edit self, a: Id, b: Id) -> Id fails TooCostly {
  @choose(a, b, no_scenarios)
}

// Returns the scenarios of `a` that aren't in `b`.
pub fn Chart.difference(edit self, a: Id, b: Id) -> Id fails TooCostly {
  @choose(b, no_scenarios, a)
}

// Returns a choice's set, if that's plain or has been worked out.
fn Chart.known(self, choice: Choice) -> Id? {
  proved require choice.is_among(@meanings.size)
  claim if result is some(set) { choice.gives(set, @meanings) } else { choice.test > all_scenarios }

  Choice { test, yes, no } = choice
  if test == all_scenarios or yes == no { return yes }
  if test == no_scenarios { return no }
  if (yes == all_scenarios or yes == test) and (no == no_scenarios or no == test) { return test }
  @chosen.get(choice)
}

fn Chart.rank(self, set: Id) -> (Int, Int) { (@nodes[set].variable, @nodes[set].least) }

// Returns what a set is if a variable is at least `least`, and what it is otherwise. The set's own
// test mustn't rank above that one.
fn Chart.halves(self, set: Id, variable: Int, least: Int) -> (Id, Id) {
  spec parts = Node { variable, least, high: result.0, low: result.1 }

  proved require set < @meanings.size and variable >= 0
  proved require @meanings[set].is_under(variable, least + 1)
  claim @can_make(parts) and @is_set_of(set, parts)

  node = @nodes[set]
  if node.variable != variable { return (set, set) }
  (node.high, if node.least == least { node.low } else { set })
}

// Returns the scenarios that could become one of the set's by changing the answers to the questions
// at step `start` or later. `asked_at` has the step of each variable.
pub fn Chart.rewind(edit self, set: Id, asked_at: [Size], start: Size) -> Id fails TooCostly {
  require set < @nodes.size
  claim if succeeds {
    result < @meanings.size and is_rewinding(@meanings[result], @meanings[set], asked_at, start)
  }

  if set == no_scenarios or set == all_scenarios { return set }
  var known = Map<Id, Id>.of_pairs([(no_scenarios, no_scenarios), (all_scenarios, all_scenarios)])
  var part = set, waiting = List<Id>()

  // allow(may-not-terminate): a node waits only for those with lower ids, and each is done once.
  loop {
    invariant (old @meanings).is_prefix_of(@meanings) and (waiting.first() else part) == set
    invariant known.has(no_scenarios) and known.has(all_scenarios)
    invariant 2 <= part < @nodes.size and every other in waiting { 2 <= other < @nodes.size }
    invariant every done, wider in known {
      max(done, wider) < @meanings.size
        and is_rewinding(@meanings[wider], @meanings[done], asked_at, start)
    }

    node = @nodes[part]
    match (known.get(node.high), known.get(node.low)) {
      (none, _) => waiting.push(replace(edit part, node.high))
      (_, none) => waiting.push(replace(edit part, node.low))
      (some(high), some(low)) => {
        @spend()
        is_kept = asked_at[node.variable] < start
        wider = if is_kept { @make(Node { ..node, high, low }) } else { @union(high, low) }
        known[part] = wider
        part = waiting.pop() else return wider
      }
    }
  }
}

fn Chart.spend(edit self) fails TooCostly {
  if @credit <= 0 { fail TooCostly {} }
  @credit -= 1
}

// Returns the id of a node's set. Equal sets get the same id, so an empty one is `no_scenarios`.
fn Chart.make(edit self, node: Node) -> Id {
  proved require @can_make(node)
  claim @is_set_of(result, node)

  if @halves(node.low, node.variable, node.least).0 == node.high { return node.low }
  if @ids.get(node) is some(known) { return known }

  id = @nodes.size
  @nodes.push(node)
  @meanings = proof_only(@meanings + [meaning_of(node, @meanings)])
  @ids[node] = id
  id
}
