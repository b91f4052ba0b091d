// What a chart's nodes mean. Nothing here is compiled.

// A number for each variable. It's 0 unless it has been set.
pub spec type Scenario = zeros | setting(Scenario, Int, Int)

pub spec fn Scenario.value(self, wanted: Int) -> Int {
  :setting(others, variable, value) = self else return 0
  if variable == wanted { value } else { others.value(wanted) }
}

// A set of scenarios as a tree, with no ids or sharing. A node's parts are the same as a Node's.
pub spec type Decision = nothing | everything | node(Int, Int, Decision, Decision)

pub spec fn Decision.has(self, scenario: Scenario) -> Bool {
  :node(variable, least, high, low) = self else return self is :everything
  if scenario.value(variable) >= least { high.has(scenario) } else { low.has(scenario) }
}

pub spec fn Decision.top(self) -> Int {
  if self is :node(variable, _, _, _) { variable } else { -1 }
}

pub spec fn Decision.least(self) -> Int {
  if self is :node(_, least, _, _) { least } else { 0 }
}

// Whether its first test ranks below a test of this variable for this value.
pub spec fn Decision.is_under(self, variable: Int, least: Int) -> Bool {
  @top() < variable or (@top() == variable and @least() < least)
}

pub spec fn Decision.is_no_higher(self, other: Decision) -> Bool {
  @is_under(other.top(), other.least() + 1)
}

// Its tests are in order, and no node is empty.
pub spec fn Decision.is_tidy(self) -> Bool {
  :node(variable, least, high, low) = self else return true
  variable >= 0
    and (high is not :nothing or low is not :nothing)
    and high.top() < variable
    and low.is_under(variable, least)
    and high.is_tidy()
    and low.is_tidy()
}

pub spec fn is_choice(chosen: Decision, test: Decision, yes: Decision, no: Decision) -> Bool {
  (chosen.is_no_higher(test) or chosen.is_no_higher(yes) or chosen.is_no_higher(no))
    and every scenario: Scenario {
      chosen.has(scenario) == if test.has(scenario) { yes.has(scenario) } else { no.has(scenario) }
    }
}

// Whether a variable's question comes before step `start`. `asked_at` has each one's step.
pub spec fn is_early(variable: Int, asked_at: [Int], start: Int) -> Bool {
  asked_at.get(variable) is some(step) and step < start
}

// Whether the set has a scenario whose early values are the same as this one's.
pub spec fn Decision.can_have(self, scenario: Scenario, asked_at: [Int], start: Int) -> Bool {
  :node(variable, least, high, low) = self else return self is :everything
  (if_high, if_low) =
    (high.can_have(scenario, asked_at, start), low.can_have(scenario, asked_at, start))
  if not is_early(variable, asked_at, start) { return if_high or if_low }
  if scenario.value(variable) >= least { if_high } else { if_low }
}

pub spec fn is_rewinding(wider: Decision, set: Decision, asked_at: [Int], start: Int) -> Bool {
  wider.is_no_higher(set) and every scenario: Scenario {
    wider.has(scenario) == set.can_have(scenario, asked_at, start)
  }
}

// That scenario of the set.
pub spec fn Decision.example(self, like: Scenario, asked_at: [Int], start: Int) -> Scenario {
  :node(variable, least, high, low) = self else return like
  (if_high, if_low) = (high.example(like, asked_at, start), low.example(like, asked_at, start))
  if is_early(variable, asked_at, start) {
    return if like.value(variable) >= least { if_high } else { if_low }
  }

  if high.can_have(like, asked_at, start) { return :setting(if_high, variable, least) }
  if low.top() == variable { if_low } else { :setting(if_low, variable, least - 1) }
}

proof fn ignores_higher(set: Decision, scenario: Scenario, variable: Int, value: Int) {
  require set.is_tidy(), set.top() < variable
  claim set.has(:setting(scenario, variable, value)) == set.has(scenario)

  if set is :node(_, _, high, low) {
    ignores_higher(high, scenario, variable, value)
    ignores_higher(low, scenario, variable, value)
  }
}

pub proof fn has_example(set: Decision, like: Scenario, asked_at: [Int], start: Int) {
  spec example = set.example(like, asked_at, start)

  require set.is_tidy(), set.can_have(like, asked_at, start)

  claim set.has(example)
  claim every variable in 0..asked_at.size {
    if is_early(variable, asked_at, start) { example.value(variable) == like.value(variable) }
  }

  claim if set is :node(variable, least, _, _) and not is_early(variable, asked_at, start) {
    example.value(variable) <= least
  }

  if set is :node(variable, least, high, low) {
    if high.can_have(like, asked_at, start) {
      has_example(high, like, asked_at, start)
      ignores_higher(high, high.example(like, asked_at, start), variable, least)
    }

    if low.can_have(like, asked_at, start) {
      has_example(low, like, asked_at, start)
      if low.top() < variable {
        ignores_higher(low, low.example(like, asked_at, start), variable, least - 1)
      }
    }
  }
}

proof fn can_have_any(set: Decision) {
  require set.is_tidy()
  claim set.can_have(:zeros, [], 0) == (set is not :nothing)

  if set is :node(_, _, high, low) {
    can_have_any(high)
    can_have_any(low)
  }
}

pub proof fn only_nothing_is_empty(set: Decision) {
  require set.is_tidy()
  claim (set is not :nothing) == any scenario: Scenario { set.has(scenario) }

  can_have_any(set)
  if set is not :nothing { has_example(set, :zeros, [], 0) }
}
