// A scenario in the model has one of four values for each of three variables.
type Values = [Int; 3]
type Variable = Int where 0 <= it <= 2
type Least = Int where 1 <= it <= 3

// Makes a set, perhaps from some that were made before it.
type Move = at_least(Variable, Least) | choose(u8, u8, u8)

fn all_values() -> List<Values> { List.filled_by(64, n => [n % 4, n / 4 % 4, n / 16]) }

fn Chart.has(self, set: Id, values: Values) -> Bool {
  if set <= all_scenarios { return set == all_scenarios }
  node = @nodes[set]
  @has(if values[node.variable] >= node.least { node.high } else { node.low }, values)
}

fn Chart.members(self, set: Id) -> List<Values> { all_values().filter(values => @has(set, values)) }

// Returns the two constant sets, and then each move's.
fn Chart.play(edit self, moves: [Move]) -> List<Id> {
  var sets: List<Id> = [no_scenarios, all_scenarios]
  for move in moves {
    sets.push(match move {
      :at_least(variable, least) => @at_least(variable, least)
      :choose(a, b, c) => @choose(sets[a % sets.size], sets[b % sets.size], sets[c % sets.size])
    })
  }

  sets
}

test "each set has the scenarios that it was asked for" (moves: List<Move>) {
  var chart = Chart(credit: 1_000_000)
  sets = chart.play(moves)
  for done, move in moves {
    expected = all_values().filter(values => match move {
      :at_least(variable, least) => values[variable] >= least
      :choose(a, b, c) => {
        picked = if chart.has(sets[a % (done + 2)], values) { b } else { c }
        chart.has(sets[picked % (done + 2)], values)
      }
    })

    expect chart.members(sets[done + 2]) == expected
  }
}

test "a set has one id, however it was built" (moves: List<Move>) {
  var chart = Chart(credit: 1_000_000)
  sets = Set.of(chart.play(moves)).keys()
  expect Set.of(sets.map(set => chart.members(set))).size == sets.size
}

test "rewinding lets the later answers be anything" (moves: List<Move>, start: Variable) {
  asked_at: List<Size> = [1, 2, 0]
  var chart = Chart(credit: 1_000_000)
  for set in chart.play(moves).last_items(3) {
    members = chart.members(set)
    expected = all_values().filter(values => members.any(member => {
      every at in 0..3 { asked_at[at] >= start or member[at] == values[at] }
    }))

    wider = chart.rewind(set, asked_at, start)
    expect chart.members(wider) == expected
  }
}

// Returns the scenarios in which some variable below `count` is positive, as is the one that's
// `apart` above it.
fn Chart.any_pair(edit self, count: Size, apart: Size) -> Id {
  var set = no_scenarios
  for variable in 0..count {
    set = @union(@intersection(@at_least(variable, 1), @at_least(variable + apart, 1)), set)
  }

  set
}

test "a set may depend on more variables than there's room for calls" {
  var chart = Chart(credit: 0)
  set = chart.any_pair(400_000, apart: 0)
  expect chart.union(chart.difference(all_scenarios, set), set) == all_scenarios

  chart.credit = 1_000_000
  expect chart.rewind(set, List<Size>.filled(400_000, 0), start: 0) == all_scenarios
}

test "a chart that keeps doubling gives up" {
  var chart = Chart(credit: 1000)
  expect chart.any_pair(40, apart: 40) fails TooCostly {}
}
