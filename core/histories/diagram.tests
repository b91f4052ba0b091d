// A history in the model has a slot for each of three variables.
type History = List<Int?>
type Small = Int where 0 <= it <= 4
type Variable = Int where 0 <= it <= 2

// Describes the histories that have an answer in each span that's given, and no other answers.
type Block { spans: [(Small, Small)?; 3] }

fn Diagram.add_blocks(edit self, blocks: [Block]) -> Id {
  var all = no_histories
  for block in blocks {
    var set = empty_history
    for variable, ends in block.spans {
      if ends is some((low, high)) { set = @extend(set, variable, Span { low, high }) }
    }

    all = @union(all, set)
  }

  all
}

fn Block.has(self, history: History) -> Bool {
  every variable in 0..3 {
    match (@spans[variable], history[variable]) {
      (some((low, high)), some(answer)) => low <= answer <= high
      (none, none) => true
      else => false
    }
  }
}

fn Diagram.histories(self, set: Id) -> Set<History> {
  if set == no_histories { return Set() }
  if set == empty_history { return Set.of([List<Int?>.filled(3, none)]) }

  node = @nodes[set]
  var all = @histories(node.others)
  for rest in @histories(node.rest) {
    for answer in node.span.low..=node.span.high {
      var history = copy rest
      history[node.variable] = answer
      all.add(history)
    }
  }

  all
}

fn histories_of(blocks: [Block]) -> Set<History> {
  slots: List<Int?> = [none, 0, 1, 2, 3, 4]
  var all = Set<History>()
  for a in slots {
    for b in slots {
      for c in slots {
        if blocks.any(block => block.has([a, b, c])) { all.add([a, b, c]) }
      }
    }
  }

  all
}

test "a union has the histories of its parts" (blocks: List<Block>) {
  var diagram = Diagram.new([2, 2, 2])
  set = diagram.add_blocks(blocks)
  expect diagram.histories(set) == histories_of(blocks)
}

test "a set has one id, however it was built" (blocks: List<Block>) {
  var diagram = Diagram.new([2, 2, 2])
  forward = diagram.add_blocks(blocks)
  expect diagram.add_blocks(blocks.reversed()) == forward
}

test "answers can be added in any order" (
  blocks: List<Block>,
  variable: Variable,
  low: Small,
  high: Small,
) {
  var diagram = Diagram.new([2, 2, 2]), without = copy blocks, with_span = copy blocks
  for edit block in without { block.spans[variable] = none }
  for edit block in with_span { block.spans[variable] = (low, high) }

  set = diagram.add_blocks(without)
  longer = diagram.extend(set, variable, Span { low, high })
  expect diagram.histories(longer) == histories_of(with_span)
  expect longer == diagram.add_blocks(with_span)
}

test "a split sorts histories by one answer" (
  blocks: List<Block>,
  variable: Variable,
  low: Small,
  high: Small,
) {
  var diagram = Diagram.new([2, 2, 2])
  set = diagram.add_blocks(blocks)
  (inside, outside) = diagram.split(set, variable, Span { low, high })

  all = histories_of(blocks)
  wanted = all.filter(history => history[variable] is some(answer) and low <= answer <= high)
  expect diagram.histories(inside) == wanted
  expect diagram.histories(outside) == all.difference(wanted)
  expect diagram.union(inside, outside) == set
}

test "forgetting blanks the answers that aren't needed" (
  blocks: List<Block>,
  last_uses: [Small; 3],
  now: Small,
) {
  var diagram = Diagram.new(last_uses.map(last => Int(last)))
  set = diagram.add_blocks(blocks)
  shorter = diagram.forget(set, now)

  expected = histories_of(blocks).map(history => {
    List<Int?>.filled_by(3, variable => if last_uses[variable] >= now {
      history[variable]
    } else {
      none
    })
  })

  expect diagram.histories(shorter) == Set.of(expected)
}

test "a span can reach both ends of Int" {
  var diagram = Diagram.new([2, 2, 2])
  set = diagram.extend(empty_history, 0, Span { low: Int.min_value(), high: Int.max_value() })
  end = each(Int.min_value(), Int.max_value())
  (inside, outside) = diagram.split(set, 0, Span { low: end, high: end })
  expect diagram.histories(inside) == Set.of<History>([[end, none, none]])
  expect diagram.union(inside, outside) == set
}
