// Sets of histories. A history is the answers that one route has collected. Each is coded as a
// number, and belongs to a numbered variable.
//
// Thirty missing yes-or-no answers make a billion histories, so a set is stored as a decision
// diagram: histories that are partly alike share nodes, and one node covers a whole span of
// answers.
import ../../proofs/histories/shapes as theory {
  Shape, is_extension, is_forgetting, is_rewinding, is_split, is_union,
}
import ../spans { Span }

// Names a set in a Diagram.
pub type Id = Size

pub const no_histories: Id = 0

// The set that has just the history with no answers.
pub const empty_history: Id = 1

// The set of each history in `rest` with each answer in `span` added for `variable`, together with
// the histories in `others`. Those in `rest` have only lower variables, and those in `others` may
// also have a lower answer for the same one.
data Node { variable: Int, span: Span, rest: Id, others: Id }

pub type Diagram {
  // For each variable, the last step at which its answer is needed.
  pub readonly last_uses: List<Int>,
  nodes: List<Node>,
  // What each set means.
  pub readonly shapes: ProofOnly<List<Shape>>,
  // For each set, the last step at which all of its answers are needed.
  expiries: List<Int>,
  ids: Map<Node, Id> = Map(),
  // Without these results, a shared node would be visited once for each path to it.
  extensions: Map<(Id, Int, Span), Id> = Map(),
  unions: Map<(Id, Id), Id> = Map(),
  splits: Map<(Id, Int, Span), (Id, Id)> = Map(),
  forgotten: Map<(Id, Int), Id> = Map(),
}
  claim @shapes.size == @nodes.size and @expiries.size == @nodes.size and @nodes.size >= 2
  claim @shapes[0] is :nothing and @shapes[1] is :just_empty
  claim @nodes[0].variable == -1 and @nodes[1].variable == -1
  claim every id in 2..@nodes.size {
    @nodes[id].rest < id and @nodes[id].others < id and @shapes[id] == shape_of(@nodes[id], @shapes)
  }
  claim every shape in @shapes { shape.is_tidy() }
  claim every id, shape in @shapes { shape.is_all_needed(@last_uses, @expiries[id]) }
  claim every node, id in @ids { 2 <= id < @nodes.size and @nodes[id] == node }
  claim every (set, variable, span), longer in @extensions {
    max(set, longer) < @shapes.size and is_extension(@shapes[longer], @shapes[set], variable, span)
  }
  claim every (a, b), both in @unions {
    max(max(a, b), both) < @shapes.size and is_union(@shapes[both], @shapes[a], @shapes[b])
  }
  claim every (set, variable, span), (inside, outside) in @splits {
    max(set, max(inside, outside)) < @shapes.size
      and is_split(@shapes[inside], @shapes[outside], @shapes[set], variable, span)
  }
  claim every (set, now), shorter in @forgotten {
    max(set, shorter) < @shapes.size
      and is_forgetting(@shapes[shorter], @shapes[set], @last_uses, now)
  }
  // An id keeps its meaning.
  claim every method {
    (old @shapes).is_prefix_of(@shapes) and @last_uses == old @last_uses
  }

spec fn shape_of(node: Node, shapes: [Shape]) -> Shape {
  :node(
    node.variable,
    node.span,
    shapes.get(node.rest) else :nothing,
    shapes.get(node.others) else :nothing,
  )
}

// Whether a node's sets exist, and have the variables that its own may be put above.
spec fn Diagram.can_make(self, node: Node) -> Bool {
  node.rest < @shapes.size
    and node.others < @shapes.size
    and @shapes[node.rest].top() < node.variable
    and @shapes[node.others].top() <= node.variable
}

// Whether a set has just the histories that a node describes.
spec fn Diagram.is_set_of(self, set: Id, node: Node) -> Bool {
  set < @shapes.size
    and @shapes[set].top() <= node.variable
    and theory.is_same(@shapes[set], shape_of(node, @shapes))
}

pub fn Diagram.new(take last_uses: List<Int>) -> Diagram {
  claim result.last_uses == old last_uses

  // Stands for the two constant sets, and is below every variable.
  leaf = Node { variable: -1, span: Span { low: 0, high: 0 }, rest: 0, others: 0 }
  Diagram {
    last_uses,
    nodes: [leaf, leaf],
    shapes: proof_only([:nothing, :just_empty]),
    expiries: List.filled(2, Int.max_value()),
  }
}

// How many units of work it has done. Each is a result that it has worked out and kept.
pub fn Diagram.work(self) -> Int {
  @extensions.size + @unions.size + @splits.size + @forgotten.size
}

// Adds each answer in the span to each history in the set. None of them may have that variable yet.
pub fn Diagram.extend(edit self, set: Id, variable: Size, span: Span) -> Id {
  require set < @nodes.size
  claim result < @shapes.size and is_extension(@shapes[result], @shapes[set], variable, span)

  node = @nodes[set]
  if node.variable < variable {
    on_top = @make(Node { variable, span, rest: set, others: no_histories })
    proof theory.extends_on_top(@shapes[on_top], @shapes[set], variable, span)
    return on_top
  }

  if node.variable == variable { panic("a route answers a question only once") }
  if @extensions.get((set, variable, span)) is some(known) { return known }

  // allow(may-not-terminate): a node's parts have lower ids than it does.
  rest = @extend(node.rest, variable, span)
  others = @extend(node.others, variable, span)
  longer = @make(Node { ..node, rest, others })
  proof theory.extends_below(
    @shapes[longer],
    @shapes[set],
    @shapes[rest],
    @shapes[others],
    variable,
    span,
  )
  @extensions[(set, variable, span)] = longer
  longer
}

pub fn Diagram.union(edit self, a: Id, b: Id) -> Id {
  require a < @nodes.size, b < @nodes.size
  claim result < @shapes.size and is_union(@shapes[result], @shapes[a], @shapes[b])

  if a == no_histories or a == b { return b }
  if b == no_histories { return a }
  if @unions.get((a, b)) is some(known) { return known }

  (variable, span) = top_slice(@nodes[a], @nodes[b])
  (rest_a, others_a) = @peel(a, variable, span)
  (rest_b, others_b) = @peel(b, variable, span)

  // allow(may-not-terminate): each call has fewer variables, or fewer answers for the highest one.
  rest = @union(rest_a, rest_b)
  others = @union(others_a, others_b)
  both = @make(Node { variable, span, rest, others })
  @unions[(a, b)] = both
  both
}

// Returns the highest variable of two nodes, and the run of its highest answers that each node has
// either all of or none of.
fn top_slice(a: Node, b: Node) -> (Int, Span) {
  (first, second) = if (a.variable, a.span.high) >= (b.variable, b.span.high) {
    (a, b)
  } else {
    (b, a)
  }

  if second.variable < first.variable { return (first.variable, first.span) }

  high = first.span.high
  boundary = if second.span.high < high { second.span.high + 1 } else { second.span.low }
  (first.variable, Span { low: max(first.span.low, boundary), high })
}

// Takes a top slice off a set. Returns the rest of the histories that were in it, and what's left
// of the set.
fn Diagram.peel(edit self, set: Id, variable: Int, slice: Span) -> (Id, Id) {
  proved require set < @shapes.size
    and variable >= max(@nodes[set].variable, 0)
    and slice.low <= slice.high
  proved require if @nodes[set].variable == variable and @nodes[set].span.high == slice.high {
    @nodes[set].span.low <= slice.low
  }

  spec parts = Node { variable, span: slice, rest: result.0, others: result.1 }
  claim @can_make(parts) and @is_set_of(set, parts)

  node = @nodes[set]
  if node.variable != variable or node.span.high != slice.high { return (no_histories, set) }

  (node.rest, @keep_below(node, slice.low, node.others))
}

// Returns the histories whose answer for `variable` is in the span, and then all the others, which
// include those with no answer for it.
pub fn Diagram.split(edit self, set: Id, variable: Size, span: Span) -> (Id, Id) {
  require set < @nodes.size
  claim result.0 < @shapes.size and result.1 < @shapes.size
  claim is_split(@shapes[result.0], @shapes[result.1], @shapes[set], variable, span)

  node = @nodes[set]
  if node.variable < variable {
    proof theory.splits_above(@shapes[set], variable, span)
    return (no_histories, set)
  }

  if @splits.get((set, variable, span)) is some(known) { return known }

  // allow(may-not-terminate): a node's parts have lower ids than it does.
  (others_in, others_out) = @split(node.others, variable, span)
  halves = if node.variable == variable {
    @split_answers(node, span, others_in, others_out)
  } else {
    (rest_in, rest_out) = @split(node.rest, variable, span)
    inside = @make(Node { ..node, rest: rest_in, others: others_in })
    outside = @make(Node { ..node, rest: rest_out, others: others_out })
    (inside, outside)
  }

  @splits[(set, variable, span)] = halves
  halves
}

// Shares out a node's own answers between the two halves of its `others`.
fn Diagram.split_answers(edit self, node: Node, span: Span, inside: Id, outside: Id) -> (Id, Id) {
  proved require @can_make(node) and inside < @shapes.size and outside < @shapes.size
  proved require is_split(
    @shapes[inside],
    @shapes[outside],
    @shapes[node.others],
    node.variable,
    span,
  )
  claim result.0 < @shapes.size and result.1 < @shapes.size
  claim is_split(@shapes[result.0], @shapes[result.1], shape_of(node, @shapes), node.variable, span)

  shared = Span { low: max(node.span.low, span.low), high: min(node.span.high, span.high) }
  if shared.low > shared.high { return (inside, @make(Node { ..node, others: outside })) }

  below = @keep_below(node, shared.low, outside)
  around = @keep_above(node, shared.high, below)
  (@make(Node { ..node, span: shared, others: inside }), around)
}

// Adds to `others` the part of a node whose answers are under the limit.
fn Diagram.keep_below(edit self, node: Node, limit: Int, others: Id) -> Id {
  proved require @can_make(Node { ..node, others })
  claim if limit <= node.span.low {
    result == others
  } else {
    @is_set_of(result, Node { ..node, span: Span { low: node.span.low, high: limit - 1 }, others })
  }

  if limit <= node.span.low { return others }
  @make(Node { ..node, span: Span { low: node.span.low, high: limit - 1 }, others })
}

// Adds to `others` the part of a node whose answers are over the limit.
fn Diagram.keep_above(edit self, node: Node, limit: Int, others: Id) -> Id {
  proved require @can_make(Node { ..node, others })
  claim if limit >= node.span.high {
    result == others
  } else {
    @is_set_of(result, Node { ..node, span: Span { low: limit + 1, high: node.span.high }, others })
  }

  if limit >= node.span.high { return others }
  @make(Node { ..node, span: Span { low: limit + 1, high: node.span.high }, others })
}

// Drops from each history the answers that aren't needed from step `now` on. Histories that
// differed only in those become one.
pub fn Diagram.forget(edit self, set: Id, now: Size) -> Id {
  require set < @nodes.size
  claim result < @shapes.size and is_forgetting(@shapes[result], @shapes[set], @last_uses, now)

  if @expiries[set] >= now {
    proof theory.forgets_nothing(@shapes[set], @last_uses, now, @expiries[set])
    return set
  }

  if @forgotten.get((set, now)) is some(known) { return known }

  node = @nodes[set]

  // allow(may-not-terminate): a node's parts have lower ids than it does.
  rest = @forget(node.rest, now)
  others = @forget(node.others, now)
  shorter = if @last_uses[node.variable] >= now {
    @make(Node { ..node, rest, others })
  } else {
    @union(rest, others)
  }

  @forgotten[(set, now)] = shorter
  shorter
}

// Drops from each history the answers that were given at step `start` or later. `asked_at` has the
// step of each variable.
pub fn Diagram.rewind(edit self, set: Id, asked_at: [Size], start: Size) -> Id {
  require set < @nodes.size
  claim result < @shapes.size and is_rewinding(@shapes[result], @shapes[set], asked_at, start)

  var known = Map<Id, Id>()
  @rewind_node(set, asked_at, start, edit known)
}

spec fn Diagram.are_rewound(self, known: Map<Id, Id>, asked_at: [Size], start: Int) -> Bool {
  every set, shorter in known {
    max(set, shorter) < @shapes.size
      and is_rewinding(@shapes[shorter], @shapes[set], asked_at, start)
  }
}

fn Diagram.rewind_node(
  edit self,
  set: Id,
  asked_at: [Size],
  start: Size,
  edit known: Map<Id, Id>,
) -> Id {
  proved require set < @shapes.size and @are_rewound(known, asked_at, start)
  claim result < @shapes.size and is_rewinding(@shapes[result], @shapes[set], asked_at, start)
  claim @are_rewound(known, asked_at, start)

  if set == no_histories or set == empty_history { return set }
  if known.get(set) is some(shorter) { return shorter }

  node = @nodes[set]

  // allow(may-not-terminate): a node's parts have lower ids than it does.
  rest = @rewind_node(node.rest, asked_at, start, edit known)
  others = @rewind_node(node.others, asked_at, start, edit known)
  shorter = if asked_at[node.variable] < start {
    @make(Node { ..node, rest, others })
  } else {
    @union(rest, others)
  }

  known[set] = shorter
  shorter
}

// Returns the id of a node's set. Equal sets get the same id, which is what keeps a diagram small.
fn Diagram.make(edit self, node: Node) -> Id {
  proved require @can_make(node)
  claim @is_set_of(result, node)

  if node.rest == no_histories or node.span.low > node.span.high { return node.others }

  joined = join_neighbor(node, @nodes[node.others])
  if @ids.get(joined) is some(known) { return known }

  id = @nodes.size
  @nodes.push(joined)
  @shapes = proof_only(@shapes + [shape_of(joined, @shapes)])
  @expiries.push(
    min(@last_uses[joined.variable], min(@expiries[joined.rest], @expiries[joined.others]))
  )
  @ids[joined] = id
  id
}

// Makes one node of two whose spans touch, if the rest of their histories are the same.
fn join_neighbor(node: Node, next: Node) -> Node {
  touches = next.span.high < node.span.low and next.span.high + 1 == node.span.low
  if next.variable != node.variable or next.rest != node.rest or not touches { return node }

  Node { ..node, span: Span { low: next.span.low, high: node.span.high }, others: next.others }
}
