// Sets of histories. A history is the answers that one route has collected, in the order of its
// steps, with each answer coded as a number.
//
// Thirty missing yes-or-no answers make a billion histories, so a set is stored as a decision
// diagram: histories that begin alike share nodes, and one node covers a whole span of answers.

// The numbers from low to high, including both. It's empty if low is greater.
pub data Span { low: Int, high: Int }

pub fn Span.has(self, number: Int) -> Bool { @low <= number <= @high }

// Names a set in a Diagram.
pub type Id = Size

pub const no_histories: Id = 0

// The set that has just the history with no answers.
pub const empty_history: Id = 1

// The set of each history in `earlier` followed by each answer in `span` at `step`, together with
// the histories in `others`. Those end in a lower answer at the same step, or at an earlier step.
data Node { step: Int, span: Span, earlier: Id, others: Id }

pub type Diagram {
  // For each step, the last step at which its answer is needed.
  pub readonly last_uses: List<Int>,
  nodes: List<Node>,
  // For each set, the last step at which all of its answers are needed.
  expiries: List<Int>,
  ids: Map<Node, Id> = Map(),
  // Without these results, a shared node would be visited once for each path to it.
  unions: Map<(Id, Id), Id> = Map(),
  splits: Map<(Id, Int, Span), (Id, Id)> = Map(),
  forgotten: Map<(Id, Int), Id> = Map(),
}

pub fn Diagram.new(take last_uses: List<Int>) -> Diagram {
  // Stands for the two constant sets, which come before every step.
  leaf = Node { step: -1, span: Span { low: 0, high: 0 }, earlier: 0, others: 0 }
  Diagram { last_uses, nodes: [leaf, leaf], expiries: List.filled(2, Int.max_value()) }
}

// Follows each history in the set with each answer in the span. They all have to end before `step`.
pub fn Diagram.extend(edit self, set: Id, step: Size, span: Span) -> Id {
  @make(Node { step, span, earlier: set, others: no_histories })
}

pub fn Diagram.union(edit self, a: Id, b: Id) -> Id {
  if a == no_histories or a == b { return b }
  if b == no_histories { return a }
  if @unions.get((a, b)) is some(known) { return known }

  (step, span) = top_slice(@nodes[a], @nodes[b])
  (earlier_a, others_a) = @peel(a, step, span)
  (earlier_b, others_b) = @peel(b, step, span)
  earlier = @union(earlier_a, earlier_b)
  others = @union(others_a, others_b)
  both = @make(Node { step, span, earlier, others })
  @unions[(a, b)] = both
  both
}

// Returns the latest step of two nodes, and the run of its highest answers that each node has
// either all of or none of.
fn top_slice(a: Node, b: Node) -> (Int, Span) {
  (first, second) = if (a.step, a.span.high) >= (b.step, b.span.high) { (a, b) } else { (b, a) }
  if second.step < first.step { return (first.step, first.span) }

  high = first.span.high
  boundary = if second.span.high < high { second.span.high + 1 } else { second.span.low }
  (first.step, Span { low: max(first.span.low, boundary), high })
}

// Takes a top slice off a set. Returns the histories that came before it, and the rest of the set.
fn Diagram.peel(edit self, set: Id, step: Int, slice: Span) -> (Id, Id) {
  node = @nodes[set]
  if node.step != step or node.span.high != slice.high { return (no_histories, set) }

  (node.earlier, @keep_below(node, slice.low, node.others))
}

// Returns the histories whose answer at `step` is in the span, and then all the others, which
// include those with no answer there.
pub fn Diagram.split(edit self, set: Id, step: Size, span: Span) -> (Id, Id) {
  node = @nodes[set]
  if node.step < step { return (no_histories, set) }
  if @splits.get((set, step, span)) is some(known) { return known }

  (others_in, others_out) = @split(node.others, step, span)
  halves = if node.step == step {
    @split_answers(node, span, others_in, others_out)
  } else {
    (earlier_in, earlier_out) = @split(node.earlier, step, span)
    inside = @make(Node { ..node, earlier: earlier_in, others: others_in })
    outside = @make(Node { ..node, earlier: earlier_out, others: others_out })
    (inside, outside)
  }

  @splits[(set, step, span)] = halves
  halves
}

// Shares out a node's own answers between the two halves of its `others`.
fn Diagram.split_answers(edit self, node: Node, span: Span, inside: Id, outside: Id) -> (Id, Id) {
  shared = Span { low: max(node.span.low, span.low), high: min(node.span.high, span.high) }
  if shared.low > shared.high { return (inside, @make(Node { ..node, others: outside })) }

  below = @keep_below(node, shared.low, outside)
  around = @keep_above(node, shared.high, below)
  (@make(Node { ..node, span: shared, others: inside }), around)
}

// Adds to `others` the part of a node whose answers are under the limit.
fn Diagram.keep_below(edit self, node: Node, limit: Int, others: Id) -> Id {
  if limit <= node.span.low { return others }
  @make(Node { ..node, span: Span { low: node.span.low, high: limit - 1 }, others })
}

// Adds to `others` the part of a node whose answers are over the limit.
fn Diagram.keep_above(edit self, node: Node, limit: Int, others: Id) -> Id {
  if limit >= node.span.high { return others }
  @make(Node { ..node, span: Span { low: limit + 1, high: node.span.high }, others })
}

// Drops from each history the answers that aren't needed from step `now` on. Histories that
// differed only in those become one.
pub fn Diagram.forget(edit self, set: Id, now: Size) -> Id {
  if @expiries[set] >= now { return set }
  if @forgotten.get((set, now)) is some(known) { return known }

  node = @nodes[set]
  earlier = @forget(node.earlier, now)
  others = @forget(node.others, now)
  shorter = if @last_uses[node.step] >= now {
    @make(Node { ..node, earlier, others })
  } else {
    @union(earlier, others)
  }

  @forgotten[(set, now)] = shorter
  shorter
}

// Returns the id of a node's set. Equal sets get the same id, which is what keeps a diagram small.
fn Diagram.make(edit self, node: Node) -> Id {
  if node.earlier == no_histories or node.span.low > node.span.high { return node.others }

  joined = join_neighbor(node, @nodes[node.others])
  if @ids.get(joined) is some(known) { return known }

  id = @nodes.size
  @nodes.push(joined)
  @expiries.push(
    min(@last_uses[joined.step], min(@expiries[joined.earlier], @expiries[joined.others]))
  )
  @ids[joined] = id
  id
}

// Makes one node of two whose spans touch, if they have the same earlier histories.
fn join_neighbor(node: Node, next: Node) -> Node {
  touches = next.span.high < node.span.low and next.span.high + 1 == node.span.low
  if next.step != node.step or next.earlier != node.earlier or not touches { return node }

  Node { ..node, span: Span { low: next.span.low, high: node.span.high }, others: next.others }
}
