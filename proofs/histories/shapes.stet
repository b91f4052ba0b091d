// What a diagram's nodes mean, and why each operation on them is right. Nothing here is compiled.
import ../../core/last_uses { is_needed }
import ../../core/spans { Span }
import ./histories { History }

// A set of histories as a tree, with no ids or sharing. A node's parts are the same as a Node's.
pub spec type Shape = nothing | just_empty | node(Int, Span, Shape, Shape)

pub spec fn Shape.has(self, history: History) -> Bool {
  match self {
    :nothing => false
    :just_empty => history is :empty
    :node(variable, span, rest, others) => others.has(history)
      or (history is :entry(first, answer, tail)
        and first == variable
        and span.low <= answer <= span.high
        and rest.has(tail))
  }
}

pub spec fn Shape.top(self) -> Int {
  if self is :node(variable, _, _, _) { variable } else { -1 }
}

// Its variables are in order, and no node is empty.
pub spec fn Shape.is_tidy(self) -> Bool {
  :node(variable, span, rest, others) = self else return true
  variable >= 0
    and span.low <= span.high
    and rest is not :nothing
    and rest.top() < variable
    and others.top() <= variable
    and rest.is_tidy()
    and others.is_tidy()
}

pub spec fn Shape.example(self) -> History {
  claim if @is_tidy() and self is not :nothing { @has(result) }

  if self is :node(variable, span, rest, _) {
    :entry(variable, span.low, rest.example())
  } else {
    :empty
  }
}

pub proof fn members_are_sorted(shape: Shape, history: History) {
  require shape.is_tidy()
  claim if shape.has(history) { history.is_sorted() and history.top() <= shape.top() }

  if shape is :node(_, _, rest, others) {
    members_are_sorted(others, history)
    if history is :entry(_, _, tail) { members_are_sorted(rest, tail) }
  }
}

pub spec fn is_same(a: Shape, b: Shape) -> Bool {
  every history: History { a.has(history) == b.has(history) }
}

pub spec fn is_union(both: Shape, a: Shape, b: Shape) -> Bool {
  both.top() <= max(a.top(), b.top())
    and every history: History { both.has(history) == (a.has(history) or b.has(history)) }
}

pub spec fn is_split(inside: Shape, outside: Shape, set: Shape, variable: Int, span: Span) -> Bool {
  inside.top() <= set.top() and outside.top() <= set.top() and every history: History {
    inside.has(history) == (set.has(history) and history.has_answer_in(variable, span))
      and outside.has(history) == (set.has(history) and not history.has_answer_in(variable, span))
  }
}

pub spec fn is_extension(longer: Shape, set: Shape, variable: Int, span: Span) -> Bool {
  longer.top() <= max(set.top(), variable) and every history: History {
    longer.has(history)
      == (history.is_sorted()
        and history.has_answer_in(variable, span)
        and set.has(history.removing(variable)))
  }
}

// Whether some history of the set has this one as its needed part.
pub spec fn Shape.has_part(self, history: History, last_uses: [Int], now: Int) -> Bool {
  :node(variable, span, rest, others) = self else return @has(history)
  others.has_part(history, last_uses, now)
    or if is_needed(last_uses, variable, now) {
      history is :entry(first, answer, tail)
        and first == variable
        and span.low <= answer <= span.high
        and rest.has_part(tail, last_uses, now)
    } else {
      rest.has_part(history, last_uses, now)
    }
}

pub spec fn is_forgetting(shorter: Shape, set: Shape, last_uses: [Int], now: Int) -> Bool {
  shorter.top() <= set.top() and every history: History {
    shorter.has(history) == set.has_part(history, last_uses, now)
  }
}

// Going back is forgetting with time reversed: an answer that was given at step 5 is "needed" until
// step -5.
pub spec fn reversed_times(asked_at: [Int]) -> [Int] { asked_at.map(step => -step) }

pub spec fn is_rewinding(shorter: Shape, set: Shape, asked_at: [Int], start: Int) -> Bool {
  is_forgetting(shorter, set, reversed_times(asked_at), 1 - start)
}

pub proof fn needed_part_is_had(set: Shape, history: History, last_uses: [Int], now: Int) {
  claim if set.has(history) { set.has_part(history.needed(last_uses, now), last_uses, now) }

  if set is :node(_, _, rest, others) {
    needed_part_is_had(others, history, last_uses, now)
    if history is :entry(_, _, tail) { needed_part_is_had(rest, tail, last_uses, now) }
  }
}

// A history of the set whose needed part is the one that's given.
pub spec fn Shape.whole(self, part: History, last_uses: [Int], now: Int) -> History {
  claim if @is_tidy() and @has_part(part, last_uses, now) {
    @has(result) and result.needed(last_uses, now) == part
  }

  :node(variable, span, rest, others) = self else return part
  if others.has_part(part, last_uses, now) { return others.whole(part, last_uses, now) }
  if is_needed(last_uses, variable, now) and part is :entry(_, answer, tail) {
    return :entry(variable, answer, rest.whole(tail, last_uses, now))
  }

  :entry(variable, span.low, rest.whole(part, last_uses, now))
}

pub spec fn Shape.is_all_needed(self, last_uses: [Int], now: Int) -> Bool {
  :node(variable, _, rest, others) = self else return true
  is_needed(last_uses, variable, now)
    and rest.is_all_needed(last_uses, now)
    and others.is_all_needed(last_uses, now)
}

pub proof fn needed_sooner(set: Shape, last_uses: [Int], now: Int, later: Int) {
  about set.is_all_needed(last_uses, now), set.is_all_needed(last_uses, later)
  claim if now <= later and set.is_all_needed(last_uses, later) {
    set.is_all_needed(last_uses, now)
  }
}

pub proof fn forgets_nothing(set: Shape, last_uses: [Int], now: Int, expiry: Int) {
  require now <= expiry, set.is_all_needed(last_uses, expiry)
  claim is_forgetting(set, set, last_uses, now)
}

pub proof fn splits_above(set: Shape, variable: Int, span: Span) {
  require set.is_tidy(), set.top() < variable
  claim is_split(:nothing, set, set, variable, span)
}

pub proof fn extends_on_top(longer: Shape, set: Shape, variable: Int, span: Span) {
  require set.is_tidy(), set.top() < variable, longer.top() <= variable
  require is_same(longer, :node(variable, span, set, :nothing))
  claim is_extension(longer, set, variable, span)

  prove every history: History {
    longer.has(history)
      == (history.is_sorted()
        and history.has_answer_in(variable, span)
        and set.has(history.removing(variable)))
  } by {
    members_are_sorted(set, history.removing(variable))
  }
}

pub proof fn extends_below(
  longer: Shape,
  set: Shape,
  longer_rest: Shape,
  longer_others: Shape,
  variable: Int,
  span: Span,
) {
  require set.is_tidy(), set.top() > variable >= 0, longer.is_tidy(), longer.top() <= set.top()
  require set is :node(top, answers, rest, others)
    and is_extension(longer_rest, rest, variable, span)
    and is_extension(longer_others, others, variable, span)
    and is_same(longer, :node(top, answers, longer_rest, longer_others))
  claim is_extension(longer, set, variable, span)

  prove every history: History {
    longer.has(history)
      == (history.is_sorted()
        and history.has_answer_in(variable, span)
        and set.has(history.removing(variable)))
  } by {
    members_are_sorted(longer, history)
  }
}
