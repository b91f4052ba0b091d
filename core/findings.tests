// What both ways of following the routes find in lists of steps that are written out or random.
import random { Rng }
import ./histories/tracer { follow_histories }
import ./last_uses { find_last_uses }
import ./scenarios/explorer { follow_scenarios }
import ./spans { Span }
import ./steps { Ask, Jump, Test, any_answer }
import ./variables { choose_orders, in_printed_order }

const yes = Span { low: 0, high: 0 }
const no = Span { low: 1, high: 1 }
const either = Span { low: 0, high: 1 }

fn ask(answers: Span) -> Step { :ask(Ask { answers }) }

fn jump_if(step: Size, span: Span, to: Size) -> Step {
  :jump(Jump { when: :answer_in(step, span), to })
}

// Both ways of following the routes have to agree.
fn presences_of(steps: [Step]) -> List<Presence> {
  tuned = choose_orders(steps, find_last_uses(steps))[0]
  expected = follow_histories(steps, tuned, work_limit: 10_000_000) else panic("too costly")
  for variables in [in_printed_order(steps), tuned] {
    if follow_scenarios(steps, variables, credit: 100_000) is some(found) {
      expect found == expected
    } else {
      // A long list may be too costly in one order, but a short one never is.
      expect steps.size > 100
    }
  }

  presences(steps, expected.exits)
}

expect presences_of([]) == []

test "a step that may be jumped over is unknown, and the routes meet again after it" {
  (answers, expected) =
    each((yes, Presence.on_route), (no, Presence.off_route), (either, Presence.unknown))
  steps = [ask(answers), jump_if(0, no, to: 3), ask(either), ask(either)]
  expect presences_of(steps) == [:on_route, :on_route, expected, :on_route]
}

test "a missing answer that's tested twice is the same both times" {
  steps = [ask(either), jump_if(0, no, to: 4), jump_if(0, yes, to: 4), ask(either), ask(either)]
  expect presences_of(steps)[3..] == [:off_route, :on_route]
}

test "a question has an answer on every route that asks it, unless it may be blank" {
  (may_be_blank, expected) = each((false, Presence.off_route), (true, Presence.unknown))
  steps = [
    Step.ask(Ask { answers: each(yes, either, any_answer), may_be_blank }),
    Step.jump(Jump { when: :answered(0), to: 3 }),
    ask(either),
  ]

  expect presences_of(steps)[2] == expected
}

// Every answer is missing, so there are more than 2^200 routes.
test "many screening questions can each open a later module that has its own exit" {
  count = 200
  end = count * 4 + 1
  var steps = List.filled(count, ask(either))
  for screener in 0..count {
    at = steps.size
    steps.extend([jump_if(screener, no, to: at + 3), ask(either), jump_if(at + 1, no, to: end - 1)])
  }

  steps.push(ask(either))
  found = presences_of(steps)
  expect found[count + 1..end - 1].all(each_step => each_step == :unknown)
  expect found[end - 1] == :on_route
}

test "a count of many missing answers is the same both times that it's tested" {
  parts = List.filled_by(40, step => Test.answer_in(step, yes))
  (least, expected) = each((19, Presence.unknown), (20, Presence.off_route))
  steps = List.filled(40, ask(either)) + [
    Step.jump(Jump { when: :at_least(20, parts), to: 43 }),
    Step.jump(Jump { when: :opposite(:at_least(least, parts)), to: 43 }),
    ask(either),
  ]

  expect presences_of(steps)[42] == expected
}

test "a loop whose own answer is tested later traps only the routes that can't leave it" {
  (before, expected) = each<(Span, Size?)>((yes, none), (either, 4))
  steps = [
    ask(before),
    jump_if(0, no, to: 4),
    ask(either),
    jump_if(2, no, to: 5),
    Step.again(1),
    jump_if(2, yes, to: 7),
    ask(either),
  ]

  order = in_printed_order(steps)
  expect follow_histories(steps, order, work_limit: 100) is some(found) and found.trap == expected
  expect follow_scenarios(steps, order, credit: 100) is some(found) and found.trap == expected
}

// Follows each route by itself. A route has the steps that it visited, with their answers.
fn all_routes(steps: [Step], at: Int, route: Map<Int, Int?>) -> List<Map<Int, Int?>> {
  step = steps.get(at) else return [route]
  var answers: List<Int?> = [none], next = at + 1
  match step {
    :ask(open) => {
      if not open.may_be_blank { answers.clear() }
      for answer in open.answers.low..=open.answers.high { answers.push(answer) }
    }
    :jump(jump) => if model_passes(jump.when, route) { next = jump.to }
    :again(_) => panic("these samples have no repetitions")
  }

  answers.flat_map(answer => {
    var longer = copy route
    longer[at] = answer
    all_routes(steps, next, longer)
  })
}

fn model_passes(test: Test, route: Map<Int, Int?>) -> Bool {
  match test {
    :answer_in(step, span) => route.get(step) is some(some(n)) and span.low <= n <= span.high
    :answered(step) => route.get(step) is some(some(_))
    :opposite(inner) => not model_passes(inner, route)
    :all(parts) => parts.all(part => model_passes(part, route))
    :at_least(least, parts) => parts.count(part => model_passes(part, route)) >= least
  }
}

fn random_span(edit rng: Rng) -> Span {
  low = rng.below(3)
  Span { low, high: rng.between(low, 2) }
}

fn random_test(edit rng: Rng, at: Int) -> Test {
  match rng.below(8) {
    0 => :opposite(random_test(edit rng, at))
    1 => :all(List.filled_by(rng.below(4), _ => random_test(edit rng, at)))
    2 => :at_least(rng.below(4), List.filled_by(rng.below(5), _ => random_test(edit rng, at)))
    3 => :answered(rng.below(at))
    else => :answer_in(rng.below(at), random_span(edit rng))
  }
}

fn random_steps(edit rng: Rng) -> List<Step> {
  size = rng.below(13)
  List.filled_by(size, at => if at == 0 or rng.chance(0.55) {
    Step.ask(Ask { answers: random_span(edit rng), may_be_blank: rng.chance(0.2) })
  } else {
    Step.jump(Jump { when: random_test(edit rng, at), to: rng.between(at + 1, size) })
  })
}

test "following all routes together agrees with following each by itself" {
  for seed in 0..2000 {
    var rng = random.new(seed)
    steps = random_steps(edit rng)
    routes = all_routes(steps, 0, Map())
    for at, found in presences_of(steps) {
      expect (found == :on_route) == routes.all(route => route.has(at))
      expect (found == :off_route) == routes.all(route => not route.has(at))
    }
  }
}
