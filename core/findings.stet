// What following the routes finds out, whichever way it's done, and what that says of each step.
import ../proofs/paths
import ./steps { Step, can_move, every_route_visits, goes_forward, has_no_traps, no_route_visits }

// Whether some possible route goes from a step to the next one, and whether some jumps further.
pub data Exits { continues: Bool, jumps: Bool }

// The exits of each step, and the first `again` at which a route is trapped.
pub data Findings { exits: List<Exits>, trap: Size? }

// Whether every possible route passes through a step, or none does, or only some.
pub type Presence = on_route | off_route | unknown

pub spec fn Presence.describes(self, steps: [Step], at: Int) -> Bool {
  (self is :on_route) == every_route_visits(steps, at)
    and (self is :off_route) == no_route_visits(steps, at)
}

// Whether these are just the moves that possible paths make from a step.
pub spec fn Exits.describe(self, steps: [Step], at: Int) -> Bool {
  landing = if steps.get(at) is some(:jump(jump)) { Int(jump.to) } else { at + 1 }
  (if @jumps { landing > at + 1 }) and every to in at + 1..=steps.size {
    can_move(steps, at, to) == if to == at + 1 { @continues } else { to == landing and @jumps }
  }
}

pub spec fn are_exits(exits: [Exits], steps: [Step]) -> Bool {
  exits.size == steps.size and every at, ways in exits { ways.describe(steps, at) }
}

pub spec fn Findings.describe(self, steps: [Step]) -> Bool {
  are_exits(@exits, steps)
    and if @trap is some(at) { steps.get(at) is some(:again(_)) } else { has_no_traps(steps) }
}

// A route that misses a step has to jump over it, so the exits are enough to tell.
pub fn presences(steps: [Step], exits: [Exits]) -> List<Presence> {
  proved require goes_forward(steps) and exits.size == steps.size
  proved require every at, ways in exits { ways.describe(steps, at) }
  claim result.size == steps.size and every at, found in result { found.describes(steps, at) }

  var found = List<Presence>(), furthest_landing = 0
  for at, step in steps {
    invariant every from in 0..at {
      every to in at + 1..=steps.size {
        if can_move(steps, from, to) { to <= furthest_landing }
      }
    }

    invariant furthest_landing == 0
      or (furthest_landing <= steps.size
        and any from in 0..at { can_move(steps, from, furthest_landing) })

    is_reached = exits[at].continues or exits[at].jumps
    proof {
      paths.visited_if_left(steps, at)
      paths.missed_if_jumped_over(steps, at)
      prove if step is :jump(jump) and exits[at].jumps { can_move(steps, at, jump.to) }
    }

    found.push(presence(is_reached, is_jumped_over: furthest_landing > at))
    if step is :jump(jump) and exits[at].jumps { furthest_landing = max(furthest_landing, jump.to) }
  }

  found
}

table presence(is_reached: Bool, is_jumped_over: Bool) -> Presence {
  false | _     => :off_route
  true  | false => :on_route
  true  | true  => :unknown
}
