// Classifies each question by whether it's on the route, and whether it was answered.
import ../proofs/paths
import ./answers { Place }
import ./findings { Exits, Presence, are_exits, presences }
import ./items { Target }
import ./layout { Label, Layout, Slot, has_bad_value, have_own_places }
import ./steps {
  Step, Test, every_route_visits, goes_forward, is_fork, no_route_visits, only_some_routes_answer,
}

pub type Status =
  // It has an answer, and every possible route asks it.
  | answered
  // It's required and blank, and every possible route asks it.
  | wrongly_missing
  // It's blank, and either it's optional or no possible route asks it.
  | rightly_skipped
  // It has an answer, and no possible route asks it.
  | wrongly_answered
  // It's required or has an answer, and some possible routes ask it but others don't.
  | uncertain

// A place where the route can't be known: some possible routes take a jump, and others carry on.
// The choice of whether to repeat a section counts as a jump past it.
pub data Fork {
  // The last question of the report that comes before the jump. If there's none, its id is empty.
  after: Place,
  target: Target,
  // The listed questions that the jump tests which have no allowed answer, or may be off the route.
  // If it asks only whether one was answered, that's here only if the routes differ on it.
  unknowns: List<Place>,
}

// Routes can part before any question, over how many rows a missing repetition has.
fn start_of_form() -> Place { Place { id: "" } }

pub data Report {
  // Every question in every repetition, in the form's order.
  statuses: Map<Place, Status>,
  forks: List<Fork>,
  // The answers that their questions don't allow, on the route or off it, in the same order.
  not_allowed: List<Place>,
}

// Returns none if the report has no such question, or no such repetition.
pub fn Report.status(self, id: Str, repetition: [Int] = []) -> Status? {
  @statuses.get(Place { id, repetition })
}

// Returns the questions that have a status, in the form's order.
pub fn Report.places(self, status: Status) -> List<Place> {
  @statuses.filter_map((place, found) => if found == status { place } else { none })
}

// Whether any question is wrongly missing or wrongly answered, or any answer isn't allowed.
pub fn Report.has_errors(self) -> Bool {
  not @not_allowed.is_empty()
    or @statuses.any((_, status) => status is :wrongly_missing | :wrongly_answered)
}

// What each status means, for a question at step `at`. One that's none of these is rightly skipped.
spec fn Status.is_deserved(self, slot: Slot, steps: [Step], at: Int) -> Bool {
  always_asked = every_route_visits(steps, at)
  never_asked = no_route_visits(steps, at)
  (self is :answered) == (slot.reply.is_given and always_asked)
    and (self is :wrongly_missing)
      == (slot.is_required and not slot.reply.is_given and always_asked)
    and (self is :wrongly_answered) == (slot.reply.is_given and never_asked)
    and (self is :uncertain)
      == ((slot.reply.is_given or slot.is_required) and not always_asked and not never_asked)
}

spec fn are_deserved(statuses: Map<Place, Status>, layout: Layout) -> Bool {
  every place, status in statuses {
    any at, label in layout.labels {
      label is :question(slot)
        and slot.place == place
        and status.is_deserved(slot, layout.steps, at)
    }
  }
}

// A question is left out only if it's in a repetition that nobody gave, and that either no route
// begins or is only there for a tally or a follow-up.
spec fn is_listed(slot: Slot, steps: [Step]) -> Bool {
  match slot.listing {
    :always => true
    :if_begun(entrance) => not no_route_visits(steps, entrance)
    :unlisted => false
  }
}

// Each question that's listed has the status that it deserves itself, and the others have none.
spec fn are_complete(statuses: Map<Place, Status>, layout: Layout) -> Bool {
  every at, label in layout.labels {
    if label is :question(slot) { has_own_status(statuses, slot, layout.steps, at) }
  }
}

spec fn has_own_status(statuses: Map<Place, Status>, slot: Slot, steps: [Step], at: Int) -> Bool {
  status = statuses.get(slot.place) else return not is_listed(slot, steps)
  is_listed(slot, steps) and status.is_deserved(slot, steps, at)
}

// Whether these are the forks of the steps before `end`, each once and in order.
spec fn are_forks(forks: [Fork], layout: Layout, end: Int) -> Bool {
  decreases end

  if end <= 0 { return forks.is_empty() }
  is_unlisted = layout.labels.get(end - 1) is some(:unlisted_jump)
  if is_unlisted or not is_fork(layout.steps, end - 1) { return are_forks(forks, layout, end - 1) }

  forks.last() is some(fork)
    and fork.describes(layout, end - 1)
    and are_forks(forks[..forks.size - 1], layout, end - 1)
}

spec fn Fork.describes(self, layout: Layout, at: Int) -> Bool {
  layout.labels.get(at) == some(:jump(@target))
    and @after == (last_listed(layout, at) else start_of_form())
    and layout.steps[at] is :jump(jump)
    and are_unknowns(@unknowns, layout, jump.when)
}

// The last question of the report that comes before step `end`.
spec fn last_listed(layout: Layout, end: Int) -> Place? {
  decreases end

  label = layout.labels.get(end - 1) else return none
  if label is :question(slot) and is_listed(slot, layout.steps) { return slot.place }
  last_listed(layout, end - 1)
}

// Some route asks it, and either it has no allowed answer or another route doesn't ask it.
spec fn may_differ(slot: Slot, steps: [Step], at: Int) -> Bool {
  not no_route_visits(steps, at) and not (slot.reply is :allowed and every_route_visits(steps, at))
}

// The step is a question in a listed repetition, and the routes may differ on what's asked of it.
spec fn is_unknown_to(test: Test, layout: Layout, at: Int) -> Bool {
  layout.labels.get(at) is some(:question(slot))
    and slot.listing is not :unlisted
    and ((test.tests_value(at) and may_differ(slot, layout.steps, at))
      or (test.asks_about(at) and only_some_routes_answer(layout.steps, at)))
}

spec fn are_unknowns(places: [Place], layout: Layout, test: Test) -> Bool {
  (every at, label in layout.labels {
    if label is :question(slot) and is_unknown_to(test, layout, at) { places.has(slot.place) }
  }) and every place in places { is_unknown_of(place, layout, test) }
}

spec fn is_unknown_of(place: Place, layout: Layout, test: Test) -> Bool {
  any at, label in layout.labels {
    label is :question(slot) and slot.place == place and is_unknown_to(test, layout, at)
  }
}

// Whether a report has just the statuses and forks that a layout's routes call for.
pub spec fn is_report_on(report: Report, layout: Layout) -> Bool {
  are_deserved(report.statuses, layout)
    and are_complete(report.statuses, layout)
    and are_forks(report.forks, layout, layout.steps.size)
}

pub fn report_on(layout: Layout, exits: [Exits]) -> Report {
  proved require every at, step in layout.steps {
    if step is :jump(_) { layout.labels[at] is :jump(_) | :unlisted_jump }
  }

  proved require have_own_places(layout.labels, 0)
  proved require goes_forward(layout.steps) and are_exits(exits, layout.steps)
  claim is_report_on(result, layout)
  claim every place: Place {
    result.not_allowed.has(place) == has_bad_value(layout.labels, place)
  }

  // Nobody is told "uncertain" without a place where the route is unknown.
  claim if result.forks.is_empty() {
    every _, status in result.statuses { status != :uncertain }
  }

  found = presences(layout.steps, exits)
  var statuses = Map<Place, Status>(), forks = List<Fork>(), latest: read Place? = none
  for at, label in layout.labels {
    invariant are_forks(forks, layout, at) and latest == last_listed(layout, at)
    invariant if forks.is_empty() {
      every done in 0..at { not is_fork(layout.steps, done) }
    }

    // Each question so far has its own status, and no later one has a status to overwrite.
    invariant every index, other in layout.labels {
      if other is :question(slot) {
        if index < at {
          has_own_status(statuses, slot, layout.steps, index)
        } else {
          not statuses.has(slot.place)
        }
      }
    }

    match label {
      :question(slot) => {
        if slot.listing is :unlisted { continue }
        if slot.listing is :if_begun(entrance) and found[entrance] == :off_route { continue }
        statuses[slot.place] = classify(found[at], slot.reply.is_given, slot.is_required)
        latest = slot.place
      }
      :jump(target) => if exits[at].continues and exits[at].jumps {
        after = latest else start_of_form()
        forks.push(Fork { after, target, unknowns: unknowns(layout, found, layout.steps[at]) })
      }
      :unlisted_jump => if exits[at].continues and exits[at].jumps and forks.is_empty() {
        panic("rows are unlisted only after a fork over how many there are")
      }
      :hidden | :again(_) => {}
    }
  }

  prove if forks.is_empty() {
    every at in 0..found.size { found[at] != :unknown }
  } by {
    prove every at in 0..found.size { found[at] != :unknown } by {
      paths.certain_without_forks(layout.steps, at)
    }
  }

  Report { statuses, forks, not_allowed: layout.labels.filter_map(place_if_not_allowed) }
}

fn place_if_not_allowed(label: Label) -> Place? {
  if label is :question(slot) and slot.reply is :not_allowed { slot.place } else { none }
}

fn unknowns(layout: Layout, found: [Presence], fork: Step) -> List<Place> {
  proved require are_presences(found, layout.steps)
  claim fork is :jump(jump) and are_unknowns(result, layout, jump.when)

  :jump(jump) = fork else panic("a fork is a jump")
  var unknown = unknown_steps(jump.when, layout, found)
  unknown.sort()
  unknown.dedup()
  prove every at: Size { unknown.has(at) == is_unknown_to(jump.when, layout, at) }

  var places = List<Place>()
  for at in unknown {
    :question(slot) = layout.labels[at] else panic("only questions are unknowns")
    places.push(slot.place)
  }

  places
}

spec fn are_presences(found: [Presence], steps: [Step]) -> Bool {
  goes_forward(steps)
    and found.size == steps.size
    and every at, presence in found { presence.describes(steps, at) }
}

fn unknown_steps(test: Test, layout: Layout, found: [Presence]) -> List<Size> {
  proved require are_presences(found, layout.steps)
  claim every at: Size { result.has(at) == is_unknown_to(test, layout, at) }

  match test {
    :answer_in(at, _) | :answered(at) => {
      if layout.labels[at] is :hidden { return [] }
      :question(slot) = layout.labels[at] else panic("only questions are tested")
      :ask(ask) = layout.steps[at] else panic("a question's step asks it")
      proof paths.answered_unless_skipped_or_blank(layout.steps, at)
      is_open = if test is :answered(_) { ask.may_be_blank } else { slot.reply is not :allowed }
      if slot.listing is not :unlisted and is_unknown(found[at], is_open) { [at] } else { [] }
    }
    :opposite(inner) => unknown_steps(inner, layout, found)
    :all(parts) | :at_least(_, parts) => {
      prove every at: Size {
        is_unknown_to(test, layout, at) == any part in parts { is_unknown_to(part, layout, at) }
      }

      parts.flat_map(part => unknown_steps(part, layout, found))
    }
  }
}

// Whether a test of a question may come out differently on different routes. It's open if it may
// do so even on those that ask the question.
table is_unknown(presence: Presence, is_open: Bool) -> Bool {
  :off_route | _     => false
  :on_route  | false => false
  :on_route  | true  => true
  :unknown   | _     => true
}

table classify(presence: Presence, is_given: Bool, is_required: Bool) -> Status {
  _          | false | false => :rightly_skipped
  :on_route  | true  | _     => :answered
  :on_route  | false | true  => :wrongly_missing
  :off_route | true  | _     => :wrongly_answered
  :off_route | false | true  => :rightly_skipped
  :unknown   | _     | _     => :uncertain
}
