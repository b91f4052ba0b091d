// Classifies each question by whether it's on the route, and whether it was answered.
import ./answers { Place }
import ./layout { Layout }
import ./route { Presence, presences, trace }

pub type Status =
  // It has an answer, and every possible route asks it.
  | answered
  // It's required and blank, and every possible route asks it.
  | wrongly_missing
  // It's blank, and either it's optional or no possible route asks it.
  | rightly_skipped
  // It has an answer, and no possible route asks it.
  | wrongly_answered
  // It's required or has an answer, and some possible routes ask it but others don't.
  | uncertain

pub data Report {
  // Every question in every repetition, in the form's order.
  statuses: Map<Place, Status>,
}

// Returns none if the report has no such question, or no such repetition.
pub fn Report.status(self, id: Str, repetition: [Int] = []) -> Status? {
  @statuses.get(Place { id, repetition })
}

// Returns the questions that have a status, in the form's order.
pub fn Report.places(self, status: Status) -> List<Place> {
  @statuses.filter_map((place, found) => if found == status { place } else { none })
}

// Whether any question is wrongly missing or wrongly answered.
pub fn Report.has_errors(self) -> Bool {
  @statuses.any((_, status) => status is :wrongly_missing | :wrongly_answered)
}

pub fn report_on(layout: Layout) -> Report {
  found = presences(layout.steps, trace(layout.steps))
  var statuses = Map<Place, Status>()
  for slot in layout.slots {
    if slot.entrance is some(entrance) and found[entrance] == :off_route { continue }
    statuses[slot.place] = classify(found[slot.step], slot.is_given, slot.is_required)
  }

  Report { statuses }
}

table classify(presence: Presence, is_given: Bool, is_required: Bool) -> Status {
  _          | false | false => :rightly_skipped
  :on_route  | true  | _     => :answered
  :on_route  | false | true  => :wrongly_missing
  :off_route | true  | _     => :wrongly_answered
  :off_route | false | true  => :rightly_skipped
  :unknown   | _     | _     => :uncertain
}
