// A form's conditions, once their ids have been looked up. They're turned into tests of steps for
// each repetition that they're in.
import ./spans { Span }

pub type Clause =
  | answer_in(Name, Span)
  | answered(Name)
  | opposite(Clause)
  | all(List<Clause>)
  // At least this many rows of the roster meet the clause.
  | tally(Name, Int, Clause)

// A question or a roster, by its position among the form's entries.
pub data Name { entry: Size, row: Row }

// Which of its copies is meant.
pub type Row =
  // The one in the repetition that's being filled in, this many repeated sections down.
  | current(Size)
  // The one in the row that's being followed up, this many repeated sections down.
  | followed(Size)
  // The one in the row of a tally that's around the name. The outermost tally is number 0.
  | tallied(Size)

pub spec fn Clause.mentions(self, wanted: Int) -> Bool {
  match self {
    :answer_in(name, _) | :answered(name) => name.entry == wanted
    :opposite(inner) | :tally(_, _, inner) => inner.mentions(wanted)
    :all(parts) => any part in parts { part.mentions(wanted) }
  }
}

pub spec fn Clause.tallies(self, wanted: Int) -> Bool {
  match self {
    :answer_in(_, _) | :answered(_) => false
    :opposite(inner) => inner.tallies(wanted)
    :all(parts) => any part in parts { part.tallies(wanted) }
    :tally(roster, _, inner) => roster.entry == wanted or inner.tallies(wanted)
  }
}
