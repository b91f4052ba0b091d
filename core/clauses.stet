// A form's conditions, once their ids have been looked up. They're turned into tests of steps for
// each repetition that they're in.
import ./diagram { Span }

pub type Clause = answer_in(Name, Span) | opposite(Clause) | all(List<Clause>)

// A question or a roster, by its position among the form's entries.
pub data Name { entry: Size, row: Row }

// Which of its copies is meant. A number is how many repeated sections it's in.
pub type Row =
  // The one in the repetition that's being filled in.
  | current(Size)
  // The one in the row that's being followed up.
  | followed(Size)

// The questions that it tests.
pub fn Clause.names(self) -> List<Name> {
  match self {
    :answer_in(name, _) => [name]
    :opposite(inner) => inner.names()
    :all(parts) => parts.flat_map(part => part.names())
  }
}

pub spec fn Clause.mentions(self, wanted: Int) -> Bool {
  match self {
    :answer_in(name, _) => name.entry == wanted
    :opposite(inner) => inner.mentions(wanted)
    :all(parts) => any part in parts { part.mentions(wanted) }
  }
}
