// What a form's author writes. Questions and sections are named by ids, which share one namespace.
import unicode

pub type Item =
  | question(Question)
  | jump(Condition, Target)
  | section(Text, List<Item>)
  | repeated(Text, Repeat, List<Item>)

pub data Question { id: Text, kind: Kind, is_required: Bool }

// A number is a whole one, and its range includes both ends. No condition can test a text's value.
pub type Kind = choice(List<Text>) | number(Int, Int) | text

// How often a section is repeated.
pub type Repeat =
  | times(Size)
  // Once for each repetition in the answers, but at least this often. Inside a repetition that
  // wasn't passed in, it may be any number from there up.
  | at_least(Size)
  // As often as the answer to an earlier number question. On a route that skipped it, that's 0.
  | counted_by(Text)
  // Once, and then again each time that a repetition ends with the condition false.
  | until(Condition)
  // Once for each row that the route began of an earlier roster, which is any repeated section but
  // one of these. That makes it a follow-up, in which the row's questions can be named.
  | for_each(Text)

// A test names an earlier question. It's false on a route that skipped that question. A question
// of a repeated section can only be tested inside that section or a later follow-up of the same
// roster, and means the same row.
pub type Condition =
  | equals(Text, Text)
  | one_of(Text, List<Text>)
  | between(Text, Int, Int)
  | at_least(Text, Int)
  | at_most(Text, Int)
  // The question, of any kind, has an answer or is owed one. An optional one that was left blank
  // has none, and nor does one whose value isn't allowed.
  | answered(Text)
  | all_of(List<Condition>)
  | any_of(List<Condition>)
  | none_of(List<Condition>)
  // A tally: at least this many rows of an earlier roster meet the condition. In that, a question
  // of the roster or of a follow-up that has ended means the row being tallied.
  | at_least_rows(Text, Int, Condition)

pub type Target =
  // A question, or the start of a section.
  | to(Text)
  // Whatever follows a question or a section.
  | past(Text)
  // The end of this repetition of a section that the jump is in.
  | next_repetition(Text)
  | end

// Some items as a flat list, for claims to use. `open` begins a repeated section, and has its id,
// how many repetitions it demands, and how far ahead its `close` is.
pub spec type Mark = question(Question) | jump | open(Text, Int, Int) | close

pub spec fn marks_of(items: [Item]) -> [Mark] { items.flat_map(item => item.marks()) }

internal spec fn Item.marks(self) -> [Mark] {
  match self {
    :question(question) => [:question(question)]
    :jump(_, _) => [:jump]
    :section(_, inner) => marks_of(inner)
    :repeated(id, repeat, inner) => {
      inside = marks_of(inner)
      [Mark.open(id, repeat.demanded(), inside.size + 1)] + inside + [Mark.close]
    }
  }
}

internal spec fn Repeat.demanded(self) -> Int {
  if self is :times(count) | :at_least(count) { count } else { 0 }
}

// Routes are traced on numbers, so each answer that a question allows has a code. This returns the
// lowest and the highest.
internal fn Kind.codes(self) -> (Int, Int) {
  match self {
    :choice(choices) => (0, choices.size - 1)
    :number(low, high) => (low, high)
    :text => (0, 0)
  }
}

// Returns none if the answer isn't allowed. Space around it is ignored.
internal fn Kind.code_of(self, answer: Str) -> Int? {
  trimmed = unicode.trim(answer)
  match self {
    :choice(choices) => choices.find_where(choice => unicode.trim(choice) == trimmed)
    :number(low, high) => if trimmed.to_int() is some(n) and low <= n <= high { n } else { none }
    :text => 0
  }
}

internal fn is_blank(answer: Str) -> Bool { unicode.trim(answer).is_empty() }
