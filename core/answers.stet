// What a respondent wrote on one form.

// One question in one repetition. `repetition` has a number, counted from 1, for each repeated
// section around the question, with the outermost first.
pub data Place { id: Text, repetition: List<Int> = [] }

// Prints as `age`, or as `age[2]` in a second repetition.
pub Place is Shown {
  fn text(self) -> Text { @id + @repetition.map(number => "[{number}]").join("") }
}

// The answers to a whole form, or to one repetition of a section.
pub type Answers { values: List<(Text, Text)>, repetitions: Map<Text, List<Answers>> = Map() }

// Each case says where the fault is. None holds the answer itself, which may be private.
pub type AnswerError =
  | no_such_question(Place)
  | no_such_repeated_section(Place)
  | answered_twice(Place)
  | not_allowed(Place)

pub AnswerError is Shown {
  fn text(self) -> Text {
    match self {
      :no_such_question(place) => "the form has no question {place}"
      :no_such_repeated_section(place) => "the form has no repeated section {place}"
      :answered_twice(place) => "{place} has two answers"
      :not_allowed(place) => "the answer to {place} isn't one that it allows"
    }
  }
}

// Takes pairs of a question's id and its answer. A blank answer is the same as none.
pub fn Answers.new(take values: List<(Text, Text)> = []) -> Answers { Answers { values } }

pub fn Answers.add(edit self, question: Str, answer: Str) { @values.push((question, answer)) }

// Adds the next repetition of a section. It counts as one even if it's all blank.
pub fn Answers.add_repetition(edit self, section: Str, take repetition: Answers) {
  @repetitions.get_or_insert(section, []).push(repetition)
}

pub spec fn Answers.rows(self, section: Str) -> [Answers] { @repetitions.get(section) else [] }

// The answers for a repetition, which is counted from 1. One that wasn't passed in is blank.
pub spec fn row(rows: [Answers], number: Int) -> Answers {
  rows.get(number - 1) else Answers { values: [] }
}

// The answers that no question has taken yet. Any that are left at the end would be ignored, so
// they're an error.
internal type Unread { values: Map<Str, Str>, repetitions: Map<Str, [Answers]> }

internal spec fn Unread.rows(self, section: Str) -> [Answers] { @repetitions.get(section) else [] }

internal fn Answers.unread(self, repetition: [Int]) -> Unread {
  claim if succeeds {
    every id: Text { identical(result.rows(id), @rows(id)) }
  }

  var unread = Unread { values: Map(), repetitions: Map() }
  for (id, answer) in @values {
    if unread.values.has(id) { fail AnswerError.answered_twice(Place { id, repetition }) }
    unread.values[id] = answer
  }

  for id, given in @repetitions { unread.repetitions[id] = given }
  unread
}

internal fn Unread.take_answer(edit self, question: Str) -> Str? { @values.swap_remove(question) }

internal fn Unread.take_repetitions(edit self, section: Str) -> [Answers] {
  @repetitions.swap_remove(section) else []
}

internal fn Unread.finish(self, repetition: [Int]) {
  for id, _ in @values { fail AnswerError.no_such_question(Place { id, repetition }) }
  for id, _ in @repetitions {
    fail AnswerError.no_such_repeated_section(Place { id, repetition })
  }
}
