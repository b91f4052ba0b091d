// What a respondent wrote on one form.
import ./items { is_blank }

// One question in one repetition. `repetition` has a number, counted from 1, for each repeated
// section around the question, with the outermost first.
pub data Place { id: Text, repetition: List<Int> = [] }

// Prints as `age`, or as `age[2]` in a second repetition.
pub Place is Shown {
  fn text(self) -> Text { @id + @repetition.map(number => "[{number}]").join("") }
}

// The answers to a whole form, or to one repetition of a section.
pub type Answers { values: List<(Text, Text)>, repetitions: Map<Text, List<Answers>> = Map() }

// Each case says where the fault is. None holds the answer itself, which may be private.
pub type AnswerError =
  | no_such_question(Place)
  | no_such_repeated_section(Place)
  | answered_twice(Place)
  // A possible route is stuck in this `:until` section. The place has the repetitions around it.
  | cannot_be_left(Place)

pub AnswerError is Shown {
  fn text(self) -> Text {
    match self {
      :no_such_question(place) => "the form has no question {place}"
      :no_such_repeated_section(place) => "the form has no repeated section {place}"
      :answered_twice(place) => "{place} has two answers"
      :cannot_be_left(place) => "a possible route can never leave the section {place}"
    }
  }
}

// Takes pairs of a question's id and its answer. A blank answer is the same as none.
pub fn Answers.new(take values: List<(Text, Text)> = []) -> Answers {
  claim result.values == old values and result.repetitions.is_empty()

  Answers { values }
}

pub fn Answers.add(edit self, question: Str, answer: Str) {
  claim @values == old @values + [(question, answer)] and @repetitions == old @repetitions

  @values.push((question, answer))
}

// Adds the next repetition of a section. It counts as one even if it's all blank.
pub fn Answers.add_repetition(edit self, section: Str, take repetition: Answers) {
  claim @values == old @values and @rows(section) == (old self).rows(section) + [old repetition]
  claim every other: Text { other == section or @rows(other) == (old self).rows(other) }

  @repetitions.get_or_insert(section, []).push(repetition)
}

internal fn Answers.repetition_count(self, section: Str) -> Size {
  @repetitions.get(section)?.size else 0
}

internal spec fn Answers.rows(self, section: Str) -> [Answers] { @repetitions.get(section) else [] }

// The answers for a repetition, which is counted from 1. One that wasn't passed in is blank.
internal spec fn row(rows: [Answers], number: Int) -> Answers {
  rows.get(number - 1) else Answers { values: [] }
}

// Whether this answer was passed in for a place, and isn't blank. These are the answers `depth`
// sections down.
internal spec fn Answers.gives(self, place: Place, depth: Int, answer: Str) -> Bool {
  decreases (place.repetition.size - depth, 1)

  if depth == place.repetition.size {
    return @values.any(((id, value)) => id == place.id and value == answer and not is_blank(value))
  }

  any _, rows in @repetitions { rows_give(rows, place, depth, answer) }
}

internal spec fn rows_give(rows: [Answers], place: Place, depth: Int, answer: Str) -> Bool {
  decreases (place.repetition.size - depth, 0)

  place.repetition.get(depth) is some(number)
    and 1 <= number <= rows.size
    and rows[number - 1].gives(place, depth + 1, answer)
}

// The answers that no question has taken yet. Any that are left at the end would be ignored, so
// they're an error.
internal type Unread { values: Map<Str, Str>, repetitions: Map<Str, [Answers]> }

internal spec fn Unread.rows(self, section: Str) -> [Answers] { @repetitions.get(section) else [] }

internal spec fn Unread.gives(self, place: Place, depth: Int, answer: Str) -> Bool {
  if depth == place.repetition.size { return @values.get(place.id) == some(answer) }
  any _, rows in @repetitions { rows_give(rows, place, depth, answer) }
}

internal fn Answers.unread(self, repetition: [Int]) -> Unread {
  // Only a question that really has two answers is refused, and no blank is left to be read.
  claim fails == any at, (id, answer) in @values {
    not is_blank(answer) and @values[..at].any(other => other.0 == id and not is_blank(other.1))
  }

  claim if succeeds {
    every _, answer in result.values { not is_blank(answer) }
  }

  claim if succeeds {
    every id: Text { identical(result.rows(id), @rows(id)) }
  }

  claim if succeeds {
    every place: Place {
      every answer: Text {
        result.gives(place, repetition.size, answer) == @gives(place, repetition.size, answer)
      }
    }
  }

  var unread = Unread { values: Map(), repetitions: Map() }
  for at, (id, answer) in @values {
    invariant every (key, value) in @values[..at] {
      is_blank(value) or unread.values.get(key) == some(value)
    }

    invariant every key, value in unread.values {
      not is_blank(value) and @values[..at].any(pair => pair.0 == key and pair.1 == value)
    }

    if is_blank(answer) { continue }
    if unread.values.has(id) { fail AnswerError.answered_twice(Place { id, repetition }) }
    unread.values[id] = answer
  }

  for id, given in @repetitions { unread.repetitions[id] = given }

  unread
}

internal fn Unread.take_answer(edit self, question: Str) -> Str? { @values.swap_remove(question) }

internal fn Unread.take_repetitions(edit self, section: Str) -> [Answers] {
  @repetitions.swap_remove(section) else []
}

internal fn Unread.finish(self, repetition: [Int]) {
  claim succeeds == (@values.is_empty() and @repetitions.is_empty())

  for id, _ in @values { fail AnswerError.no_such_question(Place { id, repetition }) }
  for id, _ in @repetitions {
    fail AnswerError.no_such_repeated_section(Place { id, repetition })
  }
}
