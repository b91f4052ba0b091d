// What a respondent wrote on one form.

pub type Answers { values: List<(Text, Text)> }

// Each case says where the fault is. None holds the answer itself, which may be private.
pub type AnswerError = no_such_question(Text) | answered_twice(Text) | not_allowed(Text)

pub AnswerError is Shown {
  fn text(self) -> Text {
    match self {
      :no_such_question(place) => "the form has no question {place}"
      :answered_twice(place) => "{place} has two answers"
      :not_allowed(place) => "the answer to {place} isn't one that it allows"
    }
  }
}

// Takes pairs of a question's id and its answer. A blank answer is the same as none.
pub fn Answers.new(take values: List<(Text, Text)> = []) -> Answers { Answers { values } }

pub fn Answers.add(edit self, question: Str, answer: Str) { @values.push((question, answer)) }

// The answers that no question has taken yet. Any that are left at the end would be ignored, so
// they're an error.
internal type Unread { values: Map<Str, Str> }

internal fn Answers.unread(self) -> Unread {
  var values = Map<Str, Str>()
  for (question, answer) in @values {
    if values.has(question) { fail AnswerError.answered_twice(question) }
    values[question] = answer
  }

  Unread { values }
}

internal fn Unread.take_answer(edit self, question: Str) -> Text? {
  try @values.swap_remove(question)
}

internal fn Unread.finish(self) {
  for question, _ in @values { fail AnswerError.no_such_question(question) }
}
