// Combines a form with one set of answers, into the steps that routes are traced through.
import ./answers { AnswerError, Answers }
import ./diagram { Span }
import ./items { Question, is_blank }
import ./outline { Entry }
import ./route { Ask, Step }

// A question that has to be classified.
pub data Slot { place: Text, step: Size, is_required: Bool, is_given: Bool }

pub data Layout { steps: List<Step> = [], slots: List<Slot> = [] }

pub fn lay_out(entries: [Entry], answers: Answers) -> Layout fails AnswerError {
  var layout = Layout {}, unread = answers.unread()
  for entry in entries {
    match entry {
      :question(question) => layout.add_question(question, unread.take_answer(question.id))
      :jump(jump) => layout.steps.push(:jump(jump))
    }
  }

  unread.finish()
  layout
}

fn Layout.add_question(edit self, question: Question, answer: Text?) {
  place = question.id
  code = if answer is some(written) and not is_blank(written) {
    some(question.kind.code_of(written) else fail AnswerError.not_allowed(place))
  } else {
    none
  }

  @slots.push(Slot {
    place,
    step: @steps.size,
    is_required: question.is_required,
    is_given: code is not none,
  })

  @steps.push(:ask(possible_answers(question, code)))
}

// A missing answer could have been any that the question allows.
fn possible_answers(question: Question, given: Int?) -> Ask {
  if given is some(code) { return Ask { answers: Span { low: code, high: code } } }

  (low, high) = question.kind.codes()
  Ask { answers: Span { low, high }, may_be_blank: not question.is_required }
}
