// What routes are traced through: a list of questions and forward jumps, with no repetition.
import ./diagram { Span }

// A route takes any one of the answers that a question is open to. If it was answered, there's only
// one.
pub data Ask { answers: Span, may_be_blank: Bool = false } where answers.low <= answers.high

pub data Jump { when: Test, to: Size }

pub type Step = ask(Ask) | jump(Jump)

// `answer_in` is false on a route that skipped that step, or left it blank.
pub type Test = answer_in(Size, Span) | opposite(Test) | all(List<Test>)

pub fn Test.tested_steps(self) -> List<Size> {
  match self {
    :answer_in(step, _) => [step]
    :opposite(inner) => inner.tested_steps()
    :all(parts) => parts.flat_map(part => part.tested_steps())
  }
}
