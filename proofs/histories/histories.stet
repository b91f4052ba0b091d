// Histories as the proofs see them. Nothing here is compiled.
import ../../core/last_uses { is_needed }
import ../../core/spans { Span }

// A variable, its answer, and the rest of the history, which has only lower variables.
pub spec type History = empty | entry(Int, Int, History)

pub spec fn History.top(self) -> Int {
  if self is :entry(variable, _, _) { variable } else { -1 }
}

pub spec fn History.is_sorted(self) -> Bool {
  match self {
    :empty => true
    :entry(variable, _, rest) => variable >= 0 and rest.top() < variable and rest.is_sorted()
  }
}

pub spec fn History.answer(self, wanted: Int) -> Int? {
  :entry(variable, answer, rest) = self else return none
  if variable == wanted { answer } else if variable < wanted { none } else { rest.answer(wanted) }
}

pub spec fn History.has_answer_in(self, variable: Int, span: Span) -> Bool {
  @answer(variable) is some(answer) and span.low <= answer <= span.high
}

pub spec fn History.adding(self, added: Int, value: Int) -> History {
  :entry(variable, answer, rest) = self else return :entry(added, value, self)
  if variable < added { return :entry(added, value, self) }
  if variable == added { return :entry(added, value, rest) }
  :entry(variable, answer, rest.adding(added, value))
}

pub spec fn History.removing(self, removed: Int) -> History {
  :entry(variable, answer, rest) = self else return self
  if variable < removed { return self }
  if variable == removed { return rest }
  :entry(variable, answer, rest.removing(removed))
}

// Just the answers that are needed from step `now` on.
pub spec fn History.needed(self, last_uses: [Int], now: Int) -> History {
  :entry(variable, answer, rest) = self else return self
  shorter = rest.needed(last_uses, now)
  if is_needed(last_uses, variable, now) { :entry(variable, answer, shorter) } else { shorter }
}

pub proof fn adding_keeps_order(history: History, variable: Int, value: Int) {
  require history.is_sorted(), variable >= 0
  claim history.adding(variable, value).is_sorted()
  claim history.adding(variable, value).top() == max(history.top(), variable)
}

pub proof fn answer_after_adding(history: History, variable: Int, value: Int, other: Int) {
  claim history.adding(variable, value).answer(other)
    == if other == variable { some(value) } else { history.answer(other) }
}

pub proof fn removing_undoes_adding(history: History, variable: Int, value: Int) {
  require history.answer(variable) is none
  claim history.adding(variable, value).removing(variable) == history
}

pub proof fn adding_undoes_removing(history: History, variable: Int, value: Int) {
  require history.is_sorted(), history.answer(variable) == some(value)
  claim history.removing(variable).adding(variable, value) == history
}

pub proof fn needed_after_adding(
  history: History,
  variable: Int,
  value: Int,
  last_uses: [Int],
  now: Int,
) {
  require history.is_sorted()
  claim history.adding(variable, value).needed(last_uses, now)
    == if is_needed(last_uses, variable, now) {
      history.needed(last_uses, now).adding(variable, value)
    } else {
      history.needed(last_uses, now)
    }

  if history is :entry(_, _, rest) { needed_after_adding(rest, variable, value, last_uses, now) }
}

pub proof fn needed_keeps_answer(history: History, variable: Int, last_uses: [Int], now: Int) {
  require history.is_sorted()
  claim history.needed(last_uses, now).top() <= history.top()
  claim if is_needed(last_uses, variable, now) {
    history.needed(last_uses, now).answer(variable) == history.answer(variable)
  }

  if history is :entry(_, _, rest) { needed_keeps_answer(rest, variable, last_uses, now) }
}
