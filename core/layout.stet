// Combines a form with one set of answers, into the steps that routes are traced through. Each
// repetition of a section gets its own copy of the section's steps.
import ./answers { AnswerError, Answers, Place }
import ./diagram { Span }
import ./items { Question, is_blank }
import ./outline { Entry, Rule, Section }
import ./route { Ask, Jump, Step, Test }

// A question that has to be classified.
pub data Slot {
  place: Place,
  step: Size,
  is_required: Bool,
  is_given: Bool,
  // If its repetition exists only on routes that call for it, this is that repetition's first step.
  entrance: Size?,
}

pub data Layout { steps: List<Step>, slots: List<Slot> }

pub fn lay_out(entries: [Entry], answers: Answers) -> Layout fails AnswerError {
  var builder = Builder {
    entries,
    latest_steps: List.filled(entries.size, 0),
    open_jumps: List.filled(entries.size + 1, []),
  }

  builder.add_entries(0, entries.size, answers)
  Layout { steps: take builder.steps, slots: take builder.slots }
}

type Builder {
  entries: [Entry],
  // For each question's entry, its newest step. That's the one which a test means, since a test
  // can only name an earlier question of a repetition that it's in.
  latest_steps: List<Size>,
  // For each entry, the jumps that will land on its next step.
  open_jumps: List<List<Size>>,
  repetition: List<Int> = [],
  entrance: Size? = none,
  steps: List<Step> = [],
  slots: List<Slot> = [],
}

// Adds the whole form, or one repetition of a section.
fn Builder.add_entries(edit self, start: Size, end: Size, answers: Answers) fails AnswerError {
  entries = @entries
  var unread = answers.unread(@repetition), at = start
  while at < end {
    @land_jumps(at)
    match entries[at] {
      :question(question) => @add_question(at, question, unread.take_answer(question.id))
      :jump(jump) => @add_jump(jump.when, jump.to)
      :repeated(section) => {
        @add_section(at, section, unread.take_repetitions(section.id))
        at = section.close
      }
      :close => panic("a section's close is passed along with the section")
    }

    at += 1
  }

  @land_jumps(end)
  unread.finish(@repetition)
}

fn Builder.add_question(edit self, at: Size, question: Question, answer: Str?) {
  place = Place { id: question.id, repetition: @repetition }
  code = if answer is some(written) and not is_blank(written) {
    some(question.kind.code_of(written) else fail AnswerError.not_allowed(place))
  } else {
    none
  }

  step = @steps.size
  @latest_steps[at] = step
  @slots.push(Slot {
    place,
    step,
    is_required: question.is_required,
    is_given: code is not none,
    entrance: @entrance,
  })

  @steps.push(:ask(possible_answers(question, code)))
}

// A missing answer could have been any that the question allows.
fn possible_answers(question: Question, given: Int?) -> Ask {
  if given is some(code) { return Ask { answers: Span { low: code, high: code } } }

  (low, high) = question.kind.codes()
  Ask { answers: Span { low, high }, may_be_blank: not question.is_required }
}

// Takes a test and a landing in terms of entries. The step to land on is filled in once it's known.
fn Builder.add_jump(edit self, when: Test, landing: Size) {
  @open_jumps[landing].push(@steps.size)
  @steps.push(:jump(Jump { when: renumbered(when, @latest_steps), to: 0 }))
}

fn Builder.land_jumps(edit self, entry: Size) {
  here = @steps.size
  while @open_jumps[entry].pop() is some(from) {
    :jump(jump) = edit @steps[from] else panic("only jumps wait to land")
    jump.to = here
  }
}

fn renumbered(test: Test, steps: [Size]) -> Test {
  match test {
    :answer_in(entry, span) => :answer_in(steps[entry], span)
    :opposite(inner) => :opposite(renumbered(inner, steps))
    :all(parts) => :all(parts.map(part => renumbered(part, steps)))
  }
}

fn Builder.add_section(edit self, at: Size, section: Section, given: [Answers]) fails AnswerError {
  blank = Answers()
  outer_entrance = @entrance
  existing = max(given.size, fixed_repetitions(section.rule))
  for done in 0..max(existing, @repetitions_to_trace(section.rule, given.size)) {
    if stop_test(section.rule, done) is some(test) { @add_jump(test, section.close + 1) }
    if done >= existing { @entrance = @steps.size }

    @repetition.push(done + 1)
    @add_entries(at + 1, section.close, given.get(done) else blank)
    _ = @repetition.pop()
  }

  @entrance = outer_entrance
}

// How many repetitions the form has, whatever the answers are.
fn fixed_repetitions(rule: Rule) -> Size {
  match rule {
    :times(count) | :at_least(count) => count
    :counted_by(_) | :until(_) => 0
  }
}

// How many repetitions the routes may call for. Where that isn't known, one blank repetition stands
// for any number of them, since they could all end in the same ways.
fn Builder.repetitions_to_trace(self, rule: Rule, given: Size) -> Int {
  match rule {
    :times(count) | :at_least(count) => count
    :counted_by(entry) => {
      :ask(count) = @steps[@latest_steps[entry]] else panic("a count is a question")
      known = max(given, count.answers.low)
      if known < count.answers.high { known + 1 } else { count.answers.high }
    }
    :until(_) => given + 1
  }
}

// When a route that has done this many repetitions leaves the section. It's none if no route does.
fn stop_test(rule: Rule, done: Size) -> Test? {
  match rule {
    :times(count) => if done == count { Test.all([]) } else { none }
    :at_least(_) => none
    :counted_by(entry) =>
      :opposite(:answer_in(entry, Span { low: done + 1, high: Int.max_value() }))
    :until(test) => if done > 0 { test } else { none }
  }
}
