// Checks a form's items, and turns them into a flat list in which positions take the place of ids.
import unicode
import ./diagram { Span }
import ./items { Condition, Item, Question, Repeat, Target, is_blank }
import ./steps { Jump, Test }

// A repeated section's entries lie between a `repeated` and a `close`. A jump that lands on the
// `close` ends one repetition.
pub type Entry = question(Question) | jump(Jump, Target) | repeated(Section) | close

pub data Section { id: Text, rule: Rule, close: Size }

// `counted_by` has the position of its question.
pub type Rule = times(Size) | at_least(Size) | counted_by(Size) | until(Test)

// Each case holds the id that's at fault.
pub type FormError =
  | duplicate_id(Text)
  | unknown_id(Text)
  | no_possible_answer(Text)
  | blank_or_duplicate_choice(Text)
  | backward_jump(Text)
  | inside_another_repetition(Text)
  | not_an_enclosing_repetition(Text)
  | not_an_earlier_question(Text)
  | unsuitable_test(Text)
  | not_a_count(Text)

pub FormError is Shown {
  fn text(self) -> Text {
    match self {
      :duplicate_id(id) => "the id {id} is used twice"
      :unknown_id(id) => "no question or section has the id {id}"
      :no_possible_answer(id) => "{id} has no choices, or an empty range"
      :blank_or_duplicate_choice(id) => "{id} has a blank choice, or the same choice twice"
      :backward_jump(id) => "a jump to {id} doesn't go forward"
      :inside_another_repetition(id) =>
        "{id} is named from outside the repeated section that it's in"
      :not_an_enclosing_repetition(id) =>
        "a jump to the next {id} isn't inside that repeated section"
      :not_an_earlier_question(id) => "{id} steers the route, but isn't an earlier question"
      :unsuitable_test(id) => "{id} is tested for an answer that it can't have, or is free text"
      :not_a_count(id) => "{id} counts repetitions, so it has to be a number that can't be negative"
    }
  }
}

pub fn outline(items: [Item]) -> List<Entry> fails FormError {
  var draft = Draft {}
  draft.add_all(items, scope: none)

  var entries = List<Entry>()
  for at, line in draft.lines { entries.push(draft.resolve(line, at)) }
  entries
}

// A jump names what comes after it, so all the items are listed before any id is looked up.
type Draft { lines: List<Line> = [], extents: Map<Text, Extent> = Map() }

type Line = question(Question) | jump(Condition, Target) | repeated(Text, Repeat) | close

// The lines of a question or a section, from `start` up to but not including `end`. Its `scope` is
// the innermost repeated section around it.
type Extent { start: Size, end: Size, role: Role, scope: Text? }

type Role = question | section | repeated

fn Extent.encloses(self, at: Size) -> Bool { @start < at < @end }

fn Draft.add_all(edit self, items: [Item], scope: Str?) fails FormError {
  for item in items {
    start = @lines.size
    match item {
      :question(question) => {
        check_kind(question)
        @lines.push(:question(question))
        @declare(question.id, start, :question, scope)
      }
      :jump(condition, target) => @lines.push(:jump(condition, target))
      :section(id, inner) => {
        @add_all(inner, scope)
        @declare(id, start, :section, scope)
      }
      :repeated(id, repeat, inner) => {
        @lines.push(:repeated(id, repeat))
        @add_all(inner, scope: id)
        @lines.push(:close)
        @declare(id, start, :repeated, scope)
      }
    }
  }
}

// Gives an id to the lines from `start` on.
fn Draft.declare(edit self, id: Str, start: Size, role: Role, scope: Str?) {
  if @extents.has(id) { fail FormError.duplicate_id(id) }
  @extents[id] = Extent { start, end: @lines.size, role, scope }
}

fn check_kind(question: Question) {
  (low, high) = question.kind.codes()
  if low > high { fail FormError.no_possible_answer(question.id) }

  // Nobody could give such a choice, but a missing answer would be traced as if they might.
  :choice(choices) = question.kind else return
  distinct = Set<Text>.of(choices.map(choice => Text(unicode.trim(choice))))
  if distinct.size < choices.size or choices.any(choice => is_blank(choice)) {
    fail FormError.blank_or_duplicate_choice(question.id)
  }
}

fn Draft.resolve(self, line: Line, at: Size) -> Entry {
  match line {
    :question(question) => :question(question)
    :jump(condition, target) => {
      :jump(Jump { when: @test(condition, at), to: @landing(target, at) }, target)
    }
    :repeated(id, repeat) => {
      close = @find(id, at).end - 1
      :repeated(Section { id, rule: @rule(repeat, at, close), close })
    }
    :close => :close
  }
}

// A count is read before the section, and a condition at the end of each repetition.
fn Draft.rule(self, repeat: Repeat, start: Size, close: Size) -> Rule {
  match repeat {
    :times(count) => :times(count)
    :at_least(count) => :at_least(count)
    :counted_by(id) => {
      (position, question) = @earlier_question(id, start)
      if not (question.kind is :number(low, _) and low >= 0) { fail FormError.not_a_count(id) }
      :counted_by(position)
    }
    :until(condition) => :until(@test(condition, close))
  }
}

// From outside a repeated section, an id in it wouldn't say which repetition is meant.
fn Draft.find(self, id: Str, from: Size) -> read Extent {
  extent = @extents.get(id) else fail FormError.unknown_id(id)
  if extent.scope is some(section) and not @extents[section].encloses(from) {
    fail FormError.inside_another_repetition(id)
  }

  extent
}

fn Draft.landing(self, target: Target, from: Size) -> Size {
  (id, position) = match target {
    :to(id) => (id, @find(id, from).start)
    :past(id) => (id, @find(id, from).end)
    :next_repetition(id) => {
      extent = @find(id, from)
      if extent.role != :repeated or not extent.encloses(from) {
        fail FormError.not_an_enclosing_repetition(id)
      }

      (id, extent.end - 1)
    }
    :end => return @lines.size
  }

  if position <= from { fail FormError.backward_jump(id) }
  position
}

fn Draft.test(self, condition: Condition, at: Size) -> Test fails FormError {
  match condition {
    :equals(id, answer) => @answer_test(id, answer, at)
    :one_of(id, answers) => {
      if answers.is_empty() { fail FormError.unsuitable_test(id) }
      :opposite(none_of(answers.map(answer => @answer_test(id, answer, at))))
    }
    :between(id, low, high) => @range_test(id, Span { low, high }, at)
    :at_least(id, low) => @range_test(id, Span { low, high: Int.max_value() }, at)
    :at_most(id, high) => @range_test(id, Span { low: Int.min_value(), high }, at)
    :all_of(parts) => :all(parts.map(part => @test(part, at)))
    :any_of(parts) => :opposite(none_of(parts.map(part => @test(part, at))))
    :none_of(parts) => none_of(parts.map(part => @test(part, at)))
  }
}

fn none_of(tests: [Test]) -> Test { :all(tests.map(test => Test.opposite(test))) }

// A test that nothing can pass is refused, since a misspelled choice would silently never jump.
fn Draft.answer_test(self, id: Str, answer: Str, at: Size) -> Test {
  (position, question) = @earlier_question(id, at)
  if question.kind is :text { fail FormError.unsuitable_test(id) }
  code = question.kind.code_of(answer) else fail FormError.unsuitable_test(id)
  :answer_in(position, Span { low: code, high: code })
}

fn Draft.range_test(self, id: Str, span: Span, at: Size) -> Test {
  (position, question) = @earlier_question(id, at)
  :number(low, high) = question.kind else fail FormError.unsuitable_test(id)
  if max(low, span.low) > min(high, span.high) { fail FormError.unsuitable_test(id) }
  :answer_in(position, span)
}

fn Draft.earlier_question(self, id: Str, at: Size) -> (Size, read Question) {
  extent = @find(id, at)
  if extent.role == :question
      and extent.start < at
      and @lines[extent.start] is :question(question) {
    return (extent.start, question)
  }

  fail FormError.not_an_earlier_question(id)
}
