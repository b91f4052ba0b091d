// Checks a form's items, and turns them into a flat list in which positions take the place of ids.
import unicode
import ./clauses { Clause, Name, Row }
import ./items { Condition, Item, Mark, Question, Repeat, Target, is_blank, marks_of }
import ./spans { Span }

// A repeated section's entries lie between a `repeated` and a `close`. A jump that lands on the
// `close` ends one repetition.
pub type Entry = question(Question) | jump(Jump, Target) | repeated(Section) | close

pub data Jump { when: Clause, to: Size }

pub data Section { id: Text, rule: Rule, close: Size }

pub type Rule = times(Size) | at_least(Size) | counted_by(Name) | until(Clause) | for_each(Name)

// Each case holds the id that's at fault.
pub type FormError =
  | duplicate_id(Text)
  | unknown_id(Text)
  | no_possible_answer(Text)
  | blank_or_duplicate_choice(Text)
  | backward_jump(Text)
  | inside_another_repetition(Text)
  | not_an_enclosing_repetition(Text)
  | not_an_earlier_question(Text)
  | unsuitable_test(Text)
  | not_a_count(Text)
  | not_an_earlier_roster(Text)
  | not_beside_its_follow_up(Text)
  | in_an_unfinished_follow_up(Text)
  | tally_below_one(Text)

pub FormError is Shown {
  fn text(self) -> Text {
    match self {
      :duplicate_id(id) => "the id {id} is used twice"
      :unknown_id(id) => "no question or section has the id {id}"
      :no_possible_answer(id) => "{id} has no choices, or an empty range"
      :blank_or_duplicate_choice(id) => "{id} has a blank choice, or the same choice twice"
      :backward_jump(id) => "a jump to {id} doesn't go forward"
      :inside_another_repetition(id) =>
        "{id} is named from outside the repeated section that it's in"
      :not_an_enclosing_repetition(id) =>
        "a jump to the next {id} isn't inside that repeated section"
      :not_an_earlier_question(id) => "{id} steers the route, but isn't an earlier question"
      :unsuitable_test(id) => "{id} is tested for an answer that it can't have, or is free text"
      :not_a_count(id) => "{id} counts repetitions, so it has to be a number that can't be negative"
      :not_an_earlier_roster(id) => "{id} is used as a roster, but isn't one that has ended"
      :not_beside_its_follow_up(id) => "{id} isn't in the same repeated sections as its follow-up"
      :in_an_unfinished_follow_up(id) => "a tally names {id} before its follow-up has ended"
      :tally_below_one(id) => "a tally of {id} has to ask for at least 1 row"
    }
  }
}

pub spec fn Entry.id(self) -> Text? {
  match self {
    :question(question) => question.id
    :repeated(section) => section.id
    :jump(_, _) | :close => none
  }
}

// No id is used twice, and a repeated section lies wholly inside any that it starts in.
pub spec fn is_well_formed(entries: [Entry]) -> Bool {
  every at, entry in entries {
    (if entry is :repeated(section) {
      at < section.close < entries.size and sections_close_before(entries, at + 1, section.close)
    }) and every before in 0..at { entry.id() is none or entries[before].id() != entry.id() }
  }
}

pub spec fn sections_close_before(entries: [Entry], start: Int, end: Int) -> Bool {
  every at, entry in entries {
    if start <= at < end and entry is :repeated(section) { section.close < end }
  }
}

// Each jump goes forward, and each test or count reads a question that comes before it.
pub spec fn can_be_followed(entries: [Entry]) -> Bool {
  every at, entry in entries {
    (if entry is :jump(jump, _) { at < jump.to <= entries.size }) and every read_at: Size {
      if entry.reads(read_at) {
        read_at < entry.time_of_reading(at) and entries.get(read_at) is some(:question(_))
      }
    }
  }
}

// Each tally and follow-up is of a roster, and comes after that roster's end.
pub spec fn uses_only_ended_rosters(entries: [Entry]) -> Bool {
  every at, entry in entries {
    every used: Size {
      if entry.uses_roster(used) {
        entries.get(used) is some(:repeated(roster))
          and roster.rule is not :for_each(_)
          and roster.close < entry.time_of_reading(at)
      }
    }
  }
}

spec fn Entry.uses_roster(self, position: Int) -> Bool {
  match self {
    :jump(jump, _) => jump.when.tallies(position)
    :repeated(Section { rule: :until(test), .. }) => test.tallies(position)
    :repeated(Section { rule: :for_each(roster), .. }) => roster.entry == position
    else => false
  }
}

spec fn Entry.reads(self, position: Int) -> Bool {
  match self {
    :jump(jump, _) => jump.when.mentions(position)
    :repeated(Section { rule: :until(test), .. }) => test.mentions(position)
    :repeated(Section { rule: :counted_by(count), .. }) => count.entry == position
    else => false
  }
}

spec fn Entry.time_of_reading(self, at: Int) -> Int {
  if self is :repeated(section) and section.rule is :until(_) { section.close } else { at }
}

pub spec fn Rule.demanded(self) -> Int {
  if self is :times(count) | :at_least(count) { count } else { 0 }
}

pub spec fn Entry.mark(self, at: Int) -> Mark {
  match self {
    :question(question) => :question(question)
    :jump(_, _) => :jump
    :repeated(section) => :open(section.id, section.rule.demanded(), section.close - at)
    :close => :close
  }
}

// Whether the entries from `start` on begin with these.
pub spec fn has_marks(entries: [Entry], start: Int, marks: [Mark]) -> Bool {
  0 <= start
    and start + marks.size <= entries.size
    and every at in start..start + marks.size { entries[at].mark(at) == marks[at - start] }
}

pub fn outline(items: [Item]) -> List<Entry> fails FormError {
  claim if succeeds { is_well_formed(result) and can_be_followed(result) }
  claim if succeeds { uses_only_ended_rosters(result) }
  claim if succeeds {
    result.size == marks_of(items).size and has_marks(result, 0, marks_of(items))
  }

  var draft = Draft {}
  draft.add_all(items, scope: none)

  var entries = List<Entry>()
  for at, line in draft.lines {
    invariant entries.size == at and every done, entry in entries { draft.is_resolved(entry, done) }

    entries.push(draft.resolve(line, at))
  }

  entries
}

// A jump names what comes after it, so all the items are listed before any id is looked up.
type Draft {
  lines: List<Line> = [],
  extents: Map<Text, Extent> = Map(),
  // For each id that's followed up, the ids of its follow-ups.
  follow_ups: Map<Text, List<Text>> = Map(),
}

// A `repeated` has the position of its `close`.
type Line = question(Question) | jump(Condition, Target) | repeated(Text, Repeat, Size) | close

// The lines of a question or a section, from `start` up to but not including `end`. Its `scope` is
// the innermost repeated section around it.
type Extent { start: Size, end: Size, role: Role, scope: Text? }

// A follow-up has the id of its roster.
type Role = question | section | roster | follow_up(Text)

fn Extent.encloses(self, at: Size) -> Bool { @start < at < @end }

spec fn Line.id(self) -> Text? {
  match self {
    :question(question) => question.id
    :repeated(id, _, _) => id
    :jump(_, _) | :close => none
  }
}

spec fn Line.mark(self, at: Int) -> Mark {
  match self {
    :question(question) => :question(question)
    :jump(_, _) => :jump
    :repeated(id, repeat, close) => :open(id, repeat.demanded(), close - at)
    :close => :close
  }
}

// Each line's id leads back to that line, and no id leads past the end.
spec fn Draft.is_indexed(self) -> Bool {
  (every at, line in @lines {
    if line.id() is some(id) { @extents.get(id) is some(found) and found.start == at }
  }) and every _, extent in @extents { extent.start <= extent.end <= @lines.size }
}

spec fn are_nested(lines: [Line], from: Int) -> Bool {
  every at, line in lines {
    if at >= from and line is :repeated(_, _, close) {
      at < close < lines.size and every inner in at + 1..close {
        if lines[inner] is :repeated(_, _, inner_close) { inner_close < close }
      }
    }
  }
}

spec fn Draft.extends(self, earlier: [Line], added: [Mark]) -> Bool {
  @is_indexed()
    and earlier.is_prefix_of(@lines)
    and are_nested(@lines, earlier.size)
    and @lines.size == earlier.size + added.size
    and every at in earlier.size..@lines.size { @lines[at].mark(at) == added[at - earlier.size] }
}

fn Draft.add_all(edit self, items: [Item], scope: Str?) fails FormError {
  proved require @is_indexed()
  claim if succeeds { @extends(old @lines, marks_of(items)) }

  for done, item in items {
    invariant @extends(old @lines, marks_of(items[..done]))

    @add(item, scope)
  }
}

fn Draft.add(edit self, item: Item, scope: Str?) fails FormError {
  proved require @is_indexed()
  claim if succeeds { @extends(old @lines, item.marks()) }

  start = @lines.size
  match item {
    :question(question) => {
      check_kind(question)
      @lines.push(:question(question))
      @declare(question.id, start, :question, scope)
    }
    :jump(condition, target) => @lines.push(:jump(condition, target))
    :section(id, inner) => {
      @add_all(inner, scope)
      @declare(id, start, :section, scope)
    }
    :repeated(id, repeat, inner) => {
      @lines.push(:close)  // This holds the section's place until its end is known.
      @add_all(inner, scope: id)
      @lines[start] = :repeated(id, repeat, @lines.size)
      @lines.push(:close)
      if repeat is :for_each(roster) {
        @follow_ups.get_or_insert(roster, []).push(id)
        @declare(id, start, :follow_up(roster), scope)
      } else {
        @declare(id, start, :roster, scope)
      }
    }
  }
}

// Gives an id to the lines from `start` on.
fn Draft.declare(edit self, id: Str, start: Size, take role: Role, scope: Str?) {
  if @extents.has(id) { fail FormError.duplicate_id(id) }
  @extents[id] = Extent { start, end: @lines.size, role, scope }
}

fn check_kind(question: Question) {
  (low, high) = question.kind.codes()
  if low > high { fail FormError.no_possible_answer(question.id) }

  // Nobody could give such a choice, but a missing answer would be traced as if they might.
  :choice(choices) = question.kind else return
  distinct = Set<Text>.of(choices.map(choice => Text(unicode.trim(choice))))
  if distinct.size < choices.size or choices.any(choice => is_blank(choice)) {
    fail FormError.blank_or_duplicate_choice(question.id)
  }
}

spec fn Draft.is_resolved(self, entry: Entry, at: Int) -> Bool {
  line = @lines.get(at) else return false
  is_same_kind = match entry {
    :question(question) => line is :question(listed) and listed == question
    :jump(jump, _) => line is :jump(_, _) and at < jump.to <= @lines.size
    :repeated(section) => line is :repeated(id, repeat, close)
      and id == section.id
      and close == section.close
      and (repeat is :for_each(_)) == (section.rule is :for_each(_))
    :close => line is :close
  }

  is_same_kind and entry.mark(at) == line.mark(at) and every read_at: Size {
    (if entry.reads(read_at) { @is_question_before(read_at, entry.time_of_reading(at)) })
      and if entry.uses_roster(read_at) { @is_roster_before(read_at, entry.time_of_reading(at)) }
  }
}

spec fn Draft.is_question_before(self, position: Int, at: Int) -> Bool {
  position < at and @lines.get(position) is some(:question(_))
}

spec fn Draft.is_roster_before(self, position: Int, at: Int) -> Bool {
  @lines.get(position) is some(:repeated(_, repeat, close))
    and repeat is not :for_each(_)
    and close < at
}

spec fn Draft.can_test(self, test: Clause, at: Int) -> Bool {
  every position: Size {
    (if test.mentions(position) { @is_question_before(position, at) })
      and if test.tallies(position) { @is_roster_before(position, at) }
  }
}

fn Draft.resolve(self, line: Line, at: Size) -> Entry {
  proved require @is_indexed() and @lines.get(at) == some(line)
  claim if succeeds { @is_resolved(result, at) }

  match line {
    :question(question) => :question(question)
    :jump(condition, target) => {
      :jump(Jump { when: @test(condition, Site { at }), to: @landing(target, at) }, target)
    }
    :repeated(id, repeat, close) =>
      :repeated(Section { id, rule: @rule(id, repeat, at, close), close })
    :close => :close
  }
}

// A count is read before the section, and a condition at the end of each repetition.
fn Draft.rule(self, section: Str, repeat: Repeat, start: Size, close: Size) -> Rule {
  match repeat {
    :times(count) => :times(count)
    :at_least(count) => :at_least(count)
    :counted_by(id) => {
      (name, question) = @earlier_question(id, Site { at: start })
      if not (question.kind is :number(low, _) and low >= 0) { fail FormError.not_a_count(id) }
      :counted_by(name)
    }
    :until(condition) => :until(@test(condition, Site { at: close }))
    :for_each(id) => {
      roster = @earlier_roster(id, Site { at: start })
      if @extents[id].scope != @extents[section].scope {
        fail FormError.not_beside_its_follow_up(id)
      }

      :for_each(roster)
    }
  }
}

// From outside a repeated section, an id in it wouldn't say which repetition is meant.
fn Draft.find(self, id: Str, from: Size) -> read Extent {
  extent = @extents.get(id) else fail FormError.unknown_id(id)
  if extent.scope is some(section) and not @extents[section].encloses(from) {
    fail FormError.inside_another_repetition(id)
  }

  extent
}

// Where an id is read: a position, and the roster of each tally around it, outermost first.
type Site { at: Size, tallied: List<Text> = [] }

// Finds an id that a condition, a count or a follow-up reads. Unlike a jump's target, it can be in
// a row that's being tallied or followed up.
fn Draft.find_in_row(self, id: Str, site: Site) -> (read Extent, Row) {
  extent = @extents.get(id) else fail FormError.unknown_id(id)
  section = extent.scope else return (extent, :current(0))
  roster = @roster_of(section)
  has_ended = @extents[section].end <= site.at
  if site.tallied.find_last_where(tallied => tallied == roster) is some(tally) {
    if not has_ended { fail FormError.in_an_unfinished_follow_up(id) }
    return (extent, :tallied(tally))
  }

  if @extents[section].encloses(site.at) { return (extent, :current(@depth(extent))) }
  if has_ended and @is_in_follow_up(roster, site.at) { return (extent, :followed(@depth(extent))) }
  fail FormError.inside_another_repetition(id)
}

// How many repeated sections are around it.
fn Draft.depth(self, extent: Extent) -> Size {
  // allow(may-not-terminate): it goes only as far as the form's sections are nested.
  if extent.scope is some(section) { @depth(@extents[section]) + 1 } else { 0 }
}

// The roster whose rows a repeated section is about, which may be itself.
fn Draft.roster_of(self, section: Str) -> Text {
  if @extents[section].role is :follow_up(roster) { roster } else { section }
}

fn Draft.is_in_follow_up(self, roster: Str, at: Size) -> Bool {
  @follow_ups.get(roster) is some(ids) and ids.any(id => @extents[id].encloses(at))
}

fn Draft.landing(self, target: Target, from: Size) -> Size {
  (id, position) = match target {
    :to(id) => (id, @find(id, from).start)
    :past(id) => (id, @find(id, from).end)
    :next_repetition(id) => {
      extent = @find(id, from)
      if extent.role is :question | :section or not extent.encloses(from) {
        fail FormError.not_an_enclosing_repetition(id)
      }

      (id, extent.end - 1)
    }
    :end => return @lines.size
  }

  if position <= from { fail FormError.backward_jump(id) }
  position
}

fn Draft.test(self, condition: Condition, site: Site) -> Clause fails FormError {
  claim if succeeds { @can_test(result, site.at) }

  match condition {
    :equals(id, answer) => @answer_test(id, answer, site)
    :one_of(id, answers) => {
      if answers.is_empty() { fail FormError.unsuitable_test(id) }
      :opposite(none_of(answers.map(answer => @answer_test(id, answer, site))))
    }
    :between(id, low, high) => @range_test(id, Span { low, high }, site)
    :at_least(id, low) => @range_test(id, Span { low, high: Int.max_value() }, site)
    :at_most(id, high) => @range_test(id, Span { low: Int.min_value(), high }, site)
    :answered(id) => :answered(@earlier_question(id, site).0)
    :all_of(parts) => :all(parts.map(part => @test(part, site)))
    :any_of(parts) => :opposite(none_of(parts.map(part => @test(part, site))))
    :none_of(parts) => none_of(parts.map(part => @test(part, site)))
    :at_least_rows(id, least, inner) => {
      roster = @earlier_roster(id, site)
      if least < 1 { fail FormError.tally_below_one(id) }
      :tally(roster, least, @test(inner, Site { ..site, tallied: copy site.tallied + [id] }))
    }
  }
}

fn none_of(parts: [Clause]) -> Clause { :all(parts.map(part => Clause.opposite(part))) }

// A test that nothing can pass is refused, since a misspelled choice would silently never jump.
fn Draft.answer_test(self, id: Str, answer: Str, site: Site) -> Clause {
  (name, question) = @earlier_question(id, site)
  if question.kind is :text { fail FormError.unsuitable_test(id) }
  code = question.kind.code_of(answer) else fail FormError.unsuitable_test(id)
  :answer_in(name, Span { low: code, high: code })
}

fn Draft.range_test(self, id: Str, span: Span, site: Site) -> Clause {
  (name, question) = @earlier_question(id, site)
  :number(low, high) = question.kind else fail FormError.unsuitable_test(id)
  if max(low, span.low) > min(high, span.high) { fail FormError.unsuitable_test(id) }
  :answer_in(name, span)
}

fn Draft.earlier_question(self, id: Str, site: Site) -> (Name, read Question) {
  (extent, row) = @find_in_row(id, site)
  if extent.role == :question
      and extent.start < site.at
      and @lines[extent.start] is :question(question) {
    return (Name { entry: extent.start, row }, question)
  }

  fail FormError.not_an_earlier_question(id)
}

fn Draft.earlier_roster(self, id: Str, site: Site) -> Name {
  (extent, row) = @find_in_row(id, site)
  if extent.role != :section
      and @lines[extent.start] is :repeated(_, repeat, close)
      and repeat is not :for_each(_)
      and close < site.at {
    return Name { entry: extent.start, row }
  }

  fail FormError.not_an_earlier_roster(id)
}
