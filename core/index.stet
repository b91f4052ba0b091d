// Remembers where questions and rows were laid out, and so says which step a name means.
import ./clauses { Clause, Name }
import ./rosters { Uses }
import ./spans { Span }
import ./steps { RowId, Test }

// A row's first step is a question that isn't on the form, and has this as its only answer. So a
// test can tell whether a route began the row.
pub const begun = Span { low: 0, high: 0 }

// One copy of a roster, as the first step of each row that was laid out. A report may list only
// the first `listed` of those.
pub data Roster { starts: List<Size> = [], listed: Size = 0 }

// The row that comes after `done` others.
pub fn Roster.row(self, done: Size) -> RowId? {
  start = try @starts.get(done)
  RowId { roster: @starts[0], start }
}

// An entry, and the repetitions around one copy of it. A follow-up's repetitions are numbered as
// its roster's are, so all the questions of one row have the same numbers.
type Address = (Size, List<Int>)

pub type Index {
  pub readonly uses: Uses,
  // For each question's entry, its newest step. That's the one in the current repetition, since
  // only an earlier question can be named.
  latest_steps: List<Size>,
  recalled_steps: Map<Address, Size> = Map(),
  // The steps that an `answered` may name, of optional questions that the respondent left blank.
  left_blank: Set<Size> = Set(),
  rosters: Map<Address, Roster> = Map(),
}

pub fn Index.new(take uses: Uses, entry_count: Size) -> Index {
  Index { uses, latest_steps: List.filled(entry_count, 0) }
}

pub fn Index.add_question(edit self, entry: Size, repetition: [Int], step: Size) {
  @latest_steps[entry] = step
  if @uses.recalled.has(entry) { @recalled_steps[(entry, copy repetition)] = step }
}

pub fn Index.add_left_blank(edit self, entry: Size, step: Size) {
  if @uses.asked_about.has(entry) { @left_blank.add(step) }
}

pub fn Index.add_roster(edit self, entry: Size, repetition: [Int], take roster: Roster) {
  @rosters[(entry, copy repetition)] = roster
}

// Where a name is used: the repetitions around it, and the row that each tally around it is on.
pub data Context { repetition: [Int], tallied: List<List<Int>> = [] }

fn Context.address(self, name: Name) -> Address {
  match name.row {
    :current(depth) | :followed(depth) => (name.entry, copy @repetition[..depth])
    :tallied(tally) => (name.entry, @tallied[tally])
  }
}

// It's none if the roster has no such row, as when a follow-up has a repetition too many.
pub fn Index.step(self, question: Name, context: Context) -> Size? {
  if question.row is :current(_) { return @latest_steps[question.entry] }
  @recalled_steps.get(context.address(question))
}

pub fn Index.roster(self, name: Name, context: Context) -> read Roster? {
  @rosters.get(context.address(name))
}

pub fn Index.test(self, clause: Clause, context: Context) -> Test {
  match clause {
    :answer_in(question, span) => answer_in(@step(question, context), span)
    :answered(question) => @answered(@step(question, context))
    :opposite(inner) => :opposite(@test(inner, context))
    :all(parts) => :all(parts.map(part => @test(part, context)))
    :tally(roster, least, inner) => :at_least(least, @row_tests(roster, inner, context))
  }
}

// A question that was left blank wasn't answered, whatever value a route gives it for other tests.
fn Index.answered(self, step: Size?) -> Test {
  if step is some(at) and not @left_blank.has(at) { :answered(at) } else { :opposite(:all([])) }
}

// Returns a test for each row, of whether a route began it and it meets the clause. Even an empty
// roster gets one, so that a fork has the clause's other questions among its unknowns.
fn Index.row_tests(self, roster: Name, clause: Clause, context: Context) -> List<Test> {
  (_, around) = context.address(roster)
  List.filled_by(max(@roster(roster, context)?.starts.size else 0, 1), done => {
    in_row = Context { ..context, tallied: copy context.tallied + [copy around + [done + 1]] }
    Test.all([@has_row(roster, context, done), @test(clause, in_row)])
  })
}

// Whether a route began the row that comes after `done` others.
pub fn Index.has_row(self, roster: Name, context: Context, done: Size) -> Test {
  answer_in(@roster(roster, context)?.starts.get(done), begun)
}

// No route has an answer at a step that wasn't laid out.
fn answer_in(step: Size?, span: Span) -> Test {
  if step is some(at) { :answer_in(at, span) } else { :opposite(:all([])) }
}
