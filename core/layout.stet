// Combines a form with one set of answers, into the steps that routes are traced through. Each
// repetition of a section gets its own copy of the section's steps.
part counts, coverage

import ./answers { AnswerError, Answers, Place, Unread, rows_give }
import ./clauses { Clause, Name }
import ./index { Context, Index, Roster, begun }
import ./items { Question, Target }
import ./outline { Entry, Rule, Section, is_well_formed, sections_close_before }
import ./places { Reach, has_place, is_not_allowed, section_has_place }
import ./rosters { find_uses }
import ./spans { Span }
import ./steps { Ask, Jump, RowId, Step, Test, are_nested, loops_start_from }

// What was passed in for a question. Only an allowed answer has a value that routes can go by.
pub table Reply | is_given: Bool {
  blank         | false
  allowed       | true
  not_allowed   | true
}

// Whether a report lists a repetition.
pub type Listing =
  | always
  // Only if some route visits this step, which is its first.
  | if_begun(Size)
  // It's traced only for the sake of a later tally or follow-up.
  | unlisted

// A question that has to be classified.
pub data Slot {
  place: Place,
  is_required: Bool,
  reply: Reply,
  listing: Listing,
  // The position of its question among the form's entries.
  entry: ProofOnly<Size>,
  // What was passed in for it, unless that was blank.
  answer: ProofOnly<Text?>,
}

// What a step stands for on the form. A `hidden` question isn't on it: it marks the start of a row,
// or says whether there's another. An `again` has the place of its section.
pub type Label = question(Slot) | hidden | jump(Target) | unlisted_jump | again(Place)

// `cuts` has the start of the last row of each roster that a row limit has cut short. If a route
// gets to one of those, the layout may be too short for it.
pub data Layout { steps: List<Step>, labels: List<Label>, cuts: List<Size> }
  where steps.size == labels.size

// No two questions share a place, so neither's status can replace the other's.
pub spec fn have_own_places(labels: [Label], from: Int) -> Bool {
  every at, label in labels {
    every before, earlier in labels {
      if from <= before < at and label is :question(a) and earlier is :question(b) {
        a.place != b.place
      }
    }
  }
}

// Each label is of the same kind as its step, and a question's step asks that question.
pub spec fn are_labels_of(labels: [Label], steps: [Step], entries: [Entry]) -> Bool {
  labels.size == steps.size and every at, label in labels {
    match label {
      :question(slot) => slot.stands_for(steps[at], entries)
      :hidden => steps[at] is :ask(_)
      :jump(_) | :unlisted_jump => steps[at] is :jump(_)
      :again(_) => steps[at] is :again(_)
    }
  }
}

// A question with an allowed answer is open to just that one. Any other is open to all that it
// allows, whether it's blank or not.
spec fn Slot.stands_for(self, step: Step, entries: [Entry]) -> Bool {
  :ask(ask) = step else return false
  some(:question(question)) = entries.get(@entry) else return false
  if @answer is some(written) and written.size > Size.max_items() { return false }

  is_open_to = if @answer is some(written) and question.kind.code_of(written) is some(code) {
    @reply is :allowed
      and not ask.may_be_blank
      and (ask.answers.low, ask.answers.high) == (code, code)
  } else {
    @reply == (if @answer is none { Reply.blank } else { Reply.not_allowed })
      and ask.may_be_blank == not question.is_required
      and (ask.answers.low, ask.answers.high) == question.kind.codes()
  }

  @place.id == question.id and @is_required == question.is_required and is_open_to
}

pub spec fn Slot.reach(self) -> Reach {
  if @listing is :always { :certain } else { :any_number }
}

// Whether a place has a question that's reported whatever the routes are.
pub spec fn has_slot(labels: [Label], place: Place) -> Bool {
  any label in labels {
    label is :question(slot) and slot.place == place and slot.listing is :always
  }
}

// The same, of a question that has this answer.
pub spec fn has_answer(labels: [Label], place: Place, answer: Str) -> Bool {
  any label in labels {
    label is :question(slot)
      and slot.place == place
      and slot.listing is :always
      and slot.answer == some(answer)
  }
}

// Whether a place has a question whose answer is marked as not allowed.
pub spec fn has_bad_value(labels: [Label], place: Place) -> Bool {
  any label in labels {
    label is :question(slot) and slot.place == place and slot.reply is :not_allowed
  }
}

// It has each question that it must have and each answer that was passed in, and makes none up.
pub spec fn covers(labels: [Label], entries: [Entry], answers: Answers) -> Bool {
  (every place: Place {
    if has_place(entries, 0, entries.size, answers, place, 0, :certain) { has_slot(labels, place) }
  })
    and (every place: Place {
      every answer: Text {
        if answers.gives(place, 0, answer) { has_answer(labels, place, answer) }
      }
    })
    and every label in labels {
      if label is :question(slot) {
        has_place(entries, 0, entries.size, answers, slot.place, 0, slot.reach())
          and if slot.answer is some(answer) { answers.gives(slot.place, 0, answer) }
      }
    }
}

// Fails if an answer belongs to no question, or is given twice.
pub fn lay_out(entries: [Entry], answers: Answers, limits: RowLimits) -> Layout fails AnswerError {
  proved require is_well_formed(entries)
  claim if succeeds {
    are_labels_of(result.labels, result.steps, entries) and are_nested(result.steps)
  }

  claim if succeeds {
    have_own_places(result.labels, 0) and covers(result.labels, entries, answers)
  }

  claim if succeeds {
    every place: Place {
      has_bad_value(result.labels, place) == is_not_allowed(entries, answers, place)
    }
  }

  var builder = Builder(entries, limits)
  builder.add_entries(0, entries.size, answers, is_passed_in: true)

  // Ids are distinct, so the question that an answer was judged by is the one that its place names.
  prove every place: Place {
    has_bad_value(builder.labels, place) == is_not_allowed(entries, answers, place)
  }

  Layout { steps: take builder.steps, labels: take builder.labels, cuts: take builder.cuts }
}

type Builder {
  entries: [Entry],
  index: Index,
  // For each entry, the jumps that will land on its next step.
  open_jumps: List<List<Size>>,
  limits: RowLimits,
  cuts: List<Size> = [],
  repetition: List<Int> = [],
  rows: List<RowId> = [],
  listing: Listing = :always,
  steps: List<Step> = [],
  labels: List<Label> = [],
}
  claim is_well_formed(@entries) and are_labels_of(@labels, @steps, @entries) and are_nested(@steps)
  // No step is turned into an `again`, and a new one goes back only to a step that's also new.
  claim every method {
    every at, step in old @steps {
      if @steps.get(at) is some(:again(_)) { @steps[at] == step }
    }
  }
  claim every method {
    @entries == old @entries
      and (old @labels).is_prefix_of(@labels)
      and loops_start_from(@steps, old @steps.size, @steps.size)
  }

fn Builder.new(entries: [Entry], limits: RowLimits) -> Builder {
  proved require is_well_formed(entries)

  Builder {
    entries,
    index: Index(find_uses(entries), entries.size),
    open_jumps: List.filled(entries.size + 1, []),
    limits,
  }
}

fn Builder.context(self) -> Context { Context { repetition: @repetition } }

// Adds the whole form, or one repetition of a section.
fn Builder.add_entries(edit self, start: Size, end: Size, answers: Answers, is_passed_in: Bool)
    fails AnswerError {
  proved require start <= end <= @entries.size and sections_close_before(@entries, start, end)
  claim if succeeds { @has_added_entries(old self, start, end, answers) }

  entries = @entries
  var unread = answers.unread(@repetition), at = start
  while at < end {
    invariant start <= at <= end and @is_partway(old self, start, at, end, answers, unread)
    invariant loops_start_from(@steps, old @steps.size, @steps.size)

    @land_jumps(at)
    match entries[at] {
      :question(question) =>
        @add_question(at, question, unread.take_answer(question.id), is_passed_in)
      :jump(jump, target) => @add_jump(@index.test(jump.when, @context()), jump.to, target)
      :repeated(section) => {
        given = unread.take_repetitions(section.id)
        ending = ending_of(section.rule, is_passed_in)
        counts = @count_repetitions(at, ending, given.size, answers)

        // allow(may-not-terminate): it goes only as deep as the form's sections are nested.
        @add_section(at, section, given, ending, counts)
        at = section.close
      }
      :close => panic("a section's close is passed along with the section")
    }

    at += 1
  }

  unread.finish(@repetition)
  prove every place: Place {
    every answer: Text { not unread.gives(place, @repetition.size, answer) }
  }

  prove @has_added_entries(old self, start, end, answers)
  @land_jumps(end)
}

fn Builder.add_question(edit self, at: Size, question: Question, answer: Str?, is_passed_in: Bool) {
  proved require @entries.get(at) == some(:question(question))

  code = if answer is some(written) { question.kind.code_of(written) } else { none }
  slot = Slot {
    place: Place { id: question.id, repetition: @repetition },
    is_required: question.is_required,
    reply: if answer is none { :blank } else if code is none { :not_allowed } else { :allowed },
    listing: @listing,
    entry: proof_only(at),
    answer: proof_only(answer),
  }

  @index.add_question(at, @repetition, @steps.size)

  // Nobody has left anything blank in a repetition that's missing, so it may yet be answered.
  if is_passed_in and code is none and not question.is_required {
    @index.add_left_blank(at, @steps.size)
  }

  @labels.push(:question(slot))
  @steps.push(:ask(Ask { ..possible_answers(question, code), rows: @rows }))
}

// An answer that's missing or isn't allowed could have been any that the question allows.
fn possible_answers(question: Question, given: Int?) -> Ask {
  if given is some(code) { return Ask { answers: Span { low: code, high: code } } }

  (low, high) = question.kind.codes()
  Ask { answers: Span { low, high }, may_be_blank: not question.is_required }
}

// Takes the entry to land on. Its step is filled in once it's known.
fn Builder.add_jump(edit self, take when: Test, landing: Size, take target: Target) {
  @open_jumps[landing].push(@steps.size)
  @labels.push(if @listing is :unlisted { :unlisted_jump } else { :jump(target) })
  @steps.push(:jump(Jump { when, to: 0 }))
}

fn Builder.land_jumps(edit self, entry: Size) {
  claim @labels == old @labels and @repetition == old @repetition and @listing == old @listing

  here = @steps.size
  while @open_jumps[entry].pop() is some(from) {
    :jump(jump) = edit @steps[from] else panic("only jumps wait to land")
    jump.to = here
  }
}

// Adds a section's repetitions, and the ways out between them.
fn Builder.add_section(
  edit self,
  at: Size,
  section: Section,
  given: [Answers],
  ending: Ending,
  counts: Counts,
) fails AnswerError {
  proved require @entries.get(at) == some(:repeated(section))
  proved require counts.certain == max(given.size, section.rule.demanded())
  claim if succeeds { @listing == old @listing }
  claim if succeeds {
    @has_added_repetitions(old self, at, section, given, done: none)
  }

  blank = Answers()
  (outer_listing, outer_rows) = (@listing, @rows.size)
  is_used = @index.uses.rosters.has(at)
  var roster = @followed_roster(ending) else Roster { listed: counts.listed }
  var latest_start = @steps.size
  for done in 0..counts.total {
    invariant if done <= counts.certain {
      @listing == outer_listing
    } else {
      @listing is not :always
    }

    invariant @has_added_repetitions(old self, at, section, given, done)
    invariant loops_start_from(@steps, old @steps.size, @steps.size)
    invariant old @steps.size <= latest_start <= @steps.size
      and loops_start_from(@steps, latest_start, @steps.size)

    // The choice of whether to go on is listed if the repetition before it is, and is in its row.
    @add_stop(section, ending, done)
    @rows.truncate(outer_rows)
    latest_start = @steps.size
    @listing = counts.listing(done, latest_start, previous: @listing)

    if is_used { roster.starts.push(latest_start) }
    if roster.row(done) is some(row) { @rows.push(row) }
    if is_used { @add_hidden(begun) }

    @repetition.push(done + 1)
    @add_entries(at + 1, section.close, given.get(done) else blank, is_passed_in: done < given.size)
    _ = @repetition.pop()
  }

  // This is a fork if it isn't known whether there should be more repetitions.
  @add_stop(section, ending, counts.total)
  @rows.truncate(outer_rows)
  @listing = outer_listing
  if is_used { @index.add_roster(at, @repetition, roster) }
  if counts.is_cut_short { @cuts.push(latest_start) }

  // A route that owes more of a count can fill them in as it did an earlier one, and so get to the
  // end of the section. That wouldn't end an `until`. Every section has this last step, so that a
  // jump over its end can be a fork even if it has no repetitions.
  if ending is :until(_) {
    @labels.push(:again(Place { id: section.id, repetition: @repetition }))
    @steps.push(:again(latest_start))
  } else {
    @add_exit(section, :all([]))
  }
}

fn Builder.followed_roster(self, ending: Ending) -> Roster? {
  if ending is :for_each(name) { @index.roster(name, @context()) } else { none }
}

fn Builder.add_hidden(edit self, answers: Span) {
  @labels.push(:hidden)
  @steps.push(:ask(Ask { answers, rows: @rows }))
}

// Adds the way out for the routes that stop after this many repetitions, if any may.
fn Builder.add_stop(edit self, section: Section, ending: Ending, done: Size) {
  match ending {
    :times(count) => if done == count { @add_exit(section, :all([])) }
    :as_passed_in(_) => {}
    :open_ended(least) => if done >= least {
      // Nothing on the form says whether there's another row, so a hidden question does.
      is_last = Test.answer_in(@steps.size, Span { low: 0, high: 0 })
      @add_hidden(Span { low: 0, high: 1 })
      @add_exit(section, is_last)
    }
    :counted_by(count) => {
      is_more = Clause.answer_in(count, Span { low: done + 1, high: Int.max_value() })
      @add_exit(section, :opposite(@index.test(is_more, @context())))
    }
    :until(clause) => if done > 0 {
      @add_exit(section, @index.test(clause, Context { repetition: @repetition + [done] }))
    }
    :for_each(roster) => @add_exit(section, :opposite(@index.has_row(roster, @context(), done)))
  }
}

fn Builder.add_exit(edit self, section: Section, take when: Test) {
  @add_jump(when, section.close + 1, :past(section.id))
}
