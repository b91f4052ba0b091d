// Works out what ends one copy of a repeated section, and how many repetitions to lay out for it.
part of layout

// The most blank rows that are laid out for a roster, only for the sake of its tallies and
// follow-ups. An open-ended section is itself inside blank rows, which multiply its own, so it has
// a lower limit.
pub data RowLimits { ordinary: Int = 32, open_ended: Int = 4 }

// A section's rule, as it applies to one copy of the section.
type Ending =
  | times(Size)
  // An `:at_least` section that has just the repetitions that were passed in or that it demands.
  | as_passed_in(Size)
  // An `:at_least` section in a repetition that wasn't passed in. Nobody has said how many rows it
  // has, so a route may stop after any number from this one up.
  | open_ended(Size)
  | counted_by(Name)
  | until(read Clause)
  | for_each(Name)

// Each count is of the first so many repetitions, and includes those of the count before it.
type Counts {
  // Those that were passed in or are demanded, which exist whatever the routes are.
  certain: Size,
  // Those that a report lists, if they're certain or some route begins them.
  listed: Int,
  // Those that are laid out. The unlisted ones are there for later tallies and follow-ups.
  total: Int,
  // Whether a row limit has left out some that those may need.
  is_cut_short: Bool,
} where certain <= listed <= total

// `given` repetitions were passed in of the section at this position. `around` has the answers of
// the repetition that it's in.
fn Builder.count_repetitions(
  self,
  at: Size,
  ending: Ending,
  given: Size,
  around: Answers,
) -> Counts {
  claim result.certain == max(given, ending.demanded())

  certain = max(given, ending.demanded())
  (to_list, most) = @repetitions_called_for(ending, given)
  listed = max(certain, to_list)
  distinct = max(listed, @rows_followed(at, around))
  (to_trace, is_cut_short) = @repetitions_to_trace(at, ending, distinct, most)
  Counts { certain, listed, total: max(listed, to_trace), is_cut_short }
}

// `is_passed_in` is about the repetition that the section is in.
fn ending_of(rule: Rule, is_passed_in: Bool) -> Ending {
  claim result.demanded() == rule.demanded()

  match rule {
    :times(count) => :times(count)
    :at_least(count) => if is_passed_in { :as_passed_in(count) } else { :open_ended(count) }
    :counted_by(count) => :counted_by(count)
    :until(clause) => :until(clause)
    :for_each(roster) => :for_each(roster)
  }
}

// How many repetitions the form has, whatever the answers are.
fn Ending.demanded(self) -> Size {
  match self {
    :times(count) | :as_passed_in(count) | :open_ended(count) => count
    :counted_by(_) | :until(_) | :for_each(_) => 0
  }
}

// Returns how many repetitions a report may have to list, and the most that the routes may call
// for. Where that isn't known, it lists one blank repetition.
fn Builder.repetitions_called_for(self, ending: Ending, given: Size) -> (Int, Int) {
  match ending {
    :times(count) | :as_passed_in(count) => (count, count)
    :open_ended(least) => (least + 1, Int.max_value())
    :counted_by(question) => {
      step = @index.step(question, @context()) else return (0, 0)
      :ask(count) = @steps[step] else panic("a count is a question")
      (low, high) = (count.answers.low, count.answers.high)
      known = max(given, low)
      (if known < high { known + 1 } else { high }, high)
    }
    :until(_) => (given + 1, Int.max_value())
    :for_each(name) => {
      roster = @index.roster(name, @context()) else return (0, 0)
      (roster.listed, roster.starts.size)
    }
  }
}

// The most repetitions that were passed in for a follow-up of the section at a position.
fn Builder.rows_followed(self, at: Size, answers: Answers) -> Size {
  use = @index.uses.rosters.get(at) else return 0
  use.follow_ups.map(id => answers.repetition_count(id)).max() else 0
}

// Returns how many repetitions to trace, listed or not, and whether the row limit leaves out any.
// All after the first `distinct` are blank, and so are their follow-ups.
fn Builder.repetitions_to_trace(
  self,
  at: Size,
  ending: Ending,
  distinct: Int,
  most: Int,
) -> (Int, Bool) {
  if ending is :for_each(_) { return (most, false) }

  // If nothing looks back at them, the listed blank one stands for any number, since they could all
  // end in the same ways.
  use = @index.uses.rosters.get(at) else return (0, false)
  needed = min(use.blank_rows_needed(most), most - distinct)
  limit = if ending is :open_ended(_) { @limits.open_ended } else { @limits.ordinary }
  (distinct + min(needed, limit), needed > limit)
}

// Whether a report lists the repetition that comes after `done` others, and begins at step `start`.
// `previous` is the listing of the one before it, or of what's around the first.
fn Counts.listing(self, done: Size, start: Size, previous: Listing) -> Listing {
  if done >= @listed or previous is :unlisted { return :unlisted }
  if done >= @certain { :if_begun(start) } else { previous }
}
