// Finds what a form asks of its rosters after their ends, and so how many rows have to be traced
// when nobody knows how many are missing.
import ./clauses { Clause, Name }
import ./outline { Entry }

pub type Uses {
  // The positions of the questions that are named from outside their own sections.
  pub readonly recalled: Set<Size> = Set(),
  // The positions of the questions that an `answered` names.
  pub readonly asked_about: Set<Size> = Set(),
  // The rosters that are followed up or tallied, by their positions.
  pub readonly rosters: Map<Size, Use> = Map(),
}

pub type Use { pub readonly follow_ups: List<Text> = [], tallies: List<Tally> = [] }

// A tally may be tested many times on one route, with up to `variants` different meanings.
data Tally { least: Int, variants: Int }

// How many blank rows stand for any number of them, on a roster of at most `most_rows`.
//
// A route with more can do without some, and go the same way afterward. It needs only `least` rows
// for each tally that holds, the row that leaves each follow-up early or is stuck in it, and its
// last row. And if its count calls for more than were traced, one of the traced rows neither leaves
// early nor meets a tally that fails, so the others can be copies of that one.
//
// The sum stops at the largest Int, which is more rows than any roster can have.
pub fn Use.blank_rows_needed(self, most_rows: Int) -> Int {
  var needed: Int = @follow_ups.size + 1
  for tally in @tallies {
    if tally.least > most_rows { continue }
    needed = needed.saturating_add(tally.least.saturating_mul(tally.variants))
  }

  needed
}

pub fn find_uses(entries: [Entry]) -> Uses {
  var uses = Uses {}
  for entry in entries {
    match entry {
      :jump(jump, _) => uses.add_clause(jump.when, depth: 0)
      :repeated(section) => match section.rule {
        :times(_) | :at_least(_) => {}
        :counted_by(count) => uses.add_name(count)
        :until(clause) => uses.add_clause(clause, depth: 0)
        :for_each(roster) =>
          uses.rosters.get_or_insert(roster.entry, Use {}).follow_ups.push(section.id)
      }
      :question(_) | :close => {}
    }
  }

  uses
}

// `depth` is how many tallies are around the clause.
fn Uses.add_clause(edit self, clause: Clause, depth: Size) {
  match clause {
    :answer_in(question, _) => @add_name(question)
    :answered(question) => {
      @add_name(question)
      @asked_about.add(question.entry)
    }
    :opposite(inner) => @add_clause(inner, depth)
    :all(parts) => for part in parts { @add_clause(part, depth) }
    :tally(roster, least, inner) => {
      variants = meanings(inner, is_steady: List.filled(depth, false) + [true]).count
      @rosters.get_or_insert(roster.entry, Use {}).tallies.push(Tally { least, variants })
      @add_clause(inner, depth + 1)
    }
  }
}

fn Uses.add_name(edit self, name: Name) {
  if name.row is not :current(_) { @recalled.add(name.entry) }
}

// An upper limit on how many different things a clause can ask of a tally's row on one route. It's
// more than one if the clause reads another repetition, as in "anyone who's allergic to this pet".
data Meanings { count: Int, reads_row: Bool }

// `is_steady` says of each tally around the clause whether it goes through the same rows each time
// that the row in question is judged.
fn meanings(clause: Clause, is_steady: [Bool]) -> Meanings {
  found = match clause {
    :answer_in(question, _) | :answered(question) => meanings_of_name(question, is_steady)
    :opposite(inner) => meanings(inner, is_steady)
    :all(parts) => {
      var all = Meanings { count: 1, reads_row: false }
      for part in parts { all = all.with_part(meanings(part, is_steady)) }
      all
    }
    :tally(name, least, inner) => {
      roster = meanings_of_name(name, is_steady)
      of_a_row = meanings(inner, is_steady + [roster.count == 1])
      if roster.count == 1 {
        roster.with_part(of_a_row)
      } else {
        // Each copy of the roster has from none to `least` rows with each meaning, or more in vain.
        count = least.saturating_add(1).checked_pow(of_a_row.count) else Int.max_value()
        Meanings { ..of_a_row, count }
      }
    }
  }

  // What doesn't read the row is just true or false.
  if found.reads_row { found } else { Meanings { ..found, count: min(found.count, 2) } }
}

fn meanings_of_name(name: Name, is_steady: [Bool]) -> Meanings {
  match name.row {
    :tallied(tally) if is_steady[tally] => Meanings { count: 1, reads_row: true }
    :current(0) => Meanings { count: 1, reads_row: false }
    :current(_) | :followed(_) | :tallied(_) => Meanings { count: 2, reads_row: false }
  }
}

fn Meanings.with_part(self, part: Meanings) -> Meanings {
  Meanings { count: @count.saturating_mul(part.count), reads_row: @reads_row or part.reads_row }
}
