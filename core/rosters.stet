// Finds what a form asks of its rosters after their ends.
import ./clauses { Clause, Name }
import ./outline { Entry }

pub type Uses {
  // The positions of the questions that are named from outside their own sections.
  pub readonly recalled: Set<Size> = Set(),
  // The positions of the rosters that are followed up or tallied.
  pub readonly rosters: Set<Size> = Set(),
}

pub fn find_uses(entries: [Entry]) -> Uses {
  var uses = Uses {}
  for entry in entries {
    match entry {
      :jump(jump, _) => uses.add_clause(jump.when)
      :repeated(section) => match section.rule {
        :times(_) | :at_least(_) => {}
        :counted_by(count) => uses.add_name(count)
        :until(clause) => uses.add_clause(clause)
        :for_each(roster) => uses.rosters.add(roster.entry)
      }
      :question(_) | :close => {}
    }
  }

  uses
}

fn Uses.add_clause(edit self, clause: Clause) {
  match clause {
    :answer_in(question, _) => @add_name(question)
    :opposite(inner) => @add_clause(inner)
    :all(parts) => for part in parts { @add_clause(part) }
    :tally(roster, _, inner) => {
      @rosters.add(roster.entry)
      @add_clause(inner)
    }
  }
}

fn Uses.add_name(edit self, name: Name) {
  if name.row is not :current(_) { @recalled.add(name.entry) }
}
