// Finds the routes of a form with one set of answers. It lays them out, with as many blank rows as
// the routes turn out to need, follows the routes, and refuses a form in which one is stuck.
import ./answers { AnswerError, Answers, Place }
import ./findings { Exits, are_exits }
import ./layout {
  Layout, RowLimits, are_labels_of, covers, has_bad_value, have_own_places, lay_out,
}
import ./outline { Entry, is_well_formed }
import ./places { is_not_allowed }
import ./steps { goes_forward, has_no_traps }
import ./turns { follow_routes }

// `exits` has the ways out of each of the layout's steps that some route takes.
pub data Routes { layout: Layout, exits: List<Exits> }

// How many times as many blank rows each try may lay out as the one before.
const row_growth = 8

// A tally may call for a great many blank rows that no route begins, as it does if the roster is
// complete. So at first few are laid out, and it tries again with more only if some route gets to
// the last of them.
pub fn find_routes(entries: [Entry], answers: Answers, limits: RowLimits = RowLimits {}) -> Routes
    fails AnswerError {
  proved require is_well_formed(entries)
  claim if succeeds {
    are_labels_of(result.layout.labels, result.layout.steps, entries)
  }

  claim if succeeds { has_no_traps(result.layout.steps) }
  claim if succeeds {
    goes_forward(result.layout.steps) and are_exits(result.exits, result.layout.steps)
  }

  claim if succeeds {
    have_own_places(result.layout.labels, 0) and covers(result.layout.labels, entries, answers)
  }

  claim if succeeds {
    every place: Place {
      has_bad_value(result.layout.labels, place) == is_not_allowed(entries, answers, place)
    }
  }

  layout = lay_out(entries, answers, limits)
  found = follow_routes(layout.steps)

  // allow(may-not-terminate): the limits grow until they cut no roster short.
  if layout.cuts.any(at => found.exits[at].continues) {
    return find_routes(entries, answers, raised(limits))
  }

  if found.trap is some(at) {
    :again(section) = layout.labels[at] else panic("a trap is an `again`")
    fail AnswerError.cannot_be_left(section)
  }

  Routes { layout, exits: found.exits }
}

fn raised(limits: RowLimits) -> RowLimits {
  RowLimits { ordinary: limits.ordinary * row_growth, open_ended: limits.open_ended * row_growth }
}
