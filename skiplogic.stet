// Checks completed answers against a form's branching instructions.

pub module

import ./core/answers
import ./core/items
import ./core/outline
import ./core/places
import ./core/report
import ./core/routing
import ./core/steps

pub type Item = items.Item
pub type Question = items.Question
pub type Kind = items.Kind
pub type Repeat = items.Repeat
pub type Condition = items.Condition
pub type Target = items.Target
pub type FormError = outline.FormError
pub type Answers = answers.Answers
pub type AnswerError = answers.AnswerError
pub type Place = answers.Place
pub type Report = report.Report
pub type Fork = report.Fork
pub type Status = report.Status

// A form whose instructions can all be followed.
pub type Form { entries: List<outline.Entry> }
  claim outline.is_well_formed(@entries) and outline.can_be_followed(@entries)
  claim outline.uses_only_ended_rosters(@entries)

// Takes the questions, jumps and sections in the order in which they're printed.
pub fn Form.new(contents: [Item]) -> Form fails FormError {
  // The form has the questions that were described, in the same repeated sections.
  claim if succeeds { places.has_places_of(result.entries, contents) }

  // Each keeps its position and the answers that it allows, and is still required or optional.
  claim if succeeds {
    outline.has_marks(result.entries, 0, items.marks_of(contents))
  }

  entries = outline.outline(contents)
  proof places.outline_keeps_places(entries, contents)
  Form { entries }
}

spec fn Form.has_place(self, completed: Answers, place: Place, reach: places.Reach) -> Bool {
  places.has_place(@entries, 0, @entries.size, completed, place, 0, reach)
}

// Traces every route that the answers leave possible, and classifies each question.
pub fn Form.check(self, completed: Answers) -> Report fails AnswerError {
  // The statuses and forks are exactly those that the routes call for.
  claim if succeeds {
    report.is_report_on(result, routing.find_routes(@entries, completed).layout)
  }

  // There's no report unless every route that would repeat a section again has a way out of it.
  claim if succeeds {
    steps.has_no_traps(routing.find_routes(@entries, completed).layout.steps)
  }

  // Each question has a status in each repetition that was passed in or is demanded.
  claim if succeeds {
    every place: Place {
      if @has_place(completed, place, :certain) { result.statuses.has(place) }
    }
  }

  // Nothing else has one, apart from questions in further repetitions.
  claim if succeeds {
    every place, _ in result.statuses { @has_place(completed, place, :any_number) }
  }

  // No answer is ignored or called missing, and no blank is called an answer.
  claim if succeeds {
    every place: Place {
      if places.is_answered(completed, place) {
        result.statuses.get(place) is some(:answered | :wrongly_answered | :uncertain)
      } else {
        result.statuses.get(place) is not some(:answered | :wrongly_answered)
      }
    }
  }

  // Every answer that its question doesn't allow is listed, and no other.
  claim if succeeds {
    every place: Place {
      result.not_allowed.has(place) == places.is_not_allowed(@entries, completed, place)
    }
  }

  // An optional question is never wrongly missing.
  claim if succeeds {
    every place, status in result.statuses {
      every entry in @entries {
        if status is :wrongly_missing and entry is :question(question) and question.id == place.id {
          question.is_required
        }
      }
    }
  }

  // Nothing is uncertain unless the report has a place where the route can't be known.
  claim if succeeds and result.forks.is_empty() {
    every _, status in result.statuses { status != :uncertain }
  }

  routes = routing.find_routes(@entries, completed)
  report.report_on(routes.layout, routes.exits)
}

// A question whose answer is "yes" or "no".
pub fn yes_no(id: Str, is_required: Bool = true) -> Item { choice(id, ["yes", "no"], is_required) }

// A question whose answer is exactly one of the choices.
pub fn choice(id: Str, take choices: List<Text>, is_required: Bool = true) -> Item {
  :question(Question { id, kind: :choice(choices), is_required })
}

// A question whose answer is a whole number from low to high, including both.
pub fn number(id: Str, low: Int, high: Int, is_required: Bool = true) -> Item {
  :question(Question { id, kind: :number(low, high), is_required })
}

// A question that takes any answer, and that only `:answered` can test.
pub fn text(id: Str, is_required: Bool = true) -> Item {
  :question(Question { id, kind: :text, is_required })
}

// An instruction such as "if no, go to section five". A route that's taken a jump doesn't see the
// instructions that it jumped over, so of several in a row, the first that applies wins.
pub fn jump_if(take condition: Condition, take target: Target) -> Item { :jump(condition, target) }

// An instruction that every route which reaches it follows.
pub fn jump(take target: Target) -> Item { jump_if(:all_of([]), target) }

// Gives a name to some items, so that a jump can go to them or past them.
pub fn section(id: Str, take contents: List<Item>) -> Item { :section(id, contents) }

// A section that's filled in several times, such as once for each person. It may contain others.
// With `:for_each(roster)`, it's a follow-up, which goes through an earlier section's rows again.
pub fn repeated(id: Str, take repeat: Repeat, take contents: List<Item>) -> Item {
  :repeated(id, repeat, contents)
}
