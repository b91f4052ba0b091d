// Says which questions and repetitions a form has, for claims to use. Nothing here is compiled.
import ./answers { Answers, Place, row }
import ./items { is_blank }
import ./outline { Entry, Section }

pub spec fn is_answered(answers: Answers, place: Place) -> Bool {
  any answer: Text { answers.gives(place, 0, answer) and not is_blank(answer) }
}

// Which repetitions are meant: those that were passed in or that `:times` or `:at_least` demands,
// or else any number of them.
pub spec type Reach = certain | any_number

// Whether a place is one of the questions in `at..end`. Those entries are inside `depth` repeated
// sections, and `answers` is for that repetition.
pub spec fn has_place(
  entries: [Entry],
  at: Int,
  end: Int,
  answers: Answers,
  place: Place,
  depth: Int,
  reach: Reach,
) -> Bool {
  decreases (end - at, 1)

  if not 0 <= at < end <= entries.size { return false }
  match entries[at] {
    :question(question) if question.id == place.id and place.repetition.size == depth => true
    :repeated(section) if at < section.close < end => section_has_place(
      entries,
      at,
      section,
      answers.rows(section.id),
      place,
      depth,
      reach,
    ) or has_place(entries, section.close + 1, end, answers, place, depth, reach)
    else => has_place(entries, at + 1, end, answers, place, depth, reach)
  }
}

pub spec fn section_has_place(
  entries: [Entry],
  at: Int,
  section: Section,
  rows: [Answers],
  place: Place,
  depth: Int,
  reach: Reach,
) -> Bool {
  decreases (section.close - at, 2)

  demanded = if section.rule is :times(count) | :at_least(count) { count } else { 0 }
  at < section.close
    and place.repetition.get(depth) is some(number)
    and number >= 1
    and (reach is :any_number or number <= rows.size or number <= demanded)
    and has_place(entries, at + 1, section.close, row(rows, number), place, depth + 1, reach)
}

pub proof fn certain_places_are_places(
  entries: [Entry],
  at: Int,
  end: Int,
  answers: Answers,
  place: Place,
  depth: Int,
) {
  about has_place(entries, at, end, answers, place, depth, :certain)
  claim if has_place(entries, at, end, answers, place, depth, :certain) {
    has_place(entries, at, end, answers, place, depth, :any_number)
  }

  decreases end - at

  if 0 <= at < end <= entries.size {
    certain_places_are_places(entries, at + 1, end, answers, place, depth)
    if entries[at] is :repeated(section) and at < section.close < end {
      inner = row(answers.rows(section.id), place.repetition.get(depth) else 0)
      certain_places_are_places(entries, at + 1, section.close, inner, place, depth + 1)
      certain_places_are_places(entries, section.close + 1, end, answers, place, depth)
    }
  }
}
