// Says which questions and repetitions a form has, for claims to use. Nothing here is compiled.
import ./answers { Answers, Place, row }
import ./items { Item, marks_of }
import ./outline { Entry, Section, has_marks }

pub spec fn is_answered(answers: Answers, place: Place) -> Bool {
  any answer: Text { answers.gives(place, 0, answer) }
}

// Whether the answer at a place is one that its question doesn't allow.
pub spec fn is_not_allowed(entries: [Entry], answers: Answers, place: Place) -> Bool {
  any entry in entries {
    entry is :question(question) and question.id == place.id and any answer: Text {
      answers.gives(place, 0, answer)
        and answer.size <= Size.max_items()
        and question.kind.code_of(answer) is none
    }
  }
}

// Which repetitions are meant: those that were passed in or that `:times` or `:at_least` demands,
// or else any number of them.
pub spec type Reach = certain | any_number

pub spec fn Reach.includes(self, number: Int, given: Int, demanded: Int) -> Bool {
  number >= 1 and (self is :any_number or number <= given or number <= demanded)
}

// Whether a place is one of the questions of some items. They're inside `depth` repeated sections,
// and `answers` is for that repetition.
pub spec fn asks(items: [Item], answers: Answers, place: Place, depth: Int, reach: Reach) -> Bool {
  any item in items {
    match item {
      :question(question) => question.id == place.id and place.repetition.size == depth
      :jump(_, _) => false
      :section(_, inner) => asks(inner, answers, place, depth, reach)
      :repeated(id, repeat, inner) => place.repetition.get(depth) is some(number)
        and reach.includes(number, answers.rows(id).size, repeat.demanded())
        and asks(inner, row(answers.rows(id), number), place, depth + 1, reach)
    }
  }
}

// The same, of the entries in `at..end`.
pub spec fn has_place(
  entries: [Entry],
  at: Int,
  end: Int,
  answers: Answers,
  place: Place,
  depth: Int,
  reach: Reach,
) -> Bool {
  decreases (end - at, 1)

  if not 0 <= at < end <= entries.size { return false }
  match entries[at] {
    :question(question) if question.id == place.id and place.repetition.size == depth => true
    :repeated(section) if at < section.close < end => section_has_place(
      entries,
      at,
      section,
      answers.rows(section.id),
      place,
      depth,
      reach,
    ) or has_place(entries, section.close + 1, end, answers, place, depth, reach)
    else => has_place(entries, at + 1, end, answers, place, depth, reach)
  }
}

pub spec fn section_has_place(
  entries: [Entry],
  at: Int,
  section: Section,
  rows: [Answers],
  place: Place,
  depth: Int,
  reach: Reach,
) -> Bool {
  decreases (section.close - at, 2)

  at < section.close
    and place.repetition.get(depth) is some(number)
    and reach.includes(number, rows.size, section.rule.demanded())
    and has_place(entries, at + 1, section.close, row(rows, number), place, depth + 1, reach)
}

pub spec fn has_places_of(entries: [Entry], items: [Item]) -> Bool {
  every answers: Answers {
    every place: Place {
      every reach: Reach {
        has_place(entries, 0, entries.size, answers, place, 0, reach)
          == asks(items, answers, place, 0, reach)
      }
    }
  }
}

pub proof fn certain_places_are_places(
  entries: [Entry],
  at: Int,
  end: Int,
  answers: Answers,
  place: Place,
  depth: Int,
) {
  about has_place(entries, at, end, answers, place, depth, :certain)
  claim if has_place(entries, at, end, answers, place, depth, :certain) {
    has_place(entries, at, end, answers, place, depth, :any_number)
  }

  decreases end - at

  if 0 <= at < end <= entries.size {
    certain_places_are_places(entries, at + 1, end, answers, place, depth)
    if entries[at] is :repeated(section) and at < section.close < end {
      inner = row(answers.rows(section.id), place.repetition.get(depth) else 0)
      certain_places_are_places(entries, at + 1, section.close, inner, place, depth + 1)
      certain_places_are_places(entries, section.close + 1, end, answers, place, depth)
    }
  }
}

// The entries that some items were turned into have the same places as those items.
proof fn entries_keep_places(
  items: [Item],
  entries: [Entry],
  at: Int,
  end: Int,
  answers: Answers,
  place: Place,
  depth: Int,
  reach: Reach,
) {
  require has_marks(entries, at, marks_of(items)), at + marks_of(items).size <= end <= entries.size
  claim has_place(entries, at, end, answers, place, depth, reach)
    == (asks(items, answers, place, depth, reach)
      or has_place(entries, at + marks_of(items).size, end, answers, place, depth, reach))

  if items.first() is some(item) {
    prove items == [item] + items[1..]
    next = at + item.marks().size
    entries_keep_places(items[1..], entries, next, end, answers, place, depth, reach)
    if item is :section(_, inner) {
      entries_keep_places(inner, entries, at, end, answers, place, depth, reach)
    }

    if item is :repeated(id, _, inner) {
      repetition = row(answers.rows(id), place.repetition.get(depth) else 0)
      entries_keep_places(inner, entries, at + 1, next - 1, repetition, place, depth + 1, reach)
    }
  }
}

pub proof fn outline_keeps_places(entries: [Entry], items: [Item]) {
  require entries.size == marks_of(items).size, has_marks(entries, 0, marks_of(items))
  claim has_places_of(entries, items)

  prove every answers: Answers {
    every place: Place {
      every reach: Reach {
        has_place(entries, 0, entries.size, answers, place, 0, reach)
          == asks(items, answers, place, 0, reach)
      }
    }
  } by {
    entries_keep_places(items, entries, 0, entries.size, answers, place, 0, reach)
  }
}
