// Changes to a random form or its answers that have to leave a report as it was. Each test compares
// two checks with each other, so it needs no model.
import random { Rng }
import skiplogic { Answers, Form, Item, Place, jump_if, repeated, text }
import ./support/families { Family, all_families, asking_sample, sample }
import ./support/helpers { outcome }
import ./support/samples { Sheet, Style, bad_value, plain_sample }

// Gives another answer, or none, to each question that was wrongly answered.
fn Sheet.change_strays(edit self, edit rng: Rng, strays: [Place], path: [Int]) {
  for id in @values.keys() {
    if not strays.has(Place { id, repetition: path }) { continue }
    others: List<Text> = if @values[id].to_int() is none {
      ["", "yes", "no"]
    } else {
      ["", "1", "2", "3"]
    }

    @values[id] = others[rng.below(others.size)]
  }

  for id in @rows.keys() {
    for at, edit row in @rows[id] { row.change_strays(edit rng, strays, path + [at + 1]) }
  }
}

test "changing the answers that are off the route changes nothing else" {
  set_time_limit(120s)
  (family, is_asking) = (Family.plain(each(Style.all)), each(false, true))
  for seed in 0..4000 {
    (items, sheet) = if is_asking { asking_sample(seed, family) } else { sample(seed, family) }
    form = Form(items)

    // Without a report, nothing says which answers are off the route. The model covers those.
    :report(before) = outcome(form, sheet.answers()) else continue
    strays = before.places(:wrongly_answered)

    var rng = random.new(seed), changed = copy sheet
    changed.change_strays(edit rng, strays, [])
    after = form.check(changed.answers())

    expect after.statuses.keys() == before.statuses.keys() and after.forks == before.forks
    for place, status in after.statuses {
      expect status == before.statuses[place] or (strays.has(place) and status == :rightly_skipped)
    }
  }
}

test "a value that isn't allowed changes nothing about other questions that a blank wouldn't" {
  set_time_limit(120s)
  (family, is_asking) = (Family.plain(each(Style.all)), each(false, true))
  for seed in 0..1000 {
    (items, sheet) = if is_asking { asking_sample(seed, family) } else { sample(seed, family) }
    form = Form(items)
    with_blanks = outcome(form, sheet.overwritten(seed, "").answers())
    with_values = outcome(form, sheet.overwritten(seed, bad_value(seed)).answers())
    (:report(expected), :report(report)) = (with_blanks, with_values) else {
      expect with_values == with_blanks
      continue
    }

    expect report.statuses.keys() == expected.statuses.keys() and report.forks == expected.forks
    expect report.has_errors() == (expected.has_errors() or not report.not_allowed.is_empty())

    for place, status in report.statuses {
      if not report.not_allowed.has(place) { expect status == expected.statuses[place] }
    }
  }
}

// Puts blanks before and after the answers, under ids that may be answered, unanswered or unknown.
fn Sheet.with_blanks(self, edit rng: Rng) -> Answers {
  var values = @values.map((id, value) => (id, value))
  for _ in 0..rng.below(4) {
    blanks: List<Text> = ["", " ", "\t\n", "\u{a0}"]
    values.insert(rng.below(values.size + 1), ("q{rng.below(12)}", blanks[rng.below(blanks.size)]))
  }

  var answers = Answers(values)
  for id, rows in @rows {
    for row in rows { answers.add_repetition(id, row.with_blanks(edit rng)) }
  }

  answers
}

test "passing in blanks changes nothing" {
  style = each(Style.all)
  for seed in 0..300 {
    (items, sheet) = plain_sample(seed, style)
    var rng = random.new(seed)
    form = Form(items)
    expect outcome(form, sheet.with_blanks(edit rng)) == outcome(form, sheet.answers())
  }
}

// Follows each question with a note, which is asked only if the question wasn't answered.
fn with_notes(items: [Item]) -> List<Item> {
  var noted = List<Item>()
  for item in items {
    noted.push(match item {
      :question(_) | :jump(_, _) => item
      :section(id, inner) => :section(id, with_notes(inner))
      :repeated(id, repeat, inner) => repeated(id, repeat, with_notes(inner))
    })

    :question(question) = item else continue
    note = "{question.id} note"
    noted.extend([jump_if(:answered(question.id), :past(note)), text(note)])
  }

  noted
}

test "asking whether a question was answered never changes its own status" {
  set_time_limit(120s)
  family = each(all_families())
  for seed in 0..300 {
    (items, sheet) = asking_sample(seed, family)
    :report(before) = outcome(Form(items), sheet.answers()) else continue
    noted = Form(with_notes(items)).check(sheet.answers())
    for place, status in before.statuses { expect noted.statuses[place] == status }

    // Nor does a jump that ends the form there.
    for at, item in items {
      :question(question) = item else continue
      var ended = copy items
      ended.insert(at + 1, jump_if(:answered(question.id), :end))
      expect Form(ended).check(sheet.answers()).status(question.id) == before.status(question.id)
    }
  }
}
