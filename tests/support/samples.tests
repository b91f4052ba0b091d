// Small random forms, and random answers to them.
import random { Rng }
import skiplogic {
  Answers, Condition, Form, Item, Question, Repeat, Target, jump_if, number, repeated, section,
  yes_no,
}

// The same as Answers, but open to the model.
pub data Sheet { values: Map<Text, Text> = Map(), rows: Map<Text, List<Sheet>> = Map() }

pub fn Sheet.answers(self) -> Answers {
  var answers = Answers()
  for id, value in @values { answers.add(id, value) }
  for id, rows in @rows {
    for row in rows { answers.add_repetition(id, row.answers()) }
  }

  answers
}

// The model's time grows with the blanks, so a sample has either many of those or many repetitions.
// A looping one has mostly `until` sections, which may have exits or no way out.
pub table Style | most_rows: Int | highest: Int | most_fixed: Int | filled: F64 {
  short         | 2              | 3            | 2               | 0.7
  long          | 7              | 9            | 6               | 0.9
  looping       | 1              | 3            | 2               | 0.6
}

pub fn allowed_answers(question: Question) -> List<Text> {
  match question.kind {
    :choice(choices) => choices
    :number(low, high) => List.filled_by(high - low + 1, n => "{low + n}")
    :text => ["anything"]
  }
}

// Ids count up in the form's order, so a later id is a forward jump. Some of those don't exist or
// are out of reach, so this tries until it has a form that's accepted.
fn random_items(edit rng: Rng, style: Style) -> List<Item> {
  loop {
    var author = Author { rng: random.new(rng.next()), style }
    items = author.items(count: 3 + author.rng.below(6), depth: 0)
    _ = Form(items) catch _ { continue }
    return items
  }
}

// A form with no follow-ups or tallies.
pub fn plain_sample(seed: Int, style: Style) -> (List<Item>, Sheet) {
  var rng = random.new(seed), sheet = Sheet {}
  items = random_items(edit rng, style)
  sheet.fill_in(edit rng, items, style)
  (items, sheet)
}

type Author {
  rng: Rng,
  style: Style,
  last_id: Int = 0,
  testable: List<Question> = [],
  exits: List<Target> = [:end],
}

fn Author.items(edit self, count: Size, depth: Int) -> List<Item> {
  List.filled_by(count, _ => match @rng.below(10) {
    0..=3 if not @testable.is_empty() => jump_if(@condition(), @target())
    4 if depth < 2 and @style != :looping => @section(depth)
    4..=6 if depth < 2 => @repeated(depth)
    else => @question()
  })
}

fn Author.new_id(edit self) -> Text {
  @last_id += 1
  "q{@last_id}"
}

fn Author.question(edit self) -> Item {
  id = @new_id()
  is_required = @rng.chance(0.8)
  item = if @rng.chance(0.5) {
    yes_no(id, is_required)
  } else {
    number(id, @rng.below(2), @style.highest, is_required)
  }

  if item is :question(question) { @testable.push(question) }
  item
}

fn Author.section(edit self, depth: Int) -> Item {
  id = @new_id()
  @exits.push(:past(id))
  items = @items(@rng.below(4), depth + 1)
  _ = @exits.pop()
  section(id, items)
}

fn Author.repeated(edit self, depth: Int) -> Item {
  id = @new_id()
  outer = @testable
  @exits.extend([:past(id), :next_repetition(id)])
  items = @items(@rng.below(5), depth + 1)
  @exits.truncate(@exits.size - 2)

  count = @rng.choice(outer.filter(question => question.kind is :number(_, _)))
  repeat: Repeat = match (@rng.below(6), count) {
    (1..=4, _) if @style == :looping and not @testable.is_empty() => :until(@condition())
    (0..=2, some(question)) => :counted_by(question.id)
    (2 | 3, _) if not @testable.is_empty() => :until(@condition())
    (4, _) => :times(@rng.below(@style.most_fixed + 1))
    else => :at_least(@rng.below(@style.most_fixed))
  }

  @testable = outer
  repeated(id, repeat, items)
}

fn Author.target(edit self) -> Target {
  later = "q{@last_id + 1 + @rng.below(3)}"
  match @rng.below(4) {
    0 => :to(later)
    1 => :past(later)
    else => @exits[@rng.below(@exits.size)]
  }
}

fn Author.condition(edit self) -> Condition {
  question = @testable[@rng.below(@testable.size)]
  allowed = allowed_answers(question)
  is_number = question.kind is :number(_, _)
  match @rng.below(12) {
    0 => :all_of([@condition(), @condition()])
    1 => :any_of([@condition(), @condition()])
    2 => :none_of(List.filled_by(@rng.below(3), _ => @condition()))
    3 => :one_of(question.id, @rng.sample(allowed, 2))
    4 if is_number => :between(question.id, 1, 2)
    5 if is_number => :at_least(question.id, 2)
    6 if is_number => :at_most(question.id, 1)
    else => :equals(question.id, allowed[@rng.below(allowed.size)])
  }
}

// Has about half of a form's tests ask whether their question was answered, and makes more of its
// questions optional.
pub fn asking_if_answered(items: [Item], edit rng: Rng) -> List<Item> {
  items.map(item => match item {
    :question(question) =>
      Item.question(Question { ..question, is_required: question.is_required and rng.chance(0.6) })
    :jump(condition, target) => jump_if(reworded(condition, edit rng), target)
    :section(id, inner) => section(id, asking_if_answered(inner, edit rng))
    :repeated(id, :until(condition), inner) =>
      repeated(id, :until(reworded(condition, edit rng)), asking_if_answered(inner, edit rng))
    :repeated(id, repeat, inner) => repeated(id, repeat, asking_if_answered(inner, edit rng))
  })
}

fn reworded(condition: Condition, edit rng: Rng) -> Condition {
  match condition {
    :equals(id, _)
      | :one_of(id, _)
      | :between(id, _, _)
      | :at_least(id, _)
      | :at_most(id, _) => match rng.below(6) {
        0 | 1 => :answered(id)
        2 => :none_of([:answered(id)])
        else => condition
      }
    :answered(_) => condition
    :all_of(parts) => :all_of(parts.map(part => reworded(part, edit rng)))
    :any_of(parts) => :any_of(parts.map(part => reworded(part, edit rng)))
    :none_of(parts) => :none_of(parts.map(part => reworded(part, edit rng)))
    :at_least_rows(roster, least, inner) => :at_least_rows(roster, least, reworded(inner, edit rng))
  }
}

// Pays no attention to the jumps, so many answers are off the route.
pub fn Sheet.fill_in(edit self, edit rng: Rng, items: [Item], style: Style) {
  for item in items {
    match item {
      :question(question) => if rng.chance(style.filled) {
        allowed = allowed_answers(question)
        @values[question.id] = allowed[rng.below(allowed.size)]
      }
      :jump(_, _) => {}
      :section(_, inner) => @fill_in(edit rng, inner, style)
      :repeated(id, _, inner) => {
        var rows = List.filled(rng.below(style.most_rows + 1), Sheet {})
        for edit row in rows { row.fill_in(edit rng, inner, style) }
        @rows[id] = rows
      }
    }
  }
}

// Writes a value over about a quarter of the answers. The seed says which.
pub fn Sheet.overwritten(take self, seed: Int, value: Str) -> Sheet {
  var rng = random.new(seed)
  for id in @values.keys() {
    if rng.chance(0.25) { @values[id] = value }
  }

  for id in @rows.keys() {
    @rows[id] = @rows[id].map(row => row.overwritten(rng.below(1 << 32), value))
  }

  self
}

// Returns a value that no question of a sample allows.
pub fn bad_value(seed: Int) -> Text {
  values: List<Text> = ["N/A", "Yes", "-1", "10", "1.5", "5551234567"]
  values[seed % values.size]
}
