// Small random forms that are mostly rosters, follow-ups and tallies, and random answers to them.
import random { Rng }
import skiplogic { Condition, Form, Item, Repeat, Target, jump_if, number, repeated, text }
import ./samples { Sheet }

// `most_rows` is the top of an outermost count's range, and `most_tallied` the most rows that a
// tally asks for.
pub fn roster_sample(seed: Int, most_rows: Int = 4, most_tallied: Int = 2) -> (List<Item>, Sheet) {
  var rng = random.new(seed), sheet = Sheet {}
  loop {
    var author = Author { rng: random.new(rng.next()), most_rows, most_tallied }, names = Names {}
    var items = author.roster(Names {}, edit names)
    for _ in 0..2 + rng.below(3) { items.append(author.items(Names {}, edit names)) }

    // The author may tally the questions of a follow-up that it's still writing.
    _ = Form(items) catch :in_an_unfinished_follow_up(_) { continue }
    sheet.fill_in(edit rng, items, :short)
    return (items, sheet)
  }
}

// What a condition can name. Each question is a number that can be 1.
type Names { questions: List<Text> = [], rosters: List<Roster> = [] }

// Its row has the names in the roster, and in those of its follow-ups that have ended.
type Roster { id: Text, row: Names }

fn Names.with_all(self, other: Names) -> Names {
  Names { questions: @questions + other.questions, rosters: @rosters + other.rosters }
}

type Author {
  rng: Rng,
  most_rows: Int,
  most_tallied: Int,
  last_id: Int = 0,
  // The repeated sections around what's being written.
  around: List<Text> = [],
}

fn Author.new_id(edit self, prefix: Str) -> Text {
  @last_id += 1
  "{prefix}{@last_id}"
}

// Returns an item or two. `own` has the names so far in the same repeated section, and `outer` the
// others that can be used there.
fn Author.items(edit self, outer: Names, edit own: Names) -> List<Item> {
  names = outer.with_all(own)
  match @rng.below(10) {
    0..=2 if not own.rosters.is_empty() => [@follow_up(outer, edit own)]
    3 if @around.size < 2 => @roster(outer, edit own)
    4 | 5 if not @around.is_empty() => [@question(edit own, low: 0, high: 1)]
    6 | 7 if not @around.is_empty() => [jump_if(@condition(names), @exit())]
    else => {
      id = @new_id("note")
      skip = jump_if(@condition(names), if @rng.chance(0.9) { :past(id) } else { @exit() })
      if @rng.chance(0.7) { return [skip, text(id)] }
      own.questions.push(id)
      [skip, number(id, 0, 1)]
    }
  }
}

fn Author.question(edit self, edit own: Names, low: Int, high: Int) -> Item {
  id = @new_id("q")
  own.questions.push(id)
  number(id, low, high, is_required: @rng.chance(0.9))
}

fn Author.contents(edit self, id: Str, outer: Names, edit row: Names) -> List<Item> {
  @around.push(id)
  var items = List<Item>()
  if @rng.chance(0.7) { items.push(@question(edit row, low: 0, high: 1)) }
  for _ in 0..@rng.below(3) { items.append(@items(outer, edit row)) }
  _ = @around.pop()
  items
}

// Returns a roster, perhaps after its count.
fn Author.roster(edit self, outer: Names, edit own: Names) -> List<Item> {
  var items = List<Item>(), row = Names {}
  has_count = @rng.chance(0.4)
  if has_count {
    items.push(
      @question(edit own, low: @rng.below(2), high: if @around.is_empty() { @most_rows } else { 2 })
    )
  }

  (id, names) = (@new_id("roster"), outer.with_all(own))
  contents = @contents(id, names, edit row)
  repeat: Repeat = match (@rng.below(8), names.questions.last(), row.questions.last()) {
    (_, some(count), _) if has_count => :counted_by(count)
    (0..=2, _, some(last)) => :until(:equals(last, "1"))
    (3, _, _) => :until(@condition(names.with_all(row)))
    (4 | 5, some(_), _) => :counted_by(@pick(names.questions))
    (6, _, _) => :times(@rng.below(3))
    else => :at_least(@rng.below(2))
  }

  own.rosters.push(Roster { id, row })
  items + [repeated(id, repeat, contents)]
}

fn Author.follow_up(edit self, outer: Names, edit own: Names) -> Item {
  (id, at) = (@new_id("follow_up"), @rng.below(own.rosters.size))
  var added = Names {}
  contents = @contents(id, outer.with_all(own).with_all(own.rosters[at].row), edit added)
  own.rosters[at].row = own.rosters[at].row.with_all(added)
  repeated(id, :for_each(own.rosters[at].id), contents)
}

fn Author.exit(edit self) -> Target {
  section = @rng.choice(@around) else return :end
  match @rng.below(5) {
    0 => :end
    1 | 2 => :past(section)
    else => :next_repetition(section)
  }
}

// The later ids are the likelier, since they belong to the nearest row.
fn Author.pick<T: Copy>(edit self, choices: [T]) -> T {
  choices[max(@rng.below(choices.size), @rng.below(choices.size))]
}

fn Author.condition(edit self, names: Names, depth: Int = 0) -> Condition {
  match @rng.below(12) {
    0 if depth < 3 => :all_of(List.filled_by(2, _ => @condition(names, depth + 1)))
    1 if depth < 3 => :any_of(List.filled_by(2, _ => @condition(names, depth + 1)))
    2 | 3 if depth < 3 => :none_of([@condition(names, depth + 1)])
    n if not names.rosters.is_empty() and depth < 3 and n < 10 - 3 * depth => {
      roster = @pick(names.rosters)
      inner = @condition(names.with_all(roster.row), depth + 1)
      :at_least_rows(roster.id, @rng.between(1, @most_tallied), inner)
    }
    _ if names.questions.is_empty() => :all_of([])
    else => if @rng.chance(0.7) {
      :equals(@pick(names.questions), "1")
    } else {
      :at_most(@pick(names.questions), 1)
    }
  }
}
