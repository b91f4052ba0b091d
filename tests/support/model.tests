// A slow model of a check, which reads a form the way that a respondent would, once for each way of
// filling in the blanks. It shares no code with the package.
import skiplogic { Condition, Fork, Item, Place, Question, Repeat, Status, Target }
import ./samples { Sheet, allowed_answers }

// What the model needs to know of a whole form.
type Glossary {
  // For each id in a repeated section, the roster whose row it's about.
  owners: Map<Text, Text> = Map(),
  // The rosters that are followed up or tallied.
  revisited: Set<Text> = Set(),
}

fn Glossary.add(edit self, items: [Item], owner: Str) {
  for item in items {
    match item {
      :question(question) => @owners[question.id] = owner
      :jump(condition, _) => @add_tallies(condition)
      :section(_, inner) => @add(inner, owner)
      :repeated(id, repeat, inner) => {
        @owners[id] = owner
        if repeat is :for_each(roster) { @revisited.add(roster) }
        if repeat is :until(condition) { @add_tallies(condition) }
        @add(inner, roster_of(id, repeat))
      }
    }
  }
}

fn Glossary.add_tallies(edit self, condition: Condition) {
  if condition is :all_of(parts) | :any_of(parts) | :none_of(parts) {
    for part in parts { @add_tallies(part) }
  }

  if condition is :at_least_rows(roster, _, inner) {
    @revisited.add(roster)
    @add_tallies(inner)
  }
}

fn roster_of(section: Str, repeat: Repeat) -> Text {
  if repeat is :for_each(roster) { roster } else { section }
}

// Which row of each roster is being filled in, followed up or tallied.
type Scope { glossary: Frozen<Glossary>, rows: Map<Text, List<Int>> = Map() }

fn Scope.place(self, id: Str) -> Place {
  Place { id, repetition: @rows.get(@glossary.owners[id]) else [] }
}

fn Scope.row(self, roster: Str, number: Int) -> Place {
  Place { id: roster, repetition: @place(roster).repetition + [number] }
}

fn Scope.on_row(take self, roster: Str, number: Int) -> Scope {
  @rows[roster] = @row(roster, number).repetition
  self
}

// One respondent partway through the form.
pub data Reader {
  scope: Scope,
  // The questions that they were asked, and the repetitions that they began.
  seen: Set<Place> = Set(),
  known: Map<Place, Text> = Map(),
  // The questions that they answered, or owe an answer to.
  answered: Set<Place> = Set(),
  // While they're following a jump, they skip everything until they get here.
  heading: Target? = none,
  // The jump that they're following. It counts as taken once it has made them skip something.
  following: Decision? = none,
  taken: Set<Decision> = Set(),
  not_taken: Set<Decision> = Set(),
  // The section that they could never leave.
  stuck_in: Place? = none,
}

// A jump is named by the section and repetition that it's in, and its position there.
type Decision = jump(Place, Int) | stop_before(Place)

fn Reader.skip_something(edit self) {
  if @heading is not none and @following is some(decision) { @taken.add(decision) }
}

fn Reader.decide(edit self, decision: Decision, is_taken: Bool) {
  if is_taken { @taken.add(decision) } else { @not_taken.add(decision) }
}

// Samples that have more routes than this take the model too long.
const max_readers = 200

// How many rows the model tries of an open-ended roster that's used later. Samples pass in at most
// two rows, and their tallies ask for few.
const max_rows = 5
pub data TooManyRoutes {}

fn advance(readers: [Reader], step: fn(Reader) -> List<Reader> fails TooManyRoutes) -> List<Reader>
    fails TooManyRoutes {
  var all = List<Reader>()
  for reader in readers {
    all.append(step(reader))
    if all.size > max_readers { fail TooManyRoutes {} }
  }

  all
}

// `within` is the innermost section around the items, and their repetition. That has no sheet if
// it wasn't passed in.
fn read_items(
  items: [Item],
  sheet: read Sheet?,
  within: Place,
  take readers: List<Reader>,
) -> List<Reader> fails TooManyRoutes {
  for at, item in items {
    readers = advance(readers, reader => read_item(item, at, sheet, within, reader))
  }

  readers
}

fn read_item(
  item: Item,
  at: Int,
  sheet: read Sheet?,
  within: Place,
  take reader: Reader,
) -> List<Reader> fails TooManyRoutes {
  path = within.repetition
  id = match item {
    :question(question) => question.id
    :section(id, _) | :repeated(id, _, _) => id
    :jump(condition, target) => {
      if reader.heading is not none {
        reader.skip_something()
      } else if reader.meets(condition, reader.scope) {
        reader.heading = target
        reader.following = :jump(within, at)
      } else {
        reader.not_taken.add(:jump(within, at))
      }

      return [reader]
    }
  }

  reader.arrive(:to(id))
  if item is not :section(_, _) { reader.skip_something() }
  var readers: List<Reader> = match item {
    :section(_, inner) => read_items(inner, sheet, Place { id, repetition: path }, [reader])
    :question(question) if reader.heading is none => ask(question, sheet, path, reader)
    :repeated(_, repeat, inner) if reader.heading is none => {
      rows = sheet?.rows.get(id) else []
      lengths(id, repeat, is_passed_in: sheet is not none, reader.scope)
        .flat_map(chosen => read_repetitions(id, chosen, inner, rows, path, reader, done: 0))
    }
    else => [reader]
  }

  for edit each_reader in readers { each_reader.arrive(:past(id)) }
  readers
}

// In a repetition that wasn't passed in, an `:at_least` section may have any number of rows from
// those that it demands. The model tries two more than that, or `max_rows` if it's used later.
fn lengths(section: Str, repeat: Repeat, is_passed_in: Bool, scope: Scope) -> List<Repeat> {
  :at_least(demanded) = repeat else return [repeat]
  if is_passed_in { return [repeat] }

  most = max(demanded + 2, if scope.glossary.revisited.has(section) { max_rows } else { 0 })
  List.filled_by(most - demanded + 1, extra => Repeat.times(demanded + extra))
}

fn Reader.arrive(edit self, here: Target) {
  if @heading == here { @heading = none }
}

// An answer that the question doesn't allow has no known value.
fn Sheet.value_of(self, question: Question) -> Text? {
  answer = try @values.get(question.id)
  if question.kind is :text or allowed_answers(question).has(answer) { answer } else { none }
}

fn ask(question: Question, sheet: read Sheet?, path: [Int], take reader: Reader) -> List<Reader> {
  reader.seen.add(Place { id: question.id, repetition: path })
  if sheet?.value_of(question) is some(answer) { return [reader.answering(question.id, answer)] }

  is_left_blank = sheet is not none and not question.is_required
  var readers = allowed_answers(question).map(answer => {
    if is_left_blank {
      reader.knowing(question.id, answer)
    } else {
      reader.answering(question.id, answer)
    }
  })

  if not question.is_required { readers.push(reader) }
  readers
}

fn Reader.knowing(take self, id: Str, answer: Str) -> Reader {
  @known[@scope.place(id)] = answer
  self
}

fn Reader.answering(take self, id: Str, answer: Str) -> Reader {
  @answered.add(@scope.place(id))
  @knowing(id, answer)
}

fn Reader.number(self, place: Place) -> Int? { (try @known.get(place)).to_int() }

fn Reader.row_count(self, roster: Str, scope: Scope) -> Int {
  var count = 0
  while @seen.has(scope.row(roster, count + 1)) { count += 1 }
  count
}

fn read_repetitions(
  id: Str,
  repeat: Repeat,
  items: [Item],
  rows: [Sheet],
  path: [Int],
  take reader: Reader,
  done: Int,
) -> List<Reader> fails TooManyRoutes {
  goes_on = match repeat {
    :times(count) => done < count
    :at_least(count) => done < max(count, rows.size)
    :counted_by(question) => done < (reader.number(reader.scope.place(question)) else 0)
    :until(_) => true
    :for_each(roster) => done < reader.row_count(roster, reader.scope)
  }

  if reader.heading is not none { return [reader] }

  repetition = Place { id, repetition: path + [done + 1] }
  reader.decide(:stop_before(repetition), is_taken: not goes_on)
  if not goes_on { return [reader] }

  outside = reader.scope
  reader.scope = outside.on_row(roster_of(id, repeat), done + 1)
  reader.seen.add(repetition)
  var leaving = List<Reader>(), staying = List<Reader>()
  for ended in read_items(items, rows.get(done), repetition, [reader]) {
    var next = copy ended
    next.arrive(:next_repetition(id))
    next.skip_something()
    is_met =
      next.heading is none and repeat is :until(condition) and next.meets(condition, next.scope)
    if is_met {
      next.taken.add(:stop_before(Place { id, repetition: path + [done + 2] }))
    }

    next.scope = outside
    if is_met or next.heading is not none { leaving.push(next) } else { staying.push(next) }
  }

  // The package traces just one blank repetition of a section that isn't used later, so a second
  // shows whether that's enough. Longer routes are left out, unless there's no way to leave, and
  // then they're stuck.
  if repeat is :until(_) and done > rows.size {
    if leaving.is_empty() {
      stuck_in = Place { id, repetition: path }
      return staying.map(stuck => Reader { ..stuck, heading: :end, following: none, stuck_in })
    }

    if done + 1 >= max_rows or not outside.glossary.revisited.has(id) { return leaving }
  }

  leaving
    + advance(staying, next => read_repetitions(id, repeat, items, rows, path, next, done + 1))
}

fn Reader.meets(self, condition: Condition, scope: Scope) -> Bool {
  match condition {
    :equals(id, answer) => @known.get(scope.place(id)) == answer
    :one_of(id, answers) => answers.any(answer => @known.get(scope.place(id)) == answer)
    :between(id, low, high) => @number(scope.place(id)) is some(n) and low <= n <= high
    :at_least(id, low) => @number(scope.place(id)) is some(n) and n >= low
    :at_most(id, high) => @number(scope.place(id)) is some(n) and n <= high
    :answered(id) => @answered.has(scope.place(id))
    :all_of(parts) => parts.all(part => @meets(part, scope))
    :any_of(parts) => parts.any(part => @meets(part, scope))
    :none_of(parts) => not parts.any(part => @meets(part, scope))
    :at_least_rows(roster, least, inner) => {
      rows = List.filled_by(@row_count(roster, scope), done => scope.on_row(roster, done + 1))
      rows.count(row => @meets(inner, row)) >= least
    }
  }
}

// Lists what a check should say, given everyone who got to the end of the form or got stuck.
pub data Marker {
  readers: List<Reader>,
  statuses: List<(Place, Status)> = [],
  forks: List<Fork> = [],
  not_allowed: List<Place> = [],
  // The sections that someone is stuck in, in the order of their ends.
  stuck_in: List<Place> = [],
  // Each question's position in `statuses`.
  positions: Map<Place, Size> = Map(),
  // The questions whose value is unknown on some route, or that are answered on one and skipped on
  // another.
  unknowns: Set<Place> = Set(),
  // The questions that are answered on one route and not on another.
  sometimes_answered: Set<Place> = Set(),
  // For each number question, the lowest that it could be, and whether its value is unknown.
  counts: Map<Place, (Int, Bool)> = Map(),
  listed_repetitions: Set<Place> = Set(),
}

// In a repetition that isn't listed, all that matters is whether someone is stuck.
fn Marker.mark(
  edit self,
  items: [Item],
  sheet: read Sheet?,
  within: Place,
  scope: Scope,
  is_listed: Bool,
) {
  path = within.repetition
  for at, item in items {
    match item {
      :question(question) => @mark_question(question, sheet, path, is_listed)
      :jump(condition, target) => if is_listed {
        @mark_fork(:jump(within, at), target, @tested(condition, scope))
      }
      :section(id, inner) => @mark(inner, sheet, Place { id, repetition: path }, scope, is_listed)
      :repeated(id, repeat, inner) => {
        rows = sheet?.rows.get(id) else []
        var done = 0, is_listing = is_listed
        loop {
          repetition = Place { id, repetition: path + [done + 1] }
          if is_listing {
            @mark_fork(:stop_before(repetition), :past(id), @deciding(id, repeat, scope, done))
          }

          is_listing = is_listing and @is_listed(repetition, repeat, scope, done, rows.size)
          if is_listing {
            @listed_repetitions.add(repetition)
          } else if not @is_begun(repetition) {
            break
          }

          in_row = scope.on_row(roster_of(id, repeat), done + 1)
          @mark(inner, rows.get(done), repetition, in_row, is_listing)
          done += 1
        }

        section = Place { id, repetition: path }
        if @readers.any(reader => reader.stuck_in == section) { @stuck_in.push(section) }
      }
    }
  }
}

fn Marker.mark_question(
  edit self,
  question: Question,
  sheet: read Sheet?,
  path: [Int],
  is_listed: Bool,
) {
  place = Place { id: question.id, repetition: path }
  is_given = sheet?.values.get(question.id) is not none
  is_known = sheet?.value_of(question) is not none
  if question.kind is :number(low, _) { @counts[place] = (low, not is_known) }
  if not is_listed { return }

  if is_given and not is_known { @not_allowed.push(place) }
  asked = @readers.count(reader => reader.seen.has(place))
  if asked > 0 and (asked < @readers.size or not is_known) { @unknowns.add(place) }
  answered = @readers.count(reader => reader.answered.has(place))
  if 0 < answered < @readers.size { @sometimes_answered.add(place) }
  @positions[place] = @statuses.size
  @statuses.push((place, @status(asked, is_given, question.is_required)))
}

fn Marker.mark_fork(edit self, decision: Decision, target: Target, tested: [Place]) {
  if not @readers.any(reader => reader.taken.has(decision)) { return }
  if not @readers.any(reader => reader.not_taken.has(decision)) { return }

  unknowns = Set.of(tested).keys().sorted_by(place => @positions[place])
  after = if @statuses.last() is some((place, _)) { place } else { Place { id: "" } }
  @forks.push(Fork { after, target, unknowns })
}

fn among(places: Set<Place>, place: Place) -> List<Place> {
  if places.has(place) { [place] } else { [] }
}

// The unknowns that a condition tests, in each row that someone began. A tally names those
// from outside its roster even if there are no rows.
fn Marker.tested(self, condition: Condition, scope: Scope) -> List<Place> {
  match condition {
    :equals(id, _) | :one_of(id, _) | :between(id, _, _) | :at_least(id, _) | :at_most(id, _) =>
      among(@unknowns, scope.place(id))
    :answered(id) => among(@sometimes_answered, scope.place(id))
    :all_of(parts) | :any_of(parts) | :none_of(parts) =>
      parts.flat_map(part => @tested(part, scope))
    :at_least_rows(roster, _, inner) => {
      var places = List<Place>(), number = 1
      while number == 1 or @is_begun(scope.row(roster, number)) {
        places.append(@tested(inner, scope.on_row(roster, number)))
        number += 1
      }

      places
    }
  }
}

// The unknowns that decide whether a section goes on after `done` repetitions.
fn Marker.deciding(self, id: Str, repeat: Repeat, scope: Scope, done: Int) -> List<Place> {
  match repeat {
    :times(_) | :at_least(_) | :for_each(_) => []
    :counted_by(count) => among(@unknowns, scope.place(count))
    :until(condition) => @tested(condition, scope.on_row(id, done))
  }
}

fn Marker.is_begun(self, repetition: Place) -> Bool {
  @readers.any(reader => reader.seen.has(repetition))
}

fn Marker.is_listed(
  self,
  repetition: Place,
  repeat: Repeat,
  scope: Scope,
  done: Int,
  given: Int,
) -> Bool {
  if done < given { return true }
  is_begun = @is_begun(repetition)
  match repeat {
    :times(count) => done < count
    :at_least(count) => done < count or (is_begun and done == count)
    :counted_by(id) => {
      if not is_begun { return false }
      (low, is_unknown) = @counts[scope.place(id)]
      not is_unknown or done <= max(given, low)
    }
    :until(_) => is_begun and done == given
    :for_each(roster) => is_begun and @listed_repetitions.has(scope.row(roster, done + 1))
  }
}

fn Marker.status(self, asked: Int, is_given: Bool, is_required: Bool) -> Status {
  if not is_given and (not is_required or asked == 0) { return :rightly_skipped }
  if asked == 0 { return :wrongly_answered }
  if asked < @readers.size { return :uncertain }
  if is_given { :answered } else { :wrongly_missing }
}

pub fn run_model(items: [Item], sheet: Sheet) -> Marker fails TooManyRoutes {
  var glossary = Glossary {}
  glossary.add(items, owner: "")
  (whole_form, scope) = (Place { id: "" }, Scope { glossary: Frozen.of(glossary) })
  var marker = Marker { readers: read_items(items, sheet, whole_form, [Reader { scope }]) }
  marker.mark(items, sheet, whole_form, scope, is_listed: true)
  marker
}
