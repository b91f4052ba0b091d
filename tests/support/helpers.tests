// What many tests use to write forms and answers, and to read reports.
import skiplogic { Answers, Condition, Form, Item, Place, Report, Status, Target, jump_if }
import tasks

table word(status: Status) -> Str {
  :answered         => "ok"
  :wrongly_missing  => "missing"
  :rightly_skipped  => "skipped"
  :wrongly_answered => "extra"
  :uncertain        => "?"
}

pub fn at(id: Str, repetition: [Int] = []) -> Place { Place { id, repetition } }

// A whole report on one line, as in "works:ok hours:missing".
pub fn summary(report: Report) -> Text {
  report.statuses.map((place, status) => "{place}:{word(status)}").join(" ")
}

// A report's forks on one line, each as the place that it's after and its unknowns.
pub fn fork_summary(report: Report) -> Text {
  report.forks.map(fork => "{fork.after}:{fork.unknowns.map(at => at.text()).join(",")}").join(" ")
}

// How a check ends, if each answer belongs to a question of its own.
pub type Outcome = report(Report) | stuck(Place)

pub fn outcome(form: Form, answers: Answers) -> Outcome {
  :report(form.check(answers) catch :cannot_be_left(section) { return :stuck(section) })
}

pub fn with_repetitions(take answers: Answers, section: Str, repetitions: [Answers]) -> Answers {
  for repetition in repetitions { answers.add_repetition(section, repetition) }
  answers
}

// Adds a repetition for each value, which is its answer to the question.
pub fn with_column(take answers: Answers, section: Str, question: Str, values: [Str]) -> Answers {
  with_repetitions(answers, section, values.map(value => Answers([(question, value)])))
}

pub fn jump_unless(take condition: Condition, take target: Target) -> Item {
  jump_if(:none_of([condition]), target)
}

// Asks a question only if the condition holds.
pub fn only_if(take condition: Condition, take item: Item) -> List<Item> {
  :question(question) = item else panic("only a question is asked")
  [jump_unless(condition, :past(question.id)), item]
}

// Fails if the check needs more memory than this. Its time grows with its memory.
pub fn check_within(megabytes: Size, items: [Item], answers: Answers) -> Report {
  tasks.isolated(limits: tasks.Limits { memory: megabytes << 20 }, () => Form(items).check(answers))
}

// How many places have each status that any has, as in "ok:3 missing:1".
pub fn totals(report: Report) -> Text {
  Status.all
    .filter(status => not report.places(status).is_empty())
    .map(status => "{word(status)}:{report.places(status).size}")
    .join(" ")
}

// The message that a form is refused with, if it is.
pub fn form_error(items: [Item]) -> Text? {
  _ = Form(items) catch e { return "{e}" }
  none
}

// The message that a check fails with, if it does.
pub fn answer_error(form: Form, answers: Answers) -> Text? {
  _ = form.check(answers) catch e { return "{e}" }
  none
}
