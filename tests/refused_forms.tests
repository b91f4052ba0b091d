// Which descriptions of a form are refused. Follow-ups and tallies are in refused_rosters.tests.
import skiplogic { Condition, Form, choice, jump, jump_if, number, repeated, section, text, yes_no }
import ./support/helpers { form_error }

test "a form may be empty, or have an empty section" {
  _ = Form([])
  _ = Form([jump(:to("nothing")), section("nothing", [])])
}

test "questions and sections can't share an id" {
  expect Form([text("a"), yes_no("a")]) fails :duplicate_id("a")
  expect Form([section("a", [text("a")])]) fails :duplicate_id("a")
}

test "a question needs answers that can be told apart" {
  expect Form([choice("a", [])]) fails :no_possible_answer("a")
  expect Form([number("a", 2, 1)]) fails :no_possible_answer("a")
  expect Form([
    choice("a", ["red", each("red", " red", "", " ")]),
  ]) fails :blank_or_duplicate_choice("a")
}

test "a jump has to go forward, to something that exists" {
  expect Form([jump(:to("b"))]) fails :unknown_id("b")
  expect Form([text("a"), jump(:to("a"))]) fails :backward_jump("a")
  expect Form([text("a"), jump(:past("a"))]) fails :backward_jump("a")
  expect Form([section("a", [jump(:to("a"))])]) fails :backward_jump("a")
  _ = Form([section("a", [jump(:past("a"))])])
}

test "a condition can only test an earlier question" {
  stop = jump_if(:any_of([:equals("a", "no")]), :end)
  expect Form([stop]) fails :unknown_id("a")
  expect Form([stop, yes_no("a")]) fails :not_an_earlier_question("a")
  expect Form([section("a", [yes_no("b")]), stop]) fails :not_an_earlier_question("a")
}

test "a test has to suit its question" {
  (question, condition) = each(
    (yes_no("a"), Condition.equals("a", "No")),
    (yes_no("a"), Condition.one_of("a", ["no", "maybe"])),
    (yes_no("a"), Condition.one_of("a", [])),
    (yes_no("a"), Condition.at_least("a", 0)),
    (number("a", 0, 9), Condition.equals("a", "10")),
    (number("a", 0, 9), Condition.at_least("a", 10)),
    (number("a", 0, 9), Condition.at_most("a", -1)),
    (number("a", 0, 9), Condition.between("a", 5, 4)),
    (text("a"), Condition.equals("a", "no")),
  )

  expect Form([question, jump_if(condition, :end)]) fails :unsuitable_test("a")
}

test "nothing in a repeated section can be named from outside it" {
  people = repeated("people", :times(2), [yes_no("adult")])
  test_adult = jump_if(:equals("adult", "no"), :end)
  expect Form([jump(:to("adult")), people]) fails :inside_another_repetition("adult")
  expect Form([people, test_adult]) fails :inside_another_repetition("adult")
  expect Form([people, repeated("pets", :times(2), [test_adult])]) fails :inside_another_repetition(
    "adult"
  )
}

test "a jump to the next repetition has to be inside that section" {
  next = jump(:next_repetition("a"))
  expect Form([next, repeated("a", :times(2), [])]) fails :not_an_enclosing_repetition("a")
  expect Form([section("a", [text("b"), next, text("c")])]) fails :not_an_enclosing_repetition("a")
  expect Form([repeated("a", :times(2), [jump(:to("a"))])]) fails :backward_jump("a")
}

test "a count is an earlier number that can't be negative" {
  people = repeated("people", :counted_by("size"), [])
  expect Form([each(number("size", -1, 9), yes_no("size")), people]) fails :not_a_count("size")
  expect Form([people, number("size", 0, 9)]) fails :not_an_earlier_question("size")
  expect Form([
    repeated("people", :counted_by("size"), [number("size", 0, 9)]),
  ]) fails :inside_another_repetition("size")
}

test "a refusal's message says what's wrong, and with which id" {
  expect form_error([text("a"), jump(:to("a"))]) == "a jump to a doesn't go forward"
  expect form_error([text("a"), text("a")]) == "the id a is used twice"
  expect form_error([yes_no("a"), jump_if(:equals("a", "No"), :end)])
    == "a is tested for an answer that it can't have, or is free text"
}
