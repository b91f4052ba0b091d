# Reviews

## 2027-01-07, at 8db0e51
Two bugs, both on size. No report was found that breaks the written rules.

### What was tried
- A caller and a separate route-by-route model, neither committed, agreed on about 32,000 random forms. Those had sections three deep, follow-ups, nested tallies, `:answered`, values that aren't allowed and stuck routes. They compared the statuses, whether a route is stuck and in which section, but not the forks.
- The ends of Int as a range, odd numbers ("+5", "05", "5.0", 30 digits) and odd spaces.
- Time and memory on household, health and income forms, changing one size at a time, and rosters of up to a million rows.
- The gaps that README.md and NOTES.md name.

### Bug 1: a household form takes gigabytes when one page of screening questions is blank
The form asks which of 16 kinds of income the household has, then who gets each, and then how much. Four people are filled in, but the first page was missed.

```stet
import skiplogic { Answers, Form, Item, jump_if, repeated, text, yes_no }

fn if_yes(tested: Str, id: Str, take item: Item) -> List<Item> {
  [jump_if(:none_of([:equals(tested, "yes")]), :past(id)), item]
}

fn main() {
  kinds = List.filled_by(16, n => n)
  gets = kinds.flat_map(n => if_yes("has{n}", "gets{n}", yes_no("gets{n}")))
  amounts = kinds.flat_map(n => if_yes("gets{n}", "amount{n}", text("amount{n}")))
  var items = kinds.map(n => yes_no("has{n}"))
  items.push(repeated("people", :at_least(1), gets))
  items.push(repeated("amounts", :for_each("people"), amounts))

  var answers = Answers()
  for _ in 0..4 {
    row = kinds.map(n => ("gets{n}", Text(if n == 0 { "yes" } else { "no" })))
    answers.add_repetition("people", Answers(row))
    answers.add_repetition("amounts", Answers([("amount0", "5")]))
  }

  Console.print("{Form(items).check(answers).statuses.size}")
}
```

**Right:** a report of 144 statuses, in well under a second. The kinds have nothing to do with each other, so this is a plain grid and no puzzle. The same questions, jumps and answers, written out for four people with no repeated section, get the same statuses in 0.01 s and 13 MB, and 20 kinds cost no more. NOTES.md allows only for growth with the square.

**Seen:** each further kind about doubles the time and the memory.

| Kinds | Time | Memory |
|-|-|-|
| 12 | 0.9 s | 230 MB |
| 16 | 18 to 25 s | 4.9 GB |
| 18 | Stopped by hand after 74 s, with no report | Over 14 GB |

- README.md's precaution, to check the form once with no answers, gives no warning. That takes 0.01 s, even with 20 kinds.
- The respondent needn't make a mistake. Make every question of yes or no optional, as in "tick all that apply", and answer only `has0`, `gets0` and `amount0`. With four people, 16 kinds take 18 s and 5 GB.
- Tallies do it too. In place of the follow-up, ask each amount once, if at least 1 row has that `gets` = yes. With two blank rows, 20 kinds take 34 s and 7.9 GB.

### Bug 2: a very long roster with a tally panics
This one is minor, since few users will have so many rows.

The form is `repeated("items", :at_least(1), [yes_no("damaged")])`, then "unless at least 1 row of items has damaged = yes, go to the end", then `text("claim")`. 250,000 rows are passed in. The first is yes, and the rest are no.

**Right:** every row is answered, and claim is wrongly missing. README.md says that there are no limits, and warns only of time and memory. 200,000 rows get a report in 0.9 s and 350 MB, and the roster alone gets one with 400,000.

**Seen:** after 0.8 s and 380 MB, the program ends with `stopped: Depth at core/diagram.stet:286`. With 300,000 rows it's line 209.

### For the owner to decide
README.md or NOTES.md names each of these, but each could hurt a user.

1. **A missing person is taken to have no cars.** The form is size; people, counted by size, which holds name and the section cars, `:at_least(0)`; "unless anyone has a car, go to the end"; parking. With size = 2, only the first person passed in (no cars) and parking answered, parking is wrongly answered, with no fork. The missing person may well have a car, so a clerk could strike out a good answer. By the same rule, a section that repeats until its own `:at_least(0)` section has a row fails with `cannot_be_left` on a blank form. Only NOTES.md gives this rule. README.md says that later statuses allow for every possible number of rows.
2. **One misspelling ends a list.** Take the ticket's medicines form, with name as an optional choice. With the rows ("asprin", a dose), ("insulin", no dose) and an empty one, dose[1] and name[2] are wrongly answered, and the missing insulin dose is rightly skipped. There's no fork, though `not_allowed` does have name[1]. This is the first open question in NOTES.md.
3. **A caller that drops empty rows gets doubt about a complete form.** In the same form, one full row with no empty one after it gives two forks and an uncertain dose[2]. This is the second open question.
4. **"Anyone who's allergic to this pet" can take gigabytes for one blank.** The form is people, repeated until more = no, which holds allergy (one of k kinds) and more; then pets, each with a kind and a tally of the people whose allergy is that kind. With one person, one pet and only `more` blank, 8 kinds take 1.7 s, 9 take 7 s, and 10 take 37 s and 5.8 GB. With more = no, each takes 0.01 s.
5. **A wild count uses up the memory, even off the route.** With a range up to 10,000,000,000, an answer of 5551234567 to a count that was skipped passed 4 GB in a second, and was stopped by hand. The owner has already accepted this one.
