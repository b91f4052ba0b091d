# Reviews

## 2027-01-07, at 8db0e51
Two bugs, both on size. No report was found that breaks the written rules.

### What was tried
- A caller and a separate route-by-route model, neither committed, agreed on about 32,000 random forms. Those had sections three deep, follow-ups, nested tallies, `:answered`, values that aren't allowed and stuck routes. They compared the statuses, whether a route is stuck and in which section, but not the forks.
- The ends of Int as a range, odd numbers ("+5", "05", "5.0", 30 digits) and odd spaces.
- Time and memory on household, health and income forms, changing one size at a time, and rosters of up to a million rows.
- The gaps that README.md and NOTES.md name.

### Bug 1: a household form takes gigabytes when one page of screening questions is blank
The form asks which of 16 kinds of income the household has, then who gets each, and then how much. Four people are filled in, but the first page was missed.

```stet
import skiplogic { Answers, Form, Item, jump_if, repeated, text, yes_no }

fn if_yes(tested: Str, id: Str, take item: Item) -> List<Item> {
  [jump_if(:none_of([:equals(tested, "yes")]), :past(id)), item]
}

fn main() {
  kinds = List.filled_by(16, n => n)
  gets = kinds.flat_map(n => if_yes("has{n}", "gets{n}", yes_no("gets{n}")))
  amounts = kinds.flat_map(n => if_yes("gets{n}", "amount{n}", text("amount{n}")))
  var items = kinds.map(n => yes_no("has{n}"))
  items.push(repeated("people", :at_least(1), gets))
  items.push(repeated("amounts", :for_each("people"), amounts))

  var answers = Answers()
  for _ in 0..4 {
    row = kinds.map(n => ("gets{n}", Text(if n == 0 { "yes" } else { "no" })))
    answers.add_repetition("people", Answers(row))
    answers.add_repetition("amounts", Answers([("amount0", "5")]))
  }

  Console.print("{Form(items).check(answers).statuses.size}")
}
```

**Right:** a report of 144 statuses, in well under a second. The kinds have nothing to do with each other, so this is a plain grid and no puzzle. The same questions, jumps and answers, written out for four people with no repeated section, get the same statuses in 0.01 s and 13 MB, and 20 kinds cost no more. NOTES.md allows only for growth with the square.

**Seen:** each further kind about doubles the time and the memory.

| Kinds | Time | Memory |
|-|-|-|
| 12 | 0.9 s | 230 MB |
| 16 | 18 to 25 s | 4.9 GB |
| 18 | Stopped by hand after 74 s, with no report | Over 14 GB |

- README.md's precaution, to check the form once with no answers, gives no warning. That takes 0.01 s, even with 20 kinds.
- The respondent needn't make a mistake. Make every question of yes or no optional, as in "tick all that apply", and answer only `has0`, `gets0` and `amount0`. With four people, 16 kinds take 18 s and 5 GB.
- Tallies do it too. In place of the follow-up, ask each amount once, if at least 1 row has that `gets` = yes. With two blank rows, 20 kinds take 34 s and 7.9 GB.

### Bug 2: a very long roster with a tally panics
This one is minor, since few users will have so many rows.

The form is `repeated("items", :at_least(1), [yes_no("damaged")])`, then "unless at least 1 row of items has damaged = yes, go to the end", then `text("claim")`. 250,000 rows are passed in. The first is yes, and the rest are no.

**Right:** every row is answered, and claim is wrongly missing. README.md says that there are no limits, and warns only of time and memory. 200,000 rows get a report in 0.9 s and 350 MB, and the roster alone gets one with 400,000.

**Seen:** after 0.8 s and 380 MB, the program ends with `stopped: Depth at core/diagram.stet:286`. With 300,000 rows it's line 209.

### For the owner to decide
README.md or NOTES.md names each of these, but each could hurt a user.

1. **A missing person is taken to have no cars.** The form is size; people, counted by size, which holds name and the section cars, `:at_least(0)`; "unless anyone has a car, go to the end"; parking. With size = 2, only the first person passed in (no cars) and parking answered, parking is wrongly answered, with no fork. The missing person may well have a car, so a clerk could strike out a good answer. By the same rule, a section that repeats until its own `:at_least(0)` section has a row fails with `cannot_be_left` on a blank form. Only NOTES.md gives this rule. README.md says that later statuses allow for every possible number of rows.
2. **One misspelling ends a list.** Take the ticket's medicines form, with name as an optional choice. With the rows ("asprin", a dose), ("insulin", no dose) and an empty one, dose[1] and name[2] are wrongly answered, and the missing insulin dose is rightly skipped. There's no fork, though `not_allowed` does have name[1]. This is the first open question in NOTES.md.
3. **A caller that drops empty rows gets doubt about a complete form.** In the same form, one full row with no empty one after it gives two forks and an uncertain dose[2]. This is the second open question.
4. **"Anyone who's allergic to this pet" can take gigabytes for one blank.** The form is people, repeated until more = no, which holds allergy (one of k kinds) and more; then pets, each with a kind and a tally of the people whose allergy is that kind. With one person, one pet and only `more` blank, 8 kinds take 1.7 s, 9 take 7 s, and 10 take 37 s and 5.8 GB. With more = no, each takes 0.01 s.
5. **A wild count uses up the memory, even off the route.** With a range up to 10,000,000,000, an answer of 5551234567 to a count that was skipped passed 4 GB in a second, and was stopped by hand. The owner has already accepted this one.

## 2027-01-07, second review, at 312702c
Two more bugs, both on size. No wrong report was found. The code hasn't changed since the review above, so its bugs still stand.

### What was tried
- A new caller and route-by-route model, neither committed, agreed on whole reports for about 35,500 random forms, of which 10,500 had forks. That covers what the first review left out: each fork's place, target and unknowns, the order of each list, and `has_errors()`. Forms with a stuck route, or too many routes for the model, were left out.
- Refusals. Of about 49,000 random forms, 6,400 broke the rules on what may be named or jumped to. Just those were refused. Which error they got wasn't compared.
- Time and memory on forms with no blank or only one, tallies inside follow-ups, rosters six deep, 100,000 choices and a condition 1,000 deep. One random form, with tallies three deep, took gigabytes. README.md warns of that, and no user would write it.
- An empty form, odd ids, answers at the wrong level, invisible characters and accents.

### Bug 1: a complete, correct form of 400 rows takes 6 GB
A school lists its pupils, and then goes through them again. If anyone is ill, each unvaccinated pupil gets advice. Nobody is ill, and no answer is missing.

```stet
import skiplogic { Answers, Condition, Form, jump_if, repeated, text, yes_no }

fn main() {
  is_anyone_ill = Condition.at_least_rows("pupils", 1, :equals("ill", "yes"))
  form = Form([
    repeated("pupils", :at_least(1), [yes_no("ill")]),
    repeated("contacts", :for_each("pupils"), [
      yes_no("vaccinated"),
      jump_if(:none_of([is_anyone_ill]), :next_repetition("contacts")),
      jump_if(:equals("vaccinated", "yes"), :next_repetition("contacts")),
      text("advice"),
    ]),
  ])

  var answers = Answers()
  for _ in 0..400 {
    answers.add_repetition("pupils", Answers([("ill", "no")]))
    answers.add_repetition("contacts", Answers([("vaccinated", "no")]))
  }

  Console.print("{form.check(answers).has_errors()}")
}
```

**Right:** `false`, in about a second at most, since there's only one route. With the two jumps swapped, the form means the same, and takes 0.4 s and 120 MB. README.md says that a tally in a follow-up is worked out again for each row, but both it and NOTES.md give the growth as a square.

**Seen:** time and memory grow with the cube of the rows.

| Rows | As above | With the jumps swapped |
|-|-|-|
| 100 | 0.2 s, 100 MB | 0.02 s, 6 MB |
| 200 | 1.6 s, 750 MB | 0.1 s, 27 MB |
| 400 | 19 s, 5.8 GB | 0.4 s, 120 MB |
| 600 | Stopped by hand at 14 GB, after 47 s | 1.3 s, 260 MB |

One jump does it too: ask for advice only if `:all_of` holds of a test of this row and then the tally.

### Bug 2: one blank "any more?" on a form of 26 questions takes 5 GB
An employer lists the staff and their trades. The next page asks whether each trade that anyone has is insured, and the last asks for the policy numbers. One person is filled in, and only `more` was missed.

```stet
import skiplogic { Answers, Condition, Form, Item, choice, jump_if, repeated, text, yes_no }

fn ask_if(take condition: Condition, id: Str, take item: Item) -> List<Item> {
  [jump_if(:none_of([condition]), :past(id)), item]
}

fn main() {
  trades = List.filled_by(11, n => "trade{n}")
  person = [choice("trade", trades), yes_no("more")]
  var items: List<Item> = [repeated("staff", :until(:equals("more", "no")), person)]
  for t in trades {
    has_trade = Condition.at_least_rows("staff", 1, :equals("trade", t))
    items.append(ask_if(has_trade, "insured_{t}", yes_no("insured_{t}")))
  }

  for t in trades {
    items.append(ask_if(:equals("insured_{t}", "yes"), "policy_{t}", text("policy_{t}")))
  }

  var answers = Answers([("insured_trade0", "yes"), ("policy_trade0", "A1")])
  answers.add_repetition("staff", Answers([("trade", "trade0")]))
  Console.print("{Form(items).check(answers).statuses.size}")
}
```

**Right:** 26 statuses, in well under a second: `more[1]` is wrongly missing, and the second person and the other trades are uncertain. With each policy straight after its own `insured`, 30 trades take 0.07 s. README.md warns of later jumps that depend on several tallies, but here each depends on just one.

**Seen:** each further trade multiplies the time and the memory by about four.

| Trades | Time | Memory |
|-|-|-|
| 8 | 0.3 s | 150 MB |
| 10 | 7 s | 1.4 GB |
| 11 | 28 to 42 s | 5.2 GB |
| 12 | Stopped by hand after 39 s | Over 14 GB |

- With more = no, 30 trades take under 0.01 s.
- A realistic count is no cure. With the staff counted by a blank number from 1 to 12, 12 trades passed 3 GB, and were stopped by hand.
- It may be related to the first review's bug 1, but it needs no screening page and only one blank. Checking the form with no answers does show this one.

### For the owner to decide
These are as README.md and NOTES.md allow, but each could hurt a user.

1. **Complete rosters cost more than README.md's table suggests.** Its rows have one tested question each. An inspection of 200 rooms, with 20 checks each and a follow-up that tests them, takes 5 s and 2 GB with nothing missing. A roster of 4,000 answered rows with two tallies that no row meets passed 3 GB, and was stopped by hand.
2. **"Name five brands" takes gigabytes when it's blank.** The form has five choices among the same brands, then "do you use it?" for each brand that any of them names, and then a page of "why?" for each that's used. With no answers, 20 brands take 0.9 s, 30 take 8 s and 2.4 GB, and 40 passed 3 GB. It has no repeated section.
3. **An invisible character is an answer.** An optional text that holds only a zero-width space (U+200B) or a byte order mark (U+FEFF), as pasted or imported text can, is answered. So on the phone form, may_call would be wrongly missing beside a phone that looks blank.
