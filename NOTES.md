# Notes

## Open questions
- What is a fork after, if no question comes before it? That happens when a missing repetition at the start of a form begins with an `:at_least(0)` section. The fork is listed, and `after` is a place with an empty id, so that callers' code needn't change.

## Rules that must always hold
1. I'm told that a question is wrongly missing only if it's required, it's blank, and every route that's still possible passes through it.
2. I'm told that an answer shouldn't be there only if no possible route passes through its question.
3. An answer that was given off the route never changes where the route goes.
4. Each question in each repetition gets exactly one class, and no answer that I pass in is ignored.
5. I'm told "uncertain" only if one possible route asks the question and another doesn't.
6. A form whose instructions can't be followed, such as one that jumps backward, is refused when I describe it.
7. I never get a report in which a possible route is stuck in a section, and I'm never told that a section can't be left unless a possible route is stuck in it.
8. A value that isn't allowed never costs me the report, and changes nothing about other questions that a blank wouldn't.
9. The report lists every answer that isn't allowed, and no other.
10. Each row is judged by its own answers. A follow-up or a tally never takes one row's answer for another's.
11. A row that a route doesn't begin is never tallied or followed up on that route, and a row that it begins is tallied once at most.
12. A tally or a follow-up never changes the statuses that come before it in a report, or adds to them.
13. Asking whether a question was answered never changes that question's own status.
14. A form that doesn't ask whether a question was answered gets the same reports as before there was such a condition, and as fast. Rule 15 outranks this one.
15. If a repetition is missing, a later answer is called wrong only if no way of filling that repetition in would ask for it.
16. Speed never costs accuracy. A costly form gets the same report as any other, and later statuses allow for every possible number of rows.
17. An ordinary form that's quick stays quick.

## Other rules
- An answer that's empty or only space is no answer, so it's never refused as a second one or for an unknown id. Space around an answer or a choice is ignored, but case isn't.
- A blank optional question is rightly skipped. If a jump tests its value, it may stand for any answer, or for none, so it can make later questions uncertain.
- `:answered` holds on a route that asks the question, if it has an allowed answer or is required. It never holds for an optional one that was left blank or has a value that isn't allowed, whatever value that stands for in other tests.
- In a repetition that wasn't passed in, an optional question is answered on just the routes that give it a value.
- `:answered` makes a question one of a fork's unknowns only if it holds on one possible route and not on another, which may be one that doesn't come to the fork.
- A later answer is no evidence of which way a missing one went.
- An answer that isn't allowed is classified as any other answer is, but is traced as a blank. So on an optional question it may also stand for no answer, and the check still fails if a blank there would leave a possible route stuck.
- An answer that may be off the route steers only the routes that reach it.
- A repetition that's passed in counts as filled in, even if it's all blank.
- Inside a repetition that wasn't passed in, an `:at_least(n)` section is treated as if it had a blank count from n up, with no upper limit. So one of its rows can be the way out of an `:until` section, and whether to go on can be a fork, which has no unknowns. Anywhere else, it has just the repetitions that were passed in or are demanded.
- A route is stuck in an `:until` section if it gets through the repetitions that were passed in, and no way of filling in another would take it out. Of several such sections, the check names the one whose end comes first as the form is filled in: an inner one before the one around it, and any in an earlier repetition before any in a later one.
- A report lists each repetition that was passed in, each that `:times` or `:at_least` demands, and each other one that some possible route begins. Of a follow-up, it lists each that was passed in, and each other one that's listed for the roster and that some route begins.
- If it isn't known how many more repetitions are owed, the report lists one blank one. With a blank count, it comes after those that were passed in and those that the count's lowest value demands. Later statuses, and the finding that a section can't be left, allow for every possible number of rows, each filled in in its own way.
- No fork is listed inside a repetition that isn't, and no unknown either. The choice of whether to go on after the last listed repetition can be a fork, but later ones can't.
- Inside a follow-up, a tally of its roster can't test that follow-up's own questions, even those that have been asked.
- A route that's stuck in a follow-up's repetition that the report wouldn't list is named by the first such repetition, as in `jobs[4]`. That number is only a guide, and can be too low.
- A follow-up's answers are no evidence of how many rows there are.
- A fork's unknowns include the questions that its tallies test, but not the roster's count. One from outside the roster counts as tested even if there are no rows. A follow-up's choice of whether to repeat has none.
- On a route that skipped a count's question, or left an optional one blank, its section has no repetitions.
- A count has no limit but its question's range.
- A jump is no fork if it passes over nothing: no question, no other jump, and no start or end of a repeated section. Any other jump that only some routes take is one, even if the branches meet before the next question. Forks are listed in the form's order.
- A form is also refused for a repeated id, a question with no possible answer, a blank or repeated choice, a single test that no allowed answer passes, a count that could be negative, a follow-up or a tally that names anything but a roster that it may use from there, or a tally of fewer than 1 row.
