# Notes

## Open questions
There are none.

## Rules that must always hold
1. I'm told that a question is wrongly missing only if it's required, it's blank, and every route that's still possible passes through it.
2. I'm told that an answer shouldn't be there only if no possible route passes through its question, however any missing repetition is filled in.
3. I'm told "uncertain" only if one possible route asks the question and another doesn't.
4. An answer that was given off the route never changes where the route goes.
5. Each question in each repetition gets exactly one status, and no answer that I pass in is ignored.
6. A form whose instructions can't be followed, such as one that jumps backward, is refused when I describe it.
7. I never get a report in which a possible route is stuck in a section, and I'm never told that a section can't be left unless a possible route is stuck in it.
8. The report lists every answer that isn't allowed, and no other. Such a value never costs me a report that a blank would get, and changes nothing about other questions that a blank wouldn't.
9. A follow-up or a tally judges each row by its own answers, and never takes one row's answer for another's. On each route, it goes through only the rows that the route begins, once each at most.
10. Looking back never changes what came before. A tally or a follow-up neither changes the statuses before it in a report nor adds to them, and asking whether a question was answered never changes that question's own status.
11. Speed never costs accuracy. A costly form gets the same report as any other, and later statuses allow for every possible number of rows.

## Other rules
These are the ones that neither SPEC.md nor README.md gives.

**Answers and routes**
- An answer that's empty or only space is no answer, so it's never refused as a second one or for an unknown id. Space around an answer or a choice is ignored. A zero-width space or a byte order mark doesn't count as space.
- An answer that may be off the route steers only the routes that reach it, and is no evidence of which way an earlier missing one went.
- On a route that skipped a count's question, or left an optional one blank, its section has no repetitions.
- In a repetition that wasn't passed in, an optional question is `:answered` on just the routes that give it a value.

**Which repetitions a report lists**
- It lists each that was passed in, even if it's all blank, each that `:times` or `:at_least` demands, and each other one that some possible route begins. Of a follow-up, it lists each that was passed in, and each other one that's listed for the roster and that some route begins.
- With a blank count, the one blank repetition that stands for any more comes after those that were passed in and those that the count's lowest value demands.

**Forks**
- A jump is no fork if it passes over nothing: no question, no other jump, and no start or end of a repeated section. Any other jump that only some routes take is one, even if the branches meet before the next question.
- The choice of whether to go on after the last listed repetition can be a fork, but later ones can't. That choice has no unknowns in a follow-up or an `:at_least` section.
- A fork's unknowns include the questions that its tallies test, but not the roster's count. One from outside the roster counts as tested even if there are no rows.
- The routes that differ on an `:answered`, and so make its question an unknown, may include one that doesn't come to the fork.

**Stuck routes**
- A route is stuck in an `:until` section if it gets through the repetitions that were passed in, and no way of filling in another would take it out. That allows for every possible number of missing rows, each filled in in its own way. So a row of an `:at_least` section in the missing repetition can be the way out.
- Of several such sections, an inner one is named before the one around it, and any in an earlier repetition before any in a later one.
- A route that's stuck in a follow-up's repetition that the report wouldn't list is named by the first such repetition, as in `jobs[4]`, so that number can be too low.

**Refused forms**
- A form is also refused for a repeated id, a question with no possible answer, a blank or repeated choice, a single test that no allowed answer passes, a count that could be negative, a follow-up or a tally that names anything but a roster that it may use from there, or a tally of fewer than 1 row.
