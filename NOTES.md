# Notes

## Open questions about the spec
- **Which class is an optional question that was left blank?** The spec has five classes, and speaks of skipped *required* questions. It's rightly skipped here, since no route makes that a fault.
- **Does a later answer show which way a missing one went?** Not here. It might itself be off the route, and then it mustn't steer. So it's uncertain, and every branch is still followed.
- **What about an answer that the question doesn't allow,** such as "maybe" for yes or no? The check fails and names the answer, even if it's off the route. So "N/A" under a number that was rightly passed over costs the whole report. The alternative is to call it wrongly answered where no route asks it, and fail only elsewhere.
- **What if a route can never leave an `:until` section,** as when it always skips the question that would end it? It's still a possible route, and asks nothing after that section. So no later question is wrongly missing, and if it's the only route, a form with its signature left blank has no errors and no forks. Such a form is probably a mistake, but it isn't refused, since it may work for other answers. The alternative is for the check to fail and name the section.
- **Should a count have a limit?** It has only its question's range, and each repetition is laid out, even off the route. So if the range is wide, one large answer can use up the memory. The alternatives are a limit that the caller sets, or one blank repetition that stands for all that are owed.

## Rules that must always hold
1. I'm told that a question is wrongly missing only if it's required, it's blank, and every route that's still possible passes through it.
2. I'm told that an answer shouldn't be there only if no possible route passes through its question.
3. An answer that was given off the route never changes where the route goes.
4. Each question in each repetition gets exactly one class, and no answer that I pass in is ignored.
5. I'm told "uncertain" only if one possible route asks the question and another doesn't.
6. A form whose instructions can't be followed, such as one that jumps backward, is refused when I describe it.

## Other rules
- An answer that's empty or only space is no answer, so it's never refused as a second one or for an unknown id. Space around an answer or a choice is ignored, but case isn't.
- A blank optional question that decides a jump may stand for any answer, or for none, so it can make later questions uncertain.
- An answer that may be off the route steers only the routes that reach it.
- A repetition that's passed in counts as filled in, even if it's all blank.
- An `:at_least` section has no more repetitions than were passed in or are demanded, even inside a repetition that's missing.
- A report lists each repetition that was passed in, each that `:times` or `:at_least` demands, and each other one that some possible route begins.
- If it isn't known how many more repetitions are owed, the report lists one blank one, which stands for them all. With a blank count, it comes after those that were passed in and those that the count's lowest value demands.
- On a route that skipped a count's question, or left an optional one blank, its section has no repetitions.
- A jump is no fork if it passes over nothing: no question, no other jump, and no start or end of a repeated section. Any other jump that only some routes take is one, even if the branches meet before the next question. Forks are listed in the form's order.
- A form is also refused for a repeated id, a question with no possible answer, a blank or repeated choice, a single test that no allowed answer passes, or a count that could be negative.
