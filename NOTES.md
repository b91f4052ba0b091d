# Notes

## Open questions about the spec
- **Which class is an optional question that was left blank?** The spec has five classes, and speaks of skipped *required* questions. It's rightly skipped here, since no route makes that a fault.
- **Does a later answer show which way a missing one went?** Not here. It might itself be off the route, and then it mustn't steer. So it's uncertain, and every branch is still followed.
- **What about an answer that the question doesn't allow,** such as "maybe" for yes or no? None of the five classes fits, so the check fails and names the answer, even if it's off the route.

## Rules that must always hold
1. I'm told that a question is wrongly missing only if it's required, it's blank, and every route that's still possible passes through it.
2. I'm told that an answer shouldn't be there only if no possible route passes through its question.
3. An answer that was given off the route never changes where the route goes.
4. Each question in each repetition gets exactly one class, and no answer that I pass in is ignored.
5. I'm told "uncertain" only if one possible route asks the question and another doesn't.
6. A form whose instructions can't be followed, such as one that jumps backward, is refused when I describe it.
