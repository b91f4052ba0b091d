// What the search for traps knows of the loops, as the proofs see it. Nothing here is compiled.
part of tracer

spec fn Loop.is_around(self, steps: [Step], at: Int) -> Bool {
  steps.get(@end) is some(:again(start)) and start == @start and @start <= at < @end
}

spec fn Tracer.has_escapes(self, escapes: [Id]) -> Bool {
  escapes.size == @plan.steps.size and every end, set in escapes {
    @is_set(set)
      and if @plan.steps[end] is :again(start) { @plan.are_escapes(@shape(set), start, end) }
  }
}

spec fn is_innermost(found: Loop?, steps: [Step], at: Int) -> Bool {
  (if found is some(inner) { inner.is_around(steps, at) }) and every end, step in steps {
    if step is :again(start) and start <= at < end { found is some(inner) and inner.end <= end }
  }
}

// They're loops that end at `at` or later, last first, and include all those that start before it.
spec fn are_open(open: [Loop], steps: [Step], at: Int) -> Bool {
  (every index, outer in open {
    outer.end >= at
      and steps.get(outer.end) == some(:again(outer.start))
      and every later in index..open.size { open[later].end <= outer.end }
  })
    and every end, step in steps {
      if step is :again(start) and start < at <= end { open.any(outer => outer.end == end) }
    }
}

spec fn is_raised(last_uses: [Int], before: [Int]) -> Bool {
  last_uses.size == before.size and every at, last_use in last_uses { last_use >= before[at] }
}

// Whether an answer is needed to the end of each loop that it comes before and `at` is in.
spec fn is_kept(last_uses: [Int], steps: [Step], tested: Int, at: Int) -> Bool {
  every end, step in steps {
    if step is :again(start) and tested < start <= at < end { is_needed(last_uses, tested, end) }
  }
}
