// What a Builder has laid out so far, as the proofs see it. Each of these compares it with the
// Builder as it was `before` a call. Nothing here is compiled.
part of layout

// It has only added labels, with places of their own, and is back in the same repetition.
spec fn Builder.follows(self, before: Builder) -> Bool {
  @entries == before.entries
    and @repetition == before.repetition
    and before.labels.is_prefix_of(@labels)
    and have_own_places(@labels, before.labels.size)
}

// Whether a slot is for one of the entries in `start..end`, in the current repetition.
spec fn Builder.could_add(self, slot: Slot, start: Int, end: Int) -> Bool {
  start <= slot.entry < end
    and @repetition.is_prefix_of(slot.place.repetition)
    and (@listing is :always or slot.listing is not :always)
}

// Whether a place is in the current repetition, and that exists whatever the routes are.
spec fn Builder.is_certainly_in(self, place: Place) -> Bool {
  @listing is :always and @repetition.is_prefix_of(place.repetition)
}

spec fn Builder.has_added_entries(
  self,
  before: Builder,
  start: Int,
  end: Int,
  answers: Answers,
) -> Bool {
  depth = @repetition.size
  @follows(before)
    and @listing == before.listing
    and (every at, label in @labels {
      if at >= before.labels.size and label is :question(slot) {
        before.could_add(slot, start, end)
          and has_place(@entries, start, end, answers, slot.place, depth, slot.reach())
          and if slot.answer is some(answer) { answers.gives(slot.place, depth, answer) }
      }
    })
    and (every place: Place {
      if @is_certainly_in(place)
          and has_place(@entries, start, end, answers, place, depth, :certain) {
        has_slot(@labels, place)
      }
    })
    and every place: Place {
      every answer: Text {
        if @is_certainly_in(place) and answers.gives(place, depth, answer) {
          has_answer(@labels, place, answer)
        }
      }
    }
}

// The entries in `start..now` are done. What's still owed is in `now..end`, or is unread.
spec fn Builder.is_partway(
  self,
  before: Builder,
  start: Int,
  now: Int,
  end: Int,
  answers: Answers,
  unread: Unread,
) -> Bool {
  depth = @repetition.size
  @follows(before)
    and @listing == before.listing
    and (every at, entry in @entries {
      if at >= now and entry is :repeated(section) {
        identical(unread.rows(section.id), answers.rows(section.id))
      }
    })
    and (every place: Place {
      every reach: Reach {
        if has_place(@entries, now, end, answers, place, depth, reach) {
          has_place(@entries, start, end, answers, place, depth, reach)
        }
      }
    })
    and (every place: Place {
      every answer: Text {
        if unread.gives(place, depth, answer) { answers.gives(place, depth, answer) }
      }
    })
    and (every at, label in @labels {
      if at >= before.labels.size and label is :question(slot) {
        before.could_add(slot, start, now)
          and has_place(@entries, start, end, answers, slot.place, depth, slot.reach())
          and if slot.answer is some(answer) { answers.gives(slot.place, depth, answer) }
      }
    })
    and (every place: Place {
      if @is_certainly_in(place)
          and has_place(@entries, start, end, answers, place, depth, :certain) {
        has_slot(@labels, place) or has_place(@entries, now, end, answers, place, depth, :certain)
      }
    })
    and every place: Place {
      every answer: Text {
        if @is_certainly_in(place) and answers.gives(place, depth, answer) {
          has_answer(@labels, place, answer) or unread.gives(place, depth, answer)
        }
      }
    }
}

// It has added the first `done` repetitions of the section at `start`. With none, it's all of them.
spec fn Builder.has_added_repetitions(
  self,
  before: Builder,
  start: Int,
  section: Section,
  given: [Answers],
  done: Int?,
) -> Bool {
  depth = @repetition.size
  @follows(before)
    and (every at, label in @labels {
      if at >= before.labels.size and label is :question(slot) {
        before.could_add(slot, start + 1, section.close)
          and section_has_place(@entries, start, section, given, slot.place, depth, slot.reach())
          and is_done(slot.place, depth, done)
          and if slot.answer is some(answer) { rows_give(given, slot.place, depth, answer) }
      }
    })
    and (every place: Place {
      if before.is_certainly_in(place)
          and is_done(place, depth, done)
          and section_has_place(@entries, start, section, given, place, depth, :certain) {
        has_slot(@labels, place)
      }
    })
    and every place: Place {
      every answer: Text {
        if before.is_certainly_in(place)
            and is_done(place, depth, done)
            and rows_give(given, place, depth, answer) {
          has_answer(@labels, place, answer)
        }
      }
    }
}

spec fn is_done(place: Place, depth: Int, done: Int?) -> Bool {
  place.repetition.get(depth) is some(number) and number <= (done else number)
}
