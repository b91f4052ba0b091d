// How many repetitions are laid out, and which of them a report may list.
import ./items { Item, Repeat }
import ./outline { outline }

fn roster(id: Str, take repeat: Repeat) -> Item {
  :repeated(id, repeat, [:question(Question { id: "name", kind: :text, is_required: true })])
}

fn tally(id: Str, least: Int) -> Item { :jump(:at_least_rows(id, least, :all_of([])), :end) }

// The listing of each question, as in "always if_begun".
fn Layout.listings(self) -> Text {
  @labels
    .filter_map(label => {
      :question(slot) = label else return none
      some(match slot.listing {
        :always => Text("always")
        :if_begun(_) => "if_begun"
        :unlisted => "unlisted"
      })
    })
    .join(" ")
}

test "an `:at_least` section is open-ended only in a repetition that wasn't passed in" {
  entries = outline([:repeated("people", :times(1), [roster("cars", :at_least(1))])])
  var answers = Answers()
  expect lay_out(entries, answers, RowLimits {}).listings() == "always if_begun"

  answers.add_repetition("people", Answers())
  expect lay_out(entries, answers, RowLimits {}).listings() == "always"
}

test "a tally calls for unlisted rows, up to the limit for its kind of roster" {
  (repeat, listings, cuts) = each(
    (Repeat.until(:any_of([])), "if_begun unlisted unlisted", 1),
    (Repeat.at_least(0), "if_begun unlisted", 1),
    (Repeat.times(2), "always always", 0),
  )

  entries = outline([:repeated("people", :times(1), [roster("cars", repeat), tally("cars", 5)])])
  layout = lay_out(entries, Answers(), RowLimits { ordinary: 2, open_ended: 1 })
  expect layout.listings() == listings and layout.cuts.size == cuts
}
