// Draws a random form and its answers from any of the families of samples.
import random
import skiplogic { Item }
import ./roster_samples { roster_sample }
import ./samples { Sheet, Style, asking_if_answered, plain_sample }

// Only the `rosters` have follow-ups and tallies.
pub type Family = plain(Style) | rosters

pub fn all_families() -> List<Family> {
  Style.all.map(style => Family.plain(style)) + [Family.rosters]
}

pub fn sample(seed: Int, family: Family) -> (List<Item>, Sheet) {
  match family {
    :plain(style) => plain_sample(seed, style)
    :rosters => roster_sample(seed)
  }
}

// The same sample, but its conditions also ask whether questions were answered.
pub fn asking_sample(seed: Int, family: Family) -> (List<Item>, Sheet) {
  (items, sheet) = sample(seed, family)
  var rng = random.new(~seed)
  (asking_if_answered(items, edit rng), sheet)
}
