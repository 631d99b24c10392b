// One ingredient of a recipe that has been rewritten for a trip. Its numbers are ready to show.
import ./vessel { Vessel }

// So many of a vessel, or else of the ingredient itself, as with onions.
pub data Count { number: Text, vessel: Vessel? }

pub fn Count.text(self) -> Text {
  if @vessel is some(vessel) { "{@number} × {vessel.details.name}" } else { @number }
}

fn sum_text(counts: [Count]) -> Text { counts.map(count => count.text()).join(" + ") }

// How far the rounded measures are from the exact amount. A large one would change the dish.
pub data Difference { is_short: Bool, by: Count, percent: Text, is_large: Bool }

pub fn Difference.text(self) -> Text {
  "{if @is_short { "short" } else { "over" }} by {@by.text()} ({@percent})"
}

// `counts` are whole and half measures, to be added together.
pub data Measured { counts: List<Count>, difference: Difference? }

pub type Quantity =
  | to_taste
  | measured(Measured)
  // It would round to nothing, so this is a fraction of the smallest vessel that's packed.
  | too_little(Count)
  // No confirmed comparison leads to a packed vessel, so this is in the recipe's own.
  | unconverted(Count)

// `written` is the original's amount. Each potful is rounded by itself, so if together they take
// more than the whole meal's line gives, that line has their measures in `all_potfuls`.
pub data Line {
  key id: Int,
  name: Text,
  is_aside: Bool,
  written: Count?,
  quantity: Quantity,
  all_potfuls: List<Count>? = none,
}

// This follows the quantity's own remark, both on the screen and when it's copied.
pub fn Line.potfuls_remark(self) -> Text? {
  "by the potful it takes {sum_text(try @all_potfuls)} in all"
}

// What's said beside a quantity, both on the screen and when it's copied.
pub fn Quantity.remark(self) -> Text? {
  // Only an exact measure, or what's to taste, goes without one.
  claim (result is none) == (self is :to_taste | :measured(Measured { difference: none, .. }))

  match self {
    :to_taste => none
    :measured(measured) => measured.difference.map(difference => difference.text())
    :too_little(_) => "too little to measure in halves, so judge it by eye"
    :unconverted(_) => "not packed, and no confirmed comparison leads to anything that is"
  }
}

pub fn Quantity.text(self) -> Text {
  match self {
    :to_taste => "to taste"
    :measured(measured) => sum_text(measured.counts)
    :too_little(count) | :unconverted(count) => count.text()
  }
}
