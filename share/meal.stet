// The meals of a trip, and the dishes that are served at each.
import ./recipe { Riders }

// A form shows the message that follows each `where`.
pub type Day = Int where 1 <= it <= 30, "Enter a day from 1 to 30."

pub table Sitting | label: Str {
  breakfast       | "Breakfast"
  lunch           | "Lunch"
  dinner          | "Dinner"
}

pub data MealTime { day: Day, sitting: Sitting }

pub fn MealTime.text(self) -> Text { "Day {@day} {@sitting.label}" }

// `dishes` has the ids of recipes. With no `riders` of its own, a meal follows the trip's.
// `pots` has the id of the vessel that the cook chose for a dish, even while it can't be used.
pub data Meal {
  key time: MealTime,
  riders: Riders? = none,
  dishes: List<Text> = [],
  pots: Map<Text, Text> = Map(),
}
