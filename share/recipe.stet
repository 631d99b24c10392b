// A recipe as its author wrote it.
import ./amount { Amount }
import ./vessel { Remark }

pub const max_ingredients = 30
pub const max_riders = 200

pub table Course | label: Str {
  main           | "Main dish"
  breakfast      | "Breakfast"
  bread          | "Bread or side"
  drink          | "Drink"
}

// A form shows the message that follows each `where`.
pub type Title = Text
  where not it.is_blank() and it.char_count() <= 80, "Enter a name of up to 80 characters."

pub type Riders = Int where 1 <= it <= max_riders, "Enter a number of riders from 1 to 200."
pub type Method = Text where it.char_count() <= 5_000, "Keep the steps to 5,000 characters."

// With a vessel it's measured, as flour is. With only an amount it's counted, as onions are, and
// with neither it's to taste. Only what's measured and `in_pot` counts toward the potfuls.
pub data Ingredient {
  key id: Int,
  name: Title,
  amount: Amount? = none,
  vessel: Text? = none,
  in_pot: Bool = true,
}

// `method` has a step on each line.
pub data RecipeDetails {
  title: Title,
  course: Course,
  serves: Riders,
  about: Remark = "",
  ingredients: List<Ingredient>,
  method: Method = "",
}

// The ids of the vessels that it's written in, each once.
pub fn RecipeDetails.vessels(self) -> List<Text> {
  claim every id: Text { result.has(id) == @is_written_in(id) }

  var ids = List<Text>()
  for ingredient in @ingredients {
    if ingredient.vessel is some(id) and not ids.has(id) { ids.push(id) }
  }

  ids
}

pub spec fn RecipeDetails.is_written_in(self, vessel: Str) -> Bool {
  any ingredient in @ingredients { ingredient.vessel == vessel }
}

pub fn steps_of(method: Str) -> List<Text> {
  method.lines().filter(line => not line.is_blank()).map(line => Text(line.trim()))
}
