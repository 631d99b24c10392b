// Lets a test write out a comparison, a recipe, a kit or a card in a few words, with no server.
import ../../share/amount { Amount, amount }
import ../../share/card { Card }
import ../../share/figures { Figures }
import ../../share/recipe { Ingredient, RecipeDetails }
import ../../share/vessel { Kind, Vessel, VesselDetails }
import ./kit { Kit }
import ./rewriting
import ./sizes { Link }

// Reads figures such as "5 ladle = 1 bowl" or "7 Blue bowl = 1 Small pot".
pub fn figures(text: Str) -> Figures {
  (left, some(right)) = text.cut_text(" = ") else panic("misspelled")
  ((poured_count, poured), (filled_count, filled)) = (so_many(left), so_many(right))
  Figures { poured_count, poured, filled_count, filled }
}

// Reads "2½ Small pot" as an amount and a vessel's name.
fn so_many(text: Str) -> (Amount, Text) {
  (count, some(vessel)) = text.cut(' ') else panic("misspelled")
  (amount(count), vessel)
}

// Each link's id is its text.
pub fn links(texts: [Str]) -> List<Link> { texts.map(id => Link { id, figures: figures(id) }) }

// Each line is such as "2 bowl rice", "3 onions" or "salt". One that ends in "aside" doesn't go in
// the pot. With "of", names can have several words, as in "2 Tin mug of Sugar, burnt".
pub fn written(title: Str, serves: Int, lines: [Str]) -> RecipeDetails {
  ingredients = List.filled_by(lines.size, id => ingredient(id, lines[id]))
  RecipeDetails { title, course: :main, serves, ingredients, method: "Boil.\n\n Serve." }
}

fn ingredient(id: Int, line: Str) -> Ingredient {
  if line.cut_text(" of ") is (measure, some(name)) {
    (count, vessel) = so_many(measure)
    return Ingredient { id, name, amount: count, vessel }
  }

  match line.words().list() {
    [name] => Ingredient { id, name }
    [count, name] => Ingredient { id, name, amount: amount(count) }
    [count, vessel, name] => Ingredient { id, name, amount: amount(count), vessel }
    [count, vessel, name, "aside"] => Ingredient {
      id,
      name,
      amount: amount(count),
      vessel,
      in_pot: false,
    }
    else => panic("misspelled")
  }
}

// Each vessel's id is its name, and it's a pot if that ends in "pot".
pub fn kit_of(packed: [Text], confirmed: [Str]) -> Kit {
  names: List<Text> = [
    "spoon", "ladle", "dipper", "cup", "bowl", "flask", "pot", "big-pot", "tiny-pot",
  ]
  camp = names.map(name => {
    kind = if name.ends_with("pot") { Kind.pot } else { Kind.bowl }
    Vessel { id: name, details: VesselDetails { name, kind, color: :tin } }
  })

  Kit(camp, packed, links(confirmed))
}

// In spoons, a ladle is 6, a cup 10, a bowl 30, a pot 240 and a big pot 600. The flask is unknown.
pub const usual: [Str] = [
  "6 spoon = 1 ladle", "5 ladle = 1 bowl", "3 cup = 1 bowl", "8 bowl = 1 pot", "2 big-pot = 5 pot",
]

// The recipe is for 4. A pot holds 8 bowls, and a big pot 20.
pub fn card_for(ingredients: [Str], riders: Int, packed: [Text], chosen: Text? = none) -> Card {
  rewriting.rewrite(written("Soup", 4, ingredients), kit_of(packed, usual), riders, chosen)
}

pub fn potfuls_for(ingredients: [Str], riders: Int, packed: [Text], chosen: Text? = none) -> Text {
  potfuls = card_for(ingredients, riders, packed, chosen: chosen).potfuls
  "{potfuls.headline()}. {potfuls.detail()}"
}

// Ten cups fill the pot, and the recipe is for 1.
pub fn milk_for(riders: Int) -> Card {
  kit = kit_of(["cup", "pot"], ["10 cup = 1 pot"])
  rewriting.rewrite(written("Milk", 1, ["1 cup milk"]), kit, riders, none)
}

// Panics unless it's a whole number or a half, such as "3" or "1½".
pub fn halves_in(number: Str) -> Int {
  whole =
    "0{number.strip_suffix("½") else number}".to_int() else panic("that isn't a whole or a half")
  2 * whole + if number.ends_with("½") { 1 } else { 0 }
}
