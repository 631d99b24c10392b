// Adds up what a trip's servings need of each food. The sums are exact, and each is rounded once.
import big { Nat }
import text_search
import ../../share/line { Quantity }
import ../../share/load { FoodLine, Part }
import ../../share/recipe { Ingredient, RecipeDetails, Riders }
import ../names
import ./exact { divide_down, is_same, nat, times }
import ./kit { Kit }
import ./lines { pieces }
import ./rewriting
import ./rounding { Measure, Way }
import ./rounding_up
import ./scale { Scale }
import ./wording

pub data Serving { recipe: RecipeDetails, riders: Riders }

// Amounts of a food are added only if they have the same stock. Vessels that comparisons join are
// known by the first of them that's packed. A line's parts are in the order of these cases.
type Stock = counted | converted(Text) | unconverted(Text) | to_taste

// One ingredient of one serving. `volume` is in the unit of the whole load's scale.
data Use { food: Text, ingredient: Ingredient, stock: Stock, volume: Nat }

// A food is spelled as it first comes in `servings`.
pub fn total(servings: [Serving], kit: Kit) -> List<FoodLine> {
  unit = Scale { riders: 1, serves: common_serves(servings) }
  uses = servings.flat_map(serving => uses_of(serving, kit, unit))
  foods =
    distinct(uses.map(use => use.food)).sorted_by(food => (text_search.fold(food), Text(food)))
  foods.map(food => line_for(uses.filter(use => use.food == food), kit, unit))
}

// Each recipe's volumes are in a unit that depends on how many it serves. This is a multiple of all
// those numbers, so that every volume is still whole in the unit that it gives.
fn common_serves(servings: [Serving]) -> Nat {
  var common = nat(1)
  for serves in distinct(servings.map(it => it.recipe.serves)) { common = times(common, serves) }
  common
}

fn uses_of(serving: Serving, kit: Kit, unit: Scale) -> List<Use> {
  Serving { recipe, riders } = serving
  taken = rewriting.cook(recipe, kit, riders).taken
  (own, factor) =
    (Scale { riders, serves: nat(recipe.serves) }, divide_down(unit.serves, nat(recipe.serves)))
  List.filled_by(taken.size, at => {
    ingredient = recipe.ingredients[at]
    stock = stock_of(ingredient, kit)
    volume = match (stock, ingredient.amount) {
      (:unconverted(_), some(amount)) => own.wanted(amount, nat(1))
      else => taken[at]
    }

    Use { food: names.food_id(ingredient.name), ingredient, stock, volume: volume.mul(factor) }
  })
}

fn stock_of(ingredient: Ingredient, kit: Kit) -> Stock {
  if ingredient.amount is none { return :to_taste }
  vessel = ingredient.vessel else return :counted
  first = kit.packed.first_where(id => kit.size_beside(vessel, id) is not none)
    else return :unconverted(vessel)
  :converted(first)
}

// `uses` are all those of one food.
fn line_for(uses: [Use], kit: Kit, unit: Scale) -> FoodLine {
  var seen = Set<Text>(), ingredients = List<Text>()
  for use in uses {
    if seen.add(names.as_read(use.ingredient.name)) { ingredients.push(use.ingredient.name) }
  }

  parts = distinct(uses.map(use => use.stock)).sorted_by(place_in_line).map(stock => {
    volumes = uses.filter(use => use.stock == stock).map(use => use.volume)
    part_for(stock, scale.total(volumes), kit, unit)
  })

  FoodLine { id: uses[0].food, name: names.food_name(uses[0].ingredient.name), ingredients, parts }
}

table place_in_line(stock: Stock) -> Int {
  :counted        => 0
  :converted(_)   => 1
  :unconverted(_) => 2
  :to_taste       => 3
}

fn part_for(stock: Stock, wanted: Nat, kit: Kit, unit: Scale) -> Part {
  match stock {
    :counted => {
      main = rounding_up.to_wholes(wanted, Measure { vessel: pieces, half: unit.half(nat(1)) })
      Part { quantity: :measured(lines.worded(Way { main }, wanted, kit)) }
    }
    :converted(vessel) => Part { quantity: converted(wanted, vessel, kit, unit) }
    :unconverted(vessel) => {
      main = rounding_up.to_halves(wanted, Measure { vessel, half: unit.half(nat(1)) })
      Part { quantity: :measured(lines.worded(Way { main }, wanted, kit)), is_unconverted: true }
    }
    :to_taste => Part { quantity: :to_taste }
  }
}

fn converted(wanted: Nat, vessel: Str, kit: Kit, unit: Scale) -> Quantity {
  (measures, _) = kit.measures_for(vessel, unit) else panic("that vessel is packed")
  match rounding_up.round(wanted, measures) {
    :way(way) => :measured(lines.worded(way, wanted, kit))
    :share(measure, one_in) =>
      :too_little(lines.count_in(kit, measure.vessel, wording.pinch(nat(1), one_in)))
  }
}

// Each item once, in the order that they first come.
fn distinct<T: Equal + Copy + Owned>(items: [T]) -> List<T> {
  var found = List<T>()
  for item in items {
    if not found.has(item) { found.push(item) }
  }

  found
}
