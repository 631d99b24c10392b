// Adds up what a trip's servings need of each food. The sums are exact, and each is rounded once.
import big { Nat }
import text_search
import ../../share/amount { parts_in_one }
import ../../share/line { Count, Measured, Quantity }
import ../../share/load { FoodLine, Part }
import ../../share/recipe { Ingredient, RecipeDetails, Riders }
import ../names
import ./exact { divide_down, nat, times }
import ./kit { Kit, are_true }
import ./lines { pieces }
import ./load_promise { Trek, are_alike, card_of, food_of, is_load_for, line_takes, most_taken }
import ./promise { Cooking, Need }
import ./ratios { in_ratio }
import ./rounding_up
import ./scale { Scale }
import ./taking
import ./truth { Truth, are_joined }
import ./ways { Measure, Portion, Way }
import ./wording

part proofs/loading

// `pot` is the id of the one that the cook chose, if she did. Its potfuls may take more or less.
pub data Serving { recipe: RecipeDetails, riders: Riders, pot: Text? }

// Amounts of a food are added only if they have the same stock. Vessels that comparisons join are
// known by the first of them that's packed. A line's parts are in the order of these cases.
type Stock = counted | converted(Text) | unconverted(Text) | to_taste

// One ingredient of one serving. `volume` is in the unit of the whole load's scale.
data Use { food: Text, name: Text, stock: Stock, volume: Nat }

// A food is spelled as it first comes in `servings`.
pub fn total(servings: [Serving], kit: Kit) -> List<FoodLine> {
  // Whatever the vessels really hold, if the comparisons are true of them then it's enough.
  claim is_load_for(result, servings, kit)

  unit = Scale { riders: 1, serves: common_serves(servings) }
  uses = all_uses(servings, kit, unit.serves)
  foods =
    distinct(uses.map(use => use.food)).sorted_by(food => (text_search.fold(food), Text(food)))
  load = foods.map(food => line_for(food, uses, kit, unit))
  proof load_is_right(load, uses, servings, kit, unit.serves)
  load
}

// Each recipe's volumes are in a unit that depends on how many it serves. This is a multiple of all
// those numbers, so that every volume is still whole in the unit that it gives.
fn common_serves(servings: [Serving]) -> Nat {
  claim result.value() > 0
  claim every serving in servings { result.value() % serving.recipe.serves == 0 }

  var common = nat(1)
  numbers = distinct(servings.map(it => it.recipe.serves))
  for at, serves in numbers {
    invariant common.value() > 0 and every it in numbers[..at] { common.value() % it == 0 }

    common = times(common, serves)
  }

  common
}

fn all_uses(servings: [Serving], kit: Kit, serves: Nat) -> List<Use> {
  claim add_up(result, servings, kit, serves.value()) and has_all(result, servings, kit)

  var uses = List<Use>()
  for at, serving in servings {
    // The uses so far come to just what the servings so far take.
    invariant add_up(uses, servings[..at], kit, serves.value())

    more = uses_of(serving, kit, serves)
    proof serving_adds_up(uses, more, servings[..at + 1], kit, serves.value())
    uses.append(more)
  }

  uses
}

fn uses_of(serving: Serving, kit: Kit, serves: Nat) -> List<Use> {
  claim are_lines_of(result, serving, kit, serves.value())

  taken = taking.volumes(serving, kit)
  factor = divide_down(serves, nat(serving.recipe.serves))
  var uses = List<Use>()
  for at, ingredient in serving.recipe.ingredients {
    invariant uses.size == at
      and every done, use in uses { is_line_of(use, serving, done, kit, serves.value()) }

    use = Use {
      food: food_id(ingredient),
      name: ingredient.name,
      stock: stock_of(ingredient, kit),
      volume: taken[at].mul(factor),
    }

    proof use_is_true(use, taken[at], factor.value(), serving, at, kit, serves.value())
    uses.push(use)
  }

  uses
}

fn food_id(ingredient: Ingredient) -> Text {
  claim result == food_of(ingredient)

  names.food_id(ingredient.name)
}

fn stock_of(ingredient: Ingredient, kit: Kit) -> Stock {
  claim is_stock_of(result, ingredient, kit)

  if ingredient.amount is none { return :to_taste }
  vessel = ingredient.vessel else return :counted
  first = kit.packed.first_where(id => kit.size_beside(vessel, id) is not none)
    else return :unconverted(vessel)
  :converted(first)
}

fn line_for(food: Text, all: [Use], kit: Kit, unit: Scale) -> FoodLine {
  claim is_line_for(result, food, all, kit, unit.serves.value())

  uses = all.filter(use => use.food == food)
  parts = distinct(uses.map(use => use.stock)).sorted_by(place_in_line).map(stock => {
    wanted = scale.total(uses.filter(use => use.stock == stock).map(use => use.volume))
    prove wanted.value() == volume_of(all, food, stock)
    part_for(stock, wanted, kit, unit)
  })

  FoodLine { id: food, name: names.food_name(uses[0].name), ingredients: names_of(uses), parts }
}

fn names_of(uses: [Use]) -> List<Text> {
  var seen = Set<Text>(), found = List<Text>()
  for use in uses {
    if seen.add(names.as_read(use.name)) { found.push(use.name) }
  }

  found
}

table place_in_line(stock: Stock) -> Int {
  :counted        => 0
  :converted(_)   => 1
  :unconverted(_) => 2
  :to_taste       => 3
}

fn part_for(stock: Stock, wanted: Nat, kit: Kit, unit: Scale) -> Part {
  claim is_part_of(result, stock, wanted.value(), kit, unit.serves.value())

  match stock {
    :counted => {
      way = Way {
        main: rounding_up.to_wholes(wanted, Measure { vessel: pieces, half: unit.half(nat(1)) }),
      }

      part = Part { quantity: :measured(lines.worded(way, wanted, kit)) }
      proof own_part_is_right(part, stock, way.main, 2, wanted, kit, unit.serves.value())
      part
    }
    :converted(vessel) => converted(wanted, vessel, kit, unit)
    :unconverted(vessel) => {
      way = Way { main: rounding_up.to_halves(wanted, Measure { vessel, half: unit.half(nat(1)) }) }
      part = Part { quantity: :measured(lines.worded(way, wanted, kit)), is_unconverted: true }
      proof own_part_is_right(part, stock, way.main, 1, wanted, kit, unit.serves.value())
      part
    }
    :to_taste => Part { quantity: :to_taste }
  }
}

fn converted(wanted: Nat, vessel: Text, kit: Kit, unit: Scale) -> Part {
  claim is_part_of(result, :converted(vessel), wanted.value(), kit, unit.serves.value())

  (measures, size) = kit.measures_for(vessel, unit) else panic("that vessel is packed")
  quantity = round_up(wanted, measures, kit)
  proof converted_part_is_right(quantity, vessel, wanted, measures, size, kit, unit)
  Part { quantity }
}

fn round_up(wanted: Nat, measures: [Measure], kit: Kit) -> Quantity {
  claim wanted.value() > 0 and covers_any_need(result, wanted, measures)

  match rounding_up.round(wanted, measures) {
    :way(way) => {
      measured = lines.worded(way, wanted, kit)
      proof way_covers(measured, way, wanted, measures)
      :measured(measured)
    }
    :share(least, one_in) => {
      one = nat(1)
      count = lines.count_in(kit, least.vessel, wording.pinch(one, one_in))
      proof share_covers(count, least, one, one_in, wanted, measures)
      :too_little(count)
    }
  }
}

// Each item once, in the order that they first come.
fn distinct<T: Equal + Copy + Owned>(items: [T]) -> List<T> {
  claim every item in items { result.has(item) }

  var found = List<T>()
  for item in items {
    if not found.has(item) { found.push(item) }
  }

  found
}
