// Draws a camp and a recipe, and works out the whole card from the vessels' true sizes, as NOTES.md
// says to, and then the same for a load. It leaves choosing a measure to `rounding.round` and
// `rounding_up.round`, and numbers' words to wording.stet, which each have a model of their own.
import ../../share/amount { amount }
import ../../share/card { Amounts, Card, PotChoice, Potfuls, PotUse }
import ../../share/figures { Figures }
import ../../share/line { Count, Difference, Line, Measured, Quantity }
import ../../share/load { Part }
import ../../share/recipe { Ingredient, RecipeDetails }
import ../../share/vessel { Kind, Vessel, VesselDetails }
import ./exact { nat }
import ./fitting
import ./kit { Kit }
import ./loading { Serving }
import ./rewriting
import ./rounding
import ./rounding_up
import ./shorthand { halves_in }
import ./sizes { Link }
import ./ways { Measure, Portion }
import ./wording

// A vessel's id is its place in the camp, which is the order that they were added in.
type Place = Int where 0 <= it < 7
type Small = Int where 1 <= it <= 12

// A pot holds four times its `size`. A vessel that's compared with itself has no comparison.
// They're ticked in order of `ticked_at`, which the model never looks at.
data DrawnVessel {
  size: Small,
  is_pot: Bool,
  is_packed: Bool,
  compared_with: Place,
  ticked_at: Small,
}

type Use = in_pot | aside | counted | to_taste
data DrawnIngredient { quarters: Small, vessel: Place, use: Use }
type DrawnIngredients = List<DrawnIngredient> where it.size <= 4

data Camp { vessels: [DrawnVessel; 7] }

fn Camp.holds(self, at: Int) -> Int {
  @vessels[at].size * if @vessels[at].is_pot { 4 } else { 1 }
}

fn Camp.vessel(self, at: Int) -> Vessel {
  kind = if @vessels[at].is_pot { Kind.pot } else { Kind.bowl }
  Vessel { id: "{at}", details: VesselDetails { name: "No. {at}", kind, color: :tin } }
}

const places: List<Int> = [0, 1, 2, 3, 4, 5, 6]

fn Camp.packed(self) -> List<Int> { places.filter(at => @vessels[at].is_packed) }

fn Camp.kit(self) -> Kit {
  links = places.filter(at => @vessels[at].compared_with != at).map(at => {
    other = @vessels[at].compared_with
    figures = Figures {
      poured_count: amount("{@holds(other)}/2"),
      poured: "{at}",
      filled_count: amount("{@holds(at)}/2"),
      filled: "{other}",
    }

    Link { id: "{at}", figures }
  })

  ticks = @packed().sorted_by(at => @vessels[at].ticked_at)
  Kit(places.map(at => @vessel(at)), ticks.map(at => Text("{at}")), links)
}

fn Camp.are_joined(self, a: Int, b: Int) -> Bool {
  var reached = Set.of([a])
  for _ in places {
    for at in places {
      ends = [at, @vessels[at].compared_with]
      if ends.any(end => reached.has(end)) {
        for end in ends { reached.add(end) }
      }
    }
  }

  reached.has(b)
}

fn ingredient_of(id: Int, drawn: DrawnIngredient) -> Ingredient {
  Ingredient {
    id,
    name: "food {id}",
    amount: if drawn.use is :to_taste { none } else { some(amount("{drawn.quarters}/4")) },
    vessel: if drawn.use is :in_pot | :aside { some("{drawn.vessel}") } else { none },
    in_pot: drawn.use is not :aside,
  }
}

// ## The model

// One of `batches` equal shares of the meal. Its volumes are multiplied by 4 × serves × batches.
data Batch {
  camp: Camp,
  ingredients: List<DrawnIngredient>,
  riders: Int,
  serves: Int,
  batches: Int,
  chosen: Int? = none,
}

// A place of none is one piece of a thing that's counted.
fn Batch.whole(self, at: Int?) -> Int {
  4 * @serves * @batches * (at.map(it => @camp.holds(it)) else 1)
}

fn Batch.exact(self, drawn: DrawnIngredient) -> Int {
  drawn.quarters * @riders * if drawn.use is :counted { 1 } else { @camp.holds(drawn.vessel) }
}

fn Batch.count(self, number: Text, at: Int?) -> Count {
  Count { number, vessel: at.map(it => @camp.vessel(it)) }
}

fn Batch.share(self, volume: Int, at: Int?) -> Count {
  @count(wording.fraction(nat(volume), nat(@whole(at))), at)
}

// Returns what the line says, and how much a cook who follows it measures out.
fn Batch.quantity(self, drawn: DrawnIngredient) -> (Quantity, Int) {
  if drawn.use is :to_taste { return (:to_taste, 0) }
  exact = @exact(drawn)
  usable: List<Int?> = if drawn.use is :counted {
    [none]
  } else {
    @camp.packed().filter(at => @camp.are_joined(at, drawn.vessel)).map(at => some(at))
  }

  least =
    usable.min_by(at => @whole(at)) else return (:unconverted(@share(exact, drawn.vessel)), exact)
  if 4 * exact < @whole(least) {
    return (:too_little(@count(wording.pinch(nat(exact), nat(@whole(least))), least)), exact)
  }

  measures = usable.map(at => Measure {
    vessel: at.map(it => Text("{it}")) else "",
    half: nat(@whole(at) / 2),
  })

  way = rounding.round(nat(exact), measures, "{drawn.vessel}") else panic("it's over a quarter")
  portions: List<Portion> = if way.rest is some(rest) { [way.main, rest] } else { [way.main] }
  scoops = portions.map(
    it => (it.measure.vessel.to_int(), "{it.halves}".to_int() else panic("it's small"))
  )
  poured = scoops.sum(((at, halves)) => halves * @whole(at) / 2)
  miss = (poured - exact).abs()
  difference = Difference {
    is_short: poured < exact,
    by: @share(miss, (scoops.min_by(it => @whole(it.0)) else panic("there's a scoop")).0),
    percent: wording.percent(nat(miss), nat(exact)),
    is_large: 10 * miss > exact,
  }

  counts = scoops.map(((at, halves)) => @count(wording.fraction(nat(halves), nat(2)), at))
  (
    :measured(Measured { counts, difference: if miss == 0 { none } else { some(difference) } }),
    poured,
  )
}

// Goes through the potfuls one at a time, as the cook does, and adds up what she takes.
fn Batch.all_potfuls(self, drawn: DrawnIngredient, potfuls: Int) -> List<Count>? {
  if potfuls == 1 { return none }
  (:measured(meal), :measured(each)) =
    (@quantity(drawn).0, Batch { ..self, batches: potfuls }.quantity(drawn).0) else return none

  var taken = 0
  for _ in 0..potfuls { taken += @volume_of(each.counts) }
  if 100 * taken <= 102 * @volume_of(meal.counts) { return none }
  each.counts.map(count => Count {
    number: wording.fraction(nat(potfuls * halves_in(count.number)), nat(2)),
    vessel: count.vessel,
  })
}

fn Batch.volume_of(self, counts: [Count]) -> Int {
  counts.sum(count => halves_in(count.number) * @whole(count.vessel?.id.to_int()) / 2)
}

fn Batch.potted(self) -> List<DrawnIngredient> { @ingredients.filter(it => it.use is :in_pot) }

fn Batch.food(self) -> Int { @potted().sum(it => @exact(it)) }

// It adds potfuls until the food fits.
fn Batch.potfuls_in(self, pot: Int) -> Int {
  var count = 1
  while count * @whole(pot) < @food() { count += 1 }
  count
}

// How far what's measured out goes over the brim, if it does.
fn Batch.overflow(self, pot: Int?) -> Text? {
  at = try pot
  (poured, room) = (@potted().sum(it => @quantity(it).1), @potfuls_in(at) * @whole(at))
  if poured > room { some(wording.percent(nat(poured - room), nat(room))) } else { none }
}

fn Batch.amounts(self, pot: Int?) -> Amounts {
  lines = List.filled_by(@ingredients.size, id => {
    drawn = @ingredients[id]
    number = wording.fraction(nat(drawn.quarters), nat(4))
    written = @count(number, if drawn.use is :counted { none } else { some(drawn.vessel) })
    Line {
      id,
      name: "food {id}",
      is_aside: drawn.use is :aside,
      written: if drawn.use is :to_taste { none } else { some(written) },
      quantity: @quantity(drawn).0,
      all_potfuls: @all_potfuls(drawn, pot.map(it => @potfuls_in(it)) else 1),
    }
  })

  Amounts { lines, overflow: @overflow(pot) }
}

fn Batch.packed_pots(self) -> List<Int> { @camp.packed().filter(at => @camp.vessels[at].is_pot) }

// The names of the ingredients that go in the pot, but can't be compared with any of these vessels.
fn Batch.uncompared_with(self, vessels: [Int]) -> List<Text> {
  var names = List<Text>()
  for id, drawn in @ingredients {
    if drawn.use is :in_pot and not vessels.any(at => @camp.are_joined(drawn.vessel, at)) {
      names.push("food {id}")
    }
  }

  names
}

fn Batch.reason(self) -> Potfuls {
  if @packed_pots().is_empty() { return :no_pot }
  stranded = @uncompared_with(@packed_pots())
  if not stranded.is_empty() { return :unknown(stranded) }
  first = @ingredients.find_where(it => it.use is :in_pot) else panic("something goes in")
  :apart("food {first}", @uncompared_with([@ingredients[first].vessel])[0])
}

// The cook's choice comes first, or else the best.
fn Batch.usable_pots(self) -> List<Int> {
  if @potted().is_empty() { return [] }
  pots = @packed_pots().filter(pot => @uncompared_with([pot]).is_empty())
  usual = pots.sorted_by(pot => (@potfuls_in(pot), @camp.holds(pot)))
  usual.filter(pot => pot == @chosen) + usual.filter(pot => pot != @chosen)
}

fn Batch.potfuls(self) -> Potfuls {
  if @potted().is_empty() { return :nothing_in_pot }
  uses = @usable_pots().map(pot => PotUse {
    pot: @camp.vessel(pot),
    count: "{@potfuls_in(pot)}",
    fullness: wording.percent(nat(@food()), nat(@potfuls_in(pot) * @whole(pot))),
  })

  used = uses.first() else return @reason()
  pot = @usable_pots()[0]
  has_little_room = 10 * @food() > 9 * @potfuls_in(pot) * @whole(pot)
  var left_out = List<Text>()
  for id, drawn in @ingredients {
    if drawn.use is :counted { left_out.push("food {id}") }
  }

  :counted(PotChoice { used, left_out, has_little_room, others: uses[1..] })
}

fn Batch.card(self, recipe: RecipeDetails) -> Card {
  pot = @usable_pots().first()
  batches = pot.map(it => @potfuls_in(it)) else 1
  Card {
    title: recipe.title,
    serves: @serves,
    riders: @riders,
    potfuls: @potfuls(),
    whole_meal: @amounts(pot),
    each_potful: if batches > 1 { some(Batch { ..self, batches }.amounts(pot)) } else { none },
    method: recipe.method,
  }
}

// The first ingredient always goes in the pot, or most cards would have no potfuls. The cook
// chooses no pot, the last that's listed, and a vessel that may not be listed at all.
test "a whole card is what the vessels' true sizes give" (
  camp: Camp,
  first: DrawnIngredient,
  others: DrawnIngredients,
  serves: Small,
  any_vessel: Place,
) {
  ingredients = [DrawnIngredient { ..first, use: :in_pot }] + others
  recipe = RecipeDetails {
    title: "Stew",
    course: :main,
    serves,
    ingredients: List.filled_by(ingredients.size, id => ingredient_of(id, ingredients[id])),
    method: "Boil.",
  }

  kit = camp.kit()
  for riders in [1, 3, 8, 13, 40, 200] {
    meal = Batch { camp, ingredients, riders, serves, batches: 1 }
    expect places.filter(at => fitting.can_use("{at}", recipe, kit)) == meal.usable_pots().sorted()
    for chosen in [none, meal.usable_pots().last(), some(Int(any_vessel))] {
      card = rewriting.rewrite(recipe, kit, riders, id_at(chosen))
      expect card == Batch { ..meal, chosen }.card(recipe)
      expect is_copied(card.text(false), card.whole_meal)
      expect is_copied(card.text(true), card.each_potful else card.whole_meal)
    }
  }
}

fn id_at(place: Int?) -> Text? { place.map(at => Text("{at}")) }

// The text has each line's measures and its difference, and the warning just when it's due.
fn is_copied(text: Str, amounts: Amounts) -> Bool {
  rows = text.lines().filter(row => row.starts_with("- "))
  text.contains("over the brim") == (amounts.overflow is not none)
    and (amounts.overflow.map(percent => text.contains("the brim by {percent},")) else true)
    and rows.size == amounts.lines.size
    and amounts.lines.all(line => ends_with_potfuls(rows[line.id], line))
    and amounts.lines.all(line => parts_of(line).all(part => rows[line.id].contains(part)))
}

fn ends_with_potfuls(row: Str, line: Line) -> Bool {
  counts = line.all_potfuls else return not row.contains("by the potful")
  row.ends_with(" by the potful it takes {counts.map(it => it.text()).join(" + ")} in all")
}

fn parts_of(line: Line) -> List<Text> {
  words: List<Text> = match line.quantity {
    :to_taste => ["to taste"]
    :too_little(count) => [count.text(), "by eye"]
    :unconverted(count) => [count.text(), "not packed"]
    :measured(Measured { counts, difference }) => counts.map(it => it.text()) + match difference {
      some(it) => ["{if it.is_short { "short" } else { "over" }} by {it.by.text()} ({it.percent})"]
      none => []
    }
  }

  words + [Text(line.name)]
}

// ## The load

type Riders = Int where 1 <= it <= 40
data DrawnServing { ingredients: [DrawnIngredient; 4], serves: Small, riders: Riders, pot: Place? }

// Every number that a drawn recipe serves goes into this.
const all_serves = 27_720

// She chooses among the packed pots, since any other choice would seldom change a card.
fn Camp.chosen(self, drawn: Place?) -> Int? {
  pots = @packed().filter(at => @vessels[at].is_pot)
  if pots.is_empty() { none } else { some(pots[(try drawn) % pots.size]) }
}

// Each recipe has both foods twice.
fn food_at(id: Int) -> Text {
  if id % 2 == 0 { "Rice" } else { "Millet" }
}

// What each use of this food takes, in the unit of a batch for `all_serves`.
fn Camp.needs(self, servings: [DrawnServing], food: Str) -> List<(DrawnIngredient, Int)> {
  var needs = List<(DrawnIngredient, Int)>()
  for DrawnServing { ingredients, serves, riders, pot } in servings {
    chosen = @chosen(pot)
    meal = Batch { camp: self, ingredients: ingredients[..], riders, serves, batches: 1, chosen }
    potful = Batch {
      ..meal,
      batches: meal.usable_pots().first().map(it => meal.potfuls_in(it)) else 1,
    }

    for id, drawn in ingredients {
      whole = meal.quantity(drawn).1
      by_potful = if potful.quantity(drawn).0 is :measured(each) {
        potful.batches * meal.volume_of(each.counts)
      } else {
        meal.exact(drawn)
      }

      if food_at(id) == food {
        needs.push((drawn, max(whole, by_potful) * all_serves / serves))
      }
    }
  }

  needs
}

// `scoops` are vessels and their numbers of halves, with the smaller last.
fn Batch.loaded(self, scoops: [(Int?, Int)], need: Int) -> Quantity {
  over = scoops.sum(((at, halves)) => halves * @whole(at) / 2) - need
  difference = Difference {
    is_short: false,
    by: @share(over, scoops[scoops.size - 1].0),
    percent: wording.percent(nat(over), nat(need)),
    is_large: 10 * over > need,
  }

  counts = scoops.map(((at, halves)) => @count(wording.fraction(nat(halves), nat(2)), at))
  :measured(Measured { counts, difference: if over == 0 { none } else { some(difference) } })
}

fn Batch.converted(self, usable: [Int], need: Int) -> Quantity {
  least = usable.min_by(at => @whole(at)) else panic("one is packed")
  if 4 * need < @whole(least) {
    return :too_little(@count(wording.fraction(nat(1), nat(@whole(least) / need)), least))
  }

  measures = usable.map(at => Measure { vessel: "{at}", half: nat(@whole(at) / 2) })
  :way(way) = rounding_up.round(nat(need), measures) else panic("it's over a quarter")
  portions: List<Portion> = if way.rest is some(rest) { [way.main, rest] } else { [way.main] }
  scoops = portions.map(
    it => (it.measure.vessel.to_int(), "{it.halves}".to_int() else panic("it's small"))
  )
  @loaded(scoops, need)
}

fn Camp.parts(self, needs: [(DrawnIngredient, Int)]) -> List<Part> {
  all = Batch { camp: self, ingredients: [], riders: 1, serves: all_serves, batches: 1 }
  var counted = List<Part>(), converted = List<Part>(), unconverted = List<Part>()
  pieces = needs.filter(it => it.0.use is :counted).sum(it => it.1)
  if pieces > 0 {
    counted.push(Part {
      quantity: all.loaded([(none, 2 * pieces.ceil_div(all.whole(none)))], pieces),
    })
  }

  var left = needs.filter(it => it.0.use is :in_pot | :aside)
  while not left.is_empty() {
    vessel: Int = left[0].0.vessel
    usable = @packed().filter(at => @are_joined(at, vessel))
    group = places.filter(at => at == vessel or (not usable.is_empty() and @are_joined(at, vessel)))
    need = left.filter(it => group.has(it.0.vessel)).sum(it => it.1)
    left.retain(it => not group.has(it.0.vessel))
    if usable.is_empty() {
      quantity = all.loaded([(some(vessel), (2 * need).ceil_div(all.whole(vessel)))], need)
      unconverted.push(Part { quantity, is_unconverted: true })
    } else {
      converted.push(Part { quantity: all.converted(usable, need) })
    }
  }

  is_tasted = needs.any(it => it.0.use is :to_taste)
  counted + converted + unconverted + if is_tasted { [Part { quantity: :to_taste }] } else { [] }
}

test "a whole load is what the vessels' true sizes give" (camp: Camp, drawn: [DrawnServing; 3]) {
  servings = drawn[..].map(it => {
    ingredients = List.filled_by(4, id => Ingredient {
      ..ingredient_of(id, it.ingredients[id]),
      name: "{food_at(id)}, {id}",
    })

    recipe = RecipeDetails { title: "Stew", course: :main, serves: it.serves, ingredients }
    Serving { recipe, riders: it.riders, pot: id_at(camp.chosen(it.pot)) }
  })

  lines = loading.total(servings, camp.kit())
  expect lines.map(line => line.name) == ["Millet", "Rice"]
  for line in lines {
    expect line.parts == camp.parts(camp.needs(drawn, line.name))
  }
}
