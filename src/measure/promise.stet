// What a card has to say, in terms of what the vessels really hold. None of this is ever
// run. It reads the card's own words, and shares no arithmetic with the code that it judges.
import big { Nat }
import ../../share/amount { Amount }
import ../../share/card { Amounts, Card, PotChoice, Potfuls, PotUse }
import ../../share/line { Count, Difference, Line, Measured, Quantity }
import ../../share/recipe { Ingredient, RecipeDetails }
import ./kit { Kit }
import ./ratios { in_ratio }
import ./truth { Truth, are_joined }
import ./wording { halves_in, spelled }

part proofs/promise

// A recipe for `serves` is cooked for `riders`, in vessels that hold what `truth` says.
pub spec data Cooking { kit: Kit, riders: Int, serves: Int, truth: Truth }

// ## The whole card

// `chosen` is the cook's own choice of pot, if she made one.
pub spec fn is_card_for(
  card: Card,
  recipe: RecipeDetails,
  kit: Kit,
  riders: Int,
  chosen: Text?,
  truth: Truth,
) -> Bool {
  opaque
  (meal, ingredients) = (Cooking { kit, riders, serves: recipe.serves, truth }, recipe.ingredients)
  meal.are_potfuls_for(potted_of(ingredients), chosen, card.potfuls)
    and meal.are_lines_for(ingredients, card.whole_meal.lines)
    and meal.warns_of_running_out(ingredients, card)
    and if card.potfuls is :counted(choice) {
      meal.says_what_is_left_out(ingredients, choice)
        and meal.warns_of_brim(
          ingredients,
          card.whole_meal,
          choice.used.pot.id,
          count_of(choice.used),
        )
        and meal.is_each_potful(ingredients, card.each_potful, choice.used)
    } else {
      card.whole_meal.overflow is none and card.each_potful is none
    }
}

pub spec fn Cooking.are_lines_for(self, ingredients: [Ingredient], lines: [Line]) -> Bool {
  lines.size == ingredients.size and every at, line in lines { @is_line_for(ingredients[at], line) }
}

// If there are several potfuls, each is rounded from its exact share of the meal.
pub spec fn Cooking.is_each_potful(
  self,
  ingredients: [Ingredient],
  each_potful: Amounts?,
  used: PotUse,
) -> Bool {
  amounts = each_potful else return count_of(used) == 1
  share = Cooking { ..self, serves: @serves * count_of(used) }
  count_of(used) > 1
    and share.are_lines_for(ingredients, amounts.lines)
    and share.warns_of_brim(ingredients, amounts, used.pot.id, 1)
}

// There's a warning just when what the lines say to pour wouldn't fit in so many potfuls, and it
// says how far over that is.
pub spec fn Cooking.warns_of_brim(
  self,
  ingredients: [Ingredient],
  amounts: Amounts,
  pot: Str,
  potfuls: Int,
) -> Bool {
  opaque
  (poured, room) = (@poured_into_pot(ingredients, amounts.lines), @room(pot, potfuls))
  percent = amounts.overflow else return poured <= room
  poured > room and says(:percent, percent, poured - room, room)
}

pub spec fn Cooking.poured_into_pot(self, ingredients: [Ingredient], lines: [Line]) -> Int {
  (some(last), some(line)) = (ingredients.last(), lines.last()) else return 0
  rest = @poured_into_pot(ingredients[..ingredients.size - 1], lines[..lines.size - 1])
  if last.in_pot and last.vessel is not none and last.amount is some(amount) {
    rest + @need(amount, last.vessel).taken_by(line.quantity)
  } else {
    rest
  }
}

// ## What the potfuls use up

// Only the whole meal's lines have the remark, and only if there are several potfuls.
pub spec fn Cooking.warns_of_running_out(self, ingredients: [Ingredient], card: Card) -> Bool {
  opaque
  lines = card.whole_meal.lines
  (:counted(choice), some(each)) = (card.potfuls, card.each_potful)
    else return every line in lines { line.all_potfuls is none }

  lines.size == ingredients.size
    and each.lines.size == ingredients.size
    and every at, line in lines {
      each.lines[at].all_potfuls is none
        and @tells_all_potfuls(
          ingredients[at],
          line,
          each.lines[at].quantity,
          count_of(choice.used),
        )
    }
}

// It's there just when the potfuls' measures come to more than 2% above the whole meal's.
pub spec fn Cooking.tells_all_potfuls(
  self,
  ingredient: Ingredient,
  line: Line,
  potful: Quantity,
  potfuls: Int,
) -> Bool {
  opaque
  (some(amount), :measured(meal), :measured(each)) =
    (ingredient.amount, line.quantity, potful) else return line.all_potfuls is none

  need = @need(amount, ingredient.vessel)
  is_more = 50 * potfuls * need.poured(each.counts) > 51 * need.poured(meal.counts)
  told = line.all_potfuls else return not is_more
  is_more and is_multiplied(told, each.counts, potfuls)
}

// It's the same vessels, with each number multiplied.
pub spec fn is_multiplied(told: [Count], counts: [Count], factor: Int) -> Bool {
  told.size == counts.size and every at, count in told {
    halves = factor * halves_in(counts[at].number)
    id_of(count) == id_of(counts[at])
      and halves_in(count.number) == halves
      and count.number == spelled(halves)
  }
}

// The harm that this prevents. A cook who packs what a card's line for the whole meal tells her,
// and cooks by its potfuls, is at most 2% short. If the line has the remark, she has just enough.
pub proof fn packs_enough(
  card: Card,
  recipe: RecipeDetails,
  meal: Cooking,
  chosen: Text?,
  at: Int,
) {
  require is_card_for(card, recipe, meal.kit, meal.riders, chosen, meal.truth)
  require meal.serves == recipe.serves and 0 <= at < recipe.ingredients.size

  spec ingredient = recipe.ingredients[at]
  claim if card.potfuls is :counted(choice)
      and card.each_potful?.lines[at].quantity is :measured(each)
      and ingredient.amount is some(amount) {
    (need, line) = (meal.need(amount, ingredient.vessel), card.whole_meal.lines[at])
    cooked = count_of(choice.used) * need.poured(each.counts)
    if line.all_potfuls is some(told) {
      need.poured(told) == cooked
    } else {
      line.quantity is :measured(packed) and 100 * cooked <= 102 * need.poured(packed.counts)
    }
  }

  unfold meal.warns_of_running_out(recipe.ingredients, card)
  if card.potfuls is :counted(choice)
      and card.each_potful?.lines[at].quantity is :measured(each)
      and ingredient.amount is some(amount) {
    (line, potfuls) = (card.whole_meal.lines[at], count_of(choice.used))
    share = Cooking { ..meal, serves: meal.serves * potfuls }
    (need, part) = (meal.need(amount, ingredient.vessel), share.need(amount, ingredient.vessel))
    unfold meal.is_right(ingredient, line.quantity)
    unfold share.is_right(ingredient, :measured(each))
    prove part.is_met_by(:measured(each)) and need.is_met_by(line.quantity)
    if line.all_potfuls is some(told) { multiplies(need, told, each.counts, potfuls) }
    if line.quantity is :too_little(pinch) {
      pinch_stays_one(need, part, pinch, each.counts, potfuls)
    }
  }
}

// ## The potfuls

// It names all that's counted, and there's little room just when the exact amounts are over 90%.
pub spec fn Cooking.says_what_is_left_out(
  self,
  ingredients: [Ingredient],
  choice: PotChoice,
) -> Bool {
  opaque
  room = @room(choice.used.pot.id, count_of(choice.used))
  names_counted(choice.left_out, ingredients)
    and choice.has_little_room == (10 * @food(potted_of(ingredients)) > 9 * room)
}

pub spec fn names_counted(names: [Text], ingredients: [Ingredient]) -> Bool {
  are_names_of(names, ingredients.filter(it => it.amount is not none and it.vessel is none))
}

spec fn are_names_of(names: [Text], ingredients: [Ingredient]) -> Bool {
  names.size == ingredients.size and every at, name in names { name == ingredients[at].name }
}

pub spec fn potted_of(ingredients: [Ingredient]) -> [Ingredient] {
  ingredients.filter(it => it.in_pot and it.vessel is not none)
}

// They're counted whenever some packed pot can be compared with all that goes in, and never else.
pub spec fn Cooking.are_potfuls_for(
  self,
  potted: [Ingredient],
  chosen: Text?,
  potfuls: Potfuls,
) -> Bool {
  opaque
  match potfuls {
    :nothing_in_pot => potted.is_empty()
    :no_pot | :unknown(_) | :apart(_, _) => not potted.is_empty()
      and is_true_reason(potfuls, potted, @kit)
      and every pot: Text { not can_count(@kit, pot, potted) }
    :counted(choice) => not potted.is_empty()
      and @is_just_enough(potted, choice.used)
      and @is_wanted(potted, chosen, choice.used)
      and every other in choice.others { @is_just_enough(potted, other) }
  }
}

// The card blames just the ingredients that it should.
pub spec fn is_true_reason(potfuls: Potfuls, potted: [Ingredient], kit: Kit) -> Bool {
  opaque
  is_pot_packed = any pot: Text { kit.has_pot(pot) }
  stranded = potted.filter(it => not leads_to_a_pot(it, kit))
  match potfuls {
    :no_pot => not is_pot_packed
    :unknown(names) => is_pot_packed and not stranded.is_empty() and are_names_of(names, stranded)
    :apart(first, other) => stranded.is_empty()
      and potted.first()?.name == first
      and first_apart(potted, kit)?.name == other
    :nothing_in_pot | :counted(_) => false
  }
}

// No confirmed comparisons lead from its measure to that of the first ingredient.
pub spec fn first_apart(potted: [Ingredient], kit: Kit) -> Ingredient? {
  first = try potted.first()
  potted.first_where(it => not are_joined(it.vessel else "", first.vessel else "", kit.links))
}

// Its measure is a packed pot, or confirmed comparisons lead from that to one.
pub spec fn leads_to_a_pot(ingredient: Ingredient, kit: Kit) -> Bool {
  any pot: Text {
    kit.has_pot(pot) and are_joined(ingredient.vessel else "", pot, kit.links)
  }
}

// It's her pot whenever that can be used, and otherwise the best.
pub spec fn Cooking.is_wanted(self, potted: [Ingredient], chosen: Text?, use: PotUse) -> Bool {
  if chosen is some(pot) and can_count(@kit, pot, potted) {
    use.pot.id == pot
  } else {
    @is_best(potted, use)
  }
}

pub spec fn is_usable(pot: Str, recipe: RecipeDetails, kit: Kit) -> Bool {
  potted = potted_of(recipe.ingredients)
  not potted.is_empty() and can_count(kit, pot, potted)
}

// The harm that a choice could do. If she cooks as many potfuls as the card says in the pot that
// she chose, nothing is left outside it, and no potful is cooked in vain.
pub proof fn fits_her_pot(card: Card, recipe: RecipeDetails, meal: Cooking, pot: Text) {
  spec potted = potted_of(recipe.ingredients)

  require is_card_for(card, recipe, meal.kit, meal.riders, pot, meal.truth)
  require meal.serves == recipe.serves and is_usable(pot, recipe, meal.kit)

  claim card.potfuls is :counted(choice)
    and choice.used.pot.id == pot
    and meal.room(pot, count_of(choice.used) - 1)
      < meal.food(potted)
      <= meal.room(pot, count_of(choice.used))
}

pub spec fn can_count(kit: Kit, pot: Str, potted: [Ingredient]) -> Bool {
  opaque

  claim if result { kit.has_pot(pot) }

  kit.has_pot(pot) and every it in potted {
    it.amount is not none and it.vessel is some(vessel) and kit.can_measure(pot, vessel)
  }
}

// The potfuls hold the exact amounts, and one fewer wouldn't.
pub spec fn Cooking.is_just_enough(self, potted: [Ingredient], use: PotUse) -> Bool {
  opaque
  can_count(@kit, use.pot.id, potted)
    and @room(use.pot.id, count_of(use) - 1) < @food(potted) <= @room(use.pot.id, count_of(use))
}

// No packed pot takes fewer potfuls, and no smaller one takes as few.
pub spec fn Cooking.is_best(self, potted: [Ingredient], use: PotUse) -> Bool {
  opaque
  every pot: Text {
    if can_count(@kit, pot, potted) { @is_no_better(pot, potted, use.pot.id, count_of(use)) }
  }
}

pub spec fn Cooking.is_no_better(
  self,
  pot: Str,
  potted: [Ingredient],
  best: Str,
  count: Int,
) -> Bool {
  opaque
  @room(pot, count - 1) < @food(potted)
    and (@room(pot, count) < @food(potted) or @truth.holds(best) <= @truth.holds(pot))
}

pub spec fn count_of(use: PotUse) -> Int { value_of_digits(use.count, 10) }

pub spec fn Cooking.room(self, pot: Str, potfuls: Int) -> Int {
  potfuls * 2 * @truth.half(pot, @serves)
}

pub spec fn Cooking.food(self, potted: [Ingredient]) -> Int {
  potted.sum(it => if it.amount is some(amount) { @exact(amount, it.vessel else "") } else { 0 })
}

// ## One line

// The recipe's amount of this vessel, scaled to the riders. It's in the unit of `Truth.half`.
pub spec fn Cooking.exact(self, amount: Amount, vessel: Str) -> Int {
  2 * amount.parts * @riders * @truth.holds(vessel)
}

pub spec fn Cooking.need(self, amount: Amount, vessel: Text?) -> Need {
  Need {
    exact: @exact(amount, vessel else ""),
    usable: if vessel is some(source) {
      @kit.packed.filter(id => @kit.can_measure(id, source))
    } else {
      [""]
    },
    serves: @serves,
    truth: @truth,
  }
}

pub spec fn Cooking.is_line_for(self, ingredient: Ingredient, line: Line) -> Bool {
  line.name == ingredient.name and @is_right(ingredient, line.quantity)
}

pub spec fn Cooking.is_right(self, ingredient: Ingredient, quantity: Quantity) -> Bool {
  opaque
  amount = ingredient.amount else return quantity is :to_taste
  need = @need(amount, ingredient.vessel)
  if not need.usable.is_empty() { return need.is_met_by(quantity) }
  quantity is :unconverted(count)
    and id_of(count) == ingredient.vessel
    and says(:fraction, count.number, need.exact, need.whole(id_of(count)))
}

// An exact amount, and the ids of the vessels that it may be measured with. A thing that's counted
// has just the id "", for one piece.
pub spec data Need { exact: Int, usable: [Text], serves: Int, truth: Truth }

pub spec fn Need.half(self, vessel: Str) -> Int { @truth.half(vessel, @serves) }

pub spec fn Need.whole(self, vessel: Str) -> Int { 2 * @half(vessel) }

pub spec fn Need.is_met_by(self, quantity: Quantity) -> Bool {
  match quantity {
    :to_taste | :unconverted(_) => false
    :too_little(count) => @is_pinch(count)
    :measured(Measured { counts, difference }) => @is_in_halves(counts)
      and @is_close((@poured(counts) - @exact).abs())
      and @is_shown(difference, @poured(counts) - @exact)
  }
}

// It's under a quarter of the smallest vessel, and is given as its exact share of that one.
pub spec fn Need.is_pinch(self, count: Count) -> Bool {
  opaque
  least = id_of(count)
  @usable.has(least)
    and (every id in @usable { @whole(least) <= @whole(id) })
    and 4 * @exact < @whole(least)
    and says(:pinch, count.number, @exact, @whole(least))
}

// It's whole and half measures of one or two of the vessels, and never none.
pub spec fn Need.is_in_halves(self, counts: [Count]) -> Bool {
  1 <= counts.size <= 2 and every count in counts {
    halves = halves_in(count.number)
    @usable.has(id_of(count)) and halves >= 1 and count.number == spelled(halves)
  }
}

// What a cook measures out, if she does as the words say.
pub spec fn Need.poured(self, counts: [Count]) -> Int {
  counts.sum(count => halves_in(count.number) * @half(id_of(count)))
}

// The room that it takes in a pot. What's judged by eye is taken to be exact.
pub spec fn Need.taken_by(self, quantity: Quantity) -> Int {
  if quantity is :measured(measured) { @poured(measured.counts) } else { @exact }
}

// It's within 2% of the exact amount. Or else it's within a quarter of the smallest vessel, and no
// halves of one or two vessels are closer. An amount that was rounded twice wouldn't always be.
pub spec fn Need.is_close(self, miss: Int) -> Bool {
  opaque
  50 * miss <= @exact or every a in @usable {
    4 * miss <= @whole(a) and every b in @usable { @gets_no_closer(a, b, miss) }
  }
}

pub spec fn Need.gets_no_closer(self, a: Str, b: Str, miss: Int) -> Bool {
  every m: Nat, n: Nat {
    if m.value() > 0 {
      miss <= (m.value() * @half(a) + n.value() * @half(b) - @exact).abs()
    }
  }
}

// Any difference from the exact amount is shown, on the right side and at its true size.
pub spec fn Need.is_shown(self, difference: Difference?, excess: Int) -> Bool {
  opaque
  shown = difference else return excess == 0
  excess != 0
    and shown.is_short == (excess < 0)
    and shown.is_large == (10 * excess.abs() > @exact)
    and @usable.has(id_of(shown.by))
    and says(:fraction, shown.by.number, excess.abs(), @whole(id_of(shown.by)))
    and says(:percent, shown.percent, excess.abs(), @exact)
}

pub spec fn id_of(count: Count) -> Text { count.vessel?.id else "" }

pub spec type Style = fraction | pinch | percent

// These are the words that wording.stet gives for exactly top / bottom. The claims stop there, and
// how it words a fraction or a percentage is only tested.
pub spec fn says(style: Style, words: Str, top: Int, bottom: Int) -> Bool {
  opaque
  any a: Nat, b: Nat {
    b.value() > 0 and in_ratio(a.value(), top, b.value(), bottom) and is_worded(style, words, a, b)
  }
}

pub spec fn is_worded(style: Style, words: Str, top: Nat, bottom: Nat) -> Bool {
  match style {
    :fraction => words == wording.fraction(top, bottom)
    :pinch => words == wording.pinch(top, bottom)
    :percent => words == wording.percent(top, bottom)
  }
}
