// What a card says of its potfuls: how many they are, or else why that's unknown.
import ../../share/card { PotChoice, Potfuls, PotUse }
import ../../share/recipe { Ingredient }
import ./exact { is_less, times }
import ./fitting { Fit, are_all_fits, goes_in_pot, is_fit }
import ./kit { Kit }
import ./lines { cooking }
import ./promise { count_of, potted_of }
import ./ratios
import ./scale { Scale }
import ./truth { Truth, are_joined }
import ./wording

part proofs/potfuls

// A pot that's fuller than this has little room to boil.
const roomy_percent = 90

pub fn describe(fits: [Fit], ingredients: [Ingredient], kit: Kit) -> Potfuls {
  proved require fits.is_empty() or not potted_of(ingredients).is_empty()
  claim describes(result, fits, potted_of(ingredients), kit)
  claim if result is :counted(choice) { notes_room(choice, fits[0], ingredients) }

  first = fits.first() else {
    potted = ingredients.filter(goes_in_pot)
    return if potted.is_empty() { :nothing_in_pot } else { why_unknown(potted, kit) }
  }

  uses = fits.map(it => PotUse {
    pot: it.pot,
    count: it.count.decimal(),
    fullness: wording.percent(it.food, it.room),
  })

  :counted(PotChoice {
    used: uses[0],
    left_out: ingredients.filter(is_counted).map(it => Text(it.name)),
    has_little_room: is_less(times(first.room, roomy_percent), times(first.food, 100)),
    others: uses[1..],
  })
}

fn is_counted(ingredient: Ingredient) -> Bool {
  ingredient.amount is not none and ingredient.vessel is none
}

// ## Why they're unknown

// For when no one pot can be compared with all that goes in.
fn why_unknown(potted: [Ingredient], kit: Kit) -> Potfuls {
  claim promise.is_true_reason(result, potted, kit)

  if kit.pots().is_empty() { return :no_pot }
  stranded = potted.filter(it => pot_for(it, kit) is none)
  if not stranded.is_empty() { return :unknown(stranded.map(it => Text(it.name))) }
  :apart(potted[0].name, first_apart(potted, kit) else panic("else its pot would do for all"))
}

// Names the first ingredient that can't be compared with `potted[0]`, going by that one's pot.
fn first_apart(potted: [Ingredient], kit: Kit) -> Text? {
  claim if result is some(name) { promise.first_apart(potted, kit)?.name == name }

  pot = try pot_for(try potted.first(), kit)
  prove every it in potted {
    (kit.size_beside(it.vessel else "", pot) is not none)
      == are_joined(it.vessel else "", potted[0].vessel else "", kit.links)
  }

  Text(try potted.first_where(it => kit.size_beside(it.vessel else "", pot) is none)?.name)
}

// The id of a packed pot that the ingredient can be compared with.
fn pot_for(ingredient: Ingredient, kit: Kit) -> Text? {
  claim (result is not none) == promise.leads_to_a_pot(ingredient, kit)
  claim if result is some(pot) { kit.can_measure(pot, ingredient.vessel else "") }

  kit.pots().first_where(pot => kit.size_beside(ingredient.vessel else "", pot.id) is not none)?.id
}
