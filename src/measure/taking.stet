// Works out how much of each ingredient one serving takes from the load.
import big { Nat }
import ../../share/card { Card }
import ../../share/recipe { Ingredient }
import ./batches { Batches }
import ./exact { larger }
import ./kit { Kit }
import ./lines { Rewritten, cooking }
import ./load_promise { card_of, most_taken }
import ./loading { Serving }
import ./promise { Cooking, count_of }
import ./ratios { in_ratio }
import ./rewriting
import ./scale { Scale }
import ./truth { Truth }

part proofs/taking

// Each is the whole meal's measure or all the potfuls' measures, whichever is more.
pub fn volumes(serving: Serving, kit: Kit) -> List<Nat> {
  claim result.size == serving.recipe.ingredients.size
  claim every at, volume in result { is_taken_by(serving, volume, at, kit) }

  // Only the batches are read, but the claim is about the card, so that has to be made too.
  worked = rewriting.work_out(serving.recipe, kit, serving.riders, serving.pot)
  prove identical(worked.card, card_of(serving, kit))
  taken = List.filled_by(serving.recipe.ingredients.size, at => most_of(worked.batches, at))
  prove every at, volume in taken { is_taken_by(serving, volume, at, kit) } by {
    most_is_taken(serving, volume, at, worked.batches, kit)
  }

  taken
}

fn most_of(batches: Batches, at: Int) -> Nat {
  whole = batches.whole_meal.lines[at].volume
  if batches.potful is some(potful) { larger(whole, potful.lines[at].volume) } else { whole }
}
