// Recipes as they're rewritten for a trip. These are all queries, so a card is worked out afresh
// each time and is never saved.
import text_search
import server/backend { User }
import ../share/card { Card }
import ../share/meal { Meal, MealTime }
import ../share/recipe { Riders }
import ../share/vessel { Vessel }
import ./access
import ./measure/kit { Kit }
import ./measure/load_promise { card_of }
import ./measure/loading { Serving }
import ./measure/promise { is_card_for }
import ./measure/rewriting
import ./measure/sizes { Link }
import ./measure/truth { Truth }
import ./recipes
import ./state { SavedRecipe, SavedTrip, State }

const page_size = 10

// `id` is the recipe's.
pub data RecipeCard { key id: Text, card: Card }

pub data CardPage { cards: List<RecipeCard>, number: Size, page_count: Size }

// `chosen` is the cook's choice of pot for this serving, even if the card couldn't use it.
pub data ServedCard { key id: Text, card: Card, chosen: Vessel? }

// `riders` is the meal's own number, if it has one.
pub data MealCards { key time: MealTime, riders: Riders?, dishes: List<ServedCard> }

// A page that's past either end gives the nearest one.
export query book(user: User, db: State, trip_id: Text, search: Text, page: Int) -> CardPage {
  claim if succeeds {
    every it in result.cards { is_right(it.card, db, user, trip_id, it.id) }
  }

  trip = access.own_trip(db, access.reader(user), trip_id)
  wanted = text_search.fold(search.trim())  // It's folded just once, since it can be very long.
  found = recipes.by_title(db).filter(row => text_search.fold(row.1.details.title).contains(wanted))
  page_count = max(1, found.size.ceil_div(page_size))
  number = page.clamp(1, page_count)
  rows = found[(number - 1) * page_size..min(number * page_size, found.size)]
  CardPage { cards: rewrite(kit_for(db, trip), trip.riders, rows), number, page_count }
}

// They're in the order that they were put on the menu.
export query menu(user: User, db: State, trip_id: Text) -> List<RecipeCard> {
  claim if succeeds {
    every it in result { is_right(it.card, db, user, trip_id, it.id) }
  }

  trip = access.own_trip(db, access.reader(user), trip_id)
  rewrite(kit_for(db, trip), trip.riders, trip.menu.map(id => (id, access.recipe(db, id))))
}

export query days(user: User, db: State, trip_id: Text) -> List<MealCards> {
  claim if succeeds { are_days(result, db, user, trip_id) }

  trip = access.own_trip(db, access.reader(user), trip_id)
  packed = kit_for(db, trip)
  trip.meals.map(meal => meal_cards(db, packed, meal, meal.riders else trip.riders))
}

fn meal_cards(db: State, packed: Kit, meal: Meal, riders: Riders) -> MealCards {
  claim if succeeds { is_meal(result, db, packed, meal, riders) }

  dishes = meal.dishes.map(id => {
    pot = meal.pots.get(id)
    card = rewriting.rewrite(access.recipe(db, id).details, packed, riders, pot)
    ServedCard { id, card, chosen: pot.map(it => db.vessel(it)) }
  })

  MealCards { time: meal.time, riders: meal.riders, dishes }
}

export query one(user: User, db: State, trip_id: Text, recipe: Text) -> Card {
  claim succeeds
    == (db.trips.row((user.id, trip_id))?.owner == user.id and db.recipes.row(recipe) is not none)
  claim if succeeds { is_right(result, db, user, trip_id, recipe) }

  trip = access.own_trip(db, access.reader(user), trip_id)
  rewrite(kit_for(db, trip), trip.riders, [(recipe, access.recipe(db, recipe))])[0].card
}

pub fn kit_for(db: State, trip: SavedTrip) -> Kit {
  claim is_kit_for(result, db, trip)

  Kit(db.all_vessels(), trip.packed, db.confirmed_links())
}

fn rewrite(packed: Kit, riders: Riders, rows: [(Text, SavedRecipe)]) -> List<RecipeCard> {
  claim result.size == rows.size
  claim every at, it in result {
    identical(it.card, card_of(Serving { recipe: rows[at].1.details, riders, pot: none }, packed))
  }

  claim every at, it in result {
    it.id == rows[at].0 and every truth: Truth {
      if truth.bears_out_all(packed.links) {
        is_card_for(it.card, rows[at].1.details, packed, riders, none, truth)
      }
    }
  }

  rows.map(((id, saved)) => RecipeCard {
    id,
    card: rewriting.rewrite(saved.details, packed, riders, none),
  })
}

// ## What the claims mean

// Cards and the load know what's packed only by the kit, so the order of the ticks can't show.
pub proof fn ticks_leave_no_trace(db: State, trip: SavedTrip, reticked: SavedTrip) {
  require is_permutation(trip.packed, reticked.packed)
  claim identical(kit_for(db, trip), kit_for(db, reticked))
}

// The card is for this saved recipe, and for the riders and the vessels of the user's own trip. It
// has the suggested pot.
spec fn is_right(card: Card, db: State, user: User, trip_id: Text, recipe: Text) -> Bool {
  saved = db.recipes.row(recipe) else return false
  trip = access.own_trip(db, access.reader(user), trip_id) catch _ { return false }
  is_rewriting(card, saved, db, trip)
}

// Each of the trip's meals has its cards, which are the very ones that the load is claimed for.
spec fn are_days(shown: [MealCards], db: State, user: User, trip_id: Text) -> Bool {
  trip = access.own_trip(db, access.reader(user), trip_id) catch _ { return false }
  kit = kit_for(db, trip)
  is_kit_for(kit, db, trip) and shown.size == trip.meals.size and every at, meal in trip.meals {
    is_meal(shown[at], db, kit, meal, meal.riders else trip.riders)
  }
}

spec fn is_meal(shown: MealCards, db: State, kit: Kit, meal: Meal, riders: Riders) -> Bool {
  shown.time == meal.time
    and shown.dishes.size == meal.dishes.size
    and every at, it in shown.dishes {
      it.id == meal.dishes[at]
        and it.chosen?.id == meal.pots.get(it.id)
        and db.recipes.row(it.id)?.details is some(recipe)
        and identical(it.card, card_of(Serving { recipe, riders, pot: meal.pots.get(it.id) }, kit))
        and every truth: Truth {
          if truth.bears_out_all(kit.links) {
            is_card_for(it.card, recipe, kit, riders, meal.pots.get(it.id), truth)
          }
        }
    }
}

// It's right for any sizes that the confirmed comparisons allow. State's invariants say that there
// always are some.
spec fn is_rewriting(card: Card, saved: SavedRecipe, db: State, trip: SavedTrip) -> Bool {
  any kit: Kit {
    is_kit_for(kit, db, trip) and every truth: Truth {
      if db.could_be(truth) {
        is_card_for(card, saved.details, kit, trip.riders, none, truth)
      }
    }
  }
}

spec fn is_kit_for(kit: Kit, db: State, trip: SavedTrip) -> Bool {
  is_permutation(kit.packed, trip.packed)
    and (every id: Text { kit.camp.get(id)?.details == db.vessels.row(id)?.details })
    and every link: Link {
      kit.links.has(link)
        == (db.comparisons.row(link.id) is some(saved)
          and saved.status is :confirmed
          and saved.figures == link.figures)
    }
}
