// Recipes as they're rewritten for a trip. These are all queries, so a card is worked out afresh
// each time and is never saved.
import text_search
import server/backend { User }
import ../share/card { Card }
import ../share/meal { Meal, MealTime }
import ../share/recipe { Riders }
import ../share/vessel { Vessel }
import ./access
import ./measure/kit { Kit }
import ./measure/load_promise { card_of }
import ./measure/loading { Serving }
import ./measure/promise { is_card_for }
import ./measure/rewriting
import ./measure/sizes { Link }
import ./measure/truth { Truth }
import ./recipes
import ./state { SavedTrip, State }

const page_size = 10

// `id` is the recipe's.
pub data RecipeCard { key id: Text, card: Card }

pub data CardPage { cards: List<RecipeCard>, number: Size, page_count: Size }

// `chosen` is the cook's choice of pot for this serving, even if the card couldn't use it.
pub data ServedCard { key id: Text, card: Card, chosen: Vessel? }

// `riders` is the meal's own number, if it has one.
pub data MealCards { key time: MealTime, riders: Riders?, dishes: List<ServedCard> }

// A page that's past either end gives the nearest one.
export query book(user: User, db: State, trip_id: Text, search: Text, page: Int) -> CardPage {
  claim if succeeds {
    every it in result.cards { is_right(it.card, db, user, trip_id, it.id) }
  }

  trip = access.own_trip(db, access.reader(user), trip_id)
  wanted = text_search.fold(search.trim())  // It's folded just once, since it can be very long.
  found = recipes.by_title(db).filter(row => text_search.fold(row.1.details.title).contains(wanted))
  page_count = max(1, found.size.ceil_div(page_size))
  number = page.clamp(1, page_count)
  rows = found[(number - 1) * page_size..min(number * page_size, found.size)]
  CardPage { cards: recipe_cards(db, trip, rows.map(row => row.0)), number, page_count }
}

// They're in the order that they were put on the menu.
export query menu(user: User, db: State, trip_id: Text) -> List<RecipeCard> {
  claim if succeeds {
    every it in result { is_right(it.card, db, user, trip_id, it.id) }
  }

  trip = access.own_trip(db, access.reader(user), trip_id)
  recipe_cards(db, trip, trip.menu)
}

fn recipe_cards(db: State, trip: SavedTrip, ids: [Text]) -> List<RecipeCard> {
  claim if succeeds {
    result.size == ids.size and every at, it in result {
      it.id == ids[at] and is_card(it.card, db, kit_for(db, trip), it.id, trip.riders, none)
    }
  }

  kit = kit_for(db, trip)
  ids.map(id => RecipeCard { id, card: card_for(db, kit, id, trip.riders, none) })
}

export query days(user: User, db: State, trip_id: Text) -> List<MealCards> {
  claim if succeeds { are_days(result, db, user, trip_id) }

  trip = access.own_trip(db, access.reader(user), trip_id)
  kit = kit_for(db, trip)
  trip.meals.map(meal => meal_cards(db, kit, meal, meal.riders else trip.riders))
}

fn meal_cards(db: State, kit: Kit, meal: Meal, riders: Riders) -> MealCards {
  claim if succeeds { is_meal(result, db, kit, meal, riders) }

  dishes = meal.dishes.map(id => {
    pot = meal.pots.get(id)
    ServedCard {
      id,
      card: card_for(db, kit, id, riders, pot),
      chosen: pot.map(it => db.vessel(it)),
    }
  })

  MealCards { time: meal.time, riders: meal.riders, dishes }
}

export query one(user: User, db: State, trip_id: Text, recipe: Text) -> Card {
  claim succeeds
    == (db.trips.row((user.id, trip_id))?.owner == user.id and db.recipes.row(recipe) is not none)
  claim if succeeds { is_right(result, db, user, trip_id, recipe) }

  trip = access.own_trip(db, access.reader(user), trip_id)
  card_for(db, kit_for(db, trip), recipe, trip.riders, none)
}

// Every card is made by this. `pot` is the cook's own choice, which only Days has.
fn card_for(db: State, kit: Kit, recipe: Text, riders: Riders, pot: Text?) -> Card {
  claim succeeds == db.recipes.has(recipe)
  claim if succeeds { is_card(result, db, kit, recipe, riders, pot) }

  rewriting.rewrite(access.recipe(db, recipe).details, kit, riders, pot)
}

pub fn kit_for(db: State, trip: SavedTrip) -> Kit {
  claim is_kit_for(result, db, trip)

  Kit(db.all_vessels(), trip.packed, db.confirmed_links())
}

// ## What the claims mean

// Cards and the load know what's packed only by the kit, so the order of the ticks can't show.
pub proof fn ticks_leave_no_trace(db: State, trip: SavedTrip, reticked: SavedTrip) {
  require is_permutation(trip.packed, reticked.packed)
  claim identical(kit_for(db, trip), kit_for(db, reticked))
}

// It's this saved recipe's card, the very one that the load is claimed for. It's right for any
// sizes that the kit's comparisons allow, and State's invariants say that there always are some.
spec fn is_card(card: Card, db: State, kit: Kit, id: Text, riders: Riders, pot: Text?) -> Bool {
  recipe = db.recipes.row(id)?.details else return false
  identical(card, card_of(Serving { recipe, riders, pot }, kit)) and every truth: Truth {
    if truth.bears_out_all(kit.links) { is_card_for(card, recipe, kit, riders, pot, truth) }
  }
}

// The card is for the riders and the vessels of the user's own trip, and has the suggested pot.
spec fn is_right(card: Card, db: State, user: User, trip_id: Text, recipe: Text) -> Bool {
  trip = access.own_trip(db, access.reader(user), trip_id) catch _ { return false }
  kit = kit_for(db, trip)
  is_kit_for(kit, db, trip) and is_card(card, db, kit, recipe, trip.riders, none)
}

// Each of the trip's meals has its cards, for its own riders and the cook's own pots.
spec fn are_days(shown: [MealCards], db: State, user: User, trip_id: Text) -> Bool {
  trip = access.own_trip(db, access.reader(user), trip_id) catch _ { return false }
  kit = kit_for(db, trip)
  is_kit_for(kit, db, trip) and shown.size == trip.meals.size and every at, meal in trip.meals {
    is_meal(shown[at], db, kit, meal, meal.riders else trip.riders)
  }
}

spec fn is_meal(shown: MealCards, db: State, kit: Kit, meal: Meal, riders: Riders) -> Bool {
  shown.time == meal.time
    and shown.dishes.size == meal.dishes.size
    and every at, it in shown.dishes {
      pot = meal.pots.get(it.id)
      it.id == meal.dishes[at]
        and it.chosen?.id == pot
        and is_card(it.card, db, kit, it.id, riders, pot)
    }
}

// It has what's packed, and just the confirmed comparisons, so it allows the sizes that they do.
spec fn is_kit_for(kit: Kit, db: State, trip: SavedTrip) -> Bool {
  is_permutation(kit.packed, trip.packed)
    and (every id: Text { kit.camp.get(id)?.details == db.vessels.row(id)?.details })
    and (every truth: Truth { truth.bears_out_all(kit.links) == db.could_be(truth) })
    and every link: Link {
      kit.links.has(link)
        == (db.comparisons.row(link.id) is some(saved)
          and saved.status is :confirmed
          and saved.figures == link.figures)
    }
}
