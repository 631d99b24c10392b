// Which dishes a cook serves at each meal of her trip. Each change sends only its own dish,
// number or pot, so that changes from two devices don't undo each other.
import calls
import server/backend { Tx, User }
import ../share/meal { Meal, MealTime }
import ../share/recipe { Riders }
import ./access
import ./cards
import ./measure/fitting
import ./measure/promise { is_usable }
import ./saved_trips { NewPot, is_current, own, plans_the_same_but, save }
import ./state { SavedTrip, State }
import ./trips

const max_servings = 150

export mutation serve(
  _user: User,
  edit db: State,
  edit tx: Tx,
  id: Text,
  time: MealTime,
  recipe: Text,
) {
  var trip = access.own_trip(db, access.writer(tx), id)
  trip.menu = trips.menu_with(db, trip.menu, recipe)
  if not trip.meals.any(meal => meal.time == time) {
    trip.meals.push(Meal { time })
    trip.meals.sort_by(meal => (meal.time.day, Int(meal.time.sitting)))
  }

  for edit meal in trip.meals {
    if meal.time == time and not meal.dishes.has(recipe) { meal.dishes.push(recipe) }
  }

  if trip.meals.sum(meal => meal.dishes.size) > max_servings {
    fail calls.invalid("A trip can have up to {max_servings} servings.")
  }

  save(edit db, tx, id, trip)
}

// The dish stays on the menu.
export mutation take_out(
  _user: User,
  edit db: State,
  edit tx: Tx,
  id: Text,
  time: MealTime,
  recipe: Text,
) {
  var trip = access.own_trip(db, access.writer(tx), id)
  for edit meal in trip.meals {
    if meal.time == time { meal.dishes.retain(dish => dish != recipe) }
  }

  save(edit db, tx, id, trip)
}

// With none, the meal follows the trip's riders again.
export mutation set_riders(
  _user: User,
  edit db: State,
  edit tx: Tx,
  time: MealTime,
  id: Text,
  riders: Riders?,
) {
  var trip = access.own_trip(db, access.writer(tx), id)
  at = trip.meals.find_where(meal => meal.time == time)
    else fail calls.invalid("{time.text()} has no dishes. Serve one first.")
  trip.meals[at].riders = riders
  save(edit db, tx, id, trip)
}

// With none, the dish goes back to the suggested pot.
export mutation choose_pot(
  _user: User,
  edit db: State,
  edit tx: Tx,
  id: Text,
  time: MealTime,
  recipe: Text,
  pot: Text?,
) {
  claim succeeds == may_choose(old db, tx, id, time, recipe, pot)

  // Days claims that a card depends only on its recipe, its riders, its pot and the kit.
  claim identical(db.recipes, old db.recipes)
    and identical(db.vessels, old db.vessels)
    and identical(db.comparisons, old db.comparisons)
  claim if succeeds {
    every key: (Text, Text) {
      key == (tx.user_id, id) or identical(db.trips.row(key), (old db).trips.row(key))
    }
  }

  claim if succeeds {
    own(old db, tx, id) is some(was)
      and own(db, tx, id) is some(now)
      and plans_the_same_but(NewPot { time, dish: recipe, pot }, now, was)
  }

  trip = access.own_trip(db, access.writer(tx), id)
  if not trip.meals.any(meal => meal.time == time and meal.dishes.has(recipe)) {
    fail calls.invalid("That dish isn't served at {time.text()}.")
  }

  if pot is some(chosen)
      and not fitting.can_use(chosen, access.recipe(db, recipe).details, cards.kit_for(db, trip)) {
    fail calls.invalid("Choose a pot that's packed, and can be compared with all that goes in it.")
  }

  changed = with_pot(trip, time, recipe, pot)
  prove is_current(changed, db)
  save(edit db, tx, id, changed)
}

fn with_pot(take trip: SavedTrip, time: MealTime, recipe: Text, pot: Text?) -> SavedTrip {
  claim plans_the_same_but(NewPot { time, dish: recipe, pot }, result, old trip)

  for edit meal in trip.meals {
    if meal.time != time { continue }
    if pot is some(chosen) { meal.pots[recipe] = chosen } else { meal.pots.swap_remove(recipe) }
  }

  trip
}

// ## What the claims mean

spec fn may_choose(db: State, tx: Tx, id: Text, time: MealTime, recipe: Text, pot: Text?) -> Bool {
  (some(trip), some(saved)) = (own(db, tx, id), db.recipes.row(recipe)) else return false
  (any meal in trip.meals { meal.time == time and meal.dishes.has(recipe) })
    and if pot is some(chosen) { is_usable(chosen, saved.details, cards.kit_for(db, trip)) }
}
