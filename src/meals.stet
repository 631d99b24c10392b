// Which dishes a cook serves at each meal of her trip. Each change sends only its own dish,
// number or pot, so that changes from two devices don't undo each other.
import calls
import server/backend { Tx, User }
import ../share/meal { Meal, MealTime }
import ../share/recipe { Riders }
import ./access
import ./cards
import ./measure/rewriting
import ./state { State }
import ./trips

const max_servings = 150

export mutation serve(
  _user: User,
  edit db: State,
  edit tx: Tx,
  id: Text,
  time: MealTime,
  recipe: Text,
) {
  var trip = access.own_trip(db, access.writer(tx), id)
  trip.menu = trips.menu_with(db, trip.menu, recipe)
  if not trip.meals.any(meal => meal.time == time) {
    trip.meals.push(Meal { time })
    trip.meals.sort_by(meal => (meal.time.day, Int(meal.time.sitting)))
  }

  for edit meal in trip.meals {
    if meal.time == time and not meal.dishes.has(recipe) { meal.dishes.push(recipe) }
  }

  if trip.meals.sum(meal => meal.dishes.size) > max_servings {
    fail calls.invalid("A trip can have up to {max_servings} servings.")
  }

  trips.save(edit db, tx, id, trip)
}

// The dish stays on the menu.
export mutation take_out(
  _user: User,
  edit db: State,
  edit tx: Tx,
  id: Text,
  time: MealTime,
  recipe: Text,
) {
  var trip = access.own_trip(db, access.writer(tx), id)
  for edit meal in trip.meals {
    if meal.time == time { meal.dishes.retain(dish => dish != recipe) }
  }

  trips.save(edit db, tx, id, trip)
}

// With none, the meal follows the trip's riders again.
export mutation set_riders(
  _user: User,
  edit db: State,
  edit tx: Tx,
  time: MealTime,
  id: Text,
  riders: Riders?,
) {
  var trip = access.own_trip(db, access.writer(tx), id)
  at = trip.meals.find_where(meal => meal.time == time)
    else fail calls.invalid("{time.text()} has no dishes. Serve one first.")
  trip.meals[at].riders = riders
  trips.save(edit db, tx, id, trip)
}

// With none, the dish goes back to the suggested pot.
export mutation choose_pot(
  _user: User,
  edit db: State,
  edit tx: Tx,
  id: Text,
  time: MealTime,
  recipe: Text,
  pot: Text?,
) {
  var trip = access.own_trip(db, access.writer(tx), id)
  at = trip.meals.find_where(meal => meal.time == time and meal.dishes.has(recipe))
    else fail calls.invalid("That dish isn't served at {time.text()}.")
  if pot is some(chosen) {
    riders = trip.meals[at].riders else trip.riders
    card =
      rewriting.rewrite(access.recipe(db, recipe).details, cards.kit_for(db, trip), riders, pot)
    if not card.potfuls.pots().any(it => it.id == chosen) {
      fail calls.invalid(
        "Choose a pot that's packed, and can be compared with all that goes in it."
      )
    }

    trip.meals[at].pots[recipe] = chosen
  } else {
    trip.meals[at].pots.swap_remove(recipe)
  }

  trips.save(edit db, tx, id, trip)
}
