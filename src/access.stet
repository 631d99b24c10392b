// Who may do what. Every cook may read every vessel, comparison and recipe, so most of this is
// about changing them. Mutations get their rows from here, and don't test the user themselves.
//
// Each `…_refusal` says why the cook may not do something, or none if they may. The queries ask
// these too, so the page offers only what the server would allow.
import calls
import server/backend { Tx, User }
import server/private_rows
import ./roles
import ./saved_trips { is_current, plans_the_same }
import ./state { SavedComparison, SavedRecipe, SavedTrip, SavedVessel, State }

// Whoever is asking. Only this module can make one, so an export can't ask as someone else.
pub check Cook { pub readonly id: Text, pub readonly is_head: Bool }

// A query knows its caller as a User, and a mutation by its Tx.
pub fn reader(user: User) -> Cook { Cook { id: user.id, is_head: roles.is_head_cook(user.role) } }

pub fn writer(tx: Tx) -> Cook {
  Cook { id: tx.user_id, is_head: roles.is_head_cook(tx.role) }
}

// ## Vessels

pub type VesselAction = update | delete

pub fn vessel(db: State, id: Str) -> SavedVessel {
  db.vessels.get(id) else fail calls.not_found("That vessel has been deleted.")
}

pub fn vessel_refusal(
  db: State,
  cook: Cook,
  id: Str,
  saved: SavedVessel,
  action: VesselAction,
) -> Str? {
  vessel_rules(action, cook.is_head, saved.added_by == cook.id, db.is_in_use(id))
}

// The first row that matches wins. Renaming a vessel changes how other people's recipes read, so
// once it's in use that's left to the head cook.
table vessel_rules(action: VesselAction, is_head: Bool, is_adder: Bool, is_in_use: Bool) -> Str? {
  _       | false | false | _    => "Only the cook who added a vessel, or the head cook, can change it."
  :delete | _     | _     | true => "A recipe or a comparison uses that vessel, so it can't be deleted."
  :update | false | _     | true => "That vessel is in use now, so only the head cook can change it."
  _       | _     | _     | _    => none
}

pub fn vessel_to_change(db: State, cook: Cook, id: Str, action: VesselAction) -> SavedVessel {
  saved = vessel(db, id)
  if vessel_refusal(db, cook, id, saved, action) is some(reason) { fail calls.forbidden(reason) }
  saved
}

// ## Comparisons

pub fn comparison_delete_refusal(cook: Cook, saved: SavedComparison) -> Str? {
  if saved.recorded_by != cook.id and not cook.is_head {
    return "Only the cook who recorded a comparison, or the head cook, can delete it."
  }

  if saved.status is :confirmed {
    return "That comparison is confirmed. The head cook has to set it aside first."
  }

  none
}

pub fn comparison_to_delete(db: State, cook: Cook, id: Str) -> SavedComparison {
  saved = comparison(db, id)
  if comparison_delete_refusal(cook, saved) is some(reason) { fail calls.forbidden(reason) }
  saved
}

pub fn comparison_to_decide(db: State, cook: Cook, id: Str) -> SavedComparison {
  if not cook.is_head {
    fail calls.forbidden("Only the head cook can decide on a comparison.")
  }

  comparison(db, id)
}

fn comparison(db: State, id: Str) -> SavedComparison {
  db.comparisons.get(id) else fail calls.not_found("That comparison has been deleted.")
}

// ## Recipes

pub fn recipe(db: State, id: Str) -> SavedRecipe {
  db.recipes.get(id) else fail calls.not_found("That recipe has been deleted.")
}

pub fn may_change_recipe(cook: Cook, saved: SavedRecipe) -> Bool {
  cook.is_head or saved.author_id == cook.id
}

pub fn recipe_to_change(db: State, cook: Cook, id: Str) -> SavedRecipe {
  saved = recipe(db, id)
  if not may_change_recipe(cook, saved) {
    fail calls.forbidden("Only a recipe's author or the head cook can change it.")
  }

  saved
}

// ## Trips

// This is the only way to look inside a trip.
pub fn own_trip(db: State, cook: Cook, id: Str) -> SavedTrip {
  claim if succeeds { db.trips.get((cook.id, id))?.owner == cook.id }
  claim if succeeds
      and db.trips.get((cook.id, id))?.read(private_rows.read_as(cook.id)) is some(saved) {
    result.riders == saved.riders and every vessel: Text {
      result.packed.has(vessel) == (saved.packed.has(vessel) and db.vessels.has(vessel))
    }
  }

  claim if succeeds { is_current(result, db) }

  // A trip that has nothing to leave out is read as it was saved.
  claim if db.trips.get((cook.id, id))?.read(private_rows.read_as(cook.id)) is some(saved)
      and is_current(saved, db) {
    succeeds and plans_the_same(result, saved)
  }

  missing = "You have no such trip. It may have been deleted."
  stored = db.trips.get((cook.id, id)) else fail calls.not_found(missing)
  trip = stored.read(private_rows.read_as(cook.id)) else fail calls.not_found(missing)
  saved_trips.without_deleted(db, trip)
}

// ## The sample camp

pub fn sample_refusal(db: State, cook: Cook) -> Str? {
  if not cook.is_head { return "Only the head cook can load the sample." }
  if db.vessels.size() > 0 or db.comparisons.size() > 0 or db.recipes.size() > 0 {
    return "The sample can only be loaded into an empty book."
  }

  none
}
