// What every change to the saved data has to satisfy, whichever mutation or job made it. `State`
// in state.stet names each of these, and refuses a change that breaks one.
import server/saved_state { Tx }
import ./roles { is_head_cook }
import ./state { State }

pub fn names_are_own(before: State, after: State, tx: Tx) -> Bool {
  is_head_cook(tx.role) or after.names.all_changes(before.names, (id, _, _) => id == tx.user_id)
}

// ## Invitations

pub fn senders_are_true(before: State, after: State, tx: Tx) -> Bool {
  after.senders.all_new_values(before.senders, sender => sender, sender => sender == tx.user_id)
}

// It looks at every row, since a change to the sender's account can break it.
pub fn senders_are_in_charge(after: State, tx: Tx) -> Bool {
  after.senders.all().values().all(id => {
    tx.members.get(id) is some(sender) and is_head_cook(sender.role) and not sender.disabled
  })
}

// ## Vessels

pub fn vessels_keep_adders(before: State, after: State, tx: Tx) -> Bool {
  after.vessels.all_changes(before.vessels, (_, old_row, new_row) => {
    new_row is none or new_row?.added_by == (old_row?.added_by else tx.user_id)
  })
}

pub fn vessels_are_changed_fairly(before: State, after: State, tx: Tx) -> Bool {
  is_head_cook(tx.role) or after.vessels.all_changes(before.vessels, (id, old_row, _) => {
    old_row is none or (old_row?.added_by == tx.user_id and not before.is_in_use(id))
  })
}

pub fn used_vessels_stay(before: State, after: State) -> Bool {
  after.vessels.all_changes(
    before.vessels,
    (id, _, new_row) => new_row is not none or not after.is_in_use(id),
  )
}

// ## Comparisons

pub fn figures_are_fixed(before: State, after: State, tx: Tx) -> Bool {
  after.comparisons.all_changes(before.comparisons, (_, old_row, new_row) => {
    saved = new_row else return true
    earlier = old_row else return saved.recorded_by == tx.user_id
    saved.figures == earlier.figures and saved.recorded_by == earlier.recorded_by
  })
}

pub fn head_cook_decides(before: State, after: State, tx: Tx) -> Bool {
  is_head_cook(tx.role)
    or after.comparisons.all_changes(before.comparisons, (_, old_row, new_row) => {
      new_row is none or (old_row is none and new_row?.status == :waiting)
    })
}

pub fn comparisons_are_deleted_fairly(before: State, after: State, tx: Tx) -> Bool {
  after.comparisons.all_changes(before.comparisons, (_, old_row, new_row) => {
    (some(deleted), none) = (old_row, new_row) else return true
    deleted.status != :confirmed and (deleted.recorded_by == tx.user_id or is_head_cook(tx.role))
  })
}

// Taking a comparison away can't make the rest disagree, so this looks only when one is confirmed.
pub fn confirmed_agree(before: State, after: State) -> Bool {
  after.comparisons.all_new_values(
    before.comparisons,
    row => (row.status, row.figures),
    it => it.0 != :confirmed,
  ) or after.links_agree()
}

pub fn compared_vessels_exist(before: State, after: State) -> Bool {
  after.comparisons.all_new_values(
    before.comparisons,
    row => row.figures,
    figures => {
      after.vessels.has(figures.poured) and after.vessels.has(figures.filled)
    },
  )
}

// ## Recipes

pub fn recipes_are_changed_fairly(before: State, after: State, tx: Tx) -> Bool {
  is_head_cook(tx.role)
    or after.recipes.all_old_rows(before.recipes, row => row.author_id == tx.user_id)
}

pub fn recipes_keep_authors(before: State, after: State, tx: Tx) -> Bool {
  after.recipes.all_changes(before.recipes, (_, old_row, new_row) => {
    new_row is none or new_row?.author_id == (old_row?.author_id else tx.user_id)
  })
}

pub fn recipe_vessels_exist(before: State, after: State) -> Bool {
  after.recipes.all_new_values(
    before.recipes,
    row => row.details,
    details => {
      details.ingredients.all(it => if it.vessel is some(id) {
        after.vessels.has(id)
      } else {
        true
      })
    },
  )
}

// ## Trips

pub fn trips_are_own(before: State, after: State, tx: Tx) -> Bool {
  after.trips.all_changes(before.trips, (key, _, new_row) => {
    key.0 == tx.user_id and (new_row is none or new_row?.owner == tx.user_id)
  })
}

// Viewing a recipe is a query, which can't change anything at all.
pub fn trips_leave_recipes_alone(before: State, after: State) -> Bool {
  after.trips.all_changes(before.trips, (_, _, _) => false)
    or after.recipes.all_changes(before.recipes, (_, _, _) => false)
}
