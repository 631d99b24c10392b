// The camp's bowls, ladles and pots.
import calls { Edit, Seen }
import unicode
import server/backend { Tx, User }
import ../share/vessel { Vessel, VesselDetails }
import ./access
import ./names { as_read }
import ./state { SavedVessel, State }

// Every form that picks a vessel lists them all.
const max_vessels = 300

// They're in alphabetical order.
export query list(_user: User, db: State) -> List<Vessel> {
  db.all_vessels().sorted_by(vessel => unicode.name_key(vessel.details.name))
}

export mutation add(_user: User, edit db: State, edit tx: Tx, details: VesselDetails) -> Text {
  insert(edit db, edit tx, details)
}

// The id is always new, since trips keep those of deleted vessels.
pub fn insert(edit db: State, edit tx: Tx, details: VesselDetails) -> Text {
  if db.vessels.size() >= max_vessels {
    fail calls.invalid("The camp already has {max_vessels} vessels, which is all that it can list.")
  }

  id = tx.new_id()
  check_name_is_free(db, id, details.name)
  db.vessels.insert(id, SavedVessel { details, added_by: tx.user_id })
  id
}

export mutation update(
  _user: User,
  edit db: State,
  edit tx: Tx,
  id: Text,
  change: Edit<VesselDetails>,
) -> VesselDetails {
  saved = access.vessel_to_change(db, access.writer(tx), id, :update)
  details = change.over(saved.details)
  check_name_is_free(db, id, details.name)
  db.vessels.put(id, SavedVessel { ..saved, details })
  details
}

export mutation delete(_user: User, edit db: State, edit tx: Tx, seen: Seen<Vessel>) {
  id = seen.value.id
  saved = access.vessel_to_change(db, access.writer(tx), id, :delete)
  seen.check_unchanged(Vessel { id, details: saved.details })
  db.vessels.remove(id)
}

// A recipe that's copied out has only the vessel's name to go by.
fn check_name_is_free(db: State, id: Str, name: Str) {
  wanted = as_read(name)
  for row in db.vessels.all() {
    if row.key() != id and as_read(row.value().details.name) == wanted {
      fail calls.invalid("Another vessel already has that name.", field: "name")
    }
  }
}
