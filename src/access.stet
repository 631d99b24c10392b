// Who may do what. Queries and mutations get their rows from these functions, and don't test the
// user themselves.
import server/backend { User }
import ../share/vessel { Vessel }
import ./state { State }

// Every cook may see every vessel.
pub fn vessels(db: State, _user: User) -> List<Vessel> {
  db.vessels.all().map(row => Vessel { id: row.key(), details: row.value().details })
}
