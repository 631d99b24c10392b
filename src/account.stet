// Signing in, and a user's own account. People get one by an invitation, in people.stet.
import calls { Edit }
import server/backend { Password, Session, Tx, User }
import ./roles
import ./state { database, State }

pub type UserName = state.UserName

pub fn name_of(db: State, user_id: Str) -> Text { db.names.get(user_id) else "" }

export query my_name(user: User, db: State) -> UserName { own_name(db, user.id) }

export mutation rename(
  _user: User,
  edit db: State,
  edit tx: Tx,
  change: Edit<UserName>,
) -> UserName {
  name = change.over(own_name(db, tx.user_id))
  db.names.put(tx.user_id, name)
  name
}

fn own_name(db: State, user_id: Str) -> UserName {
  db.names.get(user_id) else panic("every account has a name")
}

export query is_head_cook(user: User) -> Bool { roles.is_head_cook(user.role) }

// The page doesn't offer this, but one that was opened while anyone could join still does.
export mutation join(name: UserName, email: Text, password: Password, code: Text?) by anyone {
  claim fails

  _ = (name, email, password, code)
  fail calls.forbidden("You need an invitation to join.")
}

export mutation sign_in(edit session: Session, email: Text, password: Password) by anyone {
  safe to repeat

  backend.sign_in(edit session, email, password, database)
}

export mutation change_password(
  edit session: Session,
  user: User,
  old_password: Password,
  new_password: Password,
) {
  backend.change_password(edit session, user, old_password, new_password, database, (_, _) => {})
}
