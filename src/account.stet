// Signing in, and a user's own account.
import calls { Edit }
import server/backend { Password, Session, Tx, User }
import ./names
import ./records
import ./roles { Role }
import ./state { database, State }

pub type UserName = records.UserName

pub fn name_of(db: State, user_id: Str) -> Text {
  db.names.get(user_id).map(name => names.shown(name)) else ""
}

fn own_name(db: State, user_id: Str) -> UserName {
  names.shown(db.names.get(user_id) else panic("every account is given a name"))
}

pub data Me { id: Text, name: UserName, role: Role }

export query me(user: User, db: State) -> Me {
  Me { id: user.id, name: own_name(db, user.id), role: roles.with_rank(user.role) }
}

// The first lead starts out as "Lead", and others are named by whoever invited them.
export mutation rename(edit db: State, edit tx: Tx, name: Edit<UserName>) -> UserName {
  db.names.put(tx.user_id, name.over(own_name(db, tx.user_id)))
  own_name(db, tx.user_id)
}

// People only join by invitation, so this refuses everyone. The page never calls it.
// allow(unread): a caller who sends these is told why not, and not that the call is out of date.
export mutation join(
  edit session: Session,
  name: UserName,
  email: Text,
  password: Password,
  code: Text?,
) by anyone {
  safe to repeat

  fail calls.forbidden("You need an invitation to join.")
}

export mutation sign_in(edit session: Session, email: Text, password: Password) by anyone {
  safe to repeat

  backend.sign_in(edit session, email, password, database)
}

export mutation change_password(
  edit session: Session,
  user: User,
  old_password: Password,
  new_password: Password,
) {
  backend.change_password(edit session, user, old_password, new_password, database, (_, _) => {})
}
