// Joining, signing in, and a user's own account.
import calls { Edit }
import server/backend { Password, Session, Tx, User }
import ../share/joining { anyone_may_join }
import ./account_mail
import ./names
import ./records
import ./roles { Role }
import ./state { database, State }

pub type UserName = records.UserName

pub fn name_of(db: State, user_id: Str) -> Text {
  db.names.get(user_id).map(name => names.shown(name)) else ""
}

fn own_name(db: State, user_id: Str) -> UserName {
  names.shown(db.names.get(user_id) else panic("every account is given a name"))
}

pub data Me { id: Text, name: UserName, role: Role }

export query me(user: User, db: State) -> Me {
  Me { id: user.id, name: own_name(db, user.id), role: roles.with_rank(user.role) }
}

// The first lead starts out as "Lead", and others are named by whoever invited them.
export mutation rename(edit db: State, edit tx: Tx, name: Edit<UserName>) -> UserName {
  db.names.put(tx.user_id, name.over(own_name(db, tx.user_id)))
  own_name(db, tx.user_id)
}

// The page calls this twice: the first call mails a code, and the second brings it. Without that, a
// stranger could take someone's address, and be given their records by a lead who goes by it. The
// function that's passed last runs in the transaction that adds the user. It can refuse them or
// save rows.
export mutation join(
  edit session: Session,
  name: UserName,
  email: Text,
  password: Password,
  code: Text?,
) by anyone {
  safe to repeat

  if not anyone_may_join { fail calls.forbidden("You need an invitation to join.") }
  account_mail.check_can_send()
  backend.sign_up_with_code(edit session, email, password, code, database, (draft, user) => {
    draft.state.names.insert(user.id, name)
  })
}

export mutation sign_in(edit session: Session, email: Text, password: Password) by anyone {
  safe to repeat

  backend.sign_in(edit session, email, password, database)
}

export mutation change_password(
  edit session: Session,
  user: User,
  old_password: Password,
  new_password: Password,
) {
  backend.change_password(edit session, user, old_password, new_password, database, (_, _) => {})
}
