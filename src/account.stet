// Signing in, and a user's own account.
import calls
import server/backend { Password, Session, User }
import ./roles { Role }
import ./rows
import ./state { database, State }

pub type UserName = rows.UserName
pub type Action = state.Action

pub fn name_of(db: State, user_id: Str) -> Text { db.names.get(user_id) else "" }

pub data Me { name: Text, role: Role, allowed: List<Action> }

export query me(user: User, db: State) -> Me {
  Me {
    name: name_of(db, user.id),
    role: roles.with_rank(user.role),
    allowed: state.allowed_actions(user),
  }
}

// Anyone with an account can read the station's defects, so a supervisor has to invite each of
// them. The page never calls this, and it's only here to say so to whoever does.
export mutation join(name: UserName, email: Text, password: Password, code: Text?) by anyone {
  safe to repeat

  // A call with a field that isn't listed would be refused for that instead.
  _ = (name, email, password, code)
  fail calls.forbidden("You need an invitation to join.")
}

export mutation sign_in(edit session: Session, email: Text, password: Password) by anyone {
  safe to repeat

  backend.sign_in(edit session, email, password, database)
}

export mutation change_password(
  edit session: Session,
  user: User,
  old_password: Password,
  new_password: Password,
) {
  backend.change_password(edit session, user, old_password, new_password, database, (_, _) => {})
}
