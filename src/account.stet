// Signing in, and a user's own account. People only get one by an invitation, in people.stet.
import calls
import server/backend { Password, Session, User }
import ./roles { Role }
import ./state { database, State }

pub type UserName = state.UserName

pub fn name_of(db: State, user_id: Str) -> Text { db.names.get(user_id) else "" }

pub data Me { name: Text, role: Role, may_manage_people: Bool }

export query me(user: User, db: State) -> Me {
  role = roles.with_rank(user.role)
  Me { name: name_of(db, user.id), role, may_manage_people: role is :supervisor }
}

// The page never calls this. It's here so that anyone who asks to join is told why they can't.
// allow(unread): a request has these fields, and is refused whatever they say.
export mutation join(
  edit session: Session,
  name: UserName,
  email: Text,
  password: Password,
  code: Text?,
) by anyone {
  safe to repeat

  // A reading can lead to a hole in the road, so nobody gets an account without an invitation.
  claim fails

  fail calls.forbidden("You need an invitation to join.")
}

export mutation sign_in(edit session: Session, email: Text, password: Password) by anyone {
  safe to repeat

  backend.sign_in(edit session, email, password, database)
}

export mutation change_password(
  edit session: Session,
  user: User,
  old_password: Password,
  new_password: Password,
) {
  backend.change_password(edit session, user, old_password, new_password, database, (_, _) => {})
}
