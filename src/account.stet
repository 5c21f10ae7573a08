// Signing in, and a person's own name and password. This file keeps its name only because that's in
// its calls' addresses. Everywhere else in the code, an account is one in the books.
import calls
import server/backend { Password, Session, User }
import ./people { name_of }
import ./roles
import ./roles { Role }
import ./state { database, State, UserName }

pub data Profile { name: Text, role: Role, may_manage: Bool }

export query me(user: User, db: State) -> Profile {
  Profile {
    name: name_of(db, user.id),
    role: roles.with_rank(user.role),
    may_manage: roles.may_review(user.role),
  }
}

// People only come by invitation. This is here so that a call to join is told so.
// allow(unread): a call still names these, and gets another answer if they don't fit their types.
export mutation join(
  edit session: Session,
  name: UserName,
  email: Text,
  password: Password,
  code: Text?,
) by anyone {
  safe to repeat

  fail calls.forbidden("You need an invitation to join.")
}

export mutation sign_in(edit session: Session, email: Text, password: Password) by anyone {
  safe to repeat

  backend.sign_in(edit session, email, password, database)
}

export mutation change_password(
  edit session: Session,
  user: User,
  old_password: Password,
  new_password: Password,
) {
  backend.change_password(edit session, user, old_password, new_password, database, (_, _) => {})
}
