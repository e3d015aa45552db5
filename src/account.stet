// Signing in, and a user's own account.
import calls { Edit }
import server/backend { Password, Session, User }
import ./lookalikes
import ./records
import ./roles
import ./roles { Role }
import ./state { database, State }

pub type UserName = records.UserName

pub fn name_of(db: State, user_id: Str) -> Text { db.names.get(user_id) else "" }

fn own_name(db: State, user: User) -> UserName {
  db.names.get(user.id) else panic("every account is given a name")
}

// Everyone's name is shown beside what they record, so it's theirs even after they've left.
pub fn is_name_free(db: State, user_id: Str, name: Str) -> Bool {
  wanted = lookalikes.key_of(name)
  db.names.all().to_list().all(((id, held)) => id == user_id or lookalikes.key_of(held) != wanted)
}

pub fn set_name(edit db: State, user_id: Str, name: UserName) {
  is_new = db.names.get(user_id) != name
  if is_new and lookalikes.flaw_in_persons_name(name) is some(flaw) {
    fail calls.invalid(flaw.message, field: "name")
  }

  if not is_name_free(db, user_id, name) {
    fail calls.invalid("Someone else has that name. Add a surname or an initial.", field: "name")
  }

  db.names.put(user_id, name)
}

pub data Me { name: UserName, role: Role }

export query me(user: User, db: State) -> Me {
  Me { name: own_name(db, user), role: roles.with_rank(user.role) }
}

export mutation rename(user: User, edit db: State, name: Edit<UserName>) -> UserName {
  new_name = name.over(own_name(db, user))
  set_name(edit db, user.id, new_name)
  new_name
}

export mutation sign_in(edit session: Session, email: Text, password: Password) by anyone {
  safe to repeat

  backend.sign_in(edit session, email, password, database)
}

export mutation change_password(
  edit session: Session,
  user: User,
  old_password: Password,
  new_password: Password,
) {
  backend.change_password(edit session, user, old_password, new_password, database, (_, _) => {})
}
