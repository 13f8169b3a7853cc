// Signing in, and a user's own account. Nobody joins by themselves: see people.stet.
import calls { Edit }
import server/backend { Password, Session, Staff, User }
import ./records
import ./roles
import ./state { database, State }

pub type UserName = records.UserName

pub fn name_of(db: State, user_id: Str) -> UserName { db.names.get(user_id) else "Someone" }

pub data Me { name: UserName, is_beekeeper: Bool }

export query me(user: User, db: State) -> Me {
  Me { name: name_of(db, user.id), is_beekeeper: roles.is_beekeeper(user.role) }
}

// The crew keep the names that they were invited by, so that none can pass for another.
export mutation rename(staff: Staff, edit db: State, change: Edit<UserName>) -> UserName {
  name = change.over(name_of(db, staff.id))
  db.names.put(staff.id, name)
  name
}

export mutation sign_in(edit session: Session, email: Text, password: Password) by anyone {
  safe to repeat

  backend.sign_in(edit session, email, password, database)
}

export mutation change_password(
  edit session: Session,
  user: User,
  old_password: Password,
  new_password: Password,
) {
  backend.change_password(edit session, user, old_password, new_password, database, (_, _) => {})
}
