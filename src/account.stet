// Signing in, and a user's own account.
import calls { Edit }
import error
import server/backend { Password, Session, User }
import ../share/same_names { name_key }
import ./roles { Role }
import ./rows { UserName }
import ./state { database, State }

pub fn name_of(db: State, user_id: Str) -> Text { db.names.get(user_id) else "" }

fn own_name(db: State, user: User) -> UserName {
  db.names.get(user.id) else panic("every account is given a name")
}

// A name is shown on forms and plans, so one that's another's would let someone sign as them.
// People who already share a name may still respell it.
pub fn set_name(edit db: State, user_id: Str, name: UserName) {
  claim succeeds
    == (has_name(old db, user_id, name) or every other: Text { not has_name(old db, other, name) })
  claim if succeeds {
    db.names.row(user_id) == name and db.names.differs_only_at(old db.names, user_id)
  }

  key = name_key(name)
  is_own = db.names.get(user_id) is some(was) and name_key(was) == key
  if not is_own and db.names.count_by(it => it.name, key) > 0 {
    fail error.bad_request("Someone else on the team has that name.")
  }

  db.names.put(user_id, name)
}

spec fn has_name(db: State, user_id: Str, name: Str) -> Bool {
  db.names.row(user_id) is some(theirs) and name_key(theirs) == name_key(name)
}

pub data Me { name: UserName, role: Role, is_officer: Bool }

export query me(user: User, db: State) -> Me {
  Me {
    name: own_name(db, user),
    role: roles.with_rank(user.role),
    is_officer: roles.is_officer(user.role),
  }
}

export mutation rename(user: User, edit db: State, change: Edit<UserName>) -> UserName {
  name = change.over(own_name(db, user))
  set_name(edit db, user.id, name)
  name
}

// Nobody creates their own account, since everyone on the team sees which groups are hard up and
// when. The page never calls this, and anyone who does is told how to get in.
// allow(unread): A request is only understood if it has the names that these parameters have.
export mutation join(
  edit _: Session,
  name: UserName,
  email: Text,
  password: Password,
  code: Text?,
) by anyone {
  safe to repeat

  fail calls.forbidden("You need an invitation to join.")
}

export mutation sign_in(edit session: Session, email: Text, password: Password) by anyone {
  safe to repeat

  backend.sign_in(edit session, email, password, database)
}

export mutation change_password(
  edit session: Session,
  user: User,
  old_password: Password,
  new_password: Password,
) {
  backend.change_password(edit session, user, old_password, new_password, database, (_, _) => {})
}
