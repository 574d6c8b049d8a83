// Joining, signing in, and a user's own account.
import calls { Edit }
import server/backend { Password, Session, User }
import ./account_mail
import ./roles { Role }
import ./state { database, State }
import ./texts { UserName }
import ./unseen

// A name is saved as it was typed. It's only shown without the characters that set the direction of
// writing, which could turn it or the words round it backward.
pub fn name_of(db: State, user_id: Str) -> Text {
  unseen.without_direction_marks(db.names.get(user_id) else "")
}

// The name in a user's own menu and form. It's the one that others see, unless the saved name has
// nothing but direction marks. That one would be blank, which a UserName can't be, so it keeps
// them.
fn own_name(db: State, user: User) -> UserName {
  saved = db.names.get(user.id) else panic("every account has a name")
  UserName.of(name_of(db, user.id)) else saved
}

pub data Me { name: UserName, role: Role }

export query me(user: User, db: State) -> Me {
  Me { name: own_name(db, user), role: roles.with_rank(user.role) }
}

export mutation rename(user: User, edit db: State, change: Edit<UserName>) -> UserName {
  name = change.over(own_name(db, user))
  db.names.put(user.id, name)
  own_name(db, user)
}

// Anyone may join, as a member. The page calls this twice: the first call mails a code, and the
// second brings it. Without that, a stranger could take someone's address, and be given a role by a
// lead who goes by it. The name is saved in the same change that adds the account.
export mutation join(
  edit session: Session,
  name: UserName,
  email: Text,
  password: Password,
  code: Text?,
) by anyone {
  safe to repeat

  account_mail.check_can_send()
  backend.sign_up_with_code(edit session, email, password, code, database, (draft, user) => {
    draft.state.names.insert(user.id, name)
  })
}

export mutation sign_in(edit session: Session, email: Text, password: Password) by anyone {
  safe to repeat

  backend.sign_in(edit session, email, password, database)
}

export mutation change_password(
  edit session: Session,
  user: User,
  old_password: Password,
  new_password: Password,
) {
  backend.change_password(edit session, user, old_password, new_password, database, (_, _) => {})
}
