// Joining, signing in, and a user's own account.
import time
import server/backend { Now, Password, Session, User }
import ./account_mail
import ./consignment { Name }
import ./days { date_of }
import ./post { Post }
import ./roles { Country }
import ./roles { Role }
import ./state { database, State }

pub fn name_of(db: State, user_id: Str) -> Text { db.names.get(user_id) else "" }

// Who is signed in, where, and on what day.
pub data Me {
  name: Text,
  role: Role,
  officer_of: Country?,
  post: Post,
  is_open: Bool,
  today: time.Date,
}

export query me(user: User, db: State, now: Now) -> Me {
  role = roles.with_rank(user.role)
  Me {
    name: name_of(db, user.id),
    role,
    officer_of: role.country(),
    post: db.post,
    is_open: db.is_open,
    today: date_of(db.post.day_at(now)),
  }
}

// The page calls this twice: the first call mails a code, and the second brings it. Without that, a
// stranger could take someone's address, and be given their goods by a keeper who goes by it.
export mutation join(
  edit session: Session,
  name: Name,
  email: Text,
  password: Password,
  code: Text?,
) by anyone {
  safe to repeat

  account_mail.check_can_send()
  backend.sign_up_with_code(edit session, email, password, code, database, (draft, user) => {
    draft.state.names.insert(user.id, name)
  })
}

export mutation sign_in(edit session: Session, email: Text, password: Password) by anyone {
  safe to repeat

  backend.sign_in(edit session, email, password, database)
}

export mutation change_password(
  edit session: Session,
  user: User,
  old_password: Password,
  new_password: Password,
) {
  backend.change_password(edit session, user, old_password, new_password, database, (_, _) => {})
}
