// Joining, signing in, and a user's own account.
import calls { Edit }
import error
import server/backend { Password, Session, User }
import ../share/joining { anyone_may_join }
import ./access
import ./account_mail
import ./hidden_characters
import ./names
import ./roles { Role }
import ./state { database, State }

pub type UserName = state.UserName

pub fn name_of(db: State, user_id: Str) -> Text { db.names.get(user_id) else "" }

// People know whose piece is whose only by its name, so no two may read alike.
pub fn give_name(edit db: State, member_id: Str, name: UserName) {
  hidden_characters.check_legible(name)
  if names.is_disguised(name) {
    fail calls.invalid(
      "Write the name in plain letters, with no symbols and one alphabet to a word."
    )
  }

  if not db.is_name_free(member_id, name) {
    fail calls.invalid("Someone else in the book has that name. Add an initial or a surname.")
  }

  db.names.put(member_id, name)
}

export query my_name(user: User, db: State) -> Text { name_of(db, user.id) }

// The book is signed with this name, on old entries as well as new ones.
export mutation rename(user: User, edit db: State, name: Edit<UserName>) -> UserName {
  renamed = name.over(db.names.get(user.id) else fail calls.not_found())
  give_name(edit db, user.id, renamed)
  renamed
}

export query is_technician(user: User) -> Bool { access.is_technician(user) }
export query is_admin(user: User) -> Bool { user.role >= Role.admin.rank() }

// The page calls this twice: the first call mails a code, and the second brings it. Without that, a
// stranger could take someone's address, and be given their records by staff who go by it. The
// function that's passed last runs in the transaction that adds the user. It can refuse them or
// save rows.
export mutation join(
  edit session: Session,
  name: UserName,
  email: Text,
  password: Password,
  code: Text?,
) by anyone {
  safe to repeat

  if not anyone_may_join { fail calls.forbidden("You need an invitation to join.") }
  account_mail.check_can_send()
  backend.sign_up_with_code(edit session, email, password, code, database, (draft, user) => {
    give_name(edit draft.state, user.id, name) catch _ {
      fail error.conflict("Choose another name.")
    }
  })
}

export mutation sign_in(edit session: Session, email: Text, password: Password) by anyone {
  safe to repeat

  backend.sign_in(edit session, email, password, database)
}

export mutation change_password(
  edit session: Session,
  user: User,
  old_password: Password,
  new_password: Password,
) {
  backend.change_password(edit session, user, old_password, new_password, database, (_, _) => {})
}
