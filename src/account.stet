// Joining, signing in, and a user's own account.
import calls
import server/backend { Password, Session, User }
import ../share/joining { anyone_may_join }
import ./access
import ./account_mail
import ./model/person { Person, PersonName, StallName }
import ./profile { Profile }
import ./roles
import ./state { database, State }

pub data Me { id: Text, profile: Profile, is_manager: Bool, is_let_in: Bool }

export query me(user: User, db: State) -> Me {
  Me {
    id: user.id,
    profile: Profile(access.own_person(db, user)),
    is_manager: roles.is_manager(user.role),
    is_let_in: access.is_let_in(db, user),
  }
}

// The page calls this twice: the first call mails a code, and the second brings it. Without that, a
// stranger could take someone's address, and be let in by a manager who goes by it.
export mutation join(
  edit session: Session,
  name: PersonName,
  stall: StallName,
  email: Text,
  password: Password,
  code: Text?,
) by anyone {
  safe to repeat

  if not anyone_may_join { fail calls.forbidden("You need an invitation to join.") }
  account_mail.check_can_send()
  backend.sign_up_with_code(edit session, email, password, code, database, (draft, user) => {
    draft.state.people.insert(user.id, Person { name, kind: :newcomer, stall })
  })
}

export mutation sign_in(edit session: Session, email: Text, password: Password) by anyone {
  safe to repeat

  backend.sign_in(edit session, email, password, database)
}

export mutation change_password(
  edit session: Session,
  user: User,
  old_password: Password,
  new_password: Password,
) {
  backend.change_password(edit session, user, old_password, new_password, database, (_, _) => {})
}
