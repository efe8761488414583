// Who may see and do what. Queries and mutations get their rows from these functions, and don't
// test the user themselves.
import server/backend { User }
import ./model/person { Person }
import ./roles
import ./state { State }

pub fn own_person(db: State, user: User) -> Person {
  db.people.get(user.id) else panic("every account is saved with a person")
}

pub fn is_let_in(db: State, user: User) -> Bool {
  roles.is_manager(user.role) or own_person(db, user).kind is :farmer | :volunteer
}
