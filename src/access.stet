// Who may see and do what. Queries and mutations get their rows from these functions, and don't
// test the user themselves.
import calls
import server/backend { User }
import ./model/person { Person }
import ./model/sheet { Sheet }
import ./roles
import ./state { State }

pub fn own_person(db: State, user: User) -> Person {
  db.people.get(user.id) else panic("every account is saved with a person")
}

pub fn is_let_in(db: State, user: User) -> Bool {
  roles.is_manager(user.role) or own_person(db, user).kind is :farmer | :volunteer
}

fn check_let_in(db: State, user: User) {
  if not is_let_in(db, user) {
    fail calls.forbidden("Ask the market manager to let you in.")
  }
}

// ## Sheets
// Everyone who has been let in may read every sheet.

// Gives the latest sheet first, each with its id.
pub fn sheets(db: State, user: User) -> List<(Text, Sheet)> {
  check_let_in(db, user)
  db.sheets.all_by(it => it.closing).reversed().to_list()
}
