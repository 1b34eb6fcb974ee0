// Who may see and do what. Queries and mutations get their rows from these functions, and don't
// test the user themselves.
import server/backend { User }
import server/private_rows { Private }
import ./roles { Role }
import ./state { Case, State }

fn is_staff(user: User) -> Bool { user.role >= Role.analyst.rank() }

// This is the only way to look inside a private row. It returns none for someone else's.
pub fn reveal_to<T>(user: User, stored: Private<T>) -> read T? {
  from stored

  claim (result is not none) == (stored.owner == user.id or user.role >= Role.analyst.rank())

  stored.read(private_rows.read_as(if is_staff(user) { stored.owner } else { user.id }))
}

// A copy of a case that someone may see.
pub data Found { id: Text, client_id: Text, case: Case }

// Newest first.
pub fn visible_cases(db: State, user: User) -> List<Found> {
  ids = if is_staff(user) {
    db.cases.all().keys()
  } else {
    db.cases.all_with_key(it => it.client, user.id).keys()
  }

  ids.reversed().filter_map(id => find_case(db, user, id))
}

fn find_case(db: State, user: User, id: Str) -> Found? {
  stored = try db.cases.get(id)
  Found { id, client_id: stored.owner, case: try reveal_to(user, stored) }
}
