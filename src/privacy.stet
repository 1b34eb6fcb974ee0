// Proves that a client's queries tell them nothing of anyone else's case. Nothing calls this code.
// It compares roles and owners itself, so that a slip in access.stet can't change the rule too.
import server/backend { User }
import server/private_rows { Private }
import ./access
import ./cases
import ./roles { Role }
import ./state { Case, Entry, State }

type Outcome<T, E> = replied(T) | refused(E)

fn outcome<T, E>(query: fn() -> T fails E) -> Outcome<T, E> {
  :replied(query() catch refusal { return :refused(refusal) })
}

fn is_outsider<T>(user: User, row: Private<T>?) -> Bool {
  user.role < Role.analyst.rank() and row?.owner != user.id
}

// Adding, changing or deleting someone else's case makes no difference to the case that a client
// asks for, or to how they're refused.
pub fn hides_a_case(
  user: User,
  edit db: State,
  asked: Text,
  id: Text,
  other: Private<Case>?,
) -> ProofOnly<Bool> fails nothing {
  claim result

  if not (is_outsider(user, db.cases.get(id)) and is_outsider(user, other)) {
    return proof_only(true)
  }

  before = outcome(() => cases.file(user, db, asked))
  if other is some(row) { db.cases.put(id, row) } else { db.cases.remove(id) }
  after = outcome(() => cases.file(user, db, asked))
  proof_only(identical(before, after))
}

// A client's list has each of their own cases and no other, and the lab's has them all.
pub fn lists_just_what_may_be_seen(user: User, db: State, id: Text) -> Bool {
  claim if succeeds { result }

  is_listed = cases.list(user, db).any(summary => summary.id == id)
  is_listed == (db.cases.has(id) and not is_outsider(user, db.cases.get(id)))
}

// Someone else's line of a log makes no difference to which photo a client gets, if any.
pub fn hides_a_photo(
  user: User,
  edit db: State,
  asked: (Text, Int),
  key: (Text, Int),
  other: Private<Entry>?,
) -> ProofOnly<Bool> fails nothing {
  claim result

  if not (is_outsider(user, db.log.get(key)) and is_outsider(user, other)) {
    return proof_only(true)
  }

  before = outcome(() => access.photo(db, user, asked.0, asked.1))
  if other is some(row) { db.log.put(key, row) } else { db.log.remove(key) }
  after = outcome(() => access.photo(db, user, asked.0, asked.1))
  proof_only(identical(before, after))
}
