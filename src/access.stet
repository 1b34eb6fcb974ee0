// Who may see and do what. Queries and mutations get their rows from these functions, and don't
// test the user themselves.
import calls
import server/backend { Staff, Tx, User }
import server/backend_uploads { SavedFile }
import server/private_rows { Private }
import ../share/events { Event }
import ../share/evidence { Evidence }
import ../share/texts { Remark }
import ./roles { Role }
import ./state { Case, Entry, State }

fn is_staff(user: User) -> Bool { user.role >= Role.analyst.rank() }

// This is the only way to look inside a private row. It returns none for someone else's.
pub fn reveal_to<T>(user: User, stored: Private<T>) -> read T? {
  from stored

  claim (result is not none) == (stored.owner == user.id or user.role >= Role.analyst.rank())

  stored.read(private_rows.read_as(if is_staff(user) { stored.owner } else { user.id }))
}

// A copy of a case that someone may see.
pub data Found { id: Text, client_id: Text, case: Case }

// Newest first.
pub fn visible_cases(db: State, user: User) -> List<Found> {
  claim if succeeds {
    every id: Text {
      (any found in result { found.id == id })
        == (db.cases.row(id) is some(row)
          and (row.owner == user.id or user.role >= Role.analyst.rank()))
    }
  }

  ids = if is_staff(user) {
    db.cases.all().keys()
  } else {
    db.cases.all_with_key(it => it.client, user.id).keys()
  }

  prove every id: Text {
    ids.has(id) == (db.cases.row(id) is some(row) and (row.owner == user.id or is_staff(user)))
  }

  ids.reversed().filter_map(id => find_case(db, user, id))
}

fn find_case(db: State, user: User, id: Str) -> Found? {
  claim (result is not none)
    == (db.cases.row(id) is some(row) and (row.owner == user.id or is_staff(user)))
  claim if result is some(found) { found.id == id }

  stored = try db.cases.get(id)
  Found { id, client_id: stored.owner, case: try reveal_to(user, stored) }
}

// A stranger gets the same answer as for a case that doesn't exist.
pub fn case_to_read(db: State, user: User, id: Str) -> Found {
  find_case(db, user, id) else fail calls.not_found("There's no such case.")
}

// The part that someone plays in a case that they can see.
pub type Side = lab | client

pub fn side(user: User, found: Found) -> Side {
  if found.client_id == user.id { :client } else { :lab }
}

pub fn case_for_lab(db: State, staff: Staff, tx: Tx, id: Str) -> Found {
  while_open(any_case_for_lab(db, staff, tx, id))
}

pub fn closed_case_for_lab(db: State, staff: Staff, tx: Tx, id: Str) -> Found {
  found = any_case_for_lab(db, staff, tx, id)
  if found.case.conclusion is none { fail calls.invalid("This case is already open.") }
  found
}

fn any_case_for_lab(db: State, staff: Staff, tx: Tx, id: Str) -> Found {
  found = case_to_read(db, User.of_staff(staff), id)
  if found.client_id == tx.user_id {
    fail calls.forbidden("You're this case's client, so another analyst has to do that.")
  }

  found
}

pub fn case_for_client(db: State, user: User, tx: Tx, id: Str) -> Found {
  found = case_to_read(db, user, id)
  if found.client_id != tx.user_id { fail calls.forbidden("Only the client can decide that.") }
  while_open(found)
}

fn while_open(take found: Found) -> Found {
  if found.case.conclusion is not none { fail calls.invalid("This case has been closed.") }
  found
}

// Oldest first.
pub fn log_of(db: State, user: User, found: Found) -> List<Entry> {
  db.log.all().under(found.id).values().filter_map(stored => reveal_to(user, stored))
}

pub fn photo(db: State, user: User, id: Str, line: Int) -> SavedFile {
  stored = db.log.get((id, line)) else fail calls.not_found()
  reveal_to(user, stored)?.photo else fail calls.not_found()
}

// Saves a case, and the line of its log that says what was done.
pub fn Found.save(
  self,
  edit db: State,
  tx: Tx,
  event: Event,
  note: Remark = "",
  spared: [Evidence] = [],
) {
  db.cases.put(@id, Private(@client_id, @case))
  @log(edit db, tx, event, note, spared: spared)
}

pub fn Found.insert(self, edit db: State, tx: Tx) {
  db.cases.insert(@id, Private(@client_id, @case))
  @log(edit db, tx, :opened(@case.bench.pieces[0].lost), "")
}

pub fn Found.log(
  self,
  edit db: State,
  tx: Tx,
  event: Event,
  note: Remark,
  photo: SavedFile? = none,
  spared: [Evidence] = [],
) {
  entry = Entry { at: tx.now, author_id: tx.user_id, event, note, photo, spared }
  db.log.insert((@id, db.log.count_under(@id)), Private(@client_id, entry))
}
