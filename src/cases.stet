// Opening cases, and listing them.
import calls
import fields
import server/backend { Staff, Tx, User }
import server/members
import server/private_rows { Private }
import ../share/texts { Remark, Title }
import ./access
import ./account
import ./roles { Role }
import ./state { database, Case, State }

pub data Summary { key id: Text, title: Text, client: Text, opened_at: Moment }
pub Summary is fields.Fields

export query list(user: User, db: State) -> List<Summary> {
  access.visible_cases(db, user).map(found => Summary {
    id: found.id,
    title: found.case.title,
    client: account.name_of(db, found.client_id),
    opened_at: found.case.opened_at,
  })
}

pub data Client { id: Text, name: Text, email: Text }

// The people for whom a case can be opened.
export query clients(_: Staff) -> List<Client> {
  database.members().list().items.filter(can_be_client).map(member => Client {
    id: member.id,
    name: account.name_of(database.state(), member.id),
    email: member.name,
  })
}

fn can_be_client(member: members.Member) -> Bool {
  member.role == Role.client.rank() and not member.disabled
}

pub data NewCase { client_id: Text, title: Title, background: Remark = "" }

// Returns the case's id.
export mutation open(_: Staff, edit db: State, edit tx: Tx, new: NewCase) -> Text {
  is_client = tx.members.get(new.client_id) is some(member) and can_be_client(member)
  if not is_client or new.client_id == tx.user_id {
    fail calls.invalid("Choose one of the lab's clients.", field: "client_id")
  }

  id = tx.new_id()
  case = Case { title: new.title, background: new.background, opened_at: tx.now }
  db.cases.insert(id, Private(new.client_id, case))
  id
}
