// Opening, reading and editing cases.
import calls { Edit }
import fields
import server/backend { Staff, Tx, User }
import server/members
import ../share/bench { Bench }
import ../share/events { Change, Event }
import ../share/evidence { Evidence }
import ../share/lengths { Length }
import ../share/pieces { Piece, Saw }
import ../share/texts { Remark, Title }
import ./access
import ./account
import ./findings
import ./log_rules
import ./roles { Role }
import ./state { database, Case, Details, Entry, Request, State }

pub type Stage = undecided | unplanned | under_way | awaiting_findings | finished | closed

pub data Summary {
  key id: Text,
  title: Text,
  client: Text,
  opened_at: Moment,
  stage: Stage,
  done: Int,
  pending: Int,
}

pub Summary is fields.Fields

export query list(user: User, db: State) -> List<Summary> {
  access.visible_cases(db, user).map(found => Summary {
    id: found.id,
    title: found.case.details.title,
    client: account.name_of(db, found.client_id),
    opened_at: found.case.opened_at,
    stage: stage(db, user, found),
    done: found.case.bench.tests.count(test => test.status is :done(_)),
    pending: found.case.bench.pending().size,
  })
}

fn stage(db: State, user: User, found: access.Found) -> Stage {
  case = found.case
  if case.conclusion is not none { return :closed }
  if not case.requests.is_empty() { return :undecided }
  if case.bench.tests.is_empty() { return :unplanned }
  if not case.bench.pending().is_empty() { return :under_way }
  lacking = findings.lacking(case.bench, access.log_of(db, user, found))
  if lacking.is_empty() { :finished } else { :awaiting_findings }
}

// All that a case's screen shows.
pub data CaseFile {
  id: Text,
  details: Details,
  client: Text,
  opened_at: Moment,
  side: access.Side,
  bench: Bench,
  requests: List<Request>,
  conclusion: Text?,
  log: List<Line>,  // oldest first
}

pub data Line {
  key number: Int,
  at: Moment,
  author: Text,
  event: Event,
  note: Text,
  has_photo: Bool,
  spared: List<Evidence>,
}

export query file(user: User, db: State, id: Text) -> CaseFile {
  found = access.case_to_read(db, user, id)
  CaseFile {
    id,
    details: found.case.details,
    client: account.name_of(db, found.client_id),
    opened_at: found.case.opened_at,
    side: access.side(user, found),
    bench: found.case.bench,
    requests: found.case.requests,
    conclusion: found.case.conclusion,
    log: lines(db, access.log_of(db, user, found)),
  }
}

fn lines(db: State, entries: [Entry]) -> List<Line> {
  var shown = List<Line>()
  for number, entry in entries {
    author = account.name_of(db, entry.author_id)
    shown.push(Line {
      number,
      at: entry.at,
      author,
      event: entry.event,
      note: entry.note,
      has_photo: entry.photo is not none,
      spared: entry.spared,
    })
  }

  shown
}

pub data Client { id: Text, name: Text, email: Text }

// The people for whom a case can be opened.
export query clients(_: Staff) -> List<Client> {
  database.members().list().items.filter(can_be_client).map(member => Client {
    id: member.id,
    name: account.name_of(database.state(), member.id),
    email: member.name,
  })
}

fn can_be_client(member: members.Member) -> Bool {
  member.role == Role.client.rank() and not member.disabled
}

pub data NewCase {
  client_id: Text,
  title: Title,
  background: Remark = "",
  length: Length,
  lost: List<Evidence> = [],  // before the shaft reached the lab
}

// Any cut frees the stress in a shaft, and its ends can no longer be measured against each other.
const usual_saw = Saw { waste: 2, destroys: [:shape, :stress] }

// Returns the case's id.
export mutation open(_: Staff, edit db: State, edit tx: Tx, new: NewCase) -> Text {
  is_client = tx.members.get(new.client_id) is some(member) and can_be_client(member)
  if not is_client or new.client_id == tx.user_id {
    fail calls.invalid("Choose one of the lab's clients.", field: "client_id")
  }

  id = tx.new_id()
  case = Case {
    details: Details { title: new.title, background: new.background, saw: usual_saw },
    opened_at: tx.now,
    bench: Bench { pieces: [Piece { length: new.length, lost: evidence.tidy(new.lost) }] },
  }

  access.Found { id, client_id: new.client_id, case }.insert(edit db, tx)
  id
}

export mutation update(
  staff: Staff,
  edit db: State,
  edit tx: Tx,
  id: Text,
  change: Edit<Details>,
) -> Details {
  var found = access.case_for_lab(db, staff, tx, id)
  var details = change.over(found.case.details)
  details.saw.destroys = evidence.tidy(details.saw.destroys)
  changes = differences(found.case.details, details)
  if not changes.is_empty() {
    found.case.details = details
    found.save(edit db, tx, :changed(changes))
  }

  details
}

fn differences(was: Details, now: Details) -> List<Change> {
  claim if was == now { result.is_empty() } else { log_rules.is_edit(was, result, now) }

  var changes = List<Change>()
  if now.title != was.title { changes.push(:title(was.title, now.title)) }
  if now.background != was.background { changes.push(:background(was.background, now.background)) }
  if now.saw.waste != was.saw.waste { changes.push(:waste(was.saw.waste, now.saw.waste)) }
  if now.saw.destroys != was.saw.destroys {
    changes.push(:destroys(was.saw.destroys, now.saw.destroys))
  }

  changes
}
