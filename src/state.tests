// These tests break each rule in `State.rules` on purpose. The mutations never do, so nothing else
// would notice if a rule were weakened or removed.

data Person { id: Str, role: Role }

const analyst = Person { id: "ann", role: :analyst }
const client = Person { id: "cy", role: :client }

fn a_case() -> Case {
  Case { title: "Pump shaft", background: "", opened_at: Moment.epoch() }
}

// Returns whether the rules let someone make this edit, starting from a State in which Cy has a
// case.
fn is_allowed(person: Person, make_edit: fn(edit State)) -> Bool {
  var before = State {}
  before.cases.insert("1", Private(client.id, a_case()))
  var after = copy before, tx = saved_state.fake_tx(person.id, Moment.epoch(), person.role.rank())
  make_edit(edit after)
  saved_state.run_rules(before, after, edit tx)
  tx.broken_rule is none
}

test "only staff can set someone else's name" {
  expect is_allowed(client, db => db.names.put("cy", "Cy"))
  expect not is_allowed(client, db => db.names.put("ann", "Ann"))
  expect is_allowed(analyst, db => db.names.put("cy", "Cy"))
}

test "only the lab opens a case, and never for the person who opens it" {
  expect is_allowed(analyst, db => db.cases.put("2", Private("cy", a_case())))
  expect not is_allowed(analyst, db => db.cases.put("2", Private("ann", a_case())))
  expect not is_allowed(client, db => db.cases.put("2", Private(each("cy", "di"), a_case())))
}

test "a case's client never changes" {
  expect not is_allowed(each(analyst, client), db => db.cases.put("1", Private("di", a_case())))
}
