// What the server saves, and the rules that it follows. Rows are held in memory, and each change is
// synced to a log on disk before the reply is sent.
import server/members
import server/private_rows { Private }
import server/saved_state
import server/store
import ../share/texts { Remark, Title }
import ./roles { Role }

// A form shows the message that follows each `where`.
pub type UserName = Text
  where not it.is_blank() and it.char_count() <= 100, "Enter a name of up to 100 characters."

// The investigation of one broken shaft.
pub data Case { title: Title, background: Remark, opened_at: Moment }

pub data CaseIndexes { client: store.Index<Text> }

pub CaseIndexes is store.Indexes<Text, Private<Case>> {
  fn add_keys(edit self, _id: Text, stored: Private<Case>) { @client.add(stored.owner) }
}

pub type State {
  // By user id. Show these to others, and not email addresses.
  pub names: store.Table<Text, UserName> = store.Table(),

  // By id. A case's owner is its client.
  pub cases: store.Table<Text, Private<Case>, store.InMemory, CaseIndexes> = store.Table(),
}

pub State is store.Tables

pub const database = saved_state.Database<State>.new()

// Users sign in with an email address that they've shown is theirs. Their session is in a cookie.
pub const store_options: saved_state.Options = saved_state.Options {
  members: members.Options {
    token_transport: :cookie,
    names: :confirmed_emails,
    // So that an admin who leaves can be removed by another. Any admin can then demote or disable
    // the rest, so say that in your README.
    top_role: Role.admin.rank(),
  },
}

pub State is saved_state.Stored {
  keeps_members = true
  keeps_jobs = true
  staff_role = Role.analyst.rank()  // The lowest rank for an export that takes `Staff`.

  // This runs after every change, whichever mutation, job or sign-up made it. If a rule is broken,
  // nothing is saved. state.tests breaks each rule on purpose.
  fn rules(before: State, after: State, edit tx: saved_state.Tx) {
    // A new table won't compile until it's listed here. Give it a rule, or write `name: _`.
    State { names, cases } = after

    only_own_name = names.all_changes(before.names, (member_id, _, _) => member_id == tx.user_id)
    tx.guard_rule(
      "only staff can set someone else's name",
      only_own_name or tx.role >= Role.analyst.rank(),
    )

    is_opened_by_lab = cases.all_changes(before.cases, (_, old_row, new_row) => {
      match (old_row, new_row) {
        (none, some(opened)) => is_lab(tx, opened.owner)
        (some(was), some(now)) => was.owner == now.owner
        else => true
      }
    })

    kept_clients =
      tx.keeps_rule("the lab opens a case for a client, who never changes", is_opened_by_lab)
    proved require kept_clients
  }
}

// Whether a change is the lab's. A client who has joined the staff is still their own case's
// client.
fn is_lab(tx: saved_state.Tx, client_id: Str) -> Bool {
  tx.role >= Role.analyst.rank() and tx.user_id != client_id
}
