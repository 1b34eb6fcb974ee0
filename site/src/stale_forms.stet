// Has a form refused once if what it goes by has changed since it was opened.
import calls { CallError, Seen }

const changed_elsewhere = "changed_elsewhere"

// What one press of a form's button goes by. Only `send` makes a Seen of it, so a form can't leave
// a refusal unheard, and be refused for ever.
pub type Press<T> { basis: T }

// For a form that only goes by a part, which may depend on what's been entered.
pub fn Press.part<T, Part>(self, part_of: fn(T) -> Part) -> Press<Part> {
  Press { basis: part_of(@basis) }
}

// `calls.deciding_on` won't do for a form, since it takes whatever comes with a sign-in for the
// person's own change. This sends what the form opened with, for the server to find out of date.
//
//     fn keep(press: Press<Question>, reason: Remark) {
//       await @basis.send(press, seen => await Server.decisions.keep(id, seen, reason))
//     }
//
//     <form on.submit={await keep(@basis.press(), form)}>
pub helper going_by<T: Owned + Copy + Equal>(shown: T) {
  var held = shown

  // The form moves on to a change once both of these are so. Either may come first.
  var is_change_shown = false
  var is_refused = false

  fn move_on_if_both() {
    if @is_change_shown and @is_refused {
      (@held, @is_change_shown, @is_refused) = (shown, false, false)
    }
  }

  task watch {
    run while shown != @held

    @is_change_shown = true
    move_on_if_both()
  }

  fn note_refusal() {
    @is_refused = true
    move_on_if_both()
  }

  pub fn press() -> Press<T> {
    // The server can't tell that a change was taken back.
    if @is_change_shown and shown == @held {
      note_refusal()
      fail calls.invalid("This has changed since you opened it. Check it, and then try again.")
        .with_code(changed_elsewhere)
    }

    Press { basis: @held }
  }

  pub fn send<Sent: Owned + Copy>(pressed: Press<Sent>, call: fn(Seen<Sent>) fails CallError) {
    // allow(unchecked-edit): A refresh doesn't replace what's held until the person has been told.
    await call(Seen.of(pressed.basis)) catch error {
      if error.code == changed_elsewhere { note_refusal() }
      fail error
    }
  }
}
