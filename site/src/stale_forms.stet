// Has a form refused once if what it goes by has changed since it was opened.
import calls { CallError, Seen }

const changed_elsewhere = "changed_elsewhere"

// Whether the page has shown a change that the person hasn't been told of, or the other way around.
type News = nothing | shown_first | told_first

// `calls.deciding_on` won't do for a form, since it takes whatever comes with a sign-in for the
// person's own change. This sends what the form opened with, for the server to find out of date.
//
//     await Server.work.cut(id, @basis.seen(), form) catch error { fail @basis.refused(error) }
pub helper going_by<T: Owned + Copy + Equal>(shown: T) {
  var held = shown
  var news = News.nothing

  task watch {
    run while shown != @held

    if @news is :told_first { (@held, @news) = (shown, :nothing) } else { @news = :shown_first }
  }

  pub fn seen() -> Seen<T> {
    // The server can't tell that a change was taken back.
    if @news is :shown_first and shown == @held {
      fail calls.invalid("This has changed since you opened it. Check it, and then try again.")
        .with_code(changed_elsewhere)
    }

    // allow(unchecked-edit): A refresh doesn't replace what's held until the person has been told.
    Seen.of(@held)
  }

  // Once they've been told of a change, their next press goes by it.
  pub fn refused(take error: CallError) -> CallError {
    if error.code == changed_elsewhere {
      (@held, @news) = (shown, if @news is :shown_first { :nothing } else { :told_first })
    }

    error
  }
}
