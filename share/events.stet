// What a line of a case's log can be about.
import ./bench { Run }
import ./evidence { Evidence }
import ./pieces { Cut }

pub type Event =
  | opened(lost: List<Evidence>)  // What the shaft had lost when it arrived.
  | listed(test: Size)
  | cut(Cut)
  | ran(Run)
  | found(test: Size)     // A finding that was added after the test was recorded.
  | asked(test: Size)     // The lab asked the client to give this up.
  | withdrew(test: Size)  // It took that back.
  | kept(test: Size)
  | gave_up(test: Size)
  | edited  // The title, the background or the saw.
  | closed
  | reopened

pub fn Event.is_clients(self) -> Bool { self is :gave_up(_) | :kept(_) }
