// Findings that are added after a test was recorded, their photos, and which tests lack one.
import calls { Upload }
import server/backend { After, Request, Staff, Tx }
import server/backend_uploads { SavedFile }
import server/http
import ../share/bench { Bench }
import ../share/events
import ../share/texts { Statement }
import ./access
import ./log_rules
import ./state { database, Entry, State }

// A finding is never edited, so a correction is another finding.
export mutation add(
  _: Staff,
  id: Text,
  test: Size,
  finding: Statement,
  photo: Upload<10_000_000>? = none,
) -> After<NewFinding, ()> {
  After(NewFinding { id, test, finding, photo })
}

data NewFinding { id: Text, test: Size, finding: Statement, photo: Upload<10_000_000>? }

NewFinding is backend_uploads.Change {
  fn save(self, staff: Staff, edit db: State, edit tx: Tx, photo: SavedFile?) {
    found = access.case_for_lab(db, staff, tx, @id)
    if found.case.bench.tests.get(@test)?.status is not some(:done(_)) {
      fail calls.invalid("Only a test that has been run can have a finding.")
    }

    if photo is some(file) and not file.is_picture() {
      fail calls.invalid("Choose a picture, such as a JPEG or a PNG.", field: "photo")
    }

    found.log(edit db, tx, :found(@test), @finding, photo: photo)
  }
}

// The tests that were run, and have no finding.
pub fn lacking(bench: Bench, log: [Entry]) -> List<Size> {
  claim every test: Size {
    result.has(test)
      == (bench.tests.get(test)?.status is some(:done(_))
        and not any entry in log { log_rules.is_finding(entry, test) })
  }

  events.lacking_findings(bench, log, entry => entry.event.finding_for(entry.note))
}

pub fn send_photo(
  caller: http.SignedIn<Text>,
  edit out: http.Stream,
  request: Request,
  id: Str,
  line: Int,
) {
  folder = database.upload_folder()
  backend_uploads.send(request, caller, database.state(), folder, edit out, (db, user) => {
    access.photo(db, user, id, line)
  })
}
