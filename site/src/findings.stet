// What a test found, and the form that adds to that.
import locale
import ../../share/events
import ../../share/wording
import ../../src/cases { CaseFile, Line }
import ../../src/findings
import ./dialogs { Buttons, Frame }
import ./layout { Field, LongField }

// The tests that were run, and have no finding.
pub fn lacking_findings(file: CaseFile) -> List<Size> {
  events.lacking_findings(file.bench, file.log, line => line.event.finding_for(line.note))
}

// All that was written about how a test ended: its findings, or the client's reason to give it up.
fn notes_on(file: CaseFile, test: Size) -> List<Line> {
  file.log.filter(
    line => not line.note.is_blank() and match line.event {
      :ran(run) => run.test == test
      :found(other) | :gave_up(other) => other == test
      else => false
    }
  )
}

pub view Findings(file: CaseFile, test: Size) {
  for line in notes_on(file, test) {
    <div class="finding">
      <Note case_id={file.id} line={line}/>
      <Byline line={line}/>
    </div>
  }
}

pub view Note(case_id: Str, line: Line) {
  if not line.note.is_blank() { <p class="written">{line.note}</p> }
  if line.has_photo {
    <a href="/photos/{case_id}/{line.number}" target="_blank" rel="external">
      <img class="photo" src="/photos/{case_id}/{line.number}" alt="The finding's photo"/>
    </a>
  }
}

pub view Byline(line: Line) {
  <small class="muted">"{line.author} · {locale.date_time(line.at)}"</small>
}

pub view FindingDialog(file: CaseFile, test: Size, on.close) {
  <Frame title="Add a finding to {wording.test_names(file.bench, [test])}" on.close={on.close()}>
    <form
      on.submit={
        await Server.findings.add(file.id, test, form)
        await on.close()
      }
    >
      <LongField label="Finding" name="finding" required autofocus/>
      <Field label="A photo, of up to 10 MB" name="photo" type="file" accept="image/*"/>
      <p class="muted">
        "{file.client} will see this. It can't be edited, so correct it with another finding."
      </p>
      <Buttons class="primary" on.cancel={on.close()}>"Add this finding"</Buttons>
    </form>
  </Frame>
}
