// The forms that edit a case's details, and close it.
import editing { Draft }
import icons { Icon }
import ../../share/texts { Statement }
import ../../share/wording
import ../../src/cases { CaseFile }
import ../../src/closing { LogVersion }
import ./dialogs { Buttons, Frame }
import ./evidence_views { EvidencePicker }
import ./findings { lacking_findings }
import ./layout { Field, LongField }
import ./stale_forms { going_by, Press }

pub view DetailsDialog(file: CaseFile, on.close) {
  var draft = Draft.of(file.details)

  <Frame title="Edit the details" on.close={on.close()}>
    <form
      edits={edit @draft}
      key={file.id}
      on.submit={
        await Server.cases.update(file.id, form)
        await on.close()
      }
    >
      <Field label="Title" value={edit @draft.title} required/>
      <LongField label="What happened" value={edit @draft.background}/>
      <Field
        label="The usual saw's waste (mm)"
        inputmode="decimal"
        value={edit @draft.saw.waste}
        required
      />
      <EvidencePicker legend="The usual saw destroys" kinds={edit @draft.saw.destroys}/>
      <p class="muted">
        "The planner assumes this saw. Cuts that have been made stay as they were recorded."
      </p>
      <Buttons class="primary" on.cancel={on.close()}>"Save"</Buttons>
    </form>
  </Frame>
}

pub view CloseDialog(file: CaseFile, on.close) {
  live basis = going_by(LogVersion { lines: file.log.size })
  live lacking = lacking_findings(file)

  fn close(press: Press<LogVersion>, conclusion: Statement) {
    await @basis.send(press, seen => await Server.closing.close(file.id, seen, conclusion))
    await on.close()
  }

  <Frame title="Close the case" on.close={on.close()}>
    <form on.submit={await close(@basis.press(), form)}>
      if not @lacking.is_empty() {
        <p class="alert danger" role="status">
          <Icon name={icons.octagon_x}/>{wording.missing_findings(file.bench, @lacking)}
        </p>
      }
      <LongField label="Conclusion: why did the shaft break?" name="conclusion" required autofocus/>
      <p class="muted">
        "This heads the report that {file.client} sees. You can reopen the case later."
      </p>
      <Buttons class="primary" disabled={not @lacking.is_empty()} on.cancel={on.close()}>
        "Close with this conclusion"
      </Buttons>
    </form>
  </Frame>
}
