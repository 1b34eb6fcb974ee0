// The form in which an analyst marks a place.
import ../../share/lengths { mm }
import ../../src/cases { CaseFile }
import ../../src/work
import ./dialogs { Buttons, Frame }
import ./layout { Field }

pub view MarkPlaceDialog(file: CaseFile, on.close) {
  <Frame title="Mark a place" on.close={on.close()}>
    <form
      on.submit={
        await Server.work.mark_place(file.id, form)
        await on.close()
      }
    >
      <Field label="Name" name="name" required autofocus/>
      <div class="fields">
        <Field label="From (mm)" name="from" inputmode="decimal" required/>
        <Field label="To (mm)" name="to" inputmode="decimal" required/>
      </div>
      <p class="muted">
        "Measure from the broken end of the shaft as it arrived, which was {mm(file.bench.pieces[0].length)} long. Once it's marked, a place can't be changed or removed."
      </p>
      <Buttons class="primary" on.cancel={on.close()}>"Mark this place"</Buttons>
    </form>
  </Frame>
}
