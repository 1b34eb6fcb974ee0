// The forms in which an analyst marks a place, and corrects one.
import icons { Icon }
import ../../share/bench { PlaceVersion }
import ../../share/lengths { digits, mm }
import ../../share/places { Place }
import ../../share/wording
import ../../src/cases { CaseFile }
import ../../src/work
import ./dialogs { Buttons, Frame }
import ./layout { Field }
import ./stale_forms { going_by, Press }

pub view MarkPlaceDialog(file: CaseFile, on.close) {
  <Frame title="Mark a place" on.close={on.close()}>
    <form
      on.submit={
        await Server.work.mark_place(file.id, form)
        await on.close()
      }
    >
      <Field label="Name" name="name" required autofocus/>
      <div class="fields">
        <Field label="From (mm)" name="from" inputmode="decimal" required/>
        <Field label="To (mm)" name="to" inputmode="decimal" required/>
      </div>
      <p class="muted">"{how_to_measure(file)} Once it's marked, a place can't be removed."</p>
      <Buttons class="primary" on.cancel={on.close()}>"Mark this place"</Buttons>
    </form>
  </Frame>
}

// This has no Draft, whose save is only stopped if the other person's change came after the first
// keystroke. A field that she hasn't touched still follows their correction.
pub view CorrectPlaceDialog(file: CaseFile, position: Size, on.close) {
  live place = file.bench.places[position]
  live version = file.bench.version_of(position)
  live basis = going_by(@version)
  var first_version = @version

  fn save(press: Press<PlaceVersion>, corrected: Place) {
    await @basis.send(press, seen => await Server.work.correct_place(file.id, seen, corrected))
    await on.close()
  }

  <Frame title="Correct “{@place.name}”" on.close={on.close()}>
    // allow(unchecked-edit): `save` sends the version of the place that the form opened with.
    <form data-never-store="" on.submit={await save(@basis.press(), form)}>
      <Field label="Name" name="name" value={@place.name} required autofocus/>
      <div class="fields">
        <Field
          label="From (mm)"
          name="from"
          inputmode="decimal"
          value={digits(@place.from)}
          required
        />
        <Field label="To (mm)" name="to" inputmode="decimal" value={digits(@place.to)} required/>
      </div>
      if @version != @first_version {
        <p class="alert warning" role="status">
          <Icon name={icons.map_pin_pen}/>
          "Since you opened this form, the place has been corrected to {wording.place_in_full(@place)}."
        </p>
      }
      <p class="muted">
        "{how_to_measure(file)} Tests that are tied to this place will go by its new name and ends."
      </p>
      <Buttons class="primary" on.cancel={on.close()}>"Save"</Buttons>
    </form>
  </Frame>
}

fn how_to_measure(file: CaseFile) -> Text {
  "Measure from the broken end of the shaft as it arrived, which was {mm(file.bench.pieces[0].length)} long."
}
