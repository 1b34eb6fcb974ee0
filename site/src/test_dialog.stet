// The form in which an analyst lists a test.
import editing { Draft }
import ../../share/bench { NewTest, PlaceVersion }
import ../../share/lengths { stretch }
import ../../src/cases { CaseFile }
import ../../src/work
import ./catalog { common_tests }
import ./dialogs { Buttons, Frame }
import ./evidence_views { EvidencePicker }
import ./layout { Field, LongField }
import ./stale_forms { going_by, Press }

pub view ListTestDialog(file: CaseFile, on.close) {
  var draft = Draft<NewTest>.blank()
  live basis = going_by(file.bench.corrections)

  fn start_from(name: Str) {
    if common_tests.first_where(test => test.name == name) is some(common) {
      @draft.set(NewTest { ..common, place: @draft.place.value() })
    }
  }

  // Only a correction of the chosen place holds up the form.
  fn list(press: Press<List<Size>>, new: NewTest) {
    chosen = press.part(corrections => new.place.map(it => PlaceVersion.after(corrections, it)))
    await @basis.send(chosen, seen => await Server.work.list_test(file.id, seen, new))
    await on.close()
  }

  <Frame title="List a test" on.close={on.close()}>
    <form edits={edit @draft} key={file.id} on.submit={await list(@basis.press(), form)}>
      <label>
        "Start from a common test"
        <select on.change={start_from(value)}>
          <option value="">"None"</option>
          for test in common_tests key test.name { <option value={test.name}>{test.name}</option> }
        </select>
      </label>
      <div class="fields lead">
        <Field label="Name" value={edit @draft.name} required/>
        <Field
          label="Length required (mm)"
          inputmode="decimal"
          value={edit @draft.length}
          required
        />
      </div>
      <div>
        <label>
          "Place"
          <select value={edit @draft.place}>
            <option value="">"Anywhere"</option>
            for position, place in file.bench.places key position {
              <option value="{position}">"{place.name}, {stretch(place.from, place.to)}"</option>
            }
          </select>
        </label>
      </div>
      <LongField label="The question that it answers" value={edit @draft.question} rows="1"/>
      <EvidencePicker legend="Needs" kinds={edit @draft.needs}/>
      <EvidencePicker legend="Destroys" kinds={edit @draft.destroys}/>
      <p class="muted">
        "Check it carefully. Once it's listed, it can't be edited, and only {file.client} can give it up."
      </p>
      <Buttons class="primary" on.cancel={on.close()}>"List this test"</Buttons>
    </form>
  </Frame>
}
