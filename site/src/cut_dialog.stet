// The form in which an analyst records a cut. It draws the two pieces as she types.
import editing { Draft }
import icons { Icon }
import widgets/toasts
import ../../share/bench { positions, Bench, Setup }
import ../../share/evidence { Evidence }
import ../../share/lengths { mm, Length }
import ../../share/pieces { letter, Cut, Saw }
import ../../share/texts { Remark }
import ../../share/wording
import ../../src/cases { CaseFile }
import ./dialogs { Buttons, Frame }
import ./evidence_views { EvidencePicker }
import ./layout { Field }
import ./outlook { Outlook }
import ./shaft_view { PieceDrawing }
import ./stale_forms { going_by, Press }
import ../../src/work

// A cut at about the middle of a piece, for the form to start from.
pub fn halving(bench: Bench, piece: Size, saw: Saw) -> Cut {
  Cut { piece, near_length: Length(max(1, bench.pieces[piece].length.units / 200)), saw }
}

pub view CutDialog(file: CaseFile, suggested: Cut, on.close) {
  var draft = Draft<Cut>.blank().preset((edit start) => start.set(suggested))
  live basis = going_by(file.bench.setup(file.details.saw))
  live cut = @draft.value()
  live piece = @draft.piece.value() else suggested.piece

  // If someone else cuts up the chosen piece, it stays chosen, and the outlook says what happened.
  live choices = positions(file.bench.pieces, _ => true).filter(position => {
    position == @piece or file.bench.pieces[position].is_on_bench()
  })

  live is_safe = @cut is some(cut) and file.bench.refusal(:cut(cut)) is none

  // Each of the saw's fields follows the usual saw, until the analyst touches it.
  var is_waste_typed = false
  var picked = List<Evidence>()

  task follow_usual_saw {
    restart on file.details.saw

    usual = file.details.saw
    if not @is_waste_typed { @draft.saw.waste.set(usual.waste) }
    ticked = @draft.saw.destroys.value() else panic("any choice of boxes is a list")
    @draft.saw.destroys.set(
      evidence.union(evidence.common(ticked, @picked), evidence.difference(usual.destroys, @picked))
    )
  }

  fn record(press: Press<Setup>, entered: Cut, note: Remark) {
    await @basis.send(press, seen => await Server.work.cut(file.id, seen, entered, note))
    toasts.show("Recorded the cut through piece {letter(@piece)}.", kind: :success)
    await on.close()
  }

  <Frame title="Cut a piece" on.close={on.close()}>
    <form edits={edit @draft} key={file.id} on.submit={await record(@basis.press(), form)}>
      <div class="fields">
        <label>
          "Piece to cut"
          <select value={edit @draft.piece}>
            for position in @choices {
              <option value="{position}">
                "{letter(position)}, {mm(file.bench.pieces[position].length)}"
              </option>
            }
          </select>
        </label>
        <Field
          label="Near part (mm)"
          inputmode="decimal"
          value={edit @draft.near_length}
          required
          autofocus
        />
        <Field
          label="Saw's waste (mm)"
          inputmode="decimal"
          value={edit @draft.saw.waste}
          required
          on.input={@is_waste_typed = true}
        />
      </div>
      <div class="preview">
        <Parts bench={file.bench} cut={@cut}/>
        <input
          type="range"
          aria-label="Where to cut"
          min="0"
          max="{file.bench.pieces[@piece].length}"
          step="0.5"
          value={@draft.near_length.text()}
          on.input={if length_in(value) is some(length) { @draft.near_length.set(length) }}
        />
      </div>
      <EvidencePicker
        legend="The saw destroys"
        kinds={edit @draft.saw.destroys}
        on.pick={@picked.push(value)}
      />
      if file.details.saw != suggested.saw {
        <p class="alert warning" role="status">
          <Icon name={icons.slice}/>
          "Since you opened this form, the usual saw has been changed. It now wastes {mm(file.details.saw.waste)} and destroys {wording.kinds_or_nothing(file.details.saw.destroys)}."
        </p>
      }
      if @cut is some(cut) and places_crossed(file.bench, cut) is some(crossed) {
        <p class="alert warning crossed" role="status"><Icon name={icons.map_pin}/>{crossed}</p>
      }
      if @cut is some(cut) { <Outlook file={file} step={:cut(cut)}/> }
      <Field label="Note, if any" name="note"/>
      <p class="muted">"Record a cut before you make it. This can't be undone."</p>
      <Buttons class="primary" disabled={@cut is not none and not @is_safe} on.cancel={on.close()}>
        "Record the cut"
      </Buttons>
    </form>
  </Frame>
}

fn length_in(text: Str) -> Length? { Length.of(try lengths.Mm.read(text)) }

// Names the places that a cut would divide or shorten, if there are any.
fn places_crossed(bench: Bench, cut: Cut) -> Text? {
  (near, far) = try cut.parts(bench.pieces[cut.piece])
  crossed = bench.places.filter(place => place.from < far.start and near.end() < place.to)
  divided = crossed.filter(place => place.length_on(near) > 0 and place.length_on(far) > 0)
  shortened = crossed.filter(place => not divided.has(place))

  var harms = List<Text>()
  if not divided.is_empty() { harms.push("divide {wording.place_names(divided)}") }
  if not shortened.is_empty() { harms.push("shorten {wording.place_names(shortened)}") }
  if harms.is_empty() { none } else { "This cut would {harms.join(", and ")}." }
}

view Parts(bench: Bench, cut: Cut?) {
  <div class="shaft">
    if cut is some(planned) and planned.parts(bench.pieces[planned.piece]) is some((near, far)) {
      for i, part in [near, far] key i {
        <div class="piece" style.flex-grow={F64(part.length)}>
          <PieceDrawing position={bench.pieces.size + i} piece={part} places={bench.places}/>
        </div>
      }
    } else {
      <p class="muted">"The near part is the one that's nearer to the broken end."</p>
    }
  </div>
}
