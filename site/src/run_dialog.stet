// The form in which an analyst records a test, on a piece that she chooses.
import widgets/toasts
import ../../share/bench { Run }
import ../../share/lengths { mm }
import ../../share/pieces { letter }
import ../../share/texts { Remark }
import ../../share/wording
import ../../src/cases { CaseFile }
import ./dialogs { Buttons, Frame }
import ./layout { LongField }
import ./outlook { Outlook }
import ./stale_forms { going_by }
import ../../src/work

pub view RunDialog(file: CaseFile, suggested: Run, on.close) {
  var piece = suggested.piece
  live test = file.bench.tests[suggested.test]
  live name = wording.test_name(file.bench, suggested.test)
  live run = Run { test: suggested.test, piece: @piece }
  live basis = going_by(file.bench.setup(file.details.saw))

  fn record(finding: Remark) {
    press = @basis.press()
    await @basis.send(press, seen => await Server.work.run(file.id, seen, @run, finding))
    toasts.show("Recorded “{@name}” on piece {letter(@piece)}.", kind: :success)
    await on.close()
  }

  <Frame title="Run “{@name}”" on.close={on.close()}>
    // allow(unchecked-edit): It only adds a finding, and its `Seen` covers the choice of piece.
    <form on.submit={await record(form)}>
      <fieldset class="choices">
        <legend>"On which piece?"</legend>
        if @test.place is some(place) {
          <small>"It has to have {mm(@test.length)} inside {wording.place_in_full(place)}."</small>
        }
        for position in file.bench.pieces_for(@test) {
          choice = file.bench.pieces[position]
          loses = @test.destroys.filter(kind => not choice.lost.has(kind))
          <label>
            <input
              type="radio"
              aria-label="On piece {letter(position)}"
              checked={@piece == position}
              on.change={@piece = position}
            />
            <span>
              <b>"Piece {letter(position)}, {mm(choice.length)}"</b>
              <small>
                if loses.is_empty() {
                  "It loses nothing."
                } else {
                  "It loses its {wording.kinds(loses)}."
                }
              </small>
            </span>
          </label>
        }
      </fieldset>
      <Outlook file={file} step={:run(@run)}/>
      <LongField label="Finding, if you have it yet" name="finding"/>
      <p class="muted">"Record a test before you begin it. This can't be undone."</p>
      <Buttons
        class="primary"
        disabled={file.bench.refusal(:run(@run)) is not none}
        on.cancel={on.close()}
      >
        "Record the test"
      </Buttons>
    </form>
  </Frame>
}
