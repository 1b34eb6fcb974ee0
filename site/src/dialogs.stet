// The dialogs that a case's screen can open, and the frame that they share.
import widgets/dialog
import ../../share/bench { Run }
import ../../share/pieces { Cut }
import ../../src/cases { CaseFile }
import ./case_dialogs { CloseDialog, DetailsDialog }
import ./cut_dialog { CutDialog }
import ./findings { FindingDialog }
import ./place_dialog { CorrectPlaceDialog, MarkPlaceDialog }
import ./requests { AskDialog, GiveUpDialog, KeepDialog }
import ./run_dialog { RunDialog }
import ./test_dialog { ListTestDialog }

pub type Job =
  | mark_place
  | correct_place(Size)
  | list_test
  | cut(Cut)
  | run(Run)
  | add_finding(test: Size)
  | ask(test: Size)
  | keep(test: Size)
  | give_up(test: Size)
  | edit_details
  | close

pub view JobDialog(file: CaseFile, job: Job, on.close) {
  match job {
    :mark_place => <MarkPlaceDialog file={file} on.close={on.close()}/>
    :correct_place(place) => <CorrectPlaceDialog
      file={file}
      position={place}
      on.close={on.close()}
    />
    :list_test => <ListTestDialog file={file} on.close={on.close()}/>
    :cut(cut) => <CutDialog file={file} suggested={cut} on.close={on.close()}/>
    :run(run) => <RunDialog file={file} suggested={run} on.close={on.close()}/>
    :add_finding(test) => <FindingDialog file={file} test={test} on.close={on.close()}/>
    :ask(test) => <AskDialog file={file} test={test} on.close={on.close()}/>
    :keep(test) => <KeepDialog file={file} test={test} on.close={on.close()}/>
    :give_up(test) => <GiveUpDialog file={file} test={test} on.close={on.close()}/>
    :edit_details => <DetailsDialog file={file} on.close={on.close()}/>
    :close => <CloseDialog file={file} on.close={on.close()}/>
  }
}

// Once a form has an entry, a click beside it does nothing, and Escape asks first.
pub view Frame(title: Str, children: view(), on.close) {
  var has_entry = false

  action ask_to_discard() {
    skip if running

    is_discarded = await dialog.confirm(
      "Discard what you've entered?",
      accept: "Discard",
      decline: "Keep editing",
      is_destructive: true,
    )
    if is_discarded { on.close() }

    // The Escape that declines the question can reach this dialog too, and mustn't ask again.
    _ = await Window.next_frame()
  }

  // The dialog sends `on.close` for both, and `on.cancel` for Escape alone.
  <dialog.Dialog
    class="job"
    aria-label={title}
    on.input={@has_entry = true}
    on.close={if not @has_entry { on.close() }}
    on.cancel={if @has_entry { ask_to_discard() }}
  >
    <h2>{title}</h2>
    children()
  </dialog.Dialog>
}

// A form's last row. The attributes go to the button that sends it.
pub view Buttons(children: view(), on.cancel, ...button) {
  <footer>
    <button type="button" on.click={on.cancel()}>"Cancel"</button>
    <button ...>children()</button>
  </footer>
}
