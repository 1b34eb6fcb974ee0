// The lab's requests that a test be given up, and the client's answers.
import calls
import icons { Icon }
import widgets/toasts
import ../../share/wording
import ../../src/cases { CaseFile }
import ../../src/decisions { Question }
import ./dialogs { Buttons, Frame, Job }
import ./layout { LongField }
import ./stale_forms { going_by }

pub fn question(file: CaseFile, test: Size) -> Question {
  request = file.requests.first_where(it => it.test == test)?.reason
  Question { test, request, place: file.bench.tests[test].place }
}

pub view RequestBanner(file: CaseFile, test: Size, on.start: Job) {
  live name = wording.test_name(file.bench, test)
  live asked = question(file, test)
  live decision = calls.deciding_on(@asked)

  <div class="alert warning request">
    <Icon name={icons.message_circle_question_mark}/>
    <div>
      <b>
        if file.side is :client {
          "The lab asks you to give up “{@name}”."
        } else {
          "Waiting for {file.client} to decide about “{@name}”."
        }
      </b>
      <p class="written">{@asked.request else ""}</p>
    </div>
    if file.side is :client {
      <button aria-label="Keep {@name}" on.click={on.start(:keep(test))}>"Keep it…"</button>
      <button aria-label="Agree to give up {@name}" on.click={on.start(:give_up(test))}>
        "Give it up…"
      </button>
    } else {
      <button
        aria-label="Withdraw the request about {@name}"
        on.click={await Server.decisions.withdraw(file.id, @decision.seen)}
      >
        "Withdraw"
      </button>
    }
  </div>
}

pub view AskDialog(file: CaseFile, test: Size, on.close) {
  <Frame title="Ask to give up {wording.test_names(file.bench, [test])}" on.close={on.close()}>
    <form
      on.submit={
        await Server.decisions.ask(file.id, test, form)
        await on.close()
      }
    >
      <p>"Only {file.client} can give up a test. Until they do, its last piece stays protected."</p>
      <LongField label="Why you're asking" name="reason" required autofocus/>
      <Buttons class="primary" on.cancel={on.close()}>"Send the request"</Buttons>
    </form>
  </Frame>
}

pub view KeepDialog(file: CaseFile, test: Size, on.close) {
  live basis = going_by(question(file, test))

  <Frame title="Keep {wording.test_names(file.bench, [test])}" on.close={on.close()}>
    <form
      on.submit={
        await Server.decisions.keep(file.id, @basis.seen(), form) catch error {
          fail @basis.refused(error)
        }
        toasts.show("The test stays on the list.", kind: :success)
        await on.close()
      }
    >
      <LongField label="A note for the lab, if you like" name="reason" autofocus/>
      <Buttons class="primary" on.cancel={on.close()}>"Keep this test"</Buttons>
    </form>
  </Frame>
}

pub view GiveUpDialog(file: CaseFile, test: Size, on.close) {
  live wanted = file.bench.tests[test]
  live name = wording.test_name(file.bench, test)
  live asked = question(file, test)
  live basis = going_by(@asked)
  live freed = freed_by(file, test)

  <Frame title="Give up “{@name}”?" on.close={on.close()}>
    <form
      on.submit={
        await Server.decisions.give_up(file.id, @basis.seen(), form) catch error {
          fail @basis.refused(error)
        }
        toasts.show("You've given up “{@name}”.")
        await on.close()
      }
    >
      if not @wanted.question.is_blank() {
        <p>"It's meant to answer this: " <i>{@wanted.question}</i></p>
      }
      if @asked.place is some(place) { <p>"Its place is {wording.place_in_full(place)}."</p> }
      if @asked.request is some(reason) { <p class="written">"The lab says: " <i>{reason}</i></p> }
      if not @freed.is_empty() {
        <p>"Without it, the lab could go ahead with {wording.test_names(file.bench, @freed)}."</p>
      }
      <p class="alert warning">
        <Icon name={icons.triangle_alert}/>
        "This is final. The lab may then destroy the last piece that this test could use."
      </p>
      <LongField label="A note for the lab, if you like" name="reason"/>
      <Buttons class="danger" on.cancel={on.close()}>"Give up this test"</Buttons>
    </form>
  </Frame>
}

// The tests that are on hold now, and would be safe to run without this one.
fn freed_by(file: CaseFile, test: Size) -> List<Size> {
  var without = copy file.bench
  without.give_up(test) catch _ { return [] }
  without.pending().filter(other => {
    file.bench.safe_pieces(other).is_empty() and not without.safe_pieces(other).is_empty()
  })
}
