// The lab's requests that a test be given up, and the client's answers.
import calls
import icons { Icon }
import widgets/toasts
import ../../share/planner { Shortage }
import ../../share/texts { Remark }
import ../../share/wording
import ../../src/cases { CaseFile }
import ../../src/decisions { Choice, Question }
import ./dialogs { Buttons, Frame, Job }
import ./layout { LongField }
import ./stale_forms { going_by, Press }

pub fn question(file: CaseFile, test: Size) -> Question {
  request = file.requests.first_where(it => it.test == test)?.reason
  Question { test, request, place: file.bench.tests[test].place }
}

pub view RequestBanner(file: CaseFile, test: Size, on.start: Job) {
  live name = wording.test_name(file.bench, test)
  live asked = question(file, test)
  live decision = calls.deciding_on(@asked)

  <div class="alert warning request">
    <Icon name={icons.message_circle_question_mark}/>
    <div>
      <b>
        if file.side is :client {
          "The lab asks you to give up “{@name}”."
        } else {
          "Waiting for {file.client} to decide about “{@name}”."
        }
      </b>
      <p class="written">{@asked.request else ""}</p>
    </div>
    if file.side is :client {
      <button aria-label="Keep {@name}" on.click={on.start(:keep(test))}>"Keep it…"</button>
      <button aria-label="Agree to give up {@name}" on.click={on.start(:give_up(test))}>
        "Give it up…"
      </button>
    } else {
      <button
        aria-label="Withdraw the request about {@name}"
        on.click={await Server.decisions.withdraw(file.id, @decision.seen)}
      >
        "Withdraw"
      </button>
    }
  </div>
}

pub view AskDialog(file: CaseFile, test: Size, on.close) {
  <Frame title="Ask to give up {wording.test_names(file.bench, [test])}" on.close={on.close()}>
    <form
      on.submit={
        await Server.decisions.ask(file.id, test, form)
        await on.close()
      }
    >
      <p>"Only {file.client} can give up a test. Until they do, its last piece stays protected."</p>
      <LongField label="Why you're asking" name="reason" required autofocus/>
      <Buttons class="primary" on.cancel={on.close()}>"Send the request"</Buttons>
    </form>
  </Frame>
}

pub view KeepDialog(file: CaseFile, test: Size, on.close) {
  live basis = going_by(question(file, test))

  fn keep(press: Press<Question>, reason: Remark) {
    await @basis.send(press, seen => await Server.decisions.keep(file.id, seen, reason))
    toasts.show("The test stays on the list.", kind: :success)
    await on.close()
  }

  <Frame title="Keep {wording.test_names(file.bench, [test])}" on.close={on.close()}>
    <form on.submit={await keep(@basis.press(), form)}>
      <LongField label="A note for the lab, if you like" name="reason" autofocus/>
      <Buttons class="primary" on.cancel={on.close()}>"Keep this test"</Buttons>
    </form>
  </Frame>
}

pub view GiveUpDialog(file: CaseFile, test: Size, on.close) {
  live wanted = file.bench.tests[test]
  live name = wording.test_name(file.bench, test)
  live asked = question(file, test)
  live shortage = planner.shortage(file.bench, file.details.saw, test)
  live basis = going_by(Choice { question: @asked, shortage: @shortage })

  fn give_up(press: Press<Choice>, reason: Remark) {
    await @basis.send(press, seen => await Server.decisions.give_up(file.id, seen, reason))
    toasts.show("You've given up “{@name}”.")
    await on.close()
  }

  <Frame title="Give up “{@name}”?" on.close={on.close()}>
    <form on.submit={await give_up(@basis.press(), form)}>
      if not @wanted.question.is_blank() {
        <p>"It's meant to answer this: " <i>{@wanted.question}</i></p>
      }
      if @asked.place is some(place) { <p>"Its place is {wording.place_in_full(place)}."</p> }
      if @asked.request is some(reason) { <p class="written">"The lab says: " <i>{reason}</i></p> }
      <p class="shortage" role="status">{advice(@shortage)}</p>
      <p class="alert warning">
        <Icon name={icons.triangle_alert}/>
        "This is final. The lab may then destroy the last piece that this test could use."
      </p>
      <LongField label="A note for the lab, if you like" name="reason"/>
      <Buttons class="danger" on.cancel={on.close()}>"Give up this test"</Buttons>
    </form>
  </Frame>
}

fn advice(shortage: Shortage) -> Text {
  match shortage {
    :no_test => "No test has to go. The lab can do every pending test."
    :tests(now, after) => {
      then = if after == 0 { "none" } else { "{after} still" }
      "At the fewest, {now.with_noun("test has", "tests have")} to go now. If you gave this one up, {then} would."
    }
    :unknown => "It isn't known whether any test has to go, since too many compete for the planner to be sure. There may still be a way to do them all."
  }
}
