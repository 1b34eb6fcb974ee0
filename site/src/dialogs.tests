// Leaving a form by a click beside it, by Escape and by Cancel.
import test_tabs { css, wait, BrowserTab }
import server/scenarios
import ../../share/bench { NewTest }
import ../../share/pieces { Saw }
import ../../share/samples { moved_keyway }
import ../../src/lab { busy_lab, list_both_tests, marked_lab, png, Lab }
import ../../src/main { play }
import ./page_helpers { a_cut, a_run, open_form }

with scenarios, test_tabs

fn click_beside(tab: BrowserTab) {
  tab.point_at(css("dialog.job"), -5.0, -5.0)
  tab.pointer_down()
  tab.pointer_up()
}

const fatigue = "Fatigue from the keyway corner."

test "a conclusion or a finding outlasts a click beside its form, and Escape asks first" {
  play(() => {
    lab = busy_lab()
    for test in 0..2 { lab.run(Size(test), 0, "Nothing unusual") }
    tab = lab.open_as(lab.ann)
    (open, field, send) = each(
      ("Close the case", "Conclusion: why did the shaft break?", "Close with this conclusion"),
      ("Add a finding to SEM", "Finding", "Add this finding"),
    )

    tab.click(open)
    tab.type(field, fatigue)
    click_beside(tab)
    expect tab.count(css("dialog")) == 1 and tab.value(field) == fatigue

    tab.press("escape")
    tab.click("Keep editing")
    tab.click(send)
    expect lab.file().log.last()?.note == fatigue
  })
}

// ## Every form, and every kind of field

// A form, a field of it, and what to enter there. With nothing to enter, the field is clicked.
const entries: [(Job, Str, Str)] = [
  (:mark_place, "Name", "Thread"),
  (:correct_place(1), "To (mm)", "181"),
  (:list_test, "Start from a common test", "Metallography"),
  (a_cut, "Where to cut", "50"),
  (a_cut, "The saw destroys: shape", ""),
  (a_run, "On piece C", ""),
  (:add_finding(2), "A photo, of up to 10 MB", "face.png"),
  (:ask(0), "Why you're asking", "We're short of metal"),
  (:keep(1), "A note for the lab, if you like", "The insurer wants it"),
  (:give_up(1), "A note for the lab, if you like", "Go ahead"),
  (:edit_details, "What happened", "It broke at start-up"),
  (:close, "Conclusion: why did the shaft break?", fatigue),
]

// A case on which this form can be opened, and a tab of someone who can open it.
fn tab_for(job: Job) -> (Lab, BrowserTab) {
  lab = marked_lab()
  lab.cut(0, 100)
  if job is not :close {
    list_both_tests(lab.ann, lab.id)
    lab.list(NewTest { name: "Look", length: 10, needs: [:surface] })
    lab.run(2, 1)
    lab.ask(1, "Is it still needed?")
  }

  person = if job is :keep(_) | :give_up(_) { copy lab.cy } else { copy lab.ann }
  tab = lab.open_as(person)
  (lab, tab)
}

fn is_closed(tab: BrowserTab) -> Bool { tab.count(css("dialog")) == 0 }

test "an entry in any form is only thrown away by Cancel, or by a yes" {
  set_time_limit(3m)
  play(() => {
    (job, field, text) = each(entries)
    (lab, tab) = tab_for(job)
    tab.add_file("face.png", "image/png", png())
    for is_canceled in [false, true] {
      open_form(tab, lab, job)
      if text == "" { tab.click(field) } else { tab.type(field, text) }
      entered = tab.screen()
      click_beside(tab)
      expect tab.screen() == entered
      for _ in 0..2 {
        tab.press("escape")
        if is_canceled { tab.press("escape") } else { tab.click("Keep editing") }
        expect tab.screen() == entered
      }

      if not is_canceled { tab.press("escape") }
      tab.click(if is_canceled { "Cancel" } else { "Discard" })
      expect is_closed(tab)
    }
  })
}

test "a form with no entry closes at once, even if a colleague's change has filled it in" {
  set_time_limit(3m)
  play(() => {
    (job, _, _) = each(entries)
    (lab, tab) = tab_for(job)
    open_form(tab, lab, job)
    click_beside(tab)
    expect is_closed(tab)

    open_form(tab, lab, job)
    lab.correct(1, moved_keyway)
    lab.set_saw(Saw { waste: 5 })
    wait(15s)
    tab.press("escape")
    expect is_closed(tab)
  })
}

test "Escape asks nothing while a form is being saved" {
  play(() => {
    (lab, tab) = tab_for(:close)
    open_form(tab, lab, :close)
    tab.type("Conclusion: why did the shaft break?", fatigue)
    tab.set_network(:late_request(3s))
    tab.click("Close with this conclusion")
    tab.press("escape")
    wait(1s)
    expect not tab.is_visible("Discard")
    wait(15s)
    expect is_closed(tab) and lab.file().conclusion == fatigue
  })
}
