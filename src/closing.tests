import calls { Edit }
import server/scenarios { stored_rows }
import ../share/bench { NewTest }
import ./cases
import ./lab { busy_lab, empty_lab, lab_without_findings, no_finding, Lab }
import ./main { play }
import ./old_stores { play_saved_case, store_before_detailed_log }

with scenarios

fn conclude(lab: Lab) {
  lab.ann.send(Server.closing.close(lab.id, lab.lines_seen(), "Fatigue"))
}

test "closing or deleting a case is no way to drop a pending test" {
  play(() => {
    lab = busy_lab()
    lab.run(0, 0)
    expect conclude(lab) fails e
      and e.message == "A case can't be closed while a test is pending: “SEM”."
    expect lab.ann.send(Server.closing.delete(lab.id, lab.lines_seen())) fails e
      and e.message == "A case that has tests or cuts can't be deleted."
  })
}

test "a case isn't closed until each test that was run has a finding" {
  play(() => {
    lab = lab_without_findings()
    expect conclude(lab) fails e and e.message == "{no_finding} “Deposits” and “SEM”."
    lab.ann.send(Server.findings.add(lab.id, 0, "Chlorides"))
    expect conclude(lab) fails e and e.message == "{no_finding} “SEM”."
    lab.ann.send(Server.findings.add(lab.id, 1, "Beach marks"))
    conclude(lab)
    expect lab.file().conclusion == "Fatigue"
  })
}

test "a closed case takes no changes until the lab reopens it" {
  play(() => {
    lab = busy_lab()
    lab.run(0, 0, "Chlorides")
    lab.give_up(lab.cy, 1)
    expect conclude(Lab { ..lab, ann: lab.cy }) fails e and e.kind is :forbidden
    conclude(lab)

    (closed, details) = ("This case has been closed.", lab.file().details)
    expect lab.cut(0, 50) fails e and e.message == closed
    expect lab.list(NewTest { name: "More", length: 1, needs: [:shape] }) fails e
      and e.message == closed
    expect lab.ann.send(Server.findings.add(lab.id, 0, "Late")) fails e and e.message == closed
    expect lab.ann.send(Server.cases.update(lab.id, Edit.of(details, details))) fails e
      and e.message == closed
    expect lab.cy.send(Server.closing.reopen(lab.id, lab.lines_seen())) fails e
      and e.kind is :forbidden

    lab.ann.send(Server.closing.reopen(lab.id, lab.lines_seen()))
    expect lab.ann.send(Server.closing.reopen(lab.id, lab.lines_seen())) fails e
      and e.message == "This case is already open."
    lab.cut(0, 50)
  })
}

test "a conclusion isn't saved by someone who hasn't seen the latest finding" {
  play(() => {
    lab = busy_lab()
    for test in 0..2 { lab.run(Size(test), 0) }
    earlier = lab.lines_seen()
    lab.ann.send(Server.findings.add(lab.id, 1, "It's overload after all"))
    expect lab.ann.send(Server.closing.close(lab.id, earlier, "Fatigue")) fails e
      and e.code == "changed_elsewhere"
  })
}

test "a case that was opened by mistake is deleted with its log, but not by its client" {
  play(() => {
    lab = empty_lab()
    deleting = Server.closing.delete(lab.id, lab.lines_seen())
    expect lab.cy.send(deleting) fails e and e.kind is :forbidden
    lab.ann.send(deleting)
    expect lab.cy.send(Server.cases.list()).is_empty() and stored_rows("log").is_empty()
  })
}

test "a case that was closed with no finding stays closed, and needs one once it's reopened" {
  play_saved_case(store_before_detailed_log, lab => {
    expect lab.file().conclusion == "Fatigue"
    lab.ann.send(Server.closing.reopen(lab.id, lab.lines_seen()))
    expect conclude(lab) fails e and e.message == "{no_finding} “SEM”."
    lab.ann.send(Server.findings.add(lab.id, 1, "Beach marks"))
    conclude(lab)
  })
}
