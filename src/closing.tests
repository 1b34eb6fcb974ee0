import calls { Edit }
import server/scenarios { day, stored_rows, wait }
import ../share/bench { NewTest }
import ./account { signed_in }
import ./cases
import ./main { play, play_with }
import ./state { Details }
import ./work { busy_lab, empty_lab, Lab }

with scenarios

pub fn lines_seen(lab: Lab) -> Seen<LogVersion> {
  Seen.of(LogVersion { lines: lab.file().log.size })
}

fn conclude(lab: Lab) {
  lab.ann.send(Server.closing.close(lab.id, lines_seen(lab), "Fatigue"))
}

test "closing or deleting a case is no way to drop a pending test" {
  play(() => {
    lab = busy_lab()
    lab.run(0, 0)
    expect conclude(lab) fails e
      and e.message == "A case can't be closed while a test is pending: “SEM”."
    expect lab.ann.send(Server.closing.delete(lab.id, lines_seen(lab))) fails e
      and e.message == "A case that has tests or cuts can't be deleted."
  })
}

// The first test was run with no finding and the second with a blank one. The third was given up.
pub fn lab_without_findings() -> Lab {
  lab = busy_lab()
  lab.list(NewTest { name: "Runout", length: 10, needs: [:shape] })
  lab.ask(0, "This is a reason, and no finding")
  lab.run(0, 0)
  lab.run(1, 0, "   ")
  lab.give_up(lab.cy, 2)
  lab
}

pub const no_finding = "A case can't be closed while a test that was run has no finding:"

test "a case isn't closed until each test that was run has a finding" {
  play(() => {
    lab = lab_without_findings()
    expect conclude(lab) fails e and e.message == "{no_finding} “Deposits” and “SEM”."
    lab.ann.send(Server.findings.add(lab.id, 0, "Chlorides"))
    expect conclude(lab) fails e and e.message == "{no_finding} “SEM”."
    lab.ann.send(Server.findings.add(lab.id, 1, "Beach marks"))
    conclude(lab)
    expect lab.file().conclusion == "Fatigue"
  })
}

test "a closed case takes no changes until the lab reopens it" {
  play(() => {
    lab = busy_lab()
    lab.run(0, 0, "Chlorides")
    lab.give_up(lab.cy, 1)
    expect conclude(Lab { ..lab, ann: lab.cy }) fails e and e.kind is :forbidden
    conclude(lab)

    (closed, details) = ("This case has been closed.", lab.file().details)
    expect lab.cut(0, 50) fails e and e.message == closed
    expect lab.list(NewTest { name: "More", length: 1, needs: [:shape] }) fails e
      and e.message == closed
    expect lab.ann.send(Server.findings.add(lab.id, 0, "Late")) fails e and e.message == closed
    expect lab.ann.send(Server.cases.update(lab.id, Edit.of(details, details))) fails e
      and e.message == closed
    expect lab.cy.send(Server.closing.reopen(lab.id, lines_seen(lab))) fails e
      and e.kind is :forbidden

    lab.ann.send(Server.closing.reopen(lab.id, lines_seen(lab)))
    expect lab.ann.send(Server.closing.reopen(lab.id, lines_seen(lab))) fails e
      and e.message == "This case is already open."
    lab.cut(0, 50)
  })
}

test "a conclusion isn't saved by someone who hasn't seen the latest finding" {
  play(() => {
    lab = busy_lab()
    for test in 0..2 { lab.run(Size(test), 0) }
    earlier = lines_seen(lab)
    lab.ann.send(Server.findings.add(lab.id, 1, "It's overload after all"))
    expect lab.ann.send(Server.closing.close(lab.id, earlier, "Fatigue")) fails e
      and e.code == "changed_elsewhere"
  })
}

test "a case that was opened by mistake is deleted with its log, but not by its client" {
  play(() => {
    lab = empty_lab()
    deleting = Server.closing.delete(lab.id, lines_seen(lab))
    expect lab.cy.send(deleting) fails e and e.kind is :forbidden
    lab.ann.send(deleting)
    expect lab.cy.send(Server.cases.list()).is_empty() and stored_rows("log").is_empty()
  })
}

test "an edit to a case's details doesn't overwrite another" {
  play(() => {
    lab = empty_lab()
    was = copy lab.file().details
    _ = lab.ann.send(Server.cases.update(lab.id, Edit.of(was, Details { ..was, title: "Axle" })))
    late = Server.cases.update(lab.id, Edit.of(was, Details { ..was, title: "Spindle" }))
    expect lab.ann.send(late) fails e and e.code == "changed_elsewhere"
    expect lab.file().details.title == "Axle"
  })
}

test "an edit that changes nothing adds no line, even if it lists the saw's damage in another order" {
  play(() => {
    lab = empty_lab()
    var details = copy lab.file().details
    details.saw.destroys = [:stress, :shape, :stress]
    lab.set_details(details)
    expect lab.file().log.size == 1
  })
}

// ## A case that an earlier release saved

// That release wrote this in a scene. In `busy_lab`, it made a cut whose saw destroyed residual
// stress, edited the title, ran Deposits with a finding and SEM without, and closed the case.
const old_store: [u8] = embed "old_store.bin"

pub fn play_old_case(scene: fn(Lab)) { play_saved_case(old_store, scene) }

pub fn play_saved_case(store: [u8], scene: fn(Lab)) {
  play_with([("data/state.1", store)], () => {
    // Every scene makes up the same idempotency keys, so the old ones have to expire.
    wait(day * 2)
    (ann, cy) = (signed_in("ann"), signed_in("cy"))
    scene(Lab { ann, cy, id: cy.send(Server.cases.list())[0].id })
  })
}

test "a case that was closed with no finding stays closed, and needs one once it's reopened" {
  play_old_case(lab => {
    expect lab.file().conclusion == "Fatigue"
    lab.ann.send(Server.closing.reopen(lab.id, lines_seen(lab)))
    expect conclude(lab) fails e and e.message == "{no_finding} “SEM”."
    lab.ann.send(Server.findings.add(lab.id, 1, "Beach marks"))
    conclude(lab)
  })
}
