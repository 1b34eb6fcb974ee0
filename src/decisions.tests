import server/scenarios { checkpoint }
import ../share/bench { NewTest }
import ../share/samples { moved_keyway }
import ./account { mailed_code }
import ./lab { busy_lab, marked_lab }
import ./main { play }

with scenarios

test "asking gives nothing up, and nor does keeping" {
  play(() => {
    lab = busy_lab()
    lab.ask(0, "It holds up the SEM")
    expect lab.ask(0, "Again") fails e and e.message.contains("already been asked")
    expect lab.run(1, 0) fails e and e.message.contains("“Deposits”")

    lab.cy.send(Server.decisions.keep(lab.id, lab.question(0), "The insurer wants it"))
    expect lab.file().requests.is_empty() and lab.bench().pending() == [0, 1]
    expect lab.cy.send(Server.decisions.keep(lab.id, lab.question(0))) fails e
      and e.message == "The lab hasn't asked about that test."
  })
}

test "each side can only play its own part in a request" {
  play(() => {
    lab = busy_lab()
    expect lab.cy.send(Server.decisions.ask(lab.id, 0, "Why not")) fails e and e.kind is :forbidden
    lab.ask(0, "It holds up the SEM")
    expect lab.ann.send(Server.decisions.keep(lab.id, lab.question(0))) fails e
      and e.kind is :forbidden
    expect lab.cy.send(Server.decisions.withdraw(lab.id, lab.question(0))) fails e
      and e.kind is :forbidden
  })
}

test "a test isn't given up for a reason that the lab has since taken back" {
  play(() => {
    lab = busy_lab()
    lab.ask(0, "It holds up the SEM")
    seen = lab.choice(0)
    lab.ann.send(Server.decisions.withdraw(lab.id, lab.question(0)))
    expect lab.cy.send(Server.decisions.give_up(lab.id, seen)) fails e
      and e.code == "changed_elsewhere"
    expect lab.bench().pending() == [0, 1]
  })
}

test "a test isn't given up from a screen that shows its place before a correction" {
  play(() => {
    lab = marked_lab()
    for place in [0, 1] {
      lab.list(NewTest { name: "Etch", length: 10, needs: [:surface], place: Size(place) })
    }

    seen = [lab.choice(0), lab.choice(1)]
    lab.correct(1, moved_keyway)
    expect lab.cy.send(Server.decisions.give_up(lab.id, seen[1])) fails e
      and e.code == "changed_elsewhere"
    lab.cy.send(Server.decisions.give_up(lab.id, seen[0]))
    lab.give_up(lab.cy, 1)
  })
}

test "a request ends when its test is run or given up, and the others stay" {
  play(() => {
    lab = busy_lab()
    for test in 0..2 { lab.ask(Size(test), "We're short of metal") }
    lab.run(0, 0)
    expect lab.file().requests.map(it => it.test) == [1]
    lab.give_up(lab.cy, 1)
    expect lab.file().requests.is_empty()
    expect lab.ask(1, "Again") fails e and e.message == "The client has given up “SEM”."
  })
}

test "the client is mailed a link to the case, and nothing that's in it" {
  play(() => {
    lab = busy_lab()
    since = checkpoint()
    lab.ask(0, "A secret reason")
    expect mailed_code("cy", since) == "https://app.example/cases/{lab.id}"
    mails = since.outgoing_calls("MAIL")
    expect mails.size == 1 and not mails[0].contains("secret") and not mails[0].contains("Deposits")
  })
}
