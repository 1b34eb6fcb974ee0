import test_tabs { css, open_tab }
import server/scenarios { anonymous, kill, start }
import ./account { join_by_form, joined, signed_in }
import ./lab { empty_lab, open_case }
import ./main { play }
import ./people { id_of, invited }

with scenarios

test "the lab sees every case, newest first, and a client only their own" {
  play(() => {
    ((ann, _), cy, _) = (invited("ann", :analyst), joined("cy"), joined("di"))
    _ = (open_case(ann, "cy"), open_case(ann, "di"))
    expect ann.send(Server.cases.list()).map(it => it.client) == ["di", "cy"]
    expect cy.send(Server.cases.list()).map(it => it.client) == ["cy"]
    expect anonymous().send(Server.cases.list()) fails e and e.kind is :signed_out
  })
}

test "a case can't be opened for the lab's own people, or for someone who has left" {
  play(() => {
    ((ann, _), (_, cy_id)) = (invited("ann", :analyst), invited("cy"))
    ann.send(Server.people.set_disabled(cy_id, true))
    for name in ["ann", "admin", "cy"] {
      expect open_case(ann, name) fails e and e.message == "Choose one of the lab's clients."
    }
  })
}

test "a case is opened once, even if that's sent again after the server is killed" {
  play(() => {
    (admin, cy) = (signed_in("admin"), joined("cy"))
    opening =
      Server.cases.open(NewCase { client_id: id_of(admin, "cy"), title: "Axle", length: 80 })
    same_call = admin.with_header("idempotency-key", "k1")
    id = same_call.send(opening)
    kill()
    start([])
    expect same_call.send(opening) == id
    expect cy.send(Server.cases.list()).size == 1
  })
}

test "an invitation can be deleted, unless it's for a case's client" {
  play(() => {
    admin = signed_in("admin")
    admin.send(Server.people.invite("Cy", "cy@example.com", :client))
    _ = open_case(admin, "cy")
    expect admin.send(Server.people.withdraw(id_of(admin, "cy"))) fails e
      and e.message.contains("client of a case")

    admin.send(Server.people.invite("Di", "di@example.com", :client))
    admin.send(Server.people.withdraw(id_of(admin, "di")))
    expect admin.send(Server.people.list()).map(it => copy it.name).sorted() == ["Admin", "Cy"]
  })
}

test "an edit to a case's details doesn't overwrite another" {
  play(() => {
    lab = empty_lab()
    was = copy lab.file().details
    _ = lab.ann.send(Server.cases.update(lab.id, Edit.of(was, Details { ..was, title: "Axle" })))
    late = Server.cases.update(lab.id, Edit.of(was, Details { ..was, title: "Spindle" }))
    expect lab.ann.send(late) fails e and e.code == "changed_elsewhere"
    expect lab.file().details.title == "Axle"
  })
}

test "an edit that changes nothing adds no line, even if it lists the saw's damage in another order" {
  play(() => {
    lab = empty_lab()
    var details = copy lab.file().details
    details.saw.destroys = [:stress, :shape, :stress]
    lab.set_details(details)
    expect lab.file().log.size == 1
  })
}

// ## Through the page

test "a newcomer has no cases until the lab opens one" with test_tabs {
  play(() => {
    client = open_tab("/")
    join_by_form(client, "cy")
    expect client.is_visible("No cases yet") and not client.is_visible("Open a case")

    lab = signed_in("admin").open_tab("/")
    lab.click("Open a case")
    lab.type("Title", "Fan shaft")
    lab.type("Client", "cy (cy@example.com)")
    lab.type("Length of the shaft (mm)", "420")
    lab.click("Open the case")
    expect test_tabs.becomes_true(15s, () => client.texts(css("td a")) == ["Fan shaft"])

    open_tab("/").click("Sign out")
    expect client.is_visible("Sign in") and not client.is_visible("Fan shaft")
  })
}
