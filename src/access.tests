import calls { Edit, Seen }
import server/access_test { Customer }
import server/request_search
import server/scenarios { TestClient, anonymous }
import server/two_worlds
import ../share/bench { NewTest, Run, Setup }
import ../share/pieces { Cut, Saw }
import ../share/places { Place }
import ../share/samples { near_the_break }
import ./account { joined, signed_in }
import ./cases { NewCase }
import ./findings { picture }
import ./lab { busy_lab, list_both_tests, open_case, Lab }
import ./main { play }
import ./people { id_of, invited }
import ./state { Details }
import ./work
import ./closing { LogVersion }
import ./decisions { Choice, Question }

// This fails if a user can see or change what's another's, or use what's only for staff. It finds
// each export by itself.
test "each route keeps users apart" with scenarios {
  set_time_limit(5m)
  access_test.run(play, set_up_users, [
    :shared("/_calls/account/join"),
    :shared("/_calls/reset/*"),
  ])
}

// The test above lets a `:shared` route send anything. This one plays a scene twice, changing only
// a secret, and fails if any route then sends an outsider something different.
test "only staff can tell what a member's email address is" with scenarios {
  set_time_limit(5m)
  two_worlds.run(play, worlds => {
    (admin, (bo, _)) = (signed_in("admin"), invited("bo"))
    _ = worlds.secretly_either(
      owner: admin,
      outsiders: [bo, anonymous()],
      () => admin.post_call(Server.people.invite("Ann", "ann@example.com", :client)),
      () => admin.post_call(Server.people.invite("Ann", "amy@example.com", :client)),
    )
    try_meddling(bo, "made-up")
  })
}

test "one client can't tell what's in another's case" with scenarios {
  set_time_limit(5m)
  two_worlds.run(play, worlds => {
    (lab, di) = (busy_lab(), joined("di"))
    own = Lab { ann: lab.ann, cy: di, id: open_case(lab.ann, "di") }
    list_both_tests(lab.ann, own.id)
    _ = worlds.secretly_either(
      owner: lab.ann,
      outsiders: [di, anonymous()],
      () => lab.ann.post_call(Server.decisions.ask(lab.id, 0, "The steel is the wrong grade")),
      () => lab.ann.post_call(Server.decisions.ask(lab.id, 1, "It was overloaded")),
    )
    try_meddling(di, lab.id)
  })
}

// Above, both worlds have as many cases and lines, so it would miss a count that gave those away.
test "one client can't tell that another has a case, or that it's being worked on" with scenarios {
  set_time_limit(5m)
  is_opening = each(true, false)
  two_worlds.run(play, worlds => {
    (lab, di) = (busy_lab(), joined("di"))
    list_both_tests(lab.ann, open_case(lab.ann, "di"))
    lab.run(0, 0)
    new = NewCase { client_id: id_of(lab.ann, "cy"), title: "Axle", length: 80 }
    seen = lab.seen()
    reply = worlds.secretly(owner: lab.ann, outsiders: [di, anonymous()], () => if is_opening {
      lab.ann.post_call(Server.cases.open(new))
    } else {
      lab.ann.post_call(Server.work.run(lab.id, seen, Run { test: 1, piece: 0 }, "Beach marks"))
    })

    try_meddling(di, if is_opening { reply.text_at("") } else { copy lab.id })
  })
}

// two_worlds can't make up these calls by itself.
fn try_meddling(outsider: TestClient, id: Str) {
  (seen, lines) = (Seen.of(Question { test: 0 }), Seen.of(LogVersion { lines: 3 }))
  choice = Seen.of(Choice { question: seen.value, shortage: :no_test })
  setup = Seen.of(Setup { revision: 3, saw: Saw { waste: 2 } })
  replies = [
    outsider.post_call(Server.decisions.give_up(id, choice)),
    outsider.post_call(Server.decisions.keep(id, seen)),
    outsider.post_call(Server.decisions.ask(id, 0, "Why not")),
    outsider.post_call(Server.decisions.withdraw(id, seen)),
    outsider.post_call(Server.findings.add(id, 0, "Nothing")),
    outsider.post_call(Server.work.cut(id, setup, Cut {
      piece: 0,
      near_length: 50,
      saw: Saw { waste: 2 },
    })),
    outsider.post_call(Server.work.run(id, setup, Run { test: 0, piece: 0 })),
    outsider.post_call(Server.closing.close(id, lines, "Nothing")),
    outsider.post_call(Server.closing.reopen(id, lines)),
    outsider.post_call(Server.closing.delete(id, lines)),
  ]

  expect replies.map(reply => reply.status()) == [404, 404, 403, 403, 403, 403, 403, 403, 403, 403]
}

test "no request panics or gets a 500" (seed: request_search.Seed) with scenarios {
  set_time_limit(10m)
  request_search.run(play, seed, set_up_users)
}

// List what a lower role may use after `except`, so that a route that's added later is refused too.
const only_for_admins = """
  /_calls/people/* except /_calls/people/list /_calls/people/invite /_calls/people/withdraw
  /_calls/people/set_disabled
  """

// This is called for each of two users, on one server. If the test can't make an export work, it
// prints a line to add here, and a release waits for that.
fn set_up_users(name: Str) -> Customer {
  (user, signed_out, admin) = (joined(name), joined("old-{name}"), signed_in("admin"))
  expect signed_out.post("/_calls/sign_out", "").status() == 204
  ((clerk, _), (leaver, leaver_id)) =
    (invited("clerk-{name}", :analyst), invited("left-{name}", :analyst))
  admin.send(Server.people.set_role(invited("new-{name}").1, :analyst))
  end_a_case(Lab { ann: clerk, cy: user, id: open_case(clerk, name) }, name)
  work_on_a_case(Lab { ann: clerk, cy: user, id: open_case(clerk, name) }, name)
  Customer {
    people: [user],
    staff: [copy admin, copy clerk],  // They may see every user's data.
    staff_only: [
      "/_calls/people/*", "/_calls/cases/open", "/_calls/cases/clients", "/_calls/work/*",
      "/_calls/closing/*", "/_calls/cases/update", "/_calls/findings/*", "/_calls/decisions/ask",
      "/_calls/decisions/withdraw",
    ],
    refused: [(signed_out, "/_calls/account/my_name"), (clerk, only_for_admins)],
    leavers: [(leaver, admin.new_call(Server.people.set_disabled(leaver_id, true)))],
  }
}

fn end_a_case(lab: Lab, name: Str) {
  lab.ann.send(Server.closing.close(lab.id, lab.lines_seen(), "Nothing for {name}"))
  lab.ann.send(Server.closing.reopen(lab.id, lab.lines_seen()))
  lab.ann.send(Server.closing.delete(lab.id, lab.lines_seen()))
}

fn work_on_a_case(lab: Lab, name: Str) {
  list_both_tests(lab.ann, lab.id)
  lab.run(0, 0)
  lab.ann.send(Server.findings.add(lab.id, 0, "About {name}", picture()))
  expect lab.cy.get("/photos/{lab.id}/4").status() == 200
  details = copy lab.file().details
  edited = Details { ..details, background: "Told by {name}" }
  _ = lab.ann.send(Server.cases.update(lab.id, Edit.of(details, edited)))
  lab.cut(0, 50)
  lab.mark(Place { ..near_the_break, name: "Break of {name}" })
  lab.correct(0, Place { ..near_the_break, name: "Fracture of {name}" })
  lab.ask(1, "For {name}")
  lab.cy.send(Server.decisions.keep(lab.id, lab.question(1), "From {name}"))
  lab.ask(1, "For {name}")
  lab.ann.send(Server.decisions.withdraw(lab.id, lab.question(1)))
  lab.list(NewTest { name: "Runout", length: 10, needs: [:shape], place: 0 })
  lab.give_up(lab.cy, 2)
  lab.ask(1, "For {name}")
}
