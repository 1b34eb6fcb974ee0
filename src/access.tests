import server/access_test { Customer }
import server/scenarios { anonymous }
import server/two_worlds
import ./account { joined, signed_in }
import ./cases { open_case }
import ./findings { picture }
import ./main { play }
import ./people { invited }
import ./work { list_both_tests, Lab }
import ./decisions

// This fails if a user can see or change what's another's, or use what's only for staff. It finds
// each export by itself.
test "each route keeps users apart" with scenarios {
  set_time_limit(5m)
  access_test.run(play, set_up_users, [
    :shared("/_calls/account/join"),
    :shared("/_calls/reset/*"),
  ])
}

// The test above lets a `:shared` route send anything. This one plays a scene twice, changing only
// a secret, and fails if any route then sends an outsider something different. Copy it for each
// thing that your app hides, such as a private title or a bid.
test "only staff can tell what a member's email address is" with scenarios {
  set_time_limit(5m)
  two_worlds.run(play, worlds => {
    (admin, (bo, _)) = (signed_in("admin"), invited("bo"))
    _ = worlds.secretly_either(
      owner: admin,
      outsiders: [bo, anonymous()],
      () => admin.post_call(Server.people.invite("Ann", "ann@example.com", :client)),
      () => admin.post_call(Server.people.invite("Ann", "amy@example.com", :client)),
    )
  })
}

// List what a lower role may use after `except`, so that a route that's added later is refused too.
const only_for_admins = """
  /_calls/people/* except /_calls/people/list /_calls/people/invite /_calls/people/withdraw
  /_calls/people/set_disabled
  """

// This is called for each of two users, on one server. If the test can't make an export work, it
// prints a line to add here, and a release waits for that.
fn set_up_users(name: Str) -> Customer {
  (user, signed_out, admin) = (joined(name), joined("old-{name}"), signed_in("admin"))
  expect signed_out.post("/_calls/sign_out", "").status() == 204
  ((clerk, _), (leaver, leaver_id)) =
    (invited("clerk-{name}", :analyst), invited("left-{name}", :analyst))
  lab = Lab { ann: clerk, cy: user, id: open_case(clerk, name) }
  list_both_tests(clerk, lab.id)
  lab.run(0, 0)
  clerk.send(Server.findings.add(lab.id, 0, "About {name}", picture()))
  expect user.get("/photos/{lab.id}/4").status() == 200
  lab.ask(1, "For {name}")
  user.send(Server.decisions.keep(lab.id, lab.question(1), "From {name}"))
  lab.ask(1, "For {name}")
  clerk.send(Server.decisions.withdraw(lab.id, lab.question(1)))
  lab.ask(1, "For {name}")
  Customer {
    people: [user],
    staff: [copy admin, copy clerk],  // They may see every user's data.
    staff_only: [
      "/_calls/people/*", "/_calls/cases/open", "/_calls/cases/clients", "/_calls/work/*",
      "/_calls/closing/*", "/_calls/cases/update", "/_calls/findings/*", "/_calls/decisions/ask",
      "/_calls/decisions/withdraw",
    ],
    refused: [(signed_out, "/_calls/account/my_name"), (clerk, only_for_admins)],
    leavers: [(leaver, admin.new_call(Server.people.set_disabled(leaver_id, true)))],
  }
}
