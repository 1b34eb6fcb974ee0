// The lab's work, by the calls that anyone could send without the page.
import tasks
import server/scenarios { power_loss, start }
import ../share/samples { keyway, moved_keyway, near_the_break }
import ./account { joined, signed_in }
import ./cases
import ./closing
import ./decisions
import ./findings
import ./lab { busy_lab, marked_lab, Lab }
import ./main { play }
import ./people { id_of }

with scenarios

test "a step that takes a test's last piece waits until the client gives that test up" {
  play(() => {
    lab = busy_lab()
    reason = "That would leave no suitable piece for “Deposits”."
    expect lab.run(1, 0) fails e and e.message == reason
    expect lab.cut(0, 50, [:deposits]) fails e and e.message == reason
    lab.give_up(lab.cy, 0)
    lab.run(1, 0)
    expect lab.bench().tests.map(it => it.status) == [:given_up, :done(0)]
  })
}

test "nobody but the client can give up a test, and only while it's pending" {
  play(() => {
    lab = busy_lab()
    for staff in [copy lab.ann, signed_in("admin")] {
      expect lab.give_up(staff, 0) fails e and e.message == "Only the client can decide that."
    }

    expect lab.give_up(joined("di"), 0) fails e and e.kind is :not_found
    lab.run(0, 0)
    expect lab.give_up(lab.cy, 0) fails e and e.message == "“Deposits” has already been run."
    expect lab.give_up(lab.cy, 2) fails e and e.message == "This case has no such piece or test."
  })
}

test "a client can't do the lab's work, even once they're an analyst" {
  play(() => {
    (lab, admin) = (busy_lab(), signed_in("admin"))
    as_cy = Lab { ..lab, ann: lab.cy }
    expect as_cy.run(0, 0) fails e and e.kind is :forbidden
    admin.send(Server.people.set_role(id_of(admin, "cy"), :analyst))
    expect as_cy.cut(0, 50) fails e and e.message.contains("You're this case's client")
    lab.give_up(lab.cy, 0)
  })
}

test "a mistake is refused in plain words" {
  play(() => {
    lab = busy_lab()
    expect lab.cut(0, 98) fails e and e.message.starts_with("Piece A is 100 mm long, so")
    lab.cut(0, 85)
    expect lab.cut(0, 30) fails e and e.message == "Piece A has already been cut up."
    expect lab.run(1, 2) fails e and e.message == "Piece C is shorter than 20 mm."
    lab.cut(1, 30)
    expect lab.run(1, 4) fails e and e.message == "Piece E has no fracture face."
    too_long = NewTest { name: "Runout", length: 54, needs: [:shape] }
    expect lab.list(too_long) fails e and e.message.starts_with("No piece is both long enough")
  })
}

test "a step from a screen that's out of date isn't recorded" {
  play(() => {
    lab = busy_lab()
    lab.cut(0, 50)
    lab.mark(Place { name: "Collar", from: 60, to: 70 })
    earlier = lab.seen()
    match each(0..7) {
      0 => lab.give_up(lab.cy, 1)
      1 => lab.list(NewTest { name: "Runout", length: 10, needs: [:shape] })
      2 => lab.cut(1, 25)
      3 => lab.mark(near_the_break)
      4 => lab.correct(0, Place { name: "Collar", from: 65, to: 75 })
      5 => lab.set_saw(Saw { waste: 5 })
      else => lab.run(1, 1)
    }

    // Each of these would still be safe.
    (run, cut) =
      (Run { test: 0, piece: 2 }, Cut { piece: 2, near_length: 20, saw: Saw { waste: 2 } })
    expect lab.ann.send(Server.work.run(lab.id, earlier, run)) fails e
      and e.code == "changed_elsewhere"
    expect lab.ann.send(Server.work.cut(lab.id, earlier, cut)) fails e
      and e.code == "changed_elsewhere"
  })
}

// How many milliseconds each of two people waits before they send. A simulation of a whole scene
// only tries about ten orders by itself, and each of these gives it more.
type Lag = Int where 0 <= it <= 12
type Lags = [Lag; 2]

test "two analysts who each spoil one of the last two pieces can't both succeed" (lags: Lags) {
  play(() => {
    lab = busy_lab()
    lab.cut(0, 50)
    (analysts, seen) = ([copy lab.ann, signed_in("admin")], lab.seen())
    wet_saw = Saw { waste: 2, destroys: [:deposits] }
    replies = simulate(only: [], () => tasks.map_index(2, i => {
      _ = tasks.sleep(Duration.from_ms(lags[i]))
      cut = Cut { piece: i + 1, near_length: 25, saw: wet_saw }
      analysts[i].post_call(Server.work.cut(lab.id, seen, cut))
    }))

    expect replies.count(reply => reply.status() < 300) == 1

    // A fresh look doesn't help the loser, since theirs is now the last piece with deposits.
    last = lab.bench().on_bench()[0]
    expect lab.cut(last, 25, [:deposits]) fails e and e.message.contains("“Deposits”")
  })
}

test "a test that's run as the client gives it up ends as one or the other" (lags: Lags) {
  play(() => {
    lab = busy_lab()
    (seen, choice) = (lab.seen(), lab.choice(0))
    replies = simulate(only: [], () => tasks.map_index(2, i => {
      _ = tasks.sleep(Duration.from_ms(lags[i]))
      if i == 0 {
        lab.ann.post_call(Server.work.run(lab.id, seen, Run { test: 0, piece: 0 }))
      } else {
        lab.cy.post_call(Server.decisions.give_up(lab.id, choice))
      }
    }))

    expect replies.count(reply => reply.status() < 300) == 1
    expect lab.bench().tests[0].status
      == if replies[0].status() < 300 { :done(0) } else { :given_up }
  })
}

test "the pieces and the tests outlast a power cut" {
  play(() => {
    lab = busy_lab()
    lab.cut(0, 20.25)
    lab.run(1, 1)
    before = lab.bench()
    power_loss()
    start([])
    expect lab.bench() == before and before.pieces.map(it => it.length) == [100, 20.25, 77.75]
  })
}

test "the log has each step, its author and its findings, and the client reads the same" {
  play(() => {
    lab = busy_lab()
    expect lab.ann.send(Server.findings.add(lab.id, 0, "Too soon")) fails e
      and e.message == "Only a test that has been run can have a finding."
    lab.run(0, 0, "Chlorides")
    lab.ann.send(Server.findings.add(lab.id, 0, "And sulfur"))
    lab.cy.send(Server.decisions.give_up(lab.id, lab.choice(1), "That's enough"))

    log = lab.cy.send(Server.cases.file(lab.id)).log
    expect log == lab.ann.send(Server.cases.file(lab.id)).log
    expect log.map(line => "{line.author}: {line.note}")[3..]
      == ["ann: Chlorides", "ann: And sulfur", "cy: That's enough"]
    expect log.map(line => line.event)[..3] == [:opened([]), :listed(0), :listed(1)]
  })
}

// ## Places

test "a place has to lie within the shaft as it arrived, and have a name of its own" {
  play(() => {
    lab = marked_lab()
    lab.cut(0, 175)
    shoulder = Place { name: "Shoulder", from: 170, to: 190 }
    thread = Place { name: "Thread", from: 390, to: 400 }
    for place in [Place { ..thread, from: 200, to: 200 }, Place { ..thread, to: 389 }] {
      expect lab.mark(place) fails e and e.message.starts_with("A place has to end further")
    }

    expect lab.mark(Place { ..thread, to: 400.01 }) fails e
      and e.message == "The shaft was only 400 mm long when it arrived."
    for name in ["keyway", " Key way"] {
      expect lab.mark(Place { ..thread, name: Text(name) }) fails e
        and e.message == "This case already has a place called “Keyway”."
    }

    // The page's types can't even hold these.
    call = lab.ann.new_call(Server.work.mark_place(lab.id, thread))
    for (good, bad) in [("Thread", " "), ("390", "-1")] {
      expect lab.ann.post("/_calls/work/mark_place", call.body.replace(good, bad)).status() == 400
    }

    for place in [shoulder, thread] { lab.mark(place) }
    expect lab.bench().places == [near_the_break, keyway, shoulder, thread]
  })
}

test "only the lab marks a place, on an open case, which can then still be deleted" {
  play(() => {
    (lab, admin) = (marked_lab(), signed_in("admin"))
    (as_cy, thread) = (Lab { ..lab, ann: lab.cy }, Place { name: "Thread", from: 390, to: 400 })
    expect as_cy.mark(thread) fails e and e.kind is :forbidden
    admin.send(Server.people.set_role(id_of(admin, "cy"), :analyst))
    expect as_cy.mark(thread) fails e and e.message.contains("You're this case's client")

    lab.ann.send(Server.closing.close(lab.id, lab.lines_seen(), "Fatigue"))
    expect lab.mark(thread) fails e and e.message == "This case has been closed."
    lab.ann.send(Server.closing.reopen(lab.id, lab.lines_seen()))
    lab.ann.send(Server.closing.delete(lab.id, lab.lines_seen()))
    expect lab.file() fails e and e.kind is :not_found
  })
}

test "a test is listed at one of its own case's places, if a piece has enough of that" {
  play(() => {
    lab = marked_lab()
    cracks = NewTest { name: "Cracks", length: 40, needs: [:surface], place: 1 }
    expect lab.list(NewTest { ..cracks, place: 2 }) fails e
      and e.message == "This case has no such place."
    expect lab.second_case().list(cracks) fails e and e.message == "This case has no such place."
    expect lab.list(NewTest { ..cracks, length: 40.01 }) fails e
      and e.message
        == "No piece that has the evidence for this test has enough of its length inside “Keyway” (140 to 180 mm)."

    lab.list(cracks)
    expect lab.bench().tests.map(it => copy it.place) == [some(keyway)]
    expect lab.cut(0, 160) fails e
      and e.message == "That would leave no suitable piece for “Cracks” at “Keyway”."
  })
}

// ## Corrections

test "a corrected place lies within the shaft and has a name of its own, which frees its old one" {
  play(() => {
    lab = marked_lab()
    drive = Place { ..keyway, name: "Drive keyway" }
    for place in [Place { ..keyway, name: "Key way" }, drive] { lab.correct(1, place) }
    lab.mark(keyway)

    expect lab.correct(1, Place { ..drive, name: "near the BREAK" }) fails e
      and e.message == "This case already has a place called “Near the break”."
    expect lab.correct(1, Place { ..drive, from: 180 }) fails e
      and e.message.starts_with("A place has to end further")
    expect lab.correct(1, Place { ..drive, to: 400.01 }) fails e
      and e.message == "The shaft was only 400 mm long when it arrived."
    slot = Place { ..drive, name: "Slot", from: 141.25 }
    expect lab.ann.send(Server.work.correct_place(lab.id, lab.version(3), slot)) fails e
      and e.message == "This case has no such place."

    // The page's types can't even hold these.
    call = lab.ann.new_call(Server.work.correct_place(lab.id, lab.version(1), slot))
    for (good, bad) in [("Slot", " "), ("141.25", "-1")] {
      expect lab.ann.post("/_calls/work/correct_place", call.body.replace(good, bad)).status()
        == 400
    }

    expect lab.bench().places == [near_the_break, drive, keyway] and lab.file().log.size == 6
  })
}

test "only the lab corrects a place, on an open case, which can then still be deleted" {
  play(() => {
    (lab, admin) = (marked_lab(), signed_in("admin"))
    as_cy = Lab { ..lab, ann: lab.cy }
    expect as_cy.correct(1, moved_keyway) fails e and e.kind is :forbidden
    admin.send(Server.people.set_role(id_of(admin, "cy"), :analyst))
    expect as_cy.correct(1, moved_keyway) fails e
      and e.message.contains("You're this case's client")

    lab.ann.send(Server.closing.close(lab.id, lab.lines_seen(), "Fatigue"))
    expect lab.correct(1, moved_keyway) fails e and e.message == "This case has been closed."
    lab.ann.send(Server.closing.reopen(lab.id, lab.lines_seen()))
    lab.correct(1, moved_keyway)
    lab.ann.send(Server.closing.delete(lab.id, lab.lines_seen()))
    expect lab.file() fails e and e.kind is :not_found
  })
}

test "a correction that takes a test's last piece waits until the client gives that test up" {
  play(() => {
    lab = marked_lab()
    lab.list(NewTest { name: "Cracks", length: 40, needs: [:surface], place: 1 })
    lab.cut(0, 180)
    expect lab.correct(1, moved_keyway) fails e
      and e.message == "That would leave no suitable piece for “Cracks” at “Keyway”."
    lab.give_up(lab.cy, 0)
    lab.correct(1, moved_keyway)
    expect lab.bench().tests[0].place == moved_keyway
  })
}

test "two analysts can correct different places at once, but not the same one" (lags: Lags) {
  play(() => {
    (lab, other) = (marked_lab(), Size(each(0, 1)))
    (analysts, was) = ([copy lab.ann, signed_in("admin")], copy lab.bench().places)
    seen = [lab.version(0), lab.version(1)]
    sent = [(Size(1), copy moved_keyway), (other, Place { ..was[other], to: 181 })]
    replies = simulate(only: [], () => tasks.map_index(2, i => {
      _ = tasks.sleep(Duration.from_ms(lags[i]))
      (position, place) = sent[i]
      analysts[i].post_call(Server.work.correct_place(lab.id, seen[position], place))
    }))

    saved = replies.count(reply => reply.status() < 300)
    expect saved == (if other == 1 { 1 } else { 2 }) and lab.file().log.size == 3 + saved
    for i, (position, place) in sent {
      expect (lab.bench().places[position] == place) == (replies[i].status() < 300)
    }
  })
}
