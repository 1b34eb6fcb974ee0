import test_tabs { css }
import server/scenarios
import ../../share/bench { NewTest }
import ../../share/lengths { Length, Mm }
import ../../share/outcomes { as_shown, face_left }
import ../../share/places { Place }
import ../../share/samples { keyway, near_the_break }
import ../../src/lab { empty_lab, marked_lab, Lab }
import ../../src/main { play }
import ./catalog { common_tests }
import ./page_helpers {
  at_break, at_keyway, follow_order, list_by_form, mark_by_form, names_in, order_on,
  report_after_order,
}
import ./sample_labs {
  charpy, chemistry, deposits, lab_with, list_destructive, metallography, sem, short_lab, tensile,
}

with scenarios, test_tabs

test "the order puts what the saw would spoil first, and names the pieces to come" {
  play(() => {
    lab = empty_lab()
    list_destructive(lab, "Tensile", 60)
    list_destructive(lab, "Impact", 38)
    lab.list(NewTest { name: "Runout", length: 10, needs: [:shape] })
    tab = lab.open_as(lab.cy)
    expect tab.is_visible("Every pending test can be done.")
    expect tab.texts(css(".plan li span")) == ["Runout", "Cut piece A", "Tensile", "Impact"]
    expect tab.texts(css(".plan li small"))
      == ["on piece A", "into B (38 mm) and C (60 mm)", "on piece C", "on piece B"]
    expect not tab.is_visible("Start step 1…")
  })
}

test "when the shaft is too short, it says what the client could give up" {
  play(() => {
    lab = empty_lab()
    list_destructive(lab, "Long", 70)
    list_destructive(lab, "Middle", 40)
    list_destructive(lab, "Short", 20)
    tab = lab.open_as(lab.ann)
    expect tab.has_text(css(".tests"), "No test is safe to run yet.")
    expect tab.has_text(css(".plan"), "which leaves “Long”, “Middle” and “Short”.")
    expect tab.has_text(css(".plan"), "if the client gave up “Long” or “Middle”.")
  })
}

test "following an order that can't do everything doesn't cost the client a second test" {
  play(() => {
    lab = short_lab()
    lab.list(NewTest { name: "Runout", length: 200, needs: [:shape] })
    tab = lab.open_as(lab.ann)
    offer = "The rest would fit if the client gave up “Tensile”."
    expect tab.has_text(css(".plan"), offer)
    _ = follow_order(tab)
    expect tab.has_text(css(".plan"), offer) and names_in(tab, "done") == ["Runout"]
  })
}

// Six specimens that fit three pieces in a way that the planner's search misses.
fn tight_lab() -> Lab {
  lab = empty_lab(length: 495)
  lab.cut(0, 172)
  lab.cut(2, 127)
  for length in [80, 55, 60, 60, 80, 120] { list_destructive(lab, "{length} mm", Length(length)) }
  lab
}

test "the client isn't told to give up a test when a tight plan does them all" {
  play(() => {
    lab = tight_lab()
    tab = lab.open_as(lab.cy)
    expect tab.texts(css(".plan .alert")) == ["Every pending test can be done."]
    expect tab.count(css(".plan li")) == 9 and tab.count(css(".plan .is-cut")) == 3
  })
}

test "inspections that destroy nothing don't make the planner miss a tight plan" {
  play(() => {
    lab = tight_lab()
    for i in 1..=5 {
      lab.list(NewTest { name: "Look {i}", length: 10, needs: [:surface] })
    }

    tab = lab.open_as(lab.cy)
    expect tab.texts(css(".plan .alert")) == ["Every pending test can be done."]
  })
}

// Each piece has 10 mm to spare, which is enough for two of the slices.
test "with too many specimens to be sure, the client isn't told to give one up" {
  play(() => {
    lab = tight_lab()
    for i in 1..=5 { list_destructive(lab, "Slice {i}", 3) }
    tab = lab.open_as(lab.cy)
    expect not tab.has_text(css(".plan"), "gave up")
    expect tab.has_text(css(".plan"), "There may still be a way")
    expect not tab.has_text(css(".plan"), "to go")
  })
}

test "an analyst who keeps taking the first step finishes all ten common tests" {
  set_time_limit(2m)
  play(() => {
    lab = lab_with(common_tests, length: 240)
    tab = lab.open_as(lab.ann)
    expect follow_order(tab).all(it => it == "Safe, and every test can still be done afterward.")
    expect names_in(tab, "done").size == 10
    expect tab.is_visible("No test is pending, so there's nothing to plan.")
  })
}

// ## Tests with places

test "the order takes a specimen from the place, and the report says where it lay" {
  play(() => {
    lab = marked_lab()
    tab = lab.open_as(lab.ann)
    (place, told, with_face) = each(
      (at_keyway, "“Keyway” (140 to 180 mm), on piece E (165 to 180 mm)", "163.00"),
      (at_break, "“Near the break” (0 to 30 mm), on piece D (15 to 30 mm)", "13.00"),
    )

    list_by_form(tab, "Metallography", place: place)
    expect tab.count(css(".plan li")) == 3 and tab.count(css(".plan .is-cut")) == 2
    expect report_after_order(tab) == ["Metallography at {told}."]
    faces = lab.bench().pieces.filter(it => it.is_on_bench() and it.has_face())
    expect faces.map(it => "{it.length}") == [with_face]
  })
}

test "two specimens just fit the keyway, and a hundredth more costs one of them" {
  play(() => {
    lab = marked_lab()
    tab = lab.open_as(lab.ann)
    second = each("19", "19.01")
    for length in ["19", second] {
      list_by_form(tab, "Charpy impact test", place: at_keyway, length: length)
    }

    (one, other) = ("“Charpy impact test”", "“Charpy impact test (2)”")
    if second == "19.01" {
      expect tab.has_text(
        css(".plan"),
        "1 test has to go. The rest would fit if the client gave up {one} or {other}.",
      )
      return
    }

    expect tab.is_visible("Every pending test can be done.")
    tab.click("Cut a piece")
    tab.type("Near part (mm)", "160")
    expect tab.has_text(css(".outlook .warning"), "finds no way to do {one} and {other}.")
    expect tab.is_enabled("Record the cut")
    tab.click("Cancel")
    expect report_after_order(tab).map(text => Text(text.cut_last('(').1 else ""))
      == ["161 to 180 mm).", "140 to 159 mm)."]
  })
}

test "other tests are fitted on both sides of a place, if it leaves them room" {
  play(() => {
    (lab, from) = (empty_lab(length: 199), each(62, 61))
    tab = lab.open_as(lab.ann)
    mark_by_form(tab, "Shoulder", "{from}", "{from + 15}")
    for common in ["Tensile test", "Charpy impact test"] { list_by_form(tab, common) }
    list_by_form(
      tab,
      "Charpy impact test",
      place: "Shoulder, {from} to {from + 15} mm",
      length: "15",
    )
    if from == 61 {
      choice = "“Tensile test”, “Charpy impact test” or “Charpy impact test (2)”"
      expect tab.has_text(
        css(".plan"),
        "1 test has to go. The rest would fit if the client gave up {choice}.",
      )
      return
    }

    expect tab.is_visible("Every pending test can be done.")
    expect report_after_order(tab).map(text => Text(text.cut_last('(').1 else ""))
      == ["79 to 199 mm).", "0 to 60 mm).", "62 to 77 mm)."]
  })
}

test "with nine tests competing around a place, the page says that it isn't sure" {
  play(() => {
    lab = marked_lab()
    for i in 1..=9 {
      lab.list(NewTest {
        name: "Slice {i}",
        length: 15,
        needs: [:strength],
        destroys: [:strength],
        place: 1,
      })
    }

    tab = lab.open_as(lab.cy)
    expect tab.has_text(
      css(".plan"),
      "There may still be a way, since it can't try them all when more than 8 tests compete.",
    )
    lab.give_up(lab.cy, 8)
    tab.reload()
    expect tab.has_text(css(".plan"), "At the fewest, 6 tests have to go.")
  })
}

test "five tests on the marked shaft get three specimens, and leave the face 41 mm" {
  play(() => {
    tests = [
      NewTest { ..deposits, place: 0 },
      sem,
      NewTest { ..metallography, place: 1 },
      tensile,
      charpy,
    ]

    lab = lab_with(tests, places: [near_the_break, keyway])
    expect order_on(lab.open_as(lab.cy)) == [
      "Deposit analysis (EDS) on piece A",
      "SEM fractography on piece A",
      "Cut piece A into B (180 mm) and C (218 mm)",
      "Cut piece B into D (163 mm) and E (15 mm)",
      "Metallography on piece E",
      "Cut piece D into F (41 mm) and G (120 mm)",
      "Tensile test on piece G",
      "Cut piece C into H (156 mm) and I (60 mm)",
      "Charpy impact test on piece I",
    ]
    _ = follow_order(lab.open_as(lab.ann))
    expect lab.bench().pending().is_empty() and face_left(lab.bench()) == 41
  })
}

// ## The fracture face

test "the order takes a specimen from the spare metal, so the fracture face is kept" {
  play(() => {
    lab = lab_with([metallography], length: 300, cut_at: 25)
    tab = lab.open_as(lab.ann)
    expect tab.texts(css(".plan li span")) == ["Cut piece C", "Metallography"]
    expect tab.texts(css(".plan li small")) == ["into D (256 mm) and E (15 mm)", "on piece E"]
  })
}

test "the face does go when that's the only way to do every test" {
  play(() => {
    lab = lab_with([chemistry, tensile], length: 132, cut_at: 10)
    tab = lab.open_as(lab.ann)
    expect tab.is_visible("Every pending test can be done.")
    expect tab.texts(css(".plan li span")) == ["Chemical analysis (OES)", "Tensile test"]
    expect tab.texts(css(".plan li small")) == ["on piece B", "on piece C"]
    tab.click("Run Chemical analysis (OES)")
    expect tab.is_checked("On piece B")
  })
}

test "following the order keeps a fracture face that it showed as kept" {
  play(() => {
    coupling = Place { name: "Coupling", from: 310, to: 350 }
    (near, third) =
      each((Length(236), NewTest { ..metallography, place: 0 }), (Length(217), tensile))

    lab = lab_with([tensile, charpy, third], cut_at: near, places: [coupling])
    _ = follow_order(lab.open_as(lab.ann))
    bench = lab.bench()
    expect bench.pending().is_empty() and face_left(bench) > 0
  })
}

test "a 123 mm shaft is cut to keep the face on 1 mm, and a 122 mm one isn't cut" {
  play(() => {
    (length, rest): (Length, List<Text>) = each(
      (123, ["Cut piece A into B (1 mm) and C (120 mm)", "Tensile test on piece C"]),
      (122, ["Tensile test on piece A"]),
    )

    lab = lab_with([sem, tensile], length: length)
    order = order_on(lab.open_as(lab.cy))
    expect order[0] == "SEM fractography on piece A" and order[1..] == rest
  })
}

// ## Ten millimeters behind the face

// The length that the face ends on. It's the less of what the first order leaves and what following
// it does, and both have to do every test.
fn face_after_order(lab: Lab) -> Mm {
  (bench, saw) = (lab.bench(), lab.file().details.saw)
  shown = as_shown(bench, saw)
  _ = follow_order(lab.open_as(lab.ann))
  followed = lab.bench()
  expect shown.pending().is_empty() and followed.pending().is_empty()
  min(face_left(shown), face_left(followed))
}

fn order_details(lab: Lab) -> List<Text> { lab.open_as(lab.cy).texts(css(".plan li small")) }

test "with metal to spare, the order doesn't saw just behind the face, at first or partway" {
  play(() => {
    (cut_at, tests): (Length, List<NewTest>) = each(
      (125, [tensile, charpy]),
      (80, [metallography, charpy, charpy]),
      (123, [chemistry, tensile, charpy]),
    )

    expect face_after_order(lab_with(tests, cut_at: cut_at)) >= 10
  })
}

test "the long specimen comes from the far piece, which leaves the face 63 mm" {
  play(() => {
    expect order_details(lab_with([tensile, charpy], cut_at: 125)) == [
      "into D (151 mm) and E (120 mm)",
      "on piece E",
      "into F (63 mm) and G (60 mm)",
      "on piece G",
    ]
  })
}

test "a test with a place doesn't make the order saw just behind the face" {
  play(() => {
    seat = Place { name: "Seat", from: 100, to: 140 }
    lab = lab_with([tensile, charpy, NewTest { ..metallography, place: 0 }], places: [seat])
    expect face_after_order(lab) >= 10
  })
}

test "two tests share a specimen, if that leaves the face exactly 10 mm" {
  play(() => {
    lab = lab_with([NewTest { ..metallography, length: 5 }, charpy], length: 72)
    expect order_details(lab) == ["into B (10 mm) and C (60 mm)", "on piece C", "on piece C"]
    expect face_after_order(lab) == 10
  })
}

test "with a hundredth less, each has its own, and the face is kept on what's left" {
  play(() => {
    lab = lab_with([NewTest { ..metallography, length: 5 }, charpy], length: 71.99)
    expect face_after_order(lab) == 2.99
  })
}

test "the order does saw just behind the face if nothing else would keep it" {
  play(() => {
    lab = lab_with([tensile, charpy], length: 186, cut_at: 64)
    expect order_details(lab) == ["on piece C", "into D (2 mm) and E (60 mm)", "on piece E"]
    expect face_after_order(lab) == 2
  })
}

test "the ten common tests get three specimens from the far end, and leave the face 199 mm" {
  play(() => {
    expect order_details(lab_with(common_tests)).filter(it => it.starts_with("into")) == [
      "into B (383 mm) and C (15 mm)",
      "into D (261 mm) and E (120 mm)",
      "into F (199 mm) and G (60 mm)",
    ]
  })
}
