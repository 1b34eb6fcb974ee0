// Where the page says that a finished test ran, once its place has been corrected.
import random
import test_tabs { css, wait }
import server/scenarios { kill, start }
import ../../share/bench { NewTest }
import ../../share/samples { keyway, moved_keyway, near_the_break }
import ../../src/lab { marked_lab }
import ../../src/main { play }
import ./page_helpers { correct_keyway }
import ./sample_labs { chemistry, common_test, metallography }

with scenarios, test_tabs

test "a test that was run says so if its piece is short of the corrected place" {
  play(() => {
    lab = marked_lab()
    lab.list(NewTest { name: "Etch", length: 15, needs: [:surface], place: 1 })
    lab.cut(0, 160)
    lab.run(0, 1, "Cracked")
    tab = lab.open_as(lab.ann)
    since = " The place has been corrected since, and"
    (from, told) = each(
      ("145", ""),
      ("145.01", "{since} only 14.99 mm of that piece lies inside it."),
      ("160", "{since} none of that piece lies inside it."),
    )

    correct_keyway(tab, lab, "Slot", from, "185")
    expect tab.texts(css(".verdict")) == ["Run on piece B.{told}"]
    tab.click("Report")
    expect tab.texts(css(".outcome")) == [
      "Etch ran at “Keyway” (140 to 180 mm), which is now “Slot” ({from} to 185 mm), on piece B (0 to 160 mm).{told}",
    ]
  })
}

test "the card and the report don't move a finished test along with its place" {
  play(() => {
    lab = marked_lab()
    lab.list(NewTest { ..metallography, place: 1 })
    lab.run(0, 0, "Clean")
    lab.correct(1, Place { name: "Thread", from: 380, to: 400 })
    kill()
    start([])

    tab = lab.open_as(lab.cy)
    both = "at “Keyway” (140 to 180 mm), which is now “Thread” (380 to 400 mm)"
    expect tab.texts(css(".test-place")) == ["Ran {both}"]
    tab.click("Report")
    expect tab.texts(css(".outcome")) == ["Metallography ran {both}, on piece A (0 to 400 mm)."]

    lab.correct(1, keyway)
    wait(15s)
    expect tab.texts(css(".outcome"))
      == ["Metallography at “Keyway” (140 to 180 mm), on piece A (0 to 400 mm)."]
    tab.click("Tests")
    expect tab.texts(css(".test-place")) == ["At “Keyway” (140 to 180 mm)"]
  })
}

test "a correction from before a test was run isn't mentioned" {
  play(() => {
    lab = marked_lab()
    lab.list(NewTest { ..metallography, place: 1 })
    lab.correct(1, moved_keyway)
    lab.run(0, 0, "Clean")
    tab = lab.open_as(lab.cy)
    expect tab.texts(css(".test-place, .verdict"))
      == ["At “Keyway” (145 to 185 mm)", "Run on piece A."]
    tab.click("Report")
    expect tab.texts(css(".outcome"))
      == ["Metallography at “Keyway” (145 to 185 mm), on piece A (0 to 400 mm)."]
  })
}

test "when two places swap their names and ends, the report and the log keep where each test ran" {
  play(() => {
    lab = marked_lab()
    lab.list(NewTest { ..metallography, place: 1 })
    lab.list(NewTest { ..common_test("Hardness traverse"), place: 0 })
    lab.list(NewTest { ..chemistry, place: 1 })
    lab.give_up(lab.cy, 2)
    lab.cut(0, 100, [:shape, :stress])
    lab.run(0, 2, "Clean")
    lab.run(1, 1, "Hard enough")
    lab.correct(1, Place { ..keyway, name: "Slot" })
    lab.correct(0, keyway)
    lab.correct(1, near_the_break)

    tab = lab.open_as(lab.cy, query: "show=report")
    (near, far) = ("“Near the break” (0 to 30 mm)", "“Keyway” (140 to 180 mm)")
    outside = "The place has been corrected since, and none of that piece lies inside it."
    expect tab.texts(css(".outcome")) == [
      "Metallography ran at {far}, which is now {near}, on piece C (102 to 400 mm). {outside}",
      "Hardness traverse ran at {near}, which is now {far}, on piece B (0 to 100 mm). {outside}",
      "Chemical analysis (OES) at {near}: given up by cy.",
    ]
    tab.click("Log")
    expect tab.is_visible("Ran “Metallography” at “Keyway” on piece C")
  })
}

fn in_full(place: Place) -> Text {
  "“{place.name}” ({place.from.units / 100} to {place.to.units / 100} mm)"
}

// There are few names and ends, so places often swap them or get their own back.
test "whatever is corrected before and after, each finished test is told where it ran" (seed: Int) {
  set_time_limit(3m)
  play(() => {
    var rng = random.new(seed), ran_at = List<Place>()
    lab = marked_lab()
    for test in 0..4 {
      lab.list(NewTest {
        name: "Look {test}",
        length: 10,
        needs: [:surface],
        place: Size(test % 2),
      })
    }

    for test in 0..4 {
      ran_at.push(lab.bench().places[test % 2])
      lab.run(Size(test), 0, "Nothing")
      for _ in 0..rng.below(3) {
        names = [copy near_the_break.name, copy keyway.name, "Thread"]
        place = Place { ..[keyway, moved_keyway][rng.below(2)], name: names[rng.below(3)] }
        lab.correct(Size(rng.below(2)), place) catch error {
          expect error.message.contains("already has a place called")
        }
      }
    }

    tab = lab.open_as(lab.cy)
    cards = tab.texts(css(".test-place"))
    tab.click("Report")
    for test, then in ran_at {
      now = lab.bench().places[test % 2]
      told = if now == then {
        "at {in_full(then)}"
      } else {
        "ran at {in_full(then)}, which is now {in_full(now)}"
      }

      expect cards[test].equals_no_case_ascii(told)
      expect tab.texts(css(".outcome"))[test] == "Look {test} {told}, on piece A (0 to 400 mm)."
    }
  })
}
