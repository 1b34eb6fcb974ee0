// What the forms say that a step would cost.
import random
import test_tabs { css, BrowserTab }
import server/scenarios
import ../../share/bench { Bench, Run }
import ../../share/lengths { mm, Length }
import ../../share/pieces { letter, Cut, Saw }
import ../../share/slow_model { fewest_by_model }
import ../../src/lab { empty_lab, Lab }
import ../../src/main { play }
import ./page_helpers { open_form }
import ./sample_labs { drawn_lab, list_destructive, short_lab }

with scenarios, test_tabs

const safe = "Safe: every pending test keeps a suitable piece."

const one_to_two =
  "This is allowed, but the number of tests that have to go would rise from 1 to 2."

test "a cut that's safe but leads nowhere gets a warning" {
  play(() => {
    lab = empty_lab()
    for name in ["Tensile", "Impact"] { list_destructive(lab, name, 45) }
    tab = lab.open_as(lab.ann)
    tab.click("Cut a piece")
    expect tab.is_visible("Safe, and every test can still be done afterward.")
    tab.type("Near part (mm)", "30")
    expect tab.has_text(css(".alert.warning"), "no way to do “Tensile” and “Impact”")
    expect tab.is_enabled("Record the cut")
  })
}

test "a safe cut promises no more than that, when there was no full plan before it" {
  play(() => {
    lab = empty_lab()
    for name in ["Tensile", "Impact"] { list_destructive(lab, name, 60) }
    tab = lab.open_as(lab.ann)
    tab.click("Cut a piece")
    tab.type("Near part (mm)", "10")
    expect tab.texts(css(".outlook")) == ["Safe: every pending test keeps a suitable piece."]
  })
}

test "a cut that costs the client a second test gets a warning, and can still be recorded" {
  play(() => {
    lab = short_lab()
    tab = lab.open_as(lab.ann)
    tab.click("Cut a piece")
    tab.type("Near part (mm)", "100")
    expect tab.texts(css(".outlook .warning")) == [one_to_two]
    expect tab.has_text(css(".plan"), "At the fewest, 1 test has to go.")
    expect tab.has_text(css(".plan"), "The rest would fit if the client gave up “Tensile”.")

    tab.click("Record the cut")
    expect tab.has_text(css(".plan"), "At the fewest, 2 tests have to go.")
    expect not tab.has_text(css(".plan"), "gave up")
  })
}

test "the warning begins at the hundredth that costs a test, and a test's form has it too" {
  play(() => {
    lab = short_lab()
    tab = lab.open_as(lab.ann)
    tab.click("Cut a piece")
    tab.type("Near part (mm)", "96.01")
    expect tab.texts(css(".outlook")) == [one_to_two]
    tab.type("Near part (mm)", "96")
    expect tab.texts(css(".outlook")) == [safe]
    tab.click("Record the cut")
    expect lab.bench().pieces.map(it => it.length) == [220, 96, 122]

    tab.click("Run Impact")
    expect tab.is_checked("On piece B") and tab.texts(css(".outlook")) == [one_to_two]
    expect tab.is_enabled("Record the test")
    tab.click("Cancel")
    tab.click("Run Bend")
    expect tab.is_checked("On piece B") and tab.texts(css(".outlook")) == [safe]
  })
}

test "the step is made with its own saw, and what comes after it with the usual one" {
  play(() => {
    lab = short_lab()
    tab = lab.open_as(lab.ann)
    tab.click("Cut a piece")
    tab.type("Saw's waste (mm)", "0")
    tab.type("Near part (mm)", "98")
    expect tab.texts(css(".outlook")) == [safe]
    tab.type("Near part (mm)", "98.01")
    expect tab.texts(css(".outlook")) == [one_to_two]
  })
}

test "with too many tests to be sure, both forms say that the cost isn't known" {
  play(() => {
    lab = empty_lab()
    lab.cut(0, 30)
    for i in 1..=11 { list_destructive(lab, "Slice {i}", 20) }
    tab = lab.open_as(lab.ann)
    tab.click(each("Cut a piece", "Run Slice 1"))
    expect tab.has_text(css(".outlook"), "its cost isn't known")
    expect tab.is_enabled(css("dialog .primary"))
  })
}

test "nor is the cost known of a cut that makes an eleventh test compete" {
  play(() => {
    lab = empty_lab()
    lab.cut(0, 30)
    for i in 1..=10 { list_destructive(lab, "Slice {i}", 40) }

    // Only piece B is too short for the slices, and the cut would leave it too short for this.
    list_destructive(lab, "Bend", 25)
    tab = lab.open_as(lab.ann)
    expect tab.has_text(css(".plan"), "At the fewest, 9 tests have to go.")
    tab.click("Cut a piece")
    tab.type("Piece to cut", "B, 30 mm")
    tab.type("Near part (mm)", "15")
    expect tab.has_text(css(".outlook"), "its cost isn't known")
  })
}

// ## Against the slow model

// Every safe run, and every safe cut at a whole millimeter.
fn safe_steps(bench: Bench, saw: Saw) -> List<Step> {
  var steps = List<Step>()
  for piece in bench.on_bench() {
    for test in bench.pending() { steps.push(:run(Run { test, piece })) }
    for at in 1..20 {
      steps.push(:cut(Cut { piece, near_length: Length(at), saw }))
    }
  }

  steps.filter(step => bench.refusal(step) is none)
}

fn fill_in(tab: BrowserTab, lab: Lab, step: Step) {
  match step {
    :cut(cut) => {
      open_form(tab, lab, :cut(cut))
      tab.type("Piece to cut", "{letter(cut.piece)}, {mm(lab.bench().pieces[cut.piece].length)}")
      tab.type("Near part (mm)", "{cut.near_length}")
    }
    :run(run) => {
      open_form(tab, lab, :run(run))
      tab.click("On piece {letter(run.piece)}")
    }
  }
}

test "the page has the model's count, and warns of just the steps that raise it" (seed: Int) {
  set_time_limit(3m)
  play(() => {
    var rng = random.new(seed)
    lab = drawn_lab(edit rng, has_places: each(false, true))
    (tab, saw) = (lab.open_as(lab.ann), copy lab.file().details.saw)
    for _ in 0..4 {
      bench = lab.bench()
      before = fewest_by_model(bench, saw)
      count = if before == 0 { "At the fewest" } else { "At the fewest, {before} test" }
      expect tab.has_text(css(".plan"), count) == (before > 0)

      step = rng.choice(safe_steps(bench, saw)) else break
      after = fewest_by_model(bench.after(step), saw)
      fill_in(tab, lab, step)
      expect tab.is_visible(css(".outlook .warning")) == (after > before)
      expect tab.has_text(css(".outlook"), "from {before} to {after}.") == (0 < before < after)
      tab.click(css("dialog .primary"))
    }
  })
}
