import random
import test_tabs { becomes_true, css, BrowserTab }
import server/scenarios
import ../../share/lengths { Length }
import ../../share/slow_model { fewest_by_model }
import ../../src/lab { busy_lab }
import ../../src/main { play }
import ./page_helpers { names_in }
import ./sample_labs { charpy, deposits, drawn_lab, lab_with, sem, tensile }

with scenarios, test_tabs

test "the lab asks, the client gives a test up, and the held test becomes safe" {
  play(() => {
    lab = busy_lab()
    (analyst, client) = (lab.open_as(lab.ann), lab.open_as(lab.cy))
    expect not analyst.is_visible("Give up Deposits") and not client.is_visible("Run Deposits")
    analyst.click("Ask to give up Deposits")
    analyst.type("Why you're asking", "The EDS is down for a month")
    analyst.click("Send the request")
    expect analyst.is_visible("Waiting for cy to decide about “Deposits”.")

    expect becomes_true(15s, () => client.is_visible("The EDS is down for a month"))
    client.click("Agree to give up Deposits")
    expect client.is_visible(none_has_to_go)
    client.click("Give up this test")
    expect names_in(client, "given_up") == ["Deposits"] and client.count(css(".request")) == 0
    expect becomes_true(15s, () => names_in(analyst, "safe") == ["SEM"])
  })
}

test "the client keeps one test, and the lab withdraws its request about another" {
  play(() => {
    lab = busy_lab()
    for test in 0..2 { lab.ask(Size(test), "We're short of metal") }
    client = lab.open_as(lab.cy)
    client.click("Keep SEM")
    client.click("Keep this test")
    expect client.texts(css(".request b")) == ["The lab asks you to give up “Deposits”."]

    lab.open_as(lab.ann).click("Withdraw the request about Deposits")
    expect lab.file().requests.is_empty() and lab.bench().pending() == [0, 1]
  })
}

// ## What the form says of having to give up a test

const none_has_to_go = "No test has to go. The lab can do every pending test."

test "the client isn't told that a test is in the way when both can be done" {
  play(() => {
    lab = lab_with([deposits, sem])
    tab = lab.open_as(lab.cy)
    tab.click("Give up {each(deposits.name, sem.name)}")
    expect not tab.has_text(css("dialog"), "go ahead") and tab.is_visible(none_has_to_go)
    tab.click("Give up this test")
    expect lab.bench().pending().size == 1
  })
}

// What the form for giving up a test says of the need for that.
fn advice_on(tab: BrowserTab, test: Str) -> Text {
  tab.click("Give up {test}")
  advice = tab.texts(css("dialog .shortage")).join(" ")
  tab.click("Cancel")
  advice
}

test "the form says how many tests have to go, and how many would without this one" {
  play(() => {
    lab = lab_with([deposits, sem, tensile, tensile, tensile, tensile])
    tab = lab.open_as(lab.cy)
    now = "At the fewest, 1 test has to go now. If you gave this one up,"
    expect advice_on(tab, deposits.name) == "{now} 1 still would."
    for number in ["", " (2)", " (3)", " (4)"] {
      expect advice_on(tab, "{tensile.name}{number}") == "{now} none would."
    }
  })
}

test "when two tests have to go, the order only runs the harmless one, and each form counts them" {
  play(() => {
    lab = lab_with([deposits, tensile, tensile, tensile, tensile, tensile])
    tab = lab.open_as(lab.cy)
    expect tab.texts(css(".plan li span")) == [deposits.name]
    expect tab.has_text(css(".plan"), "At the fewest, 2 tests have to go.")
    now = "At the fewest, 2 tests have to go now. If you gave this one up,"
    expect advice_on(tab, deposits.name) == "{now} 2 still would."
    expect advice_on(tab, "{tensile.name} (3)") == "{now} 1 still would."
  })
}

test "with too many tests to count, the form still agrees with the order" {
  play(() => {
    (length, order, advice) = each(
      (Length(850), "There may still be a way", "It isn't known whether any test has to go"),
      (Length(922), "Every pending test can be done.", none_has_to_go),
    )

    lab = lab_with([tensile, tensile, tensile], length: length)
    for _ in 0..9 { lab.list(charpy) }
    tab = lab.open_as(lab.cy)
    told = advice_on(tab, tensile.name)
    expect tab.has_text(css(".plan"), order) and told.starts_with(advice)
    expect not told.bytes.any(byte => byte.is_digit())
  })
}

// The numbers that a text has, in order.
fn numbers_in(text: Str) -> List<Int> { text.words().list().filter_map(word => word.to_int()) }

test "for every test of a drawn case, the form has the model's counts and the order's" (seed: Int) {
  set_time_limit(3m)
  play(() => {
    var rng = random.new(seed)
    lab = drawn_lab(edit rng, has_places: each(false, true))
    (tab, file) = (lab.open_as(lab.cy), lab.file())
    now = fewest_by_model(file.bench, file.details.saw)
    expect tab.is_visible("Every pending test can be done.") == (now == 0)
    expect tab.has_text(css(".plan"), "At the fewest, {now} test") == (now > 0)
    for test in file.bench.pending() {
      var rest = copy file.bench
      rest.give_up(test)
      advice = advice_on(tab, file.bench.tests[test].name)
      expect (advice == none_has_to_go) == (now == 0)
      expect numbers_in(advice)
        == [now, fewest_by_model(rest, file.details.saw)].filter(count => count > 0)
    }
  })
}
