import test_tabs { becomes_true, css }
import server/scenarios
import ../../share/lengths { Length }
import ../../src/main { play }
import ../../src/work { busy_lab, empty_lab, Lab }
import ./plan_panel { common_test }
import ./tests_panel { names_in }

with scenarios, test_tabs

test "the lab asks, the client gives a test up, and the held test becomes safe" {
  play(() => {
    lab = busy_lab()
    (analyst, client) = (lab.ann.open_tab("/cases/{lab.id}"), lab.cy.open_tab("/cases/{lab.id}"))
    expect not analyst.is_visible("Give up Deposits") and not client.is_visible("Run Deposits")
    analyst.click("Ask to give up Deposits")
    analyst.type("Why you're asking", "The EDS is down for a month")
    analyst.click("Send the request")
    expect analyst.is_visible("Waiting for cy to decide about “Deposits”.")

    expect becomes_true(15s, () => client.is_visible("The EDS is down for a month"))
    client.click("Agree to give up Deposits")
    expect client.is_visible("Without it, the lab could go ahead with “SEM”.")
    client.click("Give up this test")
    expect names_in(client, "given_up") == ["Deposits"] and client.count(css(".request")) == 0
    expect becomes_true(15s, () => names_in(analyst, "safe") == ["SEM"])
  })
}

test "the client keeps one test, and the lab withdraws its request about another" {
  play(() => {
    lab = busy_lab()
    for test in 0..2 { lab.ask(Size(test), "We're short of metal") }
    client = lab.cy.open_tab("/cases/{lab.id}")
    client.click("Keep SEM")
    client.click("Keep this test")
    expect client.texts(css(".request b")) == ["The lab asks you to give up “Deposits”."]

    lab.ann.open_tab("/cases/{lab.id}").click("Withdraw the request about Deposits")
    expect lab.file().requests.is_empty() and lab.bench().pending() == [0, 1]
  })
}

test "a client who gives up a test that has just been run is told so" {
  play(() => {
    lab = busy_lab()
    client = lab.cy.open_tab("/cases/{lab.id}")
    client.click("Give up Deposits")
    lab.run(0, 0)
    client.click("Give up this test")
    expect client.is_visible("“Deposits” has already been run.")
  })
}

// ## What the form says of having to give up a test

fn lab_with(names: [Str], length: Length = 400) -> Lab {
  lab = empty_lab(length: length)
  for name in names { lab.list(common_test(name)) }
  lab
}

const deposits = "Deposit analysis (EDS)"
const sem = "SEM fractography"
const none_has_to_go = "No test has to go. The lab can do every pending test."

test "the client isn't told that a test is in the way when both can be done" {
  play(() => {
    lab = lab_with([deposits, sem])
    tab = lab.cy.open_tab("/cases/{lab.id}")
    tab.click("Give up {each(deposits, sem)}")
    expect not tab.has_text(css("dialog"), "go ahead") and tab.is_visible(none_has_to_go)
    tab.click("Give up this test")
    expect lab.bench().pending().size == 1
  })
}
