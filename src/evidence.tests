// Readings and tap tests are kept alike, but a change to one is never taken for the other.
import test_tabs { BrowserTab, css }
import server/scenarios { TestClient }
import ../share/examples { heard }
import ./helpers/accounts { joined, signed_in }
import ./helpers/requests { ready_to_approve, seen_by, set_length, testing }
import ./helpers/screens { figures, headline }
import ./main { play }
import ./readings
import ./tap_tests

with scenarios, test_tabs

// It has two readings and one tap test, which has the first reading's listeners.
fn tested_leak(supervisor: TestClient) -> Text {
  id = ready_to_approve(supervisor)
  _ = supervisor.send(testing(id, heard(10, 90, :b, 80)))
  id
}

// Returns the question that was asked.
fn set_aside_on(office: BrowserTab, name: Str) -> List<Text> {
  office.click("Set aside {name}")
  question = office.texts(css("dialog hgroup > *"))
  office.type("Reason", "A loose clamp")
  office.click(css("dialog .primary"))
  question
}

fn decision_columns(tab: BrowserTab) -> Int { tab.texts(css("th")).count(it => it == "Decision") }

test "each has its own numbers, and a reading is named first if both would be off the pipe" {
  play(() => {
    sue = signed_in("sue")
    id = tested_leak(sue)
    expect sue.send(Server.tap_tests.set_aside(seen_by(sue, id), 2, "No")) fails e
      and e.message == "There's no such tap test."
    expect sue.send(Server.readings.set_aside(seen_by(sue, id), 3, "No")) fails e
      and e.message == "There's no such reading."
    expect set_length(sue, id, 80) fails e
      and e.message == "That would leave a listener of reading 1 off the pipe."
  })
}

test "each is set aside by its own question, and brought back only while the leak is open" {
  set_time_limit(2m)
  play(() => {
    sue = signed_in("sue")
    id = tested_leak(sue)
    office = sue.open_tab("/leaks/{id}")
    expect set_aside_on(office, "tap test 1")
      == ["Set tap test 1 aside?", "It stays on record, but no longer checks the sound speed."]
    expect headline(office) == "Ready for approval" and figures(office)[3] == "Not tested"
    expect set_aside_on(office, "reading 1")
      == ["Set reading 1 aside?", "It stays on record, but no longer counts toward the stretch."]
    expect decision_columns(office) == 2

    office.click("Close without digging")
    office.type("Reason", "Quiet")
    office.click("Close leak")
    expect office.count(css("table")) == 2 and decision_columns(office) == 0
    seen = seen_by(sue, id)
    for call in [Server.readings.restore(seen, 1), Server.tap_tests.restore(seen, 1)] {
      expect sue.send(call) fails e
        and e.message == "This leak is closed. A supervisor can reopen it."
    }

    for button in ["Reopen", "Bring back reading 1", "Bring back tap test 1"] {
      office.click(button)
      expect not office.has_text(css("body"), "has changed since")
    }

    expect headline(office) == "Ready for approval"
    expect figures(office) == ["2 or more", "41.00–44.00 m", "3.00 m", "Fits"]
    van = joined("ann").open_tab("/leaks/{id}")
    expect van.count(css("table")) == 2 and decision_columns(van) == 0
  })
}
