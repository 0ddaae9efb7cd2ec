// Approving and digging, through the page.
import test_tabs { css, open_tab }
import server/scenarios { becomes_true }
import ../share/examples { from_78_to_82, heard }
import ./helpers/accounts { joined, sign_in_by_form, signed_in }
import ./helpers/requests { cleared_leak, ready_to_approve, record_all, reporting, seen_by }
import ./helpers/screens {
  approve_on, cut_here, figures, headline, marks_shown, type_reading, type_test,
}
import ./main { play }
import ./readings

with scenarios, test_tabs

// README.md takes a newcomer through these steps, so keep the two alike.
test "on a new server, the first supervisor takes a leak from opening to a find" {
  set_time_limit(2m)
  play(() => {
    tab = open_tab("/")
    sign_in_by_form(tab, "sue", "a-password")
    tab.click("Open a leak")
    for (label, text) in [
      ("Street", "Mill Lane"),
      ("Pipe", "150 mm cast iron"),
      ("Zero point", "Valve V-12"),
      ("Pipe length", "120"),
      ("Sound speed", "1000"),
      ("Margin", "2"),
      ("Length limit", "3"),
    ] {
      tab.type(label, text)
    }

    tab.click("Open leak")
    type_reading(tab, "10", "90", "B", "16.46")
    tab.click("Record reading")
    expect tab.texts(css(".range")) == ["39.77–43.77 m"]
    expect headline(tab) == "Needs a second placement"

    type_reading(tab, "20", "60", "A", "6.54")
    tab.click("Record reading")
    expect headline(tab) == "Ready for approval" and figures(tab)[1] == "41.27–43.77 m"

    tab.click("Record a tap test")
    type_test(tab, "10", "90", "B", "80")
    tab.click("Record test")
    expect figures(tab)[3] == "Fits"

    approve_on(tab)
    expect marks_shown(tab) == [cut_here]

    tab.click("Record what you found")
    tab.click("The leak")
    tab.type("Found at", "42.5")
    tab.click("Save")
    tab.click("Board")
    expect tab.is_visible("No open leaks")
    tab.click("Closed")
    expect tab.texts(css("tbody td"))[..5] == ["Mill Lane", "150 mm cast iron", "42.50 m", "2", "0"]
  })
}

test "a supervisor approves a dig, and the crew finds the leak" {
  set_time_limit(2m)
  play(() => {
    (ann, sue) = (joined("ann"), signed_in("sue"))
    address = "/leaks/{ready_to_approve(sue)}"
    (van, office) = (ann.open_tab(address), sue.open_tab(address))
    expect headline(van) == "Ready for approval" and not van.is_visible("Approve dig")

    office.click("Approve dig")
    expect office.is_visible("Approve a dig at 41.00–44.00 m?")
    expect office.is_visible(
      "That's 3.00 m of Mill Lane, shared by 2 readings from 2 or more placements."
    )
    office.click("Approve")
    expect becomes_true(5s, () => headline(van) == "Cleared to dig")
    expect van.texts(css(".figure")) == ["41.00–44.00 m"]
    expect van.has_text(css(".verdict"), "From Valve V-12. Approved by sue, Mar 1, 2027")
    expect not van.is_visible("Withdraw approval")

    (position, side) = each(("44.00", "inside"), ("44.01", "outside"))
    van.click("Record what you found")
    van.click("The leak")
    van.type("Found at", position)
    van.click("Save")
    expect van.texts(css(".figure")) == ["Found at {position} m"]
    expect van.is_visible("That's {side} the approved stretch, 41.00–44.00 m.")
    expect not van.is_visible("Record reading")
  })
}

test "after a dry hole, the supervisor is warned before approving the same stretch" {
  set_time_limit(2m)
  play(() => {
    sue = signed_in("sue")
    id = cleared_leak(sue)
    tab = sue.open_tab("/leaks/{id}")
    tab.click("Record what you found")
    tab.click("A dry hole")
    tab.click("Save")
    expect tab.has_text(css(".verdict"), "Careful: the hole at 41.00–44.00 m was dry.")
    tab.click("Approve dig")
    expect tab.has_text(css("dialog"), "Careful: the hole at 41.00–44.00 m was dry.")
  })
}

test "an approval leaves out what's set aside, and a dry hole that's somewhere else" {
  set_time_limit(2m)
  play(() => {
    sue = signed_in("sue")
    id = cleared_leak(sue)
    sue.send(reporting(sue, id, :dry))
    for number in 1..=2 {
      sue.send(Server.readings.set_aside(seen_by(sue, id), number, "Dry"))
    }

    record_all(sue, id, [from_78_to_82, heard(70, 94, :a, 0), heard(94, 70, :a, 2)])

    tab = sue.open_tab("/leaks/{id}")
    tab.click("Change settings")
    expect tab.has_text(css(".effect"), "share 80.00–82.00 m")
    tab.click("Cancel")
    tab.click("Approve dig")
    expect tab.is_visible(
      "That's 2.00 m of Mill Lane, shared by 3 readings from 2 or more placements."
    )
    tab.click("Approve")

    // A later reading narrows the shared stretch, but not what's approved.
    record_all(sue, id, [heard(60, 100, :b, 2)])
    expect becomes_true(5s, () => tab.is_visible("80.00–81.00 m"))
    expect tab.texts(css(".figure")) == ["80.00–82.00 m"]
  })
}

test "the crew is told to stop when a dig goes on hold, and when it's withdrawn" {
  set_time_limit(2m)
  play(() => {
    (ann, sue) = (joined("ann"), signed_in("sue"))
    id = cleared_leak(sue)
    van = ann.open_tab("/leaks/{id}")
    record_all(joined("bo"), id, [from_78_to_82])
    expect becomes_true(5s, () => headline(van) == "On hold: don't dig")
    expect van.has_text(css(".verdict"), "the readings have stopped allowing a dig there.")

    van.click("Record what you found")
    van.click("A dry hole")
    office = sue.open_tab("/leaks/{id}")
    office.click("Withdraw approval")
    office.type("Reason", "Listen again first")
    office.click("Withdraw")
    expect becomes_true(5s, () => headline(van) == "The readings don't agree")
    expect van.has_text(
      css("dialog"),
      "The approval for 41.00–44.00 m was withdrawn, so don't dig.",
    )
    van.click("Save")
    expect van.texts(css(".history p"))[0]
      == "Dug a dry hole at 41.00–44.00 m (recorded after the withdrawal)"
  })
}
