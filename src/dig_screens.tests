// Approving and digging, through the page.
import test_tabs { css }
import server/scenarios { becomes_true, wait }
import ../share/examples { from_78_to_82, heard }
import ./account { joined, signed_in }
import ./helpers/requests {
  approve_now, cleared_leak, look_at, ready_to_approve, record_all, reporting, seen_by,
}
import ./helpers/screens { approve_on, headline }
import ./main { play }
import ./readings

with scenarios, test_tabs

test "a supervisor approves a dig, and the crew finds the leak" {
  set_time_limit(2m)
  play(() => {
    (ann, sue) = (joined("ann"), signed_in("sue"))
    address = "/leaks/{ready_to_approve(sue)}"
    (van, office) = (ann.open_tab(address), sue.open_tab(address))
    expect headline(van) == "Ready for approval" and not van.is_visible("Approve dig")

    office.click("Approve dig")
    expect office.is_visible("Approve a dig at 41.00–44.00 m?")
    expect office.is_visible(
      "That's 3.00 m of Mill Lane, shared by 2 readings from 2 or more placements."
    )
    office.click("Approve")
    expect becomes_true(5s, () => headline(van) == "Cleared to dig")
    expect van.texts(css(".figure")) == ["41.00–44.00 m"]
    expect van.has_text(css(".verdict"), "From Valve V-12. Approved by sue, Mar 1, 2027")
    expect not van.is_visible("Withdraw approval")

    (position, side) = each(("44.00", "inside"), ("44.01", "outside"))
    van.click("Record what you found")
    van.click("The leak")
    van.type("Found at", position)
    van.click("Save")
    expect van.texts(css(".figure")) == ["Found at {position} m"]
    expect van.is_visible("That's {side} the approved stretch, 41.00–44.00 m.")
    expect not van.is_visible("Record reading")
  })
}

test "a reading that comes while the supervisor is deciding stops the approval" {
  set_time_limit(2m)
  play(() => {
    (ann, sue) = (joined("ann"), signed_in("sue"))
    id = ready_to_approve(sue)
    office = sue.open_tab("/leaks/{id}")
    office.click("Approve dig")

    // Either the page hears of the reading in time, or the reading overtakes the approval.
    if each(true, false) {
      record_all(ann, id, [heard(10, 90, :b, 18)])
      wait(5s)
      office.click("Approve")
    } else {
      office.set_network(:late_request(2s))
      office.click("Approve")
      record_all(ann, id, [heard(10, 90, :b, 18)])
      office.set_network(:ok)
      wait(5s)
    }

    expect office.has_text(css("body"), "has changed since") and look_at(sue, id).permit is none
    office.click("Approve dig")
    office.click("Approve")
    expect office.texts(css(".figure")) == ["41.00–43.00 m"]
  })
}

test "after a dry hole, the supervisor is warned before approving the same stretch" {
  set_time_limit(2m)
  play(() => {
    sue = signed_in("sue")
    id = cleared_leak(sue)
    tab = sue.open_tab("/leaks/{id}")
    tab.click("Record what you found")
    tab.click("A dry hole")
    tab.click("Save")
    expect tab.has_text(css(".verdict"), "Careful: the hole at 41.00–44.00 m was dry.")
    tab.click("Approve dig")
    expect tab.has_text(css("dialog"), "Careful: the hole at 41.00–44.00 m was dry.")
  })
}

test "an approval leaves out what's set aside, and a dry hole that's somewhere else" {
  set_time_limit(2m)
  play(() => {
    sue = signed_in("sue")
    id = cleared_leak(sue)
    sue.send(reporting(sue, id, :dry))
    for number in 1..=2 {
      sue.send(Server.readings.set_aside(seen_by(sue, id), number, "Dry"))
    }

    record_all(sue, id, [from_78_to_82, heard(70, 94, :a, 0), heard(94, 70, :a, 2)])

    tab = sue.open_tab("/leaks/{id}")
    tab.click("Change settings")
    expect tab.has_text(css(".effect"), "share 80.00–82.00 m")
    tab.click("Cancel")
    tab.click("Approve dig")
    expect tab.is_visible(
      "That's 2.00 m of Mill Lane, shared by 3 readings from 2 or more placements."
    )
    tab.click("Approve")

    // A later reading narrows the shared stretch, but not what's approved.
    record_all(sue, id, [heard(60, 100, :b, 2)])
    expect becomes_true(5s, () => tab.is_visible("80.00–81.00 m"))
    expect tab.texts(css(".figure")) == ["80.00–82.00 m"]
  })
}

test "the crew is told to stop when a dig goes on hold, and when it's withdrawn" {
  set_time_limit(2m)
  play(() => {
    (ann, sue) = (joined("ann"), signed_in("sue"))
    id = cleared_leak(sue)
    van = ann.open_tab("/leaks/{id}")
    record_all(joined("bo"), id, [from_78_to_82])
    expect becomes_true(5s, () => headline(van) == "On hold: don't dig")
    expect van.has_text(css(".verdict"), "the readings have stopped allowing a dig there.")

    van.click("Record what you found")
    van.click("A dry hole")
    office = sue.open_tab("/leaks/{id}")
    office.click("Withdraw approval")
    office.type("Reason", "Listen again first")
    office.click("Withdraw")
    expect becomes_true(5s, () => headline(van) == "The readings don't agree")
    expect van.has_text(
      css("dialog"),
      "The approval for 41.00–44.00 m was withdrawn, so don't dig.",
    )
    van.click("Save")
    expect van.texts(css(".history p"))[0]
      == "Dug a dry hole at 41.00–44.00 m (recorded after the withdrawal)"
  })
}

// ## A screen that stays open
// The page can't tell what has been read, so someone else's change stops the next decision once,
// even if it's on the screen by then.

test "a dry hole that's recorded while the supervisor watches stops their next approval once" {
  set_time_limit(2m)
  play(() => {
    (ann, sue) = (joined("ann"), signed_in("sue"))
    id = ready_to_approve(sue)
    office = sue.open_tab("/leaks/{id}")
    approve_on(office)
    ann.send(reporting(ann, id, :dry))
    wait(each(5s, 1h))
    expect headline(office) == "Ready for approval"

    office.click("Approve dig")
    expect office.has_text(css("dialog"), "Careful: the hole at 41.00–44.00 m was dry.")
    office.click("Approve")
    expect office.has_text(css("body"), "has changed since") and look_at(sue, id).permit is none

    approve_on(office)
    expect headline(office) == "Cleared to dig"
    expect look_at(sue, id).history.map(line => line.text)[3..] == [
      "Approved a dig at 41.00–44.00 m",
      "Dug a dry hole at 41.00–44.00 m",
      "Approved a dig at 41.00–44.00 m",
    ]
  })
}

test "a dry hole doesn't stop an approval on a screen that hadn't offered one before" {
  set_time_limit(2m)
  play(() => {
    (ann, sue) = (joined("ann"), signed_in("sue"))
    id = cleared_leak(sue)
    office = sue.open_tab("/leaks/{id}")
    ann.send(reporting(ann, id, :dry))
    expect becomes_true(5s, () => headline(office) == "Ready for approval")
    approve_on(office)
    expect headline(office) == "Cleared to dig"
  })
}

test "a reading that moves the stretch just before the press stops the approval once" {
  set_time_limit(2m)
  play(() => {
    sue = signed_in("sue")
    id = ready_to_approve(sue)
    office = sue.open_tab("/leaks/{id}")
    record_all(joined("ann"), id, [heard(10, 90, :b, 18)])
    expect becomes_true(5s, () => office.is_visible("41.00–43.00 m"))
    approve_on(office)
    expect office.has_text(css("body"), "has changed since") and look_at(sue, id).permit is none
    approve_on(office)
    expect office.texts(css(".figure")) == ["41.00–43.00 m"]
  })
}

test "a change that comes while a reason is being typed stops that decision once" {
  set_time_limit(2m)
  play(() => {
    sue = signed_in("sue")
    id = ready_to_approve(sue)
    button = each("Withdraw approval", "Set aside reading 1", "Close without digging")
    if button == "Withdraw approval" { approve_now(sue, id) }
    office = sue.open_tab("/leaks/{id}")
    office.click(button)
    office.type("Reason", "Nothing to hear")
    record_all(joined("ann"), id, [heard(10, 90, :b, 18)])
    wait(5s)
    before = look_at(sue, id)
    office.click(css("dialog .primary"))
    expect office.has_text(css("dialog"), "has changed since") and look_at(sue, id) == before

    office.click(css("dialog .primary"))
    expect look_at(sue, id).history.last()?.text.ends_with(": Nothing to hear") == true
  })
}

test "one reading stops setting it aside once, and then the approval once more" {
  set_time_limit(2m)
  play(() => {
    sue = signed_in("sue")
    id = ready_to_approve(sue)
    office = sue.open_tab("/leaks/{id}")
    record_all(joined("ann"), id, [from_78_to_82])
    wait(5s)
    office.click("Set aside reading 3")
    office.type("Reason", "A pump was running")
    office.click(css("dialog .primary"))
    expect office.has_text(css("dialog"), "has changed since")
    office.click(css("dialog .primary"))

    approve_on(office)
    expect office.has_text(css("body"), "has changed since") and look_at(sue, id).stage is :ready
    approve_on(office)
    expect headline(office) == "Cleared to dig"
  })
}
