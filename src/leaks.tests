import test_tabs { css }
import server/scenarios { becomes_true }
import ../share/examples { from_40_to_44, heard, mill_lane, usual }
import ./digs
import ./helpers/accounts { invited, joined, signed_in }
import ./helpers/requests {
  approve_now, cleared_leak, look_at, open_mill_lane, ready_to_approve, record_all, seen_by,
  set_length, set_settings,
}
import ./helpers/screens { headline }
import ./main { play }

with scenarios

test "a supervisor opens a leak, after mending a mistake, and the crew sees it" with test_tabs {
  play(() => {
    (tab, crew_tab) = (signed_in("sue").open_tab("/"), joined("ann").open_tab("/"))
    tab.click("Open a leak")
    tab.type("Street", "Quarry Road")
    tab.type("Pipe", "110 mm PVC")
    tab.type("Zero point", "Hydrant H-3")
    tab.type("Pipe length", "85.5")
    tab.type("Sound speed", "4")
    tab.type("Margin", "1.25")
    tab.type("Length limit", "2")
    tab.click("Open leak")
    expect tab.is_visible("Enter a speed from 50 to 6,000 m/s.")
    tab.type("Sound speed", "420")
    tab.click("Open leak")
    expect tab.is_visible("110 mm PVC · 85.50 m long, measured from Hydrant H-3")
    expect tab.texts(css(".facts dd")) == ["420 m/s", "± 1.25 m", "2.00 m"]
    expect becomes_true(5s, () => crew_tab.is_visible("Quarry Road"))
  })
}

test "the crew can't open a leak" with test_tabs {
  play(() => {
    ann = joined("ann")
    expect not ann.open_tab("/").is_visible("Open a leak")
    expect open_mill_lane(ann) fails e and e.message == "Only a supervisor can open a leak."
  })
}

// ## Settings

test "new settings move the ranges that are already there" with test_tabs {
  play(() => {
    sue = signed_in("sue")
    tab = sue.open_tab("/leaks/{ready_to_approve(sue)}")
    tab.click("Change settings")
    tab.type("Sound speed", "1200")
    expect tab.has_text(css(".effect"), "share 41.60–42.40 m, which is 0.80 m long.")
    tab.click("Save")
    expect tab.texts(css(".range")) == ["38.40–42.40 m", "41.60–45.60 m"]

    tab.click("Change settings")
    tab.type("Sound speed", "6000")
    tab.click("Save")
    expect tab.texts(css(".range strong"))[0] == "Impossible"
    expect headline(tab) == "The readings don't agree"
  })
}

test "a tighter limit holds an approved dig, and the supervisor is warned first" with test_tabs {
  play(() => {
    sue = signed_in("sue")
    id = cleared_leak(sue)
    tab = sue.open_tab("/leaks/{id}")
    tab.click("Change settings")
    tab.type("Length limit", "2.99")
    expect tab.is_visible("With these settings, the approved dig is on hold.")
    tab.click("Save")
    expect headline(tab) == "On hold: don't dig"
  })
}

test "a tighter limit holds a longer dig, even if later readings share a shorter stretch" {
  play(() => {
    sue = signed_in("sue")
    id = cleared_leak(sue)
    record_all(sue, id, [heard(10, 90, :b, 18)])  // The readings now share 41 to 43 m.
    set_settings(sue, id, limit: 2)
    shown = look_at(sue, id)
    expect shown.stage is :on_hold and shown.permit?.stretch.label() == "41.00–44.00 m"
  })
}

test "correcting loose settings holds the long dig that they allowed" with test_tabs {
  play(() => {
    sue = signed_in("sue")
    id = ready_to_approve(sue)
    set_settings(sue, id, margin: 10, limit: 30)
    approve_now(sue, id)
    tab = sue.open_tab("/leaks/{id}")
    tab.click("Change settings")
    tab.type("Margin", "2")
    tab.type("Length limit", "3")
    warning = tab.texts(css(".effect"))
    tab.click("Save")
    expect tab.texts(css(".figure")) == ["33.00–52.00 m"] and headline(tab) == "On hold: don't dig"
    expect tab.has_text(css(".verdict"), "That's 19.00 m long, and the limit is now 3.00 m.")
    expect warning == ["With these settings, the approved dig is on hold."]

    sue.send(Server.digs.withdraw(seen_by(sue, id), "Too long"))
    approve_now(sue, id)
    expect becomes_true(5s, () => headline(tab) == "Cleared to dig")
    expect tab.texts(css(".figure")) == ["41.00–44.00 m"]
  })
}

test "another supervisor's new settings stop an approval or an edit that didn't see them" {
  play(() => {
    (sue, (sam, _)) = (signed_in("sue"), invited("sam", :supervisor))
    id = ready_to_approve(sue)
    seen = seen_by(sue, id)
    set_settings(sam, id, speed: usual.speed)
    expect seen_by(sue, id).value == seen.value  // Saving the same settings changes nothing.

    late = Server.leaks.change_settings(id, Edit.of(usual, Settings { ..usual, limit: 5 }))
    set_settings(sam, id, speed: 1_100)
    expect sue.send(Server.digs.approve(seen)) fails e and e.code == "changed_elsewhere"
    expect sue.send(late) fails e and e.code == "changed_elsewhere"
  })
}

test "a pipe can be corrected, but not cut short of a listener or under an approved dig"
    with test_tabs {
  play(() => {
    sue = signed_in("sue")
    id = ready_to_approve(sue)
    tab = sue.open_tab("/leaks/{id}")
    tab.click("Edit pipe")
    tab.type("Pipe length", "89.99")
    tab.click("Save")
    expect tab.is_visible("That would leave a listener of reading 1 off the pipe.")
    tab.type("Pipe length", "90")
    tab.click("Save")
    expect tab.is_visible("150 mm cast iron · 90.00 m long, measured from Valve V-12")

    approve_now(sue, id)
    undoing = Edit.of(look_at(sue, id).pipe, mill_lane)
    expect sue.send(Server.leaks.change_pipe(id, undoing)) fails e
      and e.message == "Withdraw the approved dig before editing the pipe."
  })
}

test "the crew can't change the pipe or the settings" with test_tabs {
  play(() => {
    (ann, id) = (joined("ann"), open_mill_lane(signed_in("sue")))
    tab = ann.open_tab("/leaks/{id}")
    expect not tab.is_visible("Change settings") and not tab.is_visible("Edit pipe")
    expect set_settings(ann, id, limit: 50) fails e and e.kind is :forbidden
    expect set_length(ann, id, 9) fails e and e.kind is :forbidden
  })
}

// ## Closing

test "a supervisor closes a false alarm, and reopens it" with test_tabs {
  play(() => {
    sue = signed_in("sue")
    tab = sue.open_tab("/leaks/{ready_to_approve(sue)}")
    tab.click("Close without digging")
    tab.type("Reason", "It was a sprinkler")
    tab.click("Close leak")
    expect headline(tab) == "Closed"
      and tab.is_visible("A supervisor closed it: It was a sprinkler")
    expect not tab.is_visible("Approve dig") and not tab.is_visible("Change settings")
    tab.click("Reopen")
    expect headline(tab) == "Ready for approval"
  })
}

test "a closed leak takes no changes, and one with an approved dig isn't closed" {
  play(() => {
    sue = signed_in("sue")
    (digging, closed) = (ready_to_approve(sue), open_mill_lane(sue))
    approve_now(sue, digging)
    expect sue.send(Server.leaks.close(seen_by(sue, digging), "No")) fails e
      and e.message == "Withdraw the approved dig before closing the leak."
    expect sue.send(Server.leaks.reopen(seen_by(sue, digging))) fails e
      and e.message == "This leak is already open."

    sue.send(Server.leaks.close(seen_by(sue, closed), "False alarm"))
    expect set_settings(sue, closed, limit: 9) fails e and e.message.contains("is closed")
    expect set_length(sue, closed, 9) fails e and e.message.contains("is closed")
  })
}

test "a close is refused if a reading has come since the supervisor looked" {
  play(() => {
    sue = signed_in("sue")
    id = open_mill_lane(sue)
    late = Server.leaks.close(seen_by(sue, id), "Nothing to hear")
    record_all(joined("ann"), id, [from_40_to_44])
    before = look_at(sue, id)
    expect sue.send(late) fails e and e.code == "changed_elsewhere"
    expect look_at(sue, id) == before
  })
}

test "a late close doesn't undo a reopening, nor a late reopening a close" {
  play(() => {
    (sue, (sam, _)) = (signed_in("sue"), invited("sam", :supervisor))
    id = open_mill_lane(sue)
    late_close = Server.leaks.close(seen_by(sam, id), "Nothing to hear")
    sue.send(Server.leaks.close(seen_by(sue, id), "False alarm"))
    late_reopen = Server.leaks.reopen(seen_by(sam, id))

    sue.send(Server.leaks.reopen(seen_by(sue, id)))
    expect sam.send(late_close) fails e and e.code == "changed_elsewhere"
    expect look_at(sue, id).stage is :listening

    sue.send(Server.leaks.close(seen_by(sue, id), "It was a sprinkler"))
    expect sam.send(late_reopen) fails e and e.code == "changed_elsewhere"
    expect look_at(sue, id).closed_by == :closed("It was a sprinkler")
  })
}

test "the crew can't close a leak by hand, or reopen one" with test_tabs {
  play(() => {
    (ann, sue) = (joined("ann"), signed_in("sue"))
    id = open_mill_lane(sue)
    expect not ann.open_tab("/leaks/{id}").is_visible("Close without digging")
    expect ann.send(Server.leaks.close(seen_by(ann, id), "No")) fails e and e.kind is :forbidden
    sue.send(Server.leaks.close(seen_by(sue, id), "False alarm"))
    expect not ann.open_tab("/leaks/{id}").is_visible("Reopen")
    expect ann.send(Server.leaks.reopen(seen_by(ann, id))) fails e and e.kind is :forbidden
  })
}
