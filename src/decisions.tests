// Someone else's change stops a supervisor's next decision once, whatever they've done since. The
// page can't tell what has been read, so it does even if it's on the screen by then.
import test_tabs { BrowserTab, css }
import server/scenarios { TestClient, becomes_true, wait }
import ../share/examples {
  fitting, from_40_to_44, from_41_to_45, from_78_to_82, heard, narrower, off_by_8,
}
import ./digs
import ./helpers/accounts { end_session, invited, joined, sign_in_by_form, signed_in }
import ./helpers/requests {
  approve_now, cleared_leak, hold_briefly, look_at, open_mill_lane, ready_to_approve, record_all,
  reporting, seen_by, testing,
}
import ./helpers/screens { approve_on, headline, only_waiting, type_reading, type_test }
import ./leaks
import ./main { play }
import ./readings
import ./tap_tests

with scenarios, test_tabs

// ## A screen that stays open

test "a reading that moves the stretch just before the press stops the approval once" {
  set_time_limit(2m)
  play(() => {
    sue = signed_in("sue")
    id = ready_to_approve(sue)
    office = sue.open_tab("/leaks/{id}")
    record_all(joined("ann"), id, [heard(10, 90, :b, 18)])
    expect becomes_true(5s, () => office.is_visible("41.00–43.00 m"))
    approve_on(office)
    expect office.has_text(css("body"), "has changed since") and look_at(sue, id).permit is none
    approve_on(office)
    expect office.texts(css(".figure")) == ["41.00–43.00 m"]
  })
}

test "a reading that comes while the supervisor is deciding stops the approval" {
  set_time_limit(2m)
  play(() => {
    (ann, sue) = (joined("ann"), signed_in("sue"))
    id = ready_to_approve(sue)
    office = sue.open_tab("/leaks/{id}")
    office.click("Approve dig")

    // Either the page hears of the reading in time, or the reading overtakes the approval.
    if each(true, false) {
      record_all(ann, id, [heard(10, 90, :b, 18)])
      wait(5s)
      office.click("Approve")
    } else {
      office.set_network(:late_request(2s))
      office.click("Approve")
      record_all(ann, id, [heard(10, 90, :b, 18)])
      office.set_network(:ok)
      wait(5s)
    }

    expect office.has_text(css("body"), "has changed since") and look_at(sue, id).permit is none
    office.click("Approve dig")
    office.click("Approve")
    expect office.texts(css(".figure")) == ["41.00–43.00 m"]
  })
}

test "a dry hole that's recorded while the supervisor watches stops their next approval once" {
  set_time_limit(2m)
  play(() => {
    (ann, sue) = (joined("ann"), signed_in("sue"))
    id = ready_to_approve(sue)
    office = sue.open_tab("/leaks/{id}")
    approve_on(office)
    ann.send(reporting(ann, id, :dry))
    wait(each(5s, 1h))
    expect headline(office) == "Ready for approval"

    office.click("Approve dig")
    expect office.has_text(css("dialog"), "Careful: the hole at 41.00–44.00 m was dry.")
    office.click("Approve")
    expect office.has_text(css("body"), "has changed since") and look_at(sue, id).permit is none

    approve_on(office)
    expect headline(office) == "Cleared to dig"
    expect look_at(sue, id).history.map(line => line.text)[3..] == [
      "Approved a dig at 41.00–44.00 m",
      "Dug a dry hole at 41.00–44.00 m",
      "Approved a dig at 41.00–44.00 m",
    ]
  })
}

test "a change that comes while a reason is being typed stops that decision once" {
  set_time_limit(2m)
  play(() => {
    sue = signed_in("sue")
    id = ready_to_approve(sue)
    button = each("Withdraw approval", "Set aside reading 1", "Close without digging")
    if button == "Withdraw approval" { approve_now(sue, id) }
    office = sue.open_tab("/leaks/{id}")
    office.click(button)
    office.type("Reason", "Nothing to hear")
    record_all(joined("ann"), id, [heard(10, 90, :b, 18)])
    wait(5s)
    before = look_at(sue, id)
    office.click(css("dialog .primary"))
    expect office.has_text(css("dialog"), "has changed since") and look_at(sue, id) == before

    office.click(css("dialog .primary"))
    expect look_at(sue, id).history.last()?.text.ends_with(": Nothing to hear") == true
  })
}

test "one reading stops setting it aside once, and then the approval once more" {
  set_time_limit(2m)
  play(() => {
    sue = signed_in("sue")
    id = ready_to_approve(sue)
    office = sue.open_tab("/leaks/{id}")
    record_all(joined("ann"), id, [from_78_to_82])
    wait(5s)
    office.click("Set aside reading 3")
    office.type("Reason", "A pump was running")
    office.click(css("dialog .primary"))
    expect office.has_text(css("dialog"), "has changed since")
    office.click(css("dialog .primary"))

    approve_on(office)
    expect office.has_text(css("body"), "has changed since") and look_at(sue, id).stage is :ready
    approve_on(office)
    expect headline(office) == "Cleared to dig"
  })
}

test "a reading that comes while a hold waits to be lifted stops the lifting once" {
  set_time_limit(2m)
  play(() => {
    (ann, sue) = (joined("ann"), signed_in("sue"))
    id = cleared_leak(sue)
    record_all(ann, id, [heard(10, 90, :a, 0)])
    sue.send(Server.readings.set_aside(seen_by(sue, id), 3, "A pump was running"))
    office = sue.open_tab("/leaks/{id}")
    expect headline(office) == "On hold: don't dig"
    expect office.has_text(css(".verdict"), only_waiting)

    record_all(ann, id, [from_40_to_44])
    wait(5s)
    office.click("Lift the hold")
    expect office.has_text(css("body"), "has changed since") and look_at(sue, id).stage is :on_hold
    office.click("Lift the hold")
    expect headline(office) == "Cleared to dig"
  })
}

// ## Whatever the supervisor does meanwhile

fn expect_approval_to_be_stopped_once(office: BrowserTab) {
  approve_on(office)
  expect office.has_text(css("body"), "has changed since")
  expect headline(office) == "Ready for approval"
  approve_on(office)
  expect headline(office) == "Cleared to dig" and office.texts(css(".figure")) == ["41.00–43.00 m"]
}

test "setting a test aside, however much later, isn't being told of a reading" {
  set_time_limit(2m)
  play(() => {
    (ann, sue) = (joined("ann"), signed_in("sue"))
    id = ready_to_approve(sue)
    office = sue.open_tab("/leaks/{id}")
    record_all(ann, id, [narrower])
    _ = ann.send(testing(id, off_by_8))
    wait(each(1m, 11m))
    office.click("Set aside tap test 1")
    office.type("Reason", "Tapped between them")
    office.click(css("dialog .primary"))
    expect_approval_to_be_stopped_once(office)
  })
}

test "a reading that comes during the supervisor's own save or sign-in stops their approval" {
  set_time_limit(2m)
  play(() => {
    (ann, sue, (sam, sam_id)) = (joined("ann"), signed_in("sue"), invited("sam", :supervisor))
    id = ready_to_approve(sue)
    office = sam.open_tab("/leaks/{id}")
    (is_saving, does_crew_record) = (each(true, false), each(true, false))
    if is_saving { start_slow_reading(office) } else { end_session(sue, sam_id, office) }
    if does_crew_record { record_all(ann, id, [narrower]) }
    if not is_saving { sign_in_by_form(office, "sam", "a-password") }
    wait(5s)
    if does_crew_record {
      expect look_at(sue, id).readings[2].recorded.name == "ann"
      return expect_approval_to_be_stopped_once(office)
    }

    approve_on(office)
    expect office.texts(css(".figure")) == ["41.00–44.00 m"]
  })
}

fn start_slow_reading(office: BrowserTab) {
  type_reading(office, "10", "90", "B", "16")
  office.set_network(:late_request(300ms))
  office.click("Record reading")
}

// ## Every decision

table Decision    | button: Str             | confirms: Bool | needs_reason: Bool {
  approve         | "Approve dig"           | true           | false
  lift            | "Lift the hold"         | false          | false
  withdraw        | "Withdraw approval"     | true           | true
  set_aside       | "Set aside reading 3"   | true           | true
  bring_back      | "Bring back reading 4"  | false          | false
  set_test_aside  | "Set aside tap test 1"  | true           | true
  bring_test_back | "Bring back tap test 2" | false          | false
  close           | "Close without digging" | true           | true
  reopen          | "Reopen"                | false          | false
}

// Returns a leak whose screen has this decision's button.
fn leak_for(decision: Decision, sue: TestClient) -> Text {
  id = ready_to_approve(sue)
  record_all(sue, id, [from_40_to_44, from_40_to_44])
  sue.send(Server.readings.set_aside(seen_by(sue, id), 4, "A pump"))
  for _ in 0..2 { _ = sue.send(testing(id, fitting)) }
  sue.send(Server.tap_tests.set_aside(seen_by(sue, id), 2, "A pump"))
  if decision is :lift | :withdraw {
    approve_now(sue, id)
    hold_briefly(sue, id)
  }

  if decision is :reopen { sue.send(Server.leaks.close(seen_by(sue, id), "Quiet")) }
  id
}

// A supervisor's open screen. `checker` is someone else, who reads what's saved.
data Office { tab: BrowserTab, leak_id: Text, checker: TestClient }

fn Office.revision(self) -> Int { look_at(@checker, @leak_id).version.revision }

// Makes the decision, again and again until it's saved, and returns how often it was stopped.
fn Office.stops(self, decision: Decision) -> Int {
  wait(2s)
  before = @revision()
  for stops in 0..3 {
    @tab.click(decision.button)
    if decision.needs_reason { @tab.type("Reason", "Checked") }
    if decision.confirms { @tab.click(css("dialog .primary")) }
    if @revision() > before { return stops }
    expect @tab.has_text(css("body"), "has changed since")
    if decision.needs_reason { @tab.click("Cancel") }
    wait(1s)
  }

  panic("it never goes through")
}

// What the supervisor does on their screen, during or after the change.
type Meanwhile = decides_much_later | records | saves_no_change | signs_in_again

test "someone else's change stops each decision once, whatever the supervisor does meanwhile" {
  set_time_limit(10m)
  play(() => {
    (sue, (sam, sam_id)) = (signed_in("sue"), invited("sam", :supervisor))
    meanwhile = each(Meanwhile.all)

    // Nothing else can be done on a closed leak's screen.
    decision = each(Decision.all.filter(it => it is not :reopen or meanwhile is :signs_in_again))
    id = leak_for(decision, sue)
    office = Office { tab: sam.open_tab("/leaks/{id}"), leak_id: id, checker: sue }
    match meanwhile {
      :decides_much_later => {}
      :records => start_slow_reading(office.tab)
      :saves_no_change => {
        office.tab.click("Change settings")
        office.tab.set_network(:late_request(300ms))
        office.tab.click("Save")
      }
      :signs_in_again => end_session(sue, sam_id, office.tab)
    }

    if decision is :reopen {
      sue.send(Server.leaks.reopen(seen_by(sue, id)))
      sue.send(Server.leaks.close(seen_by(sue, id), "Still quiet"))
    } else {
      record_all(sue, id, [narrower])
    }

    if meanwhile is :signs_in_again { sign_in_by_form(office.tab, "sam", "a-password") }
    if meanwhile is :decides_much_later {
      wait(11m)
      other: Decision = if decision is :set_aside | :bring_back {
        :set_test_aside
      } else {
        :set_aside
      }

      expect office.stops(other) == 1
    }

    expect office.stops(decision) == 1
  })
}

fn save(tab: BrowserTab, button: Str, loses_reply: Bool) {
  if loses_reply { tab.set_network(:lost_reply(1)) }
  tab.click(button)
  wait(5s)
}

test "a supervisor's own changes on that screen stop nothing, even if a reply is lost" {
  set_time_limit(5m)
  play(() => {
    sue = signed_in("sue")
    id = leak_for(:approve, sue)
    (tab, loses_replies) = (sue.open_tab("/leaks/{id}"), each(false, true))
    office = Office { tab, leak_id: id, checker: sue }
    type_reading(tab, "10", "90", "B", "16")
    save(tab, "Record reading", loses_replies)
    tab.click("Change settings")
    tab.type("Length limit", "4")
    save(tab, "Save", loses_replies)
    tab.click("Edit pipe")
    tab.type("Street", "Mill Road")
    save(tab, "Save", loses_replies)
    expect office.stops(:approve) == 0
    tab.click("Record what you found")
    tab.click("A dry hole")
    save(tab, "Save", loses_replies)
    tab.click("Record a tap test")
    type_test(tab, "30", "110", "A", "80")
    save(tab, "Record test", loses_replies)
    for decision in Decision.all.filter(it => it is not :lift) {
      expect office.stops(decision) == 0
    }
  })
}

test "the same supervisor's change on another device does stop a decision" {
  set_time_limit(2m)
  play(() => {
    sue = signed_in("sue")
    id = ready_to_approve(sue)
    office = Office { tab: sue.open_tab("/leaks/{id}"), leak_id: id, checker: sue }
    record_all(sue, id, [narrower])
    expect office.stops(:approve) == 1
  })
}

test "a save that changed nothing isn't taken for the supervisor's next change elsewhere" {
  set_time_limit(2m)
  play(() => {
    sue = signed_in("sue")
    id = ready_to_approve(sue)
    office = sue.open_tab("/leaks/{id}")
    before = look_at(sue, id).history
    office.click(each("Edit pipe", "Change settings"))
    office.click("Save")
    expect office.count(css("dialog")) == 0 and look_at(sue, id).history == before

    record_all(sue, id, [narrower])
    wait(2s)
    expect_approval_to_be_stopped_once(office)
  })
}

test "opening the screen counts as looking, even by Back" {
  set_time_limit(2m)
  play(() => {
    (ann, sue) = (joined("ann"), signed_in("sue"))
    id = ready_to_approve(sue)
    office = Office { tab: sue.open_tab("/leaks/{id}"), leak_id: id, checker: ann }
    office.tab.click("Board")
    record_all(ann, id, [narrower])
    office.tab.back()
    expect office.stops(:approve) == 0
  })
}

// ## A new button

test "a dry hole doesn't stop an approval on a screen that hadn't offered one before" {
  set_time_limit(2m)
  play(() => {
    (ann, sue) = (joined("ann"), signed_in("sue"))
    id = cleared_leak(sue)
    office = sue.open_tab("/leaks/{id}")
    ann.send(reporting(ann, id, :dry))
    expect becomes_true(5s, () => headline(office) == "Ready for approval")
    approve_on(office)
    expect headline(office) == "Cleared to dig"
  })
}

test "a change doesn't stop a button that it brought for the first time, but a later one does" {
  set_time_limit(5m)
  play(() => {
    (sue, (sam, _)) = (signed_in("sue"), invited("sam", :supervisor))
    decision = each<Decision>(:approve, :lift, :withdraw, :set_test_aside, :close)
    id = if decision is :approve { open_mill_lane(sue) } else { ready_to_approve(sue) }
    if decision is :lift | :close { approve_now(sue, id) }
    office = Office { tab: sam.open_tab("/leaks/{id}"), leak_id: id, checker: sue }
    record_all(sue, id, [from_40_to_44])
    wait(2s)
    match decision {
      :approve => record_all(sue, id, [from_41_to_45])
      :lift => hold_briefly(sue, id)
      :withdraw => approve_now(sue, id)
      :close => sue.send(Server.digs.withdraw(seen_by(sue, id), "Gas main"))
      else => _ = sue.send(testing(id, fitting))
    }

    wait(2s)
    has_later_change = each(false, true)
    if has_later_change { record_all(sue, id, [narrower]) }
    expect office.stops(decision) == if has_later_change { 1 } else { 0 }
  })
}

test "a button that the supervisor's own change brings is stopped by someone else's before it" {
  set_time_limit(2m)
  play(() => {
    (ann, sue) = (joined("ann"), signed_in("sue"))
    id = cleared_leak(sue)
    office = Office { tab: sue.open_tab("/leaks/{id}"), leak_id: id, checker: ann }
    record_all(ann, id, [from_78_to_82])
    expect office.stops(:set_aside) == 1 and office.stops(:lift) == 1

    // Being told of it once is enough for the other decisions about the dig.
    expect office.stops(:withdraw) == 0
  })
}
