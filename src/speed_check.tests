// A tap test that doesn't fit stops a dig.
import test_tabs { BrowserTab, css }
import server/scenarios { becomes_true }
import ../share/examples {
  fitting, from_40_to_44, from_41_to_45, from_78_to_82, heard, off_by_8, plastic,
}
import ./helpers/accounts { joined, signed_in }
import ./helpers/requests {
  approve_now, cleared_leak, lift_now, look_at, open_mill_lane, ready_to_approve, record_all,
  seen_by, set_settings, testing,
}
import ./helpers/screens { figures, headline, met, test_shorter_first }
import ./main { play }
import ./tap_tests

with scenarios, test_tabs

test "the worst current test puts a leak in doubt, whatever its readings say" {
  set_time_limit(2m)
  play(() => {
    (ann, sue) = (joined("ann"), signed_in("sue"))
    id = open_mill_lane(sue)
    record_all(ann, id, [from_40_to_44, from_41_to_45, from_78_to_82][..each(0..4)])
    for tap in [heard(10, 90, :b, 1), heard(10, 90, :b, 90), off_by_8, fitting] {
      _ = ann.send(testing(id, tap))
    }

    sue.send(Server.tap_tests.set_aside(seen_by(sue, id), 1, "Missed"))
    expect approve_now(sue, id) fails e
      and e.message == "The sound speed doesn't fit. A tap test is off by 8.00 m."

    tab = sue.open_tab("/")
    expect tab.texts(css(".tallies dd")) == ["0", "0", "1", "0"]
    expect tab.texts(css(".state strong")) == ["The sound speed doesn't fit"]
    tab.click("Mill Lane")
    expect headline(tab) == "The sound speed doesn't fit" and figures(tab)[3] == "Off by 8.00 m"
    expect tab.texts(css(".verdict hgroup p")) == [test_shorter_first]
      and not tab.is_visible("Approve dig")
  })
}

test "a test that doesn't fit holds a dig until it's set aside and the hold is lifted" {
  set_time_limit(2m)
  play(() => {
    (ann, sue) = (joined("ann"), signed_in("sue"))
    id = cleared_leak(sue)
    _ = ann.send(testing(id, heard(10, 90, :b, 76)))
    van = ann.open_tab("/leaks/{id}")
    expect headline(van) == "Cleared to dig" and met(van)[3] == "Fits"

    _ = ann.send(testing(id, heard(10, 90, :b, 84.02)))
    expect becomes_true(5s, () => headline(van) == "On hold: don't dig")
    expect figures(van)[3] == "Off by 2.01 m"
      and met(van).size == 3
      and van.is_visible(test_shorter_first)
    expect van.texts(css(".verdict .danger"))
      == ["The sound speed doesn't fit: a tap test is off by 2.01 m. Wait for a supervisor."]
    expect lift_now(sue, id) fails e and e.message.contains("off by 2.01 m")
    setting_aside = Server.tap_tests.set_aside(seen_by(sue, id), 2, "A loose clamp")
    expect ann.send(setting_aside) fails e and e.kind is :forbidden

    sue.send(setting_aside)
    expect look_at(sue, id).awaits_lifting
    lift_now(sue, id)
    expect look_at(sue, id).stage is :cleared
    sue.send(Server.tap_tests.restore(seen_by(sue, id), 2))
    expect look_at(sue, id).stage is :on_hold and not look_at(sue, id).awaits_lifting
  })
}

test "settings that a test doesn't fit hold a dig, and the supervisor is told first" {
  set_time_limit(2m)
  play(() => {
    sue = signed_in("sue")
    id = ready_to_approve(sue)
    set_settings(sue, id, sections: [plastic(100, 110, 1_000)])
    _ = sue.send(testing(id, fitting))
    approve_now(sue, id)
    tab = sue.open_tab("/leaks/{id}")
    tab.click("Change settings")
    tab.type("Speed", "400")
    reason = "The sound speed doesn't fit: a tap test is off by 3.00 m."  // 7.5 ms at 400 m/s
    expect tab.is_visible("With these settings, the approved dig is on hold. {reason}")
    tab.click("Save")
    expect tab.is_visible("{reason} Wait for a supervisor.")

    record_all(sue, id, [from_78_to_82])
    both = "Since then, the readings have stopped allowing a dig there. {reason}"
    expect becomes_true(5s, () => tab.has_text(css(".verdict"), both))
  })
}

test "a test that doesn't fit stops an approval whose question is already open" {
  set_time_limit(2m)
  play(() => {
    sue = signed_in("sue")
    id = ready_to_approve(sue)
    office = sue.open_tab("/leaks/{id}")
    office.click("Approve dig")
    _ = joined("ann").send(testing(id, off_by_8))
    expect becomes_true(5s, () => headline(office) == "The sound speed doesn't fit")
    office.click("Approve")
    expect office.count(css("dialog")) == 0 and office.has_text(css("body"), "has changed since")
    expect look_at(sue, id).permit is none
  })
}

fn speed_shown(tab: BrowserTab) -> List<Text> { tab.texts(css(".checks li:last-child div > *")) }

test "a fit has the span of the longest current test, or in a tie, of the first" {
  set_time_limit(2m)
  play(() => {
    (ann, sue) = (joined("ann"), signed_in("sue"))
    id = open_mill_lane(sue)
    van = ann.open_tab("/leaks/{id}")
    expect speed_shown(van) == ["Not tested"]
    _ = ann.send(testing(id, heard(40, 43, :a, 1)))
    expect becomes_true(5s, () => speed_shown(van) == ["Fits", "tested 40.00–43.00 m"])

    for tap in [heard(90, 10, :a, 80), heard(30, 110, :a, 80)] { _ = ann.send(testing(id, tap)) }
    expect becomes_true(5s, () => van.is_visible("Tap test 3"))
    expect speed_shown(van) == ["Fits", "tested 10.00–90.00 m"]

    sue.send(Server.tap_tests.set_aside(seen_by(sue, id), 2, "A loose clamp"))
    expect becomes_true(5s, () => speed_shown(van) == ["Fits", "tested 30.00–110.00 m"])
    _ = ann.send(testing(id, off_by_8))
    expect becomes_true(5s, () => speed_shown(van) == ["Off by 8.00 m"])

    // A test that's brought back keeps its place in a tie.
    sue.send(Server.tap_tests.set_aside(seen_by(sue, id), 4, "Missed"))
    sue.send(Server.tap_tests.restore(seen_by(sue, id), 2))
    expect becomes_true(5s, () => van.is_visible("Brought tap test 2 back"))
    expect speed_shown(van) == ["Fits", "tested 10.00–90.00 m"]
  })
}
