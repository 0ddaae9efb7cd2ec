// What an open screen tells a crew when it can't follow the leak.
import test_server { every_time }
import test_tabs { BrowserTab, css }
import server/scenarios { becomes_true, wait }
import ../share/examples { at_the_limit, from_78_to_82, uneven }
import ./digs
import ./helpers/accounts { end_session, invited, joined, sign_in_by_form, signed_in }
import ./helpers/requests { cleared_leak, leak_with, look_at, record_all, seen_by }
import ./helpers/screens {
  Van, cut_here, dismiss_all, headline, is_warned, lose_signal, lose_signal_and_dismiss_the_notice,
  marks_shown, not_rounded, shows_hold, stops_the_crew, type_reading,
}
import ./main { play }

with scenarios, test_tabs

// Looks at the tab twice a second.
fn expect_to_stop_the_crew(tab: BrowserTab, time: Duration) {
  for _ in 0..time.ms() / 500 {
    wait(500ms)
    expect stops_the_crew(tab)
  }
}

test "a screen that has lost touch doesn't say to cut, until it hears that the dig still stands" {
  set_time_limit(2m)
  play(() => {
    (ann, sue) = (joined("ann"), signed_in("sue"))
    id = cleared_leak(sue, uneven)
    van = Van(ann, id)
    van.expect_to_show("Cleared to dig", [cut_here])
    tabs = [copy van.screen, copy van.board]
    for tab in tabs { tab.set_network(:offline) }
    is_withdrawn = each(true, false)
    if is_withdrawn { sue.send(Server.digs.withdraw(seen_by(sue, id), "Gas main")) }
    wait(45s)
    van.expect_to_show("Cleared to dig", [])

    for tab in tabs { tab.set_network(:ok) }
    expect becomes_true(1m, () => tabs.all(tab => tab.count(css(".stale")) == 0))
    if is_withdrawn {
      van.expect_to_show("Ready for approval", [])
    } else {
      van.expect_to_show("Cleared to dig", [cut_here])
    }
  })
}

test "the sentence about rounding goes with the marks, and comes back with them" {
  set_time_limit(2m)
  play(() => {
    van = Van(joined("ann"), cleared_leak(signed_in("sue"), at_the_limit))
    tabs = [copy van.screen, copy van.board]
    for tab in tabs { lose_signal(tab) }
    wait(45s)
    expect tabs.all(is_warned)
    van.expect_to_show("Cleared to dig", [])

    for tab in tabs { tab.set_network(:ok) }
    expect becomes_true(10s, () => not tabs.any(is_warned))
    van.expect_to_show("Cleared to dig", [
      "Cut between the marks: 41.01–44.01 m (3.00 m)",
      not_rounded,
    ])
  })
}

test "the approval question keeps its marks under the warning, since it doesn't say to cut" {
  set_time_limit(2m)
  play(() => {
    sue = signed_in("sue")
    office = sue.open_tab("/leaks/{leak_with(sue, at_the_limit)}")
    office.click("Approve dig")
    lose_signal(office)
    wait(45s)
    expect is_warned(office)
    expect office.texts(css(".marks > *"))
      == ["Approving would give the marks: 41.01–44.01 m (3.00 m)", not_rounded]
  })
}

test "a moment of signal doesn't bring back the marks during a hold" {
  set_time_limit(2m)
  play(() => {
    (ann, sue) = (joined("ann"), signed_in("sue"))
    id = cleared_leak(sue)
    van = ann.open_tab("/leaks/{id}")
    lose_signal_and_dismiss_the_notice(van)
    record_all(sue, id, [from_78_to_82])
    expect_to_stop_the_crew(van, 5s)

    van.set_network(:ok)
    expect_to_stop_the_crew(van, 1500ms)
    lose_signal(van)
    wait(10m)
    expect stops_the_crew(van)

    van.set_network(:ok)
    expect becomes_true(10s, () => shows_hold(van) and not is_warned(van))
  })
}

test "once the signal stays, a dig that still stands gets its marks back without a reload" {
  set_time_limit(2m)
  play(() => {
    van = joined("ann").open_tab("/leaks/{cleared_leak(signed_in("sue"))}")
    lose_signal_and_dismiss_the_notice(van)
    expect_to_stop_the_crew(van, 5s)

    van.set_network(:ok)
    expect becomes_true(10s, () => not is_warned(van))
    expect marks_shown(van) == ["Cut between the marks: 41.00–44.00 m (3.00 m)"]
  })
}

// ## During a save

test "with no signal, a crew is warned, and keeps the reading that they typed" {
  set_time_limit(2m)
  play(() => {
    (ann, sue) = (joined("ann"), signed_in("sue"))
    id = cleared_leak(sue)
    van = ann.open_tab("/leaks/{id}")
    van.set_network(:offline)
    record_all(sue, id, [from_78_to_82])
    type_reading(van, "10", "90", "B", "16")
    van.click("Record reading")
    wait(1m)
    expect van.has_text(css("body"), "out of date. Don't start digging")
    expect van.value("Later by") == "16"

    van.set_network(:ok)
    van.click("Record reading")
    expect becomes_true(30s, () => headline(van) == "On hold: don't dig")
    expect look_at(ann, id).readings.size == 4 and van.count(css(".stale")) == 0
  })
}

test "a crew whose signal dies in the middle of a save is warned too" {
  set_time_limit(2m)
  play(() => {
    (ann, sue) = (joined("ann"), signed_in("sue"))
    id = cleared_leak(sue)
    van = ann.open_tab("/leaks/{id}")
    type_reading(van, "60", "100", "B", "0")
    van.set_network(:lost_reply(1))
    van.click("Record reading")
    van.set_network(:offline)
    wait(10m)
    expect look_at(sue, id).stage is :on_hold and headline(van) == "Cleared to dig"
    expect van.has_text(css("body"), "out of date. Don't start digging")
  })
}

// ## Any outage

// The signal is lost, comes back for a while, and is lost again.
type Hold = never_held | in_first_outage | in_second_outage

test "however the signal comes and goes, a screen is right or it warns" {
  set_time_limit(5m)
  play(() => {
    (ann, sue) = (joined("ann"), signed_in("sue"))
    id = cleared_leak(sue)
    (is_on_board, hold, signal) = (each(false, true), each(Hold.all), each(500ms, 1500ms, 8s))
    van = ann.open_tab("/")
    van.click("Mill Lane")
    lose_signal_and_dismiss_the_notice(van)
    if is_on_board { van.back() }
    if hold is :in_first_outage { record_all(sue, id, [from_78_to_82]) }
    expect_to_stop_the_crew(van, 5s)

    // Once it has warned, it never says to cut during that hold.
    van.set_network(:ok)
    if hold is :in_first_outage { expect_to_stop_the_crew(van, signal) } else { wait(signal) }
    lose_signal(van)
    if hold is :in_first_outage { expect_to_stop_the_crew(van, 5s) }

    // It may have been right for a moment, but then it has to notice the next outage too.
    wait(45s)
    expect is_warned(van) and marks_shown(van).is_empty()
    if hold is :in_second_outage { record_all(sue, id, [from_78_to_82]) }

    van.set_network(:ok)
    if hold is not :never_held { expect_to_stop_the_crew(van, 5s) }
    expect becomes_true(10s, () => not is_warned(van))
    expect if hold is :never_held { marks_shown(van).size == 1 } else { shows_hold(van) }
  })
}

// Whatever they're doing, and however the line fails, a withdrawal can't go unseen without
// warning.
test "nobody is left cleared to dig by a screen that can't hear the server" {
  set_time_limit(5m)
  play(() => {
    sue = signed_in("sue")
    id = cleared_leak(sue)
    van = sue.open_tab("/leaks/{id}")
    save = begin(van, each(Doing.all))
    if each(true, false) {
      van.set_network(:offline)
    } else {
      van.set_network(each(:lost_request(every_time), :lost_reply(every_time)), only: "/_calls/")
    }

    if save is some(button) { van.click(button) }
    sue.send(Server.digs.withdraw(seen_by(sue, id), "Gas main"))

    // Someone in a hurry gets rid of every message and dialog that they can.
    for pause in [5s, 40s] {
      wait(pause)
      dismiss_all(van)
    }

    van.press("escape")
    for pause in [0s, 2m] {
      wait(pause)
      expect headline(van) == "Cleared to dig" and is_warned(van)
    }

    van.set_network(:ok)
    expect becomes_true(1m, () => headline(van) == "Ready for approval" and not is_warned(van))
  })
}

type Doing = nothing | saving_a_reading | filling_in_a_dialog | saving_a_dialog

// Returns the button that they're about to press, if any.
fn begin(tab: BrowserTab, doing: Doing) -> Text? {
  match doing {
    :nothing => none
    :saving_a_reading => {
      type_reading(tab, "10", "90", "B", "16")
      "Record reading"
    }
    :filling_in_a_dialog | :saving_a_dialog => {
      tab.click("Change settings")
      tab.type("Length limit", "4")
      if doing is :saving_a_dialog { "Save" } else { none }
    }
  }
}

test "a screen whose session ended doesn't say to cut until it has caught up" {
  set_time_limit(2m)
  play(() => {
    (sue, (ann, ann_id)) = (signed_in("sue"), invited("ann"))
    id = cleared_leak(sue)
    van = ann.open_tab(each<Text>("/leaks/{id}", "/"))
    end_session(sue, ann_id, van)
    record_all(sue, id, [from_78_to_82])

    // Only the sign-in gets through.
    van.set_network(
      :lost_request(every_time),
      only: if van.address() == "/" { "/_calls/board/" } else { "/_calls/details/" },
    )
    sign_in_by_form(van, "ann", "a-password")
    expect van.is_visible("Mill Lane") and stops_the_crew(van)

    van.set_network(:ok)
    expect becomes_true(10s, () => shows_hold(van) and not is_warned(van))
  })
}

test "the warning comes and goes on every other screen too" {
  set_time_limit(2m)
  play(() => {
    tab = signed_in("sue").open_tab(each("/closed", "/people", "/account", "/new-leak"))
    lose_signal(tab)
    wait(45s)
    expect is_warned(tab)
    tab.set_network(:ok)
    expect becomes_true(10s, () => not is_warned(tab))
  })
}
