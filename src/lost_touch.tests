// What an open screen tells a crew when it can't follow the leak.
import test_server { every_time }
import test_tabs { BrowserTab }
import server/scenarios { becomes_true, wait }
import ../share/examples { from_78_to_82 }
import ./account { joined, sign_in_by_form, signed_in }
import ./helpers/requests { cleared_leak, record_all }
import ./helpers/screens {
  is_warned, lose_signal, lose_signal_and_dismiss_the_notice, marks_shown, shows_hold,
  stops_the_crew,
}
import ./main { play }
import ./people { end_session, invited }

with scenarios, test_tabs

// Looks at the tab twice a second.
fn expect_to_stop_the_crew(tab: BrowserTab, time: Duration) {
  for _ in 0..time.ms() / 500 {
    wait(500ms)
    expect stops_the_crew(tab)
  }
}

test "a moment of signal doesn't bring back the marks during a hold" {
  set_time_limit(2m)
  play(() => {
    (ann, sue) = (joined("ann"), signed_in("sue"))
    id = cleared_leak(sue)
    van = ann.open_tab("/leaks/{id}")
    lose_signal_and_dismiss_the_notice(van)
    record_all(sue, id, [from_78_to_82])
    expect_to_stop_the_crew(van, 5s)

    van.set_network(:ok)
    expect_to_stop_the_crew(van, 1500ms)
    lose_signal(van)
    wait(10m)
    expect stops_the_crew(van)

    van.set_network(:ok)
    expect becomes_true(10s, () => shows_hold(van) and not is_warned(van))
  })
}

test "once the signal stays, a dig that still stands gets its marks back without a reload" {
  set_time_limit(2m)
  play(() => {
    van = joined("ann").open_tab("/leaks/{cleared_leak(signed_in("sue"))}")
    lose_signal_and_dismiss_the_notice(van)
    expect_to_stop_the_crew(van, 5s)

    van.set_network(:ok)
    expect becomes_true(10s, () => not is_warned(van))
    expect marks_shown(van) == ["Cut between the marks: 41.00–44.00 m (3.00 m)"]
  })
}

// ## Any outage

// The signal is lost, comes back for a while, and is lost again.
type Hold = never_held | in_first_outage | in_second_outage

test "however the signal comes and goes, a screen is right or it warns" {
  set_time_limit(5m)
  play(() => {
    (ann, sue) = (joined("ann"), signed_in("sue"))
    id = cleared_leak(sue)
    (is_on_board, hold, signal) = (each(false, true), each(Hold.all), each(500ms, 1500ms, 8s))
    van = ann.open_tab("/")
    van.click("Mill Lane")
    lose_signal_and_dismiss_the_notice(van)
    if is_on_board { van.back() }
    if hold is :in_first_outage { record_all(sue, id, [from_78_to_82]) }
    expect_to_stop_the_crew(van, 5s)

    // Once it has warned, it never says to cut during that hold.
    van.set_network(:ok)
    if hold is :in_first_outage { expect_to_stop_the_crew(van, signal) } else { wait(signal) }
    lose_signal(van)
    if hold is :in_first_outage { expect_to_stop_the_crew(van, 5s) }

    // It may have been right for a moment, but then it has to notice the next outage too.
    wait(45s)
    expect is_warned(van) and marks_shown(van).is_empty()
    if hold is :in_second_outage { record_all(sue, id, [from_78_to_82]) }

    van.set_network(:ok)
    if hold is not :never_held { expect_to_stop_the_crew(van, 5s) }
    expect becomes_true(10s, () => not is_warned(van))
    expect if hold is :never_held { marks_shown(van).size == 1 } else { shows_hold(van) }
  })
}

test "a screen whose session ended doesn't say to cut until it has caught up" {
  set_time_limit(2m)
  play(() => {
    (sue, (ann, ann_id)) = (signed_in("sue"), invited("ann"))
    id = cleared_leak(sue)
    van = ann.open_tab(each<Text>("/leaks/{id}", "/"))
    end_session(sue, ann_id, van)
    record_all(sue, id, [from_78_to_82])

    // Only the sign-in gets through.
    van.set_network(
      :lost_request(every_time),
      only: if van.address() == "/" { "/_calls/board/" } else { "/_calls/details/" },
    )
    sign_in_by_form(van, "ann", "a-password")
    expect van.is_visible("Mill Lane") and stops_the_crew(van)

    van.set_network(:ok)
    expect becomes_true(10s, () => shows_hold(van) and not is_warned(van))
  })
}

test "the warning comes and goes on every other screen too" {
  set_time_limit(2m)
  play(() => {
    tab = signed_in("sue").open_tab(each("/closed", "/people", "/account", "/new-leak"))
    lose_signal(tab)
    wait(45s)
    expect is_warned(tab)
    tab.set_network(:ok)
    expect becomes_true(10s, () => not is_warned(tab))
  })
}
