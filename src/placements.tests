// What counts as a second placement, from the crew's readings to the supervisor's approval.
import test_tabs { css }
import server/scenarios { becomes_true }
import ../share/examples { from_40_to_44, heard }
import ./helpers/accounts { joined, signed_in }
import ./helpers/requests { approve_now, open_mill_lane, record_all, set_length, set_settings }
import ./helpers/screens { figures, headline, met, type_reading }
import ./main { play }

with scenarios, test_tabs

test "moving a listener by less than 5 m allows no dig, and the crew is told how far to move" {
  set_time_limit(2m)
  play(() => {
    (ann, sue) = (joined("ann"), signed_in("sue"))
    id = open_mill_lane(sue)
    record_all(ann, id, [
      from_40_to_44,
      each(heard(10.01, 90, :b, 18.01), heard(14.99, 90, :b, 22.99)),
    ])
    van = ann.open_tab("/leaks/{id}")
    expect headline(van) == "Needs a second placement"
    expect figures(van) == ["1", "40.00–43.00 m", "3.00 m", "Not tested"]
      and met(van) == figures(van)[1..3]
    expect van.is_visible("Move at least one listener by 5.00 m or more, and listen again.")
    expect approve_now(sue, id) fails e and e.message.contains("two different listener placements")

    record_all(ann, id, [heard(90, 15, :a, 23)])
    expect becomes_true(5s, () => headline(van) == "Ready for approval")
    expect met(van) == ["2 or more", "40.00–43.00 m", "3.00 m"]
  })
}

test "a reading whose range is the whole pipe is accepted, but isn't a placement" {
  set_time_limit(2m)
  play(() => {
    (ann, sue) = (joined("ann"), signed_in("sue"))
    id = open_mill_lane(sue)
    set_settings(sue, id, limit: 4)
    record_all(ann, id, [heard(100, 102, :a, 0)])
    van = ann.open_tab("/leaks/{id}")
    expect headline(van) == "Needs two placements"
    expect figures(van) == ["0", "0.00–120.00 m", "120.00 m", "Not tested"]

    record_all(ann, id, [from_40_to_44])
    expect becomes_true(5s, () => headline(van) == "Needs a second placement")
    expect figures(van) == ["1", "40.00–44.00 m", "4.00 m", "Not tested"]
    expect van.texts(css(".range .warning")) == ["Whole pipe, so not a placement"]
    expect approve_now(sue, id) fails e and e.message.contains("two different listener placements")
  })
}

test "a pipe of 5 m says that it can't be dug, in place of any advice to move a listener" {
  set_time_limit(2m)
  play(() => {
    too_short = "A pipe of 5.00 m or less can't be dug, since it has no room for two placements."
    sue = signed_in("sue")
    id = open_mill_lane(sue)
    set_length(sue, id, 5)
    tab = sue.open_tab("/leaks/{id}")
    expect tab.texts(css(".verdict hgroup p"))
      == [too_short, "Clamp a listener on each side of the leak, and record what they hear."]
    for (b, delay, placements) in [("3", "0", "0"), ("5", "4", "1")] {
      type_reading(tab, "0", b, "B", delay)
      expect tab.has_text(css(".preview"), too_short)
        and not tab.has_text(css("main"), "farther apart")
      tab.click("Record reading")
      expect figures(tab)[0] == placements and tab.texts(css(".verdict hgroup p")) == [too_short]
    }

    set_length(sue, id, 5.01)
    expect becomes_true(5s, () => tab.has_text(css(".verdict"), "Move at least one listener"))
  })
}
