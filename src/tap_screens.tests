// Tap tests, through the page.
import test_tabs { BrowserTab, css }
import server/scenarios { TestClient, becomes_true, wait }
import ../share/examples { heard, off_by_8, plastic, repair, usual }
import ../share/pipe { Settings }
import ./helpers/accounts { invited, joined, signed_in }
import ./helpers/requests {
  leak_with, look_at, open_mill_lane, ready_to_approve, record_all, seen_by, set_settings, testing,
}
import ./helpers/screens { figures, headline, test_shorter_first, type_test }
import ./leaks
import ./main { play }
import ./tap_tests

with scenarios, test_tabs

fn results(tab: BrowserTab) -> List<Text> { tab.texts(css(".result strong")) }

test "a test's figures show while it's typed, and afterward under today's settings" {
  set_time_limit(2m)
  play(() => {
    (ann, sue) = (joined("ann"), signed_in("sue"))
    id = open_mill_lane(sue)
    set_settings(sue, id, sections: [repair])
    van = ann.open_tab("/leaks/{id}")
    van.click("Record a tap test")
    type_test(van, "10", "90", "B", "0")
    expect van.has_text(css("dialog .preview"), "A tap test's delay can't be zero.")
    van.click("Record test")
    expect look_at(ann, id).tap_tests.is_empty()

    type_test(van, "10", "90", "B", "89")
    expect van.is_visible("Off by 0.00 m, which fits. It gives 1,000 m/s for the unmarked pipe.")
    van.click("Record test")
    van.click("Record a tap test")
    expect van.value(css("dialog [aria-label='Later by']")) == ""
    type_test(van, "60", "66", "A", "20")
    expect van.is_visible(
      "Off by 1.00 m, which fits. It gives 300 m/s for the plastic at 60.00–66.00 m."
    )
    van.click("Record test")
    van.click("Record a tap test")
    type_test(van, "10", "90", "B", "15")
    expect van.is_visible("Off by 37.00 m, which doesn't fit, and stops any dig. No speed.")
    van.click("Record test")
    expect results(van)
      == ["Off by 0.00 m", "1,000 m/s", "Off by 1.00 m", "300 m/s", "Off by 37.00 m", "No speed"]
    expect van.count(css(".tap-tests td button")) == 0 and van.count(css(".range")) == 0

    set_settings(sue, id, sections: [])
    expect becomes_true(5s, () => results(van)[..2] == ["Off by 4.50 m", "899 m/s"])
  })
}

test "a reload doesn't turn a half-typed test into a reading" {
  set_time_limit(2m)
  play(() => {
    van = joined("ann").open_tab("/leaks/{open_mill_lane(signed_in("sue"))}")
    van.click("Record a tap test")
    type_test(van, "10", "90", "B", "80")
    wait(5s)
    van.reload()
    expect van.value(css(".reading-form [aria-label='Later by']")) == ""
  })
}

test "a supervisor sets a test aside, once they've been told of a newer one, and brings it back" {
  set_time_limit(2m)
  play(() => {
    (ann, sue) = (joined("ann"), signed_in("sue"))
    id = ready_to_approve(sue)
    _ = ann.send(testing(id, off_by_8))
    office = sue.open_tab("/leaks/{id}")
    office.click("Set aside tap test 1")
    office.type("Reason", "Tapped between them")
    _ = ann.send(testing(id, heard(10, 90, :b, 76)))
    wait(5s)
    office.click(css("dialog .primary"))
    expect office.has_text(css("dialog"), "has changed since")
    office.click(css("dialog .primary"))
    expect office.is_visible("Set aside: Tapped between them")
    expect office.texts(css(".result small")).filter(it => not it.starts_with("for"))
      == ["Doesn't fit", "Fits"]
    expect headline(office) == "Ready for approval" and figures(office)[3] == "Fits"

    office.click("Bring back tap test 1")
    expect figures(office)[3] == "Off by 8.00 m"
  })
}

// ## Using a test's speed

test "using a test's speed changes nothing until it's saved, and then moves the stretch to the leak" {
  set_time_limit(2m)
  play(() => {
    (ann, sue) = (joined("ann"), signed_in("sue"))
    id = open_mill_lane(sue)
    record_all(ann, id, [heard(10, 90, :b, 32), heard(20, 80, :b, 34)])
    office = sue.open_tab("/leaks/{id}")
    expect headline(office) == "Ready for approval" and figures(office)[1] == "32.00–35.00 m"
    _ = ann.send(testing(id, off_by_8))
    expect becomes_true(5s, () => results(office) == ["Off by 8.00 m", "1,250 m/s"])

    office.click("Use this speed, from tap test 1")
    expect office.value("Sound speed") == "1250"
    expect office.has_text(css(".effect"), "which is 2.75 m long. The sound speed fits.")
    office.click("Cancel")
    expect headline(office) == "The sound speed doesn't fit" and look_at(sue, id).settings == usual
    office.click("Change settings")
    expect office.value("Sound speed") == "1000"
    office.click("Cancel")

    office.click("Use this speed, from tap test 1")
    office.click("Save")
    expect results(office) == ["Off by 0.00 m", "1,250 m/s"]
    expect headline(office) == "Ready for approval"
    expect figures(office) == ["2 or more", "28.00–30.75 m", "2.75 m", "Fits"]
  })
}

// The readings and the test are what an unmarked repair would give. The test is off by 4.50 m.
fn with_unmarked_repair(supervisor: TestClient) -> Text {
  id = leak_with(supervisor, [heard(10, 90, :b, 25), heard(20, 80, :b, 27)])
  _ = supervisor.send(testing(id, heard(10, 90, :b, 89)))
  id
}

fn dialog_warnings(tab: BrowserTab) -> List<Text> { tab.texts(css("dialog .alert.warning strong")) }

test "the speed of a test that doesn't fit comes with a warning, but can still be saved" {
  set_time_limit(2m)
  play(() => {
    sue = signed_in("sue")
    id = with_unmarked_repair(sue)
    office = sue.open_tab("/leaks/{id}")
    expect results(office) == ["Off by 4.50 m", "899 m/s"]
    office.click("Use this speed, from tap test 1")
    expect office.value("Sound speed") == "899" and dialog_warnings(office) == [test_shorter_first]
    office.click("Save")
    expect look_at(sue, id).settings.speed == 899 and figures(office)[3] == "Fits"

    office.click("Use this speed, from tap test 1")
    expect office.value("Sound speed") == "899" and dialog_warnings(office).is_empty()
  })
}

test "that warning goes by the test that's used, and one that's just at the margin fits" {
  set_time_limit(2m)
  play(() => {
    sue = signed_in("sue")
    id = open_mill_lane(sue)
    for tap in [heard(10, 90, :b, 84), heard(10, 90, :b, 84.02)] { _ = sue.send(testing(id, tap)) }
    office = sue.open_tab("/leaks/{id}")
    for button in ["Use this speed, from tap test 1", "Change settings"] {
      office.click(button)
      expect dialog_warnings(office).is_empty()
      office.click("Cancel")
    }

    office.click("Use this speed, from tap test 2")
    expect dialog_warnings(office) == [test_shorter_first]
  })
}

test "a figure stays on one line with its unit, in the list of tests and the settings dialog" {
  set_time_limit(2m)
  play(() => {
    sue = signed_in("sue")
    office = sue.open_tab("/leaks/{with_unmarked_repair(sue)}")
    expect office.texts(css(".tap-tests .quantity"))
      == ["89.00 ms", "A 10.00 m,", "B 90.00 m", "4.50 m", "899 m/s"]
    office.click("Use this speed, from tap test 1")
    expect office.texts(css(".effect .quantity")) == ["36.76–39.86 m,", "3.10 m"]

    // The widths between those two move each line's break past more of the figures.
    for width in [1_280, 1_000, 700, 430, 410, 390] {
      office.resize(width, 800)
      for box in office.bounding_boxes(css(":is(.tap-tests, .effect) .quantity")) {
        expect box.height < 25.0  // A line is about 20 pixels high.
      }

      expect not office.overflows_horizontally(css("dialog"))
    }
  })
}

test "a test within a section fills in that speed and no other, and only a current one is offered" {
  set_time_limit(2m)
  play(() => {
    sue = signed_in("sue")
    id = open_mill_lane(sue)
    set_settings(sue, id, sections: [plastic(100, 110), repair])
    for tap in [heard(60, 66, :a, 20), heard(10, 90, :b, 15), off_by_8] {
      _ = sue.send(testing(id, tap))
    }

    sue.send(Server.tap_tests.set_aside(seen_by(sue, id), 3, "Missed"))
    office = sue.open_tab("/leaks/{id}")
    expect office.texts(css(".result button")) == ["Use this speed"]
    office.click("Use this speed, from tap test 1")
    office.click("Save")
    expect look_at(sue, id).settings
      == Settings { ..usual, sections: [plastic(100, 110), plastic(60, 66, 300)] }

    sue.send(Server.leaks.close(seen_by(sue, id), "Quiet"))
    expect becomes_true(5s, () => headline(office) == "Closed")
    expect office.count(css(".tap-tests td button")) == 0
      and not office.is_visible("Record a tap test")
  })
}

test "a section that's added while a test's speed is filled in is kept, and the speed follows it" {
  set_time_limit(2m)
  play(() => {
    (sue, (sam, _)) = (signed_in("sue"), invited("sam", :supervisor))
    id = open_mill_lane(sue)
    _ = sue.send(testing(id, heard(10, 90, :b, 65)))
    office = sue.open_tab("/leaks/{id}")
    office.click("Use this speed, from tap test 1")
    expect office.value("Sound speed") == "1231"
    set_settings(sam, id, sections: [repair])
    expect becomes_true(5s, () => office.value("Sound speed") == "1480")
    office.click("Save")
    expect look_at(sue, id).settings == Settings { ..usual, speed: 1_480, sections: [repair] }
  })
}
