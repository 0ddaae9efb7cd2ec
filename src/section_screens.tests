// Adding, changing and removing sections, through the page.
import test_tabs { BrowserTab, css }
import server/scenarios { kill, start, wait }
import ../share/examples { heard, most_awkward, plastic, repair }
import ../share/pipe { Meters, Section }
import ./helpers/accounts { invited, joined, signed_in }
import ./helpers/requests { cleared_leak, look_at, open_mill_lane, record_all, set_settings }
import ./helpers/screens { figures, headline, type_reading }
import ./main { play }

with scenarios, test_tabs

fn type_section(tab: BrowserTab, number: Int, from: Str, to: Str, speed: Str = "400") {
  for (label, text) in [("Start", from), ("End", to), ("Material", "plastic"), ("Speed", speed)] {
    tab.type(css("[aria-label='Section {number}'] [aria-label={label}]"), text)
  }
}

fn listed_sections(tab: BrowserTab) -> List<Text> { tab.texts(css(".sections div > *")) }

test "marking a repair moves the ranges to the leak, and that outlasts a restart" {
  set_time_limit(2m)
  play(() => {
    (ann, sue) = (joined("ann"), signed_in("sue"))
    id = open_mill_lane(sue)
    record_all(ann, id, [heard(10, 90, :b, 25), heard(20, 80, :b, 27)])
    office = sue.open_tab("/leaks/{id}")
    expect headline(office) == "Ready for approval" and figures(office)[1] == "35.50–38.50 m"
    expect figures(office)[3] == "Not tested"
    office.click("Change settings")
    office.click("Add a section")
    type_section(office, 1, "60", "66")
    expect office.has_text(css(".effect"), "share 40.00–43.00 m")
    office.click("Save")
    expect office.texts(css(".range")) == ["40.00–44.00 m", "39.00–43.00 m"]
    office.close()

    kill()
    start([])
    van = ann.open_tab("/leaks/{id}")
    expect headline(van) == "Ready for approval" and figures(van)[1] == "40.00–43.00 m"
    expect listed_sections(van) == ["60.00–66.00 m, plastic", "400 m/s"]
    expect van.texts(css(".history p"))[0]
      == "Added a section of plastic at 60.00–66.00 m (400 m/s)"
  })
}

test "a section holds a dig if it moves the ranges off it, and the supervisor is told first" {
  set_time_limit(2m)
  play(() => {
    sue = signed_in("sue")
    id = cleared_leak(sue)
    set_settings(sue, id, sections: [plastic(100, 110)])
    tab = sue.open_tab("/leaks/{id}")
    expect headline(tab) == "Cleared to dig"
    tab.click("Change settings")
    tab.click("Add a section")
    type_section(tab, 2, "60", "66")
    expect tab.is_visible("With these settings, the approved dig is on hold.")
    tab.click("Save")
    expect tab.texts(css(".range")) == ["44.50–48.50 m", "41.00–45.00 m"]
    expect headline(tab) == "On hold: don't dig" and not tab.is_visible("Lift the hold")
    expect tab.texts(css(".sections dt")) == ["60.00–66.00 m, plastic", "100.00–110.00 m, plastic"]

    tab.click("Change settings")
    tab.click("Remove section 2")
    tab.click("Save")
    expect headline(tab) == "On hold: don't dig" and tab.has_text(css(".verdict"), "only waiting")
    expect listed_sections(tab) == ["100.00–110.00 m, plastic", "400 m/s"]
  })
}

test "a section that can't be right is refused, with the reason" {
  set_time_limit(2m)
  play(() => {
    sue = signed_in("sue")
    id = open_mill_lane(sue)
    set_settings(sue, id, sections: [repair])
    tab = sue.open_tab("/leaks/{id}")
    tab.click("Change settings")
    tab.click("Add a section")
    for (from, to, speed, reason) in [
      ("65", "70", "400", "Sections may touch, but not overlap."),
      ("80", "80", "400", "A section has to end after it starts."),
      ("110", "120.01", "400", "would run past the pipe's end, at 120.00 m."),
      ("66", "70", "49", "Enter a speed from 50 to 6,000 m/s."),
    ] {
      type_section(tab, 2, from, to, speed)
      tab.click("Save")
      expect tab.has_text(css("dialog :is(.field-error, .form-error)"), reason)
      expect look_at(sue, id).settings.sections == [repair]
    }

    type_section(tab, 2, "66", "70")
    tab.click("Save")
    expect listed_sections(tab)[2..] == ["66.00–70.00 m, plastic", "400 m/s"]
  })
}

test "a tenth section is offered, but not an eleventh, even if two supervisors add one at once" {
  set_time_limit(2m)
  play(() => {
    (sue, (sam, _)) = (signed_in("sue"), invited("sam", :supervisor))
    id = open_mill_lane(sue)
    ten = List.filled_by(10, i => plastic(Meters.units(i), Meters.units(i + 1)))
    set_settings(sue, id, sections: ten[..9])
    tab = sue.open_tab("/leaks/{id}")
    tab.click("Change settings")
    tab.click("Add a section")
    type_section(tab, 10, "60", "66")
    expect tab.is_disabled("Add a section")

    set_settings(sam, id, sections: ten)
    wait(5s)
    for _ in 0..2 { tab.click("Save") }
    expect tab.has_text(css("dialog"), "A pipe can have up to 10 sections.")
    expect look_at(sue, id).settings.sections == ten
  })
}

test "a leak can be opened with a section" {
  set_time_limit(2m)
  play(() => {
    tab = signed_in("sue").open_tab("/new-leak")
    for label in ["Street", "Pipe", "Zero point"] { tab.type(label, "Quarry Road") }
    for label in ["Pipe length", "Sound speed", "Margin", "Length limit"] { tab.type(label, "90") }
    tab.click("Add a section")
    type_section(tab, 1, "60", "66")
    tab.click("Open leak")
    expect listed_sections(tab) == ["60.00–66.00 m, plastic", "400 m/s"]
  })
}

test "the page's sums agree with the server's, with the most sections and the most awkward speeds" {
  set_time_limit(2m)
  play(() => {
    sue = signed_in("sue")
    id = open_mill_lane(sue)
    set_settings(sue, id, sections: most_awkward().sections
      .map(it => Section { ..it, id: Int.max_value() - it.id }))
    tab = sue.open_tab("/leaks/{id}")
    type_reading(tab, "0", "90", "B", "16")
    previewed = tab.texts(css(".preview strong"))
    tab.click("Record reading")

    // The 1.55 m of sections save 1.29 ms, which moves the center 0.64 m on from 37 m.
    expect previewed == ["35.64–39.64 m"] and tab.texts(css(".range")) == previewed
  })
}
