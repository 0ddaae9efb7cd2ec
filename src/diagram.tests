// These measure the diagram in a real browser, and turn its pixels back into meters.
import test_tabs { BrowserTab, css }
import server/scenarios
import ../share/examples { from_78_to_82, heard, plastic, repair }
import ./helpers/accounts { joined, signed_in }
import ./helpers/requests {
  approve_now, cleared_leak, open_mill_lane, ready_to_approve, record_all, reporting, seen_by,
  set_settings,
}
import ./helpers/screens { type_reading }
import ./main { play }
import ./readings

with scenarios, test_tabs

// Where each of these parts begins and ends, in a plot that runs `from` one position `to` another.
fn drawn(tab: BrowserTab, plot: Str, part: Str, from: F64, to: F64) -> List<Text> {
  frame = tab.bounding_box(css("{plot} .backdrop"))
  meters_per_pixel = (to - from) / frame.width
  tab.bounding_boxes(css("{plot} {part}")).map(box => {
    start = from + (box.x - frame.x) * meters_per_pixel
    end = start + box.width * meters_per_pixel
    if part is ".listener" | ".found" {
      ((start + end) / 2.0).to_fixed(1)
    } else {
      "{start.to_fixed(1)} to {end.to_fixed(1)}"
    }
  })
}

test "listeners, ranges and the shared stretch are drawn where they are" {
  play(() => {
    sue = signed_in("sue")
    tab = sue.open_tab("/leaks/{ready_to_approve(sue)}")
    expect tab.texts(css(".whole .tick")) == ["0", "20", "40", "60", "80", "100", "120"]
    expect drawn(tab, ".whole", ".listener", 0.0, 120.0) == ["10.0", "90.0", "20.0", "60.0"]
    expect drawn(tab, ".whole", ".bar", 0.0, 120.0) == ["40.0 to 44.0", "41.0 to 45.0"]
    expect drawn(tab, ".whole", ".band", 0.0, 120.0) == ["41.0 to 44.0"]

    expect tab.texts(css(".close-up .tick")) == ["38", "40", "42", "44", "46", "48"]
    expect drawn(tab, ".close-up", ".bar", 37.0, 48.0) == ["40.0 to 44.0", "41.0 to 45.0"]
    expect drawn(tab, ".close-up", ".shared", 37.0, 48.0) == ["41.0 to 44.0"]

    type_reading(tab, "90", "10", "B", "16")
    expect drawn(tab, ".reading-form", ".listener", 0.0, 120.0) == ["90.0", "10.0"]
    expect drawn(tab, ".reading-form", ".bar", 0.0, 120.0) == ["56.0 to 60.0"]

    tab.click("Board")
    expect drawn(tab, ".strip", ".bar", 0.0, 120.0) == ["40.0 to 44.0", "41.0 to 45.0"]
    expect drawn(tab, ".strip", ".shared", 0.0, 120.0) == ["41.0 to 44.0"]
  })
}

test "the diagram follows a dispute, a permit, a dry hole and a find" {
  play(() => {
    sue = signed_in("sue")
    id = cleared_leak(sue)
    record_all(sue, id, [from_78_to_82])
    tab = sue.open_tab("/leaks/{id}")
    expect tab.count(css(".diagram .band")) == 0
    expect drawn(tab, ".whole", ".odd .bar", 0.0, 120.0) == ["78.0 to 82.0"]
    expect drawn(tab, ".whole", ".permit", 0.0, 120.0) == ["41.0 to 44.0"]

    sue.send(Server.readings.set_aside(seen_by(sue, id), 3, "A pump was running"))
    sue.send(reporting(sue, id, :dry))
    tab.reload()
    expect drawn(tab, ".whole", ".aside .bar", 0.0, 120.0) == ["78.0 to 82.0"]
    expect drawn(tab, ".whole", ".dry", 0.0, 120.0) == ["41.0 to 44.0"]
    expect tab.count(css(".diagram .permit")) == 0

    approve_now(sue, id)
    sue.send(reporting(sue, id, :found(45.5)))
    tab.reload()
    expect drawn(tab, ".close-up", ".found", 37.0, 48.0) == ["45.5"]
  })
}

test "the crew sees sections in both plots, on a phone too" {
  play(() => {
    (ann, sue) = (joined("ann"), signed_in("sue"))
    id = open_mill_lane(sue)
    set_settings(sue, id, sections: [repair, plastic(30, 38, 1_000)])
    record_all(ann, id, [heard(10, 90, :b, 25), heard(20, 80, :b, 27)])
    tab = ann.open_tab("/leaks/{id}")
    tab.resize(each(1_280, 390), 800)
    expect drawn(tab, ".whole", ".section", 0.0, 120.0) == ["60.0 to 66.0", "30.0 to 38.0"]
    expect drawn(tab, ".close-up", ".section", 36.0, 47.0) == ["36.0 to 38.0"]
  })
}
