import test_tabs { BrowserTab, css }
import server/scenarios { becomes_true }
import ../share/listening { Measurement, heard }
import ./account { joined, signed_in }
import ./leaks { open_mill_lane }
import ./main { play }
import ./readings { figures, headline, record_all }

with scenarios, test_tabs

fn cautions(tab: BrowserTab) -> List<Text> { tab.texts(css(".verdict .warning")) }

// ## The pipe's ends

const beyond_end = "Careful: the leak may be beyond this end of the pipe."
const at_the_start: List<Measurement> = [heard(0, 90, :b, 90), heard(0, 60, :b, 60)]
const at_the_far_end: List<Measurement> = [heard(30, 120, :a, 90), heard(60, 120, :a, 60)]

test "a dig at either end of the pipe is allowed, with a warning until the readings leave the end" {
  set_time_limit(2m)
  play(() => {
    (ann, sue) = (joined("ann"), signed_in("sue"))
    (measurements, stretch, inside, narrowed) = each(
      (at_the_start, "0.00–2.00 m", heard(0, 60, :b, 54), "1.00–2.00 m"),
      (at_the_far_end, "118.00–120.00 m", heard(60, 120, :a, 55.98), "118.00–119.99 m"),
    )
    id = open_mill_lane(sue)
    record_all(ann, id, measurements)
    office = sue.open_tab("/leaks/{id}")
    expect headline(office) == "Ready for approval" and cautions(office) == [beyond_end]
    office.click("Approve dig")
    expect office.has_text(css("dialog"), beyond_end)
    office.click("Approve")

    van = ann.open_tab("/")
    expect van.texts(css(".leak-card .warning")) == [beyond_end]
    van.click("Mill Lane")
    expect headline(van) == "Cleared to dig" and van.texts(css(".figure")) == [stretch]
    expect cautions(van) == [beyond_end] and cautions(office) == [beyond_end]

    record_all(ann, id, [inside])
    expect becomes_true(5s, () => figures(van)[1] == narrowed)
    expect headline(van) == "Cleared to dig" and cautions(van).is_empty()
  })
}
