import test_tabs { css }
import server/scenarios { TestClient, becomes_true }
import ./account { joined, signed_in }
import ./leak { mill_lane }
import ./main { play }

with scenarios

// Opens the leak on Mill Lane, and returns its id.
pub fn open_mill_lane(supervisor: TestClient) -> Text {
  Leak { pipe, settings, .. } = mill_lane()
  supervisor.send(Server.leaks.open(NewLeak { pipe, settings }))
}

test "a supervisor opens a leak, after mending a mistake, and the crew sees it" with test_tabs {
  play(() => {
    (tab, crew_tab) = (signed_in("sue").open_tab("/"), joined("ann").open_tab("/"))
    tab.click("Open a leak")
    tab.type("Street", "Quarry Road")
    tab.type("Pipe", "110 mm PVC")
    tab.type("Zero point", "Hydrant H-3")
    tab.type("Pipe length", "85.5")
    tab.type("Sound speed", "4")
    tab.type("Margin", "1.25")
    tab.type("Length limit", "2")
    tab.click("Open leak")
    expect tab.is_visible("Enter a speed from 50 to 6,000 m/s.")
    tab.type("Sound speed", "420")
    tab.click("Open leak")
    expect tab.is_visible("110 mm PVC · 85.50 m long, measured from Hydrant H-3")
    expect tab.texts(css(".facts dd")) == ["420 m/s", "± 1.25 m", "2.00 m"]
    expect becomes_true(5s, () => crew_tab.is_visible("Quarry Road"))
  })
}

test "the crew can't open a leak" with test_tabs {
  play(() => {
    ann = joined("ann")
    expect not ann.open_tab("/").is_visible("Open a leak")
    expect open_mill_lane(ann) fails e and e.message == "Only a supervisor can open a leak."
  })
}
