import test_tabs { css }
import server/scenarios { TestClient }
import ./account { joined, signed_in }
import ./leak { mill_lane }
import ./main { play }

with scenarios

// Opens the leak on Mill Lane, and returns its id.
pub fn open_mill_lane(supervisor: TestClient) -> Text {
  supervisor.send(Server.leaks.open(mill_lane().pipe, mill_lane().settings))
}

test "a supervisor opens a leak, and the crew sees it" with test_tabs {
  play(() => {
    _ = open_mill_lane(signed_in("sue"))
    expect joined("ann").open_tab("/").texts(css("main li")) == ["Mill Lane"]
  })
}

test "the crew can't open a leak" {
  play(() => {
    expect open_mill_lane(joined("ann")) fails e
      and e.message == "Only a supervisor can open a leak."
  })
}
