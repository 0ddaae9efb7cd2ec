import test_tabs { css }
import server/scenarios { TestClient, becomes_true, wait }
import ../share/listening { Measurement, heard }
import ./account { joined, signed_in }
import ./digs { approve_now, reporting }
import ./leak { mill_lane }
import ./leaks { NewLeak }
import ./main { play }
import ./readings { from_40_to_44, from_41_to_45, from_78_to_82, record_all, seen_by }

with scenarios, test_tabs

const agreeing: List<Measurement> = [from_40_to_44, from_41_to_45]

// Opens a leak that's like Mill Lane but for its street, and returns its id.
fn leak_on(supervisor: TestClient, street: Str, measurements: [Measurement]) -> Text {
  Leak { pipe, settings, .. } = mill_lane()
  id = supervisor.send(Server.leaks.open(NewLeak { pipe: Pipe { ..pipe, street }, settings }))
  record_all(supervisor, id, measurements)
  id
}

test "the board has the open leaks, with the most pressing first" {
  play(() => {
    sue = signed_in("sue")
    _ = leak_on(sue, "Quiet", [])
    lone = leak_on(sue, "Lone", agreeing)
    sue.send(Server.readings.set_aside(seen_by(sue, lone), 1, "Traffic"))
    _ = leak_on(sue, "Long", [from_40_to_44, heard(20, 60, :a, 5)])
    _ = leak_on(sue, "Disputed", [from_40_to_44, from_78_to_82])
    (dry, cleared) = (leak_on(sue, "Dry", agreeing), leak_on(sue, "Cleared", agreeing))
    (held, found) = (leak_on(sue, "Held", agreeing), leak_on(sue, "Found", agreeing))
    for id in [copy dry, copy cleared, copy held, copy found] { approve_now(sue, id) }
    sue.send(reporting(sue, dry, :dry))
    sue.send(reporting(sue, found, :found(42)))
    record_all(sue, cleared, [heard(10, 90, :b, 18)])
    wait(5m)
    record_all(sue, held, [from_78_to_82])
    wait(10m)

    tab = joined("ann").open_tab("/")
    expect tab.texts(css(".leak-card h2"))
      == ["Held", "Cleared", "Dry", "Disputed", "Quiet", "Lone", "Long"]
    expect tab.texts(css(".tallies dd")) == ["1", "1", "2", "3"]
    expect tab.texts(css(".state strong")) == [
      "On hold: don't dig",
      "Cleared to dig",
      "Ready for approval",
      "The readings don't agree",
      "No readings yet",
      "Needs a second placement",
      "The stretch is too long",
    ]
    expect tab.texts(css(".state span"))
      == ["41.00–44.00 m", "41.00–44.00 m", "41.00–44.00 m", "41.00–45.00 m", "40.50–44.00 m"]
    expect tab.texts(css(".counts span"))[2..6] == [
      "2 current readings · 1 dry hole",
      "2 current readings",
      "0 current readings",
      "1 current reading",
    ]
    expect tab.texts(css(".counts time"))[..2] == ["10 minutes ago", "15 minutes ago"]
    expect tab.count(css(".strip .bar")) == 13

    approve_now(sue, dry)
    expect becomes_true(5s, () => tab.texts(css(".tallies dd")) == ["2", "0", "2", "3"])
    tab.click("Disputed")
    expect tab.title() == "Disputed"
  })
}

test "an empty board says so" {
  play(() => {
    expect joined("ann").open_tab("/").is_visible("No open leaks")
  })
}
