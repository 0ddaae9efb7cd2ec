import test_tabs { css }
import server/scenarios { becomes_true, wait }
import ../share/examples { agreeing, from_40_to_44, from_78_to_82, heard }
import ./helpers/accounts { joined, signed_in }
import ./helpers/requests { approve_now, leak_with, record_all, reporting, seen_by }
import ./leak { Outcome }
import ./leaks
import ./main { play }
import ./readings

with scenarios, test_tabs

test "the board has the open leaks, with the most pressing first" {
  play(() => {
    sue = signed_in("sue")
    _ = leak_with(sue, [], street: "Quiet")
    lone = leak_with(sue, agreeing, street: "Lone")
    sue.send(Server.readings.set_aside(seen_by(sue, lone), 1, "Traffic"))
    _ = leak_with(sue, [from_40_to_44, heard(20, 60, :a, 5)], street: "Long")
    _ = leak_with(sue, [from_40_to_44, from_78_to_82], street: "Disputed")
    (dry, cleared) =
      (leak_with(sue, agreeing, street: "Dry"), leak_with(sue, agreeing, street: "Cleared"))
    (held, found) =
      (leak_with(sue, agreeing, street: "Held"), leak_with(sue, agreeing, street: "Found"))
    for id in [copy dry, copy cleared, copy held, copy found] { approve_now(sue, id) }
    sue.send(reporting(sue, dry, :dry))
    sue.send(reporting(sue, found, :found(42)))
    record_all(sue, cleared, [heard(10, 90, :b, 18)])
    wait(5m)
    record_all(sue, held, [from_78_to_82])
    wait(10m)

    tab = joined("ann").open_tab("/")
    expect tab.texts(css(".leak-card h2"))
      == ["Held", "Cleared", "Dry", "Disputed", "Quiet", "Lone", "Long"]
    expect tab.texts(css(".tallies dd")) == ["1", "1", "2", "3"]
    expect tab.texts(css(".state strong")) == [
      "On hold: don't dig",
      "Cleared to dig",
      "Ready for approval",
      "The readings don't agree",
      "Waiting for readings",
      "Needs a second placement",
      "The stretch is too long",
    ]
    expect tab.texts(css(".state span"))
      == ["41.00–44.00 m", "41.00–44.00 m", "41.00–44.00 m", "41.00–45.00 m", "40.50–44.00 m"]
    expect tab.texts(css(".counts span"))[2..6] == [
      "2 current readings · 1 dry hole",
      "2 current readings",
      "0 current readings",
      "1 current reading",
    ]
    expect tab.texts(css(".counts time"))[..2] == ["10 minutes ago", "15 minutes ago"]
    expect tab.count(css(".strip .bar")) == 13

    approve_now(sue, dry)
    expect becomes_true(5s, () => tab.texts(css(".tallies dd")) == ["2", "0", "2", "3"])
    tab.click("Disputed")
    expect tab.title() == "Disputed"
  })
}

test "closed leaks are listed with what was found, the latest first, and can be searched" {
  play(() => {
    sue = signed_in("sue")
    (first, second) =
      (leak_with(sue, agreeing, street: "Ash Road"), leak_with(sue, agreeing, street: "Birch Way"))
    (mistaken, _) =
      (leak_with(sue, agreeing, street: "Cedar Close"), leak_with(sue, [], street: "Still open"))
    record_all(sue, second, [from_40_to_44])
    digs: [(Text, Outcome)] = [
      (first, :found(42)),
      (second, :dry),
      (second, :found(43.5)),
      (mistaken, :found(41)),
    ]
    for (id, outcome) in digs {
      approve_now(sue, id)
      sue.send(reporting(sue, id, outcome))
      wait(24h)
    }

    sue.send(Server.leaks.reopen(seen_by(sue, mistaken)))
    sue.send(Server.leaks.close(seen_by(sue, mistaken), "That was a drain"))

    tab = joined("ann").open_tab("/")
    tab.click("Closed")
    expect tab.is_visible("2 found, 1 of them with no dry hole.")
    expect tab.texts(css("tbody td")).chunks(6).map(row => row.join(" | ")) == [
      "Cedar Close | 150 mm cast iron | Not found | 2 | 0 | Mar 5, 2027",
      "Birch Way | 150 mm cast iron | 43.50 m | 3 | 1 | Mar 3, 2027",
      "Ash Road | 150 mm cast iron | 42.00 m | 2 | 0 | Mar 1, 2027",
    ]
    tab.type(css("input[type=search]"), "birch")
    expect becomes_true(2s, () => tab.texts(css(".row-link")) == ["Birch Way"])
  })
}

test "an empty list says so" {
  play(() => {
    tab = joined("ann").open_tab("/")
    expect tab.is_visible("No open leaks")
    tab.click("Closed")
    expect tab.is_visible("No leak has been closed yet.")
  })
}
