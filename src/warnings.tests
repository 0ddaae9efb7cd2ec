import test_tabs { BrowserTab, css }
import server/scenarios { TestClient, becomes_true }
import ../share/examples { from_40_to_44, from_41_to_45, heard }
import ../share/listening { Measurement }
import ../share/pipe { Position }
import ./helpers/accounts { joined, signed_in }
import ./helpers/requests {
  approve_now, leak_with, open_mill_lane, ready_to_approve, record_all, reporting, seen_by,
}
import ./helpers/screens { figures, headline }
import ./leaks
import ./main { play }
import ./readings

with scenarios, test_tabs

fn cautions(tab: BrowserTab) -> List<Text> { tab.texts(css(".verdict .warning")) }

// ## The pipe's ends

const beyond_end = "Careful: the leak may be beyond this end of the pipe."
const at_the_start: List<Measurement> = [heard(0, 90, :b, 90), heard(0, 60, :b, 60)]
const at_the_far_end: List<Measurement> = [heard(30, 120, :a, 90), heard(60, 120, :a, 60)]

test "a dig at either end of the pipe is allowed, with a warning until the readings leave the end" {
  set_time_limit(2m)
  play(() => {
    (ann, sue) = (joined("ann"), signed_in("sue"))
    (measurements, stretch, inside, narrowed) = each(
      (at_the_start, "0.00–2.00 m", heard(0, 60, :b, 54), "1.00–2.00 m"),
      (at_the_far_end, "118.00–120.00 m", heard(60, 120, :a, 55.98), "118.00–119.99 m"),
    )
    id = open_mill_lane(sue)
    record_all(ann, id, measurements)
    office = sue.open_tab("/leaks/{id}")
    expect headline(office) == "Ready for approval" and cautions(office) == [beyond_end]
    office.click("Approve dig")
    expect office.has_text(css("dialog"), beyond_end)
    office.click("Approve")

    van = ann.open_tab("/")
    expect van.texts(css(".leak-card .warning")) == [beyond_end]
    van.click("Mill Lane")
    expect headline(van) == "Cleared to dig" and van.texts(css(".figure")) == [stretch]
    expect cautions(van) == [beyond_end] and cautions(office) == [beyond_end]

    record_all(ann, id, [inside])
    expect becomes_true(5s, () => figures(van)[1] == narrowed)
    expect headline(van) == "Cleared to dig" and cautions(van).is_empty()
  })
}

// ## An earlier find

fn found_at(position: Str) -> Text {
  "Careful: a leak was already found at {position} m, and some readings are from before that."
}

fn find_and_reopen(supervisor: TestClient, leak_id: Str, position: Position) {
  approve_now(supervisor, leak_id)
  supervisor.send(reporting(supervisor, leak_id, :found(position)))
  supervisor.send(Server.leaks.reopen(seen_by(supervisor, leak_id)))
}

test "a reopened leak is warned of for as long as any current reading is from before the find" {
  set_time_limit(2m)
  play(() => {
    (ann, sue) = (joined("ann"), signed_in("sue"))
    id = ready_to_approve(sue)
    find_and_reopen(sue, id, 42)
    office = sue.open_tab("/leaks/{id}")
    expect headline(office) == "Ready for approval" and figures(office)[1] == "41.00–44.00 m"
    expect cautions(office) == [found_at("42.00")]
    office.click("Approve dig")
    expect office.has_text(css("dialog"), found_at("42.00"))

    sue.send(Server.readings.set_aside(seen_by(sue, id), 1, "Before the repair"))
    record_all(ann, id, [from_40_to_44, from_41_to_45])
    van = ann.open_tab("/leaks/{id}")
    expect cautions(van) == [found_at("42.00")]
    sue.send(Server.readings.set_aside(seen_by(sue, id), 2, "Before the repair"))
    expect becomes_true(5s, () => cautions(van).is_empty())
    expect headline(van) == "Ready for approval"

    sue.send(Server.readings.restore(seen_by(sue, id), 1))
    expect becomes_true(5s, () => cautions(van) == [found_at("42.00")])
  })
}

test "every warning that applies is shown, and the find is the latest one" {
  set_time_limit(2m)
  play(() => {
    sue = signed_in("sue")
    id = leak_with(sue, at_the_start)
    find_and_reopen(sue, id, 1.5)
    find_and_reopen(sue, id, 0.25)
    approve_now(sue, id)
    sue.send(reporting(sue, id, :dry))

    all = [Text(beyond_end), found_at("0.25"), "Careful: the hole at 0.00–2.00 m was dry."]
    office = sue.open_tab("/leaks/{id}")
    expect cautions(office) == all
    office.click("Approve dig")
    expect office.texts(css("dialog .alert.warning")) == all
    office.click("Cancel")
    expect office.count(css("dialog")) == 0 and headline(office) == "Ready for approval"
    office.click("Approve dig")
    office.click("Approve")
    expect headline(office) == "Cleared to dig" and cautions(office) == [beyond_end]
  })
}

// ## Dry holes

fn dry_at(stretch: Str) -> Text { "Careful: the hole at {stretch} m was dry." }

fn dig_a_dry_hole(supervisor: TestClient, leak_id: Str) {
  approve_now(supervisor, leak_id)
  supervisor.send(reporting(supervisor, leak_id, :dry))
}

fn expect_warnings(supervisor: TestClient, leak_id: Str, expected: [Text]) {
  office = supervisor.open_tab("/leaks/{leak_id}")
  expect cautions(office) == expected
  office.click("Approve dig")
  expect office.texts(css("dialog .alert.warning")) == expected
  office.close()
}

test "every dry hole in the shared stretch is warned of, once, in the order they were dug" {
  set_time_limit(2m)
  play(() => {
    sue = signed_in("sue")
    id = ready_to_approve(sue)
    dig_a_dry_hole(sue, id)
    sue.send(Server.readings.set_aside(seen_by(sue, id), 1, "Dry"))
    record_all(sue, id, [heard(10, 90, :b, 8.2)])
    dig_a_dry_hole(sue, id)
    sue.send(Server.readings.set_aside(seen_by(sue, id), 3, "Dry too"))
    sue.send(Server.readings.restore(seen_by(sue, id), 1))
    both = [dry_at("41.00–44.00"), dry_at("43.90–45.00")]
    expect_warnings(sue, id, both)

    dig_a_dry_hole(sue, id)
    expect_warnings(sue, id, both)
    record_all(sue, id, [heard(10, 90, :b, 18)])
    expect_warnings(sue, id, [dry_at("41.00–44.00")])
  })
}
