// Where the crew is told to paint the road.
import test_tabs { css }
import server/scenarios { TestClient, becomes_true, kill, start }
import ../share/examples { at_the_limit, heard, uneven }
import ./digs
import ./helpers/accounts { invited, joined, signed_in }
import ./helpers/requests {
  approve_now, cleared_leak, leak_with, lift_now, open_mill_lane, record_all, reporting, seen_by,
  set_length, set_settings,
}
import ./helpers/screens { Van, cut_here, figures, headline, not_rounded }
import ./main { play }
import ./readings

with scenarios, test_tabs

// Its readings share 117.95 m to the pipe's end, at 119.95 m.
fn leak_at_the_end(supervisor: TestClient) -> Text {
  id = open_mill_lane(supervisor)
  set_length(supervisor, id, 119.95)
  record_all(supervisor, id, [heard(10, 119.95, :a, 109.95), heard(20, 119.95, :a, 99.95)])
  id
}

test "a cleared leak has marks on its screen and its card, on a phone too, and after a restart" {
  set_time_limit(2m)
  play(() => {
    (ann, sue) = (joined("ann"), signed_in("sue"))
    id = leak_with(sue, uneven)
    van = Van(ann, id)
    van.expect_to_show("Ready for approval", [])
    expect figures(van.screen)[1] == "41.27–43.77 m"

    approve_now(sue, id)
    van.expect_to_show("Cleared to dig", [cut_here])
    expect van.screen.texts(css(".verdict hgroup p"))[..2] == ["41.27–43.77 m", cut_here]
    expect van.board.texts(css(".state span")) == ["41.27–43.77 m"]
    expect van.screen.texts(css(".history p"))[0] == "Approved a dig at 41.27–43.77 m"

    kill()
    start([])
    for tab in [copy van.screen, copy van.board] {
      tab.resize(390, 800)
      tab.reload()
      expect tab.is_visible(cut_here) and not tab.overflows_horizontally(css("main"))
    }
  })
}

test "a finding goes by the approved stretch, and ends the marks" {
  set_time_limit(2m)
  play(() => {
    (ann, sue) = (joined("ann"), signed_in("sue"))
    id = cleared_leak(sue, uneven)
    van = Van(ann, id)
    ann.send(reporting(ann, id, :dry))
    van.expect_to_show("Ready for approval", [])

    approve_now(sue, id)
    ann.send(reporting(ann, id, :found(41.25)))
    expect becomes_true(5s, () => headline(van.screen) == "Closed")
    expect van.screen.is_visible("That's outside the approved stretch, 41.27–43.77 m.")
    expect van.screen.count(css(".marks")) == 0
  })
}

test "the marks stay through a new reading, but not a hold or a withdrawal" {
  set_time_limit(2m)
  play(() => {
    (ann, sue) = (joined("ann"), signed_in("sue"))
    id = cleared_leak(sue, uneven)
    record_all(ann, id, [heard(30, 70, :b, 18.3)])
    van = Van(ann, id)
    expect figures(van.screen)[1] == "41.27–42.85 m"
    van.expect_to_show("Cleared to dig", [cut_here])

    record_all(ann, id, [heard(10, 90, :b, 40)])
    van.expect_to_show("On hold: don't dig", [])
    sue.send(Server.readings.set_aside(seen_by(sue, id), 4, "A pump was running"))
    expect becomes_true(5s, () => [copy van.screen, copy van.board].all(tab => {
      tab.has_text(css("main"), "only waiting")
    }))

    van.expect_to_show("On hold: don't dig", [])

    lift_now(sue, id)
    van.expect_to_show("Cleared to dig", [cut_here])
    sue.send(Server.digs.withdraw(seen_by(sue, id), "Gas main"))
    van.expect_to_show("Ready for approval", [])
  })
}

test "an end moves outward, unless it's already on a whole 10 cm" {
  set_time_limit(2m)
  play(() => {
    sue = signed_in("sue")
    (at_b, at_a, approved, marks) = each(
      (heard(10, 90, :b, 16), heard(20, 60, :a, 6), "41.00–44.00 m", "41.00–44.00 m (3.00 m)"),
      (
        heard(10, 90, :b, 17.98),
        heard(20, 60, :a, 5.98),
        "40.99–43.01 m",
        "40.90–43.10 m (2.20 m)",
      ),
    )
    id = cleared_leak(sue, [at_b, at_a])
    van = Van(sue, id)
    van.expect_to_show("Cleared to dig", ["Cut between the marks: {marks}"])
    expect van.screen.texts(css(".figure")) == [approved]
  })
}

test "a mark stops at the pipe's end, which is still warned of" {
  set_time_limit(2m)
  play(() => {
    sue = signed_in("sue")
    id = leak_at_the_end(sue)
    approve_now(sue, id)
    van = Van(sue, id)
    van.expect_to_show("Cleared to dig", ["Cut between the marks: 117.90–119.95 m (2.05 m)"])
    expect van.screen.texts(css(".figure")) == ["117.95–119.95 m"]
    beyond = "Careful: the leak may be beyond this end of the pipe."
    expect van.screen.is_visible(beyond) and van.board.is_visible(beyond)
  })
}

// ## The approval question

test "the approval question gives the marks, and never says to cut" {
  set_time_limit(2m)
  play(() => {
    (sue, (sam, _)) = (signed_in("sue"), invited("sam", :supervisor))
    id = leak_with(sue, uneven)
    office = sue.open_tab("/leaks/{id}")
    office.click("Approve dig")
    expect office.is_visible("Approve a dig at 41.27–43.77 m?")
    expect office.texts(css(".marks")) == ["Approving would give the marks: 41.20–43.80 m (2.60 m)"]

    approve_now(sam, id)
    record_all(sam, id, [heard(10, 90, :b, 40)])
    expect becomes_true(5s, () => headline(office) == "On hold: don't dig")
    expect not office.has_text(css("body"), "Cut between")
  })
}

test "the approval question's marks stop at the pipe's end" {
  set_time_limit(2m)
  play(() => {
    sue = signed_in("sue")
    office = sue.open_tab("/leaks/{leak_at_the_end(sue)}")
    office.click("Approve dig")
    expect office.texts(css("dialog .quantity")) == ["117.90–119.95 m (2.05 m)"]
  })
}

// ## The length limit

test "nobody is told to cut more than the limit is now" {
  set_time_limit(2m)
  play(() => {
    sue = signed_in("sue")
    id = cleared_leak(sue, uneven)
    van = Van(joined("ann"), id)
    set_settings(sue, id, limit: 2.59)
    van.expect_to_show("Cleared to dig", [
      "Cut between the marks: 41.27–43.77 m (2.50 m)",
      not_rounded,
    ])
    set_settings(sue, id, limit: 2.6)
    van.expect_to_show("Cleared to dig", [cut_here])
    set_settings(sue, id, limit: 2.49)
    van.expect_to_show("On hold: don't dig", [])
  })
}

test "a stretch as long as the limit can still be approved, and the question says it isn't rounded" {
  set_time_limit(2m)
  play(() => {
    sue = signed_in("sue")
    id = leak_with(sue, at_the_limit)
    office = sue.open_tab("/leaks/{id}")
    office.click("Approve dig")
    exact = "41.01–44.01 m (3.00 m)"
    expect office.texts(css(".marks > *"))
      == ["Approving would give the marks: {exact}", not_rounded]
    office.click("Approve")
    expect office.texts(css(".marks > *")) == ["Cut between the marks: {exact}", not_rounded]
  })
}
