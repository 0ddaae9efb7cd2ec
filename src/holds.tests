// A dig that has gone on hold stays there until a supervisor lifts it.
import test_tabs { css }
import server/scenarios { becomes_true, kill, start, wait }
import ../share/listening { heard }
import ./account { joined, signed_in }
import ./digs { approve_now, ready_to_approve }
import ./main { play }
import ./readings { from_40_to_44, headline, look_at, record_all, seen_by }

with scenarios, test_tabs

const only_waiting = "It's only waiting for a supervisor to lift the hold."

test "a hold outlasts the crew's own reading and a restart, until a supervisor lifts it" {
  set_time_limit(2m)
  play(() => {
    (ann, sue) = (joined("ann"), signed_in("sue"))
    id = ready_to_approve(sue)
    approve_now(sue, id)
    sue.send(Server.readings.set_aside(seen_by(sue, id), 2, "Loose clamp"))
    office = sue.open_tab("/leaks/{id}")
    expect headline(office) == "On hold: don't dig" and not office.is_visible("Lift the hold")
    expect not office.has_text(css(".verdict"), only_waiting)
    office.close()

    record_all(ann, id, [heard(30, 70, :b, 14)])
    expect look_at(ann, id).stage is :on_hold
    kill()
    start([])
    van = ann.open_tab("/")
    expect van.has_text(css(".leak-card"), only_waiting)
    van.click("Mill Lane")
    expect headline(van) == "On hold: don't dig" and van.has_text(css(".verdict"), only_waiting)
    expect not van.is_visible("Lift the hold")

    sue.open_tab("/leaks/{id}").click("Lift the hold")
    expect becomes_true(5s, () => headline(van) == "Cleared to dig")
    expect van.texts(css(".figure")) == ["41.00–44.00 m"]
    expect not van.has_text(css(".verdict"), only_waiting)
    expect van.texts(css(".history p"))[0] == "Lifted the hold"
    expect van.texts(css(".history small"))[0].starts_with("sue, ")
  })
}

test "a reading that comes while a hold waits to be lifted stops the lifting once" {
  set_time_limit(2m)
  play(() => {
    (ann, sue) = (joined("ann"), signed_in("sue"))
    id = ready_to_approve(sue)
    approve_now(sue, id)
    record_all(ann, id, [heard(10, 90, :a, 0)])
    sue.send(Server.readings.set_aside(seen_by(sue, id), 3, "A pump was running"))
    office = sue.open_tab("/leaks/{id}")
    expect headline(office) == "On hold: don't dig"
    expect office.has_text(css(".verdict"), only_waiting)

    record_all(ann, id, [from_40_to_44])
    wait(5s)
    office.click("Lift the hold")
    expect office.has_text(css("body"), "has changed since") and look_at(sue, id).stage is :on_hold
    office.click("Lift the hold")
    expect headline(office) == "Cleared to dig"
  })
}
