// A dig that has gone on hold stays there until a supervisor lifts it.
import test_tabs { css }
import server/scenarios { becomes_true, kill, start }
import ../share/examples { from_40_to_44, from_41_to_45, heard, mill_lane, usual }
import ../share/pipe { Stretch }
import ./digs
import ./helpers/accounts { joined, signed_in }
import ./helpers/requests {
  approve_now, cleared_leak, hold_briefly, lift_now, look_at, ready_to_approve, record_all, seen_by,
}
import ./helpers/screens { headline, only_waiting }
import ./leak { Leak, Permit, Stamp }
import ./main { play }
import ./readings

with scenarios, test_tabs

test "a hold outlasts the crew's own reading and a restart, until a supervisor lifts it" {
  set_time_limit(2m)
  play(() => {
    (ann, sue) = (joined("ann"), signed_in("sue"))
    id = cleared_leak(sue)
    sue.send(Server.readings.set_aside(seen_by(sue, id), 2, "Loose clamp"))
    office = sue.open_tab("/leaks/{id}")
    expect headline(office) == "On hold: don't dig" and not office.is_visible("Lift the hold")
    expect not office.has_text(css(".verdict"), only_waiting)
    office.close()

    record_all(ann, id, [heard(30, 70, :b, 14)])
    expect look_at(ann, id).stage is :on_hold
    kill()
    start([])
    van = ann.open_tab("/")
    expect van.has_text(css(".leak-card"), only_waiting)
    van.click("Mill Lane")
    expect headline(van) == "On hold: don't dig" and van.has_text(css(".verdict"), only_waiting)
    expect not van.is_visible("Lift the hold")

    sue.open_tab("/leaks/{id}").click("Lift the hold")
    expect becomes_true(5s, () => headline(van) == "Cleared to dig")
    expect van.texts(css(".figure")) == ["41.00–44.00 m"]
    expect not van.has_text(css(".verdict"), only_waiting)
    expect van.texts(css(".history p"))[0] == "Lifted the hold"
    expect van.texts(css(".history small"))[0].starts_with("sue, ")
  })
}

test "only a supervisor lifts a hold, on the leak as it is, and once the readings allow it" {
  play(() => {
    (ann, sue) = (joined("ann"), signed_in("sue"))
    id = ready_to_approve(sue)
    expect lift_now(sue, id) fails e and e.message == "There's no dig on hold here."
    approve_now(sue, id)
    expect lift_now(sue, id) fails e and e.message == "There's no dig on hold here."
    sue.send(Server.readings.set_aside(seen_by(sue, id), 2, "Loose clamp"))
    expect lift_now(sue, id) fails e
      and e.message == "The readings and the limit have to allow the approved dig again first."

    sue.send(Server.readings.restore(seen_by(sue, id), 2))
    expect lift_now(ann, id) fails e and e.message == "Only a supervisor can lift a hold."
    late = Server.digs.lift_hold(seen_by(sue, id))
    record_all(ann, id, [from_40_to_44])
    expect sue.send(late) fails e and e.code == "changed_elsewhere"
    lift_now(sue, id)
    expect look_at(ann, id).stage is :cleared
  })
}

test "a hold that's been lifted can come again, and isn't passed on to the next approval" {
  play(() => {
    sue = signed_in("sue")
    id = cleared_leak(sue)
    hold_briefly(sue, id)
    lift_now(sue, id)
    record_all(sue, id, [from_40_to_44])
    expect look_at(sue, id).stage is :cleared

    hold_briefly(sue, id)
    expect look_at(sue, id).stage is :on_hold
    sue.send(Server.digs.withdraw(seen_by(sue, id), "Start again"))
    approve_now(sue, id)
    expect look_at(sue, id).stage is :cleared
  })
}

test "putting the settings back doesn't lift a hold, and the supervisor is told so first" {
  set_time_limit(2m)
  play(() => {
    sue = signed_in("sue")
    id = cleared_leak(sue)
    tab = sue.open_tab("/leaks/{id}")
    tab.click("Change settings")
    tab.type("Length limit", "2.99")
    tab.click("Save")
    tab.click("Change settings")
    tab.type("Length limit", "3")
    expect tab.has_text(css(".effect"), "it stays on hold until that's lifted.")
    tab.click("Save")
    expect headline(tab) == "On hold: don't dig"
    tab.click("Lift the hold")
    expect headline(tab) == "Cleared to dig"
  })
}

test "a dig that was saved under the old rule about placements is on hold, and needs lifting" {
  stamp = Stamp { by: "sue", at: Moment.epoch() }
  var saved = Leak { pipe: mill_lane, settings: usual }
  for measurement in [from_40_to_44, heard(10.01, 90, :b, 18.01)] {
    _ = saved.record(:reading, measurement, "", stamp)
  }

  saved.permit = Permit { revision: 2, stretch: Stretch { from: 40, to: 43 }, approved: stamp }
  expect saved.stage() is :on_hold and not saved.awaits_lifting()
  _ = saved.record(:reading, from_41_to_45, "", stamp)
  expect saved.stage() is :on_hold and saved.awaits_lifting()
  saved.lift_hold(stamp)
  expect saved.stage() is :cleared
}
