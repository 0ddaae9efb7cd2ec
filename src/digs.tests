import calls { Seen }
import server/scenarios
import ../share/examples { from_40_to_44, from_41_to_45, from_78_to_82, heard }
import ../share/listening { Measurement }
import ../share/pipe { Stretch }
import ./helpers/accounts { joined, signed_in }
import ./helpers/requests {
  approve_now, cleared_leak, leak_with, lift_now, look_at, ready_to_approve, record_all, recording,
  reporting, seen_by,
}
import ./leaks
import ./main { play }
import ./readings

with scenarios

// ## Approving

test "a supervisor approves a dig on the shared stretch, once" {
  play(() => {
    sue = signed_in("sue")
    id = ready_to_approve(sue)
    approve_now(sue, id)
    expect look_at(sue, id).permit?.stretch == Stretch { from: 41, to: 44 }
    expect approve_now(sue, id) fails e and e.message == "A dig has already been approved here."
  })
}

test "the crew can't approve a dig" {
  play(() => {
    id = ready_to_approve(signed_in("sue"))
    expect approve_now(joined("ann"), id) fails e
      and e.message == "Only a supervisor can approve a dig or withdraw one."
  })
}

test "an approval that the readings don't allow is refused, with the reason" {
  play(() => {
    sue = signed_in("sue")
    too_close =
      "A dig needs readings from two different listener placements, at least 5.00 m apart."
    cases: [(List<Measurement>, Str)] = [
      ([], too_close),
      ([from_40_to_44, heard(90, 10, :a, 12)], too_close),
      ([from_40_to_44, from_78_to_82], "The current readings don't share any stretch of pipe."),
      (
        [from_40_to_44, heard(20, 60, :a, 5.98)],
        "The shared stretch is 3.01 m long, and the limit is 3.00 m.",
      ),
    ]
    for (measurements, reason) in cases {
      id = leak_with(sue, measurements)
      expect approve_now(sue, id) fails e and e.message == reason
    }
  })
}

test "an approval is refused after a new reading, even one that leaves the stretch as it was" {
  play(() => {
    sue = signed_in("sue")
    id = ready_to_approve(sue)
    seen = seen_by(sue, id)
    record_all(joined("ann"), id, [from_40_to_44])
    expect sue.send(Server.digs.approve(seen)) fails e
      and e.message.starts_with("This leak has changed since you looked.")
    approve_now(sue, id)
  })
}

test "an approval is refused after a reading has been set aside and brought back" {
  play(() => {
    sue = signed_in("sue")
    id = ready_to_approve(sue)
    seen = seen_by(sue, id)
    sue.send(Server.readings.set_aside(seen, 1, "Traffic"))
    sue.send(Server.readings.restore(seen_by(sue, id), 1))
    expect sue.send(Server.digs.approve(seen)) fails e and e.code == "changed_elsewhere"
  })
}

test "an approval can't be sent ahead, for a revision that hasn't come" {
  play(() => {
    sue = signed_in("sue")
    ahead = Seen.of(Version { leak_id: ready_to_approve(sue), revision: 4 })
    expect sue.send(Server.digs.approve(ahead)) fails e and e.code == "changed_elsewhere"
  })
}

// ## After approval

test "a later reading that agrees leaves the dig as it was, and one that doesn't holds it" {
  play(() => {
    (ann, sue) = (joined("ann"), signed_in("sue"))
    id = cleared_leak(sue)
    record_all(ann, id, [heard(10, 90, :b, 18)])
    expect look_at(ann, id).stage is :cleared
    record_all(ann, id, [from_78_to_82])
    expect look_at(ann, id).stage is :on_hold
    sue.send(Server.readings.set_aside(seen_by(sue, id), 4, "A pump was running"))
    expect look_at(ann, id).stage is :on_hold
    lift_now(sue, id)
    expect look_at(ann, id).stage is :cleared
    expect look_at(ann, id).permit?.stretch == Stretch { from: 41, to: 44 }
  })
}

test "a dig is held if the readings would now allow one, but outside the approved stretch" {
  play(() => {
    sue = signed_in("sue")
    id = cleared_leak(sue)
    record_all(sue, id, [heard(20, 60, :a, 2)])
    sue.send(Server.readings.set_aside(seen_by(sue, id), 2, "Loose clamp"))
    expect look_at(sue, id).verdict == :ready(Stretch { from: 40, to: 43 })
    expect look_at(sue, id).stage is :on_hold
    expect lift_now(sue, id) fails e and e.message.contains("have to allow the approved dig")
  })
}

test "the crew's own reading doesn't lift a hold" {
  play(() => {
    (ann, sue) = (joined("ann"), signed_in("sue"))
    id = cleared_leak(sue)
    sue.send(Server.readings.set_aside(seen_by(sue, id), 2, "Loose clamp"))
    expect look_at(ann, id).stage is :on_hold
    record_all(ann, id, [from_41_to_45])
    expect look_at(ann, id).stage is :on_hold
  })
}

test "a leak that's reopened after it was found is ready to approve on its old readings" {
  play(() => {
    sue = signed_in("sue")
    id = cleared_leak(sue)
    sue.send(reporting(sue, id, :found(42)))
    sue.send(Server.leaks.reopen(seen_by(sue, id)))
    expect look_at(sue, id).stage is :ready
  })
}

test "finding the leak closes it, even while the dig is on hold" {
  play(() => {
    (ann, sue) = (joined("ann"), signed_in("sue"))
    id = cleared_leak(sue)
    record_all(ann, id, [from_78_to_82])
    expect ann.send(reporting(ann, id, :found(120.01))) fails e
      and e.message == "That's not on the pipe, which ends at 120.00 m."
    ann.send(reporting(ann, id, :found(42.5)))
    expect look_at(ann, id).stage is :closed

    closed = "This leak is closed. A supervisor can reopen it."
    expect ann.send(recording(id, from_40_to_44)) fails e and e.message == closed
    expect approve_now(sue, id) fails e and e.message == closed
    expect sue.send(Server.readings.set_aside(seen_by(sue, id), 1, "No")) fails e
      and e.message == closed
  })
}

test "a report on one dig is never taken for the next" {
  play(() => {
    (ann, sue) = (joined("ann"), signed_in("sue"))
    id = cleared_leak(sue)
    late = reporting(ann, id, :found(42))
    if each(true, false) {
      ann.send(reporting(ann, id, :dry))
      expect ann.send(late) fails e and e.message.starts_with("It's too late to record that dig")
    } else {
      sue.send(Server.digs.withdraw(seen_by(sue, id), "Gas main overhead"))
    }

    expect look_at(ann, id).stage is :ready
    approve_now(sue, id)
    expect ann.send(late) fails e and e.message.starts_with("It's too late to record that dig")
    expect look_at(ann, id).stage is :cleared
  })
}

test "only a supervisor withdraws a dig, and only one that's approved" {
  play(() => {
    (ann, sue) = (joined("ann"), signed_in("sue"))
    id = ready_to_approve(sue)
    expect sue.send(Server.digs.withdraw(seen_by(sue, id), "No")) fails e
      and e.message == "There's no approved dig to withdraw."
    approve_now(sue, id)
    expect ann.send(Server.digs.withdraw(seen_by(ann, id), "No")) fails e and e.kind is :forbidden
  })
}

test "a withdrawal that was meant for one approval is refused after the next" {
  play(() => {
    (ann, sue) = (joined("ann"), signed_in("sue"))
    id = cleared_leak(sue)
    late = Server.digs.withdraw(seen_by(sue, id), "Market day")
    ann.send(reporting(ann, id, :dry))
    approve_now(sue, id)
    before = look_at(sue, id)
    expect sue.send(late) fails e and e.code == "changed_elsewhere"
    expect look_at(sue, id) == before

    sue.send(Server.digs.withdraw(seen_by(sue, id), "Market day"))
    expect look_at(sue, id).permit is none
  })
}

test "a crew is told if another has just recorded the find" {
  play(() => {
    (ann, sue) = (joined("ann"), signed_in("sue"))
    id = cleared_leak(sue)
    found = reporting(ann, id, :found(42))
    sue.send(found)
    expect ann.send(found) fails e and e.message.contains("someone has recorded it already")
  })
}
