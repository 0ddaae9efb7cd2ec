import calls { Seen }
import server/scenarios { TestClient }
import ../share/listening { Measurement, heard }
import ../share/pipe { Stretch }
import ./account { joined, signed_in }
import ./leaks { open_mill_lane }
import ./main { play }
import ./readings { from_40_to_44, from_41_to_45, from_78_to_82, look_at, record_all, seen_by }

with scenarios

// Opens Mill Lane with two readings that share 41 to 44 m, and returns its id.
pub fn ready_to_approve(supervisor: TestClient) -> Text {
  id = open_mill_lane(supervisor)
  record_all(supervisor, id, [from_40_to_44, from_41_to_45])
  id
}

pub fn approve_now(supervisor: TestClient, leak_id: Str) {
  supervisor.send(Server.digs.approve(seen_by(supervisor, leak_id)))
}

test "a supervisor approves a dig on the shared stretch, once" {
  play(() => {
    sue = signed_in("sue")
    id = ready_to_approve(sue)
    approve_now(sue, id)
    expect look_at(sue, id).permit?.stretch == Stretch { from: 41, to: 44 }
    expect approve_now(sue, id) fails e and e.message == "A dig has already been approved here."
  })
}

test "the crew can't approve a dig" {
  play(() => {
    id = ready_to_approve(signed_in("sue"))
    expect approve_now(joined("ann"), id) fails e
      and e.message == "Only a supervisor can approve a dig or withdraw one."
  })
}

test "an approval that the readings don't allow is refused, with the reason" {
  play(() => {
    sue = signed_in("sue")
    cases: [(List<Measurement>, Str)] = [
      ([], "A dig needs readings from two different listener placements."),
      (
        [from_40_to_44, heard(90, 10, :a, 12)],
        "A dig needs readings from two different listener placements.",
      ),
      ([from_40_to_44, from_78_to_82], "The current readings don't share any stretch of pipe."),
      (
        [from_40_to_44, heard(20, 60, :a, 5.98)],
        "The shared stretch is 3.01 m long, and the limit is 3.00 m.",
      ),
    ]
    for (measurements, reason) in cases {
      id = open_mill_lane(sue)
      record_all(sue, id, measurements)
      expect approve_now(sue, id) fails e and e.message == reason
    }
  })
}

test "an approval is refused after a new reading, even one that leaves the stretch as it was" {
  play(() => {
    sue = signed_in("sue")
    id = ready_to_approve(sue)
    seen = seen_by(sue, id)
    record_all(joined("ann"), id, [from_40_to_44])
    expect sue.send(Server.digs.approve(seen)) fails e
      and e.message.starts_with("This leak has changed since you looked.")
    approve_now(sue, id)
  })
}

test "an approval is refused after a reading has been set aside and brought back" {
  play(() => {
    sue = signed_in("sue")
    id = ready_to_approve(sue)
    seen = seen_by(sue, id)
    sue.send(Server.readings.set_aside(seen, 1, "Traffic"))
    sue.send(Server.readings.restore(seen_by(sue, id), 1))
    expect sue.send(Server.digs.approve(seen)) fails e and e.code == "changed_elsewhere"
  })
}

test "an approval can't be sent ahead, for a revision that hasn't come" {
  play(() => {
    sue = signed_in("sue")
    ahead = Seen.of(Version { leak_id: ready_to_approve(sue), revision: 4 })
    expect sue.send(Server.digs.approve(ahead)) fails e and e.code == "changed_elsewhere"
  })
}
