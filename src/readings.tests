import calls { ExportCall }
import server/scenarios { TestClient, anonymous }
import ../share/listening { heard }
import ../share/pipe { Stretch }
import ./account { joined, signed_in }
import ./details { Details }
import ./leaks { open_mill_lane }
import ./main { play }

with scenarios

// On Mill Lane, the first two of these share 41 to 44 m, and the third is nowhere near.
pub const from_40_to_44 = heard(10, 90, :b, 16)
pub const from_41_to_45 = heard(20, 60, :a, 6)
pub const from_78_to_82 = heard(60, 100, :a, 0)

pub fn recording(leak_id: Str, measurement: Measurement) -> ExportCall<Int> {
  Server.readings.record(leak_id, NewReading { measurement })
}

pub fn record_all(crew: TestClient, leak_id: Str, measurements: [Measurement]) {
  for measurement in measurements { _ = crew.send(recording(leak_id, measurement)) }
}

pub fn look_at(viewer: TestClient, leak_id: Str) -> Details {
  viewer.send(Server.details.of_leak(leak_id))
}

test "readings from two people are numbered, named and combined" {
  play(() => {
    (ann, bo, id) = (joined("ann"), joined("bo"), open_mill_lane(signed_in("sue")))
    expect ann.send(recording(id, from_40_to_44)) == 1
    expect bo.send(recording(id, from_41_to_45)) == 2
    shown = look_at(ann, id)
    expect shown.readings.map(it => it.recorded.name) == ["ann", "bo"]
    expect shown.verdict == :ready(Stretch { from: 41, to: 44 })
  })
}

test "a reading that can't be right is refused, with the reason" {
  play(() => {
    (ann, id) = (joined("ann"), open_mill_lane(signed_in("sue")))
    expect ann.send(recording(id, heard(10, 120.01, :a, 0))) fails e
      and e.message == "Both listeners have to be on the pipe, which ends at 120.00 m."
    expect ann.send(recording(id, heard(10, 10, :a, 0))) fails e
      and e.message == "The listeners have to be in two different places."
    expect ann.send(recording(id, heard(10, 60, :a, 90))) fails e
      and e.message.contains("only 50.00 ms to get from one listener to the other")
    expect look_at(ann, id).readings.is_empty()
  })
}

test "a reading needs an account, and a leak that exists" {
  play(() => {
    id = open_mill_lane(signed_in("sue"))
    expect anonymous().send(recording(id, from_40_to_44)) fails e and e.kind is :signed_out
    expect look_at(anonymous(), id) fails e and e.kind is :signed_out
    expect joined("ann").send(recording("nowhere", from_40_to_44)) fails e and e.kind is :not_found
  })
}
