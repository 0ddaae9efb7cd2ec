import server/scenarios { kill, start }
import ../share/examples { fitting, from_40_to_44, from_41_to_45, heard }
import ./digs
import ./helpers/accounts { joined, signed_in }
import ./helpers/requests {
  approve_now, look_at, open_mill_lane, record_all, seen_by, set_length, testing,
}
import ./leaks
import ./main { play }

with scenarios

test "a test is no reading or placement, but it is a change, and it needs its pipe" {
  play(() => {
    (ann, sue) = (joined("ann"), signed_in("sue"))
    id = open_mill_lane(sue)
    record_all(ann, id, [from_40_to_44])
    expect ann.send(testing(id, fitting)) == 1
    expect look_at(ann, id).verdict is :one_placement(_)
    expect set_length(sue, id, 100) fails e
      and e.message == "That would leave a listener of tap test 1 off the pipe."

    record_all(ann, id, [from_41_to_45])
    expect look_at(ann, id).verdict is :ready(shared) and shared.label() == "41.00–44.00 m"
    late = Server.digs.approve(seen_by(sue, id))
    expect ann.send(testing(id, fitting)) == 2
    expect sue.send(late) fails e and e.code == "changed_elsewhere"
    approve_now(sue, id)
    expect look_at(ann, id).stage is :cleared
  })
}

test "a test is refused for its listeners or for no delay, but never for being far off" {
  play(() => {
    (ann, sue) = (joined("ann"), signed_in("sue"))
    id = open_mill_lane(sue)
    for (tap, reason) in [
      (heard(10, 120.01, :b, 80), "have to be on the pipe"),
      (heard(10, 10, :b, 80), "two different places"),
      (heard(10, 90, :b, 0), "can't be zero"),
    ] {
      expect ann.send(testing(id, tap)) fails e and e.message.contains(reason)
    }

    for tap in [heard(10, 90, :b, 0.01), heard(10, 90, :b, 200_000)] {
      _ = ann.send(testing(id, tap))
    }

    expect look_at(ann, id).tap_tests.map(it => "{it.off_by}") == ["40.00", "99960.00"]

    sue.send(Server.leaks.close(seen_by(sue, id), "Quiet"))
    expect ann.send(testing(id, fitting)) fails e and e.message.contains("is closed")
  })
}

test "only a supervisor sets a test aside or brings it back, and it's all on record" {
  play(() => {
    (ann, sue) = (joined("ann"), signed_in("sue"))
    id = open_mill_lane(sue)
    _ = ann.send(testing(id, fitting))
    seen = seen_by(sue, id)
    for call in [Server.tap_tests.set_aside(seen, 1, "Mine"), Server.tap_tests.restore(seen, 1)] {
      expect ann.send(call) fails e
        and e.message == "Only a supervisor can set a tap test aside or bring it back."
    }

    expect sue.send(Server.tap_tests.restore(seen, 1)) fails e
      and e.message == "Tap test 1 already counts."
    for number in [0, 2] {
      expect sue.send(Server.tap_tests.set_aside(seen, number, "No")) fails e
        and e.kind is :not_found
    }

    sue.send(Server.tap_tests.set_aside(seen, 1, "Missed"))
    expect sue.send(Server.tap_tests.restore(seen, 1)) fails e and e.code == "changed_elsewhere"
    expect sue.send(Server.tap_tests.set_aside(seen_by(sue, id), 1, "Again")) fails e
      and e.message == "Tap test 1 has already been set aside."
    expect set_length(sue, id, 109.99) fails e and e.message.contains("tap test 1")
    sue.send(Server.tap_tests.restore(seen_by(sue, id), 1))

    kill()
    start([])
    shown = look_at(ann, id)
    expect shown.tap_tests.map(it => it.recorded.name) == ["ann"]
    expect shown.history[1..].map(line => "{line.byline.name}: {line.text}") == [
      "ann: Recorded tap test 1",
      "sue: Set tap test 1 aside: Missed",
      "sue: Brought tap test 1 back",
    ]
  })
}
