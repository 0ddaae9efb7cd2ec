// What happens between people, and when the network or the server lets them down. What a
// screen shows meanwhile is in lost_touch.tests.
import tasks
import test_tabs
import server/scenarios { TestClient, becomes_true, kill, start, wait }
import ../share/examples { from_40_to_44, from_78_to_82, off_by_8 }
import ./board
import ./digs { Finding }
import ./helpers/accounts { invited, joined, signed_in }
import ./helpers/requests {
  approve_now, cleared_leak, hold_briefly, look_at, open_mill_lane, ready_to_approve, record_all,
  recording, reporting, seen_by, testing, withdrawn_dig,
}
import ./helpers/screens { type_reading }
import ./main { play }
import ./people

with scenarios

fn story(viewer: TestClient, leak_id: Str) -> List<Text> {
  look_at(viewer, leak_id).history.map(line => line.text)
}

// ## At the same time

test "when an approval races a reading that disagrees, the crew is never left cleared to dig" {
  play(() => {
    (ann, sue) = (joined("ann"), signed_in("sue"))
    id = ready_to_approve(sue)
    approving = Server.digs.approve(seen_by(sue, id))
    statuses = simulate(only: [], () => {
      tasks.map_index(2, i => {
        reply = if i == 0 {
          sue.post_call(approving)
        } else {
          ann.post_call(recording(id, from_78_to_82))
        }

        reply.status()
      })
    })

    expect statuses[1] == 200
    if statuses[0] == 200 {
      expect story(ann, id)[3..] == ["Approved a dig at 41.00–44.00 m", "Recorded reading 3"]
      expect look_at(ann, id).stage is :on_hold
    } else {
      expect story(ann, id)[3..] == ["Recorded reading 3"] and look_at(ann, id).stage is :disputed
    }
  })
}

test "when lifting a hold races a reading that disagrees, the dig ends up on hold" {
  play(() => {
    (ann, sue) = (joined("ann"), signed_in("sue"))
    id = cleared_leak(sue)
    hold_briefly(sue, id)
    lifting = Server.digs.lift_hold(seen_by(sue, id))
    replies = simulate(only: [], () => {
      tasks.map_index(2, i => {
        if i == 0 { sue.post_call(lifting) } else { ann.post_call(recording(id, from_78_to_82)) }
      })
    })

    if replies[0].status() == 200 {
      expect story(ann, id)[6..] == ["Lifted the hold", "Recorded reading 4"]
    } else {
      expect story(ann, id)[6..] == ["Recorded reading 4"]
    }

    expect look_at(ann, id).stage is :on_hold
  })
}

test "when an approval or a lifting races a tap test that doesn't fit, nobody is left cleared" {
  play(() => {
    (ann, sue) = (joined("ann"), signed_in("sue"))
    id = ready_to_approve(sue)
    is_lifting = each(true, false)
    if is_lifting {
      approve_now(sue, id)
      hold_briefly(sue, id)
    }

    seen = seen_by(sue, id)
    deciding = if is_lifting { Server.digs.lift_hold(seen) } else { Server.digs.approve(seen) }
    replies = simulate(only: [], () => {
      tasks.map_index(2, i => {
        if i == 0 { sue.post_call(deciding) } else { ann.post_call(testing(id, off_by_8)) }
      })
    })

    has_permit = is_lifting or replies[0].status() == 200
    expect story(ann, id).last() == "Recorded tap test 1"
    expect look_at(ann, id).stage == if has_permit { :on_hold } else { :wrong_speed }
  })
}

test "of two supervisors who approve at once, and two crews who report, one of each succeeds" {
  play(() => {
    (sue, (sam, _)) = (signed_in("sue"), invited("sam", :supervisor))
    id = ready_to_approve(sue)
    (supervisors, crews) = ([copy sue, sam], [joined("ann"), joined("bo")])
    simulate(only: [], () => {
      approving = Server.digs.approve(seen_by(sue, id))
      approvals = tasks.map_index(2, i => supervisors[i].post_call(approving))
      expect approvals.count(reply => reply.status() == 200) == 1

      dry = reporting(sue, id, :dry)
      reports = tasks.map_index(2, i => crews[i].post_call(dry))
      expect reports.count(reply => reply.status() == 200) == 1
    })

    expect look_at(sue, id).holes.size == 1
  })
}

test "of two crews who record a withdrawn dig while it's approved again, just one of the three succeeds" {
  play(() => {
    sue = signed_in("sue")
    (id, crews) = (withdrawn_dig(sue), [joined("ann"), joined("bo")])
    approving = Server.digs.approve(seen_by(sue, id))
    dry = Server.digs.report(id, 3, Finding { outcome: :dry })
    replies = simulate(only: [], () => {
      tasks.map_index(3, i => if i == 2 {
        sue.post_call(approving)
      } else {
        crews[i].post_call(dry)
      })
    })

    expect replies.count(reply => reply.status() == 200) == 1 and story(sue, id).size == 6
  })
}

test "readings that arrive at once are all kept, each with its own number" {
  play(() => {
    id = open_mill_lane(signed_in("sue"))
    crews = ["ann", "bo", "cy"].map(name => joined(name))
    numbers =
      simulate(only: [], () => tasks.map_index(3, i => crews[i].send(recording(id, from_40_to_44))))
    names = look_at(crews[0], id).readings.map(it => it.recorded.name)
    expect numbers.map(number => names[number - 1]) == ["ann", "bo", "cy"]
  })
}

test "a supervisor who is demoted can't approve from a screen that's still open" with test_tabs {
  play(() => {
    (sue, (sam, sam_id)) = (signed_in("sue"), invited("sam", :supervisor))
    id = ready_to_approve(sue)
    tab = sam.open_tab("/leaks/{id}")
    tab.click("Approve dig")
    tab.set_network(:late_request(2s))
    tab.click("Approve")
    sue.send(Server.people.set_role(sam_id, :crew))
    expect becomes_true(
      10s,
      () => tab.is_visible("Only a supervisor can approve a dig or withdraw one."),
    )
    expect look_at(sue, id).permit is none
  })
}

// ## When things fail

test "a reading is saved once, whatever the network does" with test_tabs {
  set_time_limit(2m)
  play(() => {
    (ann, id) = (joined("ann"), open_mill_lane(signed_in("sue")))
    tab = ann.open_tab("/leaks/{id}")
    type_reading(tab, "10", "90", "B", "16")
    tab.set_network(each(:lost_request(1), :lost_reply(1), :repeat(5s)))
    tab.click("Record reading")
    wait(45s)
    expect look_at(ann, id).readings.size == 1 and tab.value("Later by") == ""
  })
}

test "an approval is given once, even if the server crashes or its disk fails" {
  play(() => {
    sue = signed_in("sue")
    id = ready_to_approve(sue)
    (same_call, approving) =
      (sue.with_header("idempotency-key", "approval"), Server.digs.approve(seen_by(sue, id)))
    _ = simulate(() => same_call.post_call(approving))
    same_call.send(approving)
    expect story(sue, id)[3..] == ["Approved a dig at 41.00–44.00 m"]
  })
}

test "a leak is just as it was after a restart, and an old approval is still refused" {
  play(() => {
    sue = signed_in("sue")
    id = ready_to_approve(sue)
    seen = seen_by(sue, id)
    record_all(sue, id, [from_40_to_44])
    before = look_at(sue, id)
    kill()
    start([])
    expect look_at(sue, id) == before and sue.send(Server.board.open_leaks()).leaks.size == 1
    expect sue.send(Server.digs.approve(seen)) fails e and e.code == "changed_elsewhere"
  })
}
