import server/access_test { Customer }
import server/request_search
import server/scenarios { Reply, TestClient, anonymous, as_user, checkpoint }
import server/two_worlds
import ../share/examples { from_40_to_44, heard, mill_lane, plastic, usual }
import ./account
import ./details { Details }
import ./digs { Finding }
import ./helpers/accounts { id_of, invited, joined, mailed_code, signed_in }
import ./helpers/requests {
  approve_now, cleared_leak, hold_briefly, lift_now, look_at, ready_to_approve, record_all,
  reporting, seen_by, set_settings, testing,
}
import ./leaks { NewLeak }
import ./main { play }
import ./people
import ./readings
import ./reset
import ./tap_tests

// This fails if a visitor can see anything, or the crew can use what's for supervisors. It finds
// each export by itself. Everyone works on the same leaks, so the routes are all shared.
test "each route is only for those who may use it" with scenarios {
  set_time_limit(5m)
  access_test.run(play, set_up_users, [:shared("/*")])
}

// This plays a scene twice, changing only a secret, and fails if any route then sends an outsider
// something different.
test "only a supervisor can tell what someone's email address is" with scenarios {
  set_time_limit(5m)
  two_worlds.run(play, worlds => {
    (sue, (bo, _)) = (signed_in("sue"), invited("bo"))
    _ = worlds.secretly_either(
      owner: sue,
      outsiders: [bo, anonymous()],
      () => sue.post_call(Server.people.invite("Ann", "ann@example.com", :crew)),
      () => sue.post_call(Server.people.invite("Ann", "amy@example.com", :crew)),
    )

    id = cleared_leak(sue)
    bo.send(reporting(bo, id, :dry))
  })
}

// The test above can't see an address that's only given away beside what its owner did. This one
// leaves signing in to that test, since outsiders try every word of a scene, even Ann's password.
test "nothing that someone does to a leak gives away their address" with scenarios {
  set_time_limit(5m)
  two_worlds.run(
    play,
    worlds => {
      (sue, (bo, _)) = (signed_in("sue"), invited("bo"))
      id = ready_to_approve(sue)
      _ = worlds.secretly_either(
        owner: sue,
        outsiders: [bo, anonymous()],
        () => ann_works_on(id, sue, mailbox: "ann"),
        () => ann_works_on(id, sue, mailbox: "amy"),
      )

      // A refusal could name her too. The first of these is for the dig that she has recorded
      // already.
      expect bo.post_call(Server.digs.report(id, 4, Finding { outcome: :dry })).status() == 400
      expect bo.post_call(Server.digs.withdraw(seen_by(bo, id), "No")).status() == 403
      expect bo.post_call(Server.readings.set_aside(seen_by(bo, id), 3, "No")).status() == 403
    },
    except: ["POST /_calls/account/sign_in"],
  )
}

// Ann is invited as a supervisor, and leaves her name on a reading, a tap test, a hole and a
// permit.
fn ann_works_on(leak_id: Str, sue: TestClient, mailbox: Str) -> Reply {
  since = checkpoint()
  sue.send(Server.people.invite("Ann", "{mailbox}@example.com", :supervisor))
  anonymous().send(Server.reset.set_password(mailed_code(mailbox, since), "only-ann-knows"))
  signing_in = Server.account.sign_in("{mailbox}@example.com", "only-ann-knows")
  ann = as_user("ann").with_login(anonymous().post_call(signing_in))
  record_all(ann, leak_id, [from_40_to_44])
  approve_now(ann, leak_id)
  ann.send(reporting(ann, leak_id, :dry))
  _ = ann.send(testing(leak_id, heard(10, 90, :b, 80)))
  ann.post_call(Server.digs.approve(seen_by(ann, leak_id)))
}

test "a visitor, or someone who has left, can't tell that a leak has been opened" with scenarios {
  set_time_limit(5m)
  two_worlds.run(play, worlds => {
    (sue, (leaver, leaver_id)) = (signed_in("sue"), invited("sam", :supervisor))
    sue.send(Server.people.set_disabled(leaver_id, true))
    _ = worlds.secretly(
      owner: sue,
      outsiders: [leaver, anonymous()],
      () => sue.post_call(Server.leaks.open(NewLeak { pipe: mill_lane, settings: usual })),
    )
  })
}

// This sends generated requests, and fails if one gets past a mutation's own checks to a rule.
test "no request breaks a rule or panics" (seed: request_search.Seed) with scenarios {
  set_time_limit(10m)
  request_search.run(play, seed, set_up_users)
}

// What the crew may use comes after `except`, so that a route that's added later is refused too.
const only_for_supervisors = """
  /_calls/* except /_calls/account/* /_calls/reset/* /_calls/session /_calls/sign_out
  /_calls/board/* /_calls/details/* /_calls/readings/record /_calls/digs/report
  /_calls/tap_tests/record
  """

const only_for_members = """
  /_calls/* except /_calls/account/join /_calls/account/sign_in /_calls/reset/* /_calls/session
  /_calls/sign_out
  """

// This is called for each of two users, on one server.
fn set_up_users(name: Str) -> Customer {
  (sue, crew, signed_out) = (signed_in("sue"), joined(name), joined("old-{name}"))
  expect signed_out.post("/_calls/sign_out", "").status() == 204
  (leaver, leaver_id) = invited("left-{name}", :supervisor)
  sue.send(Server.people.set_disabled(leaver_id, true))
  sue.send(Server.people.invite("typo", "typo-{name}@example.com", :crew))
  sue.send(Server.people.withdraw(id_of(sue, "typo-{name}")))

  // This takes a leak through each of its stages, so that every route has something to work on.
  id = ready_to_approve(sue)
  set_settings(sue, id, sections: [plastic(100, 110), plastic(110, 120)])
  Details { pipe, settings, .. } = look_at(sue, id)
  _ = sue.send(Server.leaks.open(NewLeak { pipe, settings }))
  sue.send(Server.readings.set_aside(seen_by(sue, id), 1, "{name} heard traffic"))
  sue.send(Server.readings.restore(seen_by(sue, id), 1))
  _ = crew.send(testing(id, heard(10, 90, :b, 80)))
  sue.send(Server.tap_tests.set_aside(seen_by(sue, id), 1, "{name} missed"))
  sue.send(Server.tap_tests.restore(seen_by(sue, id), 1))
  approve_now(sue, id)
  hold_briefly(sue, id)
  lift_now(sue, id)
  sue.send(Server.digs.withdraw(seen_by(sue, id), "{name} is away"))
  approve_now(sue, id)
  crew.send(reporting(crew, id, :found(42)))
  sue.send(Server.leaks.reopen(seen_by(sue, id)))
  sue.send(Server.leaks.close(seen_by(sue, id), "{name} hears nothing"))
  sue.send(Server.leaks.reopen(seen_by(sue, id)))
  approve_now(sue, id)

  Customer {
    people: [sue, copy crew],
    refused: [
      (crew, only_for_supervisors),
      (signed_out, only_for_members),
      (leaver, only_for_members),
    ],
  }
}
