// An invitation works only while whoever sent it is a supervisor and isn't disabled.
import tasks
import test_tabs { css }
import server/scenarios { TestClient, anonymous, checkpoint, consistently, kill, start, wait }
import ./account
import ./helpers/accounts { id_of, invited, joined, mailed_code, signed_in }
import ./main { play }
import ./people
import ./reset
import ./roles { Role }

with scenarios

// Returns the code in their link.
fn invite(sender: TestClient, name: Str, role: Role) -> Text {
  since = checkpoint()
  sender.send(Server.people.invite(name, "{name}@example.com", role))
  mailed_code(name, since)
}

fn accepts(code: Str) -> Bool {
  anonymous().post_call(Server.reset.set_password(code, "a-password")).status() == 200
}

fn listed(supervisor: TestClient) -> List<Text> {
  supervisor.send(Server.people.list()).map(person => person.name)
}

test "disabling or demoting a supervisor ends their invitations, for good" with test_tabs {
  set_time_limit(2m)
  play(() => {
    (sue, (sam, _)) = (signed_in("sue"), invited("sam", :supervisor))
    ended = [("al", invite(sam, "al", :supervisor)), ("bo", invite(sam, "bo", :crew))]
    expect accepts(invite(sam, "cy", :crew))
    _ = invite(sam, "di", :crew)
    sent_again = invite(sue, "di", :crew)
    kill()
    start([])

    office = sue.open_tab("/people")
    for button in each(
      ["Disable sam@example.com", "Enable sam@example.com"],
      ["Make sam@example.com crew", "Make sam@example.com supervisor"],
    ) {
      office.click(button)
      expect office.texts(css(".people small")).map(it => Text(it.cut_last(' ').1 else ""))
        == ["sue", "sam", "cy", "di"].map(name => "{name}@example.com")

      since = checkpoint()
      for (name, code) in ended {
        expect not accepts(code)
        anonymous().send(Server.reset.send_link("{name}@example.com"))
      }

      expect consistently(20s, () => since.outgoing_calls("MAIL").is_empty())
    }

    expect accepts(sent_again)
    for name in ["cy", "di"] {
      expect signed_in(name).send(Server.account.me()).role is :crew
    }

    expect office.has_text(css("main"), "ends any invitations of theirs")
  })
}

test "an invitation ends with its sender even if it has expired, or been disabled or promoted" {
  play(() => {
    (sue, (sam, sam_id)) = (signed_in("sue"), invited("sam", :supervisor))
    for name in ["al", "bo"] { _ = invite(sam, name, :crew) }
    sue.send(Server.people.set_role(id_of(sue, "al"), :supervisor))
    sue.send(Server.people.set_disabled(id_of(sue, "bo"), true))
    wait(each(0s, 200h))
    sue.send(Server.people.set_disabled(sam_id, true))
    expect listed(sue) == ["sue", "sam"]
  })
}

test "a supervisor who invites someone just as they're removed leaves no invitation" {
  play(() => {
    (sue, (sam, sam_id)) = (signed_in("sue"), invited("sam", :supervisor))
    code = invite(sam, "al", :supervisor)
    removing = each(Server.people.set_disabled(sam_id, true), Server.people.set_role(sam_id, :crew))
    statuses = simulate(only: [], () => {
      tasks.map_index(3, i => match i {
        0 => sue.post_call(removing).status()
        1 => anonymous().post_call(Server.reset.set_password(code, "a-password")).status()
        else => sam.post_call(Server.people.invite("bo", "bo@example.com", :supervisor)).status()
      })
    })

    expect statuses[0] == 200 and statuses.all(it => it < 500)
    expect listed(sue) == if statuses[1] == 200 { ["sue", "sam", "al"] } else { ["sue", "sam"] }
  })
}

// ## Against a plain model
// Sam and Tom start as supervisors, and Sue changes their accounts.

type Sender = sam | tom
type Guest = al | bo

type Step =
  | invite(Sender, Guest, Role)
  | accept(Guest)
  | delete(Guest)
  | set_disabled(Sender, Bool)
  | set_role(Sender, Role)
  | restart

type Steps = List<Step> where it.size <= 12

type Standing = outside | invited(by: Sender, code: Text) | joined

test "an invitation stands until it's used or deleted, or its last sender loses the right" (
  steps: Steps,
) {
  set_time_limit(5m)
  play(() => {
    sue = signed_in("sue")
    ids = Sender.all.map(sender => invited(sender.name, :supervisor).1)
    var (is_disabled, is_crew) = ([false, false], [false, false])
    var guests = [Standing.outside, Standing.outside], codes = List<Text>()
    for step in steps {
      match step {
        :invite(sender, guest, role) => {
          if is_disabled[Int(sender)] or is_crew[Int(sender)] { continue }
          if guests[Int(guest)] is :joined { continue }
          code = invite(signed_in(sender.name), guest.name, role)
          codes.push(code)
          guests[Int(guest)] = :invited(sender, code)
        }
        :accept(guest) => if copy guests[Int(guest)] is :invited(_, code) {
          expect accepts(code)
          guests[Int(guest)] = :joined
        }
        :delete(guest) => if guests[Int(guest)] is :invited(_, _) {
          sue.send(Server.people.withdraw(id_of(sue, guest.name)))
          guests[Int(guest)] = :outside
        }
        :set_disabled(sender, is_now) => {
          sue.send(Server.people.set_disabled(ids[Int(sender)], is_now))
          is_disabled[Int(sender)] = is_now
        }
        :set_role(sender, role) => {
          sue.send(Server.people.set_role(ids[Int(sender)], role))
          is_crew[Int(sender)] = role is :crew
        }
        :restart => {
          kill()
          start([])
        }
      }

      for edit guest in guests {
        if guest is :invited(by, _) and (is_disabled[Int(by)] or is_crew[Int(by)]) {
          guest = :outside
        }
      }

      expected = Guest.all.filter(it => guests[Int(it)] is not :outside).map(it => Text(it.name))
      expect listed(sue)[3..].sorted() == expected
    }

    for code in codes {
      expect accepts(code) == guests.any(it => it is :invited(_, latest) and latest == code)
    }
  })
}
