// An invitation works only while whoever sent it is a supervisor and isn't disabled.
import test_tabs { css }
import server/scenarios { TestClient, anonymous, checkpoint, consistently, kill, start }
import ./account { mailed_code, signed_in }
import ./main { play }
import ./people { id_of, invited }
import ./reset
import ./roles { Role }

with scenarios

// Returns the code in their link.
fn invite(sender: TestClient, name: Str, role: Role) -> Text {
  since = checkpoint()
  sender.send(Server.people.invite(name, "{name}@example.com", role))
  mailed_code(name, since)
}

fn accepts(code: Str) -> Bool {
  anonymous().post_call(Server.reset.set_password(code, "a-password")).status() == 200
}

fn listed(supervisor: TestClient) -> List<Text> {
  supervisor.send(Server.people.list()).map(person => person.name)
}

test "disabling or demoting a supervisor ends their invitations, for good" with test_tabs {
  set_time_limit(2m)
  play(() => {
    (sue, (sam, _)) = (signed_in("sue"), invited("sam", :supervisor))
    ended = [("al", invite(sam, "al", :supervisor)), ("bo", invite(sam, "bo", :crew))]
    expect accepts(invite(sam, "cy", :crew))
    _ = invite(sam, "di", :crew)
    sent_again = invite(sue, "di", :crew)
    kill()
    start([])

    office = sue.open_tab("/people")
    for button in each(
      ["Disable sam@example.com", "Enable sam@example.com"],
      ["Make sam@example.com crew", "Make sam@example.com supervisor"],
    ) {
      office.click(button)
      expect office.texts(css(".people small")).map(it => Text(it.cut_last(' ').1 else ""))
        == ["sue", "sam", "cy", "di"].map(name => "{name}@example.com")

      since = checkpoint()
      for (name, code) in ended {
        expect not accepts(code)
        anonymous().send(Server.reset.send_link("{name}@example.com"))
      }

      expect consistently(20s, () => since.outgoing_calls("MAIL").is_empty())
    }

    expect accepts(sent_again)
    for name in ["cy", "di"] {
      expect signed_in(name).send(Server.account.me()).role is :crew
    }

    expect office.has_text(css("main"), "ends any invitations of theirs")
  })
}
