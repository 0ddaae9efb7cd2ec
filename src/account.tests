import test_tabs { open_tab }
import server/scenarios { anonymous, checkpoint, consistently }
import ./helpers/accounts { joined, sign_in_by_form }
import ./main { play }

test "signing in takes the right password, which its owner can change" with scenarios, test_tabs {
  play(() => {
    (_, tab) = (joined("ann"), open_tab("/"))
    sign_in_by_form(tab, "ann", "a-wrong-one")
    expect tab.is_visible("Those details don't match an account.")
    sign_in_by_form(tab, "ann", "a-password")
    tab.visit("/account")
    tab.type("Current password", "a-password")
    tab.type("New password", "another-password")
    tab.click("Change password")
    expect tab.is_visible("Your password has been changed.")
  })
}

test "nobody can join by themselves, with a code or without" with scenarios, test_tabs {
  play(() => {
    tab = open_tab("/")
    expect tab.is_visible("Sign in") and not tab.is_visible("Create an account")

    since = checkpoint()
    for code in [none, some(""), some("k7qm-2x9d-ht4b")] {
      refusal =
        anonymous().post_call(Server.account.join("bo", "bo@example.com", "a-password", code))
      expect refusal.status() == 403 and refusal.contains("You need an invitation to join.")
    }

    expect consistently(20s, () => since.outgoing_calls("MAIL").is_empty())
    expect anonymous().send(Server.account.sign_in("bo@example.com", "a-password")) fails _
  })
}
