import test_tabs { css }
import server/scenarios { wait }
import ./digs { Finding }
import ./helpers/accounts { joined, signed_in }
import ./helpers/requests {
  approve_now, look_at, ready_to_approve, reporting, seen_by, set_length, set_settings,
}
import ./leaks
import ./main { play }
import ./readings

test "the history says who did what, with the newest first" with scenarios, test_tabs {
  play(() => {
    (ann, sue) = (joined("ann"), signed_in("sue"))
    id = ready_to_approve(sue)
    sue.send(Server.readings.set_aside(seen_by(sue, id), 2, "Traffic"))
    sue.send(Server.readings.restore(seen_by(sue, id), 2))
    set_length(sue, id, 95)
    set_settings(sue, id, margin: 1.5, limit: 2)
    approve_now(sue, id)
    sue.send(Server.digs.withdraw(seen_by(sue, id), "Market day"))
    approve_now(sue, id)
    ann.send(reporting(ann, id, :dry))
    sue.send(Server.leaks.close(seen_by(sue, id), "Gone quiet"))
    sue.send(Server.leaks.reopen(seen_by(sue, id)))
    approve_now(sue, id)
    wait(2h)
    revision = look_at(ann, id).permit?.revision else panic("it was approved")
    ann.send(Server.digs.report(id, revision, Finding { outcome: :found(43), note: "Ring crack" }))

    tab = ann.open_tab("/leaks/{id}")
    expect tab.texts(css(".history small"))[..2].map(it => it.replace("\u{202f}", " "))
      == ["ann, Mar 1, 2027, 11:00 AM", "sue, Mar 1, 2027, 9:00 AM"]
    tab.click("Show 9 earlier")
    expect tab.texts(css(".history p")) == [
      "Found the leak at 43.00 m: Ring crack",
      "Approved a dig at 41.50–43.50 m",
      "Reopened the leak",
      "Closed the leak: Gone quiet",
      "Dug a dry hole at 41.50–43.50 m",
      "Approved a dig at 41.50–43.50 m",
      "Withdrew the approval: Market day",
      "Approved a dig at 41.50–43.50 m",
      "Changed the margin from 2.00 m to 1.50 m, and the length limit from 3.00 m to 2.00 m",
      "Changed the length from 120.00 m to 95.00 m",
      "Brought reading 2 back",
      "Set reading 2 aside: Traffic",
      "Recorded reading 2",
      "Recorded reading 1",
      "Opened the leak",
    ]
  })
}
