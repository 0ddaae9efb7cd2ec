// Someone else's change stops a supervisor's next decision once, whatever they've done since.
import test_tabs { BrowserTab, css }
import server/scenarios { TestClient, wait }
import ../share/listening { heard }
import ./account { joined, sign_in_by_form, signed_in }
import ./dig_screens { approve_on }
import ./digs { ready_to_approve }
import ./main { play }
import ./people { end_session, invited }
import ./readings { headline, look_at, record_all, type_reading }
import ./tap_tests { off_by_8, testing }

with scenarios, test_tabs

// With this, the readings share 41 to 43 m.
const narrower = heard(10, 90, :b, 18)

fn expect_approval_to_be_stopped_once(office: BrowserTab) {
  approve_on(office)
  expect office.has_text(css("body"), "has changed since")
  expect headline(office) == "Ready for approval"
  approve_on(office)
  expect headline(office) == "Cleared to dig" and office.texts(css(".figure")) == ["41.00–43.00 m"]
}

test "setting a test aside, however much later, isn't being told of a reading" {
  set_time_limit(2m)
  play(() => {
    (ann, sue) = (joined("ann"), signed_in("sue"))
    id = ready_to_approve(sue)
    office = sue.open_tab("/leaks/{id}")
    record_all(ann, id, [narrower])
    _ = ann.send(testing(id, off_by_8))
    wait(each(1m, 11m))
    office.click("Set aside tap test 1")
    office.type("Reason", "Tapped between them")
    office.click(css("dialog .primary"))
    expect_approval_to_be_stopped_once(office)
  })
}

test "a reading that comes during the supervisor's own save or sign-in stops their approval" {
  set_time_limit(2m)
  play(() => {
    (ann, sue, (sam, sam_id)) = (joined("ann"), signed_in("sue"), invited("sam", :supervisor))
    id = ready_to_approve(sue)
    office = sam.open_tab("/leaks/{id}")
    (is_saving, does_crew_record) = (each(true, false), each(true, false))
    if is_saving { start_slow_reading(office) } else { end_session(sue, sam_id, office) }
    if does_crew_record { record_all(ann, id, [narrower]) }
    if not is_saving { sign_in_by_form(office, "sam", "a-password") }
    wait(5s)
    if does_crew_record {
      expect look_at(sue, id).readings[2].recorded.name == "ann"
      return expect_approval_to_be_stopped_once(office)
    }

    approve_on(office)
    expect office.texts(css(".figure")) == ["41.00–44.00 m"]
  })
}

fn start_slow_reading(office: BrowserTab) {
  type_reading(office, "10", "90", "B", "16")
  office.set_network(:late_request(300ms))
  office.click("Record reading")
}
