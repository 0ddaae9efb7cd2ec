// Recording a hole that was already open when its approval was withdrawn.
import calls { Edit }
import test_tabs { css }
import server/scenarios { becomes_true }
import ../share/examples { from_78_to_82, mill_lane }
import ../share/pipe { Pipe }
import ./board
import ./digs { Finding }
import ./helpers/accounts { joined, signed_in }
import ./helpers/requests { approve_now, look_at, record_all, seen_by, set_settings, withdrawn_dig }
import ./helpers/screens { headline }
import ./leaks
import ./main { play }
import ./readings

with scenarios, test_tabs

const record_open_hole = "Record a hole that was already open"

test "a leak that's found in a hole that was already open is closed, and listed as found" {
  set_time_limit(2m)
  play(() => {
    (ann, id) = (joined("ann"), withdrawn_dig(signed_in("sue")))
    van = ann.open_tab("/leaks/{id}")
    expect headline(van) == "Ready for approval" and van.count(css(".figure")) == 0
    van.click(record_open_hole)
    expect van.has_text(
      css("dialog"),
      "The approval for 41.00–44.00 m was withdrawn, so don't dig.",
    )
    van.click("The leak")
    van.type("Found at", "42")
    van.click("Save")
    expect headline(van) == "Closed" and van.texts(css(".figure")) == ["Found at 42.00 m"]
    expect van.is_visible("That's inside 41.00–44.00 m, whose approval had been withdrawn.")
    expect van.texts(css(".history p"))[..2] == [
      "Found the leak at 42.00 m (recorded after the withdrawal)",
      "Withdrew the approval: Gas main",
    ]
    expect not van.is_visible(record_open_hole)

    van.visit("/closed")
    expect van.texts(css("tbody td"))[2] == "42.00 m"
  })
}

test "a dry hole that was already open is recorded once, and the leak stays open" {
  play(() => {
    (ann, id) = (joined("ann"), withdrawn_dig(signed_in("sue")))
    expect ann.send(Server.digs.report(id, 3, Finding { outcome: :found(120.01) })) fails e
      and e.message == "That's not on the pipe, which ends at 120.00 m."
    ann.send(Server.digs.report(id, 3, Finding { outcome: :dry, note: "Dry clay" }))
    expect ann.send(Server.digs.report(id, 3, Finding { outcome: each(:dry, :found(42)) })) fails e
      and e.message.contains("someone has recorded it already")
    expect ann.send(Server.board.open_leaks()).leaks.map(it => (it.stage, it.dry_hole_count))
      == [(:ready, 1)]
    expect look_at(ann, id).history.last()?.text
      == "Dug a dry hole at 41.00–44.00 m (recorded after the withdrawal): Dry clay"
  })
}

type Ending = approval | approval_and_withdrawal | edit_and_undo | close_and_reopen

test "the chance ends for good with another approval, an edit of the pipe or a close" {
  set_time_limit(2m)
  play(() => {
    (ann, sue) = (joined("ann"), signed_in("sue"))
    id = withdrawn_dig(sue)
    van = ann.open_tab("/leaks/{id}")
    expect van.is_visible(record_open_hole)
    ending = each(Ending.all)
    match ending {
      :approval => approve_now(sue, id)
      :approval_and_withdrawal => {
        approve_now(sue, id)
        sue.send(Server.digs.withdraw(seen_by(sue, id), "Market day"))
      }
      :edit_and_undo => {
        moved = Pipe { ..mill_lane, zero_point: "Valve V-13" }
        _ = sue.send(Server.leaks.change_pipe(id, Edit.of(mill_lane, moved)))
        _ = sue.send(Server.leaks.change_pipe(id, Edit.of(moved, mill_lane)))
      }
      :close_and_reopen => {
        sue.send(Server.leaks.close(seen_by(sue, id), "Gone quiet"))
        sue.send(Server.leaks.reopen(seen_by(sue, id)))
      }
    }

    expect ann.send(Server.digs.report(id, 3, Finding { outcome: :found(42) })) fails e
      and e.message.starts_with("It's too late to record that dig")

    // The second withdrawal brings a chance of its own.
    expect becomes_true(
      5s,
      () => van.is_visible(record_open_hole) == (ending is :approval_and_withdrawal),
    )
  })
}

test "new readings and settings don't end the chance" {
  play(() => {
    (ann, sue) = (joined("ann"), signed_in("sue"))
    id = withdrawn_dig(sue)
    record_all(ann, id, [from_78_to_82])
    sue.send(Server.readings.set_aside(seen_by(sue, id), 1, "Traffic"))
    set_settings(sue, id, limit: 1)
    ann.send(Server.digs.report(id, 3, Finding { outcome: :dry }))
    expect look_at(ann, id).holes.map(it => it.stretch.label()) == ["41.00–44.00 m"]
  })
}

test "a form that's left open stops offering a withdrawn dig once it has been recorded" {
  set_time_limit(2m)
  play(() => {
    sue = signed_in("sue")
    id = withdrawn_dig(sue)
    van = joined("ann").open_tab("/leaks/{id}")
    van.click(record_open_hole)
    van.click("A dry hole")
    sue.send(Server.digs.report(id, 3, Finding { outcome: :dry }))
    expect becomes_true(5s, () => van.is_visible("The approval for 41.00–44.00 m has ended."))
    van.click("Save")
    expect van.has_text(css("dialog"), "someone has recorded it already")
    van.click("Cancel")
    expect van.texts(css(".verdict .warning")) == ["Careful: the hole at 41.00–44.00 m was dry."]
    expect not van.is_visible(record_open_hole)
  })
}

test "the dialogs for editing the pipe and closing say so while they'd end that chance" {
  set_time_limit(2m)
  play(() => {
    (button, change) =
      each(("Edit pipe", "editing the pipe"), ("Close without digging", "closing the leak"))
    sue = signed_in("sue")
    id = withdrawn_dig(sue)
    office = sue.open_tab("/leaks/{id}")
    office.click(button)
    expect office.texts(css("dialog .alert.warning")) == [
      "Careful: {change} ends the chance to record a hole that's already open at 41.00–44.00 m. "
        + "Ask the crew first.",
    ]

    sue.send(Server.digs.report(id, 3, Finding { outcome: :dry }))
    expect becomes_true(5s, () => office.count(css("dialog .alert.warning")) == 0)
    expect office.is_visible("Cancel")
  })
}
