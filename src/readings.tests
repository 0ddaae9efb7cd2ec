import test_tabs { css }
import server/scenarios { anonymous }
import ../share/examples { from_40_to_44, from_41_to_45, from_78_to_82, heard }
import ../share/pipe { Stretch }
import ./helpers/accounts { joined, signed_in }
import ./helpers/requests { leak_with, look_at, open_mill_lane, record_all, recording, seen_by }
import ./helpers/screens { figures, headline, met, type_reading }
import ./main { play }

with scenarios

test "readings from two people are numbered, named and combined" {
  play(() => {
    (ann, bo, id) = (joined("ann"), joined("bo"), open_mill_lane(signed_in("sue")))
    expect ann.send(recording(id, from_40_to_44)) == 1
    expect bo.send(recording(id, from_41_to_45)) == 2
    shown = look_at(ann, id)
    expect shown.readings.map(it => it.recorded.name) == ["ann", "bo"]
    expect shown.verdict == :ready(Stretch { from: 41, to: 44 })
  })
}

test "a reading that can't be right is refused, with the reason" {
  play(() => {
    (ann, id) = (joined("ann"), open_mill_lane(signed_in("sue")))
    expect ann.send(recording(id, heard(10, 120.01, :a, 0))) fails e
      and e.message == "Both listeners have to be on the pipe, which ends at 120.00 m."
    expect ann.send(recording(id, heard(10, 10, :a, 0))) fails e
      and e.message == "The listeners have to be in two different places."
    expect ann.send(recording(id, heard(10, 60, :a, 90))) fails e
      and e.message.contains("only 50.00 ms to get from one listener to the other")
    expect look_at(ann, id).readings.is_empty()
  })
}

test "a reading needs an account, and a leak that exists" {
  play(() => {
    id = open_mill_lane(signed_in("sue"))
    expect anonymous().send(recording(id, from_40_to_44)) fails e and e.kind is :signed_out
    expect look_at(anonymous(), id) fails e and e.kind is :signed_out
    expect joined("ann").send(recording("nowhere", from_40_to_44)) fails e and e.kind is :not_found
  })
}

test "a reading that's set aside doesn't count as a placement" {
  play(() => {
    sue = signed_in("sue")
    id = leak_with(sue, [from_40_to_44, from_41_to_45, from_40_to_44])
    sue.send(Server.readings.set_aside(seen_by(sue, id), 2, "Loose clamp"))
    expect look_at(sue, id).verdict == :one_placement(Stretch { from: 40, to: 44 })
    expect look_at(sue, id).placements is :one
  })
}

test "a decision on a reading is refused if it's out of date, or changes nothing" {
  play(() => {
    sue = signed_in("sue")
    id = leak_with(sue, [from_40_to_44])
    earlier = seen_by(sue, id)
    expect sue.send(Server.readings.restore(earlier, 1)) fails e
      and e.message == "Reading 1 already counts."
    for number in [0, 2] {
      expect sue.send(Server.readings.set_aside(earlier, number, "No")) fails e
        and e.kind is :not_found
    }

    sue.send(Server.readings.set_aside(earlier, 1, "Traffic"))
    expect sue.send(Server.readings.restore(earlier, 1)) fails e and e.code == "changed_elsewhere"
    expect sue.send(Server.readings.set_aside(seen_by(sue, id), 1, "Again")) fails e
      and e.message == "Reading 1 has already been set aside."

    sue.send(Server.readings.restore(seen_by(sue, id), 1))
    expect sue.send(Server.readings.set_aside(earlier, 1, "Late")) fails e
      and e.code == "changed_elsewhere"
  })
}

// ## Through the page

test "each reading narrows the stretch, until it's ready for approval" with test_tabs {
  play(() => {
    tab = joined("ann").open_tab("/leaks/{open_mill_lane(signed_in("sue"))}")
    expect headline(tab) == "Waiting for readings"
      and figures(tab) == ["0", "None", "–", "Not tested"]

    type_reading(tab, "10", "90", "B", "16")
    tab.type("Note", "Quiet road")
    expect tab.texts(css(".preview p")) == ["This puts the leak at 40.00–44.00 m."]
    tab.click("Record reading")
    expect tab.value("Later by") == "" and tab.is_visible("Quiet road")
    expect headline(tab) == "Needs a second placement" and met(tab) == ["40.00–44.00 m"]

    type_reading(tab, "20", "60", "A", "5")
    tab.click("Record reading")
    expect headline(tab) == "The stretch is too long"
    expect figures(tab) == ["2 or more", "40.50–44.00 m", "3.50 m", "Not tested"]
      and met(tab) == ["2 or more", "40.50–44.00 m"]

    type_reading(tab, "90", "10", "A", "18")
    tab.click("Record reading")
    expect headline(tab) == "Ready for approval"
      and met(tab) == ["2 or more", "40.50–43.00 m", "2.50 m"]
    expect tab.texts(css(".range")) == ["40.00–44.00 m", "40.50–44.50 m", "39.00–43.00 m"]
    expect tab.is_visible("A 90.00 m, B 10.00 m") and tab.is_visible("18.00 ms later at A")
  })
}

test "the form warns of a likely slip before it's saved" with test_tabs {
  play(() => {
    (ann, id) = (joined("ann"), open_mill_lane(signed_in("sue")))
    record_all(ann, id, [from_40_to_44])
    tab = ann.open_tab("/leaks/{id}")
    type_reading(tab, "20", "60", "B", "6")
    expect tab.has_text(css(".preview"), "35.00–39.00 m. That misses the stretch")
    type_reading(tab, "50", "90", "B", "40")
    expect tab.has_text(css(".preview"), "0.00–52.00 m. It may be beyond a listener")
    tab.type("Later by", "400")
    expect tab.has_text(css(".preview"), "That delay is too long.")
    tab.click("Record reading")
    expect tab.value("Later by") == "400" and look_at(ann, id).readings.size == 1
  })
}

test "a reading isn't saved until the crew says which listener heard it later" with test_tabs {
  play(() => {
    (ann, id) = (joined("ann"), open_mill_lane(signed_in("sue")))
    tab = ann.open_tab("/leaks/{id}")
    tab.type("Listener A at", "10")
    tab.type("Listener B at", "90")
    tab.type("Later by", "16")
    tab.click("Record reading")
    expect tab.count(css(".field-error")) == 1 and look_at(ann, id).readings.is_empty()
  })
}

test "a supervisor sets the odd one out aside, with a reason, and brings it back" with test_tabs {
  play(() => {
    sue = signed_in("sue")
    id = open_mill_lane(sue)
    record_all(joined("ann"), id, [from_40_to_44, from_78_to_82, from_41_to_45])
    tab = sue.open_tab("/leaks/{id}")
    expect headline(tab) == "The readings don't agree"
    expect tab.has_text(css("tr", showing: "Reading 2"), "Odd one out")

    tab.click("Set aside reading 2")
    tab.type("Reason", " ")
    tab.click(css("dialog .primary"))
    expect tab.is_visible("Say why, in up to 500 characters.")
    tab.type("Reason", "A pump was running")
    tab.click(css("dialog .primary"))
    expect tab.is_visible("Set aside: A pump was running") and not tab.is_visible("Odd one out")
    expect met(tab) == ["2 or more", "41.00–44.00 m", "3.00 m"]

    tab.click("Bring back reading 2")
    expect figures(tab) == ["2 or more", "None", "–", "Not tested"]
  })
}

test "the crew can't set a reading aside or bring one back, even their own" with test_tabs {
  play(() => {
    (ann, sue) = (joined("ann"), signed_in("sue"))
    id = open_mill_lane(sue)
    record_all(ann, id, [from_40_to_44, from_78_to_82])
    sue.send(Server.readings.set_aside(seen_by(sue, id), 2, "Traffic"))
    expect ann.open_tab("/leaks/{id}").count(css(".readings td button")) == 0
    seen = seen_by(ann, id)
    for call in [Server.readings.set_aside(seen, 1, "Mine"), Server.readings.restore(seen, 2)] {
      expect ann.send(call) fails e
        and e.message == "Only a supervisor can set a reading aside or bring it back."
    }
  })
}
