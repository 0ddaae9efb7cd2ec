// Parts of a pipe that have a sound speed of their own.
import server/scenarios
import ../share/examples { mill_lane, plastic, repair, repaired }
import ../share/pipe { Pipe, Section, Sections }
import ./helpers/accounts { joined, signed_in }
import ./helpers/requests { look_at, open_mill_lane, set_length, set_settings }
import ./leaks { NewLeak }
import ./main { play }

with scenarios

test "a section has to lie on the pipe, which can't be shortened past it" {
  play(() => {
    sue = signed_in("sue")
    id = open_mill_lane(sue)
    set_settings(sue, id, sections: [repair, plastic(66, 70), plastic(110, 120)])
    expect set_settings(sue, id, sections: [repair, plastic(110, 120.01)]) fails e
      and e.message == "The section at 110.00–120.01 m would run past the pipe's end, at 120.00 m."

    set_settings(sue, id, sections: [repair])
    too_short = "The section at 60.00–66.00 m would run past the pipe's end, at 65.99 m."
    expect set_length(sue, id, 65.99) fails e and e.message == too_short
    set_length(sue, id, 66)

    new = NewLeak { pipe: Pipe { ..mill_lane, length: 65.99 }, settings: repaired }
    expect sue.send(Server.leaks.open(new)) fails e and e.message == too_short
    expect joined("ann").send(Server.leaks.open(new)) fails e and e.kind is :forbidden
  })
}

test "the crew can't add, change or remove a section" {
  play(() => {
    (ann, sue) = (joined("ann"), signed_in("sue"))
    id = open_mill_lane(sue)
    set_settings(sue, id, sections: [repair])
    changes: [Sections] = [[repair, plastic(66, 70)], [plastic(60, 66, 300)], []]
    for sections in changes {
      expect set_settings(ann, id, sections: sections) fails e and e.kind is :forbidden
    }
  })
}

test "the history gives the figures of each section that's added, changed or removed" {
  play(() => {
    sue = signed_in("sue")
    id = open_mill_lane(sue)
    steel = Section { ..repair, to: 67, material: "steel", speed: 1_200 }
    changes: [Sections] = [
      [repair],
      [repair],
      [steel, plastic(1, 2)],
      [plastic(1, 2), steel],
      [steel],
    ]
    for sections in changes { set_settings(sue, id, sections: sections) }
    set_settings(sue, id, margin: 1, sections: [])
    expect look_at(sue, id).history[1..].map(line => line.text) == [
      "Added a section of plastic at 60.00–66.00 m (400 m/s)",
      "Changed a section from plastic at 60.00–66.00 m (400 m/s) to steel at 60.00–67.00 m "
        + "(1,200 m/s). Added a section of plastic at 1.00–2.00 m (400 m/s)",
      "Changed the order of the sections",
      "Removed the section of plastic at 1.00–2.00 m (400 m/s)",
      "Changed the margin from 2.00 m to 1.00 m. "
        + "Removed the section of steel at 60.00–67.00 m (1,200 m/s)",
    ]
  })
}
