// Parts of a pipe that have a sound speed of their own.
import calls { Edit }
import server/scenarios { TestClient }
import ../share/examples { mill_lane, plastic, repair, repaired }
import ../share/pipe { Length, Pipe, Section, Sections, Settings }
import ./account { joined, signed_in }
import ./leaks { NewLeak, open_mill_lane }
import ./main { play }
import ./readings { look_at }

with scenarios

pub fn set_sections(supervisor: TestClient, leak_id: Str, sections: Sections) {
  was = look_at(supervisor, leak_id).settings
  change = Edit.of(was, Settings { ..was, sections })
  _ = supervisor.send(Server.leaks.change_settings(leak_id, change))
}

pub fn set_length(supervisor: TestClient, leak_id: Str, length: Length) {
  was = look_at(supervisor, leak_id).pipe
  _ = supervisor.send(Server.leaks.change_pipe(leak_id, Edit.of(was, Pipe { ..was, length })))
}

test "a section has to lie on the pipe, which can't be shortened past it" {
  play(() => {
    sue = signed_in("sue")
    id = open_mill_lane(sue)
    set_sections(sue, id, [repair, plastic(66, 70), plastic(110, 120)])
    expect set_sections(sue, id, [repair, plastic(110, 120.01)]) fails e
      and e.message == "The section at 110.00–120.01 m would run past the pipe's end, at 120.00 m."

    set_sections(sue, id, [repair])
    too_short = "The section at 60.00–66.00 m would run past the pipe's end, at 65.99 m."
    expect set_length(sue, id, 65.99) fails e and e.message == too_short
    set_length(sue, id, 66)

    new = NewLeak { pipe: Pipe { ..mill_lane, length: 65.99 }, settings: repaired }
    expect sue.send(Server.leaks.open(new)) fails e and e.message == too_short
    expect joined("ann").send(Server.leaks.open(new)) fails e and e.kind is :forbidden
  })
}

test "the crew can't add, change or remove a section" {
  play(() => {
    (ann, sue) = (joined("ann"), signed_in("sue"))
    id = open_mill_lane(sue)
    set_sections(sue, id, [repair])
    changes: [Sections] = [[repair, plastic(66, 70)], [plastic(60, 66, 300)], []]
    for sections in changes {
      expect set_sections(ann, id, sections) fails e and e.kind is :forbidden
    }
  })
}

test "the history gives the figures of each section that's added, changed or removed" {
  play(() => {
    sue = signed_in("sue")
    id = open_mill_lane(sue)
    steel = Section { ..repair, to: 67, material: "steel", speed: 1_200 }
    changes: [Sections] = [
      [repair],
      [repair],
      [steel, plastic(1, 2)],
      [plastic(1, 2), steel],
      [steel],
    ]
    for sections in changes { set_sections(sue, id, sections) }
    was = look_at(sue, id).settings
    change = Edit.of(was, Settings { ..was, margin: 1, sections: [] })
    _ = sue.send(Server.leaks.change_settings(id, change))
    expect look_at(sue, id).history[1..].map(line => line.text) == [
      "Added a section of plastic at 60.00–66.00 m (400 m/s)",
      "Changed a section from plastic at 60.00–66.00 m (400 m/s) to steel at 60.00–67.00 m "
        + "(1,200 m/s). Added a section of plastic at 1.00–2.00 m (400 m/s)",
      "Changed the order of the sections",
      "Removed the section of plastic at 1.00–2.00 m (400 m/s)",
      "Changed the margin from 2.00 m to 1.00 m. "
        + "Removed the section of steel at 60.00–67.00 m (1,200 m/s)",
    ]
  })
}
