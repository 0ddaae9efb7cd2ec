// The lists of leaks.
import fields
import server/backend { User }
import ../share/marks { Marks }
import ../share/pipe { Meters, Pipe, Stretch }
import ../share/survey { Verdict }
import ./leak { Leak, Stage }
import ./state { State }
import ./warnings { Warning }

// ## Open leaks

// `stretch` is the one that's approved, or else the one that the readings share. `ranges` are those
// of the current readings. Only an approved dig has `warnings`, since a crew may go by its card
// alone, and only a cleared one has `marks`.
pub data OpenLeak {
  key id: Text,
  pipe: Pipe,
  stage: Stage,
  awaits_lifting: Bool,
  warnings: List<Warning>,
  verdict: Verdict,
  stretch: Stretch?,
  marks: Marks?,
  ranges: List<Stretch>,
  reading_count: Int,
  dry_hole_count: Int,
  changed_at: Moment,
}

pub data Board { leaks: List<OpenLeak>, may_open_leak: Bool }

// The most pressing leaks come first, and within a stage, the oldest.
export query open_leaks(user: User, db: State) -> Board {
  // Each card has an open leak's own stage, marks, pipe and dry holes, and any approved stretch
  // with its warnings.
  claim succeeds and every card in result.leaks {
    db.saved(card.id) is some(stored)
      and not stored.is_closed
      and card.stage == stored.stage()
      and card.awaits_lifting == stored.awaits_lifting()
      and card.marks == stored.marks(stored.stage())
      and card.pipe == stored.pipe
      and card.dry_hole_count == stored.dry_hole_count()
      and (if stored.permit is some(permit) {
        card.stretch == permit.stretch and card.warnings == warnings.about(stored)
      })
  }

  // No open leak is left off, so a hold can't go unseen.
  claim succeeds and every id: Text {
    if db.saved(id)?.is_closed == false {
      any card in result.leaks { card.id == id }
    }
  }

  leaks = db.open_leaks(user).map(((id, saved)) => OpenLeak(id, saved))
  Board {
    leaks: leaks.sorted_by(it => place_on_board(it.stage)),
    may_open_leak: state.allowed(user).has(:open_leak),
  }
}

table place_on_board(stage: Stage) -> Int {
  :on_hold                  => 1
  :cleared                  => 2
  :ready                    => 3
  :disputed or :wrong_speed => 4
  :listening                => 5
  :closed                   => 6
}

fn OpenLeak.new(id: Str, saved: Leak) -> OpenLeak {
  current = saved.survey()
  (verdict, stage) = (current.verdict(), saved.stage())
  OpenLeak {
    id,
    pipe: saved.pipe,
    stage,
    awaits_lifting: saved.awaits_lifting(),
    warnings: if saved.permit is none { [] } else { warnings.about(saved) },
    verdict,
    stretch: if saved.permit is some(permit) { permit.stretch } else { verdict.stretch() },
    marks: saved.marks(stage),
    ranges: current.measurements.filter_map(it => it.range(current.length, current.settings)),
    reading_count: current.measurements.size,
    dry_hole_count: saved.dry_hole_count(),
    changed_at: saved.changed_at(),
  }
}

// ## Closed leaks

// `found_at` is none if a supervisor closed the leak by hand.
pub data ClosedLeak {
  id: Text,
  street: Text,
  description: Text,
  found_at: Meters?,
  reading_count: Int,
  dry_hole_count: Int,
  closed_at: Moment,
}

pub ClosedLeak is fields.Fields

export query closed_leaks(user: User, db: State) -> List<ClosedLeak> {
  db.closed_leaks(user).map(((id, saved)) => ClosedLeak {
    id,
    street: saved.pipe.street,
    description: saved.pipe.description,
    found_at: found_at(saved),
    reading_count: saved.readings.size,
    dry_hole_count: saved.dry_hole_count(),
    closed_at: saved.changed_at(),
  })
}

fn found_at(saved: Leak) -> Meters? {
  :dug(hole) = try saved.closed_by() else return none
  if hole.outcome is :found(position) { position } else { none }
}
