// Reasons for care that don't stop a dig.
import ../share/pipe { Position, Stretch }
import ./leak { Hole, Leak }

pub type Warning = beyond_end | earlier_find(Position) | dry_hole(Stretch)

// Returns every warning that applies to the leak as it stands.
pub fn about(leak: Leak) -> List<Warning> {
  // A leak that's ready or approved is warned of just when its shared stretch reaches an end.
  claim result.has(:beyond_end)
    == (leak.stage() is :ready | :cleared | :on_hold
      and leak.survey().verdict().stretch() is some(stretch)
      and (stretch.from == 0 or stretch.to == leak.pipe.length))

  // A leak on the next main sounds like one at this pipe's end. Nobody approves or digs a hole
  // unwarned while that could explain every current reading.
  claim if leak.stage() is :ready | :cleared
      and (leak.is_heard_well_at(0) or leak.is_heard_well_at(leak.pipe.length)) {
    result.has(:beyond_end)
  }

  // A leak that's ready names its latest find just while a current reading is from before that.
  claim every position: Position {
    result.has(:earlier_find(position))
      == (leak.stage() is :ready and any at in 0..leak.history.size {
        is_latest_find(leak, at, position) and has_current_reading_before(leak, at)
      })
  }

  // A leak that's ready names just the stretches that were dry and overlap the one that's shared.
  claim every stretch: Stretch {
    result.has(:dry_hole(stretch))
      == (leak.stage() is :ready
        and leak.survey().verdict().stretch() is some(shared)
        and max(stretch.from, shared.from) < min(stretch.to, shared.to)
        and was_dry_before(leak, leak.history.size, stretch))
  }

  // Each is named once, in the order that they were first recorded.
  claim every later in 0..result.size {
    every earlier in 0..later {
      if result[earlier] is :dry_hole(one) and result[later] is :dry_hole(other) {
        any at in 0..=leak.history.size {
          was_dry_before(leak, at, one) and not was_dry_before(leak, at, other)
        }
      }
    }
  }

  var all = List<Warning>()
  shared = leak.survey().verdict().stretch() else return all
  stage = leak.stage()
  reaches_end = shared.has(0) or shared.has(leak.pipe.length)
  if reaches_end and stage is :ready | :cleared | :on_hold { all.push(:beyond_end) }

  if stage is :ready and find_after_readings(leak) is some(position) {
    all.push(:earlier_find(position))
  }

  // A dry hole doesn't change the readings, so they can go on pointing at it.
  if stage is :ready {
    for entry in leak.history {
      if entry.event is :dug(hole)
          and hole.outcome is :dry
          and hole.stretch.overlaps(shared)
          and not all.has(:dry_hole(hole.stretch)) {
        all.push(:dry_hole(hole.stretch))
      }
    }
  }

  all
}

// Where the leak was last found, if a current reading was recorded before that. This goes by the
// history's order, since two changes can have the same time.
fn find_after_readings(leak: Leak) -> Position? {
  at = try leak.history.find_last_where(it => it.event is :dug(Hole { outcome: :found(_), .. }))
  :dug(Hole { outcome: :found(position), .. }) = leak.history[at].event else panic("it's a find")
  has_old_reading = leak.history[..at].any(it => {
    it.event is :recorded(number) and leak.readings[number - 1].is_current()
  })

  if has_old_reading { position } else { none }
}

// ## The owner's words, for the claims

spec fn is_latest_find(leak: Leak, at: Int, position: Position) -> Bool {
  leak.history.get(at)?.event is some(:dug(hole))
    and hole.outcome == :found(position)
    and (every later in at + 1..leak.history.size {
      leak.history[later].event is not :dug(Hole { outcome: :found(_), .. })
    })
}

spec fn has_current_reading_before(leak: Leak, at: Int) -> Bool {
  any earlier in 0..at {
    leak.history.get(earlier)?.event is some(:recorded(number))
      and leak.readings.get(number - 1) is some(reading)
      and reading.set_aside is none
  }
}

spec fn was_dry_before(leak: Leak, at: Int, stretch: Stretch) -> Bool {
  any earlier in 0..at {
    leak.history.get(earlier)?.event is some(:dug(hole))
      and hole.outcome is :dry
      and hole.stretch == stretch
  }
}
