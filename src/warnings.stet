// Reasons for care that don't stop a dig.
import ../share/pipe { Stretch }
import ./leak { Leak }

pub type Warning = beyond_end | dry_hole(Stretch)

// Returns every warning that applies to the leak as it stands.
pub fn about(leak: Leak) -> List<Warning> {
  // A leak that's ready or approved is warned of just when its shared stretch reaches an end.
  claim result.has(:beyond_end)
    == (leak.stage() is :ready | :cleared | :on_hold
      and leak.survey().verdict().stretch() is some(stretch)
      and (stretch.from == 0 or stretch.to == leak.pipe.length))

  // A leak on the next main sounds like one at this pipe's end. Nobody approves or digs a hole
  // unwarned while that could explain every current reading.
  claim if leak.stage() is :ready | :cleared
      and (leak.is_heard_well_at(0) or leak.is_heard_well_at(leak.pipe.length)) {
    result.has(:beyond_end)
  }

  var found = List<Warning>()
  shared = leak.survey().verdict().stretch() else return found
  stage = leak.stage()
  reaches_end = shared.has(0) or shared.has(leak.pipe.length)
  if reaches_end and stage is :ready | :cleared | :on_hold { found.push(:beyond_end) }

  // A dry hole doesn't change the readings, so they can go on pointing at it.
  if stage is :ready
      and leak.holes().last_where(it => it.outcome is :dry and it.stretch.overlaps(shared))
        is some(hole) {
    found.push(:dry_hole(hole.stretch))
  }

  found
}
