// Reasons for care that don't stop a dig.
import ../share/pipe { Stretch }
import ./leak { Leak }

pub type Warning = dry_hole(Stretch)

// Returns every warning that applies to the leak as it stands.
pub fn about(leak: Leak) -> List<Warning> {
  var found = List<Warning>()
  shared = leak.survey().verdict().stretch() else return found
  stage = leak.stage()

  // A dry hole doesn't change the readings, so they can go on pointing at it.
  if stage is :ready
      and leak.holes().last_where(it => it.outcome is :dry and it.stretch.overlaps(shared))
        is some(hole) {
    found.push(:dry_hole(hole.stretch))
  }

  found
}
