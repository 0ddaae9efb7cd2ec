// Words that several views share.
import ../../share/listening { Listener }
import ../../share/pipe { Stretch }
import ../../share/survey { Verdict }
import ../../src/leak { Hole, Stage }

pub table headline(stage: Stage, verdict: Verdict) -> Str {
  :closed  | _                  => "Closed"
  :cleared | _                  => "Cleared to dig"
  :on_hold | _                  => "On hold: don't dig"
  _        | :no_readings       => "Waiting for readings"
  _        | :no_shared_stretch => "The readings don't agree"
  _        | :no_placement(_)   => "Needs two placements"
  _        | :one_placement(_)  => "Needs a second placement"
  _        | :too_long(_)       => "The stretch is too long"
  _        | :ready(_)          => "Ready for approval"
}

// The board and a leak's screen both take their headline from that table.
claim every stage: Stage {
  every verdict: Verdict {
    (headline(stage, verdict) == "Cleared to dig") == (stage is :cleared)
  }
}

pub const only_waiting = "It's only waiting for a supervisor to lift the hold."

pub table letter(listener: Listener) -> Str {
  :a => "A"
  :b => "B"
}

// A dry hole doesn't change the readings, so they can go on pointing at it.
pub fn dry_hole_warning(holes: [Hole], stretch: Stretch) -> Text? {
  hole = try holes.last_where(it => it.outcome is :dry and it.stretch.overlaps(stretch))
  "Careful: the hole at {hole.stretch.label()} was dry."
}
