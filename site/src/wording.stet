// Words that several views share.
import ../../share/listening { Listener }
import ../../share/pipe { Meters }
import ../../share/survey { Verdict, least_move }
import ../../share/tapping { TestedSpeed }
import ../../src/leak { Dig, Stage }
import ../../src/warnings { Warning }

pub table headline(stage: Stage, verdict: Verdict) -> Str {
  :closed      | _                  => "Closed"
  :cleared     | _                  => "Cleared to dig"
  :on_hold     | _                  => "On hold: don't dig"
  :wrong_speed | _                  => "The sound speed doesn't fit"
  _            | :no_readings       => "Waiting for readings"
  _            | :no_shared_stretch => "The readings don't agree"
  _            | :no_placement(_)   => "Needs two placements"
  _            | :one_placement(_)  => "Needs a second placement"
  _            | :too_long(_)       => "The stretch is too long"
  _            | :ready(_)          => "Ready for approval"
}

// The board and a leak's screen both take their headline from that table.
claim every stage: Stage {
  every verdict: Verdict {
    (headline(stage, verdict) == "Cleared to dig") == (stage is :cleared)
  }
}

pub const only_waiting = "It's only waiting for a supervisor to lift the hold."

pub const not_rounded =
  "Rounding these out to 10 cm would pass the length limit, so measure them exactly."

pub const too_short =
  "A pipe of {least_move} m or less can't be dug, since it has no room for two placements."

pub fn misfit(worst: Meters) -> Text {
  "The sound speed doesn't fit: a tap test is off by {worst} m."
}

pub const test_shorter_first =
  "There may be an unmarked section. Test a shorter span before changing the speed."

pub fn part_tested(given: TestedSpeed) -> Text {
  section = given.section else return "the unmarked pipe"
  "the {section.material} at {section.stretch().label()}"
}

// `change` is something that a supervisor is about to do, such as "closing the leak".
pub fn ends_chance_to_record(change: Str, withdrawn: Dig) -> Text {
  "Careful: {change} ends the chance to record a hole that's already open at "
    + "{withdrawn.stretch.label()}. Ask the crew first."
}

pub table letter(listener: Listener) -> Str {
  :a => "A"
  :b => "B"
}

pub fn caution(warning: Warning) -> Text {
  match warning {
    :beyond_end => "Careful: the leak may be beyond this end of the pipe."
    :earlier_find(position) =>
      "Careful: a leak was already found at {position} m, and some readings are from before that."
    :dry_hole(stretch) => "Careful: the hole at {stretch.label()} was dry."
  }
}
