// The words for a leak's state, which the board and the leak's own screen share.
import ../../share/listening { Listener }
import ../../share/survey { Verdict }
import ../../src/leak { Stage }

pub table headline(stage: Stage, verdict: Verdict) -> Str {
  :closed  | _                  => "Closed"
  :cleared | _                  => "Cleared to dig"
  :on_hold | _                  => "On hold: don't dig"
  _        | :no_readings       => "No readings yet"
  _        | :no_shared_stretch => "The readings don't agree"
  _        | :one_placement(_)  => "Needs a second placement"
  _        | :too_long(_)       => "The stretch is too long"
  _        | :ready(_)          => "Ready for approval"
}

pub table letter(listener: Listener) -> Str {
  :a => "A"
  :b => "B"
}
