// How the forms on a leak's screen send their changes. Each save is noted as this screen's own, or
// else it would stop the supervisor's next decision. `shown` is the version that it was sent on.
import calls { Edit }
import ../../share/pipe { Pipe, Settings }
import ../../src/digs { Finding }
import ../../src/leak { Dig, Version }
import ../../src/leaks
import ../../src/readings { NewReading }
import ../../src/tap_tests
import ./deciding { note_own_change }

// Returns the reading's number.
pub fn record_reading(shown: Version, reading: NewReading) -> Int {
  number = await Server.readings.record(shown.leak_id, reading)
  note_own_change(shown)
  number
}

// Returns the test's number.
pub fn record_test(shown: Version, tap: NewReading) -> Int {
  number = await Server.tap_tests.record(shown.leak_id, tap)
  note_own_change(shown)
  number
}

pub fn report(shown: Version, dig: Dig, finding: Finding) {
  await Server.digs.report(shown.leak_id, dig.revision, finding)
  note_own_change(shown)
}

// ## Edits
// One that changes nothing adds nothing to the history, so it isn't noted. If it were, the
// supervisor's next change from another device would be taken for it, and would stop no decision.
// The form passes what's `typed`, since reading that from the Edit by `form_state` slows each draw.

pub fn change_settings(shown: Version, was: Settings, typed: Settings?, change: Edit<Settings>) {
  await Server.leaks.change_settings(shown.leak_id, change)
  if typed != was { note_own_change(shown) }
}

pub fn change_pipe(shown: Version, was: Pipe, typed: Pipe?, change: Edit<Pipe>) {
  await Server.leaks.change_pipe(shown.leak_id, change)
  if typed != was { note_own_change(shown) }
}
