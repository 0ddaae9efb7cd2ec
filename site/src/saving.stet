// How the forms on a leak's screen send their changes. Each save is noted as this screen's own, or
// else it would stop the supervisor's next decision. `leak` is what showed when it was sent.
import calls { Edit }
import form_state
import ../../share/pipe { Pipe, Settings }
import ../../src/details { Details }
import ../../src/digs { Finding }
import ../../src/leak { Dig }
import ../../src/leaks
import ../../src/readings { NewReading }
import ../../src/tap_tests
import ./deciding { note_own_change }

// Returns the reading's number.
pub fn record_reading(leak: Details, reading: NewReading) -> Int {
  number = await Server.readings.record(leak.version.leak_id, reading)
  note_own_change(leak.version)
  number
}

// Returns the test's number.
pub fn record_test(leak: Details, tap: NewReading) -> Int {
  number = await Server.tap_tests.record(leak.version.leak_id, tap)
  note_own_change(leak.version)
  number
}

pub fn report(leak: Details, dig: Dig, finding: Finding) {
  await Server.digs.report(leak.version.leak_id, dig.revision, finding)
  note_own_change(leak.version)
}

// ## Edits
// One that changes nothing adds nothing to the history, so it isn't noted. If it were, the
// supervisor's next change from another device would be taken for it, and would stop no decision.

pub fn change_settings(leak: Details, change: Edit<Settings>) {
  await Server.leaks.change_settings(leak.version.leak_id, change)
  if form_state.typed(change) != leak.settings { note_own_change(leak.version) }
}

pub fn change_pipe(leak: Details, change: Edit<Pipe>) {
  await Server.leaks.change_pipe(leak.version.leak_id, change)
  if form_state.typed(change) != leak.pipe { note_own_change(leak.version) }
}
