// Setting up a leak, and changing it, by the calls that the page would send.
import calls { Edit, ExportCall, Seen }
import server/scenarios { TestClient }
import ../../share/examples { agreeing, from_78_to_82, mill_lane, usual }
import ../../share/listening { Measurement }
import ../../share/pipe { Label, Length, Pipe, Sections, Settings, Speed }
import ../details { Details }
import ../digs { Finding }
import ../leak { Outcome, Version }
import ../leaks { NewLeak }
import ../readings { NewReading }
import ../tap_tests

// ## Leaks at each stage
// Each of these opens a leak on Mill Lane's pipe, with the usual settings, and returns its id.

pub fn open_mill_lane(supervisor: TestClient) -> Text { leak_with(supervisor, []) }

pub fn leak_with(
  supervisor: TestClient,
  readings: [Measurement],
  street: Label = mill_lane.street,
) -> Text {
  new = NewLeak { pipe: Pipe { ..mill_lane, street }, settings: usual }
  id = supervisor.send(Server.leaks.open(new))
  record_all(supervisor, id, readings)
  id
}

// Its two readings share 41 to 44 m.
pub fn ready_to_approve(supervisor: TestClient) -> Text { leak_with(supervisor, agreeing) }

pub fn cleared_leak(supervisor: TestClient, readings: [Measurement] = agreeing) -> Text {
  id = leak_with(supervisor, readings)
  approve_now(supervisor, id)
  id
}

// Its dig at 41 to 44 m was approved on revision 3, and then withdrawn.
pub fn withdrawn_dig(supervisor: TestClient) -> Text {
  id = cleared_leak(supervisor)
  supervisor.send(Server.digs.withdraw(seen_by(supervisor, id), "Gas main"))
  id
}

// ## Looking

pub fn look_at(viewer: TestClient, leak_id: Str) -> Details {
  viewer.send(Server.details.of_leak(leak_id))
}

// The leak as it is just now, to decide on.
pub fn seen_by(viewer: TestClient, leak_id: Str) -> Seen<Version> {
  Seen.of(look_at(viewer, leak_id).version)
}

// ## Calls to send

pub fn recording(leak_id: Str, measurement: Measurement) -> ExportCall<Int> {
  Server.readings.record(leak_id, NewReading { measurement })
}

pub fn testing(leak_id: Str, measurement: Measurement) -> ExportCall<Int> {
  Server.tap_tests.record(leak_id, NewReading { measurement })
}

// The call that reports on the dig that's approved just now.
pub fn reporting(crew: TestClient, leak_id: Str, outcome: Outcome) -> ExportCall<()> {
  permit = look_at(crew, leak_id).permit else panic("there's no permit")
  Server.digs.report(leak_id, permit.revision, Finding { outcome })
}

// ## Changes

pub fn record_all(crew: TestClient, leak_id: Str, measurements: [Measurement]) {
  for measurement in measurements { _ = crew.send(recording(leak_id, measurement)) }
}

pub fn approve_now(supervisor: TestClient, leak_id: Str) {
  supervisor.send(Server.digs.approve(seen_by(supervisor, leak_id)))
}

pub fn lift_now(supervisor: TestClient, leak_id: Str) {
  supervisor.send(Server.digs.lift_hold(seen_by(supervisor, leak_id)))
}

// Leaves an approved dig waiting for its hold to be lifted.
pub fn hold_briefly(supervisor: TestClient, leak_id: Str) {
  number = supervisor.send(recording(leak_id, from_78_to_82))
  supervisor.send(Server.readings.set_aside(seen_by(supervisor, leak_id), number, "A pump"))
}

// Changes just the settings that are given.
pub fn set_settings(
  supervisor: TestClient,
  leak_id: Str,
  speed: Speed? = none,
  margin: Length? = none,
  limit: Length? = none,
  sections: Sections? = none,
) {
  was = look_at(supervisor, leak_id).settings
  now = Settings {
    speed: speed else was.speed,
    margin: margin else was.margin,
    limit: limit else was.limit,
    sections: sections else was.sections,
  }

  _ = supervisor.send(Server.leaks.change_settings(leak_id, Edit.of(was, now)))
}

pub fn set_length(supervisor: TestClient, leak_id: Str, length: Length) {
  was = look_at(supervisor, leak_id).pipe
  _ = supervisor.send(Server.leaks.change_pipe(leak_id, Edit.of(was, Pipe { ..was, length })))
}
