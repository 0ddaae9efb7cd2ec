// A leak as it's saved. One row has everything that a decision to dig depends on, so each rule is
// about one row, before and after a change. Who may make each change is in access.stet.
import calls
import ../share/listening { Measurement }
import ../share/pipe { Pipe, Settings }
import ../share/survey { Survey }

pub type Note = Text where it.char_count() <= 500, "Keep the note to 500 characters."

// Who did something, by their account's id, and when.
pub data Stamp { by: Text, at: Moment }

pub data Reading { measurement: Measurement, note: Note, recorded: Stamp }

// People know a reading by its number, which counts from 1.
pub type Event = opened | recorded(number: Int)

pub data Entry { event: Event, stamp: Stamp }

pub data Leak {
  pipe: Pipe,
  settings: Settings,
  readings: List<Reading> = [],
  history: List<Entry> = [],
}

pub fn Leak.new(pipe: Pipe, settings: Settings, stamp: Stamp) -> Leak {
  Leak { pipe, settings, history: [Entry { event: :opened, stamp }] }
}

// Every change adds to the history, so this goes up even when one change undoes another.
pub fn Leak.revision(self) -> Int { @history.size }

pub fn Leak.survey(self) -> Survey {
  measurements = @readings.map(reading => reading.measurement)
  Survey { length: @pipe.length, settings: @settings, measurements }
}

fn Leak.log(edit self, take event: Event, stamp: Stamp) { @history.push(Entry { event, stamp }) }

// ## Readings

// Returns the new reading's number.
pub fn Leak.record(edit self, measurement: Measurement, note: Note, stamp: Stamp) -> Int {
  if measurement.problem(@pipe.length, @settings) is some(problem) { fail calls.invalid(problem) }
  @readings.push(Reading { measurement, note, recorded: stamp })
  number = @readings.size
  @log(:recorded(number), stamp)
  number
}
