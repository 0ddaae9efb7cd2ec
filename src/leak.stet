// A leak as it's saved. One row has everything that a decision to dig depends on, so each rule is
// about one row, before and after a change. Who may make each change is in access.stet.
import calls
import ../share/listening { Measurement }
import ../share/pipe { Pipe, Position, Settings, Stretch }
import ../share/survey { Survey }

pub type Note = Text where it.char_count() <= 500, "Keep the note to 500 characters."

pub type Reason = Text
  where not it.is_blank() and it.char_count() <= 500, "Say why, in up to 500 characters."

// Who did something, by their account's id, and when.
pub data Stamp { by: Text, at: Moment }

// A reading is *current* unless it's been set aside.
pub data Reading {
  measurement: Measurement,
  note: Note,
  recorded: Stamp,
  set_aside: Reason? = none,
}

// Permission to dig. `revision` is the one that it was approved on, which no other permit has.
pub data Permit { revision: Int, stretch: Stretch, approved: Stamp }

pub type Outcome = found(Position) | dry

// A dig that's been done, on the stretch that was approved for it.
pub data Hole { stretch: Stretch, outcome: Outcome, note: Note }

// People know a reading by its number, which counts from 1.
pub type Event =
  | opened
  | pipe_changed(was: Pipe, now: Pipe)
  | settings_changed(was: Settings, now: Settings)
  | recorded(number: Int)
  | set_aside(number: Int, reason: Reason)
  | restored(number: Int)
  | approved(Stretch)
  | withdrawn(Reason)
  | dug(Hole)
  | closed(Reason)
  | reopened

pub data Entry { event: Event, stamp: Stamp }

pub data Leak {
  pipe: Pipe,
  settings: Settings,
  readings: List<Reading> = [],
  permit: Permit? = none,
  is_closed: Bool = false,
  history: List<Entry> = [],
}

// Says exactly which state of a leak someone was looking at.
pub data Version { leak_id: Text, revision: Int }

pub fn Leak.new(pipe: Pipe, settings: Settings, stamp: Stamp) -> Leak {
  Leak { pipe, settings, history: [Entry { event: :opened, stamp }] }
}

// Every change adds to the history, so this goes up even when one change undoes another.
pub fn Leak.revision(self) -> Int { @history.size }

pub fn Leak.survey(self) -> Survey {
  // The rules and the code both call this, so only these claims would notice a mistake in it.
  claim result.length == @pipe.length and result.settings == @settings
  claim every reading in @readings {
    reading.set_aside is not none or result.measurements.has(reading.measurement)
  }

  claim every measurement in result.measurements {
    any reading in @readings {
      reading.set_aside is none and reading.measurement == measurement
    }
  }

  measurements =
    @readings.filter(reading => reading.set_aside is none).map(reading => reading.measurement)
  Survey { length: @pipe.length, settings: @settings, measurements }
}

// A leak is `disputed` while its readings don't agree. It's `cleared` or `on_hold` while it has a
// permit.
pub type Stage = listening | disputed | ready | cleared | on_hold | closed

pub fn Leak.stage(self) -> Stage {
  // The crew is told to dig just when there's a permit, and today's readings allow a dig inside it.
  claim (result is :cleared)
    == (not @is_closed
      and @permit is some(given)
      and @survey().verdict() is :ready(allowed)
      and given.stretch.from <= allowed.from
      and allowed.to <= given.stretch.to)

  if @is_closed { return :closed }
  verdict = @survey().verdict()
  match (@permit, verdict) {
    (some(permit), _) => if verdict.allows_dig_in(permit.stretch) { :cleared } else { :on_hold }
    (none, :ready(_)) => :ready
    (none, :no_shared_stretch) => :disputed
    (none, _) => :listening
  }
}

// The oldest comes first.
pub fn Leak.holes(self) -> List<Hole> {
  @history.filter_map(entry => if entry.event is :dug(hole) { some(copy hole) } else { none })
}

pub fn Leak.dry_hole_count(self) -> Int { @holes().count(hole => hole.outcome is :dry) }

pub fn Leak.changed_at(self) -> Moment {
  @history.last()?.stamp.at else panic("opening a leak begins its history")
}

// How the leak came to be closed, if it is. A closed leak takes no other change, so that's the last
// thing in its history.
pub fn Leak.closed_by(self) -> Event? {
  if @is_closed { @history.last()?.event } else { none }
}

fn Leak.check_open(self) {
  if @is_closed {
    fail calls.invalid("This leak is closed. A supervisor can reopen it.")
  }
}

fn Leak.log(edit self, take event: Event, stamp: Stamp) { @history.push(Entry { event, stamp }) }

// ## The leak as a whole

pub fn Leak.change_settings(edit self, settings: Settings, stamp: Stamp) {
  @check_open()
  if settings == @settings { return }
  @log(:settings_changed(@settings, settings), stamp)
  @settings = settings
}

pub fn Leak.change_pipe(edit self, changed: Pipe, stamp: Stamp) {
  @check_open()
  if changed == @pipe { return }

  // A new street or zero point would move the hole that was approved.
  if @permit is not none {
    fail calls.invalid("Withdraw the approved dig before editing the pipe.")
  }

  if @readings.find_where(it => not it.measurement.fits(changed.length)) is some(index) {
    fail calls.invalid("That would leave a listener of reading {index + 1} off the pipe.")
  }

  @log(:pipe_changed(@pipe, changed), stamp)
  @pipe = changed
}

// For a leak that won't be dug for, such as a false alarm.
pub fn Leak.close(edit self, reason: Reason, stamp: Stamp) {
  @check_open()
  if @permit is not none {
    fail calls.invalid("Withdraw the approved dig before closing the leak.")
  }

  @is_closed = true
  @log(:closed(reason), stamp)
}

pub fn Leak.reopen(edit self, stamp: Stamp) {
  if not @is_closed { fail calls.invalid("This leak is already open.") }
  @is_closed = false
  @log(:reopened, stamp)
}

// ## Readings

// Returns the new reading's number.
pub fn Leak.record(edit self, measurement: Measurement, note: Note, stamp: Stamp) -> Int {
  @check_open()
  if measurement.problem(@pipe.length, @settings) is some(problem) { fail calls.invalid(problem) }
  @readings.push(Reading { measurement, note, recorded: stamp })
  number = @readings.size
  @log(:recorded(number), stamp)
  number
}

pub fn Leak.set_aside(edit self, number: Int, reason: Reason, stamp: Stamp) {
  @check_open()
  index = @index_of(number)
  if @readings[index].set_aside is not none {
    fail calls.invalid("Reading {number} has already been set aside.")
  }

  @readings[index].set_aside = reason
  @log(:set_aside(number, reason), stamp)
}

pub fn Leak.restore(edit self, number: Int, stamp: Stamp) {
  @check_open()
  index = @index_of(number)
  if @readings[index].set_aside is none { fail calls.invalid("Reading {number} already counts.") }
  @readings[index].set_aside = none
  @log(:restored(number), stamp)
}

fn Leak.index_of(self, number: Int) -> Int {
  if not (1 <= number <= @readings.size) { fail calls.not_found("There's no such reading.") }
  number - 1
}

// ## Digs

pub fn Leak.approve(edit self, stamp: Stamp) {
  // The rules would all hold if every approval were refused, so this says when one is given.
  claim succeeds
    == (not old @is_closed and old @permit is none and (old self).survey().verdict() is :ready(_))

  @check_open()
  if @permit is not none { fail calls.invalid("A dig has already been approved here.") }
  stretch = match @survey().verdict() {
    :ready(shared) => shared
    :no_readings | :one_placement(_) =>
      fail calls.invalid("A dig needs readings from two different listener placements.")
    :no_shared_stretch =>
      fail calls.invalid("The current readings don't share any stretch of pipe.")
    :too_long(shared) => fail calls.invalid(
      "The shared stretch is {shared.length()} m long, and the limit is {@settings.limit} m."
    )
  }

  @permit = Permit { revision: @revision(), stretch, approved: stamp }
  @log(:approved(stretch), stamp)
}

pub fn Leak.withdraw(edit self, reason: Reason, stamp: Stamp) {
  if @permit is none { fail calls.invalid("There's no approved dig to withdraw.") }
  @permit = none
  @log(:withdrawn(reason), stamp)
}

// Ends the permit that was approved on `revision`. That may be on hold, since the hole can have
// been dug before anyone knew.
pub fn Leak.report(edit self, revision: Int, outcome: Outcome, note: Note, stamp: Stamp) {
  claim if succeeds { (old @permit)?.revision == revision and @permit is none }

  stretch = match @permit {
    some(permit) if permit.revision == revision => permit.stretch
    else => fail calls.invalid(
      "That dig has been withdrawn, or someone has recorded it already. See the leak's history."
    )
  }

  if outcome is :found(position) and position > @pipe.length {
    fail calls.invalid("That's not on the pipe, which ends at {@pipe.length} m.")
  }

  @permit = none
  if outcome is :found(_) { @is_closed = true }
  @log(:dug(Hole { stretch, outcome, note }), stamp)
}
