// A leak as it's saved. One row has everything that a decision to dig depends on, so each rule is
// about one row, before and after a change.
part leak_changes

import calls
import ../share/evidence { Kind }
import ../share/listening { Measurement }
import ../share/marks { Marks }
import ../share/pipe { Pipe, Position, Settings, Stretch }
import ../share/survey { Survey, are_two_placements, least_move }
import ../share/tapping

pub type Note = Text where it.char_count() <= 500, "Keep the note to 500 characters."

pub type Reason = Text
  where not it.is_blank() and it.char_count() <= 500, "Say why, in up to 500 characters."

// Who did something, by their account's id, and when.
pub data Stamp { by: Text, at: Moment }

pub data Reading {
  measurement: Measurement,
  note: Note,
  recorded: Stamp,
  set_aside: Reason? = none,
}

// Only current readings and tap tests count toward a dig.
pub fn Reading.is_current(self) -> Bool { @set_aside is none }

// A tap test is kept just as a reading is, but in a list of its own.
pub type TapTest = Reading

// Permission to dig. `revision` is the one that it was approved on, which no other permit has.
// `keeps_hold` is set when the leak changes during a hold, so that the hold outlasts its cause.
pub data Permit { revision: Int, stretch: Stretch, approved: Stamp, keeps_hold: Bool = false }

pub type Outcome = found(Position) | dry

// A dig that's been done, on the stretch that was approved for it.
pub data Hole { stretch: Stretch, outcome: Outcome, note: Note, after_withdrawal: Bool = false }

// An approval that a finding can name. It isn't permission to dig.
pub data Dig { revision: Int, stretch: Stretch }

// People know a reading or a tap test by its number, which counts from 1.
pub type Event =
  | opened
  | pipe_changed(was: Pipe, now: Pipe)
  | settings_changed(was: Settings, now: Settings)
  | recorded(number: Int)
  | set_aside(number: Int, reason: Reason)
  | restored(number: Int)
  | approved(Stretch)
  | withdrawn(Reason)
  | dug(Hole)
  | closed(Reason)
  | reopened
  | hold_lifted
  | test_recorded(number: Int)
  | test_set_aside(number: Int, reason: Reason)
  | test_restored(number: Int)

pub data Entry { event: Event, stamp: Stamp }

pub data Leak {
  pipe: Pipe,
  settings: Settings,
  readings: List<Reading> = [],
  permit: Permit? = none,
  is_closed: Bool = false,
  history: List<Entry> = [],
  tap_tests: List<TapTest> = [],
}

// Says exactly which state of a leak someone was looking at.
pub data Version { leak_id: Text, revision: Int }

pub fn Leak.new(pipe: Pipe, settings: Settings, stamp: Stamp) -> Leak {
  check_sections(pipe, settings)
  Leak { pipe, settings, history: [Entry { event: :opened, stamp }] }
}

// Every change adds to the history, so this goes up even when one change undoes another.
pub fn Leak.revision(self) -> Int { @history.size }

pub fn Leak.survey(self) -> Survey {
  // The rules and the code both call this, so only these claims would notice a mistake in it.
  claim result.length == @pipe.length and result.settings == @settings
  claim every reading in @readings {
    reading.set_aside is not none or result.measurements.has(reading.measurement)
  }

  claim every measurement in result.measurements {
    any reading in @readings {
      reading.set_aside is none and reading.measurement == measurement
    }
  }

  claim every measurement: Measurement {
    result.taps.has(measurement)
      == (any tap in @tap_tests { tap.set_aside is none and tap.measurement == measurement })
  }

  measurements = @readings.filter(it => it.is_current()).map(it => it.measurement)
  taps = @tap_tests.filter(it => it.is_current()).map(it => it.measurement)
  Survey { length: @pipe.length, settings: @settings, measurements, taps }
}

// A leak is `cleared` or `on_hold` while it has a permit. Otherwise it has the `wrong_speed` while
// a tap test doesn't fit, or else is `disputed` while its readings don't agree.
pub type Stage = listening | disputed | wrong_speed | ready | cleared | on_hold | closed

pub fn Leak.stage(self) -> Stage {
  // The crew is told to dig just when there's a permit that's within today's limit, today's
  // readings allow a dig inside it, no tap test is against it, and no hold is waiting to be lifted.
  claim (result is :cleared)
    == (not @is_closed
      and @permit is some(given)
      and not given.keeps_hold
      and @fits_its_tests()
      and given.stretch.length() <= @settings.limit
      and @survey().verdict() is :ready(allowed)
      and given.stretch.from <= allowed.from
      and allowed.to <= given.stretch.to)

  // A crew that's cleared won't miss the leak, so long as each current reading is good to within
  // the margin.
  claim every position: Position {
    if result is :cleared and @is_heard_well_at(position) {
      @permit is some(given) and given.stretch.from <= position <= given.stretch.to
    }
  }

  // Nor is a crew ever cleared to dig more of the road than the limit.
  claim if result is :cleared {
    @permit is some(given) and given.stretch.to - given.stretch.from <= @settings.limit
  }

  // No dig is offered or cleared on one reading that no other current reading has checked.
  claim if result is :ready | :cleared {
    any one in @readings {
      any other in @readings {
        one.set_aside is none
          and other.set_aside is none
          and are_two_placements(one.measurement, other.measurement, @pipe.length, @settings)
      }
    }
  }

  // An approved dig that isn't cleared is on hold, and a leak is ready just when it can be
  // approved.
  claim (result is :ready)
    == (not @is_closed
      and @permit is none
      and @fits_its_tests()
      and @survey().verdict() is :ready(_))
  claim (result is :wrong_speed) == (not @is_closed and @permit is none and not @fits_its_tests())
  claim (result is :cleared | :on_hold) == (not @is_closed and @permit is not none)

  if @is_closed { return :closed }
  current = @survey()
  if @permit is some(permit) {
    if permit.keeps_hold { return :on_hold }
    return if current.allows_dig_in(permit.stretch) { :cleared } else { :on_hold }
  }

  if current.speed_check() is :off_by(_) { return :wrong_speed }
  match current.verdict() {
    :ready(_) => :ready
    :no_shared_stretch => :disputed
    else => :listening
  }
}

// Where the crew is told to cut. This is given the leak's stage, since that's slow to work out
// again.
pub fn Leak.marks(self, stage: Stage) -> Marks? {
  proved require stage == @stage()

  claim result
    == if stage is :cleared and @permit is some(given) {
      some(marks.around(given.stretch, @pipe.length, @settings.limit))
    } else {
      none
    }

  // A cleared crew always has marks, and nobody is told to cut during a hold or with no approval.
  claim (result is not none) == (stage is :cleared)
  claim if result is not none {
    not @is_closed and @permit?.keeps_hold == false and @fits_its_tests()
  }

  // The marks take in the whole approved stretch, and neither is off the pipe. leak_rules.stet
  // shows that no change leaves an approved stretch off it.
  claim if result is some(shown) and @permit is some(given) and given.stretch.to <= @pipe.length {
    0 <= shown.stretch.from <= given.stretch.from
      and given.stretch.to <= shown.stretch.to <= @pipe.length
  }

  // Nobody is told to cut more of the road than the limit.
  claim if result is some(shown) { shown.stretch.to - shown.stretch.from <= @settings.limit }

  // A crew that cuts between them won't miss the leak, so long as each current reading is good to
  // within the margin.
  claim every position: Position {
    if result is some(shown) and @is_heard_well_at(position) {
      shown.stretch.from <= position <= shown.stretch.to
    }
  }

  if stage is not :cleared { return none }
  @permit.map(permit => marks.around(permit.stretch, @pipe.length, @settings.limit))
}

// Whether the dig is on hold only because no supervisor has lifted it yet.
pub fn Leak.awaits_lifting(self) -> Bool {
  claim result
    == (@stage() is :on_hold
      and @permit is some(held)
      and Leak { ..self, permit: Permit { ..held, keeps_hold: false } }.stage() is :cleared)

  not @is_closed
    and @permit is some(permit)
    and permit.keeps_hold
    and @survey().allows_dig_in(permit.stretch)
}

// Each current tap test's center is within the margin of the listener that heard it first.
pub spec fn Leak.fits_its_tests(self) -> Bool {
  every tap in @tap_tests {
    tap.set_aside is not none or tapping.fits(tap.measurement, @settings)
  }
}

pub spec fn Leak.is_heard_well_at(self, position: Position) -> Bool {
  every reading in @readings {
    reading.set_aside is not none
      or reading.measurement.is_good_for(position, @pipe.length, @settings)
  }
}

// The dig that was withdrawn, for as long as a hole that was already open can be recorded for it.
pub fn Leak.withdrawn_dig(self) -> Dig? {
  claim every dig: Dig {
    (result == dig) == (@permit is none and @stretch_to_report(dig.revision) == dig.stretch)
  }

  if @is_closed or @permit is not none { return none }

  // An approval that has ended without a hole was withdrawn. Its revision is its place in the
  // history.
  revision = try @history.find_last_where(entry => {
    entry.event is :approved(_) | :dug(_) | :pipe_changed(_, _) | :closed(_)
  })

  if @history[revision].event is :approved(stretch) { Dig { revision, stretch } } else { none }
}

// The stretch that was approved on `revision`, if that still takes a finding. It does while it
// stands, even on hold. Once it's withdrawn, it does until it has one, another dig is approved, the
// pipe is edited or the leak is closed.
pub spec fn Leak.stretch_to_report(self, revision: Int) -> Stretch? {
  if @is_closed { return none }
  if @permit is some(permit) {
    return if permit.revision == revision { permit.stretch } else { none }
  }

  :approved(stretch) = try @history.get(revision)?.event else return none
  has_ended = any later in revision + 1..@history.size {
    @history[later].event is :dug(_) | :approved(_) | :pipe_changed(_, _) | :closed(_)
  }

  if has_ended { none } else { stretch }
}

// The oldest comes first.
pub fn Leak.holes(self) -> List<Hole> {
  claim every hole: Hole {
    result.has(hole) == (any entry in @history { entry.event == :dug(hole) })
  }

  var holes = List<Hole>()
  for entry in @history {
    if entry.event is :dug(hole) { holes.push(hole) }
  }

  holes
}

pub fn Leak.dry_hole_count(self) -> Int {
  claim result == @history.count(entry => entry.event is :dug(Hole { outcome: :dry, .. }))

  @holes().count(hole => hole.outcome is :dry)
}

pub fn Leak.changed_at(self) -> Moment {
  @history.last()?.stamp.at else panic("opening a leak begins its history")
}

// How the leak came to be closed, if it is. A closed leak takes no other change, so that's the last
// thing in its history.
pub fn Leak.closed_by(self) -> Event? {
  if @is_closed { @history.last()?.event } else { none }
}
