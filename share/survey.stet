// Combines a leak's current readings and tap tests, and decides whether they allow a dig.
import ./listening { Measurement }
import ./pipe { Length, Meters, Position, Settings, Stretch }
import ./tapping

// All that the decision depends on. `measurements` are the readings', and `taps` are the tap
// tests'. Both leave out those that have been set aside.
pub data Survey {
  length: Length,
  settings: Settings,
  measurements: List<Measurement>,
  taps: List<Measurement>,
}

// How far a listener has to move to make a different placement.
pub const least_move: Meters = 5

// Whether a pipe of this length has no room for two placements.
pub fn is_too_short_to_dig(length: Length) -> Bool { length <= least_move }

// There's no exact count, since two readings can differ from each other and not from a third.
pub table Placements | label: Str {
  zero               | "0"
  one                | "1"
  several            | "2 or more"
}

pub type Verdict =
  | no_readings
  | no_shared_stretch
  | no_placement(Stretch)
  | one_placement(Stretch)
  | too_long(Stretch)
  | ready(Stretch)

// The stretch that the readings share, whether or not it may be dug.
pub fn Verdict.stretch(self) -> Stretch? {
  match self {
    :no_readings | :no_shared_stretch => none
    :no_placement(shared) | :one_placement(shared) | :too_long(shared) | :ready(shared) => shared
  }
}

pub fn Verdict.is_ready_inside(self, approved: Stretch) -> Bool {
  self is :ready(shared) and approved.from <= shared.from and shared.to <= approved.to
}

// The crew may dig anywhere in the approved stretch, so all of that has to be within the limit.
pub fn Survey.allows_dig_in(self, approved: Stretch) -> Bool {
  @verdict().is_ready_inside(approved)
    and approved.length() <= @settings.limit
    and @speed_check() is not :off_by(_)
}

// What the tap tests say. If they all fit, this has the longest one's span, since a short test
// shows little. Otherwise it has the worst.
pub type SpeedCheck = not_tested | fits(Stretch) | off_by(Meters)

pub fn Survey.speed_check(self) -> SpeedCheck {
  claim match result {
    :not_tested => @taps.is_empty()
    :fits(span) => (every tap in @taps { tapping.fits(tap, @settings) })
      and (any at in 0..@taps.size { is_first_longest(span, at, @taps) })
    :off_by(worst) => worst > @settings.margin
      and (any tap in @taps { tapping.off_by(tap, @settings) == worst })
      and (every tap in @taps { tapping.off_by(tap, @settings) <= worst })
  }

  worst = @taps.map(tap => tapping.off_by(tap, @settings)).max() else return :not_tested
  if not tapping.fits_if_off_by(worst, @settings) { return :off_by(worst) }
  longest = @taps.max_by(tap => tap.placement().length()) else panic("there's a test")
  :fits(longest.placement())
}

// What the readings say, whether or not the tap tests fit.
pub fn Survey.verdict(self) -> Verdict {
  // A dig is allowed just when the brief says that it is, and on just the shared stretch.
  claim every stretch: Stretch {
    (result == :ready(stretch))
      == (@has_two_placements()
        and is_shared(stretch, @measurements, @length, @settings)
        and stretch.to - stretch.from <= @settings.limit)
  }

  // Nobody is sent to dig in the wrong place, so long as each reading is good to within the margin.
  claim every leak: Position {
    if result is :ready(stretch) and @all_good_for(leak) { stretch.from <= leak <= stretch.to }
  }

  // The page is right to say that a very short pipe can't be dug.
  claim if is_too_short_to_dig(@length) { result is not :ready(_) }

  // Any stretch that it names is the shared one, even if that can't be dug.
  claim result.stretch() == @shared_stretch()

  // The Placements check never disagrees with the verdict.
  claim match result {
    :no_readings | :no_placement(_) => @placements() is :zero
    :one_placement(_) => @placements() is :one
    :too_long(_) | :ready(_) => @placements() is :several
    :no_shared_stretch => true
  }

  if @measurements.is_empty() { return :no_readings }
  stretch = @shared_stretch() else return :no_shared_stretch
  match @placements() {
    :zero => :no_placement(stretch)
    :one => :one_placement(stretch)
    :several if stretch.length() > @settings.limit => :too_long(stretch)
    :several => :ready(stretch)
  }
}

// Returns none if there are no readings, if one is impossible, or if their ranges only touch.
pub fn Survey.shared_stretch(self) -> Stretch? {
  claim every stretch: Stretch {
    (result == stretch) == is_shared(stretch, @measurements, @length, @settings)
  }

  first = try @measurements.first()
  var shared = try first.range(@length, @settings)
  for done, measurement in @measurements {
    invariant if done == 0 {
      first.range(@length, @settings) == shared
    } else {
      is_shared(shared, @measurements[..done], @length, @settings)
    }

    range = try measurement.range(@length, @settings)
    (from, to) = (max(shared.from, range.from), min(shared.to, range.to))
    if from >= to { return none }
    shared = Stretch { from, to }
  }

  shared
}

pub fn Survey.placements(self) -> Placements {
  claim (result is :several) == @has_two_placements()
  claim (result is :zero)
    == (every it in @measurements { not is_placement(it, @length, @settings) })

  // A range that's the whole pipe would agree with any other, so it checks nothing.
  whole = Stretch { from: 0, to: @length }
  counted = @measurements.filter(it => it.range(@length, @settings) != whole)
  if counted.is_empty() { return :zero }
  has_moved = spans_a_move(counted.map(it => it.placement().from))
    or spans_a_move(counted.map(it => it.placement().to))
  if has_moved { :several } else { :one }
}

fn spans_a_move(positions: [Position]) -> Bool {
  positions.min() is some(low) and positions.max() is some(high) and high - low >= least_move
}

// If the readings don't agree, returns the only one without which the rest would. That's a hint
// for the supervisor, and decides nothing.
pub fn Survey.odd_one_out(self) -> Measurement? {
  if @shared_stretch() is not none { return none }

  // Leaving out any reading but these three would leave the disagreement as it is.
  ranges = @measurements.map(it => it.range(@length, @settings))
  last_start = ranges.filter_map(it => it?.from).max()
  first_end = ranges.filter_map(it => it?.to).min()
  candidates = [
    ranges.find_where(it => it is none),
    ranges.find_where(it => it?.from == last_start),
    ranges.find_where(it => it?.to == first_end),
  ]

  var suspects = List<Measurement>()
  for index, measurement in @measurements {
    if not candidates.has(index) { continue }
    var rest = copy self
    _ = rest.measurements.remove(index)
    if rest.shared_stretch() is not none { suspects.push(measurement) }
  }

  if suspects.size == 1 { suspects[0] } else { none }
}

// ## The owner's words, for the claims

spec fn Survey.has_two_placements(self) -> Bool {
  any one in @measurements {
    any other in @measurements { are_two_placements(one, other, @length, @settings) }
  }
}

// Their lower listeners, or their higher ones, are at least 5 m apart.
pub spec fn are_two_placements(
  one: Measurement,
  other: Measurement,
  length: Length,
  settings: Settings,
) -> Bool {
  is_placement(one, length, settings)
    and is_placement(other, length, settings)
    and (min(one.a, one.b) + 5 <= min(other.a, other.b)
      or max(one.a, one.b) + 5 <= max(other.a, other.b))
}

// Its range isn't the whole pipe.
spec fn is_placement(heard: Measurement, length: Length, settings: Settings) -> Bool {
  not (heard.range(length, settings) is some(range) and range.from == 0 and range.to == length)
}

// The stretch is more than a point, it's inside every range, and it can't be made any longer.
spec fn is_shared(
  stretch: Stretch,
  all: [Measurement],
  length: Length,
  settings: Settings,
) -> Bool {
  stretch.from < stretch.to
    and (every it in all {
      it.range(length, settings) is some(range)
        and range.from <= stretch.from
        and stretch.to <= range.to
    })
    and (any it in all { it.range(length, settings)?.from == stretch.from })
    and (any it in all { it.range(length, settings)?.to == stretch.to })
}

// The span is between the listeners of the test at this index. No test is longer, and no earlier
// one is as long.
spec fn is_first_longest(span: Stretch, at: Int, taps: [Measurement]) -> Bool {
  span.from == min(taps[at].a, taps[at].b)
    and span.to == max(taps[at].a, taps[at].b)
    and (every i, tap in taps {
      length = max(tap.a, tap.b) - min(tap.a, tap.b)
      if i < at { length < span.to - span.from } else { length <= span.to - span.from }
    })
}

spec fn Survey.all_good_for(self, leak: Position) -> Bool {
  every it in @measurements { it.is_good_for(leak, @length, @settings) }
}
