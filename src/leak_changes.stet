// Each way in which a leak can change, and why it may be refused. Who may make each change is in
// access.stet.
part of leak

fn Leak.check_open(self) {
  if @is_closed {
    fail calls.invalid("This leak is closed. A supervisor can reopen it.")
  }
}

fn check_sections(on: Pipe, settings: Settings) {
  if settings.problem(on.length) is some(problem) { fail calls.invalid(problem) }
}

fn Leak.log(edit self, take event: Event, stamp: Stamp) { @history.push(Entry { event, stamp }) }

// Call this before a change to the readings, the tap tests or the settings. Afterward would miss a
// saved dig that was put on hold by a new release's stricter rules, and not by a change.
fn Leak.keep_any_hold(edit self) {
  if @stage() is :on_hold and edit @permit is some(permit) { permit.keeps_hold = true }
}

// ## The leak as a whole

pub fn Leak.change_settings(edit self, settings: Settings, stamp: Stamp) {
  @check_open()
  if settings == @settings { return }
  check_sections(@pipe, settings)
  @keep_any_hold()
  @log(:settings_changed(copy @settings, settings), stamp)
  @settings = settings
}

pub fn Leak.change_pipe(edit self, changed: Pipe, stamp: Stamp) {
  @check_open()
  if changed == @pipe { return }

  // A new street or zero point would move the hole that was approved.
  if @permit is not none {
    fail calls.invalid("Withdraw the approved dig before editing the pipe.")
  }

  for kind in Kind.all {
    all = @evidence(kind)
    if all.find_where(it => not it.measurement.is_on_pipe(changed.length)) is some(index) {
      fail calls.invalid("That would leave a listener of {kind.noun} {index + 1} off the pipe.")
    }
  }

  check_sections(changed, @settings)
  @log(:pipe_changed(@pipe, changed), stamp)
  @pipe = changed
}

// For a leak that won't be dug for, such as a false alarm.
pub fn Leak.close(edit self, reason: Reason, stamp: Stamp) {
  @check_open()
  if @permit is not none {
    fail calls.invalid("Withdraw the approved dig before closing the leak.")
  }

  @is_closed = true
  @log(:closed(reason), stamp)
}

pub fn Leak.reopen(edit self, stamp: Stamp) {
  if not @is_closed { fail calls.invalid("This leak is already open.") }
  @is_closed = false
  @log(:reopened, stamp)
}

// ## Readings and tap tests

// Returns the new one's number.
pub fn Leak.record(
  edit self,
  kind: Kind,
  measurement: Measurement,
  note: Note,
  stamp: Stamp,
) -> Int {
  @check_open()
  problem = match kind {
    :reading => measurement.problem(@pipe.length, @settings)
    :tap_test => tapping.problem(measurement, @pipe.length)
  }

  if problem is some(reason) { fail calls.invalid(reason) }
  @evidence_to_change(kind).push(Reading { measurement, note, recorded: stamp })
  number = @evidence(kind).size
  @log(if kind is :reading { :recorded(number) } else { :test_recorded(number) }, stamp)
  number
}

pub fn Leak.set_aside(edit self, kind: Kind, number: Int, reason: Reason, stamp: Stamp) {
  @check_open()
  index = @index_of(kind, number)
  if not @evidence(kind)[index].is_current() {
    fail calls.invalid("{kind.title} {number} has already been set aside.")
  }

  @evidence_to_change(kind)[index].set_aside = reason
  @log(
    if kind is :reading { :set_aside(number, reason) } else { :test_set_aside(number, reason) },
    stamp,
  )
}

pub fn Leak.restore(edit self, kind: Kind, number: Int, stamp: Stamp) {
  @check_open()
  index = @index_of(kind, number)
  if @evidence(kind)[index].is_current() {
    fail calls.invalid("{kind.title} {number} already counts.")
  }

  @evidence_to_change(kind)[index].set_aside = none
  @log(if kind is :reading { :restored(number) } else { :test_restored(number) }, stamp)
}

fn Leak.index_of(self, kind: Kind, number: Int) -> Int {
  if not (1 <= number <= @evidence(kind).size) {
    fail calls.not_found("There's no such {kind.noun}.")
  }

  number - 1
}

fn Leak.evidence(self, kind: Kind) -> [Reading] {
  if kind is :reading { @readings } else { @tap_tests }
}

// Every change to either list goes through this, so that none can clear a dig that's on hold.
fn Leak.evidence_to_change(edit self, kind: Kind) -> edit List<Reading> {
  @keep_any_hold()
  if kind is :reading { @readings } else { @tap_tests }
}

// ## Digs

pub fn Leak.approve(edit self, stamp: Stamp) {
  // The rules would all hold if every approval were refused, so this says when one is given.
  claim succeeds
    == (not old @is_closed
      and old @permit is none
      and (old self).fits_its_tests()
      and (old self).survey().verdict() is :ready(_))

  @check_open()
  if @permit is not none { fail calls.invalid("A dig has already been approved here.") }
  @check_speed_fits()
  stretch = match @survey().verdict() {
    :ready(shared) => shared
    :no_readings | :no_placement(_) | :one_placement(_) => fail calls.invalid(
      "A dig needs readings from two different listener placements, at least {least_move} m apart."
    )
    :no_shared_stretch =>
      fail calls.invalid("The current readings don't share any stretch of pipe.")
    :too_long(shared) => fail calls.invalid(
      "The shared stretch is {shared.length()} m long, and the limit is {@settings.limit} m."
    )
  }

  @permit = Permit { revision: @revision(), stretch, approved: stamp }
  @log(:approved(stretch), stamp)
}

pub fn Leak.lift_hold(edit self, stamp: Stamp) {
  @check_open()
  if @stage() is not :on_hold { fail calls.invalid("There's no dig on hold here.") }
  @check_speed_fits()
  if not @awaits_lifting() {
    fail calls.invalid("The readings and the limit have to allow the approved dig again first.")
  }

  if edit @permit is some(permit) { permit.keeps_hold = false }
  @log(:hold_lifted, stamp)
}

fn Leak.check_speed_fits(self) {
  if @survey().speed_check() is :off_by(worst) {
    fail calls.invalid("The sound speed doesn't fit. A tap test is off by {worst} m.")
  }
}

pub fn Leak.withdraw(edit self, reason: Reason, stamp: Stamp) {
  if @permit is none { fail calls.invalid("There's no approved dig to withdraw.") }
  @check_open()
  @permit = none
  @log(:withdrawn(reason), stamp)
}

// Records what was found by the dig that was approved on `revision`, and ends any permit. That dig
// may be on hold or withdrawn, since the hole can have been dug before anyone knew.
pub fn Leak.report(edit self, revision: Int, outcome: Outcome, note: Note, stamp: Stamp) {
  claim if succeeds {
    (old self).stretch_to_report(revision) is not none and @permit is none
  }

  // An approval has at most one finding, so it takes no more.
  claim if succeeds { @stretch_to_report(revision) is none }

  (stretch, after_withdrawal) = match (@permit, @withdrawn_dig()) {
    (some(permit), _) if permit.revision == revision => (permit.stretch, false)
    (_, some(dig)) if dig.revision == revision => (dig.stretch, true)
    else => fail calls.invalid(
      "It's too late to record that dig, or someone has recorded it already. See the leak's history."
    )
  }

  // This comes second, so that a crew is told if another has just recorded the same find.
  @check_open()
  if outcome is :found(position) and position > @pipe.length {
    fail calls.invalid("That's not on the pipe, which ends at {@pipe.length} m.")
  }

  @permit = none
  if outcome is :found(_) { @is_closed = true }
  @log(:dug(Hole { stretch, outcome, note, after_withdrawal }), stamp)
}
