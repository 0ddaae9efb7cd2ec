// What has to be true of any change to a leak, whichever mutation makes it. Each rule compares the
// leak as it `was` with how it is `now`. `State.rules` names them and enforces them.
import ../share/pipe { Length }
import ../share/tapping
import ./leak { Event, Hole, Leak, Permit, Reading, Stamp, TapTest }

// The history gains one entry, under the caller's name, and loses nothing.
pub fn is_logged(was: Leak, now: Leak, caller: Stamp) -> Bool {
  size = was.history.size
  now == was
    or (now.history.size == size + 1
      and now.history[..size] == was.history
      and now.history[size].stamp == caller)
}

// The entry tells of the whole change and of nothing else. Dry holes, and how a leak was closed,
// are saved nowhere but in these entries.
pub fn entry_matches_change(was: Leak, now: Leak) -> Bool {
  entry = now.history.get(was.history.size) else return now == was
  replay(was, entry.event, now) == now
}

// Returns the leak that `event` says `was` became, or none if it can't have happened to `was`. What
// an event doesn't tell, such as a new reading's figures, is taken from `now`.
fn replay(was: Leak, event: Event, now: Leak) -> Leak? {
  var told = Leak { ..was, history: now.history }
  if was.stage() is :on_hold and edit told.permit is some(held) {
    held.keeps_hold = event is not :hold_lifted
  }

  match event {
    :opened if was.history.is_empty() => {}
    :pipe_changed(from, to) if from == was.pipe and to != from => told.pipe = to
    :settings_changed(from, to) if from == was.settings and to != from => told.settings = to
    :recorded(number) if number == was.readings.size + 1 =>
      told.readings.push(Reading { ..try now.readings.last(), set_aside: none })
    :set_aside(number, reason) if is_set_aside(was.readings, number) == false =>
      told.readings[number - 1].set_aside = reason
    :restored(number) if is_set_aside(was.readings, number) == true =>
      told.readings[number - 1].set_aside = none
    :test_recorded(number) if number == was.tap_tests.size + 1 =>
      told.tap_tests.push(TapTest { ..try now.tap_tests.last(), set_aside: none })
    :test_set_aside(number, reason) if is_set_aside(was.tap_tests, number) == false =>
      told.tap_tests[number - 1].set_aside = reason
    :test_restored(number) if is_set_aside(was.tap_tests, number) == true =>
      told.tap_tests[number - 1].set_aside = none
    :approved(stretch) if was.permit is none => told.permit = Permit {
      ..try now.permit,
      stretch,
      keeps_hold: false,
    }
    :hold_lifted if was.awaits_lifting() => {}
    :withdrawn(_) if was.permit is not none => told.permit = none
    :dug(hole) if may_record(was, hole) => {
      told.permit = none
      if hole.outcome is :found(position) {
        if position > was.pipe.length { return none }
        told.is_closed = true
      }
    }
    :closed(_) if not was.is_closed => told.is_closed = true
    :reopened if was.is_closed => told.is_closed = false
    else => return none
  }

  told
}

fn may_record(was: Leak, hole: Hole) -> Bool {
  hole.stretch
    == if hole.after_withdrawal { was.withdrawn_dig()?.stretch } else { was.permit?.stretch }
}

// Returns none if there's no reading or test with this number.
fn is_set_aside(all: [Reading], number: Int) -> Bool? {
  if 1 <= number <= all.size { all[number - 1].set_aside is not none } else { none }
}

pub fn keeps_setup(was: Leak, now: Leak) -> Bool {
  now.pipe == was.pipe and now.settings == was.settings
}

pub fn keeps_readings_and_tests(was: Leak, now: Leak) -> Bool {
  keeps_each(was.readings, now.readings) and keeps_each(was.tap_tests, now.tap_tests)
}

// All that can happen to one is that it's set aside or brought back.
fn keeps_each(was: [Reading], now: [Reading]) -> Bool {
  now.size >= was.size
    and (every i in 0..was.size { now[i] == Reading { ..was[i], set_aside: now[i].set_aside } })
}

pub fn sets_nothing_aside(was: Leak, now: Leak) -> Bool {
  sets_none_aside(was.readings, now.readings) and sets_none_aside(was.tap_tests, now.tap_tests)
}

// None is set aside or brought back, and none is added that's already set aside.
fn sets_none_aside(was: [Reading], now: [Reading]) -> Bool {
  every i in 0..now.size { now[i].set_aside == was.get(i)?.set_aside }
}

pub fn signs_as_caller(was: Leak, now: Leak, caller: Stamp) -> Bool {
  (every i in was.readings.size..now.readings.size { now.readings[i].recorded == caller })
    and (every i in was.tap_tests.size..now.tap_tests.size { now.tap_tests[i].recorded == caller })
    and (now.permit is none or keeps_approval(was, now) or now.permit?.approved == caller)
}

// A new permit is for just the stretch that the readings allow, and the same change can't alter
// them. It never takes the place of another.
pub fn permit_is_earned(was: Leak, now: Leak) -> Bool {
  permit = now.permit else return true
  keeps_approval(was, now)
    or (was.permit is none
      and permit.revision == was.revision()
      and now.readings == was.readings
      and now.tap_tests == was.tap_tests
      and now.settings == was.settings
      and now.pipe == was.pipe
      and was.survey().verdict() == :ready(permit.stretch))
}

// This goes by the saved tests, and not by the survey that the approval and the stage go by.
pub fn heeds_tap_tests(was: Leak, now: Leak) -> Bool {
  is_approved = now.permit is not none and not keeps_approval(was, now)
  not (is_approved or now.stage() is :cleared)
    or now.tap_tests.all(
      it => it.set_aside is not none or tapping.fits(it.measurement, now.settings)
    )
}

// All that the crew can do to an approval is end it, by recording what the dig found.
pub fn leaves_permit_or_digs(was: Leak, now: Leak) -> Bool {
  keeps_approval(was, now) or (now.permit is none and new_hole(was, now) is not none)
}

// Whether this change tells a crew that they may dig, when before they couldn't.
pub fn clears_dig(was: Leak, now: Leak) -> Bool {
  now.stage() is :cleared and was.stage() is not :cleared
}

// A dig is cleared on the leak as the supervisor saw it, and never by a change to the evidence. One
// that's on hold is only cleared by lifting that.
pub fn clears_only_by_decision(was: Leak, now: Leak) -> Bool {
  not clears_dig(was, now)
    or (now.readings == was.readings
      and now.tap_tests == was.tap_tests
      and keeps_setup(was, now)
      and (was.stage() is not :on_hold or now.history.last()?.event is some(:hold_lifted)))
}

// Each hole uses up the approval for its stretch, so none is recorded twice. With no permit, that's
// the latest approval in the history, which mustn't have a hole after it.
pub fn hole_uses_approval(was: Leak, now: Leak) -> Bool {
  hole = new_hole(was, now) else return true
  if now.permit is not none { return false }
  if was.permit is some(permit) { return permit.stretch == hole.stretch }
  was.history.last_where(entry => entry.event is :approved(_) | :dug(_))?.event
    == :approved(hole.stretch)
}

// All that the crew can do is close a leak, by finding it.
pub fn closes_only_if_found(was: Leak, now: Leak) -> Bool {
  now.is_closed == was.is_closed or (now.is_closed and finds_leak(was, now))
}

// Nothing else can change along with the reopening, either.
pub fn only_reopens_if_closed(was: Leak, now: Leak) -> Bool {
  not was.is_closed or now == was or now == Leak { ..was, is_closed: false, history: now.history }
}

// A closed leak leaves the board, so closing it would hide a dig that a crew may have begun.
pub fn closes_over_no_permit(was: Leak, now: Leak) -> Bool {
  was.is_closed
    or not now.is_closed
    or (now.permit is none and (was.permit is none or finds_leak(was, now)))
}

pub fn keeps_pipe_under_permit(was: Leak, now: Leak) -> Bool {
  now.pipe == was.pipe or (was.permit is none and now.permit is none)
}

// A shorter pipe has to have room for every reading and test, even one that's set aside. Any other
// pipe only has to for the new ones.
pub fn keeps_listeners_on_pipe(was: Leak, now: Leak) -> Bool {
  length = now.pipe.length
  is_shorter = length < was.pipe.length
  are_on_pipe(now.readings, if is_shorter { 0 } else { was.readings.size }, length)
    and are_on_pipe(now.tap_tests, if is_shorter { 0 } else { was.tap_tests.size }, length)
}

fn are_on_pipe(all: [Reading], first: Size, length: Length) -> Bool {
  every i in first..all.size {
    all[i].measurement.a <= length and all[i].measurement.b <= length
  }
}

// This one and the next are about a leak by itself.
pub fn has_sections_on_pipe(leak: Leak) -> Bool {
  leak.settings.sections.all(section => section.to <= leak.pipe.length)
}

// `Leak.closed_by` and `Leak.changed_at` rely on this.
pub fn ends_as_it_stands(leak: Leak) -> Bool {
  last = leak.history.last() else return false
  leak.is_closed == (last.event is :closed(_) | :dug(Hole { outcome: :found(_), .. }))
}

// The permit is as it was, but for its hold.
fn keeps_approval(was: Leak, now: Leak) -> Bool {
  now.permit.map(it => Permit { ..it, keeps_hold: false })
    == was.permit.map(it => Permit { ..it, keeps_hold: false })
}

fn finds_leak(was: Leak, now: Leak) -> Bool { new_hole(was, now)?.outcome is some(:found(_)) }

fn new_hole(was: Leak, now: Leak) -> Hole? {
  entry = try now.history.get(was.history.size)
  if entry.event is :dug(hole) { hole } else { none }
}

// Two of those rules keep an approved stretch on its pipe, which the claims about its marks rely
// on.
pub proof fn keeps_permit_on_pipe(was: Leak, now: Leak) {
  claim if has_permit_on_pipe(was)
      and permit_is_earned(was, now)
      and keeps_pipe_under_permit(was, now) {
    has_permit_on_pipe(now)
  }
}

spec fn has_permit_on_pipe(leak: Leak) -> Bool {
  if leak.permit is some(permit) { permit.stretch.to <= leak.pipe.length } else { true }
}
