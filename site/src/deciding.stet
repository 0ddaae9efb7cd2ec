// A supervisor's decision names the last revision that they've seen, and the server refuses any but
// the latest. This keeps track of that for the leak's screen that's open. Stet's `deciding_on`
// won't do, since it lets old changes lapse, and takes any that come with a save for one's own.
import calls { CallError, Seen }
import ../../src/details { Details }
import ../../src/leak { Version }
import ../../src/state { Action }
import ./unseen { Decision, Unseen }

var leak_id = ""
var changes = Unseen([], [])

pub view TrackChanges(leak: Details) {
  live is_yours = leak.history.map(line => line.is_yours)
  live buttons = Decision.all.filter(it => applies(it, leak))

  task start {
    @leak_id = leak.version.leak_id
    @changes = Unseen(@is_yours, @buttons)
  }

  task follow {
    restart on leak.version

    @changes.show(@is_yours, @buttons)
  }
}

// Every decision's button asks this, and has no condition of its own. TrackChanges has to know just
// when each one came, or it would stop the wrong decisions.
pub fn has_button(decision: Decision, leak: Details) -> Bool {
  leak.allowed.has(action_for(decision)) and applies(decision, leak)
}

table action_for(decision: Decision) -> Action {
  :approve or :withdraw            => :approve_or_withdraw
  :lift_hold                       => :lift_hold
  :set_aside or :restore           => :set_aside
  :set_test_aside or :restore_test => :set_test_aside
  :close or :reopen                => :close_leak
}

// This leaves out the viewer's role, since that can change without any change to the leak.
fn applies(decision: Decision, leak: Details) -> Bool {
  if leak.stage is :closed { return decision is :reopen }
  match decision {
    :approve => leak.stage is :ready
    :lift_hold => leak.awaits_lifting
    :withdraw => leak.permit is not none
    :set_aside => leak.readings.any(it => it.is_current())
    :restore => leak.readings.any(it => not it.is_current())
    :set_test_aside => leak.tap_tests.any(it => it.is_current())
    :restore_test => leak.tap_tests.any(it => not it.is_current())
    :close => leak.permit is none
    :reopen => false
  }
}

// A save has changed the leak, and this version showed when it was sent. Forms get this done for
// them by saving.stet.
pub fn note_own_change(shown: Version) {
  if shown.leak_id == @leak_id { @changes.add_save(shown.revision) }
}

// Sends a decision that was pressed while the screen had `shown`.
pub fn decide(decision: Decision, shown: Version, send: fn(Seen<Version>) fails CallError) {
  seen = Version { ..shown, revision: @changes.last_seen(decision, shown.revision) }

  // allow(unchecked-edit): this names what they've been told of, and not just what shows.
  await send(Seen.of(seen)) catch error {
    if error.code == "changed_elsewhere" {
      await next_draw()  // The refusal may have brought more changes.
      if shown.leak_id == @leak_id { @changes.tell(decision) }
    }

    fail error
  }

  note_own_change(shown)
}
