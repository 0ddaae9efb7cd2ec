// What the server saves, and the rules that it follows. Rows are held in memory, and each change is
// synced to a log on disk before the reply is sent.
part access

import calls { Seen }
import json { Json }
import server/backend { User }
import server/members
import server/saved_state
import server/store
import ../share/pipe { Pipe, Settings }
import ./leak { Event, Leak, Stamp, Version }
import ./leak_rules
import ./people
import ./roles { Role }

// A form shows the message that follows each `where`.
pub type UserName = Text
  where not it.is_blank() and it.char_count() <= 100, "Enter a name of up to 100 characters."

// The board reads only the open leaks, however many years of closed ones there are.
data LeakIndexes { open: store.Index<Text> }

LeakIndexes is store.Indexes<Text, Leak> {
  fn add_keys(edit self, id: Text, saved: Leak) {
    if not saved.is_closed { @open.add(id) }
  }
}

pub type State {
  // By user id. Show these to others, and not email addresses.
  pub names: store.Table<Text, UserName> = store.Table(),

  // By id. This is private, so that exports have to go through access.stet.
  leaks: store.Table<Text, Leak, store.InMemory, LeakIndexes> = store.Table(),

  // Who last sent each invitation that hasn't been accepted, by the invited user's id. One from
  // before senders were saved has no row.
  pub invited_by: store.Table<Text, Text> = store.Table(),
}

pub State is store.Tables

pub const database = saved_state.Database<State>.new()

// Users sign in with an email address that they've shown is theirs. Their session is in a cookie.
pub const store_options: saved_state.Options = saved_state.Options {
  members: members.Options {
    token_transport: :cookie,
    names: :confirmed_emails,
    // So that a supervisor who leaves can be removed by another.
    top_role: Role.supervisor.rank(),
  },
}

pub State is saved_state.Stored {
  keeps_members = true
  keeps_jobs = true
  staff_role = Role.supervisor.rank()  // The lowest rank for an export that takes `Staff`.

  // This runs after every change, whichever mutation or job made it. If a rule is broken, nothing
  // is saved. state.tests breaks each one on purpose.
  fn rules(before: State, after: State, edit tx: saved_state.Tx) {
    State { names, leaks, invited_by } = after
    is_supervisor = tx.role >= Role.supervisor.rank()

    only_own_name = names.all_changes(before.names, (member_id, _, _) => member_id == tx.user_id)
    tx.guard_rule("only a supervisor can set someone else's name", only_own_name or is_supervisor)

    tx.guard_rule(
      "an invitation's sender is a supervisor, and isn't disabled",
      invited_by.all().values().all(sender => people.may_invite(tx, sender)),
    )

    caller = Stamp { by: tx.user_id, at: tx.now }

    kept_opening = tx.keeps_rule(
      "only a supervisor opens a leak",
      is_supervisor or leaks.all_changes(before.leaks, (_, was, _) => was is not none),
    )
    proved require kept_opening

    kept_beginning = tx.keeps_rule(
      "a leak's history begins with its opening",
      leaks.all_changes(before.leaks, (_, was, now) => {
        was is not none or now?.history.first()?.event is some(:opened)
      }),
    )
    proved require kept_beginning

    kept_setup = tx.keeps_rule(
      "only a supervisor changes a leak's pipe or settings",
      is_supervisor or each_change(before, after, leak_rules.keeps_setup),
    )
    proved require kept_setup

    kept_history = tx.keeps_rule(
      "every change to a leak is added to its history",
      each_change(before, after, (was, now) => leak_rules.is_logged(was, now, caller)),
    )
    proved require kept_history

    kept_readings = tx.keeps_rule(
      "nobody edits or deletes a reading or a tap test",
      each_change(before, after, leak_rules.keeps_readings_and_tests),
    )
    proved require kept_readings

    kept_authors = tx.keeps_rule(
      "nobody records a reading or a tap test, or approves a dig, in someone else's name",
      each_change(before, after, (was, now) => leak_rules.signs_as_caller(was, now, caller)),
    )
    proved require kept_authors

    kept_setting_aside = tx.keeps_rule(
      "only a supervisor sets a reading or a tap test aside or brings it back",
      is_supervisor or each_change(before, after, leak_rules.sets_nothing_aside),
    )
    proved require kept_setting_aside

    kept_evidence = tx.keeps_rule(
      "a dig needs two placements, and a shared stretch that's within the limit",
      each_change(before, after, leak_rules.permit_is_earned),
    )
    proved require kept_evidence

    kept_tests = tx.keeps_rule(
      "no dig is approved or cleared while a current tap test doesn't fit",
      each_change(before, after, leak_rules.heeds_tap_tests),
    )
    proved require kept_tests

    kept_approvers = tx.keeps_rule(
      "only a supervisor approves a dig or withdraws one",
      is_supervisor or each_change(before, after, leak_rules.leaves_permit_or_digs),
    )
    proved require kept_approvers

    kept_holes = tx.keeps_rule(
      "only an approved dig is recorded, and only once",
      each_change(before, after, leak_rules.hole_uses_approval),
    )
    proved require kept_holes

    kept_closing = tx.keeps_rule(
      "only a supervisor reopens a leak, or closes one that hasn't been found",
      is_supervisor or each_change(before, after, leak_rules.closes_only_if_found),
    )
    proved require kept_closing

    kept_closed = tx.keeps_rule(
      "a closed leak takes no changes until it's reopened",
      each_change(before, after, leak_rules.only_reopens_if_closed),
    )
    proved require kept_closed

    kept_digs_open = tx.keeps_rule(
      "a leak with an approved dig is only closed by finding it",
      each_change(before, after, leak_rules.closes_over_no_permit),
    )
    proved require kept_digs_open

    kept_pipe = tx.keeps_rule(
      "a pipe isn't edited while a dig is approved",
      each_change(before, after, leak_rules.keeps_pipe_under_permit),
    )
    proved require kept_pipe

    kept_listeners = tx.keeps_rule(
      "no listener is left off the pipe",
      each_change(before, after, leak_rules.keeps_listeners_on_pipe),
    )
    proved require kept_listeners

    kept_clearers = tx.keeps_rule(
      "only a supervisor clears a crew to dig",
      is_supervisor
        or each_change(before, after, (was, now) => not leak_rules.clears_dig(was, now)),
    )
    proved require kept_clearers

    kept_holds = tx.keeps_rule(
      "only approving it or lifting its hold clears a dig",
      each_change(before, after, leak_rules.clears_only_by_decision),
    )
    proved require kept_holds

    // A broken rule is named by the first that fails, so this one, which is the widest, comes last.
    kept_entries = tx.keeps_rule(
      "the new entry in a leak's history says just what changed",
      each_change(before, after, leak_rules.entry_matches_change),
    )
    proved require kept_entries
  }

  // A new release also tests these on the rows that are already there, before it starts.
  fn invariants(before: State, after: State, edit checks: saved_state.Checks) {
    // A proof starts from any row at all, so these excuse one that was already wrong. At a start,
    // every row counts as new.
    kept_ending = checks.keeps_rule(
      "a leak is closed just when the last entry in its history closed it",
      after.leaks.all_changes(before.leaks, (_, was, now) => {
        now.map(leak_rules.ends_as_it_stands) != false
          or was.map(leak_rules.ends_as_it_stands) == false
      }),
    )
    proved require kept_ending

    kept_sections = checks.keeps_rule(
      "no section is left off the pipe",
      after.leaks.all_changes(before.leaks, (_, was, now) => {
        now.map(leak_rules.has_sections_on_pipe) != false
          or was.map(leak_rules.has_sections_on_pipe) == false
      }),
    )
    proved require kept_sections
  }
}

// Whether `rule` holds for each leak that has changed. A new one is compared with a leak that has
// nothing recorded, and deleting one breaks every rule.
fn each_change(before: State, after: State, rule: fn(Leak, Leak) -> Bool) -> Bool {
  after.leaks.all_changes(before.leaks, (_, was, saved) => {
    now = saved else return false
    rule(was else Leak { pipe: now.pipe, settings: now.settings }, now)
  })
}
