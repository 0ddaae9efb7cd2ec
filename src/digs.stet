// Approving a dig, and recording what it found.
import calls { Seen }
import server/backend { Tx }
import ./leak { Hole, Note, Outcome, Reason, Version }
import ./state { State, by_supervisor, stamp }

export mutation approve(edit db: State, edit tx: Tx, seen: Seen<Version>) {
  // An approval only goes through on the very revision that the supervisor was looking at.
  claim if succeeds { (old db).saved_as(seen) is not none }

  // It does go through if that's open, has no permit, fits its tests, and has readings that allow a
  // dig.
  claim succeeds
    == (by_supervisor(tx)
      and (old db).saved_as(seen) is some(was)
      and not was.is_closed
      and was.permit is none
      and was.fits_its_tests()
      and was.survey().verdict() is :ready(_))

  // That leak is then cleared to dig, and no other changes.
  claim if succeeds { db.saved(seen.value.leak_id)?.stage() is some(:cleared) }
  claim db.keeps_other_leaks(old db, seen.value.leak_id)

  var changed = db.leak_as_seen(tx, seen, :approve_or_withdraw)
  changed.approve(stamp(tx))
  db.put_leak(seen.value.leak_id, changed)
}

export mutation lift_hold(edit db: State, edit tx: Tx, seen: Seen<Version>) {
  claim succeeds == (by_supervisor(tx) and (old db).saved_as(seen)?.awaits_lifting() == true)
  claim if succeeds { db.only_adds(old db, seen.value.leak_id, :hold_lifted) }

  // The crew is then cleared to dig the stretch that was approved, whatever the readings now share.
  claim if succeeds {
    db.saved(seen.value.leak_id) is some(now)
      and now.stage() is :cleared
      and now.permit?.stretch == (old db).saved_as(seen)?.permit?.stretch
  }

  var changed = db.leak_as_seen(tx, seen, :lift_hold)
  changed.lift_hold(stamp(tx))
  db.put_leak(seen.value.leak_id, changed)
}

export mutation withdraw(edit db: State, edit tx: Tx, seen: Seen<Version>, reason: Reason) {
  claim succeeds
    == (by_supervisor(tx)
      and (old db).saved_as(seen) is some(was)
      and not was.is_closed
      and was.permit is not none)

  claim if succeeds { db.only_adds(old db, seen.value.leak_id, :withdrawn(reason)) }

  var changed = db.leak_as_seen(tx, seen, :approve_or_withdraw)
  changed.withdraw(reason, stamp(tx))
  db.put_leak(seen.value.leak_id, changed)
}

pub data Finding { outcome: Outcome, note: Note = "" }

// This names the permit, and not the leak's version, since a new reading can't change what was in
// the ground.
export mutation report(
  edit db: State,
  edit tx: Tx,
  leak_id: Text,
  permit_revision: Int,
  finding: Finding,
) {
  // Anyone may report on an approval that still takes a finding, and on no other.
  claim succeeds
    == ((old db).saved(leak_id) is some(was)
      and was.stretch_to_report(permit_revision) is not none
      and (if finding.outcome is :found(position) { position <= was.pipe.length }))

  claim if succeeds {
    (old db).saved(leak_id) is some(was)
      and was.stretch_to_report(permit_revision) is some(stretch)
      and db.only_adds(old db, leak_id, :dug(Hole {
        stretch,
        outcome: finding.outcome,
        note: finding.note,
        after_withdrawal: was.permit is none,
      }))
  }

  var changed = db.leak_to_change(tx, leak_id, :report_dig)
  changed.report(permit_revision, finding.outcome, finding.note, stamp(tx))
  db.put_leak(leak_id, changed)
}
