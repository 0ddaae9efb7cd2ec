// Approving a dig, and recording what it found.
import calls { Seen }
import server/backend { Tx }
import ./leak { Note, Outcome, Reason, Version }
import ./state { State, stamp }

export mutation approve(edit db: State, edit tx: Tx, seen: Seen<Version>) {
  // An approval only goes through on the very revision that the supervisor was looking at.
  claim if succeeds { (old db).saved_as(seen) is not none }

  var changed = db.leak_as_seen(tx, seen, :approve)
  changed.approve(stamp(tx))
  db.put_leak(seen.value.leak_id, changed)
}

export mutation withdraw(edit db: State, edit tx: Tx, seen: Seen<Version>, reason: Reason) {
  var changed = db.leak_as_seen(tx, seen, :approve)
  changed.withdraw(reason, stamp(tx))
  db.put_leak(seen.value.leak_id, changed)
}

pub data Finding { outcome: Outcome, note: Note = "" }

// This names the permit, and not the leak's version, since a new reading can't change what was in
// the ground.
export mutation report(
  edit db: State,
  edit tx: Tx,
  leak_id: Text,
  permit_revision: Int,
  finding: Finding,
) {
  var changed = db.leak_to_change(tx, leak_id, :report_dig)
  changed.report(permit_revision, finding.outcome, finding.note, stamp(tx))
  db.put_leak(leak_id, changed)
}
