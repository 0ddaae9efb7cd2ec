// Approving a dig.
import calls { Seen }
import server/backend { Tx }
import ./leak { Version }
import ./state { State, stamp }

export mutation approve(edit db: State, edit tx: Tx, seen: Seen<Version>) {
  // An approval only goes through on the very revision that the supervisor was looking at.
  claim if succeeds {
    (old db).revision_of(seen.value.leak_id) == seen.value.revision
  }

  var changed = db.leak_as_seen(tx, seen, :approve)
  changed.approve(stamp(tx))
  db.put_leak(seen.value.leak_id, changed)
}
