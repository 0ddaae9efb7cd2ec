// What a supervisor does to a leak as a whole.
import calls { Edit, Seen }
import server/backend { Tx }
import ../share/pipe { Pipe, Settings }
import ./leak { Reason, Version }
import ./state { State, by_supervisor, stamp }

pub data NewLeak { pipe: Pipe, settings: Settings }

// Returns the new leak's id.
export mutation open(edit db: State, edit tx: Tx, new: NewLeak) -> Text {
  claim succeeds
    == (by_supervisor(tx) and every it in new.settings.sections { it.to <= new.pipe.length })
  claim if succeeds {
    db.saved(result) is some(now)
      and now.pipe == new.pipe
      and now.settings == new.settings
      and db.keeps_other_leaks(old db, result)
  }

  db.add_leak(edit tx, new.pipe, new.settings)
}

export mutation change_settings(
  edit db: State,
  edit tx: Tx,
  id: Text,
  change: Edit<Settings>,
) -> Settings {
  claim if succeeds { db.saved(id)?.settings == result }
  claim db.keeps_other_leaks(old db, id)

  var changed = db.leak_to_change(tx, id, :edit_leak)
  settings = change.over(changed.settings)
  changed.change_settings(settings, stamp(tx))
  db.put_leak(id, changed)
  settings
}

export mutation change_pipe(edit db: State, edit tx: Tx, id: Text, change: Edit<Pipe>) -> Pipe {
  claim if succeeds { db.saved(id)?.pipe == result }
  claim db.keeps_other_leaks(old db, id)

  var changed = db.leak_to_change(tx, id, :edit_leak)
  pipe = change.over(changed.pipe)
  changed.change_pipe(pipe, stamp(tx))
  db.put_leak(id, changed)
  pipe
}

export mutation close(edit db: State, edit tx: Tx, seen: Seen<Version>, reason: Reason) {
  claim succeeds
    == (by_supervisor(tx)
      and (old db).saved_as(seen) is some(was)
      and not was.is_closed
      and was.permit is none)

  claim if succeeds { db.only_adds(old db, seen.value.leak_id, :closed(reason)) }

  var changed = db.leak_as_seen(tx, seen, :close_leak)
  changed.close(reason, stamp(tx))
  db.put_leak(seen.value.leak_id, changed)
}

export mutation reopen(edit db: State, edit tx: Tx, seen: Seen<Version>) {
  claim succeeds == (by_supervisor(tx) and (old db).saved_as(seen)?.is_closed == true)
  claim if succeeds { db.only_adds(old db, seen.value.leak_id, :reopened) }

  var changed = db.leak_as_seen(tx, seen, :close_leak)
  changed.reopen(stamp(tx))
  db.put_leak(seen.value.leak_id, changed)
}
