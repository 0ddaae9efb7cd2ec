// What a supervisor does to a leak as a whole.
import calls { Edit, Seen }
import server/backend { Tx }
import ../share/pipe { Pipe, Settings }
import ./leak { Leak, Reason, Version }
import ./state { State, stamp }

pub data NewLeak { pipe: Pipe, settings: Settings }

// Returns the new leak's id.
export mutation open(edit db: State, edit tx: Tx, new: NewLeak) -> Text {
  db.add_leak(edit tx, Leak(new.pipe, new.settings, stamp(tx)))
}

export mutation change_settings(
  edit db: State,
  edit tx: Tx,
  id: Text,
  change: Edit<Settings>,
) -> Settings {
  var changed = db.leak_to_change(tx, id, :edit_leak)
  settings = change.over(changed.settings)
  changed.change_settings(settings, stamp(tx))
  db.put_leak(id, changed)
  settings
}

export mutation change_pipe(edit db: State, edit tx: Tx, id: Text, change: Edit<Pipe>) -> Pipe {
  var changed = db.leak_to_change(tx, id, :edit_leak)
  pipe = change.over(changed.pipe)
  changed.change_pipe(pipe, stamp(tx))
  db.put_leak(id, changed)
  pipe
}

export mutation close(edit db: State, edit tx: Tx, seen: Seen<Version>, reason: Reason) {
  var changed = db.leak_as_seen(tx, seen, :close_leak)
  changed.close(reason, stamp(tx))
  db.put_leak(seen.value.leak_id, changed)
}

export mutation reopen(edit db: State, edit tx: Tx, seen: Seen<Version>) {
  var changed = db.leak_as_seen(tx, seen, :close_leak)
  changed.reopen(stamp(tx))
  db.put_leak(seen.value.leak_id, changed)
}
