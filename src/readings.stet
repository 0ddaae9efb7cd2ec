// Recording readings, and setting them aside.
import calls { Seen }
import server/backend { Tx }
import ../share/listening { Measurement }
import ./leak { Note, Reason, Version }
import ./state { State, stamp }

pub data NewReading { measurement: Measurement, note: Note = "" }

// Returns the reading's number.
export mutation record(edit db: State, edit tx: Tx, leak_id: Text, reading: NewReading) -> Int {
  var changed = db.leak_to_change(tx, leak_id, :record_reading)
  number = changed.record(reading.measurement, reading.note, stamp(tx))
  db.put_leak(leak_id, changed)
  number
}

export mutation set_aside(
  edit db: State,
  edit tx: Tx,
  seen: Seen<Version>,
  number: Int,
  reason: Reason,
) {
  var changed = db.leak_as_seen(tx, seen, :set_aside)
  changed.set_aside(number, reason, stamp(tx))
  db.put_leak(seen.value.leak_id, changed)
}

export mutation restore(edit db: State, edit tx: Tx, seen: Seen<Version>, number: Int) {
  var changed = db.leak_as_seen(tx, seen, :set_aside)
  changed.restore(number, stamp(tx))
  db.put_leak(seen.value.leak_id, changed)
}
