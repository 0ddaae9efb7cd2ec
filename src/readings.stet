// Recording readings.
import server/backend { Tx }
import ../share/listening { Measurement }
import ./leak { Note }
import ./state { State, stamp }

pub data NewReading { measurement: Measurement, note: Note = "" }

// Returns the reading's number.
export mutation record(edit db: State, edit tx: Tx, leak_id: Text, reading: NewReading) -> Int {
  var changed = db.leak_to_change(tx, leak_id, :record_reading)
  number = changed.record(reading.measurement, reading.note, stamp(tx))
  db.put_leak(leak_id, changed)
  number
}
