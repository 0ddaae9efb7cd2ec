// Recording readings, and setting them aside.
import calls { Seen }
import server/backend { Tx }
import ../share/listening { Measurement }
import ./leak { Note, Reading, Reason, Stamp, Version }
import ./state { State, by_supervisor, stamp }

pub data NewReading { measurement: Measurement, note: Note = "" }

// Returns the reading's number.
export mutation record(edit db: State, edit tx: Tx, leak_id: Text, reading: NewReading) -> Int {
  // Anyone's reading is accepted just when the leak is open and the reading has a range.
  claim succeeds
    == ((old db).saved(leak_id) is some(was)
      and not was.is_closed
      and reading.measurement.range(was.pipe.length, was.settings) is not none)

  // It's saved as it was sent, as a current reading, under the number that's returned.
  claim if succeeds {
    (old db).saved(leak_id) is some(was)
      and db.saved(leak_id) is some(now)
      and result == was.readings.size + 1
      and now.readings.size == result
      and now.readings[..result - 1] == was.readings
      and now.readings[result - 1] == Reading {
        measurement: reading.measurement,
        note: reading.note,
        recorded: Stamp { by: tx.user_id, at: tx.now },
        set_aside: none,
      }
  }

  claim db.keeps_other_leaks(old db, leak_id)

  var changed = db.leak_to_change(tx, leak_id, :record_reading)
  number = changed.record(:reading, reading.measurement, reading.note, stamp(tx))
  db.put_leak(leak_id, changed)
  number
}

export mutation set_aside(
  edit db: State,
  edit tx: Tx,
  seen: Seen<Version>,
  number: Int,
  reason: Reason,
) {
  claim succeeds
    == (by_supervisor(tx)
      and (old db).saved_as(seen) is some(was)
      and not was.is_closed
      and was.readings.get(number - 1) is some(reading)
      and reading.set_aside is none)

  claim if succeeds {
    changes_only_reading(old db, db, seen.value.leak_id, number, reason)
  }

  var changed = db.leak_as_seen(tx, seen, :set_aside)
  changed.set_aside(:reading, number, reason, stamp(tx))
  db.put_leak(seen.value.leak_id, changed)
}

export mutation restore(edit db: State, edit tx: Tx, seen: Seen<Version>, number: Int) {
  claim succeeds
    == (by_supervisor(tx)
      and (old db).saved_as(seen) is some(was)
      and not was.is_closed
      and was.readings.get(number - 1) is some(reading)
      and reading.set_aside is not none)

  claim if succeeds {
    changes_only_reading(old db, db, seen.value.leak_id, number, none)
  }

  var changed = db.leak_as_seen(tx, seen, :set_aside)
  changed.restore(:reading, number, stamp(tx))
  db.put_leak(seen.value.leak_id, changed)
}

// The reading with this number now has this `set_aside`, and no other reading of any leak differs.
spec fn changes_only_reading(
  before: State,
  after: State,
  id: Str,
  number: Int,
  set_aside: Reason?,
) -> Bool {
  before.saved(id) is some(was)
    and after.saved(id) is some(now)
    and now.readings.size == was.readings.size
    and (every i, reading in was.readings {
      now.readings[i] == if i + 1 == number { Reading { ..reading, set_aside } } else { reading }
    })
    and after.keeps_other_leaks(before, id)
}
