// Recording tap tests, and setting them aside.
import calls { Seen }
import server/backend { Tx }
import ./leak { Reason, Stamp, TapTest, Version }
import ./readings { NewReading }
import ./state { State, by_supervisor, stamp }

// A test has a reading's fields. Returns its number.
export mutation record(edit db: State, edit tx: Tx, leak_id: Text, tap: NewReading) -> Int {
  // Anyone's test is accepted, however far off it is.
  claim succeeds
    == ((old db).saved(leak_id) is some(was)
      and not was.is_closed
      and tap.measurement.a <= was.pipe.length
      and tap.measurement.b <= was.pipe.length
      and tap.measurement.a != tap.measurement.b
      and tap.measurement.delay != 0)

  // It's saved as it was sent, as a current test, under the number that's returned.
  claim if succeeds {
    db.only_adds(old db, leak_id, :test_recorded(result))
      and db.saved(leak_id) is some(now)
      and now.tap_tests.get(result - 1) == TapTest {
        measurement: tap.measurement,
        note: tap.note,
        recorded: Stamp { by: tx.user_id, at: tx.now },
        set_aside: none,
      }
  }

  var changed = db.leak_to_change(tx, leak_id, :record_test)
  number = changed.record(:tap_test, tap.measurement, tap.note, stamp(tx))
  db.put_leak(leak_id, changed)
  number
}

export mutation set_aside(
  edit db: State,
  edit tx: Tx,
  seen: Seen<Version>,
  number: Int,
  reason: Reason,
) {
  claim succeeds
    == (by_supervisor(tx)
      and (old db).saved_as(seen) is some(was)
      and not was.is_closed
      and was.tap_tests.get(number - 1) is some(tap)
      and tap.set_aside is none)

  claim if succeeds {
    db.only_adds(old db, seen.value.leak_id, :test_set_aside(number, reason))
      and changes_only_test(old db, db, seen.value.leak_id, number, reason)
  }

  var changed = db.leak_as_seen(tx, seen, :set_test_aside)
  changed.set_aside(:tap_test, number, reason, stamp(tx))
  db.put_leak(seen.value.leak_id, changed)
}

export mutation restore(edit db: State, edit tx: Tx, seen: Seen<Version>, number: Int) {
  claim succeeds
    == (by_supervisor(tx)
      and (old db).saved_as(seen) is some(was)
      and not was.is_closed
      and was.tap_tests.get(number - 1) is some(tap)
      and tap.set_aside is not none)

  claim if succeeds {
    db.only_adds(old db, seen.value.leak_id, :test_restored(number))
      and changes_only_test(old db, db, seen.value.leak_id, number, none)
  }

  var changed = db.leak_as_seen(tx, seen, :set_test_aside)
  changed.restore(:tap_test, number, stamp(tx))
  db.put_leak(seen.value.leak_id, changed)
}

// The test with this number now has this `set_aside`, and the leak's other tests are as they were.
spec fn changes_only_test(
  before: State,
  after: State,
  id: Str,
  number: Int,
  set_aside: Reason?,
) -> Bool {
  before.saved(id) is some(was)
    and after.saved(id) is some(now)
    and now.tap_tests.size == was.tap_tests.size
    and (every i, tap in was.tap_tests {
      now.tap_tests[i] == if i + 1 == number { TapTest { ..tap, set_aside } } else { tap }
    })
}
