// What a supervisor does to a leak as a whole.
import server/backend { Tx }
import ../share/pipe { Pipe, Settings }
import ./leak { Leak }
import ./state { State, stamp }

pub data NewLeak { pipe: Pipe, settings: Settings }

// Returns the new leak's id.
export mutation open(edit db: State, edit tx: Tx, new: NewLeak) -> Text {
  db.add_leak(edit tx, Leak(new.pipe, new.settings, stamp(tx)))
}
