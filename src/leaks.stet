// What a supervisor does to a leak as a whole.
import server/backend { Tx }
import ../share/pipe { Pipe, Settings }
import ./leak { Leak }
import ./state { State, stamp }

// Returns the new leak's id.
export mutation open(edit db: State, edit tx: Tx, pipe: Pipe, settings: Settings) -> Text {
  db.add_leak(edit tx, Leak(pipe, settings, stamp(tx)))
}
