// The lists of leaks.
import server/backend { User }
import ../share/pipe { Pipe }
import ./state { State }

pub data OpenLeak { key id: Text, pipe: Pipe }

// The oldest comes first.
export query open_leaks(user: User, db: State) -> List<OpenLeak> {
  db.open_leaks(user).map(((id, saved)) => OpenLeak { id, pipe: saved.pipe })
}
