// The lists of leaks.
import server/backend { User }
import ../share/pipe { Pipe }
import ./state { State }

pub data OpenLeak { key id: Text, pipe: Pipe }

// The oldest leak comes first.
pub data Board { leaks: List<OpenLeak>, may_open_leak: Bool }

export query open_leaks(user: User, db: State) -> Board {
  Board {
    leaks: db.open_leaks(user).map(((id, saved)) => OpenLeak { id, pipe: saved.pipe }),
    may_open_leak: state.allowed(user).has(:open_leak),
  }
}
