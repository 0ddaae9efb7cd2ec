// A leak as it's saved: one row that has everything that a decision to dig depends on.
import ../share/pipe { Pipe, Settings }

pub data Leak { pipe: Pipe, settings: Settings }
