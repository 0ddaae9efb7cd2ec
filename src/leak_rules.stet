// What has to be true of any change to a leak, whichever mutation makes it. Each rule compares the
// leak as it `was` with how it is `now`. `State.rules` names them and enforces them.
import ./leak { Leak, Stamp }

// The history gains one entry, under the caller's name, and loses nothing.
pub fn is_logged(was: Leak, now: Leak, caller: Stamp) -> Bool {
  size = was.history.size
  now == was
    or (now.history.size == size + 1
      and now.history[..size] == was.history
      and now.history[size].stamp == caller)
}

pub fn keeps_readings(was: Leak, now: Leak) -> Bool {
  size = was.readings.size
  now.readings.size >= size and now.readings[..size] == was.readings
}

pub fn adds_only_own_readings(was: Leak, now: Leak, caller: Stamp) -> Bool {
  size = was.readings.size
  now.readings.size <= size or now.readings[size..].all(reading => reading.recorded == caller)
}
