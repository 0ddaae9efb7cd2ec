// Which of a leak's changes a supervisor has yet to be told of, on one open screen. Each change is
// known by the revision that it made.

// Being stopped tells them of a change for all the decisions on that topic, and for no others.
type Topic = dig | readings | tap_tests | closing

pub table Decision | topic: Topic {
  approve          | :dig
  lift_hold        | :dig
  withdraw         | :dig
  set_aside        | :readings
  restore          | :readings
  set_test_aside   | :tap_tests
  restore_test     | :tap_tests
  close            | :closing
  reopen           | :closing
}

// The changes that reached the screen together, from just after one revision up to another.
data Arrival { after: Int, through: Int }

pub type Unseen {
  // Opening the screen counts as looking.
  opened: Int,

  // For each change that it shows, oldest first, whether the supervisor made it, here or elsewhere.
  is_yours: List<Bool>,

  // For each of this screen's saves, the revision that showed when it was sent.
  saves: List<Int> = [],
  told: Map<Topic, Int> = Map(),

  // What first brought each button that the screen has had.
  brought_by: Map<Decision, Arrival> = Map(),
}

pub fn Unseen.new(is_yours: [Bool], buttons: [Decision]) -> Unseen {
  var unseen = Unseen { opened: is_yours.size, is_yours }
  unseen.show(is_yours, buttons)
  unseen
}

pub fn Unseen.show(edit self, is_yours: [Bool], buttons: [Decision]) {
  // A server that's been restored from a backup gives the same revisions to other changes.
  if is_yours.size < @is_yours.size { self = Unseen { opened: 0, is_yours: [] } }

  arrival = Arrival { after: @is_yours.size, through: is_yours.size }
  for button in buttons {
    if not @brought_by.has(button) { @brought_by[button] = arrival }
  }

  @is_yours = is_yours
}

pub fn Unseen.add_save(edit self, sent_on: Int) { @saves.push(sent_on) }

pub fn Unseen.tell(edit self, decision: Decision) { @told[decision.topic] = @is_yours.size }

// Returns the revision that a decision should name, if it's pressed while the screen shows
// `revision`. That's an earlier one if a change should stop it.
pub fn Unseen.last_seen(self, decision: Decision, revision: Int) -> Int {
  own = @own_changes()
  var seen = @told.get(decision.topic) else @opened
  if @brought_by.get(decision) is some(arrival)
      and not own.any(change => arrival.after < change <= arrival.through) {
    seen = max(seen, arrival.through)
  }

  while own.has(seen + 1) { seen += 1 }
  min(seen, revision)
}

// Each save made the next of the supervisor's changes that no other save accounts for.
fn Unseen.own_changes(self) -> Set<Int> {
  // However saves and changes cross, someone else's is never taken for this screen's.
  claim every change in result { @is_yours.get(change - 1) == true }

  var own = Set<Int>()
  for sent_on in @saves {
    for change in sent_on + 1..=@is_yours.size {
      if @is_yours[change - 1] and not own.has(change) {
        own.add(change)
        break
      }
    }
  }

  own
}
