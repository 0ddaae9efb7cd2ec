// A save and the screen's next results come in either order, with other people's changes between.
type Step =
  | others_change
  | send_save
  | save_lands
  | save_is_answered
  | show(has_button: Bool)
  | press

type Save = idle | sent(shown: Int) | landed(shown: Int)

test "an approval is stopped just when someone else's change hasn't been told of or shown" (
  steps: List<Step>,
) {
  var history: List<Bool> = [false]
  var unseen = Unseen(history, []), save = Save.idle, shown = 1
  var has_had_button = false, untold = List<Int>()
  for step in steps {
    match (step, copy save) {
      (:others_change, _) => {
        history.push(false)
        untold.push(history.size)
      }
      (:send_save, :idle) => save = :sent(shown)
      (:save_lands, :sent(on)) => {
        history.push(true)
        save = :landed(on)
      }
      (:save_is_answered, :landed(on)) => {
        unseen.add_save(on)
        save = :idle
      }
      (:show(has_button), _) => {
        is_new = has_button and not has_had_button
        if is_new and not history[shown..].has(true) { untold.clear() }
        has_had_button = has_had_button or has_button
        shown = history.size
        unseen.show(history, if has_button { [:approve] } else { [] })
      }
      (:press, :idle) if has_had_button => {
        goes_through = unseen.last_seen(:approve, shown) == history.size
        expect goes_through == (untold.is_empty() and shown == history.size)
        if not goes_through {
          unseen.tell(:approve)
          untold.retain(it => it > shown)
        }
      }
      else => {}
    }
  }
}

test "a change that shows during a save doesn't pass for that save" {
  var unseen = Unseen([false], [])
  unseen.show([false, false], [])
  unseen.add_save(1)
  unseen.show([false, false, true], [:approve])
  expect unseen.last_seen(:approve, 3) == 1
}

test "a change after a restore from a backup stops a decision once" {
  var unseen = Unseen([false; 5], [:approve])
  for size in 4..=5 { unseen.show(List.filled(size, false), [:approve]) }
  expect unseen.last_seen(:approve, 5) < 5
  unseen.tell(:approve)
  expect unseen.last_seen(:approve, 5) == 5
}
