// These tests break each rule in `State.rules` on purpose. The mutations never do, so nothing else
// would notice if a rule were weakened or removed.
import ../share/examples { from_40_to_44, from_41_to_45, heard, mill_lane, plastic, usual }
import ../share/pipe { Pipe, Position, Settings, Stretch }
import ./leak { Entry, Event, Hole, Outcome, Permit, Reading }

// Sue is a supervisor, and anyone else is in the crew.
fn tx_for(user_id: Str) -> saved_state.Tx {
  role: Role = if user_id == "sue" { :supervisor } else { :crew }
  saved_state.fake_tx(user_id, Moment.epoch(), role.rank())
}

fn by(user_id: Str) -> Stamp { Stamp { by: user_id, at: Moment.epoch() } }

fn reading_by(user_id: Str) -> Reading {
  Reading { measurement: from_40_to_44, note: "", recorded: by(user_id) }
}

// Its two readings share 41 to 44 m.
fn ready_leak() -> Leak {
  second = Reading { ..reading_by("bo"), measurement: from_41_to_45 }
  Leak { pipe: mill_lane, settings: usual, readings: [reading_by("ann"), second] }
}

// Returns the name of the rule that this edit breaks, or "" if it's allowed.
fn rule_broken(user_id: Str, start: Leak = ready_leak(), make_edit: fn(edit State)) -> Text {
  var before = State {}
  before.leaks.insert("1", start)
  var after = copy before, tx = tx_for(user_id)
  make_edit(edit after)
  saved_state.run_rules(before, after, edit tx)
  tx.broken_rule.map(broken => Text(broken.text())) else ""
}

// The same for an edit of one leak, whose history gains an entry that `says` what happened. That's
// the last thing that the rules test, so an edit that breaks another rule can leave it out.
fn leak_rule_broken(
  user_id: Str,
  start: Leak = ready_leak(),
  says: Event = :opened,
  make_edit: fn(edit Leak),
) -> Text {
  var edited = copy start
  edited.history.push(Entry { event: says, stamp: by(user_id) })
  make_edit(edit edited)
  rule_broken(user_id, start, current => current.leaks.put("1", edited))
}

test "only a supervisor can set someone else's name" {
  expect rule_broken(each("ann", "sue"), current => current.names.put("ann", "Ann")) == ""
  expect rule_broken("bo", current => current.names.put("ann", "Ann")).contains("else's name")
}

test "an invitation's sender is a supervisor" {
  expect rule_broken("sue", it => it.invited_by.put("al", "nobody")).contains("invitation's sender")
}

test "only a supervisor opens a leak" {
  expect rule_broken("sue", it => it.leaks.put("2", Leak(mill_lane, usual, by("sue")))) == ""
  expect rule_broken("ann", it => it.leaks.put("2", Leak(mill_lane, usual, by("ann"))))
    .contains("opens a leak")
}

test "a leak's history begins with its opening" {
  var opened = Leak { pipe: mill_lane, settings: usual }
  if each(true, false) {
    opened.history.push(Entry { event: :reopened, stamp: by("sue") })
  }

  expect rule_broken("sue", it => it.leaks.put("2", opened)).contains("begins with")
}

const length_of_90: Event = :pipe_changed(mill_lane, Pipe { ..mill_lane, length: 90 })
const limit_of_9: Event = :settings_changed(usual, Settings { ..usual, limit: 9 })

test "only a supervisor changes a leak's pipe or settings" {
  expect leak_rule_broken("sue", says: limit_of_9, it => { it.settings.limit = 9 }) == ""
  expect leak_rule_broken("ann", it => { it.settings.limit = 9 }).contains("pipe or settings")
  expect leak_rule_broken("ann", it => { it.pipe.length = 99 }).contains("pipe or settings")
}

test "every change to a leak is added to its history" {
  var logged = ready_leak()
  logged.history.push(Entry { event: :opened, stamp: by("bo") })
  expect leak_rule_broken("sue", logged, says: limit_of_9, it => { it.settings.limit = 9 }) == ""
  expect rule_broken("sue", logged, it => it.leaks.remove("1")).contains("added to its history")
  expect leak_rule_broken("sue", logged, it => { it.history[each(0, 1)].stamp.by = "ann" })
    .contains("added to its history")
  expect leak_rule_broken("sue", logged, it => {
    it.history.truncate(1)
    it.readings.push(reading_by("sue"))
  }).contains("added to its history")
}

test "nobody edits or deletes a reading" {
  expect leak_rule_broken("sue", it => it.readings.truncate(1)).contains("deletes a reading")
  expect leak_rule_broken(each("ann", "sue"), it => { it.readings[0].measurement.delay = 1 })
    .contains("edits")
}

test "nobody records a reading in someone else's name" {
  expect leak_rule_broken("ann", says: :recorded(3), it => it.readings.push(reading_by("ann")))
    == ""
  expect leak_rule_broken("sue", it => it.readings.push(reading_by("ann"))).contains("else's name")
}

test "only a supervisor sets a reading aside or brings it back" {
  var doubted = ready_leak()
  doubted.readings[0].set_aside = "Traffic"
  for user_id in ["sue", "ann"] {
    broken = [
      leak_rule_broken(user_id, says: :set_aside(1, "Traffic"), it => {
        it.readings[0].set_aside = "Traffic"
      }),
      leak_rule_broken(user_id, doubted, says: :restored(1), it => {
        it.readings[0].set_aside = none
      }),
    ]
    expect broken.all(rule => if user_id == "sue" { rule == "" } else { rule.contains("aside") })
  }
}

// The history wouldn't say that it had been set aside, so not even a supervisor may do this.
test "nobody records a reading that's already set aside" {
  (user_id, rule) = each(("ann", "aside"), ("sue", "just what changed"))
  hidden = Reading { ..reading_by(user_id), set_aside: "No" }
  expect leak_rule_broken(user_id, says: :recorded(3), it => it.readings.push(hidden))
    .contains(rule)
}

const from_41_to_44 = Stretch { from: 41, to: 44 }

fn permit_by(user_id: Str, stretch: Stretch = from_41_to_44) -> Permit {
  Permit { revision: 0, stretch, approved: by(user_id) }
}

fn approved_leak() -> Leak { Leak { ..ready_leak(), permit: permit_by("sue") } }

test "a dig needs two placements, and a shared stretch that's within the limit" {
  expect leak_rule_broken("sue", says: :approved(from_41_to_44), it => {
    it.permit = permit_by("sue")
  }) == ""

  elsewhere = permit_by("sue", Stretch { from: 42, to: 45 })
  expect leak_rule_broken("sue", it => { it.permit = elsewhere }).contains("a dig needs")

  var strict = ready_leak(), doubted = ready_leak()
  strict.settings.limit = 2.99
  doubted.readings[1].set_aside = "Traffic"
  for start in [strict, doubted] {
    expect leak_rule_broken("sue", start, it => { it.permit = permit_by("sue") })
      .contains("a dig needs")
  }
}

test "a dig isn't approved on another revision, or along with a change to the readings" {
  expect leak_rule_broken("sue", it => { it.permit = Permit { ..permit_by("sue"), revision: -1 } })
    .contains("a dig needs")
  expect leak_rule_broken("sue", it => {
    it.permit = permit_by("sue")
    it.readings[0].set_aside = "Traffic"
  }).contains("a dig needs")
}

test "nobody approves a dig in someone else's name" {
  expect leak_rule_broken("sue", it => { it.permit = permit_by("sam") }).contains("else's name")
}

test "a permit isn't replaced by another" {
  another = permit_by("sue", Stretch { from: 41, to: 43 })
  expect leak_rule_broken("sue", approved_leak(), it => { it.permit = another })
    .contains("a dig needs")
}

test "only a supervisor approves a dig or withdraws one" {
  expect leak_rule_broken("ann", it => { it.permit = permit_by("ann") }).contains("approves a dig")
  expect leak_rule_broken("ann", approved_leak(), it => { it.permit = none }).contains("withdraws")
}

test "only a supervisor clears a crew to dig, and not by changing the readings or the settings" {
  var doubted = approved_leak(), strict = approved_leak()
  doubted.readings[1].set_aside = "Traffic"
  strict.settings.limit = 2.99
  for (user_id, rule) in [("ann", "clears a crew"), ("sue", "clears a dig")] {
    again = Reading { ..reading_by(user_id), measurement: from_41_to_45 }
    expect leak_rule_broken(user_id, doubted, it => it.readings.push(again)).contains(rule)
  }

  expect leak_rule_broken("sue", doubted, it => { it.readings[1].set_aside = none })
    .contains("clears a dig")
  expect leak_rule_broken("sue", strict, it => { it.settings.limit = 3 }).contains("clears a dig")
}

fn held_leak() -> Leak {
  Leak { ..ready_leak(), permit: Permit { ..permit_by("sue"), keeps_hold: true } }
}

test "a hold is only lifted by a supervisor, in an entry that says so, once the readings allow it" {
  expect leak_rule_broken("ann", held_leak(), says: :hold_lifted, it => {
    it.permit = permit_by("sue")
  }).contains("clears a crew")

  expect leak_rule_broken("sue", held_leak(), it => { it.permit = permit_by("sue") })
    .contains("clears a dig")

  var doubted = held_leak()
  doubted.readings[1].set_aside = "Traffic"
  expect leak_rule_broken("sue", doubted, says: :hold_lifted, it => {
    it.permit = permit_by("sue")
  }).contains("just what changed")
}

// Turns the new entry in the history into a hole at 41 to 44 m.
fn dig(edit it: Leak, outcome: Outcome) {
  it.history[0].event = :dug(Hole { stretch: from_41_to_44, outcome, note: "" })
  it.permit = none
}

test "only an approved dig is recorded, and only once" {
  expect leak_rule_broken("ann", approved_leak(), it => dig(edit it, :dry)) == ""
  expect leak_rule_broken(each("ann", "sue"), it => dig(edit it, :dry)).contains("only once")
  expect leak_rule_broken("ann", approved_leak(), it => {
    dig(edit it, :dry)
    it.permit = permit_by("sue")
  }).contains("only once")
}

test "a withdrawn dig is recorded once, on its own stretch, as coming after the withdrawal" {
  late = Hole { stretch: from_41_to_44, outcome: :dry, note: "", after_withdrawal: true }
  var withdrawn = ready_leak()
  for event in [Event.approved(from_41_to_44), :withdrawn("Gas main")] {
    withdrawn.history.push(Entry { event, stamp: by("sue") })
  }

  expect leak_rule_broken("ann", withdrawn, says: :dug(late), _ => {}) == ""
  elsewhere = Hole { ..late, stretch: Stretch { from: 41, to: 43 } }
  expect leak_rule_broken("ann", withdrawn, says: :dug(elsewhere), _ => {}).contains("only once")
  expect leak_rule_broken("ann", withdrawn, says: dug(:dry), _ => {}).contains("just what changed")
  expect leak_rule_broken("ann", approved_leak(), says: :dug(late), it => { it.permit = none })
    .contains("just what changed")

  (event, rule) = each((Event.dug(late), "only once"), (length_of_90, "just what changed"))
  withdrawn.history.push(Entry { event, stamp: by("sue") })
  expect leak_rule_broken("ann", withdrawn, says: :dug(late), _ => {}).contains(rule)
}

test "only a supervisor reopens a leak, or closes one that hasn't been found" {
  for outcome in [Outcome.found(42), :dry] {
    broken = leak_rule_broken("ann", approved_leak(), it => {
      dig(edit it, outcome)
      it.is_closed = true
    })

    expect (broken == "") == (outcome is :found(_))
  }

  expect leak_rule_broken("sue", closed_leak(), says: :reopened, it => { it.is_closed = false })
    == ""
  expect leak_rule_broken("ann", closed_leak(), it => { it.is_closed = false }).contains("reopens")
}

fn closed_leak() -> Leak { Leak { ..ready_leak(), is_closed: true } }

test "a closed leak takes no changes until it's reopened, nor along with that" {
  for stays_closed in [true, false] {
    for change in 0..4 {
      broken = leak_rule_broken("sue", closed_leak(), it => {
        it.is_closed = stays_closed
        match change {
          0 => it.settings.limit = 9
          1 => it.readings.push(reading_by("sue"))
          2 => it.readings[0].set_aside = "Traffic"
          else => it.permit = permit_by("sue")
        }
      })

      expect broken.contains("takes no changes")
    }
  }

  // Even a bare entry would hide how the leak was closed.
  expect leak_rule_broken("sue", closed_leak(), _ => {}).contains("takes no changes")
}

test "a leak with an approved dig is only closed by finding it" {
  expect leak_rule_broken("sue", says: :closed("Quiet"), it => { it.is_closed = true }) == ""
  broken = [
    leak_rule_broken("sue", approved_leak(), it => { it.is_closed = true }),
    leak_rule_broken("sue", approved_leak(), it => {
      it.permit = none
      it.is_closed = true
    }),
    leak_rule_broken("sue", approved_leak(), it => {
      dig(edit it, :dry)
      it.is_closed = true
    }),
    leak_rule_broken("sue", it => {
      it.permit = permit_by("sue")
      it.is_closed = true
    }),
  ]
  expect broken.all(rule => rule.contains("only closed by finding it"))
}

test "a pipe isn't edited while a dig is approved" {
  moved = Pipe { ..mill_lane, zero_point: "Valve V-13" }
  expect leak_rule_broken("sue", says: :pipe_changed(mill_lane, moved), it => { it.pipe = moved })
    == ""
  expect leak_rule_broken("sue", approved_leak(), it => {
    it.pipe = moved
    if each(true, false) { it.permit = none }
  }).contains("isn't edited while")
}

test "no listener is left off the pipe" {
  // The farthest listener is the first reading's, at 90 m.
  var start = ready_leak()
  if each(true, false) { start.readings[0].set_aside = "Traffic" }
  if each(true, false) { start.readings[0].measurement = heard(90, 10, :a, 16) }
  expect leak_rule_broken("sue", start, says: length_of_90, it => { it.pipe.length = 90 }) == ""
  expect leak_rule_broken("sue", start, it => { it.pipe.length = 89.99 }).contains("off the pipe")

  beyond = Reading { ..reading_by("ann"), measurement: heard(10, 120.01, :a, 0) }
  expect leak_rule_broken("ann", it => it.readings.push(beyond)).contains("off the pipe")
}

test "no section is left off the pipe" {
  (end, rule) = each((Position(90), ""), (90.01, "no section is left off the pipe"))
  marked = Settings { ..usual, sections: [plastic(80, end)] }
  start = Leak { ..ready_leak(), settings: marked }
  expect leak_rule_broken("sue", start, says: length_of_90, it => { it.pipe.length = 90 }) == rule

  var short = ready_leak()
  short.pipe.length = 90
  marking: Event = :settings_changed(usual, marked)
  expect leak_rule_broken("sue", short, says: marking, it => { it.settings = marked }) == rule
}

// ## Tap tests

// This one fits.
fn test_by(user_id: Str) -> Reading {
  Reading { ..reading_by(user_id), measurement: heard(30, 110, :a, 80) }
}

fn tested_leak() -> Leak { Leak { ..ready_leak(), tap_tests: [test_by("ann")] } }

test "a tap test is signed and kept as a reading is" {
  expect leak_rule_broken("ann", says: :test_recorded(1), it => it.tap_tests.push(test_by("ann")))
    == ""
  expect leak_rule_broken("sue", it => it.tap_tests.push(test_by("ann"))).contains("else's name")
  expect leak_rule_broken("sue", tested_leak(), it => it.tap_tests.clear()).contains("deletes")
  expect leak_rule_broken("sue", tested_leak(), it => { it.tap_tests[0].measurement.delay = 1 })
    .contains("edits")
  expect leak_rule_broken("ann", tested_leak(), it => { it.tap_tests[0].set_aside = "Missed" })
    .contains("aside")
  expect leak_rule_broken("sue", tested_leak(), it => { it.pipe.length = 109.99 })
    .contains("off the pipe")
}

test "no dig is approved or cleared while a current tap test doesn't fit" {
  misfit = Reading { ..test_by("ann"), measurement: heard(10, 90, :b, 84.02) }
  tap_tests: List<Reading> = [test_by("ann"), misfit]
  expect leak_rule_broken("sue", Leak { ..ready_leak(), tap_tests }, it => {
    it.permit = permit_by("sue")
  }).contains("doesn't fit")

  held = Leak { ..approved_leak(), tap_tests }
  expect leak_rule_broken("sue", held, says: :hold_lifted, _ => {}).contains("just what changed")
  expect leak_rule_broken("sue", held, it => { it.tap_tests[1].set_aside = "Missed" })
    .contains("clears a dig")
}

// ## The history's entries

// A fair change to a leak, and the entry that tells of it.
data Change { was: Leak, now: Leak, says: Event }

fn change(was: Leak, says: Event, make_edit: fn(edit Leak)) -> Change {
  var now = copy was
  make_edit(edit now)
  Change { was, now, says }
}

fn dug(outcome: Outcome) -> Event { :dug(Hole { stretch: from_41_to_44, outcome, note: "" }) }

fn fair_changes() -> List<Change> {
  var doubted = ready_leak()
  for edit reading in doubted.readings { reading.set_aside = "Traffic" }
  doubted.tap_tests.push(Reading { ..test_by("ann"), set_aside: "Missed" })
  [
    change(ready_leak(), length_of_90, it => { it.pipe.length = 90 }),
    change(ready_leak(), limit_of_9, it => { it.settings.limit = 9 }),
    change(ready_leak(), :recorded(3), it => it.readings.push(reading_by("sue"))),
    change(ready_leak(), :set_aside(1, "Wind"), it => { it.readings[0].set_aside = "Wind" }),
    change(ready_leak(), :set_aside(2, "Wind"), it => { it.readings[1].set_aside = "Wind" }),
    change(doubted, :restored(1), it => { it.readings[0].set_aside = none }),
    change(doubted, :restored(2), it => { it.readings[1].set_aside = none }),
    change(tested_leak(), :test_recorded(2), it => it.tap_tests.push(test_by("sue"))),
    change(tested_leak(), :test_set_aside(1, "Wind"), it => { it.tap_tests[0].set_aside = "Wind" }),
    change(doubted, :test_restored(1), it => { it.tap_tests[0].set_aside = none }),
    change(ready_leak(), :approved(from_41_to_44), it => { it.permit = permit_by("sue") }),
    change(held_leak(), :hold_lifted, it => { it.permit = permit_by("sue") }),
    change(approved_leak(), :withdrawn("Market day"), it => { it.permit = none }),
    change(approved_leak(), dug(:found(120)), it => {
      it.permit = none
      it.is_closed = true
    }),
    change(ready_leak(), :closed("Quiet"), it => { it.is_closed = true }),
    change(closed_leak(), :reopened, it => { it.is_closed = false }),
  ]
}

fn Change.rule_broken(self, says: Event) -> Text {
  leak_rule_broken("sue", @was, says: says, it => { it = Leak { ..@now, history: it.history } })
}

test "a change goes through with its own entry, and with no other change's" {
  for made in fair_changes() {
    expect made.rule_broken(:opened) != ""
    for other in fair_changes() {
      expect (made.rule_broken(other.says) == "") == (other.says == made.says)
    }
  }
}

test "an entry can't get a detail of its change wrong" {
  (longer, looser) = (Pipe { ..mill_lane, length: 130 }, Settings { ..usual, limit: 8 })
  wrong: [Event] = [
    :pipe_changed(mill_lane, longer),
    :pipe_changed(longer, Pipe { ..mill_lane, length: 90 }),
    :settings_changed(usual, looser),
    :settings_changed(looser, Settings { ..usual, limit: 9 }),
    :recorded(2),
    :recorded(4),
    :set_aside(1, "Another reason"),
    :set_aside(0, "Wind"),
    :restored(3),
    :test_recorded(3),
    :test_set_aside(1, "Another reason"),
    :test_restored(2),
    :approved(Stretch { from: 41, to: 43 }),
    dug(:found(120.01)),
  ]
  for made in fair_changes() {
    for says in wrong { expect made.rule_broken(says) != "" }
  }
}

test "an entry can't tell of a change that wasn't made, or leave out part of one" {
  for made in fair_changes() {
    expect leak_rule_broken("sue", made.was, says: made.says, _ => {}) != ""
    var more = copy made
    more.now.settings.margin = 1
    expect more.rule_broken(made.says) != ""
  }

  unchanged: Event = each(:pipe_changed(mill_lane, mill_lane), :settings_changed(usual, usual))
  expect leak_rule_broken("sue", says: unchanged, _ => {}).contains("just what changed")
  expect leak_rule_broken("sue", Leak(mill_lane, usual, by("sue")), says: :opened, _ => {})
    .contains("just what changed")
}

// `State.rules` stops any change that would break this invariant, so this tries it directly.
test "a leak is closed just when the last entry in its history closed it" {
  expect not leak_rules.ends_as_it_stands(Leak { pipe: mill_lane, settings: usual })
  endings: [(Event, Bool)] = [
    (:closed("Quiet"), true),
    (dug(:found(42)), true),
    (dug(:dry), false),
    (:reopened, false),
  ]
  for (event, closes) in endings {
    var ended = Leak(mill_lane, usual, by("sue"))
    ended.history.push(Entry { event, stamp: by("sue") })
    ended.is_closed = each(true, false)
    expect leak_rules.ends_as_it_stands(ended) == (ended.is_closed == closes)
  }
}
