// All that the page shows of one leak. The saved types have accounts' ids, and these have names.
import server/backend { User }
import ../share/evidence { Byline, ShownReading, ShownTest }
import ../share/marks { Marks }
import ../share/pipe { Pipe, Settings, Stretch }
import ../share/survey { Placements, SpeedCheck, Verdict }
import ../share/tapping
import ./account
import ./history
import ./leak { Dig, Event, Hole, Leak, Stage, Stamp, Version }
import ./state { Action, State }
import ./warnings { Warning }

pub data ShownPermit { revision: Int, stretch: Stretch, approved: Byline }

pub data HistoryLine { key number: Int, text: Text, byline: Byline, is_yours: Bool }

// `marks` is none unless the leak is cleared, and `closed_by` is none while it's open.
pub data Details {
  version: Version,
  pipe: Pipe,
  settings: Settings,
  readings: List<ShownReading>,
  tap_tests: List<ShownTest>,
  placements: Placements,
  verdict: Verdict,
  speed_check: SpeedCheck,
  stage: Stage,
  awaits_lifting: Bool,
  warnings: List<Warning>,
  permit: ShownPermit?,
  marks: Marks?,
  withdrawn_dig: Dig?,
  holes: List<Hole>,
  closed_by: Event?,
  history: List<HistoryLine>,
  allowed: List<Action>,
}

export query of_leak(user: User, db: State, id: Text) -> Details {
  claim succeeds == (db.saved(id) is not none)

  // The screen is sent the saved leak's stage, with its pipe, the stretch that was approved and any
  // marks.
  claim if succeeds {
    db.saved(id) is some(stored)
      and result.stage == stored.stage()
      and result.awaits_lifting == stored.awaits_lifting()
      and result.pipe == stored.pipe
      and result.permit?.stretch == stored.permit?.stretch
      and result.permit?.revision == stored.permit?.revision
      and result.marks == stored.marks(stored.stage())
  }

  // Its holes, any withdrawn dig that takes a finding, and how it was closed, are those in its
  // history.
  claim if succeeds {
    db.saved(id) is some(stored)
      and result.withdrawn_dig == stored.withdrawn_dig()
      and result.holes == stored.holes()
      and result.closed_by == if stored.is_closed { stored.history.last()?.event } else { none }
  }

  claim if succeeds {
    db.saved(id) is some(stored) and result.warnings == warnings.about(stored)
  }

  // The revision that a decision names comes with all of that revision's readings and tests, and
  // their verdict.
  claim if succeeds {
    db.saved(id) is some(stored)
      and result.version == Version { leak_id: id, revision: stored.history.size }
      and result.settings == stored.settings
      and result.verdict == stored.survey().verdict()
      and result.speed_check == stored.survey().speed_check()
      and result.placements == stored.survey().placements()
      and are_shown(result.readings, stored)
      and are_tests_shown(result.tap_tests, stored)
  }

  // The screen is told which changes were the caller's, since anyone else's stops their decision.
  claim if succeeds {
    db.saved(id) is some(stored) and are_told_apart(result.history, stored, user)
  }

  saved = db.leak(user, id)
  (survey, stage) = (saved.survey(), saved.stage())
  Details {
    version: Version { leak_id: id, revision: saved.revision() },
    pipe: saved.pipe,
    settings: saved.settings,
    readings: shown_readings(db, saved),
    tap_tests: shown_tests(db, saved),
    placements: survey.placements(),
    verdict: survey.verdict(),
    speed_check: survey.speed_check(),
    stage,
    awaits_lifting: saved.awaits_lifting(),
    warnings: warnings.about(saved),
    permit: saved.permit.map(permit => ShownPermit {
      revision: permit.revision,
      stretch: permit.stretch,
      approved: byline(db, permit.approved),
    }),
    marks: saved.marks(stage),
    withdrawn_dig: saved.withdrawn_dig(),
    holes: saved.holes(),
    closed_by: saved.closed_by(),
    history: history_lines(user, db, saved),
    allowed: state.allowed(user),
  }
}

fn shown_readings(db: State, saved: Leak) -> List<ShownReading> {
  claim are_shown(result, saved)

  odd_one_out = saved.survey().odd_one_out()
  var shown = List<ShownReading>()
  for index, reading in saved.readings {
    shown.push(ShownReading {
      number: index + 1,
      measurement: reading.measurement,
      range: reading.measurement.range(saved.pipe.length, saved.settings),
      note: reading.note,
      recorded: byline(db, reading.recorded),
      set_aside: reading.set_aside,
      is_odd_one_out: reading.is_current() and odd_one_out == reading.measurement,
    })
  }

  shown
}

spec fn are_shown(shown: [ShownReading], saved: Leak) -> Bool {
  shown.size == saved.readings.size
    and (every i, reading in saved.readings {
      shown[i].number == i + 1
        and shown[i].measurement == reading.measurement
        and shown[i].range == reading.measurement.range(saved.pipe.length, saved.settings)
        and (shown[i].set_aside is none) == (reading.set_aside is none)
    })
}

fn shown_tests(db: State, saved: Leak) -> List<ShownTest> {
  claim are_tests_shown(result, saved)

  var shown = List<ShownTest>()
  for index, tap in saved.tap_tests {
    shown.push(ShownTest {
      number: index + 1,
      measurement: tap.measurement,
      off_by: tapping.off_by(tap.measurement, saved.settings),
      gives: tapping.speed_given(tap.measurement, saved.settings),
      note: tap.note,
      recorded: byline(db, tap.recorded),
      set_aside: tap.set_aside,
    })
  }

  shown
}

spec fn are_tests_shown(shown: [ShownTest], saved: Leak) -> Bool {
  shown.size == saved.tap_tests.size
    and (every i, tap in saved.tap_tests {
      shown[i].number == i + 1
        and shown[i].measurement == tap.measurement
        and shown[i].off_by == tapping.off_by(tap.measurement, saved.settings)
        and (shown[i].set_aside is none) == (tap.set_aside is none)
    })
}

fn history_lines(user: User, db: State, saved: Leak) -> List<HistoryLine> {
  claim are_told_apart(result, saved, user)

  List.filled_by(saved.history.size, index => {
    entry = saved.history[index]
    HistoryLine {
      number: index + 1,
      text: history.describe(entry.event),
      byline: byline(db, entry.stamp),
      is_yours: entry.stamp.by == user.id,
    }
  })
}

spec fn are_told_apart(lines: [HistoryLine], saved: Leak, user: User) -> Bool {
  lines.size == saved.history.size
    and (every i, entry in saved.history { lines[i].is_yours == (entry.stamp.by == user.id) })
}

fn byline(db: State, stamp: Stamp) -> Byline {
  Byline { name: account.name_of(db, stamp.by), at: stamp.at }
}
