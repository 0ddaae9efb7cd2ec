// A leak's *evidence* is its readings and its tap tests. Each is *current* unless it's been set
// aside. These are the two as the page is sent them, and src/leak.stet has them as they're saved.
import fields
import ./listening { Measurement }
import ./pipe { Meters, Stretch }
import ./tapping { TestedSpeed }

pub table Kind | noun: Str  | title: Str {
  reading      | "reading"  | "Reading"
  tap_test     | "tap test" | "Tap test"
}

// All that a table needs of either kind, to offer to set it aside or bring it back.
pub trait Evidence {
  own_number(self) -> Int uses nothing
  is_current(self) -> Bool uses nothing
}

pub data Byline { name: Text, at: Moment }

// `range` is none if today's settings make the reading impossible.
pub data ShownReading {
  key number: Int,
  measurement: Measurement,
  range: Stretch?,
  note: Text,
  recorded: Byline,
  set_aside: Text?,
  is_odd_one_out: Bool,
}

pub ShownReading is fields.Fields

pub ShownReading is Evidence {
  fn own_number(self) -> Int { @number }
  fn is_current(self) -> Bool { @set_aside is none }
}

// `off_by` and `gives` go by today's settings.
pub data ShownTest {
  key number: Int,
  measurement: Measurement,
  off_by: Meters,
  gives: TestedSpeed?,
  note: Text,
  recorded: Byline,
  set_aside: Text?,
}

pub ShownTest is fields.Fields

pub ShownTest is Evidence {
  fn own_number(self) -> Int { @number }
  fn is_current(self) -> Bool { @set_aside is none }
}
