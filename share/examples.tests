// The pipe, settings and measurements that tests have in common.
import ./listening { Delay, Listener, Measurement }
import ./pipe { Meters, Pipe, Position, Section, Settings, Speed, most_sections }

pub const mill_lane = Pipe {
  street: "Mill Lane",
  description: "150 mm cast iron",
  zero_point: "Valve V-12",
  length: 120,
}

// At 1,000 m/s, each millisecond of delay moves the center by half a meter.
pub const usual = Settings { speed: 1_000, margin: 2, limit: 3 }

pub fn heard(a: Position, b: Position, later: Listener, delay: Delay) -> Measurement {
  Measurement { a, b, later, delay }
}

// ## Readings on Mill Lane

pub const from_40_to_44 = heard(10, 90, :b, 16)
pub const from_41_to_45 = heard(20, 60, :a, 6)
pub const from_78_to_82 = heard(60, 100, :a, 0)

// These share 41 to 44 m.
pub const agreeing: List<Measurement> = [from_40_to_44, from_41_to_45]

// With this as well, they share 41 to 43 m.
pub const narrower = heard(10, 90, :b, 18)

// These share 41.27 to 43.77 m.
pub const uneven: List<Measurement> = [heard(10, 90, :b, 16.46), heard(20, 60, :a, 6.54)]

// These share 41.01 to 44.01 m, which leaves no room to round the marks.
pub const at_the_limit: List<Measurement> = [heard(10, 90, :b, 15.98), heard(20, 60, :a, 6.02)]

// ## Tap tests on Mill Lane

pub const fitting = heard(30, 110, :a, 80)
pub const off_by_8 = heard(10, 90, :b, 64)

// ## Sections

pub fn plastic(from: Position, to: Position, speed: Speed = 400) -> Section {
  Section { id: from.units, from, to, material: "plastic", speed }
}

pub const repair = plastic(60, 66)
pub const repaired = Settings { ..usual, sections: [repair] }

// Lays short sections along the pipe, often touching, and lists them out of order.
pub fn laid_out(speed: Speed, pieces: [(u8, Speed)]) -> Settings {
  var sections = List<Section>(), at = 0
  for (shape, own_speed) in pieces[..min(pieces.size, most_sections)] {
    from = at + Int(shape) % 3
    at = from + 1 + Int(shape) % 23
    section = plastic(Meters.units(from), Meters.units(at), own_speed)
    sections.insert(Int(shape) % (sections.size + 1), section)
  }

  Settings { ..usual, speed, sections }
}

// As many sections as are allowed, at the highest speeds that have no factor in common.
pub fn most_awkward() -> Settings {
  primes: [Speed] = [5_981, 5_953, 5_939, 5_927, 5_923, 5_903, 5_897, 5_881, 5_879, 5_869]
  laid_out(5_987, List.filled_by(most_sections, i => (u8(10 + i), primes[i])))
}
