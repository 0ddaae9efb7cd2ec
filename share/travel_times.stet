// How sound travels along a pipe that has sections, for the claims. This adds up its time a
// centimeter at a time, in *ticks* that are so short that nothing has to be rounded.
part of listening

// The ticks in a hundredth of a millisecond. Each of the pipe's speeds divides it.
spec fn ticks_per_unit(settings: Settings) -> Int {
  opaque
  settings.speed * product_of_speeds(settings.sections)
}

spec fn product_of_speeds(sections: [Section]) -> Int {
  claim result > 0

  last = sections.last() else return 1
  product_of_speeds(sections[..sections.size - 1]) * last.speed
}

// The ticks that a hundredth of a millimeter takes at this speed.
spec fn pace(speed: Speed, settings: Settings) -> Int {
  opaque
  ticks_per_unit(settings) / speed
}

// The pace in the centimeter that begins `at` centimeters along the pipe.
spec fn pace_at(at: Int, settings: Settings) -> Int {
  pace(speed_at(at, settings.sections, settings.speed), settings)
}

spec fn speed_at(at: Int, sections: [Section], unmarked: Speed) -> Speed {
  last = sections.last() else return unmarked
  if last.from.units <= at < last.to.units { return last.speed }
  speed_at(at, sections[..sections.size - 1], unmarked)
}

// The time from the zero point, in thousands of ticks.
spec fn travel(to: Int, settings: Settings) -> Int {
  if to <= 0 { 0 } else { travel(to - 1, settings) + pace_at(to - 1, settings) }
}

spec fn Measurement.low(self) -> Int { min(@a.units, @b.units) }

spec fn Measurement.high(self) -> Int { max(@a.units, @b.units) }

// A leak beyond a listener sounds like one at that listener.
spec fn Measurement.heard_at(self, leak: Int) -> Int { min(max(leak, @low()), @high()) }

// The ticks by which the lower listener heard the sound later than the higher one.
spec fn Measurement.lag(self, settings: Settings) -> Int {
  later = if @later is :a { @a.units } else { @b.units }
  ticks_per_unit(settings) * if later < @high() { @delay.units } else { -@delay.units }
}

// The lag for a center at this place. Beyond a listener, it grows at the pace just inside that one.
spec fn Measurement.lag_from(self, at: Int, settings: Settings) -> Int {
  opaque
  inside = @heard_at(at)
  to_low = travel(inside, settings) - travel(@low(), settings)
  to_high = travel(@high(), settings) - travel(inside, settings)
  beyond = (at - inside) * pace_at(min(inside, @high() - 1), settings)
  1_000 * (to_low - to_high + 2 * beyond)
}

// The lag is at least that for half a centimeter before the center, and less than that for half a
// centimeter after it.
spec fn Measurement.is_centered_at(self, center: Int, settings: Settings) -> Bool {
  opaque
  @lag_from(center - 1, settings) + @lag_from(center, settings) <= 2 * @lag(settings)
    and 2 * @lag(settings) < @lag_from(center, settings) + @lag_from(center + 1, settings)
}

// The place that would give exactly this delay is within the margin of `at`.
spec fn Measurement.is_within_margin_of(self, at: Int, settings: Settings) -> Bool {
  opaque
  margin = settings.margin.units
  @lag_from(at - margin, settings) <= @lag(settings) <= @lag_from(at + margin, settings)
}

// How a center was worked out before there were sections.
spec fn center_at_one_speed(heard: Measurement, speed: Speed) -> Int {
  path = speed * heard.delay.units
  later = if heard.later is :a { heard.a.units } else { heard.b.units }
  shift = if later == heard.high() { -path } else { path }
  ((heard.a.units + heard.b.units) * 1_000 + shift + 1_000).floor_div(2_000)
}

// So the claims that rest on `is_good_for` say just what they did before there were sections.
pub proof fn is_good_at_one_speed(
  heard: Measurement,
  leak: Position,
  length: Length,
  settings: Settings,
) {
  require settings.sections.is_empty() and heard.is_on_pipe(length) and leak <= length
  claim heard.is_good_for(leak, length, settings)
    == (mismatch(heard, settings.speed, leak) <= 2_000 * settings.margin.units)

  compares_at_one_speed(heard, settings, heard.heard_at(leak.units) - settings.margin.units)
  compares_at_one_speed(heard, settings, heard.heard_at(leak.units) + settings.margin.units)
}
