// The steps from the sums in listening.stet to the times in travel_times.stet.
part of listening

spec fn is_rounded_down(quotient: Int, top: Int, bottom: Int) -> Bool {
  quotient * bottom <= top < (quotient + 1) * bottom
}

// ## Each pace is exact

spec fn is_a_speed(speed: Speed, sections: [Section], unmarked: Speed) -> Bool {
  speed == unmarked or any it in sections { it.speed == speed }
}

spec fn product_without(speed: Speed, sections: [Section]) -> Int {
  claim result > 0
  claim if any it in sections { it.speed == speed } {
    result * speed == product_of_speeds(sections)
  }

  last = sections.last() else return 1
  rest = sections[..sections.size - 1]
  if last.speed == speed {
    product_of_speeds(rest)
  } else {
    product_without(speed, rest) * last.speed
  }
}

proof fn divides_exactly(whole: Int, speed: Int, times: Int) {
  require speed > 0 and whole == speed * times
  claim whole / speed == times
}

proof fn pace_is_exact(speed: Speed, settings: Settings) {
  require is_a_speed(speed, settings.sections, settings.speed)
  claim pace(speed, settings) > 0 and speed * pace(speed, settings) == ticks_per_unit(settings)

  if speed == settings.speed {
    divides_exactly(ticks_per_unit(settings), speed, product_of_speeds(settings.sections))
  } else {
    divides_exactly(
      ticks_per_unit(settings),
      speed,
      settings.speed * product_without(speed, settings.sections),
    )
  }
}

spec fn are_apart(sections: [Section]) -> Bool {
  every i, one in sections {
    every j, other in sections { i == j or one.to <= other.from or other.to <= one.from }
  }
}

proof fn finds_speed(at: Int, sections: [Section], unmarked: Speed) {
  spec speed = speed_at(at, sections, unmarked)
  claim (any it in sections { it.from.units <= at < it.to.units and it.speed == speed })
    or (speed == unmarked and every it in sections { not (it.from.units <= at < it.to.units) })

  if sections.size > 0 { finds_speed(at, sections[..sections.size - 1], unmarked) }
}

proof fn knows_speed(position: Position, settings: Settings) {
  claim pace_at(position.units, settings) > 0
  claim settings.speed_after(position) * pace_at(position.units, settings)
    == ticks_per_unit(settings)

  finds_speed(position.units, settings.sections, settings.speed)
  pace_is_exact(settings.speed_after(position), settings)
}

// ## Adding up by sections gives what adding up by centimeters does

// The time from the zero point, if there were only these sections.
spec fn by_parts(to: Int, sections: [Section], settings: Settings) -> Int {
  unmarked = pace(settings.speed, settings)
  last = sections.last() else return to * unmarked
  inside = min(max(to, last.from.units), last.to.units) - last.from.units
  by_parts(to, sections[..sections.size - 1], settings)
    + inside * (pace(last.speed, settings) - unmarked)
}

proof fn steps_by_parts(at: Int, sections: [Section], settings: Settings) {
  require are_apart(sections)
  claim by_parts(0, sections, settings) == 0
  claim by_parts(at + 1, sections, settings)
    == by_parts(at, sections, settings) + pace(speed_at(at, sections, settings.speed), settings)

  if sections.last() is some(last) {
    rest = sections[..sections.size - 1]
    steps_by_parts(at, rest, settings)
    finds_speed(at, rest, settings.speed)
  }
}

proof fn travels_by_parts(to: Int, settings: Settings) {
  require to >= 0
  claim travel(to, settings) == by_parts(to, settings.sections, settings)

  steps_by_parts(to - 1, settings.sections, settings)
  if to > 0 { travels_by_parts(to - 1, settings) }
}

proof fn adds_time(
  was: MixedNumber,
  now: MixedNumber,
  scale: Int,
  ticks: Int,
  length: Int,
  speed: Speed,
  settings: Settings,
) {
  require is_a_speed(speed, settings.sections, settings.speed)
  require was.is_fraction(scale * ticks, ticks_per_unit(settings))
  require now.is_sum_of(was, length * scale, speed)
  claim now.is_fraction(scale * (ticks + length * pace(speed, settings)), ticks_per_unit(settings))

  pace_is_exact(speed, settings)
  mixed_number.adds_up(
    was,
    now,
    scale * ticks,
    ticks_per_unit(settings),
    length * scale,
    speed,
    pace(speed, settings),
  )
}

// ## The lag grows along the pipe, and evenly between changes of speed

spec fn Measurement.pace_near(self, at: Int, settings: Settings) -> Int {
  pace_at(min(@heard_at(at), @high() - 1), settings)
}

proof fn lag_steps(heard: Measurement, settings: Settings, at: Int) {
  claim heard.pace_near(at, settings) > 0
  claim heard.lag_from(at + 1, settings)
    == heard.lag_from(at, settings) + 2_000 * heard.pace_near(at, settings)
}

proof fn lag_grows(heard: Measurement, settings: Settings, from: Int, to: Int) {
  claim if from <= to {
    heard.lag_from(from, settings) <= heard.lag_from(to, settings)
  }

  decreases to - from

  if from < to { lag_grows(heard, settings, from, to - 1) }
}

proof fn is_near_center(heard: Measurement, settings: Settings, center: Int, at: Int) {
  require heard.is_centered_at(center, settings) and heard.is_within_margin_of(at, settings)
  claim apart(at, center) <= settings.margin.units

  lag_steps(heard, settings, center - 1)
  lag_steps(heard, settings, center)
  lag_grows(heard, settings, at + settings.margin.units, center - 1)
  lag_grows(heard, settings, center + 1, at - settings.margin.units)
}

spec fn is_before_center(heard: Measurement, settings: Settings, at: Int) -> Bool {
  at < heard.high() and heard.lag_from(at, settings) <= heard.lag(settings)
}

// None of these sections begins or ends between `start` and the center.
spec fn is_last_edge(
  heard: Measurement,
  settings: Settings,
  sections: [Section],
  start: Int,
) -> Bool {
  (start == heard.low() or (start > heard.low() and is_before_center(heard, settings, start)))
    and every it in sections {
      not (start < it.from.units and is_before_center(heard, settings, it.from.units))
        and not (start < it.to.units and is_before_center(heard, settings, it.to.units))
    }
}

proof fn keeps_speed(at: Int, sections: [Section], unmarked: Speed) {
  require every it in sections { it.from.units != at and it.to.units != at }
  claim speed_at(at, sections, unmarked) == speed_at(at - 1, sections, unmarked)

  if sections.size > 0 { keeps_speed(at, sections[..sections.size - 1], unmarked) }
}

proof fn grows_evenly(heard: Measurement, settings: Settings, start: Int, steps: Int) {
  spec step = 2_000 * heard.pace_near(start, settings)

  require is_last_edge(heard, settings, settings.sections, start)
  require steps >= 0 and heard.lag_from(start, settings) + steps * step <= heard.lag(settings)

  claim heard.lag_from(start + steps, settings) == heard.lag_from(start, settings) + steps * step
  claim heard.pace_near(start + steps, settings) == heard.pace_near(start, settings)

  if steps > 0 {
    grows_evenly(heard, settings, start, steps - 1)
    lag_steps(heard, settings, start + steps - 1)
    if start + steps < heard.high() {
      keeps_speed(start + steps, settings.sections, settings.speed)
    }
  }
}

proof fn finds_center(heard: Measurement, settings: Settings, start: Int, left: Int, steps: Int) {
  spec lag_left = heard.lag(settings) - heard.lag_from(start, settings)
  spec own = pace_at(start, settings)

  require is_last_edge(heard, settings, settings.sections, start)
  require is_rounded_down(left, lag_left, own) and is_rounded_down(steps, left + 1_000, 2_000)

  claim if heard.a != heard.b { heard.is_centered_at(start + steps, settings) }

  if heard.a != heard.b {
    prove heard.pace_near(start, settings) == own
    lag_steps(heard, settings, start + steps - 1)
    lag_steps(heard, settings, start + steps)
    prove (2_000 * steps - 1_000) * own <= left * own
    prove (left + 1) * own <= (2_000 * steps + 1_000) * own

    // The lag grows evenly up to the last whole centimeter before the exact center.
    if lag_left >= 0 and steps * 2_000 * own <= lag_left {
      grows_evenly(heard, settings, start, steps)
    } else if lag_left >= 0 {
      grows_evenly(heard, settings, start, steps - 1)
    }
  }
}

// With no sections, lags compare as distances do.
proof fn compares_at_one_speed(heard: Measurement, settings: Settings, at: Int) {
  spec given = 1_000 * (2 * at - heard.low() - heard.high())
  spec path = settings.speed * heard.delay.units
  spec measured = if heard.first_to_hear().units == heard.low() { -path } else { path }

  require settings.sections.is_empty()

  claim (heard.lag_from(at, settings) <= heard.lag(settings)) == (given <= measured)
  claim (heard.lag_from(at, settings) >= heard.lag(settings)) == (given >= measured)

  pace_is_exact(settings.speed, settings)
  travels_by_parts(heard.low(), settings)
  travels_by_parts(heard.high(), settings)
  travels_by_parts(heard.heard_at(at), settings)
  prove heard.lag_from(at, settings) == given * pace(settings.speed, settings)
  prove heard.lag(settings) == measured * pace(settings.speed, settings)
}
