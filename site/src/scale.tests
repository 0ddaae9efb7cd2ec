test "a position is placed in proportion, and stops at the window's edge" {
  window = Stretch { from: 40, to: 50 }
  expect percent(window, 42.5) == 25.0
  expect percent(window, 3) == 0.0 and percent(window, 90) == 100.0
}

test "ticks are round numbers" {
  expect ticks(Stretch { from: 0, to: 120 }) == [0, 20, 40, 60, 80, 100, 120]
  expect ticks(Stretch { from: 36.4, to: 48.9 }) == [38, 40, 42, 44, 46, 48]
}

test "any window has from two to eight ticks, all inside it" (window: Stretch) {
  if window.from == window.to { return }
  expect 2 <= ticks(window).size <= 8 and ticks(window).all(it => window.has(it))
}

test "a close-up stays on the pipe, and is left out if it wouldn't be much closer" {
  expect close_up(Stretch { from: 1, to: 4 }, 5, 120) == Stretch { from: 0, to: 9 }
  expect close_up(Stretch { from: 116, to: 119 }, 5, 120) == Stretch { from: 111, to: 120 }
  expect close_up(Stretch { from: 10, to: 70 }, 5, 120) is none
}
