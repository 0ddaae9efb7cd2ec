import ./pipe { Position }

fn marked(from: Position, to: Position, length: Length = 120, limit: Length = 3) -> Text {
  marks = around(Stretch { from, to }, length, limit)
  if marks.is_rounded { marks.label() } else { "{marks.label()}, not rounded" }
}

test "each end moves outward to a whole 10 cm, unless it's on one" {
  expect marked(41.27, 43.77) == "41.20–43.80 m (2.60 m)"
  expect marked(40.99, 43.01) == "40.90–43.10 m (2.20 m)"
  expect marked(41, 44) == "41.00–44.00 m (3.00 m)"
  expect marked(41.3, 41.31) == "41.30–41.40 m (0.10 m)"
}

test "no mark goes past an end of the pipe" {
  expect marked(0.09, 2) == "0.00–2.00 m (2.00 m)"
  expect marked(117.95, each(119.91, 119.95), length: 119.95) == "117.90–119.95 m (2.05 m)"
  expect marked(117.95, 119.9, length: 119.95) == "117.90–119.90 m (2.00 m)"
  expect marked(9_998.01, 9_999.99, length: 10_000) == "9998.00–10000.00 m (2.00 m)"
}

test "the marks are only rounded if that keeps them within the limit" {
  expect marked(41.01, 44.01) == "41.01–44.01 m (3.00 m), not rounded"
  expect marked(41.09, 44.01) == "41.09–44.01 m (2.92 m), not rounded"
  expect marked(41.01, 43.99) == "41.00–44.00 m (3.00 m)"
  expect marked(41.27, 43.77, limit: 2.59) == "41.27–43.77 m (2.50 m), not rounded"
  expect marked(117.05, 119.95, length: 119.95, limit: 2.95) == "117.00–119.95 m (2.95 m)"
}
