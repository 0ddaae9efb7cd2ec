fn quantities(text: Str) -> List<Text> {
  pieces(text).filter(it => it.is_quantity).map(it => it.text)
}

test "each figure is kept with its unit, and other words are free to wrap" {
  expect quantities("They share 36.76–39.86 m, which is 3.10 m long.")
    == ["36.76–39.86 m,", "3.10 m"]
  expect quantities("89.00 ms at 1,000 m/s.") == ["89.00 ms", "1,000 m/s."]
  expect quantities(each("", "m", "2 mains", "the m", "Tap test 1")).is_empty()
}

test "no text is lost or added" (picks: List<u8>) {
  words = ["", "1", "2.50", "m", "m.", "ms", "long"]
  text = picks.map(pick => words[pick % 7]).join(" ")
  expect pieces(text).map(it => it.text).join("") == text
}
