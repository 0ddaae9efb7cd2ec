// Text in which a figure stays on one line with its unit. A no-break space wouldn't do, since a
// line can also break after the dash in "36.76–39.86 m".

pub view WithFigures(text: Str) {
  <span>
    for i, piece in pieces(text) key i {
      if piece.is_quantity { <span class="quantity">{piece.text}</span> } else { {piece.text} }
    }
  </span>
}

// A quantity is a figure and its unit, with any punctuation that touches them.
data Piece { text: Text, is_quantity: Bool }

fn pieces(text: Str) -> List<Piece> {
  words = text.split(' ').list()
  var all = List<Piece>(), plain = "", at = 0
  while at < words.size {
    if at > 0 { plain.add(" ") }
    if is_figure(words[at]) and words.get(at + 1) is some(unit) and is_unit(unit) {
      all.push(Piece { text: replace(edit plain, ""), is_quantity: false })
      all.push(Piece { text: "{words[at]} {unit}", is_quantity: true })
      at += 2
    } else {
      plain.add(words[at])
      at += 1
    }
  }

  all.push(Piece { text: plain, is_quantity: false })
  all
}

fn is_figure(word: Str) -> Bool { word.bytes.last()?.is_digit() == true }

fn is_unit(word: Str) -> Bool {
  (word.strip_suffix(".") else word.strip_suffix(",") else word) is "m" | "ms" | "m/s"
}
