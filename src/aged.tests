import ./helpers { hour, marked, written }

test "fixing one word leaves the rest as old as it was" {
  var text = written("Pump A is running", 1)
  text.replace(5, 6, written("B", 3))
  expect marked(text) == "<1>Pump <3>B<1> is running"
}

test "a copy keeps every age that's in it" {
  var text = written("ab", 1)
  text.replace(2, 2, written("cd ", 2))
  text.replace(5, 5, text.excerpt(1, 3))
  expect marked(text) == "<1>ab<2>cd <1>b<2>c"
}

test "text is overdue only once it's past the limit" {
  glyph = written("x", 1).glyphs[0]
  expect not glyph.is_overdue(4h, hour(4))
  expect glyph.is_overdue(4h, hour(4) + 1us)
  expect not written(" ", 1).glyphs[0].is_overdue(4h, hour(500))
}

test "text from the future is overdue, unless the clock has only been nudged" {
  glyph = written("x", 1).glyphs[0]
  expect glyph.stamp.age(hour(0) - 5m) == 0s
  expect glyph.is_overdue(4h, hour(0) - 6m)
  expect glyph.is_overdue(4h, hour(-100_000))
}

test "pasted text is overdue at once" {
  expect Glyph { char: 'x', stamp: Stamp.new(1, hour(0), :pasted) }.is_overdue(4h, hour(0))
}

test "text reads back with its stamps" (pieces: List<(Text, Bool)>) {
  var text = AgedText {}
  for (piece, is_new) in pieces {
    text.replace(0, 0, written(piece, if is_new { 2 } else { 1 }))
  }

  expect json.decode<AgedText>(json.encode(text)) == text
}

test "a wording ignores spaces at either end and repeated spaces, and nothing else" (
  pieces: List<Text>,
) {
  text = pieces.join(" ")
  expect written(text, 1).wording() == text.split(' ').filter(word => word != "").join(" ")
}
