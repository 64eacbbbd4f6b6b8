import ./helpers { written }

fn row_texts(rows: [Row]) -> List<Text> {
  rows.map(row => row.cells.map(cell => cell.text).join(""))
}

test "rows break at spaces, and inside a word only if they must" {
  expect row_texts(wrap(written("pump A is running", 1), 8)) == ["pump A ", "is ", "running"]
  expect row_texts(wrap(written("a compressor", 1), 5)) == ["a ", "compr", "essor"]
  expect row_texts(wrap(written("", 1), 5)) == [""]
}

test "a wide character takes two columns, and an accent none" {
  rows = wrap(written("圧力e\u{301}x", 1), 5)
  expect row_texts(rows) == ["圧力e\u{301}", "x"]
  expect place_of(rows, 2) == (4, 0) and place_of(rows, 4) == (0, 1)
  expect position_at(rows, 3, 0) == 1 and position_at(rows, 9, 1) == 5
}

test "wrapping loses nothing, and every row fits" (words: List<Text>, columns: u8) {
  plain = words.join(" ")
  rows = wrap(written(plain, 1), columns)
  expect row_texts(rows).join("") == plain
  expect rows.all(row => row.cells.size <= 1 or row.cells.sum(cell => cell.width) <= columns)
}
