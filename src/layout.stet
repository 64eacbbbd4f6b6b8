// Where a paragraph's characters go on the screen. Positions count a text's glyphs.
import unicode
import ./aged { AgedText }

// What a reader sees as one character, such as a letter with its accent.
pub data Cell { from: Size, to: Size, text: Text, width: Int }

// A row covers the positions from `from` up to the next row's.
pub data Row { from: Size, cells: List<Cell> }

pub fn cells(text: AgedText) -> List<Cell> {
  plain = text.plain()
  var found = List<Cell>(), from = 0
  for grapheme in unicode.graphemes(plain) {
    to = from + grapheme.char_count()
    found.push(Cell { from, to, text: grapheme, width: unicode.display_width(grapheme) })
    from = to
  }

  found
}

// Breaks after a space, or inside a word that's wider than a row. There's always at least one row.
pub fn wrap(text: AgedText, columns: Int) -> List<Row> {
  var rows = List<Row>(), row = Row { from: 0, cells: [] }, used = 0
  for cell in cells(text) {
    while used + cell.width > columns and not row.cells.is_empty() {
      space = row.cells.find_last_where(each => each.text == " ")
      rest = row.cells.split_off(if space is some(at) { at + 1 } else { row.cells.size })
      used = rest.sum(each => each.width)
      rows.push(replace(edit row, Row { from: rest.first()?.from else cell.from, cells: rest }))
    }

    used += cell.width
    row.cells.push(cell)
  }

  rows.push(row)
  rows
}

// Returns the column and row of a cursor at that position.
pub fn place_of(rows: [Row], position: Size) -> (Int, Size) {
  row = rows.find_last_where(each => each.from <= position) else panic("the first row is from 0")
  (rows[row].cells.filter(cell => cell.to <= position).sum(cell => cell.width), row)
}

// Returns the position in that row that's nearest to the column.
pub fn position_at(rows: [Row], column: Int, row: Size) -> Size {
  require row < rows.size

  var used = 0
  for cell in rows[row].cells {
    used += cell.width
    if used > column { return cell.from }
  }

  // The position after a row's last cell belongs to the next row.
  last = rows[row].cells.last() else return rows[row].from
  if row + 1 < rows.size { last.from } else { last.to }
}
