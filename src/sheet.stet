// Draws the draft, with its selection and its cursor.
import extra/tui { Frame, Run, Style }
import ./editor { Editor }
import ./layout
import ./look { Present }
import ./standing { Standing }

// `top` is the first row in view, and `columns` is the width that paragraphs were last wrapped to.
pub data Viewport { top: Int = 0, columns: Int = 70 }

// One column is for the selection's mark.
const text_column = 1 + look.margin_width

type Line =
  | blank
  | heading(List<Run>)
  | empty_section(spot: Size)
  | words(spot: Size, paragraph: Size, row: layout.Row)
  | unchanged(spot: Size, stood: Duration)

pub fn draw(
  edit frame: Frame,
  edit viewport: Viewport,
  editor: Editor,
  standing: Standing,
  now: Moment,
) {
  viewport.columns = max(frame.columns - text_column - 1, 1)  // The cursor needs the last column.
  lines = lay_out(editor, standing, viewport.columns, now)
  first = lines.find_where(line => line.spot() == some(editor.selected)) else panic("it's laid out")
  count = lines.count(line => line.spot() == some(editor.selected))

  // If the selected paragraph doesn't fit, its start is shown, or else its cursor.
  viewport.top = min(viewport.top, max(lines.size - frame.rows, 0))
  viewport.reveal_line(first + count - 1, frame.rows)
  viewport.reveal_line(if lines[first - 1] is :heading(_) { first - 1 } else { first }, frame.rows)
  if editor.typing is some(typing) {
    rows = layout.wrap(editor.draft.paragraphs[typing.paragraph].text, viewport.columns)
    (column, row) = layout.place_of(rows, typing.cursor)
    viewport.reveal_line(first + row, frame.rows)
    frame.cursor = (text_column + column, first + row - viewport.top)
  }

  present = Present { shift: editor.draft.shift, now }
  for row in 0..frame.rows {
    line = lines.get(viewport.top + row) else break
    frame.put_row(0, row, line.runs(editor, present))
  }

  if viewport.top > 0 { frame.put(frame.columns - 1, 0, "↑", look.accent) }
  if viewport.top + frame.rows < lines.size {
    frame.put(frame.columns - 1, frame.rows - 1, "↓", look.accent)
  }
}

fn Viewport.reveal_line(edit self, line: Int, height: Int) {
  @top = min(max(@top, line - height + 1), line)
}

fn lay_out(editor: Editor, standing: Standing, columns: Int, now: Moment) -> List<Line> {
  spots = editor.spots()
  var lines = List<Line>()
  for position, spot in spots {
    if position == 0 or spots[position - 1].section != spot.section {
      if position > 0 { lines.push(:blank) }
      lines.push(:heading(look.heading(spot.section)))
    }

    if spot.paragraph is some(at) {
      paragraph = editor.draft.paragraphs[at]
      rows = layout.wrap(paragraph.text, columns)
      for row in take rows { lines.push(:words(position, at, row)) }
      if editor.draft.keeps(paragraph)
          and standing.unchanged_for(paragraph.text, now) is some(stood) {
        lines.push(:unchanged(position, stood))
      }
    } else {
      lines.push(:empty_section(position))
    }
  }

  lines
}

fn Line.spot(self) -> Size? {
  match self {
    :empty_section(spot) | :words(spot, _, _) | :unchanged(spot, _) => spot
    :blank | :heading(_) => none
  }
}

fn Line.runs(self, editor: Editor, present: Present) -> List<Run> {
  mark = Run { text: if @spot() == some(editor.selected) { "▌" } else { " " }, style: look.accent }
  match self {
    :blank => []
    :heading(runs) => [mark] + runs
    :empty_section(_) => [mark, look.margin_word(""), Run { text: "(nothing)", style: look.muted }]
    :words(_, at, row) => [mark] + row_runs(editor, at, row, present)
    :unchanged(_, stood) => [mark, look.unchanged_mark(stood)]
  }
}

fn row_runs(editor: Editor, at: Size, row: layout.Row, present: Present) -> List<Run> {
  paragraph = editor.draft.paragraphs[at]
  is_closed = editor.draft.closed.has(paragraph.id)
  margin = if row.from > 0 {
    look.margin_word("")
  } else if is_closed {
    look.margin_word("closed")
  } else {
    look.margin(paragraph, present)
  }

  (from, to) = match editor.typing {
    some(typing) if typing.paragraph == at => typing.selection()
    else => (0, 0)
  }

  [margin] + row.cells.map(cell => {
    aged = look.glyph_style(paragraph.text.glyphs[cell.from], paragraph.section, present)
    style = if is_closed { look.struck } else { Style { ..aged, reverse: from <= cell.from < to } }
    Run { text: cell.text, style }
  })
}
