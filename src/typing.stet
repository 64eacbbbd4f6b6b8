// Editing the words of one paragraph. Each key changes the draft at once, so that it gets saved.
import unicode
import ./aged { AgedText, Stamp }
import ./draft { Draft }
import ./layout

pub type Motion = left | right | word_left | word_right | up | down | row_start | row_end

data Snapshot { text: AgedText, cursor: Size }

// `paragraph` is a position in the draft. The selection lies between `anchor` and `cursor`.
// `closed_with` is the paragraph's reason, if it was closed when the typing began.
pub type Typing {
  pub readonly paragraph: Size,
  pub readonly cursor: Size,
  pub readonly closed_with: Text?,
  anchor: Size,
  is_in_word: Bool = false,
  earlier: List<Frozen<Snapshot>> = [],
}

// The cursor starts at the end.
pub fn Typing.new(draft: Draft, paragraph: Size) -> Typing {
  end = draft.paragraphs[paragraph].text.glyphs.size
  closed_with = draft.closed.get(draft.paragraphs[paragraph].id)
  Typing { paragraph, cursor: end, closed_with, anchor: end }
}

fn Typing.text(self, draft: Draft) -> read AgedText { draft.paragraphs[@paragraph].text }

pub fn Typing.selection(self) -> (Size, Size) { (min(@anchor, @cursor), max(@anchor, @cursor)) }

pub fn Typing.has_selection(self) -> Bool { @anchor != @cursor }

pub fn Typing.selected_text(self, draft: Draft) -> AgedText {
  (from, to) = @selection()
  @text(draft).excerpt(from, to)
}

pub fn Typing.select_all(edit self, draft: Draft) {
  (@anchor, @cursor, @is_in_word) = (0, @text(draft).glyphs.size, false)
}

// `columns` is the width that the paragraph is wrapped to.
pub fn Typing.move(edit self, draft: Draft, motion: Motion, columns: Int, is_selecting: Bool) {
  (from, to) = @selection()
  @cursor = match motion {
    :left if from < to and not is_selecting => from
    :right if from < to and not is_selecting => to
    else => destination(@text(draft), @cursor, motion, columns)
  }

  if not is_selecting { @anchor = @cursor }
  @is_in_word = false
}

fn destination(text: AgedText, cursor: Size, motion: Motion, columns: Int) -> Size {
  end = text.glyphs.size
  rows = layout.wrap(text, columns)
  (column, row) = layout.place_of(rows, cursor)
  stops = layout.cells(text).map(cell => cell.from)
  word_starts =
    stops.filter(at => text.glyphs[at].char != ' ' and (at == 0 or text.glyphs[at - 1].char == ' '))

  match motion {
    :left => stops.last_where(at => at < cursor) else 0
    :right => stops.first_where(at => at > cursor) else end
    :word_left => word_starts.last_where(at => at < cursor) else 0
    :word_right => word_starts.first_where(at => at > cursor) else end
    :up => if row == 0 { 0 } else { layout.position_at(rows, column, row - 1) }
    :down => if row + 1 == rows.size { end } else { layout.position_at(rows, column, row + 1) }
    :row_start => rows[row].from
    :row_end => layout.position_at(rows, columns, row)
  }
}

// A word that's typed without a pause to move or delete is undone as a whole.
pub fn Typing.type_char(edit self, edit draft: Draft, char: Char, now: Moment) {
  if aged.is_invisible(char) { return }
  is_space = unicode.trim("{char}").is_empty()
  if not @is_in_word { @remember(draft) }
  stamp = Stamp.new(draft.shift, now, :written)
  @replace_selection(edit draft, AgedText.stamped(if is_space { " " } else { "{char}" }, stamp))
  @is_in_word = not is_space
}

pub fn Typing.insert(edit self, edit draft: Draft, text: AgedText) {
  @remember(draft)
  @replace_selection(edit draft, text)
}

// Deletes the selection, or if there's none, as far as the motion goes.
pub fn Typing.delete(edit self, edit draft: Draft, motion: Motion, columns: Int) {
  if not @has_selection() {
    @anchor = destination(@text(draft), @cursor, motion, columns)
  }

  if @has_selection() { @insert(edit draft, AgedText {}) }
}

fn Typing.replace_selection(edit self, edit draft: Draft, text: AgedText) {
  (from, to) = @selection()
  draft.replace(@paragraph, from, to, text)
  @cursor = from + text.glyphs.size
  @anchor = @cursor
}

fn Typing.remember(edit self, draft: Draft) {
  @earlier.push(Frozen.of(Snapshot { text: @text(draft), cursor: @cursor }))
  @is_in_word = false
}

pub fn Typing.undo(edit self, edit draft: Draft) {
  snapshot = @earlier.pop() else return
  draft.replace(@paragraph, 0, @text(draft).glyphs.size, snapshot.text)
  (@cursor, @anchor, @is_in_word) = (snapshot.cursor, snapshot.cursor, false)
}

// Returns the text as it was before any of this typing.
pub fn Typing.original(self, draft: Draft) -> AgedText {
  if @earlier.first() is some(snapshot) { snapshot.text } else { @text(draft) }
}

// Puts a paragraph that was closed back as it was, unless it now has other words.
pub fn Typing.close_again_unless_reworded(self, edit draft: Draft) {
  reason = @closed_with else return
  original = @original(draft)
  if not @text(draft).is_blank() and @text(draft).plain() != original.plain() { return }
  draft.replace(@paragraph, 0, @text(draft).glyphs.size, original)
  draft.close(draft.paragraphs[@paragraph].id, reason)
}
