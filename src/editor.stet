// Working through a draft a paragraph at a time, and opening one to edit its words.
import ./aged { AgedText, Stamp }
import ./draft { Draft }
import ./note { Paragraph, Section }
import ./pasting
import ./typing { Typing }

// A place that can be selected. `paragraph` is a position in the draft, or none in a section that
// has no paragraphs.
pub data Spot { section: Section, paragraph: Size? }

data Snapshot { draft: Draft, selected: Size }

// `selected` is a position in `spots()`. While there's `typing`, it's the paragraph being edited.
pub type Editor {
  pub readonly draft: Draft,
  pub readonly selected: Size = 0,
  pub readonly clipboard: AgedText = AgedText {},
  pub readonly typing: Typing? = none,
  earlier: List<Frozen<Snapshot>> = [],
}

pub fn Editor.new(take draft: Draft) -> Editor { Editor { draft } }

// Lists the spots from the top of the note down.
pub fn Editor.spots(self) -> List<Spot> {
  var spots = List<Spot>()
  for section in @draft.sections {
    first = spots.size
    for at, paragraph in @draft.paragraphs {
      if paragraph.section == section { spots.push(Spot { section, paragraph: at }) }
    }

    if spots.size == first { spots.push(Spot { section, paragraph: none }) }
  }

  spots
}

pub fn Editor.spot(self) -> Spot { @spots()[@selected] }

pub fn Editor.paragraph(self) -> read Paragraph? { @draft.paragraphs[try @spot().paragraph] }

pub fn Editor.is_closed(self) -> Bool {
  @paragraph() is some(paragraph) and @draft.closed.has(paragraph.id)
}

// Stops at either end of the note.
pub fn Editor.select_by(edit self, steps: Int) {
  @selected = (@selected + steps).clamp(0, @spots().size - 1)
}

fn Editor.select_paragraph(edit self, at: Size) {
  @selected = @spots().find_where(spot => spot.paragraph == some(at))
    else panic("every paragraph is in one of the draft's sections")
}

// Selects the next paragraph that must be confirmed, going round to the top if need be.
pub fn Editor.select_overdue(edit self, now: Moment) { @select_overdue_from(@selected + 1, now) }

pub fn Editor.select_first_overdue(edit self, now: Moment) { @select_overdue_from(0, now) }

fn Editor.select_overdue_from(edit self, start: Int, now: Moment) {
  spots = @spots()
  for step in 0..spots.size {
    position = (start + step) % spots.size
    if spots[position].paragraph is some(at) and @draft.must_confirm(@draft.paragraphs[at], now) {
      @selected = position
      return
    }
  }
}

pub fn Editor.confirm(edit self, now: Moment) {
  at = @spot().paragraph else return
  if @is_closed() { return }
  @remember()
  @draft.confirm(at, now)
}

// Replaces all of the selected paragraph's text, as one step to undo.
pub fn Editor.reword(edit self, text: AgedText) {
  // Only that paragraph's text changes, and it has the ages that it came with.
  spec chosen = (old self).spot().paragraph
  claim @draft.paragraphs.size == (old @draft).paragraphs.size
  claim every at, was in (old @draft).paragraphs {
    @draft.paragraphs[at] == if chosen == some(at) { Paragraph { ..was, text } } else { was }
  }

  claim @draft.closed == (old @draft).closed
  claim identical(self, Editor { ..old self, draft: @draft, earlier: @earlier })

  at = @spot().paragraph else return
  @remember()
  @draft.replace(at, 0, @draft.paragraphs[at].text.glyphs.size, text)
}

// Nothing calls this. It's here for its claim, that one undo puts the whole editor back as it was.
// It can't be a `proof fn`, since a claim can't make calls that edit, so its body makes them.
pub fn undo_takes_back_rewording(editor: Editor, text: AgedText) -> Bool {
  require editor.spot().paragraph is not none

  claim result

  var changed = copy editor
  changed.reword(text)
  changed.undo() and changed == editor
}

pub fn Editor.close(edit self, reason: Str) {
  id = @paragraph()?.id else return
  @remember()
  @draft.close(id, reason.trim())
}

pub fn Editor.reopen(edit self) {
  id = @paragraph()?.id else return
  @remember()
  @draft.reopen(id)
}

// Moves the paragraph past its neighbor, or at the edge of its section into the next one.
pub fn Editor.move(edit self, is_down: Bool) {
  spot = @spot()
  from = spot.paragraph else return
  neighbor = @spots().get(if is_down { @selected + 1 } else { @selected - 1 }) else return
  to = match neighbor.paragraph {
    some(at) if neighbor.section == spot.section => at

    // The draft's order counts only within a section. So the start of its list is the top of the
    // section below, and the end is the bottom of the section above.
    else => if is_down { 0 } else { @draft.paragraphs.size - 1 }
  }

  @remember()
  @draft.move(from, to, neighbor.section)
  @select_paragraph(to)
}

pub fn Editor.copy_paragraph(edit self) {
  if @paragraph() is some(paragraph) { @clipboard = paragraph.text }
}

pub fn Editor.paste_paragraph(edit self) {
  if not @clipboard.is_blank() { @add(@clipboard) }
}

// Adds a paragraph below the selected one, and selects it.
pub fn Editor.add(edit self, take text: AgedText) {
  spot = @spot()
  at = if spot.paragraph is some(above) { above + 1 } else { 0 }
  @remember()
  @draft.add(at, spot.section, text)
  @select_paragraph(at)
}

// Opens the selected paragraph, even if it's closed, or starts one in an empty section.
pub fn Editor.start_typing(edit self) {
  // It always opens one, or the letters that follow would be commands.
  claim @typing is not none

  at = @spot().paragraph else return @start_new_paragraph()
  @remember()
  @typing = Typing.new(@draft, at)
  @draft.reopen(@draft.paragraphs[at].id)
}

// The old text is selected, so it stays as it is unless something is typed over it.
pub fn Editor.start_rewriting(edit self) {
  @start_typing()
  @with_typing((edit typing, edit draft) => typing.select_all(draft))
}

pub fn Editor.start_new_paragraph(edit self) {
  @add(AgedText {})
  @typing = Typing.new(@draft, @spot().paragraph else panic("the new paragraph is selected"))
}

pub fn Editor.with_typing(edit self, change: fn(edit Typing, edit Draft)) {
  if edit @typing is some(typing) { change(edit typing, edit @draft) }
}

// A copy of a whole paragraph keeps any invisible characters, or it would be a new wording.
pub fn Editor.copy_selection(edit self) {
  if @typing is some(typing) and typing.has_selection() {
    @clipboard = typing.selected_text(@draft)
    if @clipboard.wording() != @draft.paragraphs[typing.paragraph].text.wording() {
      @clipboard.glyphs.retain(glyph => not aged.is_invisible(glyph.char))
    }
  }
}

pub fn Editor.cut_selection(edit self) {
  @copy_selection()
  if @typing is some(typing) and typing.has_selection() { @insert(AgedText {}) }
}

pub fn Editor.insert(edit self, text: AgedText) {
  @with_typing((edit typing, edit draft) => typing.insert(edit draft, text))
}

// Takes text from the terminal. It goes in at the cursor, or else becomes a paragraph.
pub fn Editor.paste(edit self, pasted: Str, now: Moment) {
  target: pasting.Target = match @typing {
    some(typing) => if typing.has_selection() { :selection } else { :cursor }
    none => :new_paragraph
  }

  text = pasting.text_for(target, pasted, @draft.paragraphs, Stamp.new(@draft.shift, now, :pasted))
  if text.glyphs.is_empty() { return }
  if target is :new_paragraph { @add(text) } else { @insert(text) }
}

// Deleting all of a paragraph's words closes it, so that it can be seen and reopened.
pub fn Editor.finish_typing(edit self) {
  typing = @typing.take() else return

  // This stays a step to undo even if nothing changed, or one undo would take back the closing.
  if typing.closed_with is not none { return typing.close_again_unless_reworded(edit @draft) }

  paragraph = copy @draft.paragraphs[typing.paragraph]
  if paragraph.text.is_blank() {
    original = typing.original(@draft)
    if original.is_blank() {
      @draft.discard_blank(typing.paragraph)
      @select_by(-1)
    } else {
      @draft.replace(typing.paragraph, 0, paragraph.text.glyphs.size, original)
      @draft.close(paragraph.id, "")
    }
  }

  // If nothing came of it, there's nothing to undo.
  if @earlier.last() is some(last) and last.draft == @draft { _ = @undo() }
}

// If the program stops in the middle of an edit, a closed paragraph mustn't lose its words or its
// reason just for having been opened.
pub fn Editor.draft_to_save(self) -> Draft {
  var draft = @draft
  if @typing is some(typing) { typing.close_again_unless_reworded(edit draft) }
  draft
}

fn Editor.remember(edit self) {
  @earlier.push(Frozen.of(Snapshot { draft: @draft, selected: @selected }))
}

// Returns false if there's nothing to undo.
pub fn Editor.undo(edit self) -> Bool {
  snapshot = @earlier.pop() else return false
  (@draft, @selected) = (snapshot.draft, snapshot.selected)
  true
}
