// The note that the shift on duty is still working on, and every change that can be made to it.
import json { Json }
import ./aged { AgedText, Shift, Stamp }
import ./note { Handling, Id, Note, Paragraph, Removal, Section }

// `carried` has the paragraphs as the previous note left them. A closed paragraph stays in
// `paragraphs`, so that it can be reopened, and `closed` has its reason.
pub type Draft {
  pub readonly shift: Shift,
  pub readonly operator: Text,
  pub readonly sections: List<Section>,
  pub readonly carried: List<Paragraph>,
  pub readonly paragraphs: List<Paragraph>,
  pub readonly closed: Map<Id, Text>,
}
  // No edit can make it forget what the previous note said.
  claim every method { @carried == old @carried and @shift == old @shift }
  claim every method { @operator == old @operator and @sections == old @sections }

  // No edit can put a paragraph in a section that isn't shown.
  claim every method {
    if every was in old @paragraphs { @sections.has(was.section) } {
      every paragraph in @paragraphs { @sections.has(paragraph.section) }
    }
  }

pub Draft is Json { is_saved = true }

// Starts the next shift's note from the previous one, under the sections that are now in force. A
// section that has been dropped from those stays until its last paragraph has gone.
pub fn Draft.begin(previous: Note?, take operator: Text, in_force: [Section]) -> Draft {
  // Carrying a note forward keeps every paragraph, and refreshes nothing.
  claim if previous is some(note) {
    result.shift == note.shift + 1
      and result.carried == note.paragraphs
      and result.paragraphs.size == note.paragraphs.size
      and every at, was in note.paragraphs {
        result.paragraphs[at].id == was.id and result.paragraphs[at].text == was.text
      }
  }

  // A paragraph stays in its section, under the limit that's now in force. It keeps its old limit
  // only if that section has been dropped.
  claim every at, was in result.carried {
    result.paragraphs[at].section.name == was.section.name
      and if any section in in_force { section.name == was.section.name } {
        in_force.has(result.paragraphs[at].section)
      } else {
        result.paragraphs[at].section == was.section
      }
  }

  // No paragraph is out of sight, in a section that isn't shown, or starts out closed.
  claim every paragraph in result.paragraphs { result.sections.has(paragraph.section) }
  claim in_force.is_prefix_of(result.sections)
  claim result.closed.is_empty() and result.operator == old operator
  claim if previous is none {
    result.shift == 1 and result.carried.is_empty() and result.paragraphs.is_empty()
  }

  carried: List<Paragraph> = if previous is some(note) { note.paragraphs } else { [] }
  paragraphs = carried.map(was => Paragraph {
    ..was,
    section: in_force.first_where(section => section.name == was.section.name) else was.section,
  })

  var sections = copy in_force
  for paragraph in paragraphs { sections.push_unique(paragraph.section) }
  shift = if previous is some(note) { note.shift + 1 } else { 1 }
  Draft { shift, operator, sections, carried, paragraphs, closed: Map() }
}

// Adds a paragraph at that position. Copied text keeps the stamps that it comes with.
pub fn Draft.add(edit self, at: Size, take section: Section, take text: AgedText) {
  require at <= @paragraphs.size and @sections.has(section)

  claim @paragraphs[at].text == old text and @paragraphs[at].section == old section
  claim @paragraphs == (old @paragraphs)[..at] + [@paragraphs[at]] + (old @paragraphs)[at..]

  // Its id is neither an earlier shift's nor another paragraph's, so it can't hide a removal.
  claim @paragraphs[at].id.shift == @shift
  claim every other in old @paragraphs { other.id != @paragraphs[at].id }

  last_serial = @paragraphs.map(paragraph => paragraph.id.serial).max() else 0
  id = Id { shift: @shift, serial: last_serial + 1 }
  @paragraphs.insert(at, Paragraph { id, section, text })
}

pub fn Draft.discard_blank(edit self, at: Size) {
  require at < @paragraphs.size and @paragraphs[at].text.is_blank()

  claim @paragraphs == (old @paragraphs).without(at)

  @reopen(@paragraphs[at].id)  // The id may be given out again.
  _ = @paragraphs.remove(at)
}

// Replaces a range of one paragraph's text.
pub fn Draft.replace(edit self, at: Size, from: Size, to: Size, inserted: AgedText) {
  require at < @paragraphs.size and from <= to <= @paragraphs[at].text.glyphs.size

  spec was = old @paragraphs[at].text.glyphs
  claim @paragraphs[at].text.glyphs == was[..from] + inserted.glyphs + was[to..]
  claim only_text_changed(old @paragraphs, @paragraphs, at)

  // Whatever is typed, a paragraph stays overdue while any of its overdue text is left.
  claim every now: Moment {
    every position, glyph in was {
      if (position < from or position >= to)
          and glyph.is_overdue((old @paragraphs)[at].section.limit(), now) {
        @paragraphs[at].is_overdue(now)
      }
    }
  }

  @paragraphs[at].text.replace(from, to, inserted)
}

// Records that the operator has checked one paragraph, and that it's still true.
pub fn Draft.confirm(edit self, at: Size, now: Moment) {
  require at < @paragraphs.size

  claim not @paragraphs[at].is_overdue(now)
  claim only_text_changed(old @paragraphs, @paragraphs, at)
  claim @paragraphs[at].text.glyphs.map(glyph => glyph.char)
    == (old @paragraphs)[at].text.glyphs.map(glyph => glyph.char)

  // All of it is credited to this shift, as confirmed in this minute.
  claim every glyph in @paragraphs[at].text.glyphs {
    glyph.stamp.shift == @shift
      and glyph.stamp.origin is :confirmed
      and glyph.stamp.at <= now
      and now - glyph.stamp.at < 1m
  }

  @paragraphs[at].text.restamp(Stamp.new(@shift, now, :confirmed))
}

spec fn only_text_changed(before: [Paragraph], after: [Paragraph], changed: Int) -> Bool {
  after.size == before.size and every at, was in before {
    after[at].id == was.id
      and after[at].section == was.section
      and (at == changed or after[at].text == was.text)
  }
}

// Moves a paragraph so that it's at position `to`, in that section.
pub fn Draft.move(edit self, from: Size, to: Size, take section: Section) {
  require from < @paragraphs.size and to < @paragraphs.size and @sections.has(section)

  // Its text keeps its stamps, and the other paragraphs are untouched.
  spec was = old @paragraphs
  claim @paragraphs[to] == Paragraph { ..was[from], section: old section }
  claim @paragraphs[..to] + @paragraphs[to + 1..] == was[..from] + was[from + 1..]

  paragraph = @paragraphs.remove(from)
  @paragraphs.insert(to, Paragraph { ..paragraph, section })
}

pub fn Draft.close(edit self, id: Id, take reason: Text) {
  claim @closed.get(id) == some(old reason) and @paragraphs == old @paragraphs
  claim every other: Id {
    other == id or @closed.get(other) == (old @closed).get(other)
  }

  @closed[id] = reason
}

pub fn Draft.reopen(edit self, id: Id) {
  // It comes back as old as it was.
  claim not @closed.has(id) and @paragraphs == old @paragraphs
  claim every other: Id {
    other == id or @closed.get(other) == (old @closed).get(other)
  }

  _ = @closed.swap_remove(id)
}

// Whether the paragraph will be in the note.
pub fn Draft.keeps(self, paragraph: Paragraph) -> Bool {
  claim result
    == (not @closed.has(paragraph.id) and any glyph in paragraph.text.glyphs { glyph.char != ' ' })

  not @closed.has(paragraph.id) and not paragraph.text.is_blank()
}

pub fn Draft.must_confirm(self, paragraph: Paragraph, now: Moment) -> Bool {
  @keeps(paragraph) and paragraph.is_overdue(now)
}

pub fn Draft.is_carried(self, id: Id) -> Bool { @carried.any(was => was.id == id) }

fn Draft.reason_for(self, id: Id) -> Text { @closed.get(id) else "" }

// Returns the note as it stands, not yet signed.
pub fn Draft.to_note(self, now: Moment) -> Note {
  claim result.shift == @shift and result.ended == now and not result.is_signed
  claim result.operator == @operator and result.sections == @sections
  claim result.paragraphs == @paragraphs.filter(paragraph => @keeps(paragraph))

  // No paragraph of a note is empty, or only spaces.
  claim every kept in result.paragraphs {
    any glyph in kept.text.glyphs { glyph.char != ' ' }
  }

  // Each paragraph of the previous note is still there, or is listed with the words that it had.
  claim every was in @carried {
    (any kept in result.paragraphs { kept.id == was.id })
      != (any removal in result.removed { removal.paragraph == was })
  }

  // Whatever is left closed with a reason is listed with that reason, whenever it was added.
  claim every paragraph in @paragraphs {
    if @closed.get(paragraph.id) is some(reason) and not reason.is_empty() {
      any removal in result.removed {
        removal.paragraph.id == paragraph.id and removal.reason == reason
      }
    }
  }

  // So are its last words. `add` sees to it that no two paragraphs have the same id.
  claim every paragraph in @paragraphs {
    if @closed.has(paragraph.id)
        and not paragraph.text.is_blank()
        and (every other in @paragraphs { other.id != paragraph.id or other == paragraph }) {
      every removal in result.removed {
        if removal.paragraph.id == paragraph.id { has_last_words(removal, paragraph) }
      }
    }
  }

  // Nothing else is listed, and each removal has the reason that was given for it.
  claim every removal in result.removed {
    removal.reason == (@closed.get(removal.paragraph.id) else "")
      and if removal.handling is :added {
        @paragraphs.has(removal.paragraph)
          and not removal.reason.is_empty()
          and every was in @carried { was.id != removal.paragraph.id }
      } else {
        @carried.has(removal.paragraph)
      }
  }

  kept = @paragraphs.filter(paragraph => @keeps(paragraph))
  gone = @carried
    .filter(was => not kept.any(paragraph => paragraph.id == was.id))
    .map(was => Removal {
      paragraph: was,
      reason: @reason_for(was.id),
      handling: @handling_of(was),
    })

  // What's added and then closed with no reason is a slip.
  came_and_went = @paragraphs
    .filter(each => not @reason_for(each.id).is_empty() and not @is_carried(each.id))
    .map(each => Removal { paragraph: each, reason: @reason_for(each.id), handling: :added })

  Note.unsigned(@shift, @operator, now, @sections, kept, gone + came_and_went)
}

fn Draft.handling_of(self, carried: Paragraph) -> Handling {
  last = @paragraphs.first_where(each => each.id == carried.id) else return :untouched
  words = last.text.plain()
  if last.text.is_blank() or words == carried.text.plain() { :untouched } else { :reworded(words) }
}

spec fn has_last_words(removal: Removal, paragraph: Paragraph) -> Bool {
  if removal.handling is :reworded(words) {
    words == paragraph.text.plain()
  } else {
    removal.paragraph.text.plain() == paragraph.text.plain()
  }
}
