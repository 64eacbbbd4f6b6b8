// The note that a shift leaves behind, and the rule for signing it.
import json { Json }
import ./aged { AgedText, Glyph, Shift }

pub type Hours = Int where it >= 1, "must be at least 1"
pub data Section is Json { name: Text, limit_hours: Hours }

// A paragraph keeps its id from note to note, however it's reworded or moved. `shift` is the one
// that added it.
pub data Id is Json { shift: Shift, serial: Int }

pub data Paragraph is Json { id: Id, section: Section, text: AgedText }

// What a shift did to a paragraph's words before it closed it.
pub type Handling = untouched | reworded(last_words: Text) | added

// `paragraph` is as the note before had it, or as it was closed if this shift added it. `reason` is
// empty if none was given.
pub data Removal is Json { paragraph: Paragraph, reason: Text, handling: Handling = :untouched }

// A note is filed unsigned only if someone takes over from an operator who has left.
pub type Note {
  pub readonly shift: Shift,
  pub readonly operator: Text,
  pub readonly ended: Moment,
  pub readonly is_signed: Bool,
  pub readonly sections: List<Section>,
  pub readonly paragraphs: List<Paragraph>,
  pub readonly removed: List<Removal>,
}
  // Nothing in a signed note was older than its section allows, or of unknown age.
  claim if @is_signed {
    every paragraph in @paragraphs {
      every glyph in paragraph.text.glyphs {
        glyph.char == ' '
          or (glyph.stamp.origin is not :pasted
            and @ended - glyph.stamp.at <= 1h * paragraph.section.limit_hours)
      }
    }
  }

pub Note is Json { is_saved = true }

pub fn Section.limit(self) -> Duration { 1h * @limit_hours }

pub fn Paragraph.is_overdue(self, now: Moment) -> Bool {
  claim result == any glyph in @text.glyphs { is_past(glyph, @section.limit_hours, now) }

  @text.glyphs.any(glyph => glyph.is_overdue(@section.limit(), now))
}

pub spec fn is_past(glyph: Glyph, hours: Hours, now: Moment) -> Bool {
  glyph.char != ' '
    and (glyph.stamp.origin is :pasted
      or now - glyph.stamp.at > 1h * hours
      or glyph.stamp.at - now > 5m)
}

pub fn Note.unsigned(
  shift: Shift,
  take operator: Text,
  ended: Moment,
  take sections: List<Section>,
  take paragraphs: List<Paragraph>,
  take removed: List<Removal>,
) -> Note {
  Note { shift, operator, ended, is_signed: false, sections, paragraphs, removed }
}

pub fn Note.position_of(self, section: Section) -> Int {
  @sections.find(section) else panic("a note lists its paragraphs' sections")
}

// Returns none if anything has to be confirmed first.
pub fn Note.signed(self) -> Note? {
  // Only overdue text stops a signature, and signing changes nothing else.
  claim (result is none) == any paragraph in @paragraphs { paragraph.is_overdue(@ended) }
  claim if result is some(note) { note == Note { ..self, is_signed: true } }

  if @paragraphs.any(paragraph => paragraph.is_overdue(@ended)) { return none }
  Note { ..self, is_signed: true }
}
