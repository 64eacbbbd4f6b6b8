// What has become of one paragraph: each wording that it has had, and who confirmed or moved it.
import ./aged { AgedText, Shift }
import ./draft { Draft }
import ./note { Id, Note, Paragraph }
import ./occasion { Occasion, blames_nobody_for_a_lost_note }
import ./standing { has_wording }
import ./store { Duty, Store, is_lost, shift_was_read }

// A change of section. With `is_copy`, it was added there in the words of a paragraph elsewhere.
pub data Transfer { from: Text, to: Text, is_copy: Bool, occasion: Occasion }

// One wording, and what happened while the paragraph had it. The lists are oldest first. `lost` has
// the shifts whose notes can't be read, including any that may have given it this wording.
pub data Version {
  wording: Text,
  given: Occasion,
  confirmations: List<Duty> = [],
  transfers: List<Transfer> = [],
  lost: List<Shift> = [],
}

// How one shift left the paragraph. `occasion` is of any change from the sighting before.
data Sighting { occasion: Occasion, id: Id, section: Text, wording: Text, is_checked: Bool }

fn Sighting.of(paragraph: Paragraph, take duty: Duty) -> Sighting {
  Sighting {
    id: paragraph.id,
    section: paragraph.section.name,
    wording: paragraph.text.wording(),
    is_checked: is_checked_in(duty.shift, paragraph.text),
    occasion: Occasion { earliest: 1, duty },
  }
}

// Whether that shift confirmed or typed all of the text.
fn is_checked_in(shift: Shift, text: AgedText) -> Bool {
  text.glyphs.all(
    glyph => glyph.char == ' ' or (glyph.stamp.shift == shift and glyph.stamp.origin is not :pasted)
  )
}

// Returns the past of one of the draft's paragraphs, oldest first. The draft is the latest shift,
// as if it were filed now.
pub fn versions_of(paragraph: Paragraph, draft: Draft, store: Store, now: Moment) -> List<Version> {
  claim every version in result {
    blames_nobody_for_a_lost_note(version.given)
      and every transfer in version.transfers { blames_nobody_for_a_lost_note(transfer.occasion) }
  }

  var versions = List<Version>()
  sightings = trace_back(paragraph, draft, store, now).reversed()
  for at, sighting in sightings {
    occasion = sighting.occasion
    is_kept = at > 0 and sightings[at - 1].wording == sighting.wording
    if not is_kept {
      versions.push(Version { wording: sighting.wording, given: occasion })
    }

    edit version = versions[versions.size - 1]
    for shift in occasion.earliest..occasion.duty.shift { version.lost.push(shift) }
    if is_kept and sighting.is_checked { version.confirmations.push(occasion.duty) }
    if sightings.get(at - 1) is some(was) and was.section != sighting.section {
      is_copy = was.id != sighting.id
      version.transfers.push(Transfer {
        from: was.section,
        to: sighting.section,
        is_copy,
        occasion,
      })
    }
  }

  // A restart can leave a paragraph of the draft with no words.
  versions.retain(version => not version.wording.is_empty())
  versions
}

// Follows the paragraph back through the notes that can be read, until one has no trace of it.
fn trace_back(paragraph: Paragraph, draft: Draft, store: Store, now: Moment) -> List<Sighting> {
  claim every sighting in result { blames_nobody_for_a_lost_note(sighting.occasion) }

  var later = List<Sighting>(), oldest = Sighting.of(paragraph, Duty.of(draft.to_note(now)))
  if not draft.keeps(paragraph) { oldest.is_checked = false }
  for shift in reverse 1..draft.shift {
    note = store.read_note(shift) catch _ { continue }
    oldest.occasion.earliest = shift + 1
    was = forerunner(oldest.id, oldest.wording, note) else break
    later.push(replace(edit oldest, Sighting.of(was, Duty.of(note))))
  }

  later.push(oldest)
  later
}

// Returns the newest other wording that this very paragraph was filed with. A past that it took on
// doesn't count, since that may be another paragraph's. The text has its old ages, so that it can't
// pass for new.
pub fn previous_text(paragraph: Paragraph, on_duty: Shift, store: Store) -> AgedText? {
  // It's another wording, and a filed note has it in this paragraph, with these very ages.
  claim if result is some(text) {
    text.wording() != paragraph.text.wording()
      and any Store.read_note(_, _) returned note {
        any was in note.paragraphs { was.id == paragraph.id and was.text == text }
      }
  }

  // No newer note is skipped unless it can't be read, and each has the present wording.
  claim every Store.read_note(_, _) returned note {
    (every shift in note.shift..on_duty { shift_was_read(shift) or is_lost(shift) })
      and every Store.read_note(_, _) returned newer {
        newer.shift <= note.shift or has_wording(newer, paragraph.text.wording())
      }
  }

  wording = paragraph.text.wording()
  for shift in reverse 1..on_duty {
    // Every note so far has the present wording.
    invariant every later in shift..on_duty { shift_was_read(later) or is_lost(later) }
    invariant every Store.read_note(_, _) returned note {
      note.shift >= shift and has_wording(note, wording)
    }

    note = store.read_note(shift) catch _ { continue }
    was = try note.paragraphs.first_where(each => each.id == paragraph.id)
    if was.text.wording() != wording { return was.text }
  }

  none
}

// Returns the same paragraph in an earlier note, or if it was added since, the first in its
// wording.
fn forerunner(id: Id, wording: Str, note: Note) -> Paragraph? {
  note.paragraphs.first_where(was => was.id == id)
    else note.paragraphs
      .filter(was => was.text.wording() == wording)
      .min_by(was => note.position_of(was.section))
}
