// A note with the ages that it had when it was filed.
import zone { Zone }
import extra/tui { Style }
import ../changes { Statement }
import ../labels
import ../look { Present }
import ../note { Note }
import ../store { Duty }
import ./listing { change_blocks, says_last_words, under_removed }
import ./note_blocks { aged_block, by_section, shows_ages }
import ./page { Page, line, says }

pub fn build(note: Note, zone: Zone) -> Page {
  claim shows_ages(result.value, note, Present { shift: note.shift, now: note.ended })
  claim every removal in note.removed {
    says(result.value, removal.paragraph.text.plain())
      and (removal.reason.is_empty() or says(result.value, removal.reason))
      and says_last_words(result.value, removal.handling)
  }

  present = Present { shift: note.shift, now: note.ended }
  title = line(
    labels.duty_label(Duty.of(note), zone),
    if note.is_signed { Style {} } else { look.warning },
  )
  removed = note.removed.flat_map(each => {
    change_blocks(:removed(Statement.of(each.paragraph), each.reason, each.handling))
  })

  body = by_section(note, paragraph => [aged_block(paragraph, present)])
  prove every paragraph in note.paragraphs {
    if note.sections.has(paragraph.section) { body.has(aged_block(paragraph, present)) }
  }

  Frozen.of([title] + under_removed(removed) + body)
}

pub fn unreadable(cause: Str) -> Page { Frozen.of([line(cause, look.warning)]) }
