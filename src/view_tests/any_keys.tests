// The rules that hold of the notes and the briefings, whatever keys are pressed.
import system { FakeDisk }
import ../helpers { first_note, hour }
import ../keyboard { escape }
import ../note { Note }
import ../store { Store }
import ./desk { Desk }
import ./moves { Edits, Move, Moves }

with Fs, Disk, FileInfo, FileControl = FakeDisk.new()

fn check_note(note: Note, before: Note) {
  for paragraph in note.paragraphs {
    expect not paragraph.text.plain().is_blank()
    for glyph in paragraph.text.glyphs.filter(each => each.char != ' ' and note.is_signed) {
      expect note.ended - glyph.stamp.at <= 1h * paragraph.section.limit_hours
    }
  }

  kept = note.paragraphs.map(paragraph => paragraph.id)
  expect Set.of(kept).size == kept.size
  gone = before.paragraphs.filter(was => not kept.has(was.id))
  expect note.removed.first_items(gone.size).map(each => each.paragraph) == gone
  for added in note.removed[gone.size..] {
    expect added.handling is :added and not added.reason.is_empty()
    expect added.paragraph.id.shift == note.shift and not kept.has(added.paragraph.id)
  }
}

test "no keys break a note's rules, on a screen of any size" (moves: Moves, columns: u8, rows: u8) {
  set_time_limit(120s)
  var desk = Desk.with_bob_on_duty(), filed: List<Note> = [first_note()]
  desk.session.resize((columns / 2, rows / 8))
  for move in moves {
    _ = desk.press(move.keys)
    desk.now += 40m
    if desk.app.store.last_shift > filed.size {
      note = desk.app.store.read_note(filed.size + 1)
      check_note(note, filed[filed.size - 1])
      filed.push(note)
    }
  }

  store = Store.open("notes")
  expect filed.all(note => store.read_note(note.shift) == note)
  expect store.read_draft() == desk.app.editor?.draft_to_save()
}

test "without typing or confirming, no keys make any text look new" (moves: Moves) {
  set_time_limit(120s)
  var desk = Desk.with_bob_on_duty()
  for move in moves {
    // Esc stands in for the moves that would type.
    _ = desk.press(if move.is_typed { escape } else { move.keys })
    for paragraph in desk.app.working().draft.paragraphs {
      expect paragraph.text.glyphs.all(
        glyph => glyph.stamp.at == hour(0) or glyph.stamp.origin is :pasted
      )
    }
  }
}

// Leaves out spaces and line breaks, so that it doesn't matter where the screen wraps.
fn squeezed(text: Str) -> Text { text.replace(" ", "").replace("\n", "") }

// Signs in on a screen that's tall enough for the whole briefing, and looks there for all that
// happened after the operator's last note. `notes` may end with someone else's unfinished one.
fn check_briefing(name: Str, notes: [Note], now: Moment) {
  var desk = Desk.start(now)
  desk.session.resize((100, 400))
  shown = squeezed(desk.press("{name}\r"))
  own = notes.find_last_where(note => note.operator == name) else return
  for at in own + 1..notes.size {
    (before, note) = (notes[at - 1], notes[at])
    for paragraph in note.paragraphs {
      words = paragraph.text.plain()
      expect shown.contains(squeezed(words))
      was = before.paragraphs.first_where(each => each.id == paragraph.id) else continue
      if was.text.plain() != words {
        expect shown.contains(squeezed("{words} was {was.text.plain()}"))
      }

      if was.section != paragraph.section {
        expect shown.contains(squeezed("was in {was.section.name}"))
      }
    }

    for removal in note.removed {
      what = "{removal.paragraph.section.name}: {removal.paragraph.text.plain()}"
      how: Text = match removal.handling {
        :untouched => ""
        :reworded(words) => "became {words}"
        :added => "added and closed in the same shift"
      }

      why = if removal.reason.is_empty() { "none given" } else { removal.reason[..] }
      expect shown.contains(
        squeezed("removed {what} {how} reason {why} by {note.operator} in shift {note.shift}")
      )
    }
  }
}

// Each list of moves is one operator's turn at the desk, and may itself sign or hand over.
type Shifts = List<Edits> where 1 <= it.size <= 5

test "whatever keys each shift presses, the others are shown what came of them" (shifts: Shifts) {
  set_time_limit(120s)
  var desk = Desk.after_first_note()
  names = ["Bob", "Cy", "Di"]
  for index, edits in shifts {
    // Of Enter and T, the one that the briefing doesn't offer does nothing.
    desk = Desk.start(hour(12 * (index + 1)))
    expect desk.press("{names[index % 3]}\r\rT").contains("· {names[index % 3]} ·")
    for move in edits { _ = desk.press(move.keys) }
  }

  store = Store.open("notes")
  notes = List.filled_by(store.last_shift, at => store.read_note(at + 1))
  for name in Set.of(notes.map(note => note.operator)) {
    var known = copy notes
    if store.read_draft() is some(draft) and draft.operator != name {
      known.push(draft.to_note(desk.now))
    }

    check_briefing(name, known, desk.now)
  }
}

test "the next reader sees the last words and reason of all that's closed with one" (edits: Edits) {
  set_time_limit(120s)
  var desk = Desk.with_bob_on_duty()
  for keys in edits.map(move => move.keys) + [escape, each("", "aLeak", "e hot")] {
    _ = desk.press(keys)
  }

  _ = desk.press(Move.close_as_done.keys)
  draft = desk.app.editor?.draft else return
  var reader = Desk.start(desk.now)
  reader.session.resize((100, 400))
  shown = squeezed(reader.press("Di\r"))
  for paragraph in draft.paragraphs {
    reason = draft.closed.get(paragraph.id) else continue
    if reason.is_empty() { continue }
    words = paragraph.text.plain()
    expect ["", "added and closed in the same shift"].any(remark => {
      shown.contains(squeezed("{words} {remark} reason {reason} by {draft.operator}"))
    })
  }
}
