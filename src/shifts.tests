// Random runs of shifts, each worked twice: for real, and on plain lists that a model can read.
import io
import ./aged { AgedText, Shift }
import ./draft { Draft }
import ./helpers { hour, new_store, note_path, written }
import ./note { Section }
import ./store { Duty, Store }

pub table Name | typed: Str {
  ann          | "Ann"
  loud_ann     | "ANN"
  bob          | "bob"
  cy           | "Cy"
}

// With so few, a paragraph often changes back, or says the same as another.
pub table Phrase | typed: Str    | wording: Str {
  open           | "is open"     | "is open"
  spaced         | " is   open " | "is open"
  shut           | "is shut"     | "is shut"
  typo           | "Is shut"     | "Is shut"
}

pub type Area = tanks | pumps

pub type Edit =
  | add(Area, Phrase)
  | duplicate(u8, Area)
  | retype(u8, Phrase)
  | retype_first_character(u8)
  | confirm(u8)
  | move(u8, Area)
  | close(u8)

pub type Edits = List<Edit> where it.size <= 6
pub type Ending = signed | taken_over | lost
pub data Turn { name: Name, edits: Edits, ending: Ending = :signed }
pub type Turns = List<Turn> where 1 <= it.size <= 12

// A paragraph. `is_checked` says that its shift confirmed or typed all of it.
pub data Entry {
  key: Int,
  area: Area,
  phrase: Phrase,
  is_checked: Bool = true,
  is_closed: Bool = false,
}

pub data Record { duty: Duty, entries: List<Entry> }

// The last turn is still a draft, which `current` has with its closed paragraphs. `readable` has
// the notes that were filed before it and haven't been lost.
pub data Worked { store: Store, draft: Draft, readable: List<Record>, current: Record }

fn Area.section(self) -> Section { Section { name: @name, limit_hours: 1000 } }

pub fn work_through(turns: Turns) -> Worked {
  var store = new_store(), readable = List<Record>(), carried = List<Entry>()
  var lost = List<Shift>()
  for turn in turns[..turns.size - 1] {
    (draft, record) = work(store, turn, carried)
    note = draft.to_note(record.duty.ended)
    is_signed = turn.ending is not :taken_over
    expect store.file(if is_signed { note.signed() else panic("none is overdue") } else { note })
      is none
    carried = record.entries.filter(entry => not entry.is_closed)

    // The program doesn't start without the last filed note, so that one is never lost.
    if turn.ending is :lost and note.shift < turns.size - 1 {
      lost.push(note.shift)
    } else {
      readable.push(Record { duty: Duty { ..record.duty, is_signed }, entries: carried })
    }
  }

  for shift in lost { io.remove(note_path(shift)) }
  (draft, current) = work(store, turns[turns.size - 1], carried)
  Worked { store, draft, readable, current }
}

fn work(store: Store, turn: Turn, carried: [Entry]) -> (Draft, Record) {
  sections = Area.all.map(area => area.section())
  var draft = Draft.begin(store.read_last_note(), turn.name.typed, sections)
  var entries = carried.map(entry => Entry { ..entry, is_checked: false })
  shift = draft.shift
  for index, change in turn.edits { apply(edit draft, edit entries, change, 10 * shift + index) }

  duty = Duty { shift, operator: turn.name.typed, ended: hour(12 * shift), is_signed: false }
  (draft, Record { duty, entries })
}

// `key` is for any paragraph that this adds.
fn apply(edit draft: Draft, edit entries: List<Entry>, change: Edit, key: Int) {
  if entries.is_empty() and change is not :add(_, _) { return }
  match change {
    :add(area, phrase) => {
      draft.add(entries.size, area.section(), written(phrase.typed, draft.shift))
      entries.push(Entry { key, area, phrase })
    }
    :duplicate(pick, area) => {
      at = Int(pick) % entries.size
      draft.add(entries.size, area.section(), draft.paragraphs[at].text)
      entries.push(Entry { ..entries[at], key, area, is_closed: false })
    }
    :retype(pick, phrase) => {
      at = Int(pick) % entries.size
      draft.replace(at, 0, entries[at].phrase.typed.size, written(phrase.typed, draft.shift))
      entries[at] = Entry { ..entries[at], phrase, is_checked: true }
    }
    :retype_first_character(pick) => {
      at = Int(pick) % entries.size
      draft.replace(at, 0, 1, written(entries[at].phrase.typed[..1], draft.shift))
    }
    :confirm(pick) => {
      at = Int(pick) % entries.size
      draft.confirm(at, hour(12 * draft.shift))
      entries[at].is_checked = true
    }
    :move(pick, area) => {
      at = Int(pick) % entries.size
      draft.move(at, at, area.section())
      entries[at].area = area
    }
    :close(pick) => {
      at = Int(pick) % entries.size
      draft.close(draft.paragraphs[at].id, "done")
      entries[at].is_closed = true
    }
  }
}
