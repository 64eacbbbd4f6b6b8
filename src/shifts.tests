// Random runs of shifts, each worked twice: for real, and on plain lists that a model can read.
import io
import ./draft { Draft }
import ./helpers { hour, new_store, note_path, written }
import ./note { Section }
import ./store { Duty, Store }

// `operator` is the same for two spellings of one name.
pub table Name | typed: Str | operator: Str {
  ann          | "Ann"      | "ann"
  loud_ann     | "ANN"      | "ann"
  bob          | "bob"      | "bob"
  cy           | "Cy"       | "cy"
  di           | "di"       | "di"
}

// With so few, a paragraph often changes back, or says the same as another.
pub table Phrase | typed: Str    | wording: Str {
  open           | "is open"     | "is open"
  spaced         | " is   open " | "is open"
  shut           | "is shut"     | "is shut"
  typo           | "Is shut"     | "Is shut"
}

pub type Area = tanks | pumps
pub type Reason = done | mended | sold

pub type Edit =
  | add(Area, Phrase)
  | duplicate(u8, Area)
  | retype(u8, Phrase)
  | retype_first_character(u8)
  | confirm(u8)
  | move(u8, Area)
  | close(u8, Reason?)

pub type Edits = List<Edit> where it.size <= 6
pub type Loss = deleted | damaged
pub type Ending = signed | taken_over | signed_and_lost(Loss)

// A strict turn has a shorter limit for the pumps.
pub data Turn { name: Name, edits: Edits, ending: Ending = :signed, is_strict: Bool = false }
pub type Turns = List<Turn> where 1 <= it.size <= 12

// A paragraph. `hours` is its section's limit, `is_checked` says that its shift confirmed or typed
// all of it, and `closed_with` is its reason, which may be empty.
pub data Entry {
  key: Int,
  area: Area,
  hours: Int,
  phrase: Phrase,
  is_checked: Bool = true,
  closed_with: Text? = none,
}

// One shift. `carried` is what it began with, and `entries` includes those that it closed.
pub data Record { duty: Duty, name: Name, carried: List<Entry>, entries: List<Entry> }

pub fn Record.kept(self) -> List<Entry> { @entries.filter(entry => entry.closed_with is none) }

// The last turn is still a draft, whose record is `current`. The notes that were filed before it
// are `readable`, or were `lost` after the store was opened.
pub data Worked {
  store: Store,
  draft: Draft,
  readable: List<Record>,
  lost: List<Record>,
  current: Record,
}

// No run is long enough for unconfirmed text to pass these.
fn Turn.hours(self, area: Area) -> Int {
  if @is_strict and area is :pumps { 500 } else { 900 }
}

pub fn Turn.section(self, area: Area) -> Section {
  Section { name: area.name, limit_hours: @hours(area) }
}

// With `confirms_all`, each shift ends by confirming every paragraph.
pub fn work_through(turns: [Turn], confirms_all: Bool = false) -> Worked {
  var store = new_store(), readable = List<Record>(), lost = List<Record>()
  var carried = List<Entry>()
  for turn in turns[..turns.size - 1] {
    (draft, unsigned) = work(store, turn, carried, confirms_all)
    note = draft.to_note(unsigned.duty.ended)
    is_signed = turn.ending is not :taken_over
    expect store.file(if is_signed { note.signed() else panic("none is overdue") } else { note })
      is none
    record = Record { ..unsigned, duty: Duty { ..unsigned.duty, is_signed } }
    carried = record.kept()

    // The program doesn't start without the last filed note, so that one is never lost.
    if turn.ending is :signed_and_lost(_) and note.shift < turns.size - 1 {
      lost.push(record)
    } else {
      readable.push(record)
    }
  }

  for shift in lost.map(record => record.duty.shift) {
    is_deleted = turns[shift - 1].ending is :signed_and_lost(:deleted)
    if is_deleted { io.remove(note_path(shift)) } else { io.save(note_path(shift), "") }
  }

  (draft, current) = work(store, turns[turns.size - 1], carried, confirms_all)
  Worked { store, draft, readable, lost, current }
}

fn work(store: Store, turn: Turn, carried: [Entry], confirms_all: Bool) -> (Draft, Record) {
  sections = Area.all.map(area => turn.section(area))
  var draft = Draft.begin(store.read_last_note(), turn.name.typed, sections)
  var entries = carried.map(was => Entry { ..was, hours: turn.hours(was.area), is_checked: false })
  shift = draft.shift
  for index, change in turn.edits {
    apply(edit draft, edit entries, turn, change, 10 * shift + index)
  }

  if confirms_all {
    for at in 0..entries.size { confirm(edit draft, edit entries, at) }
  }

  duty = Duty { shift, operator: turn.name.typed, ended: hour(12 * shift), is_signed: false }
  (draft, Record { duty, name: turn.name, carried, entries })
}

fn confirm(edit draft: Draft, edit entries: List<Entry>, at: Size) {
  draft.confirm(at, hour(12 * draft.shift))
  entries[at].is_checked = true
}

// `key` is for any paragraph that this adds.
fn apply(edit draft: Draft, edit entries: List<Entry>, turn: Turn, change: Edit, key: Int) {
  if entries.is_empty() and change is not :add(_, _) { return }
  match change {
    :add(area, phrase) => {
      draft.add(entries.size, turn.section(area), written(phrase.typed, draft.shift))
      entries.push(Entry { key, area, hours: turn.hours(area), phrase })
    }
    :duplicate(pick, area) => {
      at = Int(pick) % entries.size
      draft.add(entries.size, turn.section(area), draft.paragraphs[at].text)
      entries.push(Entry { ..entries[at], key, area, hours: turn.hours(area), closed_with: none })
    }
    :retype(pick, phrase) => {
      at = Int(pick) % entries.size
      draft.replace(at, 0, entries[at].phrase.typed.size, written(phrase.typed, draft.shift))
      entries[at] = Entry { ..entries[at], phrase, is_checked: true }
    }
    :retype_first_character(pick) => {
      at = Int(pick) % entries.size
      draft.replace(at, 0, 1, written(entries[at].phrase.typed[..1], draft.shift))
    }
    :confirm(pick) => confirm(edit draft, edit entries, Int(pick) % entries.size)
    :move(pick, area) => {
      at = Int(pick) % entries.size
      draft.move(at, at, turn.section(area))
      entries[at] = Entry { ..entries[at], area, hours: turn.hours(area) }
    }
    :close(pick, reason) => {
      at = Int(pick) % entries.size
      draft.close(draft.paragraphs[at].id, reason?.name else "")
      entries[at].closed_with = reason?.name else ""
    }
  }
}
