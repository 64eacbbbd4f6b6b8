// Short ways to write the times, texts and files that tests need.
import io
import ./aged { AgedText, Shift, Stamp }
import ./draft { Draft }
import ./editor { Editor }
import ./note { Note, Section }
import ./store { Store }

// Counts from 06:00 UTC on Monday 4 January 2027.
pub fn hour(count: Int) -> Moment { Moment.from_seconds(1_799_042_400) + 1h * count }

// Text that was written as that shift began. The tests' shifts last twelve hours.
pub fn written(text: Str, shift: Shift) -> AgedText {
  AgedText.stamped(text, Stamp.new(shift, hour(12 * (shift - 1)), :written))
}

// Shows each stretch after the number of its shift, as in "<1>Pump <2>off".
pub fn marked(text: AgedText) -> Text {
  text.stand_in().map(stretch => "<{stretch.stamp.shift}>{stretch.text}").join("")
}

pub const readings = Section { name: "Readings", limit_hours: 4 }
pub const equipment = Section { name: "Equipment", limit_hours: 72 }

// The first shift's note, with one reading and two paragraphs about equipment.
pub fn first_note() -> Note {
  var draft = Draft.begin(none, "Ann", [readings, equipment])
  draft.add(0, readings, written("Inlet at 62 bar", 1))
  draft.add(1, equipment, written("Pump A is running", 1))
  draft.add(2, equipment, written("Valve 7 is locked shut", 1))
  draft.to_note(hour(1)).signed() else panic("nothing is overdue after an hour")
}

pub fn draft_after(previous: Note, operator: Str) -> Draft {
  Draft.begin(previous, operator, [readings, equipment])
}

// Bob has just begun the shift after `first_note`.
pub fn bobs_editor() -> Editor { Editor.new(draft_after(first_note(), "Bob")) }

pub const draft_path = "notes/draft.json"

// This is spelled apart from the store's own, so that the tests notice if the names change.
pub fn note_path(shift: Shift) -> Path { "notes/shift-{shift.zero_pad(6)}.json" }

// Makes the folder, "notes", on the test's fake disk.
pub fn new_store() -> Store {
  io.make_folders("notes")
  Store.open("notes")
}

pub fn store_after_ann() -> Store {
  var store = new_store()
  expect store.file(first_note()) is none
  store
}
