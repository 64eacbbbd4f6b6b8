// Short ways to write the times and texts that tests need.
import ./aged { AgedText, Shift, Stamp }
import ./draft { Draft }
import ./note { Note, Section }

// Counts from 06:00 UTC on Monday 4 January 2027.
pub fn hour(count: Int) -> Moment { Moment.from_seconds(1_799_042_400) + 1h * count }

// Text that was written as that shift began. The tests' shifts last twelve hours.
pub fn written(text: Str, shift: Shift) -> AgedText {
  AgedText.stamped(text, Stamp.new(shift, hour(12 * (shift - 1)), :written))
}

// Shows each stretch after the number of its shift, as in "<1>Pump <2>off".
pub fn marked(text: AgedText) -> Text {
  text.stand_in().map(stretch => "<{stretch.stamp.shift}>{stretch.text}").join("")
}

pub const readings = Section { name: "Readings", limit_hours: 4 }
pub const equipment = Section { name: "Equipment", limit_hours: 72 }

// The first shift's note, with one reading and two paragraphs about equipment.
pub fn first_note() -> Note {
  var draft = Draft.begin(none, "Ann", [readings, equipment])
  draft.add(0, readings, written("Inlet at 62 bar", 1))
  draft.add(1, equipment, written("Pump A is running", 1))
  draft.add(2, equipment, written("Valve 7 is locked shut", 1))
  draft.to_note(hour(1)).signed() else panic("nothing is overdue after an hour")
}

pub fn draft_after(previous: Note, operator: Str) -> Draft {
  Draft.begin(previous, operator, [readings, equipment])
}
