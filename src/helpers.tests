// Short ways to write the times and texts that tests need.
import ./aged { AgedText, Shift, Stamp }
import ./note { Section }

// Counts from 06:00 UTC on Monday 4 January 2027.
pub fn hour(count: Int) -> Moment { Moment.from_seconds(1_799_042_400) + 1h * count }

// Text that was written as that shift began. The tests' shifts last twelve hours.
pub fn written(text: Str, shift: Shift) -> AgedText {
  AgedText.stamped(text, Stamp.new(shift, hour(12 * (shift - 1)), :written))
}

// Shows each stretch after the number of its shift, as in "<1>Pump <2>off".
pub fn marked(text: AgedText) -> Text {
  text.stand_in().map(stretch => "<{stretch.stamp.shift}>{stretch.text}").join("")
}

pub const readings = Section { name: "Readings", limit_hours: 4 }
pub const equipment = Section { name: "Equipment", limit_hours: 72 }
