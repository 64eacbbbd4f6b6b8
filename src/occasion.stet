// When something was changed, and whether an operator may be named for it.
import ./aged { Shift }
import ./store { Duty, shift_was_read }

// `duty` is of the first note that's known to have the change. Any shift from `earliest` on may
// have made it, as when the notes just before that one can't be read.
pub data Occasion { earliest: Shift, duty: Duty }

// Returns none if there's no telling who it was.
pub fn Occasion.operator(self) -> Text? {
  if @earliest == @duty.shift { @duty.operator } else { none }
}

// Such as "by Bob in shift 2", or just the shifts if nobody may be named.
pub fn Occasion.label(self) -> Text {
  if @operator() is some(name) { "by {name} {@shifts_label()}" } else { @shifts_label() }
}

pub fn Occasion.shifts_label(self) -> Text {
  match @duty.shift - @earliest {
    0 => "in shift {@duty.shift}"
    1 => "in shift {@earliest} or {@duty.shift}"
    else => "in one of shifts {@earliest} to {@duty.shift}"
  }
}

// An operator is named for a change only if the note just before theirs was read.
pub spec fn blames_nobody_for_a_lost_note(occasion: Occasion) -> Bool {
  occasion.operator() is none or occasion.duty.shift == 1 or shift_was_read(occasion.duty.shift - 1)
}
