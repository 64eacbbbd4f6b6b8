// The lines about a shift or a wording that both the pages and the other screens show.
import zone { Zone }
import ./look
import ./occasion { Occasion }
import ./store { Duty }

pub fn draft_label(shift: Int, operator: Str) -> Text {
  "Shift {shift} · {operator} · on duty, not yet signed"
}

pub fn duty_label(duty: Duty, zone: Zone) -> Text {
  ending = if duty.is_signed { "signed" } else { "NOT SIGNED, taken over" }
  "Shift {duty.shift} · {duty.operator} · {ending} {look.when(duty.ended, zone)}"
}

pub fn worded_label(occasion: Occasion, zone: Zone) -> Text {
  bound = if occasion.operator() is none { "no later than " } else { "" }
  "Worded {occasion.label()}, {bound}{look.when(occasion.duty.ended, zone)}"
}
