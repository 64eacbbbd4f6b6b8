// What an incoming operator has to be told: all that has happened since they were last on duty.
import ./aged { Shift }
import ./changes { Change, Statement }
import ./note { Note }
import ./operator
import ./store { Duty, Store }

// What one shift did to the note.
pub data Step { duty: Duty, changes: List<Change> }

// `known` is what the note said before the first step, and `gaps` are the shifts whose notes
// couldn't be read.
pub data Briefing {
  last_duty: Duty?,
  known: List<Statement> = [],
  steps: List<Step> = [],
  gaps: List<Shift> = [],
  latest: Note? = none,
}

// `unfinished` is the draft of an operator who left without signing. A newcomer has no last duty,
// and is told what the last signed note and any after it changed.
pub fn Briefing.for_operator(name: Str, store: Store, unfinished: Note?) -> Briefing {
  duties = store.duties.values()
  last_duty = duties.last_where(duty => operator.is_same(duty.operator, name))
  last_signed = duties.last_where(duty => duty.is_signed)?.shift else 1
  last_known = last_duty?.shift else (last_signed - 1)

  var briefing = Briefing { last_duty }
  for shift in max(last_known, 1)..=store.last_shift {
    note = store.read_note(shift) catch e {
      if shift == store.last_shift { fail e }
      briefing.gaps.push(shift)
      continue
    }

    if shift == last_known { briefing.start_from(note) } else { briefing.add_step(note) }
  }

  if unfinished is some(note) { briefing.add_step(note) }
  briefing
}

fn Briefing.start_from(edit self, take note: Note) {
  @known = changes.statements_in(note)
  @latest = note
}

fn Briefing.add_step(edit self, take note: Note) {
  @steps.push(Step { duty: Duty.of(note), changes: changes.leading_to(note, @latest) })
  @latest = note
}
