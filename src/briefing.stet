// What an incoming operator has to be told: all that has happened since they were last on duty.
import ./aged { Shift }
import ./changes { Change, Statement }
import ./note { Id, Note }
import ./occasion { Occasion }
import ./operator
import ./store { Duty, Store, note_was_read }

// What one shift did to the note. `earlier` is the note that its own was compared with. If any were
// lost in between, `occasion` covers their shifts too, since the changes may be theirs.
pub type Step {
  pub readonly occasion: Occasion,
  pub readonly is_filed: Bool,
  pub readonly changes: List<Change>,
  pub readonly own_removals: List<Id>,
  note: ProofOnly<Note>,
  earlier: ProofOnly<Note?>,
}
  claim @occasion.duty == Duty.of(@note) and @changes == changes.leading_to(@note, @earlier)
  claim @occasion.earliest == if @earlier is some(note) { note.shift + 1 } else { 1 }
  claim @own_removals == @note.removed.map(removal => removal.paragraph.id)

// A removal that the shift's own note lists was made in that shift, whatever was lost before it.
pub fn Step.occasion_of_removal(self, id: Id) -> Occasion {
  duty = @occasion.duty
  if @own_removals.has(id) { Occasion { earliest: duty.shift, duty } } else { @occasion }
}

// `known` is what the note said before the first step, which is `start`, and `gaps` are the shifts
// whose notes couldn't be read. `maybe_own` counts any such notes from before `start` that may be
// the reader's last. `is_newcomer` is set only if it's certain that they have no earlier shift.
pub type Briefing {
  pub readonly last_duty: Duty?,
  pub readonly is_newcomer: Bool,
  pub readonly known: List<Statement> = [],
  pub readonly steps: List<Step> = [],
  pub readonly gaps: List<Shift> = [],
  pub readonly maybe_own: Int = 0,
  pub readonly latest: Note? = none,
  start: ProofOnly<Note?> = proof_only(none),
}
  claim if @start is some(note) { @known == changes.statements_in(note) } else { @known.is_empty() }

  // Each step begins where the one before it ended, so no change can fall between two.
  claim every at, step in @steps {
    step.earlier == if at == 0 { @start } else { some(@steps[at - 1].note) }
  }
  claim @latest == if @steps.last() is some(step) { some(step.note) } else { @start }

// Covers all of the steps' changes together. Returns none if there are no steps.
pub fn Briefing.occasion(self) -> Occasion? {
  last = try @steps.last()
  Occasion { earliest: @steps[0].occasion.earliest, duty: last.occasion.duty }
}

// Returns the last shift that this operator knows about, or 0. A newcomer has no last duty, and is
// told what the last signed note and any after it changed.
spec fn last_known_by(name: Str, duties: [Duty]) -> Int {
  if duties.last_where(duty => operator.is_same(duty.operator, name)) is some(own) {
    return own.shift
  }

  if duties.last_where(duty => duty.is_signed) is some(signed) { signed.shift - 1 } else { 0 }
}

spec fn Briefing.covers(self, shift: Int) -> Bool {
  (any gap in @gaps { gap == shift }) or any step in @steps { step.occasion.duty.shift == shift }
}

// `unfinished` is the draft of an operator who left without signing.
pub fn Briefing.for_operator(name: Str, store: Store, unfinished: Note?) -> Briefing {
  spec since = last_known_by(name, store.duties.values())

  // However long they were away, each shift since has a step or is named as a gap.
  claim if succeeds {
    every shift in since + 1..=store.last_shift { result.covers(shift) }
  }

  claim if succeeds and unfinished is some(note) {
    result.steps.last() is some(step) and step.note == note
  }

  // It starts from the note that they knew, and has the later ones in order, as they were read.
  claim if succeeds and 1 <= since <= store.last_shift {
    result.gaps.has(since) or result.start is not none
  }

  claim if succeeds and result.start is some(start) {
    start.shift == since and note_was_read(start)
  }

  claim if succeeds {
    every at, step in result.steps {
      if unfinished is none or at < result.steps.size - 1 {
        note_was_read(step.note)
          and step.occasion.duty.shift
            > if at == 0 { since } else { result.steps[at - 1].occasion.duty.shift }
      }
    }
  }

  // Only a note that can't be read is left out, or stops the briefing.
  claim if succeeds {
    every shift in result.gaps { Store.read_note(_, shift) failed _ }
  }

  claim if fails { Store.read_note(_, store.last_shift) failed _ }

  duties = store.duties.values()
  last_duty = duties.last_where(duty => operator.is_same(duty.operator, name))
  last_signed = duties.last_where(duty => duty.is_signed)?.shift else 1
  last_known = last_duty?.shift else (last_signed - 1)
  maybe_own = if last_duty is none { store.lost_before(last_known) } else { 0 }
  is_newcomer = last_duty is none and store.has_every_note()

  var briefing = Briefing { last_duty, is_newcomer, maybe_own }
  for shift in max(last_known, 1)..=store.last_shift {
    invariant every done in since + 1..shift { briefing.covers(done) }
    invariant every step in briefing.steps {
      since < step.occasion.duty.shift < shift and note_was_read(step.note)
    }

    invariant every at in 1..briefing.steps.size {
      briefing.steps[at - 1].occasion.duty.shift < briefing.steps[at].occasion.duty.shift
    }

    note = store.read_note(shift) catch e {
      if shift == store.last_shift { fail e }
      briefing.gaps.push(shift)
      continue
    }

    if shift == last_known { briefing.start_from(note) } else { briefing.add_step(note, true) }
  }

  if unfinished is some(note) { briefing.add_step(note, false) }
  briefing
}

fn Briefing.start_from(edit self, take note: Note) {
  proved require @steps.is_empty()

  @known = changes.statements_in(note)
  @start = proof_only(note)
  @latest = note
}

fn Briefing.add_step(edit self, take note: Note, is_filed: Bool) {
  @steps.push(Step {
    occasion: Occasion { earliest: (@latest?.shift else 0) + 1, duty: Duty.of(note) },
    is_filed,
    changes: changes.leading_to(note, @latest),
    own_removals: note.removed.map(removal => removal.paragraph.id),
    note: proof_only(note),
    earlier: proof_only(@latest),
  })

  @latest = note
}
