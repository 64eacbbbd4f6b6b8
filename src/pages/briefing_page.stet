// What an incoming operator reads: a summary, what has been removed, the note with its changes
// marked, and then what each shift did.
import zone { Zone }
import extra/tui { Run }
import ../briefing { Briefing, Step }
import ../changes { Change }
import ../labels
import ../look { Present }
import ../note { Id, Note, Paragraph }
import ../occasion { Occasion }
import ../standing { Standing }
import ./listing { change_blocks, detail_blocks, says_last_words, tag_of, under_removed }
import ./note_blocks {
  aged_block, by_section, is_aged, shows_ages, unchanged_block, unchanged_count,
}
import ./page { Block, Page, aside, has_all, line, says }

pub fn build(briefing: Briefing, standing: Standing, present: Present, zone: Zone) -> Page {
  // What any missed shift removed is there in its own words, with the reason and who did it.
  claim tells_removals(result.value, briefing)

  // After more than one shift, each one's changes are listed, so what came and went is there too.
  claim if briefing.steps.size > 1 { lists_changes(result.value, briefing) }

  // The whole note is there in the colors of its ages, and whatever differs from the note that the
  // reader knew is marked, with how it was.
  claim if briefing.latest is some(note) { shows_ages(result.value, note, present) }
  claim if briefing.latest is some(note) {
    shows_marks(
      result.value,
      note,
      changes.between(briefing.known, changes.statements_in(note), []),
      present,
    )
  }

  latest =
    briefing.latest else return Frozen.of([line("There are no notes yet. Yours is the first.")])
  net = changes.between(briefing.known, changes.statements_in(latest), [])
  body = marked_note(latest, net, altered_ids(briefing), standing, present)
  unchanged =
    latest.paragraphs.count(each => standing.unchanged_for(each.text, present.now) is not none)
  top = summary(briefing, zone) + unchanged_count(unchanged)
  Frozen.of(top + removals(briefing) + body + shift_by_shift(briefing, zone))
}

fn summary(briefing: Briefing, zone: Zone) -> List<Block> {
  var blocks: List<Block> = [
    line(last_duty_sentence(briefing, zone)),
    line(count_sentence(briefing)),
  ]

  for step in briefing.steps {
    duty = step.occasion.duty
    if duty.is_signed { continue }
    blocks.push(line("{duty.operator} didn't sign shift {duty.shift}.", look.warning))
  }

  for shift in briefing.gaps {
    blocks.push(
      line("Shift {shift}'s note can't be read, so changes may be missing.", look.warning)
    )
  }

  if briefing.maybe_own > 0 {
    notes = briefing.maybe_own.with_noun("earlier note", "earlier notes")
    blocks.push(
      line("{notes} can't be read. If you wrote one, changes may be missing.", look.warning)
    )
  }

  blocks
}

fn last_duty_sentence(briefing: Briefing, zone: Zone) -> Text {
  match briefing.last_duty {
    some(duty) =>
      "You were last on duty in shift {duty.shift}, until {look.when(duty.ended, zone)}."
    none if briefing.is_newcomer =>
      "You have no earlier shift under this name, so read all of the note."
    none => "No earlier shift was found under this name, so read all of the note."
  }
}

fn count_sentence(briefing: Briefing) -> Text {
  occasion = briefing.occasion() else return "Nothing has changed since."
  count = briefing.steps.sum(step => step.changes.size).with_noun("change", "changes")
  if occasion.operator() is some(name) { return "{name} made {count} {occasion.shifts_label()}." }
  listed = if briefing.steps.size > 1 { ", which are also listed at the end" } else { "" }
  "Shifts {occasion.earliest} to {occasion.duty.shift} made {count}{listed}."
}

fn removals(briefing: Briefing) -> List<Block> {
  claim tells_removals(result, briefing)

  under_removed(
    briefing.steps.flat_map(step => step.changes.flat_map(change => removal_blocks(change, step)))
  )
}

fn removal_blocks(change: Change, step: Step) -> List<Block> {
  claim tells_removal(result, change, step)

  :removed(was, _, _) = change else return []
  change_blocks(change) + [aside("by", remover_of(was.id, step))]
}

fn remover_of(id: Id, step: Step) -> Text {
  // The operator is named if their own note lists the removal, or no note was lost before it.
  spec duty = step.occasion.duty
  claim if step.own_removals.has(id) or step.occasion.earliest == duty.shift {
    result == "{duty.operator} in shift {duty.shift}"
  }

  occasion = step.occasion_of_removal(id)
  "{occasion.operator() else "someone"} {occasion.shifts_label()}"
}

// A reordering doesn't count, since either of two paragraphs that swap places may be listed for it.
fn altered_ids(briefing: Briefing) -> Set<Id> {
  all = briefing.steps.flat_map(step => step.changes)
  Set.of(all.filter(change => change is not :reordered(_)).map(change => change.statement().id))
}

// `net` compares the note with the one that the reader knew, and `touched` has every paragraph
// whose words or section any shift changed on the way.
fn marked_note(
  note: Note,
  net: [Change],
  touched: Set<Id>,
  standing: Standing,
  present: Present,
) -> List<Block> {
  claim shows_ages(result, note, present)
  claim shows_marks(result, note, net, present)

  by_section(note, paragraph => marked_blocks(paragraph, net, touched, standing, present))
}

fn marked_blocks(
  paragraph: Paragraph,
  net: [Change],
  touched: Set<Id>,
  standing: Standing,
  present: Present,
) -> List<Block> {
  claim result.size > 0 and is_aged(result[0], paragraph, present)
  claim marks(result, paragraph, net, present)
  claim if standing.unchanged_for(paragraph.text, present.now) is some(stood) {
    result.get(1) == some(unchanged_block(stood))
  }

  found = net.filter(change => change.statement().id == paragraph.id)
  var block = aged_block(paragraph, present)
  var below = List<Block>()
  if standing.unchanged_for(paragraph.text, present.now) is some(stood) {
    below.push(unchanged_block(stood))
  }

  if found.is_empty() and not touched.has(paragraph.id) { return [block] + below }
  tag = if found.is_empty() {
    "changed back"
  } else {
    found.map(change => tag_of(change)).join(" and ")
  }

  block.body = [Run { text: tag.upper_ascii(), style: look.added }, Run { text: " " }] + block.body
  [block] + below + found.flat_map(change => detail_blocks(change))
}

// One shift's changes are already all marked in the note.
fn shift_by_shift(briefing: Briefing, zone: Zone) -> List<Block> {
  claim if briefing.steps.size > 1 { lists_changes(result, briefing) }

  if briefing.steps.size <= 1 { return [] }
  briefing.steps.flat_map(step => {
    found = step.changes.flat_map(change => change_blocks(change))
    [line(""), line(step_label(step, zone), look.accent)]
      + if found.is_empty() {
        [aside("", "no changes")]
      } else {
        doubt_blocks(step.occasion) + found
      }
  })
}

fn step_label(step: Step, zone: Zone) -> Text {
  duty = step.occasion.duty
  if step.is_filed {
    labels.duty_label(duty, zone)
  } else {
    labels.draft_label(duty.shift, duty.operator)
  }
}

// A lost note's changes are listed under the next shift, but mustn't pass for that operator's.
fn doubt_blocks(occasion: Occasion) -> List<Block> {
  if occasion.operator() is not none { return [] }
  [line("Each of these was made {occasion.label()}.", look.warning)]
}

spec fn tells_removals(blocks: [Block], briefing: Briefing) -> Bool {
  every step in briefing.steps {
    every change in step.changes { tells_removal(blocks, change, step) }
  }
}

spec fn tells_removal(blocks: [Block], change: Change, step: Step) -> Bool {
  if change is :removed(was, reason, handling) {
    says(blocks, was.words)
      and says_last_words(blocks, handling)
      and (reason.is_empty() or says(blocks, reason))
      and says(blocks, remover_of(was.id, step))
  } else {
    true
  }
}

spec fn lists_changes(blocks: [Block], briefing: Briefing) -> Bool {
  every step in briefing.steps {
    every change in step.changes { has_all(blocks, change_blocks(change)) }
  }
}

spec fn shows_marks(blocks: [Block], note: Note, net: [Change], present: Present) -> Bool {
  every paragraph in note.paragraphs {
    if note.sections.has(paragraph.section) { marks(blocks, paragraph, net, present) }
  }
}

spec fn marks(blocks: [Block], paragraph: Paragraph, net: [Change], present: Present) -> Bool {
  every change in net {
    if change.statement().id == paragraph.id {
      (any block in blocks { is_marked(block, paragraph, present) })
        and has_all(blocks, detail_blocks(change))
    }
  }
}

spec fn is_marked(block: Block, paragraph: Paragraph, present: Present) -> Bool {
  is_aged(block, paragraph, present) and block.body.size > 0 and block.body[0].style == look.added
}
