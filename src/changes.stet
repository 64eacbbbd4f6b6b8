// What differs between two notes. Confirming a paragraph isn't a change, since it says the same.
import diff
import ./note { Handling, Id, Note, Paragraph, Removal, Section }

// What a paragraph says, without its ages.
pub data Statement { id: Id, section: Section, words: Text }

pub type Change =
  | added(Statement)
  | altered(before: Statement, after: Statement)  // in its words, its section or both
  | reordered(Statement)                          // within its section
  | removed(Statement, reason: Text, Handling)

pub fn Statement.of(paragraph: Paragraph) -> Statement {
  claim result.id == paragraph.id and result.section == paragraph.section
  claim result.words.char_list() == paragraph.text.glyphs.map(glyph => glyph.char)

  Statement { id: paragraph.id, section: paragraph.section, words: paragraph.text.plain() }
}

pub fn statements(paragraphs: [Paragraph]) -> List<Statement> {
  paragraphs.map(paragraph => Statement.of(paragraph))
}

// A note keeps its paragraphs in order only within each section. This lists them as they're shown.
pub fn statements_in(note: Note) -> List<Statement> {
  claim result.size == note.paragraphs.size
  claim every paragraph in note.paragraphs { result.has(Statement.of(paragraph)) }
  claim every statement in result {
    any paragraph in note.paragraphs { statement == Statement.of(paragraph) }
  }

  statements(note.paragraphs).sorted_by(statement => note.position_of(statement.section))
}

pub fn Change.statement(self) -> read Statement {
  match self {
    :added(statement)
      | :altered(_, statement)
      | :reordered(statement)
      | :removed(statement, _, _) => statement
  }
}

// `earlier` is the nearest note before this one that could be read. If one was lost in between,
// this note's own list may be all that's left of what it removed.
pub fn leading_to(note: Note, earlier: Note?) -> List<Change> {
  // Each paragraph is listed, unless the earlier note had it in the same words and section.
  claim every now in note.paragraphs {
    (earlier is some(last)
        and any was in last.paragraphs { Statement.of(was) == Statement.of(now) })
      or any change in result { brings(change, Statement.of(now)) }
  }

  // Whatever has gone is listed, whichever of the two notes records it.
  claim if earlier is some(last) {
    every was in last.paragraphs {
      (any now in note.paragraphs { now.id == was.id })
        or any change in result { drops(change, Statement.of(was)) }
    }
  }

  claim every removal in note.removed {
    (any now in note.paragraphs { now.id == removal.paragraph.id })
      or any change in result { drops(change, Statement.of(removal.paragraph)) }
  }

  // Nothing else is listed.
  claim every change in result {
    happened(
      change,
      if earlier is some(last) { statements_in(last) } else { [] },
      statements_in(note),
      note.removed,
    )
      or (change is :removed(_, _, _)
        and happened(change, recorded_as_removed(note), statements_in(note), note.removed))
  }

  since(if earlier is some(last) { statements_in(last) } else { [] }, note)
}

// Compares a note with what was known, and adds the removals that only the note itself records,
// such as of a paragraph that came and went in its shift.
pub fn since(known: [Statement], note: Note) -> List<Change> {
  claim between(known, statements_in(note), note.removed).is_prefix_of(result)
  claim every removal in note.removed {
    (any now in note.paragraphs { now.id == removal.paragraph.id })
      or any change in result { drops(change, Statement.of(removal.paragraph)) }
  }

  after = statements_in(note)
  unknown = recorded_as_removed(note).filter(was => not known.has(was))
  between(known, after, note.removed) + departures(unknown, after, note.removed)
}

fn recorded_as_removed(note: Note) -> List<Statement> {
  note.removed.map(removal => Statement.of(removal.paragraph))
}

// `removals` only says why and how each one went, so the notes needn't be consecutive.
pub fn between(before: [Statement], after: [Statement], removals: [Removal]) -> List<Change> {
  // Whatever the later note says was already said in the earlier one, or is listed.
  claim every now in after {
    before.has(now) or any change in result { brings(change, now) }
  }

  // Whatever has gone is listed as removed.
  claim every was in before {
    (any now in after { now.id == was.id }) or any change in result { drops(change, was) }
  }

  // Nothing is listed that didn't happen.
  claim every change in result { happened(change, before, after, removals) }

  arrivals(before, after) + departures(before, after, removals) + reorderings(before, after)
}

spec fn brings(change: Change, now: Statement) -> Bool {
  match change {
    :added(statement) | :altered(_, statement) => statement == now
    else => false
  }
}

spec fn drops(change: Change, was: Statement) -> Bool {
  change is :removed(statement, _, _) and statement == was
}

// Of a reordering, this says only that the paragraph stayed in its section.
spec fn happened(
  change: Change,
  before: [Statement],
  after: [Statement],
  removals: [Removal],
) -> Bool {
  match change {
    :added(now) => after.has(now) and every was in before { was.id != now.id }
    :altered(was, now) => before.has(was) and after.has(now) and was.id == now.id and was != now
    :reordered(now) => after.has(now)
      and any was in before { was.id == now.id and was.section.name == now.section.name }
    :removed(was, reason, handling) => before.has(was)
      and (every now in after { now.id != was.id })
      and is_recorded_for(was.id, reason, handling, removals)
  }
}

spec fn is_recorded_for(id: Id, reason: Str, handling: Handling, removals: [Removal]) -> Bool {
  if any removal in removals { removal.paragraph.id == id } {
    any removal in removals {
      removal.paragraph.id == id and removal.reason == reason and removal.handling == handling
    }
  } else {
    reason == "" and handling is :untouched
  }
}

fn arrivals(before: [Statement], after: [Statement]) -> List<Change> {
  after.filter(now => not before.has(now)).map(now => arrival(before, now))
}

fn arrival(before: [Statement], now: Statement) -> Change {
  if before.first_where(was => was.id == now.id) is some(was) {
    :altered(was, now)
  } else {
    :added(now)
  }
}

fn departures(before: [Statement], after: [Statement], removals: [Removal]) -> List<Change> {
  before.filter(was => not after.any(now => now.id == was.id)).map(was => {
    removal = removals.first_where(each => each.paragraph.id == was.id)
    Change.removed(was, removal?.reason else "", removal?.handling else :untouched)
  })
}

fn reorderings(before: [Statement], after: [Statement]) -> List<Change> {
  claim every change in result {
    change is :reordered(_) and happened(change, before, after, [])
  }

  var found = List<Change>()
  for name in Set.of(after.map(now => now.section.name)) {
    earlier = before.filter(was => was.section.name == name).map(was => was.id)
    later = after.filter(now => now.section.name == name)
    for step in diff.items(earlier, later.map(now => now.id)) {
      if step is :added(at) and earlier.has(later[at].id) { found.push(:reordered(later[at])) }
    }
  }

  found
}
