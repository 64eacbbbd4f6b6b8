// What an operator sees before signing.
import extra/tui { Run }
import ../changes { Statement }
import ../draft { Draft }
import ../look
import ../note { Note }
import ../standing { Standing }
import ./listing { change_blocks, section_run }
import ./note_blocks { unchanged_block, unchanged_count }
import ./page { Block, Page, has_all, line }

pub fn build(draft: Draft, note: Note, standing: Standing) -> Page {
  claim every change in changes.since(changes.statements(draft.carried), note) {
    has_all(result.value, change_blocks(change))
  }

  found = changes.since(changes.statements(draft.carried), note)
  intro = if found.is_empty() { "You've changed nothing." } else { "The next reader will be told:" }
  listed = found.flat_map(change => change_blocks(change))
  Frozen.of([line(intro)] + after_gap(listed) + after_gap(unchanged_list(note, standing)))
}

fn after_gap(blocks: [Block]) -> List<Block> {
  if blocks.is_empty() { [] } else { [line("")] + blocks }
}

// The longest comes first, and ties are in the note's order.
fn unchanged_list(note: Note, standing: Standing) -> List<Block> {
  var found = List<(Statement, Duration)>()
  for paragraph in note.paragraphs {
    stood = standing.unchanged_for(paragraph.text, note.ended) else continue
    found.push((Statement.of(paragraph), stood))
  }

  found.sort_by(((statement, stood)) => (-stood, note.position_of(statement.section)))
  unchanged_count(found.size) + found.flat_map(((statement, stood)) => {
    body = [section_run(statement), Run { text: statement.words }]
    [Block { margin: look.margin_word(""), body }, unchanged_block(stood)]
  })
}
