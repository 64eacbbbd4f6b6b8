// How a page shows a note's paragraphs, with their ages and how long they've stood.
import ../look { Present }
import ../note { Note, Paragraph }
import ./page { Block, has_all, line }

internal fn by_section(note: Note, blocks_for: fn(Paragraph) -> List<Block>) -> List<Block> {
  claim every paragraph in note.paragraphs {
    if note.sections.has(paragraph.section) { has_all(result, blocks_for(paragraph)) }
  }

  note.sections.flat_map(section => {
    paragraphs = note.paragraphs.filter(paragraph => paragraph.section == section)
    if paragraphs.is_empty() { return [] }
    [line(""), Block { body: look.heading(section) }]
      + paragraphs.flat_map(paragraph => blocks_for(paragraph))
  })
}

internal fn aged_block(paragraph: Paragraph, present: Present) -> Block {
  claim is_aged(result, paragraph, present)

  Block { margin: look.margin(paragraph, present), body: look.aged_runs(paragraph, present) }
}

internal fn unchanged_block(stood: Duration) -> Block {
  Block { body: [look.unchanged_mark(stood)] }
}

internal fn unchanged_count(count: Int) -> List<Block> {
  if count == 0 { return [] }
  [line("{count.with_noun("paragraph", "paragraphs")} unchanged for over a week.")]
}

internal spec fn shows_ages(blocks: [Block], note: Note, present: Present) -> Bool {
  every paragraph in note.paragraphs {
    if note.sections.has(paragraph.section) {
      any block in blocks { is_aged(block, paragraph, present) }
    }
  }
}

// A tag may come before the paragraph's own text.
internal spec fn is_aged(block: Block, paragraph: Paragraph, present: Present) -> Bool {
  runs = look.aged_runs(paragraph, present)
  block.margin == some(look.margin(paragraph, present))
    and block.body.size >= runs.size
    and block.body[block.body.size - runs.size..] == runs
}
