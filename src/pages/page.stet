// A screen that's only read is a list of blocks, which the view wraps and scrolls.
import extra/tui { Run, Style }
import ../look

pub data Block { margin: Run? = none, body: List<Run> }

pub type Page = Frozen<List<Block>>

internal fn line(text: Str, style: Style = Style {}) -> Block {
  Block { body: [Run { text, style }] }
}

internal fn aside(word: Str, text: Str) -> Block {
  Block { margin: look.margin_word(word), body: [Run { text, style: look.muted }] }
}

internal spec fn says(blocks: [Block], text: Str) -> Bool {
  any block in blocks {
    any run in block.body { run.text == text }
  }
}

internal spec fn has_all(blocks: [Block], wanted: [Block]) -> Bool {
  every block in wanted { blocks.has(block) }
}
