// The screens that are only read, as lists of blocks that the view wraps and scrolls.
import diff
import extra/tui { Run, Style }
import ./changes { Change, Statement }
import ./draft { Draft }
import ./look
import ./note { Note }

pub data Block { margin: Run? = none, body: List<Run> }

pub type Page = Frozen<List<Block>>

// What an operator sees before signing.
pub fn review(draft: Draft, note: Note) -> Page {
  before = changes.statements(draft.carried)
  found = changes.between(before, changes.statements(note.paragraphs), note.removed)
  intro = if found.is_empty() { "You've changed nothing." } else { "The next reader will be told:" }
  Frozen.of([line(intro), line("")] + found.flat_map(change => change_blocks(change)))
}

fn line(text: Str, style: Style = Style {}) -> Block { Block { body: [Run { text, style }] } }

fn aside(word: Str, text: Str) -> Block {
  Block { margin: look.margin_word(word), body: [Run { text, style: look.muted }] }
}

fn tag_of(change: Change) -> Str {
  match change {
    :added(_) => "new"
    :altered(was, now) if was.words != now.words => "changed"
    :altered(was, now) => if was.section.name == now.section.name { "limit" } else { "moved" }
    :reordered(_) => "moved"
    :removed(_, _) => "removed"
  }
}

fn change_blocks(change: Change) -> List<Block> {
  statement = change.statement()
  words: List<Run> = match change {
    :altered(was, now) => differing_words(was, now, :added)
    else => [Run { text: statement.words }]
  }

  tag_style = if change is :removed(_, _) { look.warning } else { look.accent }
  section = Run { text: "{statement.section.name}: ", style: look.muted }
  [Block { margin: look.margin_word(tag_of(change), tag_style), body: [section] + words }]
    + detail_blocks(change)
}

// What goes under a changed paragraph, to say how it was before or why it went.
fn detail_blocks(change: Change) -> List<Block> {
  match change {
    :added(_) => []
    :reordered(_) => [aside("", "to another place in its section")]
    :removed(_, reason) => [
      aside("why", if reason.is_empty() { "no reason given" } else { reason }),
    ]
    :altered(was, now) => {
      var blocks = List<Block>()
      if was.words != now.words {
        body = differing_words(was, now, :removed)
        blocks.push(Block { margin: look.margin_word("was"), body })
      }

      if was.section != now.section {
        blocks.push(aside("was in", "{was.section.name}, {look.limit_label(was.section)}"))
      }

      blocks
    }
  }
}

// Returns the later text if `side` is :added, or the earlier if it's :removed, and highlights the
// words that only that one has.
fn differing_words(was: Statement, now: Statement, side: diff.ChangeKind) -> List<Run> {
  (same, different) = if side is :added {
    (Style {}, look.added)
  } else {
    (look.muted, look.dropped)
  }

  diff.words(was.words, now.words)
    .filter(segment => segment.kind is :same or segment.kind == side)
    .map(segment => Run {
      text: segment.text,
      style: if segment.kind is :same { same } else { different },
    })
}
