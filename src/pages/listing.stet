// How one change is listed, wherever it's shown.
import diff
import extra/tui { Run, Style }
import ../changes { Change, Statement }
import ../look
import ../note { Handling }
import ./page { Block, aside, line, says }

internal fn change_blocks(change: Change) -> List<Block> {
  claim if change is :added(now) | :reordered(now) { says(result, now.words) }
  claim if change is :removed(was, reason, handling) {
    says(result, was.words)
      and says_last_words(result, handling)
      and (reason.is_empty() or says(result, reason))
  }

  statement = change.statement()
  words: List<Run> = match change {
    :altered(was, now) => differing_words(was.words, now.words, :added)
    else => [Run { text: statement.words }]
  }

  tag_style = if change is :removed(_, _, _) { look.warning } else { look.accent }
  section = section_run(statement)
  [Block { margin: look.margin_word(tag_of(change), tag_style), body: [section] + words }]
    + detail_blocks(change)
}

internal fn tag_of(change: Change) -> Str {
  match change {
    :added(_) => "new"
    :altered(was, now) if was.words != now.words => "changed"
    :altered(was, now) => if was.section.name == now.section.name { "limit" } else { "moved" }
    :reordered(_) => "moved"
    :removed(_, _, _) => "removed"
  }
}

internal fn section_run(statement: Statement) -> Run {
  Run { text: "{statement.section.name}: ", style: look.muted }
}

// What goes under a changed paragraph, to say how it was before or why it went.
internal fn detail_blocks(change: Change) -> List<Block> {
  match change {
    :added(_) => []
    :reordered(_) => [aside("", "to another place in its section")]
    :removed(_, reason, handling) => handling_blocks(handling)
      + [aside("reason", if reason.is_empty() { "none given" } else { reason })]
    :altered(was, now) => {
      var blocks = List<Block>()
      if was.words != now.words {
        body = differing_words(was.words, now.words, :removed)
        blocks.push(Block { margin: look.margin_word("was"), body })
      }

      if was.section != now.section {
        blocks.push(aside("was in", "{was.section.name}, {look.limit_label(was.section)}"))
      }

      blocks
    }
  }
}

fn handling_blocks(handling: Handling) -> List<Block> {
  match handling {
    :untouched => []
    :reworded(words) => [Block { margin: look.margin_word("became"), body: [Run { text: words }] }]
    :added => [aside("", "added and closed in the same shift")]
  }
}

// Returns the later text if `side` is :added, or the earlier if it's :removed, and highlights the
// words that only that one has.
internal fn differing_words(was: Str, now: Str, side: diff.ChangeKind) -> List<Run> {
  (same, different) = if side is :added {
    (Style {}, look.added)
  } else {
    (look.muted, look.dropped)
  }

  diff.words(was, now)
    .filter(segment => segment.kind is :same or segment.kind == side)
    .map(segment => Run {
      text: segment.text,
      style: if segment.kind is :same { same } else { different },
    })
}

internal fn under_removed(blocks: [Block]) -> List<Block> {
  if blocks.is_empty() { [] } else { [line(""), line("Removed", look.warning)] + blocks }
}

internal spec fn says_last_words(blocks: [Block], handling: Handling) -> Bool {
  if handling is :reworded(words) { says(blocks, words) } else { true }
}
