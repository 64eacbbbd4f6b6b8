// Dates the text that the terminal pastes. That arrives with no stamps, and if it counted as just
// written, then copying with the mouse would make any old statement new.
import unicode
import ./aged { AgedText, Glyph, Stamp }
import ./note { Paragraph }

// A line that's the whole of one of `sources` gets the stamps that it has there, and any other gets
// `unknown`. Part of a paragraph can say the opposite of it, as by leaving out a "not".
// Lines are joined by spaces, since they're often the rows of one wrapped paragraph.
pub fn date(pasted: Str, sources: [Paragraph], unknown: Stamp) -> AgedText {
  // No character gets an age unless the draft has that character with that age.
  claim every glyph in result.glyphs { glyph.stamp == unknown or is_in(sources, glyph) }

  // The rules about spaces know only the plain one, so no other kind comes in from outside.
  claim every glyph in result.glyphs {
    glyph.char == ' ' or not glyph.char.is_space() or is_in(sources, glyph)
  }

  // `lines` would drop a U+FEFF from the start, which a copy of a whole paragraph has to keep.
  var glyphs = List<Glyph>()
  for index, line in with_line_feeds(pasted).trim_suffix("\n").split('\n').list() {
    if index > 0 and glyphs.last()?.char != some(' ') {
      glyphs.push(Glyph { char: ' ', stamp: unknown })
    }

    chars = with_plain_spaces(line)
    var dated = AgedText { glyphs: chars.map(char => Glyph { char, stamp: unknown }) }
    (from, to) = word_range(dated.glyphs)
    if oldest_copy(chars[from..to], sources) is some(found) { dated.replace(from, to, found) }
    glyphs.append(dated.glyphs)
  }

  AgedText { glyphs }
}

fn with_line_feeds(pasted: Str) -> Text { pasted.replace("\r\n", "\n").replace("\r", "\n") }

fn with_plain_spaces(line: Str) -> List<Char> {
  line.char_list().map(char => if char.is_space() { ' ' } else { char })
}

// A line that's the whole of one of `sources` keeps them, or the copy would be a new wording.
pub fn without_invisibles(pasted: Str, sources: [Paragraph]) -> Text {
  var kept = ""
  for index, line in with_line_feeds(pasted).split('\n').list() {
    if index > 0 { kept.push('\n') }
    words = with_plain_spaces(unicode.trim(line))
    is_copy = sources.any(source => says_just(source, words))
    for char in line.chars {
      if is_copy or not aged.is_invisible(char) { kept.push_char(char) }
    }
  }

  kept
}

// `date` puts a space between lines, but none after the last.
pub fn ends_in_line_break(pasted: Str) -> Bool { pasted.ends_with("\n") or pasted.ends_with("\r") }

spec fn is_in(sources: [Paragraph], glyph: Glyph) -> Bool {
  any source in sources { source.text.glyphs.has(glyph) }
}

// Returns what's left without the spaces at either end.
fn word_range(glyphs: [Glyph]) -> (Size, Size) {
  spec start = result.0
  spec end = result.1
  claim start <= end <= glyphs.size
  claim every at, glyph in glyphs { start <= at < end or glyph.char.is_space() }
  claim start == end or not (glyphs[start].char.is_space() or glyphs[end - 1].char.is_space())

  first = glyphs.find_where(glyph => not glyph.char.is_space()) else return (0, 0)
  last = glyphs.find_last_where(glyph => not glyph.char.is_space()) else panic("there's a first")
  (first, last + 1)
}

fn says_just(source: Paragraph, chars: [Char]) -> Bool {
  spec words = word_range(source.text.glyphs)
  claim result == (source.text.glyphs[words.0..words.1].map(glyph => glyph.char) == chars)

  glyphs = source.text.glyphs
  (from, to) = word_range(glyphs)
  to - from == chars.size and every at in 0..chars.size { glyphs[from + at].char == chars[at] }
}

// There's no telling which copy was the one selected, so each character takes its oldest stamp.
fn oldest_copy(chars: [Char], sources: [Paragraph]) -> AgedText? {
  // Only a paragraph that says just this gives any ages, and one that does always gives them.
  claim (result is not none) == any source in sources { says_just(source, chars) }
  claim if result is some(text) {
    every glyph in text.glyphs {
      any source in sources { says_just(source, chars) and source.text.glyphs.has(glyph) }
    }
  }

  var found: AgedText? = none
  for source in sources {
    if not says_just(source, chars) { continue }
    (from, to) = word_range(source.text.glyphs)
    var candidate = source.text.excerpt(from, to)
    if found is some(other) {
      for at, glyph in other.glyphs {
        if is_older(glyph.stamp, candidate.glyphs[at].stamp) { candidate.glyphs[at] = glyph }
      }
    }

    found = candidate
  }

  found
}

fn is_older(one: Stamp, other: Stamp) -> Bool {
  one.origin is :pasted
    or (other.origin is not :pasted and (one.shift, one.at) < (other.shift, other.at))
}
