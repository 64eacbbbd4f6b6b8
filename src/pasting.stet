// Dates the text that the terminal pastes. That arrives with no stamps, and if it counted as just
// written, then copying with the mouse would make any old statement new.
import unicode
import ./aged { AgedText, Glyph, Stamp }
import ./note { Paragraph }

// Fewer words than this could match the note by chance, and borrow an age that isn't theirs.
const min_words = 3

// A line that's found in `sources` gets the stamps that it has there. Any other gets `unknown`.
// Lines are joined by spaces, since they're often the rows of one wrapped paragraph.
pub fn date(pasted: Str, sources: [Paragraph], unknown: Stamp) -> AgedText {
  // No character gets an age unless the draft has that character with that age.
  claim every glyph in result.glyphs { glyph.stamp == unknown or is_in(sources, glyph) }

  // The rules about spaces know only the plain one, so no other kind comes in from outside.
  claim every glyph in result.glyphs {
    glyph.char == ' ' or not glyph.char.is_space() or is_in(sources, glyph)
  }

  var glyphs = List<Glyph>()
  for index, line in pasted.replace("\r\n", "\n").replace("\r", "\n").lines() {
    if index > 0 and glyphs.last()?.char != some(' ') {
      glyphs.push(Glyph { char: ' ', stamp: unknown })
    }

    chars = line.char_list().map(char => if char.is_space() { ' ' } else { char })
    found = if unicode.words(line).size >= min_words { oldest_copy(chars, sources) } else { none }
    glyphs.append(found?.glyphs else chars.map(char => Glyph { char, stamp: unknown }))
  }

  AgedText { glyphs }
}

spec fn is_in(sources: [Paragraph], glyph: Glyph) -> Bool {
  any source in sources { source.text.glyphs.has(glyph) }
}

// There's no telling which copy was the one selected, so each character takes its oldest stamp.
fn oldest_copy(chars: [Char], sources: [Paragraph]) -> AgedText? {
  claim if result is some(text) {
    every glyph in text.glyphs { is_in(sources, glyph) }
  }

  var found: AgedText? = none
  for source in sources {
    glyphs = source.text.glyphs
    for start in 0..=glyphs.size - chars.size {
      if not every at in 0..chars.size { glyphs[start + at].char == chars[at] } { continue }
      if not is_whole_words(glyphs, start, start + chars.size) { continue }
      var candidate = source.text.excerpt(start, start + chars.size)
      if found is some(other) {
        for at, glyph in other.glyphs {
          if is_older(glyph.stamp, candidate.glyphs[at].stamp) { candidate.glyphs[at] = glyph }
        }
      }

      found = candidate
    }
  }

  found
}

// Part of a word can say something else, as "safe" does in "unsafe", or "6" in "6.5". Only the
// punctuation after the last word may be left off.
fn is_whole_words(glyphs: [Glyph], from: Size, to: Size) -> Bool {
  is_punctuated = glyphs.get(to) is some(next) and next.char is '.' | ',' | ';' | ':'
  is_word_edge(glyphs, from)
    and (is_word_edge(glyphs, to) or (is_punctuated and is_word_edge(glyphs, to + 1)))
}

fn is_word_edge(glyphs: [Glyph], at: Size) -> Bool {
  at == 0 or at == glyphs.size or glyphs[at - 1].char == ' ' or glyphs[at].char == ' '
}

fn is_older(one: Stamp, other: Stamp) -> Bool {
  one.origin is :pasted
    or (other.origin is not :pasted and (one.shift, one.at) < (other.shift, other.at))
}
