// What a paste from the terminal puts into the draft. It arrives with no stamps, and if it counted
// as just written, then copying with the mouse would make any old statement new.
import ./aged { AgedText, Glyph, Stamp }
import ./note { Paragraph }

pub type Target = new_paragraph | cursor | selection

// Returns the text to put there, which is empty if the paste does nothing. Each character has a
// stamp from `sources`, or else `unknown`.
pub fn text_for(target: Target, pasted: Str, sources: [Paragraph], unknown: Stamp) -> AgedText {
  // No character gets an age unless the draft has that character with that age.
  claim every glyph in result.glyphs { glyph.stamp == unknown or is_in(sources, glyph) }

  // The rules about spaces know only the plain one, so no other kind comes in from outside.
  claim every glyph in result.glyphs {
    glyph.char == ' ' or not glyph.char.is_space() or is_in(sources, glyph)
  }

  var lines = lines_of(pasted).map(line => dated_line(line, sources, unknown))

  // A last line break just ends a new paragraph. In an open one it leaves a space like any other,
  // which keeps what's typed or pasted next apart from what came before.
  if target is :new_paragraph and lines.last() == some(AgedText {}) { _ = lines.pop() }
  text = joined(lines, unknown)
  if not text.is_blank() { return text }

  // A paste with no words keeps others apart too, but doesn't replace any or make a paragraph.
  leaves_space = target is :cursor and not text.glyphs.is_empty()
  if leaves_space { AgedText.stamped(" ", unknown) } else { AgedText {} }
}

// `Str.lines` would lose the last line break, and a U+FEFF at the start of a copied paragraph.
fn lines_of(pasted: Str) -> List<Text> {
  pasted.replace("\r\n", "\n").replace("\r", "\n").split('\n').map(line => copy line)
}

// Lines are joined by spaces, since they're often the rows of one wrapped paragraph.
fn joined(lines: [AgedText], unknown: Stamp) -> AgedText {
  claim every glyph in result.glyphs {
    glyph == Glyph { char: ' ', stamp: unknown } or any line in lines { line.glyphs.has(glyph) }
  }

  var glyphs = List<Glyph>()
  for index, line in lines {
    if index > 0 and glyphs.last()?.char != some(' ') {
      glyphs.push(Glyph { char: ' ', stamp: unknown })
    }

    glyphs.extend(line.glyphs)
  }

  AgedText { glyphs }
}

// An exact copy of a paragraph keeps its invisible characters, or it would be a new wording. Any
// other line is taken as if it had none.
fn dated_line(line: Str, sources: [Paragraph], unknown: Stamp) -> AgedText {
  claim every glyph in result.glyphs {
    is_in(sources, glyph)
      or (glyph.stamp == unknown and (glyph.char == ' ' or not glyph.char.is_space()))
  }

  chars = line.char_list().map(char => if char.is_space() { ' ' } else { char })
  var text = AgedText { glyphs: chars.map(char => Glyph { char, stamp: unknown }) }
  if as_copy(text, sources) is some(exact) { return exact }
  text.glyphs.retain(glyph => not aged.is_invisible(glyph.char))
  as_copy(text, sources) else text
}

// Gives a line the stamps that it has in `sources`, if it's the whole of one of them. Part of a
// paragraph can say the opposite of it, as by leaving out a "not".
fn as_copy(line: AgedText, sources: [Paragraph]) -> AgedText? {
  (from, to) = word_range(line.glyphs)
  found = try oldest_copy(line.glyphs[from..to].map(glyph => glyph.char), sources)
  AgedText { glyphs: line.glyphs[..from] + found.glyphs + line.glyphs[to..] }
}

spec fn is_in(sources: [Paragraph], glyph: Glyph) -> Bool {
  any source in sources { source.text.glyphs.has(glyph) }
}

// Returns what's left without the spaces at either end.
fn word_range(glyphs: [Glyph]) -> (Size, Size) {
  spec start = result.0
  spec end = result.1
  claim start <= end <= glyphs.size
  claim every at, glyph in glyphs { start <= at < end or glyph.char.is_space() }
  claim start == end or not (glyphs[start].char.is_space() or glyphs[end - 1].char.is_space())

  first = glyphs.find_where(glyph => not glyph.char.is_space()) else return (0, 0)
  last = glyphs.find_last_where(glyph => not glyph.char.is_space()) else panic("there's a first")
  (first, last + 1)
}

fn says_just(source: Paragraph, chars: [Char]) -> Bool {
  spec words = word_range(source.text.glyphs)
  claim result == (source.text.glyphs[words.0..words.1].map(glyph => glyph.char) == chars)

  glyphs = source.text.glyphs
  (from, to) = word_range(glyphs)
  to - from == chars.size and every at in 0..chars.size { glyphs[from + at].char == chars[at] }
}

// There's no telling which copy was the one selected, so each character takes its oldest stamp.
fn oldest_copy(chars: [Char], sources: [Paragraph]) -> AgedText? {
  // Only a paragraph that says just this gives any ages, and one that does always gives them.
  claim (result is not none) == any source in sources { says_just(source, chars) }
  claim if result is some(text) {
    every glyph in text.glyphs {
      any source in sources { says_just(source, chars) and source.text.glyphs.has(glyph) }
    }
  }

  var found: AgedText? = none
  for source in sources {
    if not says_just(source, chars) { continue }
    (from, to) = word_range(source.text.glyphs)
    var candidate = source.text.excerpt(from, to)
    if found is some(other) {
      for at, glyph in other.glyphs {
        if is_older(glyph.stamp, candidate.glyphs[at].stamp) { candidate.glyphs[at] = glyph }
      }
    }

    found = candidate
  }

  found
}

fn is_older(one: Stamp, other: Stamp) -> Bool {
  one.origin is :pasted
    or (other.origin is not :pasted and (one.shift, one.at) < (other.shift, other.at))
}
