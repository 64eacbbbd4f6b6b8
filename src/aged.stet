// Text in which every character remembers when it was written or last confirmed.
import json { Json }

// Shifts are numbered from 1, in the order that they were worked.
pub type Shift = Int where it >= 1

// `pasted` is text that came from outside the notes, so nobody knows how old it really is.
pub type Origin = written | confirmed | pasted

pub data Stamp is Json { shift: Shift, at: Moment, origin: Origin }
pub data Glyph { char: Char, stamp: Stamp }
pub data AgedText { glyphs: List<Glyph> = [] }

// A run of text with one stamp. Text is saved as a list of these.
pub data Stretch is Json { text: Text, stamp: Stamp }

// A clock that's being corrected may step back this far without casting doubt on any text.
pub const clock_tolerance = 5m

// The time is rounded down so that a typed sentence is one or two stretches, and not one for each
// key.
pub fn Stamp.new(shift: Shift, now: Moment, origin: Origin) -> Stamp {
  // Text is never dated later than it was stamped, nor a minute earlier.
  claim result.at <= now and now - result.at < 1m
  claim result.shift == shift and result.origin == origin

  Stamp { shift, at: now.round_down(1m), origin }
}

// Returns none if the age is unknown. A date in the future comes from a clock that was wrong, and
// would otherwise keep its text young until that date.
pub fn Stamp.age(self, now: Moment) -> Duration? {
  if @origin is :pasted or @at - now > clock_tolerance { return none }
  max(now - @at, 0s)
}

// A space says nothing and can't be seen to fade, so it's never overdue.
pub fn Glyph.is_overdue(self, limit: Duration, now: Moment) -> Bool {
  if @char == ' ' { return false }
  age = @stamp.age(now) else return true
  age > limit
}

// These are dropped from what's typed or pasted, since nobody could see them to retype them.
pub fn is_invisible(char: Char) -> Bool {
  char is '\u{200b}' | '\u{200e}' | '\u{200f}' | '\u{2060}' | '\u{feff}'
}

pub fn AgedText.stamped(text: Str, stamp: Stamp) -> AgedText {
  claim every glyph in result.glyphs { glyph.stamp == stamp }
  claim result.glyphs.map(glyph => glyph.char) == text.char_list()

  AgedText { glyphs: text.char_list().map(char => Glyph { char, stamp }) }
}

pub fn AgedText.plain(self) -> Text {
  claim result.char_list() == @glyphs.map(glyph => glyph.char)

  var text = ""
  for glyph in @glyphs { text.push_char(glyph.char) }
  text
}

// Returns the words without spaces at either end or repeated spaces.
pub fn AgedText.wording(self) -> Text {
  claim result.char_list() == single_spaced(@glyphs.map(glyph => glyph.char))

  var text = ""
  for at, glyph in @glyphs {
    if glyph.char == ' ' { continue }
    if not text.is_empty() and @glyphs[at - 1].char == ' ' { text.push_char(' ') }
    text.push_char(glyph.char)
  }

  text
}

spec fn single_spaced(chars: [Char]) -> [Char] {
  last = chars.last() else return []
  before = chars[..chars.size - 1]
  words = single_spaced(before)
  if last == ' ' { return words }
  if before.last() == some(' ') and words.size > 0 { words + [' ', last] } else { words + [last] }
}

pub fn AgedText.is_blank(self) -> Bool { @glyphs.all(glyph => glyph.char == ' ') }

pub fn AgedText.excerpt(self, from: Size, to: Size) -> AgedText {
  require from <= to <= @glyphs.size

  // A copy has the stamps of its original.
  claim result.glyphs == @glyphs[from..to]

  AgedText { glyphs: copy @glyphs[from..to] }
}

// Every edit is one of these: typing, deleting, cutting and pasting.
pub fn AgedText.replace(edit self, from: Size, to: Size, inserted: AgedText) {
  require from <= to <= @glyphs.size

  // What's left of the old text keeps its stamps, and so does what's put in.
  claim @glyphs == (old @glyphs)[..from] + inserted.glyphs + (old @glyphs)[to..]

  @glyphs = @glyphs[..from] + inserted.glyphs + @glyphs[to..]
}

pub fn AgedText.restamp(edit self, stamp: Stamp) {
  claim @glyphs.size == (old @glyphs).size
  claim every at, glyph in @glyphs { glyph == Glyph { char: (old @glyphs)[at].char, stamp } }

  for edit glyph in @glyphs { glyph.stamp = stamp }
}

pub AgedText is StandIn {
  fn stand_in(self) -> List<Stretch> {
    var stretches = List<Stretch>()
    for glyph in @glyphs {
      if stretches.last()?.stamp != some(glyph.stamp) {
        stretches.push(Stretch { text: "", stamp: glyph.stamp })
      }

      stretches[stretches.size - 1].text.push_char(glyph.char)
    }

    stretches
  }

  fn from_stand_in(take stretches: List<Stretch>) -> AgedText? {
    AgedText {
      glyphs: stretches.flat_map(stretch => AgedText.stamped(stretch.text, stretch.stamp).glyphs),
    }
  }
}
