// How age is shown: the colors that text fades through, and the labels beside it.
import zone { Zone }
import extra/tui { Run, Style }
import ./aged { AgedText, Glyph, Shift, Stamp }
import ./note { Paragraph, Section }

// A gray only looks faded against a known background, so the program paints its own.
pub const paper = Style { color: :numbered(252), background: :numbered(234) }
pub const bar = Style { color: :numbered(255), background: :numbered(238), bold: true }
pub const muted = Style { color: :numbered(245) }
pub const accent = Style { color: :numbered(81), bold: true }
pub const warning = Style { color: :numbered(214), bold: true }
pub const struck = Style { color: :numbered(174), strike: true }
pub const added = Style { color: :numbered(231), background: :numbered(24), bold: true }
pub const dropped = Style { color: :numbered(224), background: :numbered(52), bold: true }

pub table Band | label: Str    | shade: u8 | is_italic: Bool {
  this_shift   | "this shift"  | 120       | false
  under_a_day  | "under a day" | 231       | false
  a_day        | "1 day"       | 251       | false
  days         | "2-6 days"    | 246       | false
  a_week       | "a week+"     | 242       | true
  unknown      | "age unknown" | 214       | true
}

// The point of view from which ages are told.
pub data Present { shift: Shift, now: Moment }

pub fn Band.of(stamp: Stamp, present: Present) -> Band {
  // Text never looks fresher than it is, and text of unknown age never looks fresh.
  spec hours = (present.now - stamp.at) / 1h
  claim (result is :unknown) == (stamp.origin is :pasted or stamp.at - present.now > 5m)
  claim match result {
    :this_shift => hours < 24 and stamp.shift == present.shift
    :under_a_day => hours < 24 and stamp.shift != present.shift
    :a_day => 24 <= hours < 48
    :days => 48 <= hours < 168
    :a_week => 168 <= hours
    :unknown => true
  }

  age = stamp.age(present.now) else return :unknown
  if age >= 168h { return :a_week }
  if age >= 48h { return :days }
  if age >= 24h { return :a_day }
  if stamp.shift == present.shift { :this_shift } else { :under_a_day }
}

pub fn Band.style(self) -> Style { Style { color: :numbered(@shade), italic: @is_italic } }

// The color always tells the age. What's past its limit is underlined as well.
pub fn glyph_style(glyph: Glyph, section: Section, present: Present) -> Style {
  claim result.color is :numbered(shade) and shade == Band.of(glyph.stamp, present).shade
  claim result.underline == note.is_past(glyph, section.limit_hours, present.now)

  Style {
    ..Band.of(glyph.stamp, present).style(),
    underline: glyph.is_overdue(section.limit(), present.now),
  }
}

// Returns a paragraph's text, in a run for each change of style.
pub fn aged_runs(paragraph: Paragraph, present: Present) -> List<Run> {
  // Every character is there, in the style of its own age.
  claim styled_chars(result) == paragraph.text.glyphs.map(
    glyph => (glyph.char, glyph_style(glyph, paragraph.section, present))
  )

  var runs = List<Run>()
  for at, glyph in paragraph.text.glyphs {
    invariant styled_chars(runs) == paragraph.text.glyphs[..at].map(
      each => (each.char, glyph_style(each, paragraph.section, present))
    )

    style = glyph_style(glyph, paragraph.section, present)
    if runs.last()?.style != some(style) { runs.push(Run { text: "", style }) }
    runs[runs.size - 1].text.push_char(glyph.char)
  }

  runs
}

spec fn styled_chars(runs: [Run]) -> [(Char, Style)] {
  last = runs.last() else return []
  styled_chars(runs[..runs.size - 1]) + last.text.char_list().map(char => (char, last.style))
}

pub fn when(moment: Moment, local: Zone) -> Text { local.format("%a %-d %b %Y %H:%M", moment) }

pub fn legend() -> List<Run> {
  bands = Band.all.filter(band => band is not :unknown)
  bands.map(band => Run { text: "■ {band.label}  ", style: band.style() })
    + [Run { text: "past its limit", style: Style { ..muted, underline: true } }]
}

pub fn age_label(age: Duration?) -> Text {
  known = age else return "?"
  if known >= 48h { return "{known / 24h}d" }
  if known >= 1h { return "{known / 1h}h" }
  if known >= 1m { "{known / 1m}m" } else { "now" }
}

// Returns the stamps of the visible characters, each once. Those of unknown age come first, and
// then the oldest.
pub fn stamps_by_age(text: AgedText, now: Moment) -> List<Stamp> {
  visible = text.glyphs.filter(glyph => glyph.char != ' ')
  Set.of(visible.map(glyph => glyph.stamp))
    .keys()
    .sorted_by(stamp => (stamp.age(now) is not none, stamp.at))
}

pub const margin_width = 8

// Goes beside a paragraph, with the age of its oldest text. It needs no colors to be read.
pub fn margin(paragraph: Paragraph, present: Present) -> Run {
  oldest = stamps_by_age(paragraph.text, present.now).first() else return margin_word("empty")
  label = age_label(oldest.age(present.now))
  if paragraph.is_overdue(present.now) { return margin_word("! {label}", warning) }
  margin_word(label, Band.of(oldest, present).style())
}

pub fn margin_word(word: Str, style: Style = muted) -> Run {
  Run { text: "{word.pad_start(margin_width - 1)} ", style }
}

// Goes on a row of its own under a paragraph. It starts in the margin, where no words can be.
pub fn unchanged_mark(stood: Duration) -> Run {
  Run { text: "  └ unchanged {stood / 24h}d", style: accent }
}

pub fn limit_label(section: Section) -> Text {
  hours = section.limit_hours
  if hours > 24 and hours % 24 == 0 { return "limit {hours / 24} days" }
  "limit {hours.with_noun("hour", "hours")}"
}

pub fn heading(section: Section) -> List<Run> {
  [
    Run { text: section.name, style: accent },
    Run { text: "  {limit_label(section)}", style: muted },
  ]
}
