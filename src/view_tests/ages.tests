// How ages are shown, and the warning that the clock is behind.
import system { FakeDisk }
import ../aged { AgedText, Stamp }
import ../helpers { draft_after, equipment, first_note, hour, store_after_ann, written }
import ../keyboard { ctrl_w, end, escape, left }
import ../store { Store }
import ./desk { Desk }
import ./moves { Edits }

with Fs, Disk, FileInfo, FileControl = FakeDisk.new()

// Bob files the second note at hour 200, unsigned, with a word of each age in one paragraph.
fn after_every_age() -> Desk {
  var text = written("@week ", 1)
  for (word, shift, at) in [
    ("@late ", 1, 120),
    ("@days ", 1, 140),
    ("@day ", 1, 170),
    ("@hours ", 1, 190),
    ("@mine ", 2, 199),
  ] {
    text.glyphs.append(AgedText.stamped(word, Stamp.new(shift, hour(at), :written)).glyphs)
  }

  text.glyphs.append(AgedText.stamped("@pasted", Stamp.new(2, hour(199), :pasted)).glyphs)
  var draft = draft_after(first_note(), "Bob"), store = store_after_ann()
  draft.add(0, equipment, text)
  expect store.file(draft.to_note(hour(200))) is none
  Desk.start(hour(200))
}

// Says how the terminal would draw each word that begins with @.
fn Desk.inks(edit self) -> List<Text> {
  @frame().runs().flat_map(row => row).flat_map(run => {
    shade = if run.style.color is :numbered(number) { "{number}" } else { "plain" }
    slant = if run.style.italic { " italic" } else { "" }
    line = if run.style.underline { " underlined" } else { "" }
    run.text.words()
      .filter(word => word.starts_with("@"))
      .map(word => "{word} {shade}{slant}{line}")
  })
}

fn expected_inks(is_bobs_shift: Bool) -> List<Text> {
  [
    "@week 242 italic underlined",
    "@late 246 underlined",
    "@days 246",
    "@day 251",
    "@hours 231",
    if is_bobs_shift { "@mine 120" } else { "@mine 231" },
    "@pasted 214 italic underlined",
  ]
}

test "a shift starts from the last note, and shows who wrote what" {
  var desk = Desk.with_bob_on_duty()
  expect desk.screen().contains("Shift 2 · Bob · 1 to confirm")
  expect desk.screen().contains("All of it: written by Ann in shift 1, Mon 4 Jan 2027 06:00")
  corrected = desk.press("e{ctrl_w}psi{escape}")
  expect corrected.contains("! 12h Inlet at 62 psi") and corrected.contains("1 to confirm")
  expect corrected.contains("Newest part: written by Bob in shift 2, Mon 4 Jan 2027 18:00")
  confirmed = desk.press("c")
  expect confirmed.contains("nothing overdue") and confirmed.contains("All of it: confirmed by Bob")
}

test "a briefing fades and underlines each word, whether or not its paragraph is marked" {
  var desk = after_every_age()
  (name, row) = each(("Ann", "! ? NEW @week"), ("Bob", "! ? @week"))
  expect desk.press("{name}\r").contains(row) and desk.inks() == expected_inks(false)
}

test "the draft fades and underlines each word" {
  var desk = after_every_age()
  expect desk.press("Cy\r\r").contains("! ? @week") and desk.inks() == expected_inks(false)
}

test "the history fades and underlines each word as it was then" {
  var desk = after_every_age()
  desk.now = hour(1000)
  expect desk.press("Cy\rh").contains("! ? @week") and desk.inks() == expected_inks(true)
}

test "a briefing that's left on the screen goes on aging" {
  var desk = Desk.with_bob_on_duty()
  expect desk.press("csYAnn\r").contains("now Inlet at 62 bar")
  desk.now = hour(17)
  expect desk.press("").contains("! 5h Inlet at 62 bar")

  // It also catches up after a look at the history, and stays where it was scrolled to.
  _ = desk.press("h")
  desk.now = hour(18)
  expect desk.press(escape).contains("! 6h Inlet at 62 bar")
  desk.session.resize((80, 8))
  expect desk.press(end).contains("18h Valve 7")
  desk.now = hour(19)
  expect desk.press("").contains("19h Valve 7")
}

const clock_is_behind = "Clock is behind the last note (Mon 4 Jan 2027 18:00). Ages may be too low."

test "a clock that's put back brings a warning, and doesn't stop a signature" {
  var desk = Desk.with_five_paragraphs()
  _ = desk.press("cjcsY")
  (back, is_warned) = each((20h, true), (4m, false))
  desk.now -= back
  for (keys, title) in [
    ("", "Shift handover"),
    ("Cy\r", "Handover for Cy"),
    ("\r", "Shift 3 · Cy"),
    ("c\tc\tc\tc\tcs", "Sign shift 3"),
  ] {
    shown = desk.press(keys)
    expect shown.contains(title) and shown.contains(clock_is_behind) == is_warned
  }

  expect desk.press("Y").contains("Shift 3 is signed.")
}

test "the clock's warning comes and goes without disturbing what's being typed" {
  var desk = Desk.after_first_note()
  _ = desk.press("Bb{left}")
  desk.now = hour(0)
  expect desk.press("o").contains("Ages may be too low.")
  desk.now = hour(1)
  expect desk.press("\r").contains("Handover for Bob") and not desk.screen().contains("too low")
}

test "every screen but the history warns just while the clock is behind the last note" (
  edits: Edits,
) {
  set_time_limit(120s)
  var desk = Desk.with_bob_on_duty()
  for keys in edits.map(move => move.keys) + [escape, "x", "{escape}oCy\r", "T"] {
    desk.now = hour(12)
    _ = desk.press(keys)
    last = Store.open("notes").read_last_note() else panic("Ann's note is there")
    for behind in [-20h, 0s, 5m, 5m + 1ms, 20h, 24h * 4000] {
      desk.now = last.ended - behind
      is_warned = behind > 5m and desk.app.screen is not :history(_, _, _)
      warning = "({desk.app.when(last.ended)}). Ages may be too low."
      expect desk.screen().contains(warning) == is_warned
    }
  }
}
