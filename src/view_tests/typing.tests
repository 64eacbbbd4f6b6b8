// What's typed is words until Esc, whatever Enter or Alt comes in between.
import system { FakeDisk }
import ../aged { Stamp }
import ../keyboard {
  alt_down, alt_home, alt_page_down, alt_shift_home, alt_shift_up, alt_up, backspace, ctrl_a,
  ctrl_z, delete, down, end, escape, home, left, page_down, page_up, right, shift_down, shift_right,
  shift_tab, shift_up, up,
}
import ../store { Store }
import ./desk { Desk, after_bursts }
import ./moves { Edits }

with Fs, Disk, FileInfo, FileControl = FakeDisk.new()

test "words that are typed after a blank line are words, and confirm nothing" {
  var desk = Desk.with_five_paragraphs()
  expect desk.press("e\r\rcheck again at noon{escape}").contains("2 to confirm")
  expect desk.section("Readings")
    == ["<1>Inlet at 64 bar", "<2>check again at noon", "<1>Tank 2 at 81%"]
  expect desk.press("s").contains("Not signed")
}

test "a blank line between two new paragraphs loses neither, and is no step to undo" {
  var desk = Desk.with_five_paragraphs()
  anns = desk.section("Equipment")
  _ = desk.press("jjjaCompressor K-1 tripped\r\rPump B is on standby{escape}")
  expect desk.section("Equipment")
    == anns + ["<2>Compressor K-1 tripped", "<2>Pump B is on standby"]
  _ = desk.press("u")
  expect desk.section("Equipment") == anns + ["<2>Compressor K-1 tripped"]
  _ = desk.press("u")
  expect desk.section("Equipment") == anns
}

test "a second Enter in an empty section starts no second paragraph" {
  var desk = Desk.with_five_paragraphs()
  expect desk.press("{end}\r\rcrane on site{escape}").contains("All of it: written by Bob")
  expect desk.section("General") == ["<2>crane on site"]
}

test "a paragraph whose words were just deleted can still be rewritten after Enter" {
  var desk = Desk.with_five_paragraphs()
  expect desk.press("r{backspace}\rInlet at 66 bar{escape}").contains("All of it: written by Bob")
  expect desk.section("Readings") == ["<2>Inlet at 66 bar", "<1>Tank 2 at 81%"]
  expect not desk.app.working().is_closed()
  expect desk.press("jcs").lines()[3..20].join("\n").trim_end() == """
     changed Readings: Inlet at 66 bar
         was Inlet at 64 bar
    """
}

test "Esc after Enter closes a paragraph whose words were deleted, and keeps its reason" {
  var desk = Desk.with_five_paragraphs()
  inlet = desk.press("r{backspace}\r{escape}")
  expect inlet.contains("closed Inlet at 64 bar") and inlet.contains("Closed.")
  valve = desk.press("jjjxdone\rr{backspace}\r{escape}")
  expect valve.contains("closed Valve 7 is locked shut") and valve.contains("Closed: done")
  expect desk.section("Readings") == ["<1>Inlet at 64 bar", "<1>Tank 2 at 81%"]
  expect desk.section("Equipment") == ["<1>Pump A is running", "<1>Valve 7 is locked shut"]
}

test "blank lines at the end don't stop the typing, and leave nothing in the note" {
  var desk = Desk.with_five_paragraphs()
  expect desk.press("jjjaFlare pilot relit\r \r\r").contains("\n Esc done")
  expect desk.press(escape).contains("▌    now Flare pilot relit")
  expect desk.section("Equipment")[2..] == ["<2>Flare pilot relit"]
  expect desk.press("\tc\tcsY").contains("Shift 2 is signed.")
  expect Store.open("notes").read_note(2).paragraphs.size == 6
  expect desk.press("Ann\r").contains("made 1 change")
}

// A terminal sends Alt and a key as Esc and that key. If the key isn't a command, Alt was meant.
test "most commands do the same however soon they follow Esc, and Alt with any other key is no Esc" {
  var desk = Desk.with_bob_on_duty()
  _ = desk.press("jypj{each("", "r", "e hot")}")
  is_typing = desk.app.working().typing is not none
  arrows: List<Text> = [up, down, shift_up, shift_down]
  navigation = arrows + [home, end, page_up, page_down, "\t", "\r"]
  others: List<Text> = [right, left, delete, shift_right, ctrl_z]
  keys = List.filled_by(96, at => "{Char(u8(32 + at))}") + navigation + others

  for key in keys {
    together = after_bursts(desk.app, ["{escape}{key}"])
    apart = after_bursts(desk.app, [escape, key])
    if key == "b" or (is_typing and navigation.has(key)) {
      // These are commands, but Alt-b may be Option-Left, and a typist may press the others.
      expect together == after_bursts(desk.app, [])
    } else if apart != after_bursts(desk.app, [escape]) {
      expect (key, together) == (key, apart)
    } else {
      expect (key, together.1?.typing is none) == (key, desk.app.working().typing is none)
    }
  }
}

test "the letters after Alt-Up, Alt-Enter and their like are still words" {
  var desk = Desk.with_pump_stopped()
  _ = desk.press("je")
  before = copy desk.app.working()
  with_alt: List<Text> = [alt_up, alt_down, alt_shift_up, alt_home, alt_shift_home, alt_page_down]
  after_escape = [up, shift_down, end, page_up, shift_tab, "\t", "\r"].map(key => "{escape}{key}")
  desk.session.send_keys(each(with_alt + after_escape))
  expect desk.screen().contains("Esc done") and desk.app.working() == before
  _ = desk.press(" back{escape}")
  expect desk.section("Equipment")
    == ["<2>Pump A is stopped for a seal change", "<1>Valve 7 is locked shut<3> back"]
}

test "whatever came before, the letters after e, Enter or r are words" (edits: Edits) {
  set_time_limit(120s)
  var desk = Desk.with_bob_on_duty()
  letters = List.filled_by(94, at => "{Char(u8(33 + at))}").join("")
  for move in edits { _ = desk.press(move.keys) }
  _ = desk.press(escape)
  if desk.app.screen is not :editing { return }
  _ = desk.press(each("", "x\r{escape}"))  // This tries the paragraph both open and closed.

  before = desk.app.working().draft.paragraphs
  for key in ["e", "\r", "r"] {
    editor = after_bursts(desk.app, [key, letters]).1 else panic("the shift is still under way")
    open = editor.paragraph() else panic("a paragraph is selected")
    kept = if key == "r" { "" } else { desk.app.working().paragraph()?.text.plain() else "" }
    expect open.text.plain() == kept + letters
    expect editor.draft.paragraphs.filter(each => each.id != open.id)
      == before.filter(each => each.id != open.id)
  }
}

// Each group of letters would do harm as commands.
table Stroke | keys: Text {
  enter      | "\r"
  space      | " "
  confirm    | "check"
  undo       | "up"
  leave      | "xshoq"
  erase      | "{ctrl_a}{backspace}"
}

type Strokes = List<Stroke> where it.size <= 20

test "until Esc, all that's typed is kept as words, wherever Enter comes in it" (
  edits: Edits,
  strokes: Strokes,
) {
  set_time_limit(120s)
  var desk = Desk.with_bob_on_duty()
  for move in edits { _ = desk.press(move.keys) }
  _ = desk.press(escape)
  if desk.app.screen is not :editing { return }
  _ = desk.press(each("e", "a", "x\r{escape}e"))  // The last closes it first, or reopens it.

  // `lines` has the words of the paragraph that was opened, and of each that's started below it.
  opened = copy desk.app.working()
  first = opened.spot().paragraph else panic("a paragraph is open")
  var lines: List<Text> = [opened.draft.paragraphs[first].text.plain()]
  for stroke in strokes {
    (before, last) = (copy desk.app.working(), lines.size - 1)
    expect desk.press(stroke.keys).contains("Esc done")
    match stroke {
      :enter if lines[last].is_blank() => expect desk.app.working() == before
      :enter => lines.push("")
      :erase => lines[last] = ""
      else => lines[last] += stroke.keys
    }

    paragraphs = desk.app.working().draft.paragraphs
    below = first + lines.size
    expect paragraphs[first..below].map(paragraph => paragraph.text.plain()) == lines
    expect paragraphs[..first] == opened.draft.paragraphs[..first]
    expect paragraphs[below..] == opened.draft.paragraphs[first + 1..]

    // Nothing is confirmed: each character is as old as it was, or has just been written.
    for glyph in paragraphs[first..below].flat_map(paragraph => paragraph.text.glyphs) {
      expect glyph.stamp == Stamp.new(opened.draft.shift, desk.now, :written)
        or opened.draft.paragraphs[first].text.glyphs.has(glyph)
    }
  }
}
