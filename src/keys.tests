import system { FakeDisk }
import zone { Zone }
import extra/tui { InputParser }
import ./aged { AgedText, Glyph, Stamp }
import ./helpers { bobs_editor, draft_after, first_note, hour, marked, new_store, written }
import ./keyboard { ctrl_shift_left, ctrl_v, ctrl_x, escape }
import ./note { Paragraph }
import ./sheet { Viewport }

with Fs, Disk, FileInfo, FileControl = FakeDisk.new()

// Handles the event in a program that has this editor, and an empty folder.
fn apply(edit editor: Editor, event: Event, columns: Int, now: Moment) -> Bool {
  var app = App { store: new_store(), zone: Zone.new_utc(), editor, viewport: Viewport { columns } }
  is_handled = handle(edit app, event, now)
  editor = copy app.working()
  is_handled
}

// Bob types these bytes at the start of the second shift. Returns the paragraphs that he'd hand on.
fn after_typing(bytes: Str) -> List<Text> {
  var editor = bobs_editor(), parser = InputParser.new(1000)
  parser.push(bytes)
  parser.flush()
  while parser.next_without_alt() is some(event) { expect apply(edit editor, event, 70, hour(12)) }
  editor.draft.to_note(hour(12)).paragraphs.map(paragraph => marked(paragraph.text))
}

const pump = "<1>Pump A is running"
const valve = "<1>Valve 7 is locked shut"

test "c confirms one paragraph, r rewrites one, and u takes either back" {
  expect after_typing("c") == ["<2>Inlet at 62 bar", pump, valve]
  expect after_typing("rInlet at 64{escape}") == ["<2>Inlet at 64", pump, valve]
  expect after_typing("cjrStopped{escape}uu") == after_typing("")
}

test "Enter goes on to a new paragraph, and a second Enter does nothing" {
  expect after_typing("aTank 1\rcold\r\rkk")
    == ["<1>Inlet at 62 bar", "<2>Tank 1", "<2>cold", "<2>kk", pump, valve]
}

test "words that are cut from one paragraph keep their age in another" {
  expect after_typing("je{ctrl_shift_left}{ctrl_x}off{escape}je, {ctrl_v}{escape}")
    == ["<1>Inlet at 62 bar", "<1>Pump A is <2>off", "{valve}<2>, <1>running"]
}

test "a copy made before a confirmation is still old" {
  expect after_typing("ycp") == ["<2>Inlet at 62 bar", "<1>Inlet at 62 bar", pump, valve]
}

test "a closed paragraph can't be confirmed" {
  var editor = bobs_editor()
  editor.close("")
  closed = copy editor.draft
  expect apply(edit editor, :key(:char('c'), :plain), 70, hour(12))
  expect editor.draft == closed and editor.typing is none
}

test "pasting nothing changes nothing" {
  expect after_typing("pr{ctrl_v}{escape}") == after_typing("")
}

// While a paragraph is open, the letters are typed. Otherwise they're commands.
table Press    | key: Key   | mods: Mods {
  c            | :char('c') | :plain
  e            | :char('e') | :plain
  r            | :char('r') | :plain
  a            | :char('a') | :plain
  y            | :char('y') | :plain
  p            | :char('p') | :plain
  u            | :char('u') | :plain
  space        | :char(' ') | :plain
  enter        | :enter     | :plain
  escape       | :escape    | :plain
  tab          | :tab       | :plain
  up           | :up        | :plain
  down         | :down      | :plain
  shift_up     | :up        | :shift
  shift_down   | :down      | :shift
  page_up      | :page_up   | :plain
  page_down    | :page_down | :plain
  home         | :home      | :plain
  left         | :left      | :plain
  select_left  | :left      | :ctrl_shift
  select_right | :right     | :shift
  word_right   | :right     | :ctrl
  backspace    | :backspace | :plain
  delete       | :delete    | :plain
  ctrl_w       | :char('w') | :ctrl
  ctrl_a       | :char('a') | :ctrl
  ctrl_c       | :char('c') | :ctrl
  ctrl_x       | :char('x') | :ctrl
  ctrl_v       | :char('v') | :ctrl
  ctrl_z       | :char('z') | :ctrl
}

type Presses = List<Press> where it.size <= 80

// What a key found: the paragraphs, the selected one, and the selected part of that.
data Before {
  paragraphs: List<Paragraph>,
  paragraph: Paragraph?,
  is_closed: Bool,
  selection: (Size, Size)?,
}

// Returns the paragraphs' texts, in an order that moving them doesn't change.
fn texts(paragraphs: [Paragraph]) -> List<AgedText> {
  paragraphs
    .sorted_by(each => (each.id.shift, each.id.serial))
    .map(each => each.text)
    .filter(text => not text.is_blank())
}

fn Before.texts_with(self, glyphs: [Glyph]) -> List<AgedText> {
  texts(@paragraphs.map(each => if @paragraph?.id == some(each.id) {
    Paragraph { ..each, text: AgedText { glyphs } }
  } else {
    each
  }))
}

// Checks a key that was pressed in an open paragraph, and didn't undo or finish.
fn check_typing(
  press: Press,
  before: Before,
  after: [Paragraph],
  edit copied: AgedText,
  now: Moment,
) {
  (some(open), some((from, to))) = (before.paragraph, before.selection) else panic("one is open")
  was = open.text.glyphs
  if press is :ctrl_c | :ctrl_x and from < to { copied = AgedText { glyphs: was[from..to] } }
  replacement: List<Glyph> = match (press.key, press.mods) {
    (:char(char), :plain) => [Glyph { char, stamp: Stamp { shift: 3, at: now, origin: :written } }]
    (:char('v'), :ctrl) if not copied.glyphs.is_empty() => copied.glyphs
    (:char('x' | 'w'), :ctrl) | (:backspace | :delete, _) => []
    else => was[from..to]
  }

  // With nothing selected, a key that deletes takes some of what's beside the cursor.
  left = after.first_where(each => each.id == open.id)?.text.glyphs.size else panic("it's open")
  start = if from == to and press is :backspace | :ctrl_w { from - (was.size - left) } else { from }
  end = if from == to and press is :delete { to + (was.size - left) } else { to }
  expect texts(after) == before.texts_with(was[..start] + replacement + was[end..])
}

// Checks a key that was pressed with no paragraph open, and didn't undo.
fn check_command(
  press: Press,
  before: Before,
  after: [Paragraph],
  edit copied: AgedText,
  now: Moment,
) {
  if press is :y and before.paragraph is some(selected) { copied = selected.text }
  if press is :c and not before.is_closed and before.paragraph is some(selected) {
    stamp = Stamp { shift: 3, at: now, origin: :confirmed }
    expect texts(after)
      == before.texts_with(selected.text.glyphs.map(glyph => Glyph { ..glyph, stamp }))
  } else if press is :p and not copied.is_blank() {
    expect texts(after) == texts(before.paragraphs) + [copied]
  } else {
    expect texts(after) == texts(before.paragraphs)
  }
}

fn check_stamps(presses: [Press]) {
  var second = draft_after(first_note(), "Bob")
  second.replace(0, 9, 11, written("64", 2))
  second.replace(1, 10, 17, written("off", 2))
  var editor = Editor.new(draft_after(second.to_note(hour(24)), "Cy"))
  var copied = AgedText {}, past = List<List<AgedText>>(), when_closed: Paragraph? = none
  for index, press in presses {
    now = hour(24) + 1m * index
    before = Before {
      paragraphs: editor.draft.paragraphs,
      paragraph: editor.paragraph(),
      is_closed: editor.is_closed(),
      selection: editor.typing?.selection(),
    }

    is_typing = editor.typing is not none
    past.push(texts(before.paragraphs))
    if not is_typing {
      when_closed = if before.is_closed { before.paragraph } else { none }
    }

    _ = apply(edit editor, :key(press.key, press.mods), 10, now)

    // Undo goes back to how things once were, and so does finishing with every word deleted.
    has_words = before.paragraph?.text.is_blank() == some(false)
    is_finished = is_typing and (press is :escape or (press is :enter and has_words))
    is_emptied = is_finished and not has_words
    if press is :ctrl_z or (press is :u and not is_typing) or is_emptied {
      expect past.has(texts(editor.draft.paragraphs))
    } else if is_finished
        and when_closed is some(closed)
        and before.paragraph is some(open)
        and (open.id, open.text.plain()) == (closed.id, closed.text.plain()) {
      // A closed paragraph that's left in the same words is put back as it was.
      expect texts(editor.draft.paragraphs) == before.texts_with(closed.text.glyphs)
    } else if is_typing {
      check_typing(press, before, editor.draft.paragraphs, edit copied, now)
    } else {
      check_command(press, before, editor.draft.paragraphs, edit copied, now)
    }

    if is_finished { when_closed = none }
  }
}

test "a key dates only what it types or confirms, and all else keeps its stamp" (presses: Presses) {
  check_stamps(presses)
}

test "retyping a space in a closed paragraph dates nothing" {
  reopen: List<Press> = [:r, :ctrl_w, :escape, :e]
  retype: List<Press> = [:shift_up, :left, :left, :space, :select_right, :ctrl_w, :enter]
  check_stamps(reopen + retype)
}

test "a new paragraph in a closed one's words is still new" {
  check_stamps([:e, :ctrl_a, :e, :escape, :e, :ctrl_w, :escape, :a, :e, :escape])
}

test "a closed paragraph is reopened just if it's left with other words" (presses: Presses) {
  var editor = bobs_editor()
  editor.close("done")
  closed = copy editor.draft
  expect apply(edit editor, :key(each(Key.char('e'), :char('r'), :enter), :plain), 10, hour(12))
  for press in presses.filter(press => press is not :enter | :escape) {
    _ = apply(edit editor, :key(press.key, press.mods), 10, hour(12))
  }

  (typed, saved) = (copy editor.draft.paragraphs, editor.draft_to_save())
  expect apply(edit editor, :key(:escape, :plain), 10, hour(12)) and editor.draft == saved
  if typed[0].text.is_blank() or typed[0].text.plain() == "Inlet at 62 bar" {
    expect editor.draft == closed
  } else {
    expect editor.draft.closed.is_empty() and editor.draft.paragraphs == typed
  }

  expect editor.undo() and editor.draft == closed
}

test "every kind of space is a plain one, whether it's typed or pasted" {
  spaces = List.filled_by(0x3001, at => u32(at)).filter_map(code => Char.of(code))
  for space in spaces.filter(char => char.is_space()) {
    var editor = bobs_editor()
    expect apply(edit editor, :paste("{space}"), 70, hour(12))
    expect editor.draft == draft_after(first_note(), "Bob")
    editor.start_rewriting()
    expect apply(edit editor, :paste("64{space}bar"), 70, hour(12))
    expect apply(edit editor, :key(:char(space), :plain), 70, hour(12))
    expect editor.paragraph()?.text.plain() == "64 bar "
  }
}

// Bob's editor after he has typed the keys, and then pasted the text.
fn after_input(keys: Str, pasted: Str) -> Editor {
  var editor = bobs_editor()
  for char in keys.chars {
    _ = apply(edit editor, :key(:char(char), :plain), 70, hour(12))
  }

  _ = apply(edit editor, :paste(pasted), 70, hour(12))
  editor
}

test "wherever an invisible character is typed or pasted, it's as if it weren't there" {
  invisible = each("\u{200b}", "\u{200e}", "\u{200f}", "\u{2060}", "\u{feff}")
  opening = each("", "a", "e", "r")
  for text in ["", " ", "\n", "64\r\n81\n", "Pump A is running"] {
    for at in 0..=text.size {
      mixed = "{text[..at]}{invisible}{text[at..]}"
      expect after_input(opening, mixed) == after_input(opening, text)
      expect after_input(opening + mixed, "") == after_input(opening + text, "")
    }
  }
}

test "the joiners that some scripts are spelled with are kept" {
  text = "a\u{200c}b\u{200d}c"
  expect after_input("r{text}", text).paragraph()?.text.plain() == text + text
}
