// What a paste does to ages, spaces and invisible characters.
import system { FakeDisk }
import unicode
import ../draft { Draft }
import ../helpers { equipment, hour, new_store, written }
import ../keyboard {
  backspace, ctrl_c, ctrl_left, ctrl_v, delete, escape, home, left, paste, shift_home, shift_right,
}
import ./desk { Desk }

with Fs, Disk, FileInfo, FileControl = FakeDisk.new()

// Ann's only paragraph was filed eight days ago, by a release that kept invisible characters.
fn after_old_release(saved: Str) -> Desk {
  var store = new_store(), draft = Draft.begin(none, "Ann", [equipment])
  draft.add(0, equipment, written(saved, 1))
  expect store.file(draft.to_note(hour(0))) is none
  Desk.start(hour(200))
}

test "the terminal's own paste can't make old text new" {
  var desk = Desk.with_bob_on_duty()
  expect desk.press(paste("Inlet at 62 bar")).count("! 12h Inlet at 62 bar") == 2
  outside = desk.press("a{paste("sent by e-mail")}{escape}")
  expect outside.contains("! ? sent by e-mail") and outside.contains("so its age is unknown")
  expect desk.press("c").contains("now sent by e-mail")
}

test "part of a paragraph keeps its age by the clipboard, but not by the terminal's paste" {
  var desk = Desk.with_five_paragraphs()
  part = desk.press("jjj{paste("Valve 7 is locked")}")
  expect part.contains("! ? Valve 7 is locked\n") and part.contains("3 to confirm")
  anns = "All of it: written by Ann in shift 1, Mon 4 Jan 2027 06:00"
  whole = desk.press(paste(" Valve 7 is locked shut "))
  expect whole.contains("▌    12h  Valve 7 is locked shut") and whole.contains(anns)
  copied = desk.press("kke{home}{shift_right.repeat(17)}{ctrl_c}\r{ctrl_v}{escape}")
  expect copied.contains("▌    12h Valve 7 is locked\n") and copied.contains(anns)
}

test "a pasted no-break space isn't overdue once the words around it are retyped" {
  var desk = Desk.with_bob_on_duty()
  _ = desk.press("c{paste("64\u{a0}bar")}")
  retyped = desk.press("e{backspace}{backspace}{backspace}psi{home}{delete}{delete}93{escape}")
  expect retyped.contains("now 93 psi") and retyped.contains("nothing overdue")
}

test "cells that are pasted in turn stay apart" {
  var desk = Desk.after_three_paragraphs()
  ending = each("\r\n", "\n", "\r")
  shown = desk.press("Bob\r\raTank levels: {paste("64{ending}")}{paste("81{ending}")}{escape}")
  expect shown.contains("! ? Tank levels: 64 81\n") and shown.contains("1 to confirm")
}

test "a paste with no words leaves one space, which needs no confirming" {
  var desk = Desk.after_three_paragraphs()
  shown = desk.press("Bob\r\raTank 2{paste(each("\t", " ", "\n", "\r", " \t\r\n"))}81{escape}")
  expect shown.contains("now Tank 2 81\n") and shown.contains("nothing overdue")
}

test "a whole paragraph that's pasted with its line break keeps its ages" {
  var desk = Desk.after_three_paragraphs()
  (keys, space) = each(("a", "<2> "), ("", ""))
  _ = desk.press("Bob\r\r{keys}{paste("Pump A is running\n")}{escape}")
  expect desk.section("Safety")[1] == "<1>Pump A is running{space}"
}

test "a paste with no words does nothing over selected words" {
  var desk = Desk.after_three_paragraphs()
  _ = desk.press("Bob\r\rjjj")
  before = copy desk.app.working()
  _ = desk.press("r{paste(each("\n", "\t", " ", ""))}{escape}")
  expect desk.app.working() == before
}

// Every text that's made of up to three of these.
fn short_pastes() -> Set<Text> {
  pieces = ["", "64", " ", "\t", "\n", "\r", "\u{a0}"]
  pairs = pieces.flat_map(first => pieces.map(second => "{first}{second}"))
  Set.of(pairs.flat_map(pair => pieces.map(third => "{pair}{third}")))
}

test "no paste joins or splits words, in a paragraph" {
  set_time_limit(120s)
  var desk = Desk.with_bob_on_duty()
  for text in short_pastes() {
    _ = desk.press("ua(){left}{paste(text)}bar{paste(text)}{paste(text)}{escape}")
    added = desk.app.working().paragraph()?.text.plain() else panic("it's selected")
    expect (text, unicode.words(added)) == (text, unicode.words("({text}bar{text}{text})"))
  }
}

test "no paste joins or splits words, in a reason" {
  set_time_limit(120s)
  var desk = Desk.with_bob_on_duty()
  for text in short_pastes() {
    _ = desk.press("ux(){left}{paste(text)}bar{paste(text)}{paste(text)}\r")
    reason = desk.app.working().draft.closed.values()[0]
    expect (text, unicode.words(reason)) == (text, unicode.words("({text}bar{text}{text})"))
  }
}

test "a pasted zero-width space doesn't outlast the words around it" {
  var desk = Desk.after_three_paragraphs()
  shown = desk.press("Bob\r\ra{paste("Pump B\u{200b}")}{home}{delete.repeat(6)}Pump C{escape}")
  expect shown.contains("now Pump C") and not shown.contains("!")
  _ = desk.press("a{each("\u{200b}", paste("\u{200b}"))}{escape}")
  expect desk.section("Safety")[1..] == ["<2>Pump C"]
  expect desk.press("sY").contains("Shift 2 is signed.")
}

test "a pasted copy keeps its wording even if that begins with a byte order mark" {
  saved = "\u{feff}Pump B runs"
  var desk = after_old_release(saved)
  expect desk.press("Bob\r\r{paste(saved)}").count("unchanged 8d") == 2
  expect desk.section("Equipment") == ["<1>{saved}", "<1>{saved}"]
}

test "a saved invisible character stays, and is copied only with the whole of its paragraph" {
  saved = "Pump\u{200b} B runs"
  var desk = after_old_release(saved)
  (keys, added, marks) = each(
    (copy "yp", "<1>{saved}", 2),
    (copy "r{ctrl_c}\r{ctrl_v}", "<1>{saved}", 2),
    (paste(saved), "<1>{saved}", 2),
    (copy "e{ctrl_left}{shift_home}{ctrl_c}\r{ctrl_v}", copy "<1>Pump B ", 1),
    (paste("Pump\u{200b} B"), copy "<2>Pump B", 1),
  )

  expect desk.press("Bob\r\r{keys}").count("unchanged 8d") == marks
  expect desk.section("Equipment") == ["<1>{saved}", added]
}

test "with no paragraph open, a paste's last line break ends a new one, and leaves no space" {
  var desk = Desk.after_three_paragraphs()
  shown = desk.press("Bob\r\r{paste("Inlet at 64\r\n")}{paste("Outlet at 61\r\n")}")
  expect desk.section("Safety")[1..] == ["<2>Inlet at 64", "<2>Outlet at 61"]
  expect shown.contains("2 to confirm") and desk.press("e bar").contains("! ? Outlet at 61 bar\n")
}
