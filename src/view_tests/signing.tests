// The review, the signature and a takeover.
import io
import system { FakeDisk }
import ../helpers { hour }
import ../keyboard { escape }
import ../store { Store }
import ./desk { Desk }

with Fs, Disk, FileInfo, FileControl = FakeDisk.new()

test "signing is refused until what's overdue has been confirmed" {
  var desk = Desk.with_bob_on_duty()
  refused = desk.press("jjsY")
  expect refused.contains("▌  ! 12h Inlet") and Store.open("notes").last_shift == 1
  expect desk.press("s").contains("Not signed: confirm, rewrite or close")
  expect desk.press("cs").contains("Sign shift 2 as Bob?")
  signed = desk.press("Y")
  expect signed.contains("Shift 2 is signed.") and signed.contains("Who is coming on duty?")
  expect Store.open("notes").read_note(2).is_signed
}

test "a limit that passes during the review stops the signature" {
  var desk = Desk.with_bob_on_duty()
  expect desk.press("cs").contains("You've changed nothing.")
  desk.now = hour(17)
  expect desk.press("Y").contains("Not signed") and Store.open("notes").last_shift == 1
}

test "the review lists what was changed, added and closed" {
  var desk = Desk.with_bob_on_duty()
  screen = desk.press("rInlet at 64 bar\rTank is full{escape}jjxlock is off\rs")
  expect screen.lines()[3..8] == [
    " changed Readings: Inlet at 64 bar",
    "     was Inlet at 62 bar",
    "     new Readings: Tank is full",
    " removed Equipment: Valve 7 is locked shut",
    "  reason lock is off",
  ]
}

test "an empty paragraph that's left by a restart isn't in the signed note" {
  var desk = Desk.with_five_paragraphs()
  _ = desk.press("cjcaFlare pilot relit\r{each("", " ")}\r")
  var restarted = Desk.start(hour(13))
  expect restarted.press("Bob\r\rsY").contains("Shift 2 is signed.")
  note = Store.open("notes").read_note(2)
  expect note.paragraphs.size == 6 and note.removed.is_empty()
}

test "taking over files the unfinished note unsigned, and refreshes nothing" {
  var desk = Desk.with_bob_on_duty()
  offered = desk.press("jxstopped\roCy\r\r")
  expect offered.contains("Bob didn't sign shift 2.") and offered.contains("reason stopped")
  expect Store.open("notes").last_shift == 1
  taken = desk.press("T")
  expect taken.contains("Shift 3 · Cy · 1 to confirm") and taken.contains("! 12h Inlet")
  expect not Store.open("notes").read_note(2).is_signed
}

test "a shift that's still under way isn't said to have been taken over" {
  var desk = Desk.with_bob_on_duty()
  desk.session.resize((80, 40))
  shown = desk.press("oManager\r")
  expect shown.contains("Shift 2 · Bob · on duty, not yet signed") and not shown.contains("taken")
}

test "a takeover that can't read the sections files nothing, and the shift carries on" {
  var desk = Desk.after_three_paragraphs()
  _ = desk.press("Bob\r\raLeak at flange 3{escape}o")
  io.save("notes/sections.json", "[]")
  expect desk.press("Cy\rT").contains("Can't start the shift: sections.json")
  expect Store.open("notes").last_shift == 1
  resumed = desk.press("{escape}Bob\r\r")
  expect resumed.contains("Shift 2 · Bob") and resumed.contains("Leak at flange 3")
}
