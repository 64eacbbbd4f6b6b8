// A note that's missing or damaged. The tests of pasts and of `b` have their own such cases.
import io
import system { FakeDisk }
import ../helpers { hour, note_path }
import ../keyboard { escape }
import ./desk { Desk }

with Fs, Disk, FileInfo, FileControl = FakeDisk.new()

// Bob presses the keys and signs shift 2, and Cy signs shift 3 with no change.
fn after_bob_and_cy(keys: Str) -> Desk {
  var desk = Desk.after_three_paragraphs()
  expect desk.press("Bob\r\r{keys}sYCy\r\rsY").contains("Shift 3 is signed.")
  desk
}

const no_shift_found = "No earlier shift was found under this name, so read all of the note."

test "a signed note that's deleted is put back at the next start" {
  var desk = Desk.with_five_paragraphs()
  _ = desk.press("cjcaFlare pilot relit{escape}sY")
  filed = io.read(note_path(2))
  io.remove(note_path(2))

  var restarted = Desk.start(hour(13))
  first = restarted.screen()
  expect first.contains("shift-000002.json was missing, and has been put back as it was filed.")
  expect first.contains("Shift 2 · Bob · signed") and io.read(note_path(2)) == filed
  told = restarted.press("Ann\r")
  expect told.contains("NEW Flare pilot relit") and not told.contains("didn't sign")
  if each(true, false) {
    expect restarted.press("{escape}Bob\r\r").contains("Shift 3 · Bob")
  }

  var again = Desk.start(hour(14))
  expect not again.screen().contains("shift-000002.json")
}

test "however signing is cut short, deleting the note's file doesn't take back a signature" {
  var desk = Desk.with_bob_on_duty()
  _ = desk.press("cs")
  (start, last_cut) = (Fs.changes_tried, 20)
  (cut, is_power_cut) = (each(0..=last_cut), each(true, false))
  if is_power_cut { Disk.power_loss_after = cut } else { Fs.failing_changes = [cut] }
  screen = desk.press("Y")
  expect Fs.changes_tried - start < last_cut  // Otherwise the last writes were never cut.
  Fs.failing_changes = []
  if is_power_cut { Disk.restart(each(0..4)) }

  // Without power, nobody sees the screen.
  filed: List<u8>? = if io.exists(note_path(2)) { io.read(note_path(2)) } else { none }
  if filed is none and (is_power_cut or screen.contains("Not signed")) { return }
  io.remove(note_path(2))
  var restarted = Desk.start(hour(13))
  expect restarted.screen().contains("Shift 2 · Bob · signed")
  expect restarted.press("Bob\r\r").contains("Shift 3 · Bob")
  if filed is some(bytes) { expect io.read(note_path(2)) == bytes }
}

test "the sign-in screen says if an old note is damaged" {
  var desk = Desk.with_bob_on_duty()
  _ = desk.press("csY")
  io.save(note_path(1), "")
  var restarted = Desk.start(hour(24))
  expect restarted.screen().contains("1 older note is missing or damaged.")
  expect restarted.press("Ann\r").contains("Shift 1's note can't be read")
}

test "an operator whose only note is damaged is warned that changes may be missing" {
  var desk = Desk.with_bob_on_duty()
  _ = desk.press("cjxstopped\rsYCy\r\rsYDi\r\rsY")
  io.save(note_path(1), "")
  var restarted = Desk.start(hour(24))
  expect restarted.press("Ann\r").contains("1 earlier note can't be read")
}

test "a note that's damaged while the program runs is named, and isn't shown" {
  var desk = Desk.with_bob_on_duty()
  io.save(note_path(1), "")
  expect desk.press("h").contains("shift-000001.json can't be read")
  refused = desk.press("{escape}oCy\r")
  expect refused.contains("Can't read the last note") and refused.contains("Who is coming on duty?")
}

test "a count that may include a lost note's changes names its shifts, and no operator" {
  var desk = after_bob_and_cy("aFlare pilot relit{escape}")
  expect desk.press("Di\r").lines()[1..3] == [
    " You have no earlier shift under this name, so read all of the note.",
    " Cy made 0 changes in shift 3.",
  ]

  io.remove(note_path(2))
  desk = Desk.start(desk.now)
  warning = " Shift 2's note can't be read, so changes may be missing."
  expect desk.press("Ann\r").lines()[2..4] == [" Shifts 2 to 3 made 1 change.", warning]
  expect desk.press("{escape}Bob\r")
    .contains("{no_shift_found}\n Shifts 1 to 3 made 4 changes.\n{warning}")
}

test "nobody is told that they have no earlier shift if a note has gone or come back since the start" {
  var desk = after_bob_and_cy("")
  io.rename(note_path(1), "notes/aside")
  expect desk.press("Di\r").contains(no_shift_found)
  desk = Desk.start(desk.now)
  io.rename("notes/aside", note_path(1))
  expect desk.press("Ann\r").contains(no_shift_found)
}

test "what a lost note removed isn't put down to the next operator" {
  var desk = after_bob_and_cy("xback in service\r")
  io.remove(note_path(2))
  expect desk.press("Ann\r").contains("reason none given\n      by someone in shift 2 or 3")
}
