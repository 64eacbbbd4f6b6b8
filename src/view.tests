// These tests type at the real view, over a folder on a fake disk.
import io
import system { FakeDisk }
import zone
import ./helpers { first_note, hour }
import ./store { Store }

with Fs, Disk, FileInfo, FileControl = FakeDisk.new()

const escape = "\x1b"

type Desk { app: App, session: ui.Session, now: Moment }

// Starts the program on whatever the folder has.
fn Desk.start(now: Moment) -> Desk {
  Desk { app: App.open("notes", zone.Zone.new_utc()), session: ui.Session.new((80, 24)), now }
}

// Starts it at the end of Ann's first shift.
fn Desk.after_ann() -> Desk {
  io.make_folders("notes")
  var store = Store.open("notes")
  expect store.file(first_note()) is none
  Desk.start(hour(12))
}

// Types the keys, lets the draft be saved, and returns the screen.
fn Desk.press(edit self, keys: Str) -> Text {
  @session.send_keys(keys, uses_alt: false)
  _ = @screen()
  @session.advance(save_interval)
  @screen()
}

fn Desk.screen(edit self) -> Text {
  frame = @session.render((edit provider) => with ui.View = edit provider { show(edit @app, @now) })
  frame.text().replace("\u{a0}", " ")
}

fn Desk.with_bob_on_duty() -> Desk {
  var desk = Desk.after_ann()
  _ = desk.press("Bob\r")
  desk
}

test "a blank name isn't accepted" {
  var desk = Desk.after_ann()
  expect desk.press(" \r").contains("Who is coming on duty?")
}

test "a shift starts from the last note, and shows who wrote what" {
  var desk = Desk.with_bob_on_duty()
  expect desk.screen().contains("Shift 2 · Bob · 1 to confirm")
  expect desk.screen().contains("All of it: written by Ann in shift 1, Mon 4 Jan 2027 06:00")
  corrected = desk.press("e\x17psi{escape}")
  expect corrected.contains("! 12h Inlet at 62 psi") and corrected.contains("1 to confirm")
  expect corrected.contains("Newest part: written by Bob in shift 2, Mon 4 Jan 2027 18:00")
  confirmed = desk.press("c")
  expect confirmed.contains("nothing overdue") and confirmed.contains("All of it: confirmed by Bob")
}

test "x asks for a reason, and reopens what's closed" {
  var desk = Desk.with_bob_on_duty()
  expect desk.press("xoops{escape}").contains("1 to confirm")
  closed = desk.press("xquick check\r")
  expect closed.contains("closed Inlet") and closed.contains("Closed: quick check")
  expect desk.press("x").contains("! 12h Inlet")
}

test "half-typed words survive a restart" {
  var desk = Desk.with_bob_on_duty()
  _ = desk.press("aTank at 8")
  var restarted = Desk.start(hour(13))
  expect restarted.press("bob\r").contains("1h Tank at 8")
}

test "a failed save stays on the screen until one succeeds" {
  var desk = Desk.with_bob_on_duty()
  Fs.free_bytes = 0
  expect desk.press("c").contains("NOT SAVED") and desk.press("j").contains("NOT SAVED")
  Fs.free_bytes = 1_000_000
  expect not desk.press("").contains("NOT SAVED")
  expect Store.open("notes").read_draft() == desk.app.working().draft
}

test "signing is refused until what's overdue has been confirmed" {
  var desk = Desk.with_bob_on_duty()
  refused = desk.press("jjsY")
  expect refused.contains("▌  ! 12h Inlet") and Store.open("notes").last_shift == 1
  expect desk.press("s").contains("Not signed: confirm, rewrite or close")
  expect desk.press("cs").contains("Sign shift 2 as Bob?")
  signed = desk.press("Y")
  expect signed.contains("Shift 2 is signed.") and signed.contains("Who is coming on duty?")
  expect Store.open("notes").read_note(2).is_signed
}

test "a limit that passes during the review stops the signature" {
  var desk = Desk.with_bob_on_duty()
  expect desk.press("cs").contains("You've changed nothing.")
  desk.now = hour(17)
  expect desk.press("Y").contains("Not signed") and Store.open("notes").last_shift == 1
}

test "the review lists what was changed, added and closed" {
  var desk = Desk.with_bob_on_duty()
  screen = desk.press("rInlet at 64 bar\rTank is full{escape}jjxlock is off\rs")
  expect screen.lines()[3..8] == [
    " changed Readings: Inlet at 64 bar",
    "     was Inlet at 62 bar",
    "     new Readings: Tank is full",
    " removed Equipment: Valve 7 is locked shut",
    "     why lock is off",
  ]
}

test "if the disk fails while signing, the screen agrees with the folder" {
  var desk = Desk.with_bob_on_duty()
  _ = desk.press("cs")
  Fs.failing_changes = [each(0..8)]
  screen = desk.press("Y")
  Fs.failing_changes = []
  if Store.open("notes").last_shift == 2 {
    expect screen.contains("Who is coming on duty?") and screen.contains("Shift 2 is")
  } else {
    expect screen.contains("Not signed") and desk.press("Y").contains("Shift 2 is signed.")
  }
}
