// What survives a restart, a failing disk or a power cut.
import io
import system { FakeDisk }
import ../helpers { draft_path, first_note, hour }
import ../keyboard { escape }
import ../store { Store }
import ./desk { Desk }
import ./moves { Edits }

with Fs, Disk, FileInfo, FileControl = FakeDisk.new()

test "half-typed words survive a restart" {
  var desk = Desk.with_bob_on_duty()
  _ = desk.press("aTank at 8")
  var restarted = Desk.start(hour(13))
  expect restarted.press("bob\r\r").contains("1h Tank at 8")
}

test "a failed save stays on the screen until one succeeds" {
  var desk = Desk.with_bob_on_duty()
  Fs.free_bytes = 0
  expect desk.press("c").contains("NOT SAVED") and desk.press("j").contains("NOT SAVED")
  Fs.free_bytes = 1_000_000
  expect not desk.press("").contains("NOT SAVED")
  expect Store.open("notes").read_draft() == desk.app.working().draft
}

test "whatever becomes of its file, on any screen, the open draft is saved again" (edits: Edits) {
  set_time_limit(120s)
  var desk = Desk.after_first_note(), backups = Set<List<u8>>()
  for keys in ["Bob\r\r"[..]] + edits.map(move => move.keys) + [escape, "h", "{escape}o"] {
    _ = backups.add(io.read(draft_path))
    _ = desk.press(keys)
    draft = desk.app.editor?.draft_to_save() else continue
    saved = io.read(draft_path)
    damaged: List<List<u8>?> = [
      none,
      [],
      copy saved[..saved.size / 2],
      saved.replace("Safety", "Safely"),
    ]
    for contents in damaged + backups.map(backup => some(backup)) {
      if contents is some(bytes) { io.save(draft_path, bytes) } else { io.remove(draft_path) }

      expect not desk.press("").contains("NOT SAVED") and Store.open("notes").read_draft() == draft
    }
  }
}

test "if the disk fails while signing, the screen agrees with the folder" {
  var desk = Desk.with_bob_on_duty()
  _ = desk.press("cs")
  Fs.failing_changes = [each(0..20)]
  screen = desk.press("Y")
  Fs.failing_changes = []
  if Store.open("notes").last_shift == 2 {
    expect screen.contains("Who is coming on duty?") and screen.contains("Shift 2 is")
  } else {
    expect screen.contains("Not signed") and desk.press("Y").contains("Shift 2 is signed.")
  }
}

test "wherever the power fails, what was shown as saved or signed is there afterward" {
  set_time_limit(120s)
  var desk = Desk.with_bob_on_duty()
  (start, last_cut) = (Fs.changes_tried, 55)
  Disk.power_loss_after = each(0..=last_cut)

  // These keys save drafts, sign one note, and file another by taking over.
  var saved = List<Text>(), was_signed = false
  for keys in [
    "caFlare is lit{escape}",
    "sY",
    "Cy\r\raPilot is out{escape}",
    "oDi\r\rT",
    "aTank is full",
  ] {
    screen = desk.press(keys)
    if screen.contains("Shift 2 is signed.") { was_signed = true }
    if desk.app.editor is some(editor) and not screen.contains("NOT SAVED") {
      saved = editor.draft.paragraphs.map(paragraph => paragraph.text.plain())
    }
  }

  expect Fs.changes_tried - start < last_cut  // Otherwise the last writes were never cut.
  Disk.restart(each(0..4))
  store = Store.open("notes")
  expect store.duties.size == store.last_shift and store.read_note(1) == first_note()
  if was_signed { expect store.read_note(2).is_signed }
  found = store.read_draft()?.paragraphs else store.read_note(store.last_shift).paragraphs
  expect saved.all(words => found.any(paragraph => paragraph.text.plain() == words))
}
