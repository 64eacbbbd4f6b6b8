import system { FakeDisk }
import zone { Zone }
import ./app { App }
import ./helpers {
  draft_after, draft_path, first_note, hour, new_store, note_path, store_after_ann,
}

with Fs, Disk, FileInfo, FileControl = FakeDisk.new()

fn store_with_two_notes() -> Store {
  var store = store_after_ann()
  expect store.file(draft_after(first_note(), "Bob").to_note(hour(24))) is none
  store
}

fn tamper_with(path: Path) { io.save(path, io.read(path).replace("62 bar", "26 bar")) }

test "notes read back as they were filed" {
  filed = store_with_two_notes()
  store = Store.open("notes")
  expect store.read_note(1) == first_note() and store.read_last_note()?.operator == "Bob"
  expect store.duties == filed.duties and store.last_shift == 2
}

test "a shift's note can't be filed over, even by a program that hasn't seen it" {
  var store = new_store(), other = Store.open("notes")
  expect store.file(first_note()) is none
  rival = Draft.begin(none, "Bob", []).to_note(hour(2))
  expect other.file(rival) fails io.Error { reason: :exists, .. }
  expect store.read_note(1) == first_note()
}

test "a draft is kept until its shift's note is filed" {
  var store = new_store()
  expect store.read_draft() is none
  expect store.file(first_note()) is none
  var draft = draft_after(first_note(), "Bob")
  draft.close(draft.paragraphs[0].id, "gauge is out")
  store.save_draft(draft)
  expect store.read_draft() == draft
  expect store.file(draft.to_note(hour(24))) is none
  expect store.read_draft() is none
  expect store.save_draft(draft) fails BadFile { problem: "has already been filed", .. }
}

test "an old note that has been changed is refused, but the folder still opens" {
  _ = store_with_two_notes()
  tamper_with(note_path(1))
  store = Store.open("notes")
  expect store.duties.keys() == [2]
  expect store.read_note(1) fails BadFile { problem: "has been changed since it was saved", .. }
}

test "the folder doesn't open if its last note has been changed or swapped" {
  _ = store_with_two_notes()
  tamper_with(note_path(2))
  expect Store.open("notes") fails BadFile { name: "shift-000002.json", .. }
  io.save(note_path(2), io.read(note_path(1)))
  expect Store.open("notes") fails BadFile { problem: "holds another shift's note", .. }
}

test "a draft shows that the note before it is missing" {
  store = new_store()
  store.save_draft(draft_after(first_note(), "Bob"))
  expect store.read_draft() fails BadFile { name: "shift-000001.json", problem: "is missing" }
}

test "the newest note is put back whatever else is missing, and an older one isn't" {
  _ = store_with_two_notes()
  filed = io.read(note_path(2))
  io.remove(note_path(1))
  expect Store.open("notes").put_back is none
  io.remove(note_path(2))
  store = Store.open("notes")
  expect store.put_back == "shift-000002.json" and io.read(note_path(2)) == filed
  expect store.duties.keys() == [2] and store.read_draft() is none
}

test "a damaged last note is left alone, and put back once it has been moved away" {
  _ = store_with_two_notes()
  filed = io.read(note_path(2))
  tamper_with(note_path(2))
  expect Store.open("notes") fails BadFile { name: "shift-000002.json", .. }
  io.rename(note_path(2), "notes/damaged.json")
  expect Store.open("notes").last_shift == 2 and io.read(note_path(2)) == filed
}

test "a damaged copy is never put back" {
  _ = store_with_two_notes()
  io.remove(note_path(2))
  tamper_with(draft_path)
  expect Store.open("notes") fails BadFile { name: "draft.json", .. }
  expect not io.exists(note_path(2))
}

test "a missing note isn't put back once the next shift has begun" {
  store = store_with_two_notes()
  store.save_draft(draft_after(store.read_note(2), "Cy"))
  io.remove(note_path(2))
  expect Store.open("notes").read_draft() fails BadFile {
    name: "shift-000002.json",
    problem: "is missing",
  }
}

test "the draft that an earlier release left behind is refused unless its note is missing" {
  _ = store_with_two_notes()
  draft = draft_after(first_note(), "Bob")
  io.save(draft_path, seal(json.encode_raw(draft)))
  expect Store.open("notes").read_draft() fails BadFile { name: "draft.json", .. }
  io.remove(note_path(2))
  expect Store.open("notes").read_draft() == draft
}

test "whichever notes the folder has, a start either opens the draft or changes nothing" {
  var store = store_with_two_notes()
  expect store.file(draft_after(store.read_note(2), "Cy").to_note(hour(36))) is none
  shift = each(1..=4)
  previous: Note? = if shift > 1 { store.read_note(shift - 1) } else { none }
  draft = Draft.begin(previous, "Di", first_sections)
  io.save(draft_path, seal(json.encode_raw(draft)))
  var last = 0
  for filed in 1..=3 {
    if each(true, false) { last = filed } else { io.remove("notes/{note_file(filed)}") }
  }

  before = copy Fs.files
  app = App.open("notes", Zone.new_utc()) catch e {
    expect shift != last + 1 and Fs.files == before
    if shift <= last { expect "{e}".contains("draft.json") }
    if io.exists("notes/{note_file(shift)}") { expect "{e}".contains(note_file(shift)) }
    return
  }

  expect shift == last + 1 and app.editor?.draft == draft
}

test "other files in the folder are ignored" {
  for name in ["shift-1.json", "shift-000000.json", "shift-000001.json.bak", "shift-.json"] {
    Fs.files["notes/{name}"] = []
  }

  expect Store.open("notes").last_shift == 0
}

test "the sections are written out once, and can then be edited" {
  store = new_store()
  expect store.sections() == first_sections
  io.save("notes/sections.json", `[{"name": "Tanks", "limit_hours": 2}]`)
  expect store.sections() == [Section { name: "Tanks", limit_hours: 2 }]
}

test "sections that make no sense are refused" {
  store = new_store()
  io.save(
    "notes/sections.json",
    each(
      "[]",
      `[{"name": "A", "limit_hours": 0}]`,
      `[{"name": " ", "limit_hours": 1}]`,
      `[{"name": "A", "limit_days": 1}]`,
      `[{"name": "A", "limit_hours": 1}, {"name": "A", "limit_hours": 2}]`,
    ),
  )
  expect store.sections() fails BadFile { name: "sections.json", .. }
}

test "after a power cut while signing, there's either the whole note or the draft" {
  var store = store_after_ann()
  draft = draft_after(first_note(), "Bob")
  store.save_draft(draft)
  note = draft.to_note(hour(2)).signed() else panic("nothing is overdue")

  Disk.power_loss_after = each(0..10)
  was_filed = (store.file(note) is none) catch _ { false }
  Disk.restart(each(0..10))

  after = Store.open("notes")
  expect after.read_note(1) == first_note()
  if was_filed or after.last_shift == 2 {
    expect after.read_note(2) == note and after.read_draft() is none
  } else {
    expect after.read_draft() == draft
  }
}
